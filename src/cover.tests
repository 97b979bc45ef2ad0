import ./ids { PupilId }
import ./plan { Activity, Participant }

fn hour(n: Int) -> Moment { Moment.epoch() + 1h * n }

// A slot of subgroup `id`, in which an adult may supervise four pupils.
fn slot_of(id: Int, from: Int, to: Int, adults: [Int]) -> Slot {
  Slot {
    id: SlotId(id),
    subgroup_ids: [SubgroupId(id)],
    activity: Activity {
      starts_at: hour(from),
      ends_at: hour(to),
      kind: "swim",
      title: "Gala",
      place: "Pool",
    },
    pupils_per_adult: 4,
    adult_ids: Set.of(adults.map(adult => AccountId(adult))),
  }
}

// Returns the slots that are short, if each subgroup has this many pupils.
fn short_slots(slots: [Slot], size: Size, clashing_times: [ClashingTime] = []) -> List<Int> {
  subgroup_ids = Set.of(slots.flat_map(slot => slot.subgroup_ids)).keys()
  pupils = subgroup_ids.flat_map(subgroup_id => List.filled_by(size, n => Participant {
    pupil_id: PupilId(Int(subgroup_id) * size + n),
    name: "Pupil",
    subgroup_id,
    day_version: 1,
  }))

  shortfalls(Plan { subgroups: [], pupils, slots }, clashing_times).map(short => Int(short.slot_id))
}

test "one pupil over the ratio needs another adult, and an empty subgroup needs none" {
  expect short_slots([slot_of(1, 9, 10, [7])], 4) == []
  expect short_slots([slot_of(1, 9, 10, [7])], 5) == [1]
  expect short_slots([slot_of(1, 9, 10, [7, 8])], 5) == []
  expect short_slots([slot_of(1, 9, 10, [])], 0) == []
  expect adults_needed(1_000, Int.max_value()) == 1
}

test "an adult in overlapping slots counts in neither, and in adjoining slots in both" {
  expect short_slots([slot_of(1, 9, 11, [7]), slot_of(2, 10, 12, [7])], 4) == [1, 2]
  expect short_slots([slot_of(1, 9, 12, [7, 8]), slot_of(2, 10, 11, [7])], 4) == [2]
  expect short_slots([slot_of(1, 9, 11, [7]), slot_of(2, 11, 12, [7])], 4) == []
}

test "so does one who is on another trip" {
  clash = ClashingTime { adult_id: AccountId(7), starts_at: hour(10), ends_at: hour(11) }
  slots = [slot_of(1, 9, 10, [7]), slot_of(2, 10, 12, [7]), slot_of(3, 10, 12, [8])]
  expect short_slots(slots, 4, [clash]) == [2]
}

test "a shared slot needs adults for all of its pupils together, and counts each adult once" {
  subgroup_ids: List<SubgroupId> = [SubgroupId(1), SubgroupId(2), SubgroupId(3)]
  hall = Slot { ..slot_of(1, 12, 13, [7, 8]), subgroup_ids }
  expect short_slots([hall], 2) == []
  expect short_slots([hall], 3) == [1]
  expect short_slots([hall, slot_of(4, 11, 13, [8])], 2) == [1, 4]
}
