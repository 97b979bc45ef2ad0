// The times between a subgroup's slots, when nobody is assigned to its pupils.
import json { Json }
import ./ids { SubgroupId }
import ./plan { Plan, Slot }

pub data Gap { subgroup_id: SubgroupId, starts_at: Moment, ends_at: Moment }
pub Gap is Json

pub fn between_slots(trip: Plan) -> List<Gap> {
  claim every gap in result {
    any earlier in trip.slots {
      any later in trip.slots {
        leave_a_gap(trip, earlier, later) and spans(gap, earlier, later)
      }
    }
  }

  claim every earlier in trip.slots {
    every later in trip.slots {
      if leave_a_gap(trip, earlier, later) {
        any gap in result { spans(gap, earlier, later) }
      }
    }
  }

  // A pupil who has more to do is never left unassigned at the end of a slot, unless that's shown.
  claim every pupil in trip.pupils {
    every slot in trip.slots {
      if slot.subgroup_id == pupil.subgroup_id and is_followed_by_a_wait(trip, slot) {
        any gap in result {
          gap.subgroup_id == slot.subgroup_id and gap.starts_at == slot.activity.ends_at
        }
      }
    }
  }

  claim every i in 1..result.size { is_in_order(result[i - 1], result[i]) }

  trip.slots
    .filter_map(slot => gap_after(trip, slot))
    .sorted_by(gap => (gap.starts_at, Int(gap.subgroup_id)))
}

// A subgroup's slots never overlap, so its next is the first that starts once this one has ended.
fn gap_after(trip: Plan, slot: Slot) -> Gap? {
  claim if result is some(gap) {
    any later in trip.slots { leave_a_gap(trip, slot, later) and spans(gap, slot, later) }
  }

  claim every later in trip.slots {
    if leave_a_gap(trip, slot, later) { result is some(gap) and spans(gap, slot, later) }
  }

  (subgroup_id, end) = (slot.subgroup_id, slot.activity.ends_at)
  if not trip.pupils.any(pupil => pupil.subgroup_id == subgroup_id) { return none }

  ends_at = try trip.slots
    .filter_map(other => {
      start = other.activity.starts_at
      if other.subgroup_id == subgroup_id and end <= start { start } else { none }
    })
    .min()
  if ends_at == end { return none }
  Gap { subgroup_id, starts_at: end, ends_at }
}

// ## What the claims say

// They're consecutive slots of a subgroup that has pupils, and they don't touch.
spec fn leave_a_gap(trip: Plan, earlier: Slot, later: Slot) -> Bool {
  (from, to) = (earlier.activity.ends_at, later.activity.starts_at)
  from < to
    and later.subgroup_id == earlier.subgroup_id
    and (any pupil in trip.pupils { pupil.subgroup_id == earlier.subgroup_id })
    and not (any other in trip.slots {
      other.subgroup_id == earlier.subgroup_id and from <= other.activity.starts_at < to
    })
}

spec fn spans(gap: Gap, earlier: Slot, later: Slot) -> Bool {
  gap.subgroup_id == earlier.subgroup_id
    and gap.starts_at == earlier.activity.ends_at
    and gap.ends_at == later.activity.starts_at
}

// The subgroup has a later slot, but none that starts as this one ends.
spec fn is_followed_by_a_wait(trip: Plan, slot: Slot) -> Bool {
  (any other in trip.slots {
    other.subgroup_id == slot.subgroup_id and other.activity.starts_at > slot.activity.ends_at
  })
    and not (any other in trip.slots {
      other.subgroup_id == slot.subgroup_id and other.activity.starts_at == slot.activity.ends_at
    })
}

spec fn is_in_order(first: Gap, second: Gap) -> Bool {
  first.starts_at < second.starts_at
    or (first.starts_at == second.starts_at and Int(first.subgroup_id) <= Int(second.subgroup_id))
}
