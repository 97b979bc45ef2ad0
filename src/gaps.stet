// The times during a trip when a subgroup is in no slot, so nobody is assigned to its pupils.
import json { Json }
import ./ids { SubgroupId }
import ./plan { Participant, Plan, Slot }

pub data Gap { subgroup_id: SubgroupId, starts_at: Moment, ends_at: Moment }
pub Gap is Json

pub fn of_trip(trip: Plan) -> List<Gap> {
  claim every gap in result { is_gap(trip, gap) }
  claim every gap: Gap {
    if is_gap(trip, gap) { result.has(gap) }
  }

  claim every i in 1..result.size { is_in_order(result[i - 1], result[i]) }

  start = trip.slots.map(slot => slot.activity.starts_at).min() else return []
  end = trip.slots.map(slot => slot.activity.ends_at).max() else panic("the trip has a slot")
  ids = Set.of(trip.pupils.map(pupil => pupil.subgroup_id)).keys()
  var found = List<Gap>()
  for i, id in ids {
    invariant every gap: Gap {
      if ids[..i].has(gap.subgroup_id) and is_gap(trip, gap) { found.has(gap) }
    }

    found.append(of_subgroup(trip, id, start, end))
  }

  found.sorted_by(gap => (gap.starts_at, Int(gap.subgroup_id)))
}

// A gap can begin as the trip does, or as one of the subgroup's slots ends.
fn of_subgroup(trip: Plan, id: SubgroupId, start: Moment, end: Moment) -> List<Gap> {
  proved require is_start(trip, start), is_end(trip, end), has_pupils(trip, id)
  claim every gap in result { is_gap(trip, gap) }
  claim every gap: Gap {
    if gap.subgroup_id == id and is_gap(trip, gap) { result.has(gap) }
  }

  slot_ends =
    trip.slots.filter(slot => slot.subgroup_ids.has(id)).map(slot => slot.activity.ends_at)
  if slot_ends.is_empty() { return [] }

  starts = [start] + slot_ends
  var found = List<Gap>()
  for i, from in starts {
    invariant every gap: Gap {
      if gap.subgroup_id == id and starts[..i].has(gap.starts_at) and runs_to_next(trip, gap) {
        found.has(gap)
      }
    }

    if gap_from(trip, id, from, end) is some(gap) { found.push(gap) }
  }

  found
}

// A subgroup's slots never overlap, so a gap lasts until the next one starts, or the trip ends.
fn gap_from(trip: Plan, id: SubgroupId, from: Moment, end: Moment) -> Gap? {
  proved require is_end(trip, end), from <= end
  claim if result is some(gap) {
    gap.subgroup_id == id and gap.starts_at == from and runs_to_next(trip, gap)
  }

  claim every gap: Gap {
    if gap.subgroup_id == id and gap.starts_at == from and runs_to_next(trip, gap) {
      result == some(gap)
    }
  }

  next = trip.slots
    .filter_map(slot => {
      start = slot.activity.starts_at
      if from <= start and slot.subgroup_ids.has(id) { start } else { none }
    })
    .min()
  to = next else end
  if from == to { return none }
  Gap { subgroup_id: id, starts_at: from, ends_at: to }
}

// ## What the claims say

// The subgroup has pupils and a slot, and the gap begins as the trip starts or one of those ends.
spec fn is_gap(trip: Plan, gap: Gap) -> Bool {
  (id, from) = (gap.subgroup_id, gap.starts_at)
  has_pupils(trip, id)
    and (any slot in trip.slots { slot.subgroup_ids.has(id) })
    and (is_start(trip, from)
      or any slot in trip.slots { slot.subgroup_ids.has(id) and slot.activity.ends_at == from })
    and runs_to_next(trip, gap)
}

// It takes some time, and ends as the subgroup's next slot starts, or else as the trip ends.
spec fn runs_to_next(trip: Plan, gap: Gap) -> Bool {
  (id, from, to) = (gap.subgroup_id, gap.starts_at, gap.ends_at)
  from < to
    and (is_end(trip, to)
      or any slot in trip.slots { slot.subgroup_ids.has(id) and slot.activity.starts_at == to })
    and not (any slot in trip.slots {
      slot.subgroup_ids.has(id) and from <= slot.activity.starts_at < to
    })
}

spec fn has_pupils(trip: Plan, id: SubgroupId) -> Bool {
  any pupil in trip.pupils { pupil.subgroup_id == id }
}

spec fn is_start(trip: Plan, moment: Moment) -> Bool {
  (any slot in trip.slots { slot.activity.starts_at == moment })
    and (every slot in trip.slots { moment <= slot.activity.starts_at })
}

spec fn is_end(trip: Plan, moment: Moment) -> Bool {
  (any slot in trip.slots { slot.activity.ends_at == moment })
    and (every slot in trip.slots { slot.activity.ends_at <= moment })
}

spec fn is_in_order(first: Gap, second: Gap) -> Bool {
  first.starts_at < second.starts_at
    or (first.starts_at == second.starts_at and Int(first.subgroup_id) <= Int(second.subgroup_id))
}

// While the trip runs, a pupil who has a slot is either in one, or in a gap that's shown.
pub proof fn no_time_alone_is_hidden(trip: Plan, pupil: Participant, instant: Moment) {
  require trip.pupils.has(pupil)
  require any slot in trip.slots { slot.subgroup_ids.has(pupil.subgroup_id) }
  require any slot in trip.slots { slot.activity.starts_at <= instant }
  require any slot in trip.slots { instant < slot.activity.ends_at }

  claim is_in_a_slot(trip, pupil.subgroup_id, instant) or any gap in of_trip(trip) {
    gap.subgroup_id == pupil.subgroup_id and gap.starts_at <= instant < gap.ends_at
  }

  id = pupil.subgroup_id
  if is_in_a_slot(trip, id, instant) { return }

  // The gap is from the last of the subgroup's slots that has ended, to the first that's to come.
  start = trip.slots.map(slot => slot.activity.starts_at).min() else return
  end = trip.slots.map(slot => slot.activity.ends_at).max() else return
  own = trip.slots.filter(slot => slot.subgroup_ids.has(id))
  from = own.map(slot => slot.activity.ends_at).filter(at => at <= instant).max() else start
  to = own.map(slot => slot.activity.starts_at).filter(at => instant < at).min() else end
  prove is_start(trip, start) and is_end(trip, end)
  prove from <= instant < to
  prove is_gap(trip, Gap { subgroup_id: id, starts_at: from, ends_at: to })
}

spec fn is_in_a_slot(trip: Plan, id: SubgroupId, instant: Moment) -> Bool {
  any slot in trip.slots {
    slot.subgroup_ids.has(id) and slot.activity.starts_at <= instant < slot.activity.ends_at
  }
}
