// The times between a subgroup's slots, when nobody is assigned to its pupils.
import json { Json }
import ./ids { SubgroupId }
import ./plan { Participant, Plan, Slot }

pub data Gap { subgroup_id: SubgroupId, starts_at: Moment, ends_at: Moment }
pub Gap is Json

pub fn between_slots(trip: Plan) -> List<Gap> {
  claim every gap in result {
    any earlier in trip.slots {
      any later in trip.slots {
        leave_a_gap(trip, gap.subgroup_id, earlier, later) and spans(gap, earlier, later)
      }
    }
  }

  claim every earlier in trip.slots {
    every id in earlier.subgroup_ids {
      every later in trip.slots {
        if leave_a_gap(trip, id, earlier, later) {
          any gap in result { gap.subgroup_id == id and spans(gap, earlier, later) }
        }
      }
    }
  }

  // A pupil who has more to do is never left unassigned at the end of a slot, unless that's shown.
  claim every pupil in trip.pupils {
    every slot in trip.slots {
      if is_followed_by_a_wait(trip, pupil.subgroup_id, slot) {
        any gap in result {
          gap.subgroup_id == pupil.subgroup_id and gap.starts_at == slot.activity.ends_at
        }
      }
    }
  }

  claim every i in 1..result.size { is_in_order(result[i - 1], result[i]) }

  trip.slots
    .flat_map(slot => gaps_after(trip, slot))
    .sorted_by(gap => (gap.starts_at, Int(gap.subgroup_id)))
}

fn gaps_after(trip: Plan, slot: Slot) -> List<Gap> {
  claim every gap in result {
    any later in trip.slots {
      leave_a_gap(trip, gap.subgroup_id, slot, later) and spans(gap, slot, later)
    }
  }

  claim every id in slot.subgroup_ids {
    every later in trip.slots {
      if leave_a_gap(trip, id, slot, later) {
        any gap in result { gap.subgroup_id == id and spans(gap, slot, later) }
      }
    }
  }

  claim every id in slot.subgroup_ids {
    if is_followed_by_a_wait(trip, id, slot)
        and any pupil in trip.pupils { pupil.subgroup_id == id } {
      any gap in result {
        gap.subgroup_id == id and gap.starts_at == slot.activity.ends_at
      }
    }
  }

  var found = List<Gap>()
  for id in slot.subgroup_ids {
    if gap_after(trip, id, slot) is some(gap) { found.push(gap) }
  }

  found
}

// A subgroup's slots never overlap, so its next is the first that starts once this one has ended.
fn gap_after(trip: Plan, subgroup_id: SubgroupId, slot: Slot) -> Gap? {
  proved require slot.subgroup_ids.has(subgroup_id)
  claim if result is some(gap) {
    gap.subgroup_id == subgroup_id and any later in trip.slots {
      leave_a_gap(trip, subgroup_id, slot, later) and spans(gap, slot, later)
    }
  }

  claim every later in trip.slots {
    if leave_a_gap(trip, subgroup_id, slot, later) {
      result is some(gap) and spans(gap, slot, later)
    }
  }

  if not trip.pupils.any(pupil => pupil.subgroup_id == subgroup_id) { return none }

  end = slot.activity.ends_at
  ends_at = try trip.slots
    .filter_map(other => {
      start = other.activity.starts_at
      if end <= start and other.subgroup_ids.has(subgroup_id) { start } else { none }
    })
    .min()
  if ends_at == end { return none }
  Gap { subgroup_id, starts_at: end, ends_at }
}

// ## What the claims say

// While the trip runs, a pupil who has a slot is either in one, or in a gap that's shown.
pub proof fn no_time_alone_is_hidden(trip: Plan, pupil: Participant, instant: Moment) {
  require trip.pupils.has(pupil)
  require any slot in trip.slots { slot.subgroup_ids.has(pupil.subgroup_id) }
  require any slot in trip.slots { slot.activity.starts_at <= instant }
  require any slot in trip.slots { instant < slot.activity.ends_at }

  claim is_in_a_slot(trip, pupil.subgroup_id, instant) or any gap in between_slots(trip) {
    gap.subgroup_id == pupil.subgroup_id and gap.starts_at <= instant < gap.ends_at
  }
}

spec fn is_in_a_slot(trip: Plan, id: SubgroupId, instant: Moment) -> Bool {
  any slot in trip.slots {
    slot.subgroup_ids.has(id) and slot.activity.starts_at <= instant < slot.activity.ends_at
  }
}

// They're consecutive slots of this subgroup, which has pupils, and they don't touch.
spec fn leave_a_gap(trip: Plan, id: SubgroupId, earlier: Slot, later: Slot) -> Bool {
  (from, to) = (earlier.activity.ends_at, later.activity.starts_at)
  from < to
    and earlier.subgroup_ids.has(id)
    and later.subgroup_ids.has(id)
    and (any pupil in trip.pupils { pupil.subgroup_id == id })
    and not (any other in trip.slots {
      other.subgroup_ids.has(id) and from <= other.activity.starts_at < to
    })
}

spec fn spans(gap: Gap, earlier: Slot, later: Slot) -> Bool {
  gap.starts_at == earlier.activity.ends_at and gap.ends_at == later.activity.starts_at
}

// The subgroup is in this slot and a later one, but in none that starts as this one ends.
spec fn is_followed_by_a_wait(trip: Plan, id: SubgroupId, slot: Slot) -> Bool {
  slot.subgroup_ids.has(id)
    and (any other in trip.slots {
      other.subgroup_ids.has(id) and other.activity.starts_at > slot.activity.ends_at
    })
    and not (any other in trip.slots {
      other.subgroup_ids.has(id) and other.activity.starts_at == slot.activity.ends_at
    })
}

spec fn is_in_order(first: Gap, second: Gap) -> Bool {
  first.starts_at < second.starts_at
    or (first.starts_at == second.starts_at and Int(first.subgroup_id) <= Int(second.subgroup_id))
}
