// Whether each slot has enough adults for the pupils of all its subgroups together.
import json { Json }
import sql { Row }
import ./fields { Ratio }
import ./ids { AccountId, SlotId, SubgroupId, TripId }
import ./plan { Plan, Slot }

// A time when an adult is on duty on this trip, and for some or all of which they're due on
// another.
pub data ClashingTime { adult_id: AccountId, starts_at: Moment, ends_at: Moment }
pub ClashingTime is Row

// The other trips on which any of a slot's adults is due during it, in ascending order.
pub data ClashingTrips { slot_id: SlotId, trip_ids: List<TripId> }
pub ClashingTrips is Row

// A slot that's short of adults.
pub data Shortfall {
  subgroup_id: SubgroupId,  // the lowest of `subgroup_ids`
  subgroup_ids: List<SubgroupId>,
  slot_id: SlotId,
  starts_at: Moment,
  ends_at: Moment,
  pupils: Int,
  adults_needed: Int,
  adults_counted: Int,
  double_booked_ids: List<AccountId>,
  clashing_trip_ids: List<TripId> = [],  // `Readiness.name_clashing_trips` fills this in.
}

pub Shortfall is Json

pub fn shortfalls(trip: Plan, clashing_times: [ClashingTime]) -> List<Shortfall> {
  claim every slot in trip.slots {
    is_covered(trip, clashing_times, slot) or any short in result { describes(short, slot) }
  }

  claim every short in result {
    any slot in trip.slots {
      describes(short, slot)
        and not is_covered(trip, clashing_times, slot)
        and has_right_numbers(short, trip, clashing_times, slot)
    }
  }

  // Nothing is listed twice.
  claim result.size == trip.slots.count(slot => not is_covered(trip, clashing_times, slot))

  // The administrator is never told that a short slot has all the adults that it needs.
  claim every short in result {
    0 <= short.adults_counted < short.adults_needed <= short.pupils
  }

  trip.slots.filter_map(slot => shortfall(trip, clashing_times, slot))
}

fn shortfall(trip: Plan, clashing_times: [ClashingTime], slot: Slot) -> Shortfall? {
  claim (result is none) == is_covered(trip, clashing_times, slot)
  claim if result is some(short) {
    describes(short, slot)
      and has_right_numbers(short, trip, clashing_times, slot)
      and 0 <= short.adults_counted < short.adults_needed <= short.pupils
  }

  pupils = trip.pupils.count(pupil => slot.subgroup_ids.has(pupil.subgroup_id))
  needed = adults_needed(pupils, slot.pupils_per_adult)
  adults = slot.adult_ids.keys()
  counted = adults.count(adult => not is_double_booked(trip, clashing_times, slot, adult))
  if counted >= needed { return none }

  Shortfall {
    subgroup_id: slot.lowest_subgroup_id(),
    subgroup_ids: slot.subgroup_ids,
    slot_id: slot.id,
    starts_at: slot.activity.starts_at,
    ends_at: slot.activity.ends_at,
    pupils,
    adults_needed: needed,
    adults_counted: counted,
    double_booked_ids: adults.filter(adult => is_double_booked(trip, clashing_times, slot, adult)),
  }
}

fn adults_needed(pupils: Size, pupils_per_adult: Ratio) -> Int {
  claim (result - 1) * pupils_per_adult < pupils <= result * pupils_per_adult

  pupils.ceil_div(pupils_per_adult)
}

// Such an adult counts in neither place, since nobody knows which one they'll be in.
fn is_double_booked(
  trip: Plan,
  clashing_times: [ClashingTime],
  slot: Slot,
  adult: AccountId,
) -> Bool {
  claim result == not is_free(trip, clashing_times, slot, adult)

  (start, end) = (slot.activity.starts_at, slot.activity.ends_at)
  trip.slots.any(other => {
    other.activity.starts_at < end
      and start < other.activity.ends_at
      and other.id != slot.id
      and other.adult_ids.has(adult)
  })
    or clashing_times.any(
      time => time.adult_id == adult and time.starts_at < end and start < time.ends_at
    )
}

// ## What the claims say

// The adults who have nowhere else to be can supervise all of the slot's pupils between them.
pub spec fn is_covered(trip: Plan, clashing_times: [ClashingTime], slot: Slot) -> Bool {
  adults = slot.adult_ids.keys().count(adult => is_free(trip, clashing_times, slot, adult))
  trip.pupils.count(pupil => slot.subgroup_ids.has(pupil.subgroup_id))
    <= adults * slot.pupils_per_adult
}

// Each of the adult's other slots and clashing times is over before the slot, or begins after it.
spec fn is_free(trip: Plan, clashing_times: [ClashingTime], slot: Slot, adult: AccountId) -> Bool {
  (every other in trip.slots {
    if other.id != slot.id and other.adult_ids.has(adult) {
      is_apart(slot, other.activity.starts_at, other.activity.ends_at)
    }
  })
    and (every time in clashing_times {
      if time.adult_id == adult { is_apart(slot, time.starts_at, time.ends_at) }
    })
}

spec fn is_apart(slot: Slot, starts_at: Moment, ends_at: Moment) -> Bool {
  ends_at <= slot.activity.starts_at or slot.activity.ends_at <= starts_at
}

pub spec fn describes(short: Shortfall, slot: Slot) -> Bool {
  short.slot_id == slot.id
    and short.subgroup_ids == slot.subgroup_ids
    and slot.subgroup_ids.has(short.subgroup_id)
    and (every id in slot.subgroup_ids { Int(short.subgroup_id) <= Int(id) })
    and short.starts_at == slot.activity.starts_at
    and short.ends_at == slot.activity.ends_at
}

// The adults needed are the fewest who could supervise its pupils. Each adult who is assigned is
// either counted, or named as double-booked.
spec fn has_right_numbers(
  short: Shortfall,
  trip: Plan,
  clashing_times: [ClashingTime],
  slot: Slot,
) -> Bool {
  adults = slot.adult_ids.keys()
  short.pupils == trip.pupils.count(pupil => slot.subgroup_ids.has(pupil.subgroup_id))
    and (short.adults_needed - 1) * slot.pupils_per_adult < short.pupils
    and short.pupils <= short.adults_needed * slot.pupils_per_adult
    and short.adults_counted == adults.count(adult => is_free(trip, clashing_times, slot, adult))
    and short.double_booked_ids
      == adults.filter(adult => not is_free(trip, clashing_times, slot, adult))
}

// At any instant of a slot that an adult counts in, they aren't due anywhere else.
pub proof fn nobody_counts_twice(
  trip: Plan,
  clashing_times: [ClashingTime],
  slot: Slot,
  adult: AccountId,
  instant: Moment,
) {
  require not is_double_booked(trip, clashing_times, slot, adult)
  require slot.activity.starts_at <= instant < slot.activity.ends_at

  claim every other in trip.slots {
    if other.adult_ids.has(adult) and other.activity.starts_at <= instant < other.activity.ends_at {
      other.id == slot.id
    }
  }

  claim not any time in clashing_times {
    time.adult_id == adult and time.starts_at <= instant < time.ends_at
  }
}

// However generous the ratio, no pupil is left without an adult unless that's reported.
pub proof fn nobody_is_left_alone(trip: Plan, clashing_times: [ClashingTime]) {
  require shortfalls(trip, clashing_times).is_empty()

  claim every pupil in trip.pupils {
    every slot in trip.slots {
      if slot.subgroup_ids.has(pupil.subgroup_id) { not slot.adult_ids.is_empty() }
    }
  }
}

// Sharing never stretches an adult. Unless a slot is reported, its subgroups' sizes add up to no
// more than its adults may supervise.
pub proof fn sharing_stretches_nobody(trip: Plan, clashing_times: [ClashingTime], slot: Slot) {
  require trip.slots.has(slot)
  require every id in slot.subgroup_ids { slot.subgroup_ids.count(each => each == id) == 1 }
  require every short in shortfalls(trip, clashing_times) { short.slot_id != slot.id }

  claim total_size(trip, slot.subgroup_ids) <= slot.adult_ids.size * slot.pupils_per_adult

  sizes_add_up(trip, slot.subgroup_ids)
}

spec fn total_size(trip: Plan, ids: [SubgroupId]) -> Int {
  ids.sum(id => trip.pupils.count(pupil => pupil.subgroup_id == id))
}

proof fn sizes_add_up(trip: Plan, ids: [SubgroupId]) {
  require every id in ids { ids.count(each => each == id) == 1 }
  claim total_size(trip, ids) == trip.pupils.count(pupil => ids.has(pupil.subgroup_id))

  if not ids.is_empty() { sizes_add_up(trip, ids[..ids.size - 1]) }
}
