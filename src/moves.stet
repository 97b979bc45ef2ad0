// Where a trip's slots go when the whole trip is given a new start.
import sql { Row }
import time
import ./ids { SlotId }

pub data SlotTimes { id: SlotId, starts_at: Moment, ends_at: Moment }
pub SlotTimes is Row

const first_moment = time.Date { year: 1, month: 1, day: 1 }.start_of_day()
const last_moment = time.Date { year: 9999, month: 12, day: 31 }.start_of_day() + 24h - 1us

// Moves every slot by the same amount, so that the earliest starts at `start`. Returns none if
// there are no slots, or if one would be outside the years 0001 to 9999.
pub fn to_start(slots: [SlotTimes], start: Moment) -> List<SlotTimes>? {
  claim if result is some(moved) {
    moved.size == slots.size and every i in 0..slots.size {
      moved[i].id == slots[i].id and length(moved[i]) == length(slots[i])
    }
  }

  claim if result is some(moved) {
    every i in 0..slots.size {
      every j in 0..slots.size { between(moved[i], moved[j]) == between(slots[i], slots[j]) }
    }
  }

  claim if result is some(moved) {
    any first in moved { is_earliest(first, moved) and first.starts_at == start }
  }

  claim if slots.is_empty() { result is none }
  claim every first in slots {
    if is_earliest(first, slots) {
      (result is not none)
        == every slot in slots { fits(slot, micros_from(first.starts_at, start)) }
    }
  }

  by = start - (try slots.map(slot => slot.starts_at).min())
  moved = slots.map(slot => SlotTimes {
    id: slot.id,
    starts_at: slot.starts_at + by,
    ends_at: slot.ends_at + by,
  })

  if moved.all(slot => is_allowed(slot.starts_at) and is_allowed(slot.ends_at)) {
    moved
  } else {
    none
  }
}

// Whether a slot may be given this start or end.
pub fn is_allowed(moment: Moment) -> Bool {
  claim result == is_in_years_1_to_9999(moment.micros())

  first_moment <= moment <= last_moment
}

// ## What the claims say

// Unlike a Moment's own arithmetic, this is never clamped.
spec fn micros_from(from: Moment, to: Moment) -> Int { to.micros() - from.micros() }

spec fn length(slot: SlotTimes) -> Int { micros_from(slot.starts_at, slot.ends_at) }

spec fn between(one: SlotTimes, other: SlotTimes) -> Int {
  micros_from(one.ends_at, other.starts_at)
}

spec fn is_earliest(first: SlotTimes, slots: [SlotTimes]) -> Bool {
  every slot in slots { first.starts_at <= slot.starts_at }
}

spec fn fits(slot: SlotTimes, by: Int) -> Bool {
  is_in_years_1_to_9999(slot.starts_at.micros() + by)
    and is_in_years_1_to_9999(slot.ends_at.micros() + by)
}

// These are the Unix times at which the years 0001 and 10000 begin.
spec fn is_in_years_1_to_9999(micros: Int) -> Bool {
  -62_135_596_800 * 1_000_000 <= micros < 253_402_300_800 * 1_000_000
}
