// Where a trip's slots go when the whole trip is given a new start.
import sql { Row }
import ./ids { SlotId }
import ./times { is_in_allowed_years, is_in_years_1_to_9999 }

pub data SlotTimes { id: SlotId, starts_at: Moment, ends_at: Moment }
pub SlotTimes is Row

// Moves every slot by the same amount, so that the earliest starts at `start`. Returns none if
// there are no slots, or if one would be outside the years 0001 to 9999.
pub fn to_start(slots: [SlotTimes], start: Moment) -> List<SlotTimes>? {
  claim if result is some(moved) {
    moved.size == slots.size and every i in 0..slots.size {
      moved[i].id == slots[i].id and length(moved[i]) == length(slots[i])
    }
  }

  claim if result is some(moved) {
    every i in 0..slots.size {
      every j in 0..slots.size { between(moved[i], moved[j]) == between(slots[i], slots[j]) }
    }
  }

  claim if result is some(moved) {
    any first in moved { is_earliest(first, moved) and first.starts_at == start }
  }

  claim if slots.is_empty() { result is none }
  claim every first in slots {
    if is_earliest(first, slots) {
      (result is not none)
        == every slot in slots { fits(slot, micros_from(first.starts_at, start)) }
    }
  }

  by = start - (try slots.map(slot => slot.starts_at).min())
  moved = slots.map(slot => SlotTimes {
    id: slot.id,
    starts_at: slot.starts_at + by,
    ends_at: slot.ends_at + by,
  })

  if moved.all(slot => is_in_allowed_years(slot.starts_at) and is_in_allowed_years(slot.ends_at)) {
    moved
  } else {
    none
  }
}

// ## What the claims say

// Unlike a Moment's own arithmetic, this is never clamped.
spec fn micros_from(from: Moment, to: Moment) -> Int { to.micros() - from.micros() }

spec fn length(slot: SlotTimes) -> Int { micros_from(slot.starts_at, slot.ends_at) }

spec fn between(one: SlotTimes, other: SlotTimes) -> Int {
  micros_from(one.ends_at, other.starts_at)
}

spec fn is_earliest(first: SlotTimes, slots: [SlotTimes]) -> Bool {
  every slot in slots { first.starts_at <= slot.starts_at }
}

spec fn fits(slot: SlotTimes, by: Int) -> Bool {
  is_in_years_1_to_9999(slot.starts_at.micros() + by)
    and is_in_years_1_to_9999(slot.ends_at.micros() + by)
}
