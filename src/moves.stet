// Where a trip's slots go when the whole trip is given a new start.
import sql { Row }
import time
import ./ids { SlotId }

pub data SlotTimes { id: SlotId, starts_at: Moment, ends_at: Moment }
pub SlotTimes is Row

const first_moment = time.Date { year: 1, month: 1, day: 1 }.start_of_day()
const last_moment = time.Date { year: 9999, month: 12, day: 31 }.start_of_day() + 24h - 1us

// Moves every slot by the same amount, so that the earliest starts at `start`. Returns none if
// there are no slots, or if one would be outside the years 0001 to 9999.
pub fn to_start(slots: [SlotTimes], start: Moment) -> List<SlotTimes>? {
  by = start - (try slots.map(slot => slot.starts_at).min())
  moved = slots.map(slot => SlotTimes {
    id: slot.id,
    starts_at: slot.starts_at + by,
    ends_at: slot.ends_at + by,
  })

  if moved.all(slot => is_allowed(slot.starts_at) and is_allowed(slot.ends_at)) {
    moved
  } else {
    none
  }
}

fn is_allowed(moment: Moment) -> Bool { first_moment <= moment <= last_moment }
