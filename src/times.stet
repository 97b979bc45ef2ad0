// Which times a slot may be given. An Activity itself takes any year, since older builds saved
// slots and answers with those.
import error
import json { Json }
import time
import ./fields { Kind, Name }
import ./plan { Activity, ends_after_start }

const first_moment = time.Date { year: 1, month: 1, day: 1 }.start_of_day()
const last_moment = time.Date { year: 9999, month: 12, day: 31 }.start_of_day() + 24h - 1us

// Whether it's in the years 0001 to 9999, in UTC, as every new start or end of a slot has to be.
pub fn is_in_allowed_years(moment: Moment) -> Bool {
  claim result == is_in_years_1_to_9999(moment.micros())

  first_moment <= moment <= last_moment
}

// What a leader sends for a slot. The times aren't tested by their type, whose error would name
// whichever was sent first.
pub data NewActivity { starts_at: Moment, ends_at: Moment, kind: Kind, title: Name, place: Name }
pub NewActivity is Json

pub fn NewActivity.checked(self) -> Activity {
  claim succeeds
    == (is_in_allowed_years(@starts_at) and is_in_allowed_years(@ends_at) and @starts_at < @ends_at)
  claim if succeeds {
    result.starts_at == @starts_at and result.ends_at == @ends_at
  }

  if not is_in_allowed_years(@starts_at) { fail bad_year("starts_at") }
  if not is_in_allowed_years(@ends_at) { fail bad_year("ends_at") }
  if not ends_after_start(@starts_at, @ends_at) {
    fail error.bad_request("must end after it starts")
  }

  Activity { starts_at: @starts_at, ends_at: @ends_at, kind: @kind, title: @title, place: @place }
}

fn bad_year(field: Literal) -> error.Error {
  error.with_field(error.new_with_cause(400, "must be in the years 0001 to 9999", :invalid), field)
}

// ## What the claims say

// These are the Unix times at which the years 0001 and 10000 begin.
pub spec fn is_in_years_1_to_9999(micros: Int) -> Bool {
  -62_135_596_800 * 1_000_000 <= micros < 253_402_300_800 * 1_000_000
}
