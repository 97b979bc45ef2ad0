import json
import keys
import tasks
import server/scenarios { Reply }
import ./school {
  Family, Outing, Person, activity_between, add_family, add_person, at, existing_trip, moment,
  move_clock_to, outcome, set_ratio, start_trip, with_server,
}

with scenarios
with Keys, keys.KeyChecks = school.test_keys()

// A week after the day out begins.
const next_week = at(9, year: 2099, day: 8)

data DayOut {
  zoo: Outing,
  red: Int,
  blue: Int,
  lunch: Int,
  sam: Person,
  families: List<Family>,  // Red's two, and then Blue's
}

// An approved trip on 1 June. Red walks from 09:00 to 12:00 with Sam, and Blue from 09:30 to 11:00
// with Tess. They share Lunch from 12:00 to 13:00, with Sam.
fn day_out(year: Int = 2099) -> DayOut {
  set_ratio("walk", 3)
  set_ratio("meal", 4)
  (zoo, sam, tess) = (start_trip("Zoo"), add_person("Sam", "staff"), add_person("Tess", "staff"))
  (red, blue) = (zoo.add_subgroup("Red"), zoo.add_subgroup("Blue"))

  // The ids aren't in order of time.
  blue_walk = zoo.add_slot(blue, activity_between(at(9, year, minute: 30), at(11, year)))
  lunch = zoo.add_slot(red, school.activity(12, 13, "meal", "Lunch", "Hall", year))
  red_walk = zoo.schedule(red, 9, 12, year)
  _ = zoo.join(lunch, blue)
  _ = (zoo.assign(red_walk, sam), zoo.assign(blue_walk, tess), zoo.assign(lunch, sam))

  families = List.filled_by(4, n => add_family("Pupil {n}"))
  for n, family in families {
    _ = (zoo.place(family, if n < 2 { red } else { blue }), family.consent(zoo))
  }

  expect zoo.approve(zoo.revision()).status() == 204
  DayOut { zoo, red, blue, lunch, sam, families }
}

// The start and end of each item of a list, where `within` leads from an item to its activity.
fn times(reply: Reply, list: Str, within: Str = ".activity") -> List<(Text, Text)> {
  List.filled_by(reply.int_at("{list}.size"), n => {
    (reply.text_at("{list}.{n}{within}.starts_at"), reply.text_at("{list}.{n}{within}.ends_at"))
  })
}

// The times of Red's walk, Blue's walk and Lunch, if the day out begins at that hour.
fn day_out_times(hour: Int, day: Int = 1) -> List<(Text, Text)> {
  [
    (at(hour, 2099, day), at(hour + 3, 2099, day)),
    (at(hour, 2099, day, minute: 30), at(hour + 2, 2099, day)),
    (at(hour + 3, 2099, day), at(hour + 4, 2099, day)),
  ]
}

// The times of slots that are between whole hours.
fn on_day(day: Int, hours: [(Int, Int)]) -> List<(Text, Text)> {
  hours.map(((from, to)) => (at(from, 2099, day), at(to, 2099, day)))
}

test "a trip moves to another date in one change, and every family is asked again" {
  with_server(() => {
    DayOut { zoo, blue, sam, families, .. } = day_out()
    (seen, before) = (zoo.revision(), zoo.get(""))
    days = families.map(family => family.view(zoo))

    moved = zoo.move_to(next_week)
    expect moved.status() == 200 and moved.int_at("readiness.revision") == seen + 1
    expect moved.json_at("affected_pupil_ids") == json.encode(families.map(each => each.pupil_id))
    expect zoo.get("").json_at("slots") == before.json_at("slots").replace("06-01T", "06-08T")
    expect times(sam.client.get("/duties"), "items") == on_day(8, [(9, 12), (12, 13)])

    report = zoo.get("/readiness")
    expect moved.json_at("readiness") == report.body and report.json_at("short_of_adults") == "[]"
    expect times(report, "gaps", within: "")
      == [(next_week, at(9, 2099, day: 8, minute: 30))] + on_day(8, [(11, 12)])
    for n in 0..2 { expect report.int_at("gaps.{n}.subgroup_id") == blue }

    for n, family in families {
      (view, old_day) = (family.view(zoo), days[n].json_at("day"))
      expect view.text_at("consent") == "voided"
      expect view.int_at("day_version") == days[n].int_at("day_version") + 1
      expect view.json_at("day") == old_day.replace("06-01T", "06-08T")
      expect zoo.get("/pupils/{family.pupil_id}/answers").json_at("items.0.day") == old_day
      _ = family.consent(zoo)
    }

    expect zoo.is_ready() and not zoo.is_approved()
  })
}

test "a trip moves later or earlier, though its slots pass over each other's old times" {
  with_server(() => {
    DayOut { zoo, .. } = day_out()
    expect zoo.move_to(at(10, year: 2099)).status() == 200
    expect times(zoo.get(""), "slots") == day_out_times(10)

    expect zoo.move_to(at(8, year: 2099)).status() == 200
    expect times(zoo.get(""), "slots") == day_out_times(8)
  })
}

test "the start that a trip already has changes nothing, in any offset" {
  with_server(() => {
    DayOut { zoo, .. } = day_out()
    before = zoo.get("").body
    expect zoo.move_to("2099-06-01T10:00:00+01:00").json_at("affected_pupil_ids") == "[]"
    expect zoo.get("").body == before and zoo.is_approved()
  })
}

test "an adult who is due elsewhere doesn't stop a move, and moving back restores no consent" {
  with_server(() => {
    DayOut { zoo, lunch, sam, families, .. } = day_out()
    farm = start_trip("Farm")
    milking = farm.add_slot(
      farm.add_subgroup("Gold"),
      activity_between(at(12, year: 2099, day: 8, minute: 30), at(14, year: 2099, day: 8)),
    )
    _ = farm.assign(milking, sam)
    other = farm.get("").body

    moved = zoo.move_to(next_week)
    expect moved.int_at("readiness.short_of_adults.size") == 1
    for (field, value) in [
      ("slot_id", "{lunch}"),
      ("pupils", "4"),
      ("adults_needed", "1"),
      ("adults_counted", "0"),
      ("clashing_trip_ids", "[{farm.id}]"),
    ] {
      expect moved.json_at("readiness.short_of_adults.0.{field}") == value
    }

    expect farm.get("").body == other
    expect zoo.move_to(at(9, year: 2099)).json_at("readiness.short_of_adults") == "[]"
    expect families.all(family => family.status(zoo) == "voided")
  })
}

test "a trip starts with its earliest slot, even if that has no pupils" {
  with_server(() => {
    DayOut { zoo, .. } = day_out()
    _ = zoo.schedule(zoo.add_subgroup("Green"), 8, 9, year: 2099)
    expect zoo.move_to(at(8, year: 2099, day: 8)).status() == 200
    expect times(zoo.get(""), "slots")[..2] == on_day(8, [(8, 9), (9, 12)])
  })
}

test "a start is refused if it isn't a time, or would put a slot outside the years 0001 to 9999" {
  with_server(() => {
    DayOut { zoo, .. } = day_out()
    before = zoo.get("").body
    for refused in [
      zoo.put("/start", `{}`),
      zoo.put("/start", `{"starts_at":null}`),
      zoo.move_to("soon"),
      zoo.move_to("9999-12-31T21:00:00Z"),
      zoo.move_to("9999-12-31T20:00:00Z"),
      zoo.move_to("9999-12-31T19:00:00-01:00"),
      zoo.move_to("0000-12-31T23:59:59.999999Z"),
      zoo.move_to("0001-01-01T00:00:00+01:00"),
    ] {
      expect refused.status() == 400 and refused.text_at("field") == "starts_at"
    }

    expect zoo.get("").body == before and zoo.is_approved()
    for (start, end) in [
      ("9999-12-31T19:00:00Z", "9999-12-31T23:00:00.000Z"),
      ("0001-01-01T00:00:00Z", "0001-01-01T04:00:00.000Z"),
      ("9999-12-31T19:59:59.999999Z", "9999-12-31T23:59:59.999999Z"),
    ] {
      expect zoo.move_to(start).status() == 200
      expect zoo.get("").text_at("slots.2.activity.ends_at") == end
    }
  })
}

test "the slot that would end too late needn't be the last to start" {
  with_server(() => {
    DayOut { zoo, .. } = day_out()
    _ = zoo.schedule(zoo.add_subgroup("Green"), 10, 15, year: 2099)
    expect zoo.move_to("9999-12-31T19:00:00Z").status() == 400
  })
}

test "a trip in the year 0000 can keep its start, or move out of that year" {
  with_server(() => {
    set_ratio("walk", 8)
    (zoo, start) = (start_trip("Zoo"), at(9, year: 0))
    slot = zoo.schedule(zoo.add_subgroup("Red"), 9, 11)
    zoo.store_times(slot, start, at(11, year: 0))
    seen = zoo.revision()
    expect zoo.move_to(start).int_at("readiness.revision") == seen
    expect zoo.move_to(at(9, year: 0, day: 8)).status() == 400
    expect zoo.move_to(next_week).status() == 200
    expect times(zoo.get(""), "slots") == on_day(8, [(9, 11)])
  })
}

test "moving takes the trip's leader or an administrator, and a live trip that has slots" {
  with_server(() => {
    DayOut { zoo, sam, families, .. } = day_out()
    (farm, start, before) = (start_trip("Farm"), next_week, zoo.get("").body)
    for (caller, status) in [(farm.leader, 404), (sam, 403), (families[0].guardian, 403)] {
      expect Outing { ..zoo, leader: caller }.move_to(start).status() == status
    }

    expect zoo.get("").body == before
    expect existing_trip(zoo.id).move_to(start).status() == 200
    expect outcome(farm.move_to(start)) == "no_slots"

    for trip in [zoo, farm] {
      _ = trip.post("/cancellation", "")
      for day in [1, 8] {
        expect outcome(trip.move_to(at(9, year: 2099, day: day))) == "canceled"
      }
    }
  })
}

// ## Closed accounts

// The adults of Red's walk and of Lunch.
fn sams_slots(zoo: Outing) -> (Text, Text) {
  plan = zoo.get("")
  (plan.json_at("slots.0.adult_ids"), plan.json_at("slots.2.adult_ids"))
}

test "a closed account drops out of a past trip that's rebooked, and isn't returned by moving back" {
  with_server(() => {
    DayOut { zoo, sam, .. } = day_out(year: 2020)
    sam.close()
    (seen, blues_adults) = (zoo.revision(), copy zoo.get("").json_at("slots.1.adult_ids"))
    _ = zoo.move_to(at(9, year: 2020))
    expect sams_slots(zoo) == ("[{sam.id}]", "[{sam.id}]") and zoo.is_approved()

    for n, year in [2099, 2020] {
      moved = zoo.move_to(at(9, year))
      expect moved.int_at("readiness.revision") == seen + n + 1
      expect moved.int_at("readiness.short_of_adults.size") == 2 and sams_slots(zoo) == ("[]", "[]")
      expect zoo.get("").json_at("slots.1.adult_ids") == blues_adults
    }
  })
}

test "a closed account stays in just the moved slots that still end before it closed" {
  with_server(() => {
    DayOut { zoo, sam, .. } = day_out(year: 2027)
    move_clock_to(moment(at(14, minute: 30)))
    sam.close()
    scenarios.move_clock(24h)

    (with_sam, without) = ("[{sam.id}]", "[]")
    for (start, walk_adults, lunch_adults) in [
      (at(10, minute: 29), with_sam, with_sam),
      (at(10, minute: 31), with_sam, without),
      (at(8), with_sam, without),
    ] {
      expect zoo.move_to(start).status() == 200
      expect sams_slots(zoo) == (walk_adults, lunch_adults)
    }
  })
}

// ## Races and failures

test "whatever fails, every slot moves and every consent is voided, or nothing changes" {
  set_time_limit(3m)
  with_server(() => {
    DayOut { zoo, families, .. } = day_out()
    (seen, before) = (zoo.revision(), zoo.get("").body)
    reply = simulate(() => zoo.move_to(next_week))

    // A move whose connection was cut runs on, and could commit between two of the reads below.
    scenarios.wait(1m)
    after = zoo.get("")
    if after.body == before {
      expect reply.end is not :status(200) and zoo.is_approved()
    } else {
      expect times(after, "slots") == day_out_times(9, day: 8) and zoo.revision() == seen + 1
      expect families.all(family => family.status(zoo) == "voided")
    }
  })
}

test "two moves at once leave the whole trip at one of their starts" {
  with_server(() => {
    DayOut { zoo, .. } = day_out()
    seen = zoo.revision()
    (one, other) = simulate(
      only: [],
      () => tasks.all(() => zoo.move_to(next_week), () => zoo.move_to(at(9, year: 2099, day: 15))),
    )

    last_day = if one.int_at("readiness.revision") == seen + 2 { 8 } else { 15 }
    expect (one.status(), other.status()) == (200, 200) and zoo.revision() == seen + 2
    expect times(zoo.get(""), "slots") == day_out_times(9, last_day)
  })
}

test "a slot that's added as its trip moves onto that time moves too, or gets `overlap`" {
  with_server(() => {
    DayOut { zoo, red, .. } = day_out()
    (moved, added) = simulate(
      only: [],
      () => tasks.all(
        () => zoo.move_to(at(10, year: 2099)),
        () => zoo.post("/subgroups/{red}/slots", school.activity(13, 14, year: 2099)),
      ),
    )

    var expected = day_out_times(10)
    if outcome(added) == "201" { expected.append(on_day(1, [(14, 15)])) }
    expect moved.status() == 200 and outcome(added) is "201" | "overlap"
    expect times(zoo.get(""), "slots") == expected
  })
}

test "consent that races with a move never covers the new day" {
  with_server(() => {
    (zoo, ann, _) = school.small_trip()
    (answered, moved) = simulate(
      only: [],
      () => tasks.all(
        () => ann.family.consent_to(zoo, 1).status(),
        () => zoo.move_to(next_week).status(),
      ),
    )

    expect moved == 200
    expect (answered, ann.family.status(zoo)) is (200, "voided") | (409, "unanswered")
  })
}

test "an adult whose account closes as their past trip is rebooked drops out for good" {
  with_server(() => {
    DayOut { zoo, sam, .. } = day_out(year: 2020)
    (moved, _) = simulate(
      only: [],
      () => tasks.all(() => zoo.move_to(at(9, year: 2099)).status(), () => sam.close()),
    )

    expect moved == 200 and sams_slots(zoo) == ("[]", "[]")
    expect zoo.move_to(at(9, year: 2020)).status() == 200
    expect sams_slots(zoo) == ("[]", "[]")
  })
}
