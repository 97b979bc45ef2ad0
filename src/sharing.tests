import json
import keys
import server/scenarios { Reply }
import ./school {
  Family, Outing, Person, activity, activity_between, add_family, add_person, admin, at, outcome,
  set_ratio, start_trip, with_server,
}

with scenarios
with Keys, keys.KeyChecks = school.test_keys()

// A subgroup of two pupils, who walk from 9 to 12 with their own adult.
data Party { id: Int, walk: Int, adult: Person, families: List<Family> }

fn add_party(zoo: Outing, name: Str, adult_name: Str, year: Int) -> Party {
  (id, adult) = (zoo.add_subgroup(name), add_person(adult_name, "staff"))
  body = activity(9, 12, place: "Trail {id}", year: year)
  walk = zoo.add_slot(id, body)
  _ = zoo.assign(walk, adult)

  families = List.filled_by(2, n => add_family("{name} {n}"))
  for family in families { _ = zoo.place(family, id) }
  Party { id, walk, adult, families }
}

fn lunch_until(hour: Int, place: Str = "Hall", year: Int = 2099) -> Text {
  activity(12, hour, "meal", "Lunch", place, year)
}

fn Party.add_lunch(self, zoo: Outing, adult: Person, year: Int = 2099) -> Int {
  slot = zoo.add_slot(@id, lunch_until(13, year: year))
  expect zoo.assign(slot, adult).status() == 200
  slot
}

fn Party.has_status(self, zoo: Outing, status: Str) -> Bool {
  @families.all(family => family.status(zoo) == status)
}

fn Party.consent(self, zoo: Outing) {
  for family in @families { expect family.consent(zoo).status() == 200 }
}

// Just these subgroups' pupils were affected.
fn affects(reply: Reply, parties: [Party]) -> Bool {
  pupil_ids = parties.flat_map(party => party.families.map(family => family.pupil_id))
  reply.status() == 200 and reply.json_at("affected_pupil_ids") == json.encode(pupil_ids)
}

// A field of that slot's one entry in the trip.
fn shown(zoo: Outing, slot_id: Int, field: Str) -> Text {
  plan = zoo.get("")
  ids = List.filled_by(plan.int_at("slots.size"), n => plan.int_at("slots.{n}.id"))
  expect ids.count(id => id == slot_id) == 1
  index = ids.find(slot_id) else panic("it's listed")
  plan.json_at("slots.{index}.{field}")
}

data LunchTrip { zoo: Outing, red: Party, blue: Party, green: Party, lunch: Int }

// An approved trip, on which Red, Blue and Green walk with Sam, Tess and Uma. Red then has lunch
// with Sam.
fn lunch_trip(year: Int = 2099) -> LunchTrip {
  set_ratio("walk", 3)
  set_ratio("meal", 4)
  zoo = start_trip("Zoo")
  red = add_party(zoo, "Red", "Sam", year)
  blue = add_party(zoo, "Blue", "Tess", year)
  green = add_party(zoo, "Green", "Uma", year)
  lunch = red.add_lunch(zoo, red.adult, year)

  for party in [red, blue, green] { party.consent(zoo) }
  expect zoo.approve(zoo.revision()).status() == 204
  LunchTrip { zoo, red, blue, green, lunch }
}

test "joining voids just the joiners' consent, and the slot needs adults for everyone in it" {
  with_server(() => {
    LunchTrip { zoo, red, blue, green, lunch } = lunch_trip()
    seen = zoo.revision()
    joined = zoo.join(lunch, blue.id)
    expect affects(joined, [blue]) and joined.int_at("readiness.revision") == seen + 1
    expect blue.has_status(zoo, "voided") and red.has_status(zoo, "valid")
    expect joined.json_at("readiness.short_of_adults") == "[]"
    duties = red.adult.client.get("/duties")
    expect duties.int_at("items.size") == 2 and duties.int_at("items.1.slot_id") == lunch

    expect affects(zoo.join(lunch, blue.id), []) and zoo.revision() == seen + 1

    expect affects(zoo.join(lunch, green.id), [green])
    report = zoo.get("/readiness")
    expect report.int_at("short_of_adults.size") == 1
    expect report.json_at("short_of_adults.0.subgroup_ids") == "[{red.id},{blue.id},{green.id}]"
    expect report.int_at("short_of_adults.0.subgroup_id") == red.id
    expect report.int_at("short_of_adults.0.pupils") == 6
    expect report.int_at("short_of_adults.0.adults_needed") == 2
    expect report.int_at("short_of_adults.0.adults_counted") == 1
    expect zoo.assign(lunch, blue.adult).json_at("readiness.short_of_adults") == "[]"
  })
}

test "replacing or deleting a shared slot applies to all of its subgroups" {
  with_server(() => {
    LunchTrip { zoo, red, blue, green, lunch } = lunch_trip()
    _ = (zoo.join(lunch, blue.id), zoo.schedule(blue.id, 13, 14, year: 2099))
    blue.consent(zoo)
    before = zoo.get("").body

    longer = activity_between(at(12, 2099), at(13, 2099, minute: 30), "meal", "Lunch", "Hall")
    for refused in [zoo.put("/slots/{lunch}", longer), zoo.join(red.walk, green.id)] {
      expect outcome(refused) == "overlap"
    }

    expect zoo.get("").body == before
    expect affects(zoo.put("/slots/{lunch}", lunch_until(13, place: "Lawn")), [red, blue])
    expect red.has_status(zoo, "voided") and blue.has_status(zoo, "voided")
    expect green.has_status(zoo, "valid")
    expect affects(zoo.delete("/slots/{lunch}"), [red, blue])
  })
}

test "any subgroup but the last can leave, and the adults stay" {
  with_server(() => {
    LunchTrip { zoo, red, blue, lunch, .. } = lunch_trip()
    _ = zoo.join(lunch, blue.id)
    expect affects(zoo.leave(lunch, red.id), [red])
    expect shown(zoo, lunch, "subgroup_id") == "{blue.id}"
    expect shown(zoo, lunch, "adult_ids") == "[{red.adult.id}]"
    expect zoo.leave(lunch, red.id).status() == 404
    expect outcome(zoo.leave(lunch, blue.id)) == "last_subgroup"

    // The order is by id, and not by when they joined.
    _ = zoo.join(lunch, red.id)
    expect shown(zoo, lunch, "subgroup_ids") == "[{red.id},{blue.id}]"
    expect shown(zoo, lunch, "subgroup_id") == "{red.id}"
  })
}

test "removing a subgroup removes only the slots that it had alone" {
  with_server(() => {
    LunchTrip { zoo, red, blue, lunch, .. } = lunch_trip()
    _ = zoo.join(lunch, blue.id)
    for family in red.families { _ = zoo.delete("/pupils/{family.pupil_id}") }
    expect affects(zoo.delete("/subgroups/{red.id}"), [])
    expect zoo.get("").int_at("slots.size") == 3 and zoo.delete("/slots/{red.walk}").status() == 404
    expect shown(zoo, lunch, "subgroup_ids") == "[{blue.id}]"
    expect shown(zoo, lunch, "adult_ids") == "[{red.adult.id}]"
  })
}

test "a shared slot has each subgroup's own gaps, and is short once if its adult is elsewhere" {
  with_server(() => {
    LunchTrip { zoo, red, blue, green, lunch, .. } = lunch_trip()
    _ = zoo.put("/slots/{blue.walk}", activity(9, 11, year: 2099))
    gaps = [school.gap_json(blue.id, 11, 12), school.gap_json(green.id, 12, 13)]
    expect zoo.join(lunch, blue.id).json_at("readiness.gaps") == "[{gaps.join(",")}]"

    farm = start_trip("Farm")
    body = activity_between(at(12, year: 2099, minute: 30), at(14, year: 2099))
    slot = farm.add_slot(farm.add_subgroup("Gold"), body)
    _ = farm.assign(slot, red.adult)

    report = zoo.get("/readiness")
    expect report.int_at("short_of_adults.size") == 1
    expect report.int_at("short_of_adults.0.slot_id") == lunch
    expect report.int_at("short_of_adults.0.pupils") == 4
    expect report.int_at("short_of_adults.0.adults_needed") == 1
    expect report.int_at("short_of_adults.0.adults_counted") == 0
    expect report.json_at("short_of_adults.0.clashing_trip_ids") == "[{farm.id}]"
  })
}

test "a pupil whose only slot is shared isn't unscheduled" {
  with_server(() => {
    LunchTrip { zoo, lunch, .. } = lunch_trip()
    (gold, ann) = (zoo.add_subgroup("Gold"), add_family("Ann"))
    _ = zoo.place(ann, gold)
    expect zoo.join(lunch, gold).json_at("readiness.unscheduled_pupil_ids") == "[]"
    expect ann.view(zoo).json_at("day") == "[{lunch_until(13)}]"
    expect zoo.leave(lunch, gold).json_at("readiness.unscheduled_pupil_ids") == "[{ann.pupil_id}]"
  })
}

test "joining and leaving take the trip's leader, its own slot and subgroup, and a live trip" {
  with_server(() => {
    LunchTrip { zoo, red, blue, green, lunch } = lunch_trip()
    farm = start_trip("Farm")
    gold = farm.add_subgroup("Gold")
    milking = farm.schedule(gold, 15, 16)
    _ = zoo.join(lunch, blue.id)
    before = zoo.get("").body

    requests = [("PUT", green.id), ("DELETE", blue.id)]
    for (method, subgroup) in requests {
      path = zoo.path("/slots/{lunch}/subgroups/{subgroup}")
      expect farm.leader.client.call(method, path, "").status() == 404
      expect red.adult.client.call(method, path, "").status() == 403
      expect red.families[0].guardian.client.call(method, path, "").status() == 403
      for (slot, other) in [(lunch, gold), (milking, subgroup), (milking, gold)] {
        expect admin().call(method, zoo.path("/slots/{slot}/subgroups/{other}"), "").status() == 404
      }
    }

    expect zoo.get("").body == before
    _ = zoo.post("/cancellation", "")
    for refused in [zoo.join(lunch, green.id), zoo.leave(lunch, blue.id)] {
      expect outcome(refused) == "canceled"
    }
  })
}

// ## Merging

test "a merge asks no family again, and the emptied copy's adults pass to the joined slot" {
  is_with_sam = each(false, true)
  with_server(() => {
    LunchTrip { zoo, red, blue, lunch, .. } = lunch_trip()
    (sam, tess) = (red.adult, blue.adult)
    second = blue.add_lunch(zoo, if is_with_sam { sam } else { tess })
    blue.consent(zoo)
    (seen, views) = (zoo.revision(), blue.families.map(family => copy family.view(zoo).body))
    if is_with_sam {
      expect zoo.get("/readiness").int_at("short_of_adults.size") == 2
    } else {
      expect zoo.approve(seen).status() == 204
    }

    expect affects(zoo.join(lunch, blue.id), []) and zoo.revision() == seen + 1
    expect zoo.delete("/slots/{second}").status() == 404
    expect shown(zoo, lunch, "adult_ids")
      == if is_with_sam { "[{sam.id}]" } else { "[{sam.id},{tess.id}]" }
    expect zoo.is_ready() and not zoo.is_approved()
    expect blue.families.map(family => copy family.view(zoo).body) == views
  })
}

test "a copy that still has a subgroup after a merge keeps its adults" {
  with_server(() => {
    LunchTrip { zoo, red, blue, green, lunch } = lunch_trip()
    second = blue.add_lunch(zoo, blue.adult)
    _ = zoo.join(second, green.id)
    expect affects(zoo.join(lunch, blue.id), [])
    expect shown(zoo, second, "subgroup_ids") == "[{green.id}]"
    expect shown(zoo, second, "adult_ids") == "[{blue.adult.id}]"
    expect shown(zoo, lunch, "adult_ids") == "[{red.adult.id}]"
  })
}

test "a slot that differs in any one part isn't a copy" {
  with_server(() => {
    LunchTrip { zoo, blue, lunch, .. } = lunch_trip()
    second = blue.add_lunch(zoo, blue.adult)
    (noon, one) = (at(12, year: 2099), at(13, year: 2099))
    for body in [
      activity_between("2099-06-01T12:00:00.000001Z", one, "meal", "Lunch", "Hall"),
      activity_between(noon, "2099-06-01T13:00:00.000001Z", "meal", "Lunch", "Hall"),
      activity_between(noon, one, "walk", "Lunch", "Hall"),
      activity_between(noon, one, "meal", "lunch", "Hall"),
      activity_between(noon, one, "meal", "Lunch", "Hall "),
    ] {
      expect zoo.put("/slots/{second}", body).status() == 200
      expect zoo.join(lunch, blue.id).text_at("code") == "overlap"
    }
  })
}

test "a merge passes on a closed account, which stays until the slot is moved" {
  with_server(() => {
    LunchTrip { zoo, red, blue, lunch, .. } = lunch_trip(year: 2020)
    _ = blue.add_lunch(zoo, blue.adult, year: 2020)
    blue.adult.close()
    expect affects(zoo.join(lunch, blue.id), [])
    expect shown(zoo, lunch, "adult_ids") == "[{red.adult.id},{blue.adult.id}]"

    _ = zoo.put("/slots/{lunch}", lunch_until(13))
    expect shown(zoo, lunch, "adult_ids") == "[{red.adult.id}]"
  })
}
