import keys
import server/scenarios
import ./school {
  Approved, activity, add_person, approved_trip, at, first_admin, moment, move_clock_to, small_trip,
  start_trip, with_server,
}

with scenarios
with Keys, keys.KeyChecks = school.test_keys()

test "staff are assigned to slots and list their own, and no consent is voided" {
  with_server(() => {
    (zoo, ann, _) = small_trip()
    (sam, tess) = (add_person("Sam", "staff"), add_person("Tess", "staff"))
    _ = ann.family.consent(zoo)
    expect zoo.assign(ann.slot, sam).status() == 200 and zoo.assign(ann.slot, sam).status() == 200
    expect zoo.get("").json_at("slots.0.adult_ids") == "[{sam.id}]"
    expect sam.client.get("/duties").int_at("items.0.slot_id") == ann.slot
    expect tess.client.get("/duties").json_at("items") == "[]"

    expect zoo.delete("/slots/{ann.slot}/adults/{sam.id}").status() == 200
    expect sam.client.get("/duties").json_at("items") == "[]"
    expect ann.family.status(zoo) == "valid"
  })
}

test "only the school's current staff can supervise, and only in the trip's own slots" {
  with_server(() => {
    (zoo, ann, _) = small_trip()
    sam = add_person("Sam", "staff")
    expect zoo.assign(ann.slot, ann.family.guardian).status() == 404
    expect start_trip("Farm").assign(ann.slot, sam).status() == 404

    _ = zoo.assign(ann.slot, sam)
    sam.close()
    expect zoo.get("").json_at("slots.0.adult_ids") == "[]"
    expect zoo.assign(ann.slot, sam).status() == 404
  })
}

test "the first administrator can't be closed, and keeps their slots" {
  with_server(() => {
    (zoo, ann, _) = small_trip()
    seen = zoo.put("/slots/{ann.slot}/adults/1", "").int_at("readiness.revision")
    expect first_admin().try_to_close().status() == 404
    expect zoo.get("").json_at("slots.0.adult_ids") == "[1]" and zoo.revision() == seen
  })
}

test "another leader can't assign themselves to a slot, by way of its trip or of their own" {
  with_server(() => {
    Approved { zoo, slot, sam, .. } = approved_trip()
    (farm, seen) = (start_trip("Farm"), zoo.revision())
    for trip in [zoo, farm] {
      path = trip.path("/slots/{slot}/adults/{farm.leader.id}")
      expect farm.leader.client.put(path, "").status() == 404
      expect zoo.get("").json_at("slots.0.adult_ids") == "[{sam.id}]"
      expect zoo.revision() == seen and zoo.is_approved()
    }

    // So it was the caller who was refused, and not the slot or the adult.
    expect zoo.assign(slot, farm.leader).status() == 200
  })
}

test "a closed account stays in a slot that had ended, until the slot is moved" {
  with_server(() => {
    Approved { zoo, slot, sam, .. } = approved_trip(year: 2020)
    seen = zoo.revision()
    sam.close()
    expect zoo.get("").json_at("slots.0.adult_ids") == "[{sam.id}]"
    expect zoo.is_ready() and zoo.is_approved() and zoo.revision() == seen

    moved = zoo.put("/slots/{slot}", activity(9, 11, year: 2099))
    expect moved.int_at("readiness.revision") == seen + 1
    expect zoo.get("").json_at("slots.0.adult_ids") == "[]"
    expect moved.int_at("readiness.short_of_adults.0.adults_needed") == 1
    expect moved.int_at("readiness.short_of_adults.0.adults_counted") == 0
  })
}

test "a closed account drops out of just the slots that hadn't ended, and can't be assigned" {
  with_server(() => {
    Approved { zoo, subgroup, slot, gail, sam, .. } = approved_trip()
    past = zoo.schedule(subgroup, 9, 11, year: 2020)
    _ = (zoo.assign(past, sam), gail.consent(zoo))
    seen = zoo.revision()
    sam.close()

    (plan, report) = (zoo.get(""), zoo.get("/readiness"))
    expect plan.json_at("slots.0.adult_ids") == "[{sam.id}]"
    expect plan.json_at("slots.1.adult_ids") == "[]"
    expect report.int_at("revision") == seen + 1 and gail.status(zoo) == "valid"
    expect report.int_at("short_of_adults.size") == 1
    expect report.int_at("short_of_adults.0.slot_id") == slot
    for id in [past, slot] { expect zoo.assign(id, sam).status() == 404 }

    expect zoo.delete("/slots/{past}/adults/{sam.id}").int_at("readiness.revision") == seen + 2
    expect zoo.assign(past, sam).status() == 404
    expect zoo.get("").json_at("slots.0.adult_ids") == "[]"
  })
}

test "a slot keeps its adult if they're closed just after its end, and not if just before" {
  (offset, adults) = each((1s, 1), (-1s, 0))
  is_canceled = each(false, true)
  with_server(() => {
    Approved { zoo, slot, sam, .. } = approved_trip(year: 2027)
    if is_canceled { _ = zoo.post("/cancellation", "") }
    move_clock_to(moment(at(11)) + offset)
    sam.close()

    scenarios.move_clock(1h)
    _ = zoo.put("/slots/{slot}", activity(9, 11, place: "Cliffs"))
    expect zoo.get("").int_at("slots.0.adult_ids.size") == adults
  })
}

test "a closed account drops out of a slot whose start or end changes, even within the past" {
  (from, to) = each((10, 11), (9, 10))
  with_server(() => {
    Approved { zoo, slot, sam, .. } = approved_trip(year: 2020)
    _ = zoo.assign(slot, zoo.leader)
    sam.close()
    for body in [activity(from, to, year: 2020), activity(9, 11, year: 2020)] {
      expect zoo.put("/slots/{slot}", body).status() == 200
      expect zoo.get("").json_at("slots.0.adult_ids") == "[{zoo.leader.id}]"
    }
  })
}
