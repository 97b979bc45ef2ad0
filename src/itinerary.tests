import keys
import server/db { Db }
import server/scenarios
import server/test_db
import ./school { Approved, activity, approved_trip, set_ratio, start_trip, walk, with_server }

with scenarios
with Keys, keys.KeyChecks = school.test_keys()

test "slots are listed in order of time, and can be replaced and removed" {
  with_server(() => {
    set_ratio("walk", 8)
    zoo = start_trip("Zoo")
    red = zoo.add_subgroup("Red")
    (late, early) = (zoo.schedule(red, 11, 12), zoo.schedule(red, 9, 10))
    expect zoo.get("").int_at("slots.0.id") == early

    expect zoo.put("/slots/{late}", activity(8, 9, place: "Pond")).status() == 200
    expect zoo.get("").text_at("slots.0.activity.place") == "Pond"

    expect zoo.delete("/slots/{late}").status() == 200
    expect zoo.get("").int_at("slots.size") == 1
    expect zoo.delete("/subgroups/{red}").status() == 200
    expect zoo.get("").int_at("slots.size") == 0
  })
}

test "a subgroup is in one place at a time" {
  with_server(() => {
    set_ratio("walk", 8)
    zoo = start_trip("Zoo")
    (red, blue) = (zoo.add_subgroup("Red"), zoo.add_subgroup("Blue"))
    _ = zoo.schedule(red, 9, 11)
    expect zoo.post("/subgroups/{red}/slots", activity(10, 12)).text_at("code") == "overlap"
    expect zoo.post("/subgroups/{blue}/slots", activity(10, 12)).status() == 201

    next = zoo.schedule(red, 11, 12)
    expect zoo.put("/slots/{next}", activity(10, 12)).text_at("code") == "overlap"

    with db.Pool = db.new_pool(), Db = test_db.of_scene() {
      expect db.transaction(
        tx => tx.execute("update slot set starts_at = starts_at - {1h} where id = {next}")
      ) fails error.Error { status: 409, .. }
    }
  })
}

test "a slot ends after it starts, has a known kind, and belongs to one trip" {
  with_server(() => {
    set_ratio("walk", 8)
    (zoo, farm) = (start_trip("Zoo"), start_trip("Farm"))
    red = zoo.add_subgroup("Red")
    for body in [activity(9, 9), activity(10, 9), activity(9, 10, kind: "caving")] {
      expect zoo.post("/subgroups/{red}/slots", body).status() == 400
    }

    slot = zoo.schedule(red, 9, 10)
    expect farm.post("/subgroups/{red}/slots", activity(11, 12)).status() == 404
    expect farm.put("/slots/{slot}", activity(11, 12)).status() == 404
    expect farm.delete("/slots/{slot}").status() == 404
  })
}

test "the earliest and the latest time are kept exactly" {
  with_server(() => {
    set_ratio("walk", 8)
    zoo = start_trip("Zoo")
    (first, last) = ("0000-01-01T00:00:00Z", "9999-12-31T23:59:59.999999Z")
    body = activity(9, 10).replace(school.at(9), first).replace(school.at(10), last)
    expect zoo.post("/subgroups/{zoo.add_subgroup("Red")}/slots", body).status() == 201
    expect zoo.get("").text_at("slots.0.activity.starts_at") == "0000-01-01T00:00:00.000Z"
    expect zoo.get("").text_at("slots.0.activity.ends_at") == last
  })
}

test "a slot is refused if it starts or ends outside the years 0001 to 9999, in UTC" {
  with_server(() => {
    Approved { zoo, subgroup, slot, .. } = approved_trip()
    (seen, slots) = (zoo.revision(), "/subgroups/{subgroup}/slots")
    for (from, to, field) in [
      ("9999-12-31T18:00:00-05:00", "9999-12-31T19:00:00-05:00", "ends_at"),
      ("9999-12-31T22:00:00-05:00", "9999-12-31T23:00:00-05:00", "starts_at"),
      ("0000-01-01T00:00:00+14:00", "0000-01-01T01:00:00+14:00", "starts_at"),
      ("0000-06-01T09:00:00Z", "0000-06-01T11:00:00Z", "starts_at"),
      ("+010000-01-01T00:00:00Z", "+099999-01-01T00:00:00Z", "starts_at"),
    ] {
      // It makes no difference which of the two is sent first.
      end_first = walk(to, from)
        .replace("starts_at", "*")
        .replace("ends_at", "starts_at")
        .replace("*", "ends_at")
      for body in [walk(from, to), end_first] {
        for refused in [zoo.put("/slots/{slot}", body), zoo.post(slots, body)] {
          expect refused.status() == 400 and refused.text_at("field") == field
        }
      }
    }

    expect zoo.is_approved() and zoo.revision() == seen
    expect zoo.post(slots, walk("0001-01-01T00:00:00Z", "0001-01-01T01:00:00Z")).status() == 201
    expect zoo.post(slots, walk("9999-12-31T23:00:00Z", "9999-12-31T23:59:59.999Z")).status() == 201
  })
}
