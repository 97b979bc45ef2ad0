import json
import keys
import random
import server/scenarios
import server/test_db
import ./school {
  Approved, activity, activity_between, approved_trip, set_ratio, start_trip, with_server,
}

with scenarios
with Keys, keys.KeyChecks = school.test_keys()

test "slots are listed in order of time, and can be replaced and removed" {
  with_server(() => {
    set_ratio("walk", 8)
    zoo = start_trip("Zoo")
    red = zoo.add_subgroup("Red")
    (late, early) = (zoo.schedule(red, 11, 12), zoo.schedule(red, 9, 10))
    expect zoo.get("").int_at("slots.0.id") == early

    expect zoo.put("/slots/{late}", activity(8, 9, place: "Pond")).status() == 200
    expect zoo.get("").text_at("slots.0.activity.place") == "Pond"

    expect zoo.delete("/slots/{late}").status() == 200
    expect zoo.get("").int_at("slots.size") == 1
    expect zoo.delete("/subgroups/{red}").status() == 200
    expect zoo.get("").int_at("slots.size") == 0
  })
}

test "a subgroup is in one place at a time" {
  with_server(() => {
    set_ratio("walk", 8)
    zoo = start_trip("Zoo")
    (red, blue) = (zoo.add_subgroup("Red"), zoo.add_subgroup("Blue"))
    _ = zoo.schedule(red, 9, 11)
    expect zoo.post("/subgroups/{red}/slots", activity(10, 12)).text_at("code") == "overlap"
    expect zoo.post("/subgroups/{blue}/slots", activity(10, 12)).status() == 201

    next = zoo.schedule(red, 11, 12)
    expect zoo.put("/slots/{next}", activity(10, 12)).text_at("code") == "overlap"
  })
}

test "a slot ends after it starts, has a known kind, and belongs to one trip" {
  with_server(() => {
    set_ratio("walk", 8)
    (zoo, farm) = (start_trip("Zoo"), start_trip("Farm"))
    red = zoo.add_subgroup("Red")
    for body in [activity(9, 9), activity(10, 9), activity(9, 10, kind: "caving")] {
      expect zoo.post("/subgroups/{red}/slots", body).status() == 400
    }

    slot = zoo.schedule(red, 9, 10)
    expect farm.post("/subgroups/{red}/slots", activity(11, 12)).status() == 404
    expect farm.put("/slots/{slot}", activity(11, 12)).status() == 404
    expect farm.delete("/slots/{slot}").status() == 404
  })
}

test "the earliest and the latest time are kept exactly" {
  with_server(() => {
    set_ratio("walk", 8)
    zoo = start_trip("Zoo")
    (first, last) = ("0001-01-01T00:00:00Z", "9999-12-31T23:59:59.999999Z")
    body = activity_between(first, last)
    expect zoo.post("/subgroups/{zoo.add_subgroup("Red")}/slots", body).status() == 201
    expect zoo.get("").text_at("slots.0.activity.starts_at") == "0001-01-01T00:00:00.000Z"
    expect zoo.get("").text_at("slots.0.activity.ends_at") == last
  })
}

test "a slot is refused if it starts or ends outside the years 0001 to 9999, in UTC" {
  with_server(() => {
    Approved { zoo, subgroup, slot, .. } = approved_trip()
    (seen, slots) = (zoo.revision(), "/subgroups/{subgroup}/slots")
    for (from, to, field) in [
      ("9999-12-31T18:00:00-05:00", "9999-12-31T19:00:00-05:00", "ends_at"),
      ("9999-12-31T22:00:00-05:00", "9999-12-31T23:00:00-05:00", "starts_at"),
      ("0000-01-01T00:00:00+14:00", "0000-01-01T01:00:00+14:00", "starts_at"),
      ("0000-06-01T09:00:00Z", "0000-06-01T11:00:00Z", "starts_at"),
      ("+010000-01-01T00:00:00Z", "+012000-01-01T00:00:00Z", "starts_at"),
      ("2099-06-01T09:00:00Z", "0000-06-01T11:00:00Z", "ends_at"),
    ] {
      // It makes no difference which of the two is sent first.
      end_first = json.object()
        .put("ends_at", to)
        .put("starts_at", from)
        .put("kind", "walk")
        .put("title", "Tour")
        .put("place", "Park")
        .finish()
      for body in [activity_between(from, to), end_first] {
        for refused in [zoo.put("/slots/{slot}", body), zoo.post(slots, body)] {
          expect refused.status() == 400 and refused.text_at("field") == field
        }
      }
    }

    expect zoo.is_approved() and zoo.revision() == seen
    expect zoo.post(slots, activity_between("0001-01-01T00:00:00Z", "0001-01-01T01:00:00Z"))
        .status()
      == 201
    expect zoo.post(slots, activity_between("9999-12-31T23:00:00Z", "9999-12-31T23:59:59.999Z"))
        .status()
      == 201
  })
}

// The Unix times at which the years 0001 and 10000 begin.
const year_1 = Moment.from_seconds(-62_135_596_800)
const year_10000 = Moment.from_seconds(253_402_300_800)

fn is_in_range(moment: Moment) -> Bool { year_1 <= moment < year_10000 }

// A time at or near either end of those years, and one way to write it.
fn draw_time(edit rng: random.Rng) -> (Moment, Text) {
  step = [1us, 7h, 365 * 24h][rng.below(3)]
  moment = [year_1, year_10000][rng.below(2)] + step * (rng.below(5) - 2)
  hours = rng.below(47) - 23
  offset = "{if hours < 0 { "-" } else { "+" }}{hours.abs().zero_pad(2)}:00"
  (moment, json.encode(moment + 1h * hours).trim_chars(`"`).replace("Z", offset))
}

type FewSeeds = u8 where it < 24

test "no route puts a slot outside the years 0001 to 9999, and any time inside is taken" (
  seed: FewSeeds,
) {
  set_time_limit(2m)
  with_server(() => {
    Approved { zoo, slot, .. } = approved_trip()
    var rng = random.new(seed)
    for _ in 0..20 {
      ((start, from), (end, to)) = (draw_time(edit rng), draw_time(edit rng))
      blue = zoo.add_subgroup("Blue")
      for reply in [
        zoo.put("/slots/{slot}", activity_between(from, to)),
        zoo.post("/subgroups/{blue}/slots", activity_between(from, to)),
      ] {
        expect (reply.status() == 400) != (is_in_range(start) and is_in_range(end) and start < end)
        if not is_in_range(start) {
          expect reply.text_at("field") == "starts_at"
        } else if not is_in_range(end) {
          expect reply.text_at("field") == "ends_at"
        } else if start < end {
          expect reply.status() is 200 | 201
        }
      }

      expect zoo.move_to(draw_time(edit rng).1).status() is 200 | 400
      expect test_db.rows(
        "select id from slot where (starts_at < '0001-01-01Z' or ends_at >= '10000-01-01Z')"
      ) == []
    }
  })
}

test "a slot's times are checked first, then that its trip is live and it exists, and then its kind" {
  with_server(() => {
    Approved { zoo, slot, .. } = approved_trip()
    (backward, caving) = (activity(11, 9, year: 2099), activity(9, 11, "caving", year: 2099))
    for id in [slot, 99] {
      refused = zoo.put("/slots/{id}", backward)
      expect refused.status() == 400 and refused.text_at("error") == "must end after it starts"
      expect not refused.contains(`"field"`)
    }

    unknown = zoo.put("/slots/{slot}", caving)
    expect unknown.status() == 400 and unknown.text_at("field") == "kind"
    expect zoo.put("/slots/99", caving).status() == 404

    _ = zoo.post("/cancellation", "")
    for body in [backward, activity_between("0000-06-01T09:00:00Z", "0000-06-01T11:00:00Z")] {
      expect zoo.put("/slots/{slot}", body).status() == 400
    }

    expect school.outcome(zoo.put("/slots/{slot}", caving)) == "canceled"
  })
}
