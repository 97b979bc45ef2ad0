import keys
import server/scenarios
import ./school {
  Approved, activity_between, add_family, add_person, approved_trip, at, gap_between, gap_json,
  with_server,
}

with scenarios
with Keys, keys.KeyChecks = school.test_keys()

test "a gap is shown if its subgroup has pupils, and doesn't stop approval" {
  with_server(() => {
    Approved { zoo, subgroup, gail, sam, .. } = approved_trip()
    expect zoo.get("/readiness").json_at("gaps") == "[]"
    for (from, to) in [(11, 12), (17, 18)] {
      _ = zoo.assign(zoo.schedule(subgroup, from, to, year: 2099), sam)
    }

    _ = (gail.consent(zoo), zoo.approve(zoo.revision()))
    expected = "[{gap_json(subgroup, 12, 17)}]"
    expect zoo.get("/readiness").json_at("gaps") == expected
    expect zoo.is_ready() and zoo.is_approved()

    empty = zoo.add_subgroup("Nobody's")
    for (from, to) in [(9, 11), (11, 12), (17, 18)] {
      _ = zoo.schedule(empty, from, to, year: 2099)
    }

    expect zoo.get("/readiness").json_at("gaps") == expected
  })
}

test "gaps are in order of start and then subgroup, and another subgroup's slot doesn't fill one" {
  with_server(() => {
    Approved { zoo, subgroup: red, .. } = approved_trip()
    blue = zoo.add_subgroup("Blue")
    slots = [(blue, 14, 15), (blue, 12, 13), (blue, 8, 11), (red, 17, 18), (red, 15, 16)]
    for (subgroup, from, to) in slots { _ = zoo.schedule(subgroup, from, to, year: 2099) }

    gaps = [
      (red, 8, 9),
      (red, 11, 15),
      (blue, 11, 12),
      (blue, 13, 14),
      (blue, 15, 18),
      (red, 16, 17),
    ]
    expected = gaps.map(((subgroup, from, to)) => gap_json(subgroup, from, to))
    expect zoo.place(add_family("Bo"), blue).json_at("readiness.gaps") == "[{expected.join(",")}]"
  })
}

test "the time before a subgroup's first slot and after its last is shown, and doesn't stop approval" {
  with_server(() => {
    Approved { zoo, .. } = approved_trip()
    (blue, ben) = (zoo.add_subgroup("Blue"), add_family("Ben"))
    (from, to) = (at(9, year: 2099, minute: 30), at(10, year: 2099, minute: 30))
    slot = zoo.add_slot(blue, activity_between(from, to))
    _ = (zoo.assign(slot, add_person("Tess", "staff")), zoo.place(ben, blue))

    before = gap_between(blue, at(9, year: 2099), from)
    after = gap_between(blue, to, at(11, year: 2099))
    expect zoo.get("/readiness").json_at("gaps") == "[{before},{after}]"

    _ = ben.consent(zoo)
    expect zoo.is_ready() and zoo.approve(zoo.revision()).status() == 204
  })
}

test "a slot with no pupils lengthens the trip, and a subgroup with no slot has no gap" {
  with_server(() => {
    Approved { zoo, subgroup: red, .. } = approved_trip()
    _ = zoo.schedule(zoo.add_subgroup("Green"), 8, 12, year: 2099)
    expected = "[{gap_json(red, 8, 9)},{gap_json(red, 11, 12)}]"
    expect zoo.get("/readiness").json_at("gaps") == expected

    yan = add_family("Yan")
    placed = zoo.place(yan, zoo.add_subgroup("Yellow"))
    expect placed.json_at("readiness.gaps") == expected
    expect placed.json_at("readiness.unscheduled_pupil_ids") == "[{yan.pupil_id}]"
  })
}
