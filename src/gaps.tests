import keys
import server/scenarios
import ./school { Approved, add_family, approved_trip, at, with_server }

with scenarios
with Keys, keys.KeyChecks = school.test_keys()

fn gap_json(subgroup_id: Int, from: Int, to: Int) -> Text {
  json.object()
    .put("subgroup_id", subgroup_id)
    .put("starts_at", at(from, year: 2099))
    .put("ends_at", at(to, year: 2099))
    .finish()
}

test "a gap is shown if its subgroup has pupils, and doesn't stop approval" {
  with_server(() => {
    Approved { zoo, subgroup, gail, sam, .. } = approved_trip()
    expect zoo.get("/readiness").json_at("gaps") == "[]"
    for (from, to) in [(11, 12), (17, 18)] {
      _ = zoo.assign(zoo.schedule(subgroup, from, to, year: 2099), sam)
    }

    _ = (gail.consent(zoo), zoo.approve(zoo.revision()))
    expected = "[{gap_json(subgroup, 12, 17)}]"
    expect zoo.get("/readiness").json_at("gaps") == expected
    expect zoo.is_ready() and zoo.is_approved()

    empty = zoo.add_subgroup("Nobody's")
    for (from, to) in [(9, 11), (11, 12), (17, 18)] {
      _ = zoo.schedule(empty, from, to, year: 2099)
    }

    expect zoo.get("/readiness").json_at("gaps") == expected
  })
}

test "gaps are in order of start and then subgroup, and another subgroup's slot doesn't fill one" {
  with_server(() => {
    Approved { zoo, subgroup: red, .. } = approved_trip()
    blue = zoo.add_subgroup("Blue")
    slots = [(blue, 14, 15), (blue, 12, 13), (blue, 8, 11), (red, 17, 18), (red, 15, 16)]
    for (subgroup, from, to) in slots { _ = zoo.schedule(subgroup, from, to, year: 2099) }

    expected = [(red, 11, 15), (blue, 11, 12), (blue, 13, 14), (red, 16, 17)].map(
      ((subgroup, from, to)) => gap_json(subgroup, from, to)
    )
    expect zoo.place(add_family("Bo"), blue).json_at("readiness.gaps") == "[{expected.join(",")}]"
  })
}
