import keys
import server/scenarios
import ./school {
  Approved, activity, activity_between, add_family, add_person, admin, approved_trip, at,
  ready_trip, set_ratio, small_trip, start_trip, with_server,
}

with scenarios
with Keys, keys.KeyChecks = school.test_keys()

test "the administrator is told who lacks consent, and which subgroup is short and when" {
  with_server(() => {
    (zoo, ann, bo) = small_trip()
    _ = (ann.family.consent(zoo), zoo.assign(bo.slot, zoo.leader))

    report = admin().get(zoo.path("/readiness"))
    expect report.json_at("is_ready") == "false"
    expect report.json_at("lacking_consent")
      == `[{"pupil_id":2,"name":"Bo","consent":"unanswered"}]`
    expect report.int_at("short_of_adults.size") == 1
    expect report.int_at("short_of_adults.0.subgroup_id") == ann.subgroup
    expect report.text_at("short_of_adults.0.starts_at") == at(9)
    expect report.text_at("short_of_adults.0.ends_at") == at(11)
    expect report.int_at("short_of_adults.0.adults_needed") == 1
    expect report.int_at("short_of_adults.0.adults_counted") == 0
    expect ann.family.guardian.client.get(zoo.path("/readiness")).status() == 403
  })
}

test "a change's reply rechecks both consent and cover" {
  with_server(() => {
    (zoo, ann, bo) = ready_trip()
    _ = zoo.assign(zoo.schedule(ann.subgroup, 11, 12), zoo.leader)
    _ = ann.family.consent(zoo)
    _ = zoo.delete("/slots/{bo.slot}")
    slot = zoo.schedule(bo.subgroup, 12, 13)
    _ = bo.family.consent(zoo)
    expect zoo.assign(slot, zoo.leader).json_at("readiness.is_ready") == "true"

    moved = zoo.put("/slots/{slot}", activity(11, 13))
    expect moved.json_at("readiness.is_ready") == "false"
    expect moved.json_at("readiness.lacking_consent")
      == `[{"pupil_id":2,"name":"Bo","consent":"voided"}]`
    expect moved.int_at("readiness.short_of_adults.size") == 2
    expect moved.json_at("readiness.short_of_adults.0.double_booked_ids") == "[{zoo.leader.id}]"
  })
}

test "a trip stops being ready when consent is withdrawn, or the ratio is tightened" {
  with_server(() => {
    (zoo, ann, bo) = ready_trip()
    _ = ann.family.refuse(zoo)
    expect not zoo.is_ready()

    _ = (ann.family.consent(zoo), zoo.place(bo.family, ann.subgroup))
    expect zoo.is_ready()
    set_ratio("walk", 1)
    expect not zoo.is_ready()
  })
}

test "an adult who is on another trip at that time, or has left the school, doesn't count" {
  with_server(() => {
    (zoo, ann, _) = ready_trip()
    (farm, sam) = (start_trip("Farm"), add_person("Sam", "staff"))
    slot = farm.schedule(farm.add_subgroup("Red"), 10, 12)
    _ = farm.assign(slot, zoo.leader)
    expect not zoo.is_ready()
    _ = farm.put("/slots/{slot}", activity(11, 12))
    expect zoo.is_ready()

    _ = (zoo.assign(ann.slot, sam), zoo.delete("/slots/{ann.slot}/adults/{zoo.leader.id}"))
    expect zoo.is_ready()
    sam.close()
    expect not zoo.is_ready()
  })
}

test "a trip with no pupils isn't ready, and nor is one whose pupil has nothing scheduled" {
  with_server(() => {
    (zoo, ann) = (start_trip("Zoo"), add_family("Ann"))
    expect not zoo.is_ready()

    _ = (zoo.place(ann, zoo.add_subgroup("Red")), ann.consent(zoo))
    expect not zoo.is_ready()
    expect zoo.get("/readiness").json_at("unscheduled_pupil_ids") == "[{ann.pupil_id}]"
  })
}

test "a short slot names each other trip that its adults are due on then, once" {
  with_server(() => {
    Approved { zoo, sam, .. } = approved_trip()
    (farm, beach) = (start_trip("Farm"), start_trip("Beach"))
    green = farm.add_subgroup("Green")
    for (from, to) in [(9, 10), (10, 12)] {
      _ = farm.assign(farm.schedule(green, from, to, year: 2099), sam)
    }

    _ = beach.assign(beach.schedule(beach.add_subgroup("Blue"), 11, 12, year: 2099), sam)
    report = zoo.get("/readiness")
    expect report.json_at("short_of_adults.0.clashing_trip_ids") == "[{farm.id}]"
    expect not zoo.is_approved() and zoo.leader.client.get(farm.path("")).status() == 404

    _ = farm.post("/cancellation", "")
    expect zoo.is_approved()

    within = zoo.assign(zoo.schedule(zoo.add_subgroup("Blue"), 10, 12, year: 2099), sam)
    expect within.json_at("readiness.short_of_adults.0.double_booked_ids") == "[{sam.id}]"
    expect within.json_at("readiness.short_of_adults.0.clashing_trip_ids") == "[]"
  })
}

test "a closed account still clashes in the slots that kept it, and not in one that it left" {
  with_server(() => {
    Approved { zoo, subgroup, sam, .. } = approved_trip(year: 2020)
    (farm, beach) = (start_trip("Farm"), start_trip("Beach"))
    _ = farm.assign(farm.schedule(farm.add_subgroup("Green"), 10, 13, year: 2020), sam)
    _ = beach.assign(beach.schedule(beach.add_subgroup("Blue"), 9, 11), zoo.leader)

    // A canceled trip keeps the row of a duty that was under way.
    endless = activity_between(at(12, year: 2020), at(13, year: 2099))
    under_way = zoo.add_slot(subgroup, endless)
    _ = (zoo.assign(under_way, sam), zoo.assign(under_way, zoo.leader))
    _ = zoo.post("/cancellation", "")
    sam.close()

    report = zoo.get("/readiness")
    expect report.json_at("short_of_adults.0.clashing_trip_ids") == "[{farm.id}]"
    expect report.json_at("short_of_adults.1.clashing_trip_ids") == "[{beach.id}]"
  })
}
