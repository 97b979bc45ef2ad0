import keys
import server/scenarios
import ./school {
  Approved, add_person, admin, approved_trip, outcome, ready_trip, start_trip, with_server,
}

with scenarios
with Keys, keys.KeyChecks = school.test_keys()

test "a trip is seen by its leader and by administrators, and by nobody else" {
  with_server(() => {
    (zoo, farm) = (start_trip("Zoo"), start_trip("Farm"))
    expect zoo.get("").text_at("title") == "Zoo"
    expect admin().get(zoo.path("")).int_at("leader_id") == zoo.leader.id
    expect farm.leader.client.get(zoo.path("")).status() == 404
    expect zoo.leader.client.get("/trips").int_at("items.size") == 1
    expect admin().get("/trips").int_at("items.size") == 2

    for role in ["guardian", "staff"] {
      other = add_person(role, role).client
      expect other.get(zoo.path("")).status() == 403
      expect other.post("/trips", `{"title":"Beach"}`).status() == 403
    }
  })
}

test "a canceled trip isn't ready or approved, and can't be changed or consented to" {
  with_server(() => {
    (zoo, ann, _) = ready_trip()
    _ = zoo.approve(zoo.revision())
    expect zoo.post("/cancellation", "").status() == 204

    expect not zoo.is_ready() and not zoo.is_approved()
    expect zoo.delete("/slots/{ann.slot}").text_at("code") == "canceled"
    expect ann.family.view(zoo).json_at("is_canceled") == "true"
    expect ann.family.consent(zoo).text_at("code") == "canceled"
  })
}

test "canceling a trip frees its adults" {
  with_server(() => {
    (zoo, _, _) = ready_trip()
    farm = start_trip("Farm")
    _ = farm.assign(farm.schedule(farm.add_subgroup("Red"), 9, 11), zoo.leader)
    expect not zoo.is_ready()

    _ = farm.post("/cancellation", "")
    expect zoo.is_ready()
    expect zoo.leader.client.get("/duties").int_at("items.size") == 1
  })
}

test "a trip can be canceled twice, keeps its revision, and still takes a refusal" {
  with_server(() => {
    Approved { zoo, hal, .. } = approved_trip()
    seen = zoo.revision()
    for _ in 0..2 { expect zoo.post("/cancellation", "").status() == 204 }
    expect zoo.revision() == seen and outcome(zoo.approve(seen)) == "not_ready"

    expect hal.refuse(zoo).status() == 200
    expect zoo.get("/readiness").json_at("lacking_consent")
      == `[{"pupil_id":1,"name":"Ann","consent":"refused"}]`
    for refused in [hal.consent(zoo), hal.answer(zoo, `{"decision":"consent"}`)] {
      expect outcome(refused) == "canceled"
    }
  })
}
