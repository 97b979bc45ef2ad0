import keys
import server/scenarios
import ./school { add_family, start_trip, with_server }

with scenarios
with Keys, keys.KeyChecks = school.test_keys()

test "a pupil is in one subgroup at a time, and only a real change is a revision" {
  with_server(() => {
    (zoo, ann) = (start_trip("Zoo"), add_family("Ann"))
    (red, blue) = (zoo.add_subgroup("Red"), zoo.add_subgroup("Blue"))
    expect zoo.place(ann, red).int_at("readiness.revision") == 3
    expect zoo.place(ann, red).int_at("readiness.revision") == 3
    expect zoo.place(ann, blue).int_at("readiness.revision") == 4
    expect zoo.get("").int_at("pupils.size") == 1
    expect zoo.get("").int_at("pupils.0.subgroup_id") == blue
  })
}

test "a subgroup can be removed once it has no pupils" {
  with_server(() => {
    (zoo, ann) = (start_trip("Zoo"), add_family("Ann"))
    red = zoo.add_subgroup("Red")
    _ = zoo.place(ann, red)
    expect zoo.delete("/subgroups/{red}").text_at("code") == "has_pupils"
    expect zoo.delete("/pupils/{ann.pupil_id}").status() == 200
    expect zoo.delete("/pupils/{ann.pupil_id}").status() == 404
    expect zoo.delete("/subgroups/{red}").status() == 200
    expect zoo.get("").json_at("subgroups") == "[]" and zoo.get("").json_at("pupils") == "[]"
  })
}

test "another trip's subgroup, or an unknown pupil, isn't found" {
  with_server(() => {
    (zoo, farm, ann) = (start_trip("Zoo"), start_trip("Farm"), add_family("Ann"))
    red = farm.add_subgroup("Red")
    expect zoo.place(ann, red).status() == 404
    expect zoo.delete("/subgroups/{red}").status() == 404
    expect farm.put("/pupils/99", `{"subgroup_id":1}`).status() == 404
  })
}

test "a subgroup that's sent twice under one idempotency key is added once" {
  with_server(() => {
    zoo = start_trip("Zoo")
    leader = zoo.leader.client.with_header("idempotency-key", "k")
    _ = simulate(only: [:lost_reply], () => leader.post(zoo.path("/subgroups"), `{"name":"Red"}`))
    expect leader.post(zoo.path("/subgroups"), `{"name":"Red"}`).status() == 201
    expect zoo.get("").int_at("subgroups.size") == 1
  })
}
