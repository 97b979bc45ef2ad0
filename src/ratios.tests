import keys
import server/scenarios
import ./school { add_person, admin, with_server }

with scenarios
with Keys, keys.KeyChecks = school.test_keys()

test "an administrator sets each kind's ratio, and a leader can only read it" {
  with_server(() => {
    lee = add_person("Lee", "leader").client
    expect admin().put("/activity-kinds/swimming", `{"pupils_per_adult":6}`).status() == 204
    expect admin().put("/activity-kinds/swimming", `{"pupils_per_adult":4}`).status() == 204
    expect lee.put("/activity-kinds/swimming", `{"pupils_per_adult":40}`).status() == 403
    expect lee.get("/activity-kinds").json_at("items")
      == `[{"kind":"swimming","pupils_per_adult":4}]`
  })
}

test "a ratio is at least one, and a kind has one spelling" {
  with_server(() => {
    expect admin().put("/activity-kinds/swimming", `{"pupils_per_adult":0}`).status() == 400
    expect admin().put("/activity-kinds/Swimming", `{"pupils_per_adult":4}`).status() == 404
  })
}
