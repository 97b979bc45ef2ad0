import keys
import server/scenarios
import ./school { add_person, admin, start_trip, with_server }

with scenarios
with Keys, keys.KeyChecks = school.test_keys()

test "a trip is seen by its leader and by administrators, and by nobody else" {
  with_server(() => {
    (zoo, farm) = (start_trip("Zoo"), start_trip("Farm"))
    expect zoo.get("").text_at("title") == "Zoo"
    expect admin().get(zoo.path("")).int_at("leader_id") == zoo.leader.id
    expect farm.leader.client.get(zoo.path("")).status() == 404
    expect zoo.leader.client.get("/trips").int_at("items.size") == 1
    expect admin().get("/trips").int_at("items.size") == 2

    for role in ["guardian", "staff"] {
      other = add_person(role, role).client
      expect other.get(zoo.path("")).status() == 403
      expect other.post("/trips", `{"title":"Beach"}`).status() == 403
    }
  })
}
