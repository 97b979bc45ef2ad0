import keys
import server/scenarios
import ./school { activity, add_family, set_ratio, start_trip, with_server }

with scenarios
with Keys, keys.KeyChecks = school.test_keys()

test "a guardian sees their own child's day, and nothing of another family's" {
  with_server(() => {
    set_ratio("walk", 8)
    (zoo, ann, bo) = (start_trip("Zoo"), add_family("Ann"), add_family("Bo"))
    (red, blue) = (zoo.add_subgroup("Red"), zoo.add_subgroup("Blue"))
    _ = (zoo.schedule(red, 11, 12), zoo.schedule(red, 9, 10), zoo.schedule(blue, 13, 14))
    _ = (zoo.place(ann, red), zoo.place(bo, blue))

    expect ann.view(zoo).json_at("day") == "[{activity(9, 10)},{activity(11, 12)}]"
    expect bo.view(zoo).json_at("day") == "[{activity(13, 14)}]"

    for path in ["/children/{bo.pupil_id}/trips", bo.path(zoo), "/children/99/trips"] {
      expect ann.guardian.client.get(path).status() == 404
    }

    expect zoo.leader.client.get(ann.path(zoo)).status() == 403
  })
}

test "a trip is hidden once the child is taken off it, or the guardianship ends" {
  with_server(() => {
    (zoo, farm, ann) = (start_trip("Zoo"), start_trip("Farm"), add_family("Ann"))
    expect ann.view(zoo).status() == 404

    _ = (zoo.place(ann, zoo.add_subgroup("Red")), farm.place(ann, farm.add_subgroup("Red")))
    _ = zoo.delete("/pupils/{ann.pupil_id}")
    trips = ann.guardian.client.get("/children/{ann.pupil_id}/trips")
    expect trips.int_at("items.size") == 1 and trips.text_at("items.0.title") == "Farm"
    expect ann.view(zoo).status() == 404

    _ = ann.end_guardianship()
    expect ann.view(farm).status() == 404
  })
}
