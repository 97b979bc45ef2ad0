import keys
import server/scenarios
import ./school { activity, add_family, set_ratio, start_trip, with_server }

with scenarios
with Keys, keys.KeyChecks = school.test_keys()

test "a change to any part of a slot affects that subgroup's pupils, and no others" {
  with_server(() => {
    for kind in ["walk", "swim"] { set_ratio(kind, 8) }
    (zoo, ann, bo) = (start_trip("Zoo"), add_family("Ann"), add_family("Bo"))
    (red, blue) = (zoo.add_subgroup("Red"), zoo.add_subgroup("Blue"))
    (slot, _) = (zoo.schedule(red, 9, 11), zoo.schedule(blue, 9, 11))
    _ = (zoo.place(ann, red), zoo.place(bo, blue))

    changes = [
      activity(8, 11),
      activity(8, 12),
      activity(8, 12, kind: "swim"),
      activity(8, 12, kind: "swim", title: "Gala"),
      activity(8, 12, kind: "swim", title: "Gala", place: "Lake"),
    ]
    for body in changes {
      expect zoo.put("/slots/{slot}", body).json_at("affected_pupil_ids") == "[{ann.pupil_id}]"
      expect zoo.put("/slots/{slot}", body).json_at("affected_pupil_ids") == "[]"
    }

    added = zoo.post("/subgroups/{blue}/slots", activity(13, 14))
    expect added.json_at("affected_pupil_ids") == "[{bo.pupil_id}]"
    expect zoo.delete("/slots/{added.int_at("id")}").json_at("affected_pupil_ids")
      == "[{bo.pupil_id}]"
  })
}

test "a move affects only that pupil, and only if the new subgroup's day differs" {
  with_server(() => {
    set_ratio("walk", 8)
    (zoo, ann, bo) = (start_trip("Zoo"), add_family("Ann"), add_family("Bo"))
    (red, twin, blue) =
      (zoo.add_subgroup("Red"), zoo.add_subgroup("Twin"), zoo.add_subgroup("Blue"))
    _ = (zoo.schedule(red, 9, 10), zoo.schedule(red, 10, 11))
    _ = (zoo.schedule(twin, 10, 11), zoo.schedule(twin, 9, 10))
    _ = zoo.schedule(blue, 9, 10)

    expect zoo.place(ann, red).json_at("affected_pupil_ids") == "[{ann.pupil_id}]"
    expect zoo.place(bo, red).json_at("affected_pupil_ids") == "[{bo.pupil_id}]"
    expect zoo.place(ann, twin).json_at("affected_pupil_ids") == "[]"
    expect zoo.place(bo, blue).json_at("affected_pupil_ids") == "[{bo.pupil_id}]"
  })
}
