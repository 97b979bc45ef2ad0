import keys
import server/scenarios
import server/test_db
import ./school {
  Approved, Family, activity, add_guardian, admin, approved_trip, execute, small_trip, with_server,
}

with scenarios
with Keys, keys.KeyChecks = school.test_keys()

test "each answer is kept with its day, even after the pupil leaves the trip" {
  with_server(() => {
    (zoo, ann, _) = small_trip()
    _ = (ann.family.consent(zoo), ann.family.consent(zoo))
    _ = zoo.put("/slots/{ann.slot}", activity(9, 11, place: "Cliffs"))
    _ = ann.family.refuse(zoo)
    _ = zoo.delete("/pupils/{ann.family.pupil_id}")

    past = zoo.get("/pupils/{ann.family.pupil_id}/answers")
    expect past.int_at("items.size") == 2
    expect past.text_at("items.0.decision") == "consent"
      and past.json_at("items.0.day") == "[{activity(9, 11)}]"
    expect past.text_at("items.1.decision") == "refuse"
      and past.text_at("items.1.day.0.place") == "Cliffs"
    expect ann.family.guardian.client.get("{ann.family.path(zoo)}/answers").body == past.body
  })
}

test "a guardian reads only their own answers" {
  with_server(() => {
    (zoo, ann, bo) = small_trip()
    (pupil_id, path) = (ann.family.pupil_id, "{ann.family.path(zoo)}/answers")
    father = Family { pupil_id, guardian: add_guardian("Ann's father", pupil_id) }
    _ = (father.consent(zoo), bo.family.consent(zoo))
    expect father.guardian.client.get(path).int_at("items.size") == 1
    expect ann.family.guardian.client.get(path).int_at("items.size") == 0
    expect bo.family.guardian.client.get(path).status() == 404
  })
}

test "an answer keeps its day exactly, however odd its times and its words are" {
  with_server(() => {
    (zoo, ann, _) = small_trip()
    times = [
      ("-004000-01-01T00:00:00Z", "+019000-12-31T23:59:59.001Z"),
      ("0000-01-01T00:00:00+01:00", "9999-12-31T23:59:59-23:00"),
      ("0000-02-29T00:00:00Z", "0001-01-01T00:00:00Z"),
      ("1969-12-31T23:59:59.999999Z", "2027-01-01T00:00:00.00012Z"),
    ]
    body = activity(9, 10, title: `"Zoë" \ 000Z 🦓`, place: "a\tb\n")
    expect zoo.put("/slots/{ann.slot}", body).status() == 200
    for i, (from, to) in times {
      zoo.store_times(ann.slot, from, to)
      expect ann.family.consent(zoo).text_at("consent") == "valid"
      expect zoo.get("/pupils/{ann.family.pupil_id}/answers").json_at("items.{i}.day")
        == ann.family.view(zoo).json_at("day")
    }
  })
}

test "after 1,000 answers a guardian can still refuse, but can't consent" {
  with_server(() => {
    (zoo, ann, _) = small_trip()
    _ = ann.family.refuse(zoo)
    execute([
      """
        insert into answer (trip_id, pupil_id, guardian_id, number, decision, day_version, day)
        select trip_id, pupil_id, guardian_id, n, decision, day_version, day
        from answer, generate_series(2, 999) n
        """,
    ])

    for _ in 0..2 { expect ann.family.consent(zoo).text_at("consent") == "valid" }
    expect ann.family.refuse(zoo).text_at("consent") == "refused"
    expect ann.family.consent(zoo).text_at("code") == "too_many_answers"
    expect test_db.rows("select count(*) from answer") == [[some("1001")]]
  })
}

test "past answers come ten to a page, for the guardian and for an administrator" {
  with_server(() => {
    Approved { zoo, gail, .. } = approved_trip()
    for _ in 0..5 { _ = (gail.refuse(zoo), gail.consent(zoo)) }
    for (client, path) in [
      (gail.guardian.client, "{gail.path(zoo)}/answers"),
      (admin(), zoo.path("/pupils/{gail.pupil_id}/answers")),
    ] {
      first = client.get(path)
      second = client.get("{path}?after={first.text_at("next")}")
      expect first.int_at("items.size") == 10
      for n in 0..10 { expect first.int_at("items.{n}.number") == n + 1 }
      expect second.int_at("items.size") == 1 and second.int_at("items.0.number") == 11
      expect not second.contains(`"next"`)
    }
  })
}
