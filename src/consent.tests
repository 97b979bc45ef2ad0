import keys
import server/scenarios
import ./school {
  Approved, Family, Outing, activity, add_guardian, admin, approved_trip, at, moment, move_clock_to,
  small_trip, with_server,
}

with scenarios
with Keys, keys.KeyChecks = school.test_keys()

test "a change voids the consent of those it affects, and undoing it doesn't bring that back" {
  with_server(() => {
    (zoo, ann, bo) = small_trip()
    expect ann.family.status(zoo) == "unanswered"
    expect ann.family.consent(zoo).text_at("consent") == "valid"
    _ = bo.family.consent(zoo)

    _ = zoo.put("/slots/{ann.slot}", activity(9, 11, place: "Cliffs"))
    expect ann.family.status(zoo) == "voided" and bo.family.status(zoo) == "valid"

    _ = zoo.put("/slots/{ann.slot}", activity(9, 11))
    expect ann.family.status(zoo) == "voided"
    expect ann.family.consent(zoo).text_at("consent") == "valid"
  })
}

test "consent has to name the day that the guardian saw" {
  with_server(() => {
    (zoo, ann, _) = small_trip()
    seen = ann.family.view(zoo).int_at("day_version")
    _ = zoo.put("/slots/{ann.slot}", activity(9, 11, place: "Cliffs"))

    for version in [seen, seen + 2] {
      expect ann.family.consent_to(zoo, version).text_at("code") == "day_changed"
    }

    expect ann.family.answer(zoo, `{"decision":"consent"}`).status() == 400
    expect ann.family.status(zoo) == "unanswered"
  })
}

test "a pupil who rejoins a trip needs new consent" {
  with_server(() => {
    (zoo, ann, _) = small_trip()
    _ = ann.family.consent(zoo)
    _ = zoo.delete("/pupils/{ann.family.pupil_id}")
    expect ann.family.consent_to(zoo, 1).status() == 404

    _ = zoo.place(ann.family, ann.subgroup)
    expect ann.family.status(zoo) == "voided"
  })
}

test "a refusal outweighs another guardian's consent, and outlasts changes, until it's lifted" {
  with_server(() => {
    (zoo, ann, _) = small_trip()
    pupil_id = ann.family.pupil_id
    father = Family { pupil_id, guardian: add_guardian("Ann's father", pupil_id) }
    _ = father.consent(zoo)
    expect ann.family.status(zoo) == "valid"
    expect father.refuse(zoo).text_at("consent") == "refused"

    _ = zoo.delete("/pupils/{pupil_id}")
    _ = zoo.place(father, ann.subgroup)
    _ = zoo.put("/slots/{ann.slot}", activity(9, 12))
    expect ann.family.consent(zoo).text_at("consent") == "refused"
    expect father.consent(zoo).text_at("consent") == "valid"
  })
}

test "the answer of someone who is no longer a guardian doesn't count" {
  with_server(() => {
    (zoo, ann, _) = small_trip()
    pupil_id = ann.family.pupil_id
    father = Family { pupil_id, guardian: add_guardian("Ann's father", pupil_id) }
    _ = father.consent(zoo)
    _ = father.end_guardianship()
    expect ann.family.status(zoo) == "unanswered"
  })
}

test "nobody else answers for a child, and consent to one trip isn't consent to another" {
  with_server(() => {
    (zoo, ann, bo) = small_trip()
    (path, body) = ("{ann.family.path(zoo)}/answers", `{"decision":"consent","day_version":1}`)
    expect bo.family.guardian.client.post(path, body).status() == 404
    expect zoo.leader.client.post(path, body).status() == 403
    expect admin().post(path, body).status() == 403
    expect ann.family.status(zoo) == "unanswered"

    farm = school.start_trip("Farm")
    _ = farm.place(ann.family, farm.add_subgroup("Red"))
    expect ann.family.guardian.client.post(path, body).status() == 200
    expect ann.family.status(farm) == "unanswered"
  })
}

test "a refusal outlasts its guardian's account" {
  with_server(() => {
    Approved { zoo, slot, gail, hal, .. } = approved_trip()
    _ = hal.refuse(zoo)
    hal.guardian.close()
    expect zoo.get("/readiness").json_at("lacking_consent")
      == `[{"pupil_id":1,"name":"Ann","consent":"refused"}]`
    expect gail.status(zoo) == "refused" and not zoo.is_ready()
    expect zoo.approve(zoo.revision()).status() == 409

    moved = zoo.put("/slots/{slot}", activity(9, 11, place: "Cliffs", year: 2099))
    expect moved.text_at("readiness.lacking_consent.0.consent") == "refused"
    expect gail.consent(zoo).text_at("consent") == "refused"
  })
}

// Why the trip's one pupil lacks consent.
fn lack_of(trip: Outing) -> Text { trip.get("/readiness").text_at("lacking_consent.0.consent") }

test "a closed account's consent stands for a day that had ended, until that day changes" {
  with_server(() => {
    Approved { zoo, gail, hal, .. } = approved_trip(year: 2020)
    seen = zoo.revision()
    gail.guardian.close()
    expect zoo.is_ready() and zoo.is_approved() and zoo.revision() == seen
    expect hal.status(zoo) == "valid"

    for year in [2099, 2020] {
      expect zoo.move_to(at(9, year)).status() == 200
      expect lack_of(zoo) == "unanswered" and hal.status(zoo) == "unanswered"
    }
  })
}

test "a day had ended if the account closed just after its last slot, and not if just before" {
  (offset, status) = each((1s, "valid"), (-1s, "unanswered"))
  with_server(() => {
    Approved { zoo, gail, hal, .. } = approved_trip(year: 2027)

    // Another subgroup's slot is no part of Ann's day.
    _ = zoo.schedule(zoo.add_subgroup("Blue"), 9, 15)
    move_clock_to(moment(at(11)) + offset)
    gail.guardian.close()
    expect hal.status(zoo) == status

    scenarios.move_clock(24h)
    expect hal.status(zoo) == status
  })
}

test "a closed account's consent doesn't count for a day with a slot to come, or with no slots" {
  years = each<List<Int>>([2099], [2020, 2099], [])
  with_server(() => {
    Approved { zoo, subgroup, slot, gail, .. } = approved_trip()
    _ = zoo.delete("/slots/{slot}")
    for year in years { _ = zoo.schedule(subgroup, 9, 11, year) }
    expect gail.consent(zoo).text_at("consent") == "valid"

    gail.guardian.close()
    expect lack_of(zoo) == "unanswered"
  })
}

test "a closed account's past consent gives way to a refusal, and ends with its guardianship" {
  with_server(() => {
    Approved { zoo, gail, hal, .. } = approved_trip(year: 2020)
    _ = hal.refuse(zoo)
    gail.guardian.close()
    expect lack_of(zoo) == "refused"
    expect hal.end_guardianship().status() == 204 and zoo.is_ready()
    expect gail.end_guardianship().status() == 204 and lack_of(zoo) == "unanswered"
  })
}

test "a guardian's consent, and the approval with it, returns if their guardianship does" {
  with_server(() => {
    Approved { zoo, gail, .. } = approved_trip()
    seen = zoo.revision()
    expect gail.end_guardianship().status() == 204
    expect lack_of(zoo) == "unanswered" and not zoo.is_approved()

    expect admin().put("/pupils/{gail.pupil_id}/guardians/{gail.guardian.id}", "").status() == 204
    expect gail.status(zoo) == "valid" and zoo.is_approved() and zoo.revision() == seen
  })
}

test "a closed account's past consent follows the same day, and a new place ends it but no duty" {
  with_server(() => {
    Approved { zoo, subgroup: red, slot, gail, hal, sam } = approved_trip(year: 2020)
    sam.close()
    gail.guardian.close()
    blue = zoo.add_subgroup("Blue")
    _ = zoo.assign(zoo.schedule(blue, 9, 11, year: 2020), school.add_person("Tess", "staff"))
    for subgroup in [blue, red] {
      expect zoo.place(gail, subgroup).json_at("affected_pupil_ids") == "[]"
      expect hal.status(zoo) == "valid"
    }

    expect zoo.put("/slots/{slot}", activity(9, 11, place: "Cliffs", year: 2020)).status() == 200
    expect lack_of(zoo) == "unanswered"
    expect zoo.get("").json_at("slots.0.adult_ids") == "[{sam.id}]"
  })
}
