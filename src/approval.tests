import keys
import server/scenarios
import ./school {
  Approved, Family, add_guardian, add_person, admin, approved_trip, ready_trip, with_server,
}

with scenarios
with Keys, keys.KeyChecks = school.test_keys()

test "only an administrator approves, and only a trip that's ready" {
  with_server(() => {
    (zoo, ann, _) = ready_trip()
    body = `{"revision":8}`
    expect zoo.post("/approval", body).status() == 403
    expect admin().post("/trips/99/approval", body).status() == 404

    _ = ann.family.refuse(zoo)
    expect admin().post(zoo.path("/approval"), body).text_at("code") == "not_ready"
    _ = ann.family.consent(zoo)
    expect not zoo.is_approved()
    expect admin().post(zoo.path("/approval"), body).status() == 204
    expect zoo.is_approved()
  })
}

test "an approval is for one revision of the plan" {
  with_server(() => {
    (zoo, ann, _) = ready_trip()
    seen = zoo.revision()
    expect zoo.approve(seen).status() == 204

    _ = zoo.assign(ann.slot, add_person("Sam", "staff"))
    expect zoo.is_ready() and not zoo.is_approved()
    expect zoo.approve(seen).text_at("code") == "plan_changed"
    expect zoo.approve(zoo.revision()).status() == 204 and zoo.is_approved()
  })
}

test "an approval only holds while the trip is ready" {
  with_server(() => {
    (zoo, ann, _) = ready_trip()
    _ = (zoo.approve(zoo.revision()), ann.family.refuse(zoo))
    expect not zoo.is_approved()
    _ = ann.family.consent(zoo)
    expect zoo.is_approved()
  })
}

test "closing an adult's account is a change of staff, so it needs a new approval" {
  with_server(() => {
    (zoo, ann, _) = ready_trip()
    (sam, idle) = (add_person("Sam", "staff"), add_person("Ida", "staff"))
    seen = zoo.assign(ann.slot, sam).int_at("readiness.revision")
    _ = zoo.approve(seen)
    idle.close()
    expect zoo.is_approved()

    sam.close()
    expect zoo.is_ready() and not zoo.is_approved()
    expect zoo.approve(seen).text_at("code") == "plan_changed"
  })
}

test "setting a refusal aside by ending the guardianship needs a new approval" {
  is_closed = each(false, true)
  with_server(() => {
    Approved { zoo, hal, .. } = approved_trip()
    seen = zoo.revision()
    _ = hal.refuse(zoo)
    if is_closed { hal.guardian.close() }

    expect hal.end_guardianship().status() == 204
    expect hal.end_guardianship().status() == 404
    expect zoo.is_ready() and not zoo.is_approved() and zoo.revision() == seen
    expect zoo.approve(seen).status() == 204 and zoo.is_approved()
  })
}

test "a refusal that was lifted costs no approval, and closing ends consent to a day that's to come" {
  with_server(() => {
    Approved { zoo, gail, hal, .. } = approved_trip()
    _ = (hal.refuse(zoo), hal.consent(zoo))
    expect zoo.is_approved()
    expect hal.end_guardianship().status() == 204 and zoo.is_approved()

    gail.guardian.close()
    expect zoo.get("/readiness").text_at("lacking_consent.0.consent") == "unanswered"
    expect not zoo.is_ready()
  })
}

test "ending a guardianship leaves the approval of a trip that the pupil has left" {
  with_server(() => {
    (zoo, ann, _) = ready_trip()
    _ = (ann.family.refuse(zoo), zoo.delete("/pupils/{ann.family.pupil_id}"))
    _ = zoo.approve(zoo.revision())
    expect ann.family.end_guardianship().status() == 204 and zoo.is_approved()
  })
}

test "ending a guardianship leaves the approval if the refusal was for another child" {
  with_server(() => {
    (zoo, ann, bo) = ready_trip()
    brother = Family { ..bo.family, guardian: ann.family.guardian }
    _ = admin().put("/pupils/{brother.pupil_id}/guardians/{brother.guardian.id}", "")
    father = Family { ..ann.family, guardian: add_guardian("Ann's father", ann.family.pupil_id) }
    _ = (father.consent(zoo), zoo.approve(zoo.revision()))

    expect brother.refuse(zoo).status() == 200 and ann.family.end_guardianship().status() == 204
    _ = brother.consent(zoo)
    expect zoo.is_approved()
  })
}
