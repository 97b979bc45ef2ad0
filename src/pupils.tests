import keys
import server/scenarios
import ./school { add_family, add_guardian, add_person, admin, with_server }

with scenarios
with Keys, keys.KeyChecks = school.test_keys()

test "a guardian lists only their own children" {
  with_server(() => {
    (ann, bo) = (add_family("Ann"), add_family("Bo"))
    expect ann.guardian.client.get("/children").json_at("items") == `[{"id":1,"name":"Ann"}]`
    expect ann.guardian.client.get("/pupils").status() == 403

    link = "/pupils/{bo.pupil_id}/guardians/{ann.guardian.id}"
    expect ann.guardian.client.put(link, "").status() == 403
    expect admin().put(link, "").status() == 204 and admin().put(link, "").status() == 204
    expect ann.guardian.client.get("/children").int_at("items.size") == 2

    expect admin().delete(link).status() == 204
    expect ann.guardian.client.get("/children").int_at("items.size") == 1
  })
}

test "only a guardian's account can be a pupil's guardian" {
  with_server(() => {
    (ann, lee) = (add_family("Ann"), add_person("Lee", "leader"))
    expect admin().put("/pupils/{ann.pupil_id}/guardians/{lee.id}", "").status() == 409
    expect admin().put("/pupils/{ann.pupil_id}/guardians/99", "").status() == 404
    expect admin().put("/pupils/99/guardians/{ann.guardian.id}", "").status() == 404
    expect lee.client.get("/children").status() == 403
  })
}

test "a closed account isn't listed among a pupil's guardians" {
  with_server(() => {
    ann = add_family("Ann")
    father = add_guardian("Ann's father", ann.pupil_id)
    expect admin().get("/pupils").int_at("items.0.guardian_ids.size") == 2

    ann.guardian.close()
    expect admin().get("/pupils").json_at("items.0.guardian_ids") == "[{father.id}]"
  })
}

test "a list has 100 items to a page, or fewer if that's asked for" {
  with_server(() => {
    for n in 0..101 { _ = school.add_pupil("Pupil {n}") }
    first = admin().get("/pupils")
    second = admin().get("/pupils?after={first.text_at("next")}")
    expect first.int_at("items.size") == 100
    expect second.int_at("items.size") == 1 and not second.contains(`"next"`)
    expect admin().get("/pupils?limit=2").int_at("items.size") == 2

    for limit in [0, 101] {
      refused = admin().get("/pupils?limit={limit}")
      expect refused.status() == 400 and refused.text_at("field") == "limit"
    }

    expect admin().get("/pupils?after=zzz").status() == 400
  })
}
