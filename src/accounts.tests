import keys
import tasks
import server/scenarios { anonymous, wait }
import ./school {
  Approved, Family, Person, add_person, admin, approved_trip, first_admin, with_server, with_token,
}

with scenarios
with Keys, keys.KeyChecks = school.test_keys()

test "only an administrator adds accounts" {
  with_server(() => {
    body = `{"name":"Eve","role":"admin"}`
    expect anonymous().post("/accounts", body).status() == 401
    expect with_token("eve", "a token that nobody was given").post("/accounts", body).status()
      == 401
    for role in ["guardian", "staff", "leader"] {
      expect add_person(role, role).client.post("/accounts", body).status() == 403
    }

    expect add_person("Ada", "admin").client.post("/accounts", body).status() == 201
  })
}

test "an account needs a name and a known role" {
  with_server(() => {
    expect admin().post("/accounts", `{"name":" ","role":"staff"}`).status() == 400
    expect admin().post("/accounts", `{"name":"Eve","role":"pupil"}`).status() == 400
  })
}

test "a new token ends the last one" {
  with_server(() => {
    lee = add_person("Lee", "leader")
    expect lee.client.post("/accounts/{lee.id}/token", "").status() == 403

    token = admin().post("/accounts/{lee.id}/token", "").text_at("token")
    expect lee.client.get("/accounts").status() == 401
    expect with_token("Lee", token).get("/accounts").status() == 200
  })
}

test "a closed account can't sign in again, and the first administrator's can't be closed" {
  with_server(() => {
    lee = add_person("Lee", "leader")
    lee.close()
    expect lee.client.get("/accounts").status() == 401
    expect admin().post("/accounts/{lee.id}/token", "").status() == 404
    expect first_admin().try_to_close().status() == 404
  })
}

test "a leader can list the staff, but not the guardians" {
  with_server(() => {
    (lee, gail) = (add_person("Lee", "leader"), add_person("Gail", "guardian"))
    expect admin().get("/accounts").int_at("items.size") == 3
    expect lee.client.get("/accounts").int_at("items.size") == 2
    expect not lee.client.get("/accounts").contains("Gail")
    expect gail.client.get("/accounts").status() == 403
  })
}

test "an administrator whose account is closed can't finish a request that adds another" {
  with_server(() => {
    eve = add_person("Eve", "admin")
    (added, _) = tasks.all(
      () => eve.client.with_slow_body(2s).post("/accounts", `{"name":"Eve again","role":"admin"}`),
      () => {
        wait(1s)
        eve.close()
      },
    )

    expect added.status() == 401 and not admin().get("/accounts").contains("Eve")
  })
}

test "a stolen token that has been replaced can't finish a request that lifts a refusal" {
  with_server(() => {
    (zoo, ann, _) = school.small_trip()
    mother = ann.family.guardian
    thief = Family {
      ..ann.family,
      guardian: Person { ..mother, client: mother.client.with_slow_body(2s) },
    }

    _ = ann.family.refuse(zoo)
    (answered, _) = tasks.all(
      () => thief.consent_to(zoo, 1),
      () => {
        wait(1s)
        expect admin().post("/accounts/{mother.id}/token", "").status() == 201
      },
    )

    expect answered.status() == 401
    expect zoo.get("/readiness").text_at("lacking_consent.0.consent") == "refused"
  })
}

test "only an administrator looks up an account, which may be open or closed" {
  with_server(() => {
    Approved { zoo, gail, sam, .. } = approved_trip()
    sam.close()
    for (id, expected) in [
      (sam.id, `{"id":3,"name":"Sam","role":"staff","is_closed":true}`),
      (gail.guardian.id, `{"id":4,"name":"Gail","role":"guardian","is_closed":false}`),
      (1, `{"id":1,"name":"Administrator","role":"admin","is_closed":false}`),
    ] {
      reply = admin().get("/accounts/{id}")
      expect reply.status() == 200 and reply.body == expected
    }

    expect admin().get("/accounts/99").status() == 404
    for caller in [zoo.leader, add_person("Tess", "staff"), gail.guardian] {
      for id in [sam.id, caller.id, 99] {
        expect caller.client.get("/accounts/{id}").status() == 403
      }
    }

    expect not admin().get("/accounts").contains("Sam")
  })
}
