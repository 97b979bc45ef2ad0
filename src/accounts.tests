import keys
import server/scenarios { anonymous }
import ./school { add_person, admin, with_server, with_token }

with scenarios
with Keys, keys.KeyChecks = school.test_keys()

test "only an administrator adds accounts" {
  with_server(() => {
    body = `{"name":"Eve","role":"admin"}`
    expect anonymous().post("/accounts", body).status() == 401
    expect with_token("eve", "a token that nobody was given").post("/accounts", body).status()
      == 401
    for role in ["guardian", "staff", "leader"] {
      expect add_person(role, role).client.post("/accounts", body).status() == 403
    }

    expect add_person("Ada", "admin").client.post("/accounts", body).status() == 201
  })
}

test "an account needs a name and a known role" {
  with_server(() => {
    expect admin().post("/accounts", `{"name":" ","role":"staff"}`).status() == 400
    expect admin().post("/accounts", `{"name":"Eve","role":"pupil"}`).status() == 400
  })
}
