import json
import keys
import server/scenarios
import ./school { admin, with_server }

with scenarios
with Keys, keys.KeyChecks = school.test_keys()

test "a name or a title has at most 200 characters, however many bytes they take" {
  (path, field) = each(("/pupils", "name"), ("/trips", "title"))
  with_server(() => {
    expect admin().post(path, json.object().put(field, "é".repeat(200)).finish()).status() == 201
    refused = admin().post(path, json.object().put(field, "é".repeat(201)).finish())
    expect refused.status() == 400 and refused.text_at("field") == field
  })
}

test "a kind has at most 50 letters" {
  with_server(() => {
    for (size, status) in [(50, 204), (51, 404)] {
      reply = admin().put("/activity-kinds/{"a".repeat(size)}", `{"pupils_per_adult":4}`)
      expect reply.status() == status
    }
  })
}
