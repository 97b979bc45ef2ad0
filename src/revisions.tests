// Requests that reach one trip at the same time, or meet a failure partway.
import keys
import tasks
import server/scenarios
import ./school {
  Approved, Family, activity, add_guardian, approved_trip, outcome, ready_trip, small_trip,
  start_trip, with_server,
}

with scenarios
with Keys, keys.KeyChecks = school.test_keys()

test "consent that races with a change never covers the new day" {
  with_server(() => {
    (zoo, ann, _) = small_trip()
    (answered, changed) = simulate(
      only: [],
      () => tasks.all(
        () => ann.family.consent_to(zoo, 1).status(),
        () => zoo.put("/slots/{ann.slot}", activity(9, 11, place: "Cliffs")).status(),
      ),
    )

    expect changed == 200
    expect (answered, ann.family.status(zoo)) is (200, "voided") | (409, "unanswered")
  })
}

test "a pupil who is moved while the new subgroup's day changes doesn't keep their consent" {
  with_server(() => {
    (zoo, ann, bo) = ready_trip()
    statuses = simulate(
      only: [],
      () => tasks.all(
        () => zoo.place(ann.family, bo.subgroup).status(),
        () => zoo.put("/slots/{bo.slot}", activity(9, 11, place: "Cliffs")).status(),
      ),
    )

    expect statuses == (200, 200)
    expect ann.family.status(zoo) == "voided" and bo.family.status(zoo) == "voided"
  })
}

test "an approval that races with a change doesn't cover it" {
  with_server(() => {
    (zoo, ann, bo) = ready_trip()
    seen = zoo.revision()
    (approved, moved) = simulate(
      only: [],
      () => tasks.all(
        () => zoo.approve(seen).status(),
        () => zoo.place(ann.family, bo.subgroup).status(),
      ),
    )

    expect approved is 204 | 409 and moved == 200
    expect zoo.is_ready() and not zoo.is_approved()
  })
}

test "an adult whose account closes as they're assigned is left with no duty" {
  with_server(() => {
    (zoo, ann, _) = small_trip()
    (sam, seen) = (school.add_person("Sam", "staff"), zoo.revision())
    (assigned, _) = simulate(
      only: [],
      () => tasks.all(() => zoo.assign(ann.slot, sam).status(), () => sam.close()),
    )

    expect zoo.get("").json_at("slots.0.adult_ids") == "[]"
    expect (assigned, zoo.revision() - seen) is (200, 2) | (404, 0)
  })
}

test "an adult whose account closes as their past slot is moved to the future drops out of it" {
  with_server(() => {
    Approved { zoo, slot, sam, .. } = approved_trip(year: 2020)
    (moved, _) = simulate(
      only: [],
      () => tasks.all(
        () => zoo.put("/slots/{slot}", activity(9, 11, year: 2099)).status(),
        () => sam.close(),
      ),
    )

    expect moved == 200 and zoo.get("").json_at("slots.0.adult_ids") == "[]"
  })
}

test "when two guardians answer at once, both answers are kept and the refusal wins" {
  with_server(() => {
    (zoo, ann, _) = small_trip()
    pupil_id = ann.family.pupil_id
    father = Family { pupil_id, guardian: add_guardian("Ann's father", pupil_id) }
    statuses = simulate(
      only: [],
      () => tasks.all(
        () => father.refuse(zoo).status(),
        () => ann.family.consent_to(zoo, 1).status(),
      ),
    )

    expect statuses == (200, 200) and father.status(zoo) == "refused"
    expect zoo.get("/pupils/{pupil_id}/answers").int_at("items.size") == 2
  })
}

test "consent that races with the end of a guardianship doesn't count" {
  with_server(() => {
    (zoo, ann, _) = small_trip()
    pupil_id = ann.family.pupil_id
    (answered, ended) = simulate(
      only: [],
      () => tasks.all(
        () => ann.family.consent_to(zoo, 1).status(),
        () => ann.family.end_guardianship().status(),
      ),
    )

    expect ended == 204 and zoo.get("/readiness").text_at("lacking_consent.0.name") == "Ann"
    kept = zoo.get("/pupils/{pupil_id}/answers").int_at("items.size")
    expect (answered, kept) is (200, 1) | (404, 0)
  })
}

test "a refusal that races with the closing of its account stands if it was taken" {
  with_server(() => {
    Approved { zoo, gail, hal, .. } = approved_trip()
    (answered, _) = simulate(
      only: [],
      () => tasks.all(() => hal.refuse(zoo).status(), () => hal.guardian.close()),
    )

    expect (answered, gail.status(zoo)) is (200, "refused") | (401, "valid")
  })
}

test "a refusal that races with the end of a guardianship ends the approval if it was taken" {
  with_server(() => {
    Approved { zoo, hal, .. } = approved_trip()
    (answered, ended) = simulate(
      only: [],
      () => tasks.all(() => hal.refuse(zoo).status(), () => hal.end_guardianship().status()),
    )

    expect ended == 204 and zoo.is_ready()
    expect (answered, zoo.is_approved()) is (200, false) | (404, true)
  })
}

test "a guardian who answers several times at once has each request taken" {
  with_server(() => {
    (zoo, ann, _) = small_trip()
    statuses = simulate(only: [], () => tasks.map_index(3, _ => ann.family.refuse(zoo).status()))
    expect statuses == [200, 200, 200]
    expect zoo.get("/pupils/{ann.family.pupil_id}/answers").int_at("items.size") == 1
  })
}

test "of two changes at once that would put a subgroup in two slots, one gets `overlap`" {
  is_replaced = each(false, true)
  with_server(() => {
    (zoo, ann, bo) = small_trip()
    (lunch, talk) = (zoo.schedule(ann.subgroup, 12, 14), zoo.schedule(bo.subgroup, 13, 15))
    green = zoo.add_subgroup("Green")
    _ = zoo.join(bo.slot, green)
    (joined, other) = simulate(
      only: [],
      () => tasks.all(
        () => zoo.join(lunch, green),
        () => if is_replaced {
          zoo.put("/slots/{bo.slot}", activity(9, 13))
        } else {
          zoo.join(talk, green)
        },
      ),
    )

    expect (outcome(joined), outcome(other)) is ("200", "overlap") | ("overlap", "200")
  })
}

test "a subgroup that joins a slot several times at once joins it once" {
  with_server(() => {
    (zoo, ann, _) = small_trip()
    green = zoo.add_subgroup("Green")
    seen = zoo.revision()
    statuses = simulate(only: [], () => tasks.map_index(3, _ => zoo.join(ann.slot, green).status()))
    expect statuses == [200, 200, 200] and zoo.revision() == seen + 1
  })
}

test "when both of a slot's subgroups leave at once, one stays" {
  with_server(() => {
    (zoo, ann, bo) = small_trip()
    _ = zoo.join(ann.slot, bo.subgroup)
    outcomes = simulate(
      only: [],
      () => tasks.all(
        () => outcome(zoo.leave(ann.slot, ann.subgroup)),
        () => outcome(zoo.leave(ann.slot, bo.subgroup)),
      ),
    )

    expect outcomes is ("200", "last_subgroup") | ("last_subgroup", "200")
  })
}

test "two copies that are merged into each other at once leave one slot, with both adults" {
  with_server(() => {
    (zoo, ann, bo) = ready_trip()
    statuses = simulate(
      only: [],
      () => tasks.all(
        () => zoo.join(ann.slot, bo.subgroup).status(),
        () => zoo.join(bo.slot, ann.subgroup).status(),
      ),
    )

    expect statuses is (200, 404) | (404, 200)
    plan = zoo.get("")
    expect plan.int_at("slots.size") == 1 and plan.int_at("slots.0.adult_ids.size") == 2
    expect zoo.is_ready()
  })
}

test "an adult whose account closes as their slot is merged is kept only if it had ended" {
  (year, adults) = each((2020, 1), (2099, 0))
  with_server(() => {
    Approved { zoo, subgroup, sam, .. } = approved_trip(year)
    twin = zoo.schedule(zoo.add_subgroup("Blue"), 9, 11, year)
    (merged, _) = simulate(
      only: [],
      () => tasks.all(() => zoo.join(twin, subgroup).status(), () => sam.close()),
    )

    expect merged == 200 and zoo.get("").int_at("slots.0.adult_ids.size") == adults
  })
}

test "whatever fails, a slot never changes without voiding its pupils' consent" {
  set_time_limit(2m)
  with_server(() => {
    (zoo, ann, _) = small_trip()
    _ = ann.family.consent(zoo)
    _ = simulate(() => zoo.put("/slots/{ann.slot}", activity(9, 11, place: "Cliffs")))

    view = ann.family.view(zoo)
    expect (view.text_at("day.0.place"), view.text_at("consent")) is ("Park", "valid")
      | ("Cliffs", "voided")
  })
}

test "a change that would pass a quota is refused, and leaves nothing behind" {
  with_server(() => {
    zoo = start_trip("Zoo")
    for n in 0..100 { _ = zoo.add_subgroup("Group {n}") }
    expect zoo.post("/subgroups", `{"name":"One more"}`).text_at("code") == "too_large"
    expect zoo.get("").int_at("subgroups.size") == 100 and zoo.revision() == 100
  })
}

const delay = 100ms

// Returns how often each request waits for the database. Each is about something that the trips
// share.
fn round_trips(trips: Int) -> List<(Text, Int)> {
  school.set_ratio("walk", 8)
  (ann, sam) = (school.add_family("Ann"), school.add_person("Sam", "staff"))
  for _ in 0..trips {
    trip = start_trip("Zoo")
    red = trip.add_subgroup("Red")
    _ = (trip.assign(trip.schedule(red, 9, 11), sam), trip.place(ann, red), ann.consent(trip))
  }

  (admin, mother) = (school.admin(), ann.guardian)
  requests = [
    (sam.client, "GET", "/duties", ""),
    (mother.client, "GET", "/children/1/trips", ""),
    (mother.client, "POST", "/children/1/trips/1/answers", `{"decision":"refuse"}`),
    (admin, "GET", "/trips", ""),
    (admin, "GET", "/trips/1/readiness", ""),
    (admin, "PUT", "/trips/1/slots/1", activity(9, 12)),
    (admin, "PUT", "/activity-kinds/walk", `{"pupils_per_adult":4}`),
    (admin, "POST", "/trips/1/cancellation", ""),
    (admin, "DELETE", "/accounts/{mother.id}", ""),
    (admin, "DELETE", "/pupils/1/guardians/{mother.id}", ""),
    (admin, "DELETE", "/accounts/{sam.id}", ""),
  ]

  scenarios.set_peer("sql", :slow(delay))
  requests.map(((client, method, path, body)) => {
    start = Clock.monotonic()
    expect client.call(method, path, body).status() is 200 | 204
    ("{method} {path}", (Clock.monotonic() - start).ms() / delay.ms())
  })
}

// A count also has the library's own calls, so two can differ by a few. One call for each trip
// would add ten.
test "no request goes to the database once for each of the school's trips" {
  var few = Map<Text, Int>()
  with_server(() => few = Map.of_pairs(round_trips(trips: 2)))
  with_server(() => {
    expect round_trips(trips: 12).filter(((request, count)) => count >= few[request] + 10) == []
  })
}

test "a guardian who is closed as a past trip moves to the future doesn't consent to its new day" {
  with_server(() => {
    Approved { zoo, gail, hal, .. } = approved_trip(year: 2020)
    (moved, _) = simulate(
      only: [],
      () => tasks.all(
        () => zoo.move_to(school.at(9, year: 2099)).status(),
        () => gail.guardian.close(),
      ),
    )

    expect moved == 200 and hal.status(zoo) == "unanswered"
  })
}
