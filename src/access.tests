// These tests find each route by themselves, so they cover any that's added later.
import keys
import tasks
import server/access_test { Customer }
import server/request_search
import server/scenarios { anonymous, wait }
import server/two_worlds
import ./school {
  Family, Outing, Person, activity, add_family, add_guardian, add_person, admin, existing_trip,
  set_ratio, start_trip, with_server,
}

with scenarios
with Keys, keys.KeyChecks = school.test_keys()

const for_staff: List<Text> = [
  "/accounts/*", "/activity-kinds/*", "/duties", "/pupils/*", "/trips/*",
]

// Every family's child is in the one subgroup of this trip, whose ids are all 1.
fn with_shared_trip(scene: fn()) {
  with_server(() => {
    set_ratio("walk", 8)
    zoo = start_trip("Zoo")
    _ = zoo.schedule(zoo.add_subgroup("Red"), 9, 11)
    scene()
  })
}

// This gives the tests a join and a leave that work, and the slot is still shared after it.
fn share_and_leave(trip: Outing, slot_id: Int) {
  (stays, leaves) = (trip.add_subgroup("Stays"), trip.add_subgroup("Leaves"))
  _ = (trip.join(slot_id, stays), trip.join(slot_id, leaves), trip.leave(slot_id, leaves))
}

fn set_up_family(name: Str) -> Customer {
  zoo = existing_trip(1)
  family = add_family(name)
  share_and_leave(zoo, 1)
  _ = (zoo.place(family, 1), family.refuse(zoo), family.consent(zoo))
  Customer { people: [family.guardian.client], staff: [admin()], staff_only: for_staff }
}

test "each route keeps families apart" {
  set_time_limit(5m)
  access_test.run(with_shared_trip, set_up_family)
}

test "a former guardian loses every route to the child" {
  with_server(() => {
    (zoo, ann, _) = school.ready_trip()
    (former, pupil_id) = (ann.family.guardian, ann.family.pupil_id)
    _ = ann.family.end_guardianship()

    expect former.client.get("/children").json_at("items") == "[]"
    for path in [
      "/children/{pupil_id}/trips",
      ann.family.path(zoo),
      "{ann.family.path(zoo)}/answers",
    ] {
      expect former.client.get(path).status() == 404
    }

    expect ann.family.refuse(zoo).status() == 404 and ann.family.consent_to(zoo, 1).status() == 404
  })
}

type Ending = closed | replaced

// Begins a request as a new account that may use the route, and ends its token partway.
fn status_as_token_ends(method: Str, route: Str, ending: Ending) -> Int {
  caller = if route.starts_with("/children") {
    add_guardian("Gail", 1)
  } else {
    add_person("Ada", "admin")
  }

  path = scenarios.fill_in_path(route, ["1"])[0]
  (reply, _) = tasks.all(
    () => caller.client.with_slow_body(2s).call(method, path, `{    }`),
    () => {
      wait(1s)
      match ending {
        :closed => caller.close()
        :replaced => {
          expect admin().post("/accounts/{caller.id}/token", "").status() == 201
        }
      }
    },
  )

  reply.status()
}

test "no route serves a token that ended while the request was arriving" {
  set_time_limit(2m)
  ending = each(Ending.all)
  with_server(() => {
    _ = school.small_trip()
    served = scenarios.served_routes().filter(((method, route)) => {
      route != "/healthz" and status_as_token_ends(method, route, ending) != 401
    })

    expect served == []
  })
}

fn set_up_leader(name: Str) -> Customer {
  set_ratio("walk", 8)
  trip = start_trip(name)
  pupil = trip.add_traveler("Pupil")
  _ = (trip.put("/slots/{pupil.slot}", activity(9, 11, title: name)), trip.add_subgroup(name))
  share_and_leave(trip, pupil.slot)
  _ = (trip.assign(pupil.slot, trip.leader), pupil.family.consent(trip))

  Customer {
    people: [trip.leader.client],
    staff: [admin()],
    staff_only: [
      "POST DELETE /accounts/*",
      "GET /accounts/:id",
      "PUT /activity-kinds/*",
      "POST PUT DELETE /pupils/*",
      "POST /trips/:trip_id/approval",
    ],
  }
}

test "each route keeps leaders' trips apart" {
  set_time_limit(5m)
  access_test.run(school.with_distinct_ids, set_up_leader, [
    // Every leader may choose from all of the school's pupils, staff and kinds of activity.
    :shared_reply("GET /accounts"),
    :shared_reply("GET /pupils"),
    :shared_reply("GET /activity-kinds"),
    :shared_input("PUT /trips/:trip_id/pupils/:pupil_id", "pupil_id"),
    :shared_input("PUT /trips/:trip_id/slots/:slot_id/adults/:adult_id", "adult_id"),
    :untested("/children/*"),  // The test above covers these.
  ])
}

test "a guardian can't tell how another family answered, or that its child's day changed" {
  set_time_limit(5m)
  two_worlds.run(with_server, worlds => {
    (zoo, ann, bo) = school.small_trip()
    _ = worlds.secretly(
      owner: ann.family.guardian.client,
      outsiders: [bo.family.guardian.client, anonymous()],
      () => {
        _ = zoo.put("/slots/{ann.slot}", activity(9, 12))
        ann.family.refuse(zoo)
      },
    )
    _ = bo.family.consent(zoo)
  })
}

test "a guardian can't tell that another family's child exists, even in their own child's subgroup" {
  set_time_limit(5m)
  two_worlds.run(with_server, worlds => {
    set_ratio("walk", 1)
    (zoo, farm) = (start_trip("Zoo"), start_trip("Farm"))
    (bo, green) = (zoo.add_traveler("Bo"), farm.add_subgroup("Green"))
    (mother, sam) = (add_person("Ann's mother", "guardian"), add_person("Sam", "staff"))
    _ = (zoo.assign(bo.slot, sam), bo.family.consent(zoo), zoo.approve(zoo.revision()))

    // Ann's coming makes the subgroup short of adults, and ends the trip's approval.
    _ = worlds.secretly(owner: mother.client, outsiders: [bo.family.guardian.client], () => {
      ann = Family { pupil_id: school.add_pupil("Ann"), guardian: mother }
      _ = admin().put("/pupils/{ann.pupil_id}/guardians/{mother.id}", "")
      _ = (zoo.place(ann, bo.subgroup), farm.place(ann, green))
      _ = (ann.consent(farm), ann.consent(zoo))
      ann.refuse(zoo)
    })

    worlds.also_get(["/children/2/trips", "/children/2/trips/1", "/children/2/trips/1/answers"])
    _ = bo.family.guardian.client.post("/children/2/trips/1/answers", `{"decision":"refuse"}`)
    _ = (bo.family.refuse(zoo), bo.family.consent(zoo))
  })
}

test "a guardian can't tell who shares their child's slot, or that anyone does" {
  set_time_limit(5m)
  two_worlds.run(with_server, worlds => {
    (zoo, ann, bo) = school.small_trip()
    lunch = zoo.schedule(bo.subgroup, 12, 13)
    _ = bo.family.consent(zoo)
    _ = worlds.secretly(
      owner: zoo.leader.client,
      outsiders: [bo.family.guardian.client],
      () => zoo.join(lunch, ann.subgroup),
    )

    _ = Outing { ..zoo, leader: bo.family.guardian }.leave(lunch, ann.subgroup)
    _ = (bo.family.refuse(zoo), bo.family.consent(zoo))
  })
}

test "a guardian can't tell whether a companion stays with consent, or is refused and taken off" {
  set_time_limit(5m)
  two_worlds.run(with_server, worlds => {
    (zoo, ann, bo) = school.small_trip()
    _ = zoo.place(ann.family, bo.subgroup)
    _ = worlds.secretly_either(
      owner: ann.family.guardian.client,
      outsiders: [bo.family.guardian.client],
      () => ann.family.consent(zoo),
      () => {
        father = Family {
          ..ann.family,
          guardian: add_guardian("Ann's father", ann.family.pupil_id),
        }

        _ = (father.refuse(zoo), zoo.place(father, ann.subgroup))
        zoo.delete("/pupils/{father.pupil_id}")
      },
    )

    // Bo's mother tries the right version of Ann's day and a wrong one, and then her own child's.
    intruder = Family { ..ann.family, guardian: bo.family.guardian }
    _ = (intruder.consent_to(zoo, 1), intruder.consent_to(zoo, 2), bo.family.consent(zoo))
  })
}

test "a guardian can't tell how the child's other guardian came to consent, or whether they did" {
  set_time_limit(5m)
  two_worlds.run(with_server, worlds => {
    (zoo, ann, _) = school.small_trip()
    father = Family { ..ann.family, guardian: add_guardian("Ann's father", ann.family.pupil_id) }
    _ = ann.family.consent(zoo)
    _ = worlds.secretly(
      owner: father.guardian.client,
      outsiders: [ann.family.guardian.client],
      () => {
        _ = father.refuse(zoo)
        father.consent(zoo)
      },
    )

    _ = (ann.family.refuse(zoo), ann.family.consent(zoo))
  })
}

test "repeating a request's idempotency key shows nothing to a stranger or a former guardian" {
  with_server(() => {
    (zoo, ann, bo) = school.small_trip()
    (path, body) = ("{ann.family.path(zoo)}/answers", `{"decision":"refuse"}`)
    mother = ann.family.guardian.client.with_header("idempotency-key", "k")
    stranger = bo.family.guardian.client.with_header("idempotency-key", "k")
    expect mother.post(path, body).text_at("consent") == "refused"
    expect stranger.post(path, body).status() == 404

    _ = ann.family.end_guardianship()
    repeat = mother.post(path, body)
    expect repeat.text_at("code") == "already_done" and not repeat.contains("refused")
  })
}

fn set_up_everyone(name: Str) -> Customer {
  set_ratio("walk", 1)
  trip = start_trip(name)
  pupil = trip.add_traveler(name)
  share_and_leave(trip, pupil.slot)
  _ = (
    trip.assign(pupil.slot, trip.leader),
    pupil.family.consent(trip),
    trip.approve(trip.revision()),
  )
  Customer { people: [admin(), trip.leader.client, pupil.family.guardian.client] }
}

// Each seed takes nearly two minutes, so all 128 would be too slow for the gate.
type FewSeeds = u8 where it < 16

test "no request panics or breaks one of the database's rules" (seed: FewSeeds) {
  set_time_limit(10m)
  request_search.run(with_server, seed, set_up_everyone, requests: 250)
}
