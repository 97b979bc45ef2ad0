// Helpers for the scenes, which run the real server beside an empty database.
import json
import keys { FakeKeys }
import sql { Row }
import server/db { Db, Schema }
import server/scenarios { Reply, TestClient, as_user }
import server/test_db
import ./database
import ./main

const admin_token: Str = "the admin's token for tests"

// The test database accepts any client, so its password is empty.
pub fn test_keys() -> FakeKeys {
  FakeKeys.with_keys([("DATABASE_URL", "".bytes), ("ADMIN_TOKEN", admin_token.bytes)])
}

pub fn with_server(scene: fn()) { test_db.run(main.main, database.Migrations.steps, scene) }

// The access test knows an id only by its number, so it could take one leader's slot for another's
// subgroup. On this server no two kinds of row have a number in common.
pub fn with_distinct_ids(scene: fn()) {
  ranges: Sql = """
    select setval('pupil_id_seq', 1000), setval('trip_id_seq', 2000),
      setval('subgroup_id_seq', 3000), setval('slot_id_seq', 4000)
    """
  test_db.run(main.main, database.Migrations.steps, inserts: [ranges], scene)
}

// Runs these in one transaction, on the scene's database and not through the server.
pub fn execute(statements: [sql.Statement]) {
  with db.Pool = db.new_pool(), Db = test_db.of_scene() {
    db.transaction(tx => for statement in statements { tx.execute(statement) })
  }
}

pub fn query<T: Row + Copy + Owned>(statement: sql.Statement<T>) -> List<T> {
  with db.Pool = db.new_pool(), Db = test_db.of_scene() { db.all<T>(statement) }
}

pub fn with_token(name: Str, token: Str) -> TestClient {
  as_user(name).with_header("authorization", "Bearer {token}")
}

pub fn admin() -> TestClient { with_token("admin", admin_token) }

// A conflict's code, or any other reply's status.
pub fn outcome(reply: Reply) -> Text {
  if reply.status() == 409 { reply.text_at("code") } else { "{reply.status()}" }
}

pub data Person { id: Int, client: TestClient }

pub fn first_admin() -> Person { Person { id: 1, client: admin() } }

pub fn add_person(name: Str, role: Str) -> Person {
  reply = admin().post("/accounts", json.object().put("name", name).put("role", role).finish())
  Person { id: reply.int_at("id"), client: with_token(name, reply.text_at("token")) }
}

pub fn Person.try_to_close(self) -> Reply { admin().delete("/accounts/{@id}") }
pub fn Person.close(self) { expect @try_to_close().status() == 204 }

fn named(name: Str) -> Text { json.object().put("name", name).finish() }

pub fn add_guardian(name: Str, pupil_id: Int) -> Person {
  guardian = add_person(name, "guardian")
  expect admin().put("/pupils/{pupil_id}/guardians/{guardian.id}", "").status() == 204
  guardian
}

pub fn add_pupil(name: Str) -> Int { admin().post("/pupils", named(name)).int_at("id") }

// A pupil with one guardian.
pub data Family { pupil_id: Int, guardian: Person }

pub fn add_family(name: Str) -> Family {
  pupil_id = add_pupil(name)
  Family { pupil_id, guardian: add_guardian("{name}'s mother", pupil_id) }
}

pub fn Family.end_guardianship(self) -> Reply {
  admin().delete("/pupils/{@pupil_id}/guardians/{@guardian.id}")
}

// A trip, whose methods send requests as its leader.
pub data Outing { id: Int, leader: Person }

pub fn start_trip(title: Str) -> Outing {
  leader = add_person("{title}'s leader", "leader")
  reply = leader.client.post("/trips", json.object().put("title", title).finish())
  Outing { id: reply.int_at("id"), leader }
}

// A trip that's there already, whose methods send requests as the first administrator.
pub fn existing_trip(id: Int) -> Outing { Outing { id, leader: first_admin() } }

pub fn Outing.path(self, rest: Str) -> Text { "/trips/{@id}{rest}" }
pub fn Outing.get(self, rest: Str) -> Reply { @leader.client.get(@path(rest)) }
pub fn Outing.post(self, rest: Str, body: Str) -> Reply { @leader.client.post(@path(rest), body) }
pub fn Outing.put(self, rest: Str, body: Str) -> Reply { @leader.client.put(@path(rest), body) }
pub fn Outing.delete(self, rest: Str) -> Reply { @leader.client.delete(@path(rest)) }

pub fn Outing.add_subgroup(self, name: Str) -> Int { @post("/subgroups", named(name)).int_at("id") }

pub fn Outing.place(self, family: Family, subgroup_id: Int) -> Reply {
  @put("/pupils/{family.pupil_id}", json.object().put("subgroup_id", subgroup_id).finish())
}

pub fn set_ratio(kind: Str, pupils_per_adult: Int) {
  body = json.object().put("pupils_per_adult", pupils_per_adult).finish()
  expect admin().put("/activity-kinds/{kind}", body).status() == 204
}

// A time in June, written as the server writes it. Hours from 24 on run into the days after.
pub fn at(hour: Int, year: Int = 2027, day: Int = 1, minute: Int = 0) -> Text {
  date = "{year.zero_pad(4)}-06-{(day + hour / 24).zero_pad(2)}"
  "{date}T{(hour % 24).zero_pad(2)}:{minute.zero_pad(2)}:00.000Z"
}

pub fn moment(text: Str) -> Moment { json.decode<Moment>(json.quote(text)) }

pub fn move_clock_to(now: Moment) { scenarios.move_clock(now - Clock.now()) }

pub fn activity_between(
  starts_at: Str,
  ends_at: Str,
  kind: Str = "walk",
  title: Str = "Tour",
  place: Str = "Park",
) -> Text {
  json.object()
    .put("starts_at", starts_at)
    .put("ends_at", ends_at)
    .put("kind", kind)
    .put("title", title)
    .put("place", place)
    .finish()
}

// The same, between two hours of 1 June.
pub fn activity(
  from: Int,
  to: Int,
  kind: Str = "walk",
  title: Str = "Tour",
  place: Str = "Park",
  year: Int = 2027,
) -> Text {
  activity_between(at(from, year), at(to, year), kind, title, place)
}

pub fn gap_between(subgroup_id: Int, starts_at: Str, ends_at: Str) -> Text {
  json.object()
    .put("subgroup_id", subgroup_id)
    .put("starts_at", starts_at)
    .put("ends_at", ends_at)
    .finish()
}

// The same, between two hours of 1 June 2099.
pub fn gap_json(subgroup_id: Int, from: Int, to: Int) -> Text {
  gap_between(subgroup_id, at(from, year: 2099), at(to, year: 2099))
}

pub fn Outing.add_slot(self, subgroup_id: Int, body: Str) -> Int {
  @post("/subgroups/{subgroup_id}/slots", body).int_at("id")
}

// Adds a walk between two hours, and returns its slot's id.
pub fn Outing.schedule(self, subgroup_id: Int, from: Int, to: Int, year: Int = 2027) -> Int {
  @add_slot(subgroup_id, activity(from, to, year: year))
}

// Gives a slot other times, of any year, as an older build would have. No route does that now.
pub fn Outing.store_times(self, slot_id: Int, from: Str, to: Str) {
  execute([
    "update slot set starts_at = {moment(from)}, ends_at = {moment(to)} where id = {slot_id}",
    "update trip set revision = revision + 1, plan_digest = digest_of_plan(id) where id = {@id}",
    """
      update participant set day_version = day_version + 1, day_digest = digest_of_day(subgroup_id)
      where subgroup_id in (select subgroup_id from attendance where slot_id = {slot_id})
      """,
  ])
}

pub fn Outing.assign(self, slot_id: Int, adult: Person) -> Reply {
  @put("/slots/{slot_id}/adults/{adult.id}", "")
}

pub fn Outing.join(self, slot_id: Int, subgroup_id: Int) -> Reply {
  @put("/slots/{slot_id}/subgroups/{subgroup_id}", "")
}

pub fn Outing.leave(self, slot_id: Int, subgroup_id: Int) -> Reply {
  @delete("/slots/{slot_id}/subgroups/{subgroup_id}")
}

pub fn Outing.move_to(self, starts_at: Str) -> Reply {
  @put("/start", json.object().put("starts_at", starts_at).finish())
}

pub fn Family.path(self, trip: Outing) -> Text { "/children/{@pupil_id}/trips/{trip.id}" }

// The child's day, as their guardian sees it.
pub fn Family.view(self, trip: Outing) -> Reply { @guardian.client.get(@path(trip)) }
pub fn Family.status(self, trip: Outing) -> Text { @view(trip).text_at("consent") }

pub fn Family.answer(self, trip: Outing, body: Str) -> Reply {
  @guardian.client.post("{@path(trip)}/answers", body)
}

pub fn Family.consent_to(self, trip: Outing, day_version: Int) -> Reply {
  @answer(trip, json.object().put("decision", "consent").put("day_version", day_version).finish())
}

pub fn Family.consent(self, trip: Outing) -> Reply {
  @consent_to(trip, @view(trip).int_at("day_version"))
}

pub fn Family.refuse(self, trip: Outing) -> Reply { @answer(trip, `{"decision":"refuse"}`) }

// A pupil who has a subgroup to themselves, and its one slot.
pub data Traveler { family: Family, subgroup: Int, slot: Int }

pub fn Outing.add_traveler(self, name: Str) -> Traveler {
  (family, subgroup) = (add_family(name), @add_subgroup("{name}'s group"))
  slot = @schedule(subgroup, 9, 11)
  expect @place(family, subgroup).status() == 200
  Traveler { family, subgroup, slot }
}

// Ann and Bo each walk from 9 to 11, in subgroups of their own. Nobody has answered or been
// assigned.
pub fn small_trip() -> (Outing, Traveler, Traveler) {
  set_ratio("walk", 8)
  zoo = start_trip("Zoo")
  (ann, bo) = (zoo.add_traveler("Ann"), zoo.add_traveler("Bo"))
  (zoo, ann, bo)
}

pub fn Outing.is_ready(self) -> Bool { @get("/readiness").json_at("is_ready") == "true" }

// The same trip, with both pupils' consent. Its leader is with Ann, and another adult with Bo.
pub fn ready_trip() -> (Outing, Traveler, Traveler) {
  (zoo, ann, bo) = small_trip()
  _ = (zoo.assign(ann.slot, zoo.leader), zoo.assign(bo.slot, add_person("Tess", "staff")))
  _ = (ann.family.consent(zoo), bo.family.consent(zoo))
  expect zoo.is_ready()
  (zoo, ann, bo)
}

pub fn Outing.revision(self) -> Int { @get("/readiness").int_at("revision") }
pub fn Outing.is_approved(self) -> Bool { @get("/readiness").json_at("is_approved") == "true" }

pub fn Outing.approve(self, revision: Int) -> Reply {
  admin().post(@path("/approval"), json.object().put("revision", revision).finish())
}

pub data Approved { zoo: Outing, subgroup: Int, slot: Int, gail: Family, hal: Family, sam: Person }

// An approved trip, on which Ann walks from 9 to 11 with Sam. Her guardians are Gail, who has
// consented, and Hal.
pub fn approved_trip(year: Int = 2099) -> Approved {
  set_ratio("walk", 8)
  (zoo, pupil_id, sam) = (start_trip("Zoo"), add_pupil("Ann"), add_person("Sam", "staff"))
  gail = Family { pupil_id, guardian: add_guardian("Gail", pupil_id) }
  hal = Family { pupil_id, guardian: add_guardian("Hal", pupil_id) }
  subgroup = zoo.add_subgroup("Red")
  slot = zoo.schedule(subgroup, 9, 11, year)
  _ = (zoo.assign(slot, sam), zoo.place(gail, subgroup), gail.consent(zoo))
  expect zoo.approve(zoo.revision()).status() == 204
  Approved { zoo, subgroup, slot, gail, hal, sam }
}
