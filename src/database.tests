// No route should be able to break the database's rules, so these tests send it plain statements.
import keys
import sql
import server/scenarios
import server/test_db
import ./main
import ./school { Approved, activity, admin, approved_trip, existing_trip, small_trip, with_server }

with scenarios
with Keys, keys.KeyChecks = school.test_keys()

// Returns the rule for which the database refuses the transaction, or none if it commits.
fn broken_rule(statements: [sql.Statement]) -> Text? {
  school.execute(statements) catch e { return "{e.detail()}".trim_prefix("it broke the rule ") }
  none
}

test "the database takes an answer only from the pupil's guardian, about their day as it is now" {
  with_server(() => {
    (zoo, ann, bo) = small_trip()
    (mother, stranger) = (ann.family.guardian.id, bo.family.guardian.id)
    _ = zoo.put("/slots/{ann.slot}", activity(9, 12))
    (day, last_day) = ("[{activity(9, 12)}]", "[{activity(9, 11)}]")

    expect add_consent(stranger, 2, day) == some("answer_is_by_a_guardian")
    father = school.add_guardian("Ann's father", ann.family.pupil_id)
    father.close()
    expect add_consent(father.id, 2, day) == some("answer_is_by_an_open_account")

    for version in [1, 3] {
      expect add_consent(mother, version, day) == some("answer_names_the_current_day")
    }

    for wrong in [last_day, "[]", day.replace("Park", "Pond")] {
      expect add_consent(mother, 2, wrong) == some("answer_holds_the_attended_day")
    }

    expect add_consent(mother, 2, day) is none and ann.family.status(zoo) == "valid"
  })
}

fn add_consent(guardian_id: Int, day_version: Int, day: Str) -> Text? {
  broken_rule([
    """
      insert into answer (trip_id, pupil_id, guardian_id, number, decision, day_version, day)
      values (1, 1, {guardian_id}, 1, 'consent', {day_version}, {day}::text::jsonb)
      """,
  ])
}

fn raise_revision() -> sql.Statement {
  "update trip set revision = revision + 1, plan_digest = digest_of_plan(id)"
}

// Gives the pupil a new version of their day, as `revise` would.
fn raise_version(pupil_id: Int) -> sql.Statement {
  """
    update participant set day_version = day_version + 1, day_digest = digest_of_day(subgroup_id)
    where pupil_id = {pupil_id}
    """
}

fn add_attendance(slot_id: Int, subgroup_id: Int) -> sql.Statement {
  """
    insert into attendance
    select trip_id, id, {subgroup_id}, starts_at, ends_at from slot where id = {slot_id}
    """
}

test "the database takes a change to a pupil's day only with a new version of that day" {
  with_server(() => {
    (zoo, _, _) = small_trip()
    school.set_ratio("swim", 4)
    _ = zoo.put("/slots/2", activity(13, 14))

    // Each of these changes the day of Ann, who is pupil 1, and not Bo's.
    changes: List<sql.Statement> = [
      "update slot set starts_at = starts_at + interval '1 microsecond' where id = 1",
      "update slot set ends_at = ends_at + interval '1 microsecond' where id = 1",
      "update slot set kind = 'swim' where id = 1",
      "update slot set title = 'Gala' where id = 1",
      "update slot set place = 'Lake' where id = 1",
      "delete from slot where id = 1",
      """
        with added as (
          insert into slot (trip_id, starts_at, ends_at, kind, title, place)
          values (1, '2027-06-02Z', '2027-06-03Z', 'walk', 'Tour', 'Park') returning *)
        insert into attendance select trip_id, id, 1, starts_at, ends_at from added
        """,
      add_attendance(slot_id: 2, subgroup_id: 1),
      "delete from attendance where slot_id = 2 and subgroup_id = 1",
      "update participant set subgroup_id = 2 where pupil_id = 1",
    ]
    for change in changes {
      expect broken_rule([change, raise_revision()])
        == some("day_digest_matches_the_attended_slots")
      expect broken_rule([
        change,
        raise_revision(),
        "update participant set day_digest = digest_of_day(subgroup_id)",
      ]) == some("day_version_counts_new_days")
      expect broken_rule([change, raise_revision(), raise_version(1), raise_version(2)])
        == some("day_version_counts_new_days")
      expect broken_rule([change, raise_revision(), raise_version(1)]) is none
    }
  })
}

test "the database lets a pupil rejoin only with a new version of their day" {
  with_server(() => {
    (zoo, ann, _) = small_trip()
    _ = zoo.delete("/pupils/{ann.family.pupil_id}")
    rejoin: sql.Statement = "update participant set subgroup_id = 1 where pupil_id = 1"
    expect broken_rule([rejoin, raise_revision()]) == some("day_digest_matches_the_attended_slots")
    expect broken_rule([rejoin, raise_revision(), raise_version(1)]) is none
  })
}

test "the database takes a change to a plan only with a new revision, and a revision only then" {
  with_server(() => {
    (zoo, _, _) = small_trip()
    school.set_ratio("swim", 4)
    _ = zoo.schedule(zoo.add_subgroup("Nobody's"), 9, 11)
    _ = zoo.add_subgroup("Spare")

    // None of these gives a pupil a new day.
    changes: List<sql.Statement> = [
      "insert into subgroup (trip_id, name) values (1, 'New')",
      "update subgroup set name = 'Renamed' where id = 3",
      "update participant set subgroup_id = 2 where pupil_id = 1",
      "update participant set subgroup_id = null, day_digest = null where pupil_id = 1",
      "update slot set starts_at = starts_at + interval '1 microsecond' where id = 3",
      "update slot set ends_at = ends_at + interval '1 microsecond' where id = 3",
      "update slot set kind = 'swim' where id = 3",
      "update slot set title = 'Gala' where id = 3",
      "update slot set place = 'Lake' where id = 3",
      "insert into duty values (1, 3, 1)",
      "update duty set adult_id = 2",
      "delete from duty",
      add_attendance(slot_id: 3, subgroup_id: 4),
      "delete from attendance where subgroup_id = 3",
      "delete from subgroup where id = 3",
      "delete from slot where id = 3",
    ]
    for change in changes {
      expect broken_rule([change]) == some("plan_digest_matches_the_whole_plan")
      expect broken_rule([change, "update trip set plan_digest = digest_of_plan(id)"])
        == some("revision_counts_new_plans")
      expect broken_rule([change, raise_revision()]) is none
    }

    expect broken_rule([raise_revision()]) == some("revision_counts_new_plans")
  })
}

test "the database keeps a subgroup in every slot, and none in two at once" {
  with_server(() => {
    (zoo, _, _) = small_trip()
    _ = zoo.schedule(zoo.add_subgroup("Nobody's"), 10, 12)
    expect broken_rule(["delete from subgroup where id = 3", raise_revision()])
      == some("slot_has_a_subgroup")
    expect broken_rule([add_attendance(slot_id: 1, subgroup_id: 3)]) is some(overlap)
      and overlap.contains("subgroup_is_in_one_place")

    // Nor can an attendance get round that with times of its own.
    expect broken_rule(["insert into attendance values (1, 1, 3, '2027-06-02Z', '2027-06-03Z')"])
        is some(wrong_times)
      and wrong_times.contains("attendance_slot_id")
  })
}

test "the database refuses to approve another revision, or to revive or change a canceled trip" {
  with_server(() => {
    (zoo, _, _) = small_trip()
    for step in [-1, 1] {
      expect broken_rule(["update trip set approved_revision = revision + {step}"])
        == some("new_approval_is_of_the_current_plan")
    }

    _ = zoo.post("/cancellation", "")
    expect broken_rule(["update trip set is_canceled = false"]) == some("canceling_is_final")
    expect broken_rule(["insert into duty values (1, 1, 1)", raise_revision()])
      == some("canceling_is_final")
  })
}

test "the database lets a refusal go with its guardianship only if the approval goes too" {
  with_server(() => {
    Approved { zoo, hal, .. } = approved_trip()
    _ = hal.refuse(zoo)
    unlink: sql.Statement = "delete from guardianship"
    expect broken_rule([unlink]) == some("dropping_a_refusal_ends_approval")
    expect broken_rule([unlink, "update trip set approved_revision = null"]) is none
  })
}

// As the build before the digests could have left them. Ann has consent, Bo has left the trip, and
// one of the slot's adults has been closed.
const old_rows: Sql = """
  insert into account (name, role, is_closed)
  values ('Gail', 'guardian', false), ('Sam', 'staff', true);
  insert into pupil (name) values ('Ann'), ('Bo');
  insert into guardianship values (1, 2);
  insert into activity_kind values ('walk', 8);
  insert into trip (title, leader_id, revision, approved_revision)
  values ('Zoo', 1, 9, 9), ('Empty', 1, 0, null);
  insert into subgroup (trip_id, name) values (1, 'Red');
  insert into participant values (1, 1, 1, 3), (1, 2, null, 2);
  insert into slot (trip_id, subgroup_id, starts_at, ends_at, kind, title, place)
  values (1, 1, '2027-06-01T09:00Z', '2027-06-01T11:00Z', 'walk', 'Tour', 'Park');
  insert into duty values (1, 1, 1), (1, 1, 3);
  insert into answer (trip_id, pupil_id, guardian_id, number, decision, day_version, day)
  values (1, 1, 2, 1, 'consent', 3, '[]')
  """

const steps_of_first_build = 17

test "a database from the first build keeps its consents and approvals, and can still be changed" {
  test_db.run(main.main, Migrations.steps[..steps_of_first_build], inserts: [old_rows], () => {
    zoo = existing_trip(1)
    expect zoo.is_approved() and zoo.revision() == 9
    expect zoo.delete("/slots/1/adults/3").status() == 404 and zoo.is_approved()

    expect zoo.put("/pupils/2", `{"subgroup_id":1}`).json_at("affected_pupil_ids") == "[2]"
    expect zoo.put("/slots/1", activity(9, 12)).json_at("affected_pupil_ids") == "[1,2]"
    expect test_db.rows("select day_version from participant") == [[some("4")], [some("4")]]
  })
}

test "an account that an older build closed doesn't return to its slots, even past ones" {
  rows: List<Sql> = [
    old_rows,
    "update slot set starts_at = '2020-06-01T09:00Z', ends_at = '2020-06-01T11:00Z'",
  ]
  test_db.run(main.main, Migrations.steps[..steps_of_first_build], inserts: rows, () => {
    expect admin().get("/trips/1").json_at("slots.0.adult_ids") == "[1]"
  })
}

test "a trip with an account that an older build closed can keep its start, or move" {
  test_db.run(main.main, Migrations.steps[..steps_of_first_build], inserts: [old_rows], () => {
    zoo = existing_trip(1)
    expect zoo.move_to(school.at(9)).json_at("readiness.is_approved") == "true"
    expect zoo.move_to(school.at(9, year: 2020)).int_at("readiness.revision") == 10
    expect zoo.get("").json_at("slots.0.adult_ids") == "[1]"
  })
}

// As the last build before shared slots could have left them. Red and Blue have copies of one walk,
// Ann and Bo have consent, and the second trip is canceled. The rules need them in one transaction.
const unshared_rows: Sql = """
  do $$ begin
  insert into account (name, role) values ('Gail', 'guardian'), ('Sam', 'staff');
  insert into pupil (name) values ('Ann'), ('Bo');
  insert into guardianship values (1, 2), (2, 2);
  insert into activity_kind values ('walk', 8);
  insert into trip (title, leader_id, revision) values ('Zoo', 1, 8), ('Farm', 1, 1);
  insert into subgroup (trip_id, name) values (1, 'Red'), (1, 'Blue'), (2, 'Green');
  insert into slot (trip_id, subgroup_id, starts_at, ends_at, kind, title, place)
  select trip_id, id, '2027-06-01T09:00Z', '2027-06-01T11:00Z', 'walk', 'Tour', 'Park'
  from subgroup order by id desc;
  insert into duty values (1, 2, 1), (1, 3, 3);
  insert into participant select 1, id, id, 3, digest_of_day(id) from pupil;
  insert into answer (trip_id, pupil_id, guardian_id, number, decision, day_version, day)
  select 1, id, 2, 1, 'consent', 3, jsonb_build_array(jsonb_build_object(
    'starts_at', '2027-06-01T09:00:00.000Z', 'ends_at', '2027-06-01T11:00:00.000Z',
    'kind', 'walk', 'title', 'Tour', 'place', 'Park'))
  from pupil;
  update trip set revision = revision + 1, approved_revision = revision + 1,
    plan_digest = digest_of_plan(id), is_canceled = (id = 2);
  end $$
  """

const steps_before_sharing = 33

test "trips from before shared slots keep their revisions, approvals, consents and answers" {
  test_db.run(main.main, Migrations.steps[..steps_before_sharing], inserts: [unshared_rows], () => {
    zoo = existing_trip(1)
    expect zoo.is_approved() and zoo.revision() == 9
    expect zoo.get("").int_at("slots.0.subgroup_id") == 2
    expect zoo.get("/pupils/1/answers").json_at("items.0.day") == "[{activity(9, 11)}]"

    farm = admin().get("/trips/2")
    expect farm.int_at("revision") == 2 and farm.int_at("slots.0.subgroup_id") == 3

    expect zoo.put("/slots/3", activity(9, 11)).json_at("readiness.is_approved") == "true"
    moved = zoo.put("/slots/3", activity(9, 12))
    expect moved.json_at("affected_pupil_ids") == "[1]" and moved.int_at("readiness.revision") == 10
  })
}

test "copies from before shared slots can be merged without asking any family again" {
  test_db.run(main.main, Migrations.steps[..steps_before_sharing], inserts: [unshared_rows], () => {
    zoo = existing_trip(1)
    expect zoo.join(3, 2).json_at("affected_pupil_ids") == "[]" and zoo.is_ready()
    expect zoo.get("").json_at("slots.0.adult_ids") == "[1,3]" and zoo.revision() == 10
  })
}

// As a build that dropped every closed account's consent left them. Ann's walk was in 2020, and
// Gail was closed after it was approved.
const closed_guardian_rows: Sql = """
  do $$ begin
  insert into account (name, role) values ('Gail', 'guardian'), ('Sam', 'staff');
  insert into pupil (name) values ('Ann');
  insert into guardianship values (1, 2);
  insert into activity_kind values ('walk', 8);
  insert into trip (title, leader_id, revision) values ('Zoo', 1, 3);
  insert into subgroup (trip_id, name) values (1, 'Red');
  insert into slot (trip_id, starts_at, ends_at, kind, title, place)
  values (1, '2020-06-01T09:00Z', '2020-06-01T11:00Z', 'walk', 'Tour', 'Park');
  insert into attendance select trip_id, id, 1, starts_at, ends_at from slot;
  insert into duty values (1, 1, 3);
  insert into participant values (1, 1, 1, 1, digest_of_day(1));
  insert into answer (trip_id, pupil_id, guardian_id, number, decision, day_version, day)
  values (1, 1, 2, 1, 'consent', 1, jsonb_build_array(jsonb_build_object(
    'starts_at', '2020-06-01T09:00:00.000Z', 'ends_at', '2020-06-01T11:00:00.000Z',
    'kind', 'walk', 'title', 'Tour', 'place', 'Park')));
  update trip set revision = 4, approved_revision = 4, plan_digest = digest_of_plan(id);
  end $$
  """

test "an account that's already closed keeps its consent, if it's known to have closed after the day" {
  (closing, is_kept) = each<(Sql, Bool)>(
    ("update account set is_closed = true, closed_at = '2026-01-01Z' where id = 2", true),
    ("update account set is_closed = true, closed_at = '2020-06-01T11:00Z' where id = 2", true),
    (
      "update account set is_closed = true, closed_at = '2020-06-01T10:59:59.999999Z' where id = 2",
      false,
    ),
    ("update account set is_closed = true where id = 2", false),
  )
  test_db.run(main.main, Migrations.steps, inserts: [closed_guardian_rows, closing], () => {
    zoo = existing_trip(1)
    expect zoo.is_ready() == is_kept and zoo.is_approved() == is_kept and zoo.revision() == 4
  })
}

// As a build that took any year could have left them. The second trip has two slots in 10000.
const far_future_rows: Sql = """
  do $$ begin
  insert into trip (title, leader_id) values ('Moon', 1);
  insert into subgroup (trip_id, name) values (2, 'Blue');
  insert into slot (trip_id, starts_at, ends_at, kind, title, place)
  values (2, '10000-01-01T03:00Z', '10000-01-01T04:00Z', 'walk', 'Tour', 'Park'),
    (2, '10000-01-01T05:00Z', '10000-01-01T06:00Z', 'walk', 'Tour', 'Park');
  insert into attendance select trip_id, id, 2, starts_at, ends_at from slot where trip_id = 2;
  insert into participant values (2, 1, 2, 1, digest_of_day(2));
  update trip set revision = 1, plan_digest = digest_of_plan(id) where id = 2;
  end $$
  """

test "a slot that was stored in the year 10000 can be read, replaced and deleted" {
  test_db.run(main.main, Migrations.steps, inserts: [closed_guardian_rows, far_future_rows], () => {
    moon = existing_trip(2)
    expect moon.get("").text_at("slots.0.activity.starts_at") == "+010000-01-01T03:00:00.000Z"
    expect moon.get("/readiness").text_at("gaps.0.ends_at") == "+010000-01-01T05:00:00.000Z"
    expect moon.put("/slots/2", activity(9, 11, year: 2099)).status() == 200
    expect moon.delete("/slots/3").status() == 200
    expect moon.get("").int_at("slots.size") == 1
  })
}
