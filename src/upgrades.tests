// Starts the server on rows that older builds could have left.
import keys
import sql
import server/scenarios
import server/test_db
import ./database { Migrations }
import ./main
import ./school { activity, admin, existing_trip }

with scenarios
with Keys, keys.KeyChecks = school.test_keys()

// As the build before the digests could have left them. Ann has consent, Bo has left the trip, and
// one of the slot's adults has been closed.
const old_rows: Sql = """
  insert into account (name, role, is_closed)
  values ('Gail', 'guardian', false), ('Sam', 'staff', true);
  insert into pupil (name) values ('Ann'), ('Bo');
  insert into guardianship values (1, 2);
  insert into activity_kind values ('walk', 8);
  insert into trip (title, leader_id, revision, approved_revision)
  values ('Zoo', 1, 9, 9), ('Empty', 1, 0, null);
  insert into subgroup (trip_id, name) values (1, 'Red');
  insert into participant values (1, 1, 1, 3), (1, 2, null, 2);
  insert into slot (trip_id, subgroup_id, starts_at, ends_at, kind, title, place)
  values (1, 1, '2027-06-01T09:00Z', '2027-06-01T11:00Z', 'walk', 'Tour', 'Park');
  insert into duty values (1, 1, 1), (1, 1, 3);
  insert into answer (trip_id, pupil_id, guardian_id, number, decision, day_version, day)
  values (1, 1, 2, 1, 'consent', 3, '[]')
  """

const steps_of_first_build = 17

test "a database from the first build keeps its consents and approvals, and can still be changed" {
  test_db.run(main.main, Migrations.steps[..steps_of_first_build], inserts: [old_rows], () => {
    zoo = existing_trip(1)
    expect zoo.is_approved() and zoo.revision() == 9
    expect zoo.delete("/slots/1/adults/3").status() == 404 and zoo.is_approved()

    expect zoo.put("/pupils/2", `{"subgroup_id":1}`).json_at("affected_pupil_ids") == "[2]"
    expect zoo.put("/slots/1", activity(9, 12)).json_at("affected_pupil_ids") == "[1,2]"
    expect test_db.rows("select day_version from participant") == [[some("4")], [some("4")]]
  })
}

test "an account that an older build closed doesn't return to its slots, even past ones" {
  rows: List<Sql> = [
    old_rows,
    "update slot set starts_at = '2020-06-01T09:00Z', ends_at = '2020-06-01T11:00Z'",
  ]
  test_db.run(main.main, Migrations.steps[..steps_of_first_build], inserts: rows, () => {
    expect admin().get("/trips/1").json_at("slots.0.adult_ids") == "[1]"
  })
}

test "a trip with an account that an older build closed can keep its start, or move" {
  test_db.run(main.main, Migrations.steps[..steps_of_first_build], inserts: [old_rows], () => {
    zoo = existing_trip(1)
    expect zoo.move_to(school.at(9)).json_at("readiness.is_approved") == "true"
    expect zoo.move_to(school.at(9, year: 2020)).int_at("readiness.revision") == 10
    expect zoo.get("").json_at("slots.0.adult_ids") == "[1]"
  })
}

// As the last build before shared slots could have left them. Red and Blue have copies of one walk,
// Ann and Bo have consent, and the second trip is canceled. The rules need them in one transaction.
const unshared_rows: Sql = """
  do $$ begin
  insert into account (name, role) values ('Gail', 'guardian'), ('Sam', 'staff');
  insert into pupil (name) values ('Ann'), ('Bo');
  insert into guardianship values (1, 2), (2, 2);
  insert into activity_kind values ('walk', 8);
  insert into trip (title, leader_id, revision) values ('Zoo', 1, 8), ('Farm', 1, 1);
  insert into subgroup (trip_id, name) values (1, 'Red'), (1, 'Blue'), (2, 'Green');
  insert into slot (trip_id, subgroup_id, starts_at, ends_at, kind, title, place)
  select trip_id, id, '2027-06-01T09:00Z', '2027-06-01T11:00Z', 'walk', 'Tour', 'Park'
  from subgroup order by id desc;
  insert into duty values (1, 2, 1), (1, 3, 3);
  insert into participant select 1, id, id, 3, digest_of_day(id) from pupil;
  insert into answer (trip_id, pupil_id, guardian_id, number, decision, day_version, day)
  select 1, id, 2, 1, 'consent', 3, jsonb_build_array(jsonb_build_object(
    'starts_at', '2027-06-01T09:00:00.000Z', 'ends_at', '2027-06-01T11:00:00.000Z',
    'kind', 'walk', 'title', 'Tour', 'place', 'Park'))
  from pupil;
  update trip set revision = revision + 1, approved_revision = revision + 1,
    plan_digest = digest_of_plan(id), is_canceled = (id = 2);
  end $$
  """

const steps_before_sharing = 33

test "trips from before shared slots keep their revisions, approvals, consents and answers" {
  test_db.run(main.main, Migrations.steps[..steps_before_sharing], inserts: [unshared_rows], () => {
    zoo = existing_trip(1)
    expect zoo.is_approved() and zoo.revision() == 9
    expect zoo.get("").int_at("slots.0.subgroup_id") == 2
    expect zoo.get("/pupils/1/answers").json_at("items.0.day") == "[{activity(9, 11)}]"

    farm = admin().get("/trips/2")
    expect farm.int_at("revision") == 2 and farm.int_at("slots.0.subgroup_id") == 3

    expect zoo.put("/slots/3", activity(9, 11)).json_at("readiness.is_approved") == "true"
    moved = zoo.put("/slots/3", activity(9, 12))
    expect moved.json_at("affected_pupil_ids") == "[1]" and moved.int_at("readiness.revision") == 10
  })
}

test "copies from before shared slots can be merged without asking any family again" {
  test_db.run(main.main, Migrations.steps[..steps_before_sharing], inserts: [unshared_rows], () => {
    zoo = existing_trip(1)
    expect zoo.join(3, 2).json_at("affected_pupil_ids") == "[]" and zoo.is_ready()
    expect zoo.get("").json_at("slots.0.adult_ids") == "[1,3]" and zoo.revision() == 10
  })
}

// As a build that dropped every closed account's consent left them. Ann's walk was in 2020, and
// Gail was closed after it was approved.
const closed_guardian_rows: Sql = """
  do $$ begin
  insert into account (name, role) values ('Gail', 'guardian'), ('Sam', 'staff');
  insert into pupil (name) values ('Ann');
  insert into guardianship values (1, 2);
  insert into activity_kind values ('walk', 8);
  insert into trip (title, leader_id, revision) values ('Zoo', 1, 3);
  insert into subgroup (trip_id, name) values (1, 'Red');
  insert into slot (trip_id, starts_at, ends_at, kind, title, place)
  values (1, '2020-06-01T09:00Z', '2020-06-01T11:00Z', 'walk', 'Tour', 'Park');
  insert into attendance select trip_id, id, 1, starts_at, ends_at from slot;
  insert into duty values (1, 1, 3);
  insert into participant values (1, 1, 1, 1, digest_of_day(1));
  insert into answer (trip_id, pupil_id, guardian_id, number, decision, day_version, day)
  values (1, 1, 2, 1, 'consent', 1, jsonb_build_array(jsonb_build_object(
    'starts_at', '2020-06-01T09:00:00.000Z', 'ends_at', '2020-06-01T11:00:00.000Z',
    'kind', 'walk', 'title', 'Tour', 'place', 'Park')));
  update trip set revision = 4, approved_revision = 4, plan_digest = digest_of_plan(id);
  end $$
  """

test "an account that's already closed keeps its consent, if it's known to have closed after the day" {
  (closing, is_kept) = each<(Sql, Bool)>(
    ("update account set is_closed = true, closed_at = '2026-01-01Z' where id = 2", true),
    ("update account set is_closed = true, closed_at = '2020-06-01T11:00Z' where id = 2", true),
    (
      "update account set is_closed = true, closed_at = '2020-06-01T10:59:59.999999Z' where id = 2",
      false,
    ),
    ("update account set is_closed = true where id = 2", false),
  )
  test_db.run(main.main, Migrations.steps, inserts: [closed_guardian_rows, closing], () => {
    zoo = existing_trip(1)
    expect zoo.is_ready() == is_kept and zoo.is_approved() == is_kept and zoo.revision() == 4
  })
}

// As a build that took any year could have left them. The second trip has two slots in 10000.
const far_future_rows: Sql = """
  do $$ begin
  insert into trip (title, leader_id) values ('Moon', 1);
  insert into subgroup (trip_id, name) values (2, 'Blue');
  insert into slot (trip_id, starts_at, ends_at, kind, title, place)
  values (2, '10000-01-01T03:00Z', '10000-01-01T04:00Z', 'walk', 'Tour', 'Park'),
    (2, '10000-01-01T05:00Z', '10000-01-01T06:00Z', 'walk', 'Tour', 'Park');
  insert into attendance select trip_id, id, 2, starts_at, ends_at from slot where trip_id = 2;
  insert into participant values (2, 1, 2, 1, digest_of_day(2));
  update trip set revision = 1, plan_digest = digest_of_plan(id) where id = 2;
  end $$
  """

test "a slot that was stored in the year 10000 can be read, replaced and deleted" {
  test_db.run(main.main, Migrations.steps, inserts: [closed_guardian_rows, far_future_rows], () => {
    moon = existing_trip(2)
    expect moon.get("").text_at("slots.0.activity.starts_at") == "+010000-01-01T03:00:00.000Z"
    expect moon.get("/readiness").text_at("gaps.0.ends_at") == "+010000-01-01T05:00:00.000Z"
    expect moon.put("/slots/2", activity(9, 11, year: 2099)).status() == 200
    expect moon.delete("/slots/3").status() == 200
    expect moon.get("").int_at("slots.size") == 1
  })
}
