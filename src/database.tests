// No route should be able to break the database's rules, so these tests send it plain statements.
import error
import keys
import sql
import server/scenarios
import server/test_db
import ./school { Approved, activity, approved_trip, execute, small_trip, with_server }

with scenarios
with Keys, keys.KeyChecks = school.test_keys()

// Returns the rule for which the database refuses the transaction, or none if it commits.
fn broken_rule(statements: [sql.Statement]) -> Text? {
  execute(statements) catch e { return "{e.detail()}".trim_prefix("it broke the rule ") }
  none
}

test "the database takes an answer only from the pupil's guardian, about their day as it is now" {
  with_server(() => {
    (zoo, ann, bo) = small_trip()
    (mother, stranger) = (ann.family.guardian.id, bo.family.guardian.id)
    _ = zoo.put("/slots/{ann.slot}", activity(9, 12))
    (day, last_day) = ("[{activity(9, 12)}]", "[{activity(9, 11)}]")

    expect add_consent(stranger, 2, day) == some("answer_is_by_a_guardian")
    father = school.add_guardian("Ann's father", ann.family.pupil_id)
    father.close()
    expect add_consent(father.id, 2, day) == some("answer_is_by_an_open_account")

    for version in [1, 3] {
      expect add_consent(mother, version, day) == some("answer_names_the_current_day")
    }

    for wrong in [last_day, "[]", day.replace("Park", "Pond")] {
      expect add_consent(mother, 2, wrong) == some("answer_holds_the_attended_day")
    }

    expect add_consent(mother, 2, day) is none and ann.family.status(zoo) == "valid"
  })
}

fn add_consent(guardian_id: Int, day_version: Int, day: Str) -> Text? {
  broken_rule([
    """
      insert into answer (trip_id, pupil_id, guardian_id, number, decision, day_version, day)
      values (1, 1, {guardian_id}, 1, 'consent', {day_version}, {day}::text::jsonb)
      """,
  ])
}

test "the database refuses to alter or delete an answer, or to revive one" {
  with_server(() => {
    (zoo, ann, _) = small_trip()
    _ = ann.family.consent(zoo)
    expect execute(["update answer set decision = 'refuse'"]) fails _
    expect execute(["delete from answer"]) fails _
    expect execute(["update participant set day_version = 0"]) fails _
    execute(["update participant set day_version = 1"])
    expect test_db.rows("select decision from answer") == [[some("consent")]]
  })
}

fn raise_revision() -> sql.Statement {
  "update trip set revision = revision + 1, plan_digest = digest_of_plan(id)"
}

// Gives the pupil a new version of their day, as `revise` would.
fn raise_version(pupil_id: Int) -> sql.Statement {
  """
    update participant set day_version = day_version + 1, day_digest = digest_of_day(subgroup_id)
    where pupil_id = {pupil_id}
    """
}

fn add_attendance(slot_id: Int, subgroup_id: Int) -> sql.Statement {
  """
    insert into attendance
    select trip_id, id, {subgroup_id}, starts_at, ends_at from slot where id = {slot_id}
    """
}

test "the database takes a change to a pupil's day only with a new version of that day" {
  with_server(() => {
    (zoo, _, _) = small_trip()
    school.set_ratio("swim", 4)
    _ = zoo.put("/slots/2", activity(13, 14))

    // Each of these changes the day of Ann, who is pupil 1, and not Bo's.
    changes: List<sql.Statement> = [
      "update slot set starts_at = starts_at + interval '1 microsecond' where id = 1",
      "update slot set ends_at = ends_at + interval '1 microsecond' where id = 1",
      "update slot set kind = 'swim' where id = 1",
      "update slot set title = 'Gala' where id = 1",
      "update slot set place = 'Lake' where id = 1",
      "delete from slot where id = 1",
      """
        with added as (
          insert into slot (trip_id, starts_at, ends_at, kind, title, place)
          values (1, '2027-06-02Z', '2027-06-03Z', 'walk', 'Tour', 'Park') returning *)
        insert into attendance select trip_id, id, 1, starts_at, ends_at from added
        """,
      add_attendance(slot_id: 2, subgroup_id: 1),
      "delete from attendance where slot_id = 2 and subgroup_id = 1",
      "update participant set subgroup_id = 2 where pupil_id = 1",
    ]
    for change in changes {
      expect broken_rule([change, raise_revision()])
        == some("day_digest_matches_the_attended_slots")
      expect broken_rule([
        change,
        raise_revision(),
        "update participant set day_digest = digest_of_day(subgroup_id)",
      ]) == some("day_version_counts_new_days")
      expect broken_rule([change, raise_revision(), raise_version(1), raise_version(2)])
        == some("day_version_counts_new_days")
      expect broken_rule([change, raise_revision(), raise_version(1)]) is none
    }
  })
}

test "the database lets a pupil rejoin only with a new version of their day" {
  with_server(() => {
    (zoo, ann, _) = small_trip()
    _ = zoo.delete("/pupils/{ann.family.pupil_id}")
    rejoin: sql.Statement = "update participant set subgroup_id = 1 where pupil_id = 1"
    expect broken_rule([rejoin, raise_revision()]) == some("day_digest_matches_the_attended_slots")
    expect broken_rule([rejoin, raise_revision(), raise_version(1)]) is none
  })
}

test "the database takes a change to a plan only with a new revision, and a revision only then" {
  with_server(() => {
    (zoo, _, _) = small_trip()
    school.set_ratio("swim", 4)
    _ = zoo.schedule(zoo.add_subgroup("Nobody's"), 9, 11)
    _ = zoo.add_subgroup("Spare")

    // None of these gives a pupil a new day.
    changes: List<sql.Statement> = [
      "insert into subgroup (trip_id, name) values (1, 'New')",
      "update subgroup set name = 'Renamed' where id = 3",
      "update participant set subgroup_id = 2 where pupil_id = 1",
      "update participant set subgroup_id = null, day_digest = null where pupil_id = 1",
      "update slot set starts_at = starts_at + interval '1 microsecond' where id = 3",
      "update slot set ends_at = ends_at + interval '1 microsecond' where id = 3",
      "update slot set kind = 'swim' where id = 3",
      "update slot set title = 'Gala' where id = 3",
      "update slot set place = 'Lake' where id = 3",
      "insert into duty values (1, 3, 1)",
      "update duty set adult_id = 2",
      "delete from duty",
      add_attendance(slot_id: 3, subgroup_id: 4),
      "delete from attendance where subgroup_id = 3",
      "delete from subgroup where id = 3",
      "delete from slot where id = 3",
    ]
    for change in changes {
      expect broken_rule([change]) == some("plan_digest_matches_the_whole_plan")
      expect broken_rule([change, "update trip set plan_digest = digest_of_plan(id)"])
        == some("revision_counts_new_plans")
      expect broken_rule([change, raise_revision()]) is none
    }

    expect broken_rule([raise_revision()]) == some("revision_counts_new_plans")
  })
}

test "the database keeps a subgroup in every slot, and none in two at once" {
  with_server(() => {
    (zoo, _, _) = small_trip()
    _ = zoo.schedule(zoo.add_subgroup("Nobody's"), 10, 12)
    expect broken_rule(["delete from subgroup where id = 3", raise_revision()])
      == some("slot_has_a_subgroup")
    expect broken_rule([add_attendance(slot_id: 1, subgroup_id: 3)]) is some(overlap)
      and overlap.contains("subgroup_is_in_one_place")

    // Nor can an attendance get round that with times of its own.
    expect broken_rule(["insert into attendance values (1, 1, 3, '2027-06-02Z', '2027-06-03Z')"])
        is some(wrong_times)
      and wrong_times.contains("attendance_slot_id")
  })
}

test "the database refuses to move a slot onto another of its subgroup's" {
  with_server(() => {
    (zoo, ann, _) = small_trip()
    next = zoo.schedule(ann.subgroup, 11, 12)
    earlier: sql.Statement = "update slot set starts_at = starts_at - {1h} where id = {next}"
    expect execute([earlier]) fails error.Error { status: 409, .. }
  })
}

test "the database refuses to approve another revision, or to revive or change a canceled trip" {
  with_server(() => {
    (zoo, _, _) = small_trip()
    for step in [-1, 1] {
      expect broken_rule(["update trip set approved_revision = revision + {step}"])
        == some("new_approval_is_of_the_current_plan")
    }

    _ = zoo.post("/cancellation", "")
    expect broken_rule(["update trip set is_canceled = false"]) == some("canceling_is_final")
    expect broken_rule(["insert into duty values (1, 1, 1)", raise_revision()])
      == some("canceling_is_final")
  })
}

test "the database lets a refusal go with its guardianship only if the approval goes too" {
  with_server(() => {
    Approved { zoo, hal, .. } = approved_trip()
    _ = hal.refuse(zoo)
    unlink: sql.Statement = "delete from guardianship"
    expect broken_rule([unlink]) == some("dropping_a_refusal_ends_approval")
    expect broken_rule([unlink, "update trip set approved_revision = null"]) is none
  })
}
