// No route should be able to break the database's rules, so these tests send it plain statements.
import keys
import sql
import server/db { Db }
import server/scenarios
import server/test_db
import ./school { activity, small_trip, with_server }

with scenarios
with Keys, keys.KeyChecks = school.test_keys()

// Returns the rule for which the database refuses the transaction, or none if it commits.
fn broken_rule(statements: [sql.Statement]) -> Text? {
  with db.Pool = db.new_pool(), Db = test_db.of_scene() {
    db.transaction(tx => for statement in statements { tx.execute(statement) }) catch e {
      return "{e.detail()}".trim_prefix("it broke the rule ")
    }
  }

  none
}

test "the database takes an answer only from the pupil's guardian, about their day as it is now" {
  with_server(() => {
    (zoo, ann, bo) = small_trip()
    (mother, stranger) = (ann.family.guardian.id, bo.family.guardian.id)
    _ = zoo.put("/slots/{ann.slot}", activity(9, 12))
    (day, last_day) = ("[{activity(9, 12)}]", "[{activity(9, 11)}]")

    expect add_consent(stranger, 2, day) == some("answer_is_by_a_guardian")
    for version in [1, 3] {
      expect add_consent(mother, version, day) == some("answer_names_the_current_day")
    }

    for wrong in [last_day, "[]", day.replace("Park", "Pond")] {
      expect add_consent(mother, 2, wrong) == some("answer_holds_its_day")
    }

    expect add_consent(mother, 2, day) is none and ann.family.status(zoo) == "valid"
  })
}

fn add_consent(guardian_id: Int, day_version: Int, day: Str) -> Text? {
  broken_rule([
    """
      insert into answer (trip_id, pupil_id, guardian_id, number, decision, day_version, day)
      values (1, 1, {guardian_id}, 1, 'consent', {day_version}, {day}::text::jsonb)
      """,
  ])
}
