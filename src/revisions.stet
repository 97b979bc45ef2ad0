// Every change to a trip's plan is made here, since package.stet lets no other module get its
// tables for writing.
import error
import format
import json { Json }
import server/db { Tx }
import ./access { Admin, OwnTrip, PlanTables }
import ./days
import ./ids { AccountId, PupilId, SubgroupId, TripId }
import ./load
import ./plan { Plan }
import ./readiness { Readiness }

const max_subgroups = 100
const max_pupils = 1_000
const max_slots = 1_000
const max_duties = 5_000

// What a change did to the trip, and how the trip stands after it.
pub data Revised { affected_pupil_ids: List<PupilId>, readiness: Readiness }
pub Revised is Json

// The same, for a change that added a row.
pub data RevisedWith<Id> { id: Id, revised: format.Flat<Revised> }
pub RevisedWith<Id: Json> is Json

// Makes a change, and counts it as a revision unless it left the plan as it was. Each pupil whom it
// affects gets a new version of their day, which voids any consent to an earlier one.
pub fn revise(
  edit tx: Tx,
  trip: OwnTrip,
  change: fn(edit Tx, PlanTables) fails error.Error,
) -> Revised {
  if load.state_of(edit tx, trip).is_canceled {
    fail error.conflict("The trip is canceled.", code: "canceled")
  }

  before = load.plan_of(edit tx, trip)
  change(edit tx, trip.plan_tables())
  after = load.plan_of(edit tx, trip)
  check_size(after)

  affected_pupil_ids = days.affected_pupils(before, after)
  if after != before {
    tx.must_change(
      "update {trip.row()} set revision = revision + 1, plan_digest = digest_of_plan(id)"
    )
    raise_day_versions(edit tx, trip, affected_pupil_ids)
  }

  // Only the pupils' versions have changed since the plan was read.
  current = Plan { ..after, pupils: load.pupils_of(edit tx, trip) }
  Revised { affected_pupil_ids, readiness: load.readiness_with(edit tx, trip, current) }
}

// A day's digest is slow to work out, so that's done once for each subgroup.
fn raise_day_versions(edit tx: Tx, trip: OwnTrip, pupil_ids: [PupilId]) {
  if pupil_ids.is_empty() { return }
  subgroup_ids = tx.all<SubgroupId>("""
    select distinct subgroup_id from {trip.participants()}
    where pupil_id = any({pupil_ids}) and subgroup_id is not null
    """)

  for subgroup_id in subgroup_ids {
    tx.execute("""
      update {trip.plan_tables().participants}
      set day_version = day_version + 1, day_digest = (select digest_of_day({subgroup_id}))
      where subgroup_id = {subgroup_id} and pupil_id = any({pupil_ids})
      """)
  }
}

// Like `revise`, for a change that returns the id of the row that it added.
pub fn revise_by_adding<Id: Plain>(
  edit tx: Tx,
  trip: OwnTrip,
  add: fn(edit Tx, PlanTables) -> Id fails error.Error,
) -> RevisedWith<Id> {
  var added: Id? = none
  revised = revise(edit tx, trip, (same, tables) => added = add(edit same, tables))
  RevisedWith {
    id: added else panic("revise always calls its change"),
    revised: format.Flat(revised),
  }
}

// Takes an adult who has just been closed out of the slots that they lose, which is a revision of
// each of those trips. There may be thousands, and no pupil's day changes, so this does them all at
// once without reading their plans.
pub fn release_adult(edit tx: Tx, admin: Admin, adult_id: AccountId) {
  (trips, lost) = access.lost_by_closing(admin, adult_id)
  trip_ids = tx.execute_all<TripId>("delete from {lost} returning trip_id")
  tx.execute("""
    update {trips} set revision = revision + 1, plan_digest = digest_of_plan(id)
    where id = any({trip_ids})
    """)
}

// Each change reads the whole plan, so its size has a limit.
fn check_size(revised: Plan) {
  check_quota(revised.subgroups.size, max_subgroups, "subgroups")
  check_quota(revised.pupils.size, max_pupils, "pupils")
  check_quota(revised.slots.sum(slot => slot.subgroup_ids.size), max_slots, "slots")
  check_quota(revised.slots.sum(slot => slot.adult_ids.size), max_duties, "duties")
}

fn check_quota(count: Int, most: Int, what: Literal) {
  if count > most {
    fail error.conflict("A trip can have at most {most} {what}.", code: "too_large")
  }
}
