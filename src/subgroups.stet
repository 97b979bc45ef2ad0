// Leaders split a trip's pupils into subgroups.
import error
import json { Json }
import server/db { Tx }
import server/http { Created }
import server/row
import server/verbs { Verbs }
import ./access { OwnTrip }
import ./fields { Name }
import ./ids { PupilId, SubgroupId }
import ./revisions { Revised, RevisedWith, revise, revise_by_adding }

pub fn add_routes(edit router: http.Router<access.Bearer>) {
  router.change("POST /trips/:trip_id/subgroups", add_subgroup)
  router.change("DELETE /trips/:trip_id/subgroups/:subgroup_id", remove_subgroup)
  router.change("PUT /trips/:trip_id/pupils/:pupil_id", place_pupil)
  router.change("DELETE /trips/:trip_id/pupils/:pupil_id", remove_pupil)
}

// Fails with 404 unless the subgroup is one of this trip's.
pub fn check_subgroup(edit tx: Tx, trip: OwnTrip, id: SubgroupId) {
  _ = error.found(tx.one<SubgroupId>("select id from {trip.subgroups()} where id = {id}"))
}

data NewSubgroup is Json { name: Name }

fn add_subgroup(trip: OwnTrip, edit tx: Tx, new: NewSubgroup) -> Created<RevisedWith<SubgroupId>> {
  Created(revise_by_adding(edit tx, trip, (same, tables) => {
    row.required(
      same.execute_one<SubgroupId>(
        "insert into {tables.subgroups} (trip_id, name) values ({trip.id}, {new.name}) returning id"
      )
    )
  }))
}

// The slots that it had alone go with it.
fn remove_subgroup(trip: OwnTrip, edit tx: Tx, subgroup_id: SubgroupId) -> Revised {
  revise(edit tx, trip, (same, tables) => {
    member = same.one<PupilId>(
      "select pupil_id from {tables.participants} where subgroup_id = {subgroup_id} limit 1"
    )
    if member is not none {
      fail error.conflict("Move its pupils first.", code: "has_pupils")
    }

    same.execute("""
      delete from {tables.slots}
      where array[{subgroup_id}] = array(
        select attendance.subgroup_id from {trip.attendances()} where attendance.slot_id = slot.id)
      """)
    same.must_change("delete from {tables.subgroups} where id = {subgroup_id}")
  })
}

data Placement is Json { subgroup_id: SubgroupId }

// Adds the pupil to the trip, or moves them from the subgroup that they were in.
fn place_pupil(trip: OwnTrip, edit tx: Tx, pupil_id: PupilId, new: Placement) -> Revised {
  revise(edit tx, trip, (same, tables) => {
    _ = error.found(
      same.one<PupilId>("select id from {trip.school_pupils()} where id = {pupil_id}")
    )
    check_subgroup(edit same, trip, new.subgroup_id)
    same.execute("""
      insert into {tables.participants} (trip_id, pupil_id, subgroup_id)
      values ({trip.id}, {pupil_id}, {new.subgroup_id})
      on conflict (trip_id, pupil_id) do update set subgroup_id = excluded.subgroup_id
      """)
  })
}

// The row stays, with no subgroup, so that what's recorded about the pupil isn't lost.
fn remove_pupil(trip: OwnTrip, edit tx: Tx, pupil_id: PupilId) -> Revised {
  revise(edit tx, trip, (same, tables) => {
    same.must_change("""
      update {tables.participants} set subgroup_id = null, day_digest = null
      where pupil_id = {pupil_id} and subgroup_id is not null
      """)
  })
}
