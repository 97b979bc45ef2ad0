// Leaders schedule each subgroup's activities.
import error
import json { Json }
import server/db { Tx }
import server/http { Created }
import server/row
import server/verbs { Verbs }
import ./access { OwnTrip, PlanTables }
import ./fields { Kind, Name }
import ./ids { SlotId, SubgroupId, TripId }
import ./moves { SlotTimes }
import ./plan { Activity }
import ./revisions { Revised, RevisedWith, revise, revise_by_adding }
import ./subgroups { check_subgroup }

pub fn add_routes(edit router: http.Router<access.Bearer>) {
  router.change("POST /trips/:trip_id/subgroups/:subgroup_id/slots", add_slot)
  router.change("PUT /trips/:trip_id/slots/:slot_id", replace_slot)
  router.change("DELETE /trips/:trip_id/slots/:slot_id", remove_slot)
  router.change("PUT /trips/:trip_id/start", move_trip)
}

// An Activity takes any year, since older builds saved slots and answers with those. This is what a
// leader sends.
data NewActivity is Json {
  starts_at: Moment,
  ends_at: Moment,
  kind: Kind,
  title: Name,
  place: Name,
}

// The times aren't tested by their type, whose error would name whichever was sent first.
fn NewActivity.checked(self) -> Activity {
  claim succeeds
    == (moves.is_allowed(@starts_at) and moves.is_allowed(@ends_at) and @starts_at < @ends_at)
  claim if succeeds {
    result.starts_at == @starts_at and result.ends_at == @ends_at
  }

  check_year("starts_at", @starts_at)
  check_year("ends_at", @ends_at)
  if @ends_at <= @starts_at { fail error.bad_request("must end after it starts") }
  Activity { starts_at: @starts_at, ends_at: @ends_at, kind: @kind, title: @title, place: @place }
}

fn check_year(field: Str, moment: Moment) {
  allowed = if moves.is_allowed(moment) { some(moment) } else { none }
  _ = error.check_field(field, allowed, "must be in the years 0001 to 9999")
}

fn check_kind(edit tx: Tx, trip: OwnTrip, kind: Str) {
  known = tx.one<Text>("select kind from {trip.school_kinds()} where kind = {kind}")
  _ = error.check_field("kind", known, "has no ratio yet")
}

// A change that races with another waits here, and then runs again and sees it. Otherwise it could
// get the database's error for an overlap.
fn wait_for_other_changes(edit tx: Tx, trip: OwnTrip) {
  _ = tx.one<TripId>("select id from {trip.row()} for no key update")
}

// The database would refuse an overlap too, but its error wouldn't tell the leader what's wrong.
pub fn check_no_overlap(
  edit tx: Tx,
  trip: OwnTrip,
  subgroup_ids: [SubgroupId],
  new: Activity,
  replaces: SlotId? = none,
) {
  wait_for_other_changes(edit tx, trip)
  clash = tx.one<SlotId>("""
    select slot_id from {trip.attendances()}
    where subgroup_id = any({subgroup_ids}) and slot_id is distinct from {replaces}
      and slot_starts_at < {new.ends_at} and {new.starts_at} < slot_ends_at
    limit 1
    """)
  if clash is not none {
    fail error.conflict("The subgroup has another slot at that time.", code: "overlap")
  }
}

// Fails with 404 unless the slot is one of this trip's.
pub fn activity_of(edit tx: Tx, trip: OwnTrip, slot_id: SlotId) -> Activity {
  error.found(tx.one<Activity>("select * from {trip.slots()} where id = {slot_id}"))
}

pub fn subgroups_in(edit tx: Tx, trip: OwnTrip, slot_id: SlotId) -> List<SubgroupId> {
  tx.all<SubgroupId>("select subgroup_id from {trip.attendances()} where slot_id = {slot_id}")
}

pub fn attend(edit tx: Tx, tables: PlanTables, slot_id: SlotId, subgroup_id: SubgroupId) {
  tx.execute("""
    insert into {tables.attendances} (trip_id, slot_id, subgroup_id, slot_starts_at, slot_ends_at)
    select trip_id, id, {subgroup_id}, starts_at, ends_at from {tables.slots} where id = {slot_id}
    """)
}

fn add_slot(
  trip: OwnTrip,
  edit tx: Tx,
  subgroup_id: SubgroupId,
  sent: NewActivity,
) -> Created<RevisedWith<SlotId>> {
  new = sent.checked()
  Created(revise_by_adding(edit tx, trip, (same, tables) => {
    check_subgroup(edit same, trip, subgroup_id)
    check_kind(edit same, trip, new.kind)
    check_no_overlap(edit same, trip, [subgroup_id], new)
    slot_id = row.required(same.execute_one<SlotId>("""
      insert into {tables.slots} (trip_id, starts_at, ends_at, kind, title, place)
      values ({trip.id}, {new.starts_at}, {new.ends_at}, {new.kind}, {new.title}, {new.place})
      returning id
      """))

    attend(edit same, tables, slot_id, subgroup_id)
    slot_id
  }))
}

fn replace_slot(trip: OwnTrip, edit tx: Tx, slot_id: SlotId, sent: NewActivity) -> Revised {
  new = sent.checked()
  revise(edit tx, trip, (same, tables) => {
    was = activity_of(edit same, trip, slot_id)
    check_kind(edit same, trip, new.kind)
    subgroup_ids = subgroups_in(edit same, trip, slot_id)
    check_no_overlap(edit same, trip, subgroup_ids, new, replaces: slot_id)

    if new.starts_at != was.starts_at or new.ends_at != was.ends_at {
      same.execute("delete from {tables.lost_by_retiming(slot_id)}")
    }

    same.must_change("""
      update {tables.slots}
      set starts_at = {new.starts_at}, ends_at = {new.ends_at},
        kind = {new.kind}, title = {new.title}, place = {new.place}
      where id = {slot_id}
      """)
  })
}

fn remove_slot(trip: OwnTrip, edit tx: Tx, slot_id: SlotId) -> Revised {
  revise(edit tx, trip, (same, tables) => {
    same.must_change("delete from {tables.slots} where id = {slot_id}")
  })
}

data NewStart is Json { starts_at: Moment }

fn move_trip(trip: OwnTrip, edit tx: Tx, new: NewStart) -> Revised {
  revise(edit tx, trip, (same, tables) => {
    wait_for_other_changes(edit same, trip)
    slots =
      same.all<SlotTimes>("select id, starts_at, ends_at from {tables.slots} order by starts_at")
    first = slots.first() else fail error.conflict("The trip has no slots.", code: "no_slots")
    if new.starts_at == first.starts_at { return }

    var moved = error.check_field(
      "starts_at",
      moves.to_start(slots, new.starts_at),
      "would put a slot outside the years 0001 to 9999",
    )

    // The database checks each row for an overlap as it's written, so the slot in front goes first.
    if new.starts_at > first.starts_at { moved.reverse() }
    for slot in moved {
      same.must_change("""
        update {tables.slots} set starts_at = {slot.starts_at}, ends_at = {slot.ends_at}
        where id = {slot.id}
        """)
    }

    same.execute("delete from {tables.lost_by_moving()}")
  })
}
