// What the routes that add, share and move slots have in common.
import error
import server/db { Tx }
import ./access { OwnTrip, PlanTables }
import ./ids { SlotId, SubgroupId, TripId }
import ./plan { Activity }

// A change that races with another waits here, and then runs again and sees it. Otherwise it could
// get the database's error for an overlap.
pub fn lock_trip(edit tx: Tx, trip: OwnTrip) {
  _ = tx.one<TripId>("select id from {trip.row()} for no key update")
}

// The database would refuse an overlap too, but its error wouldn't tell the leader what's wrong.
pub fn lock_and_check_no_overlap(
  edit tx: Tx,
  trip: OwnTrip,
  subgroup_ids: [SubgroupId],
  new: Activity,
  replaces: SlotId? = none,
) {
  lock_trip(edit tx, trip)
  clash = tx.one<SlotId>("""
    select slot_id from {trip.attendances()}
    where subgroup_id = any({subgroup_ids}) and slot_id is distinct from {replaces}
      and slot_starts_at < {new.ends_at} and {new.starts_at} < slot_ends_at
    limit 1
    """)
  if clash is not none {
    fail error.conflict("The subgroup has another slot at that time.", code: "overlap")
  }
}

// Fails with 404 unless the slot is one of this trip's.
pub fn activity_of(edit tx: Tx, trip: OwnTrip, slot_id: SlotId) -> Activity {
  error.found(tx.one<Activity>("select * from {trip.slots()} where id = {slot_id}"))
}

pub fn subgroups_in(edit tx: Tx, trip: OwnTrip, slot_id: SlotId) -> List<SubgroupId> {
  tx.all<SubgroupId>("select subgroup_id from {trip.attendances()} where slot_id = {slot_id}")
}

pub fn attend(edit tx: Tx, tables: PlanTables, slot_id: SlotId, subgroup_id: SubgroupId) {
  tx.execute("""
    insert into {tables.attendances} (trip_id, slot_id, subgroup_id, slot_starts_at, slot_ends_at)
    select trip_id, id, {subgroup_id}, starts_at, ends_at from {tables.slots} where id = {slot_id}
    """)
}
