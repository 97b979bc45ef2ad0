// Leaders have subgroups join and leave slots, so that several can share one.
import error
import server/db { Tx }
import server/http
import server/verbs { Verbs }
import ./access { OwnTrip, PlanTables }
import ./ids { SlotId, SubgroupId }
import ./plan { Activity }
import ./revisions { Revised, revise }
import ./slots { activity_of, attend, lock_and_check_no_overlap, subgroups_in }
import ./subgroups { check_subgroup }

pub fn add_routes(edit router: http.Router<access.Bearer>) {
  router.change("PUT /trips/:trip_id/slots/:slot_id/subgroups/:subgroup_id", join_slot)
  router.change("DELETE /trips/:trip_id/slots/:slot_id/subgroups/:subgroup_id", leave_slot)
}

fn join_slot(trip: OwnTrip, edit tx: Tx, slot_id: SlotId, subgroup_id: SubgroupId) -> Revised {
  revise(edit tx, trip, (same, tables) => {
    activity = activity_of(edit same, trip, slot_id)
    check_subgroup(edit same, trip, subgroup_id)
    if subgroups_in(edit same, trip, slot_id).has(subgroup_id) { return }

    own_copy = find_copy(edit same, trip, subgroup_id, activity)
    lock_and_check_no_overlap(edit same, trip, [subgroup_id], activity, replaces: own_copy)
    if own_copy is some(copy_id) {
      leave_copy(edit same, trip, tables, subgroup_id, copy_id, joined_id: slot_id)
    }

    attend(edit same, tables, slot_id, subgroup_id)
  })
}

// The subgroup's slot with this very activity. It can't have two, since they would overlap.
fn find_copy(edit tx: Tx, trip: OwnTrip, subgroup_id: SubgroupId, activity: Activity) -> SlotId? {
  tx.one<SlotId>("""
    select slot_id from {trip.attendances()} join {trip.slots()} on slot.id = attendance.slot_id
    where subgroup_id = {subgroup_id}
      and slot_starts_at = {activity.starts_at} and slot_ends_at = {activity.ends_at}
      and kind = {activity.kind} and title = {activity.title} and place = {activity.place}
    """)
}

// If that empties the copy, it's removed, and its adults pass to the joined slot. The two end
// together, so a closed account that the copy had kept counts there too.
fn leave_copy(
  edit tx: Tx,
  trip: OwnTrip,
  tables: PlanTables,
  subgroup_id: SubgroupId,
  copy_id: SlotId,
  joined_id: SlotId,
) {
  tx.must_change(
    "delete from {tables.attendances} where slot_id = {copy_id} and subgroup_id = {subgroup_id}"
  )
  if not subgroups_in(edit tx, trip, copy_id).is_empty() { return }

  tx.execute("""
    insert into {tables.duties} (trip_id, slot_id, adult_id)
    select trip_id, {joined_id}, adult_id from {trip.duties()} where slot_id = {copy_id}
    on conflict (trip_id, slot_id, adult_id) do nothing
    """)
  tx.must_change("delete from {tables.slots} where id = {copy_id}")
}

fn leave_slot(trip: OwnTrip, edit tx: Tx, slot_id: SlotId, subgroup_id: SubgroupId) -> Revised {
  revise(edit tx, trip, (same, tables) => {
    if subgroups_in(edit same, trip, slot_id) == [subgroup_id] {
      fail error.conflict(
        "It's the slot's last subgroup, so delete the slot.",
        code: "last_subgroup",
      )
    }

    same.must_change(
      "delete from {tables.attendances} where slot_id = {slot_id} and subgroup_id = {subgroup_id}"
    )
  })
}
