// Leaders have subgroups join and leave slots, so that several can share one.
import error
import server/db { Tx }
import server/http
import server/verbs { Verbs }
import ./access { OwnTrip }
import ./ids { SlotId, SubgroupId }
import ./itinerary { activity_of, attend, check_no_overlap, subgroups_in }
import ./revisions { Revised, revise }
import ./subgroups { check_subgroup }

pub fn add_routes(edit router: http.Router<access.Bearer>) {
  router.change("PUT /trips/:trip_id/slots/:slot_id/subgroups/:subgroup_id", join_slot)
  router.change("DELETE /trips/:trip_id/slots/:slot_id/subgroups/:subgroup_id", leave_slot)
}

fn join_slot(trip: OwnTrip, edit tx: Tx, slot_id: SlotId, subgroup_id: SubgroupId) -> Revised {
  revise(edit tx, trip, (same, tables) => {
    activity = activity_of(edit same, trip, slot_id)
    check_subgroup(edit same, trip, subgroup_id)
    if subgroups_in(edit same, trip, slot_id).has(subgroup_id) { return }

    check_no_overlap(edit same, trip, [subgroup_id], activity)
    attend(edit same, tables, slot_id, subgroup_id)
  })
}

fn leave_slot(trip: OwnTrip, edit tx: Tx, slot_id: SlotId, subgroup_id: SubgroupId) -> Revised {
  revise(edit tx, trip, (same, tables) => {
    if subgroups_in(edit same, trip, slot_id) == [subgroup_id] {
      fail error.conflict(
        "It's the slot's last subgroup, so delete the slot.",
        code: "last_subgroup",
      )
    }

    same.must_change(
      "delete from {tables.attendances} where slot_id = {slot_id} and subgroup_id = {subgroup_id}"
    )
  })
}
