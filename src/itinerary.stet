// Leaders schedule each subgroup's activities.
import error
import server/db { Tx }
import server/http { Created }
import server/row
import server/verbs { Verbs }
import ./access { OwnTrip }
import ./ids { SlotId, SubgroupId }
import ./revisions { Revised, RevisedWith, revise, revise_by_adding }
import ./slots { activity_of, attend, lock_and_check_no_overlap, subgroups_in }
import ./subgroups { check_subgroup }
import ./times { NewActivity }

pub fn add_routes(edit router: http.Router<access.Bearer>) {
  router.change("POST /trips/:trip_id/subgroups/:subgroup_id/slots", add_slot)
  router.change("PUT /trips/:trip_id/slots/:slot_id", replace_slot)
  router.change("DELETE /trips/:trip_id/slots/:slot_id", remove_slot)
}

fn check_kind(edit tx: Tx, trip: OwnTrip, kind: Str) {
  known = tx.one<Text>("select kind from {trip.school_kinds()} where kind = {kind}")
  _ = error.check_field("kind", known, "has no ratio yet")
}

fn add_slot(
  trip: OwnTrip,
  edit tx: Tx,
  subgroup_id: SubgroupId,
  sent: NewActivity,
) -> Created<RevisedWith<SlotId>> {
  new = sent.checked()
  Created(revise_by_adding(edit tx, trip, (same, tables) => {
    check_subgroup(edit same, trip, subgroup_id)
    check_kind(edit same, trip, new.kind)
    lock_and_check_no_overlap(edit same, trip, [subgroup_id], new)
    slot_id = row.required(same.execute_one<SlotId>("""
      insert into {tables.slots} (trip_id, starts_at, ends_at, kind, title, place)
      values ({trip.id}, {new.starts_at}, {new.ends_at}, {new.kind}, {new.title}, {new.place})
      returning id
      """))

    attend(edit same, tables, slot_id, subgroup_id)
    slot_id
  }))
}

fn replace_slot(trip: OwnTrip, edit tx: Tx, slot_id: SlotId, sent: NewActivity) -> Revised {
  new = sent.checked()
  revise(edit tx, trip, (same, tables) => {
    was = activity_of(edit same, trip, slot_id)
    check_kind(edit same, trip, new.kind)
    subgroup_ids = subgroups_in(edit same, trip, slot_id)
    lock_and_check_no_overlap(edit same, trip, subgroup_ids, new, replaces: slot_id)

    if new.starts_at != was.starts_at or new.ends_at != was.ends_at {
      same.execute("delete from {tables.lost_by_retiming(slot_id)}")
    }

    same.must_change("""
      update {tables.slots}
      set starts_at = {new.starts_at}, ends_at = {new.ends_at},
        kind = {new.kind}, title = {new.title}, place = {new.place}
      where id = {slot_id}
      """)
  })
}

fn remove_slot(trip: OwnTrip, edit tx: Tx, slot_id: SlotId) -> Revised {
  revise(edit tx, trip, (same, tables) => {
    same.must_change("delete from {tables.slots} where id = {slot_id}")
  })
}
