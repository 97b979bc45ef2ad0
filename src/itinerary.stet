// Leaders schedule each subgroup's activities.
import error
import server/db { Tx }
import server/http { Created }
import server/row
import server/verbs { Verbs }
import ./access { OwnTrip }
import ./ids { SlotId, SubgroupId }
import ./plan { Activity }
import ./revisions { Revised, RevisedWith, revise, revise_by_adding }
import ./subgroups { check_subgroup }

pub fn add_routes(edit router: http.Router<access.Bearer>) {
  router.change("POST /trips/:trip_id/subgroups/:subgroup_id/slots", add_slot)
  router.change("PUT /trips/:trip_id/slots/:slot_id", replace_slot)
  router.change("DELETE /trips/:trip_id/slots/:slot_id", remove_slot)
}

fn check_kind(edit tx: Tx, trip: OwnTrip, kind: Str) {
  known = tx.one<Text>("select kind from {trip.school_kinds()} where kind = {kind}")
  _ = error.check_field("kind", known, "has no ratio yet")
}

// The database would refuse an overlap too, but its error wouldn't tell the leader what's wrong.
fn check_no_overlap(
  edit tx: Tx,
  trip: OwnTrip,
  subgroup_id: SubgroupId,
  new: Activity,
  replaces: SlotId? = none,
) {
  clash = tx.one<SlotId>("""
    select id from {trip.slots()}
    where subgroup_id = {subgroup_id} and id is distinct from {replaces}
      and starts_at < {new.ends_at} and {new.starts_at} < ends_at
    limit 1
    """)
  if clash is not none {
    fail error.conflict("The subgroup has another slot at that time.", code: "overlap")
  }
}

fn add_slot(
  trip: OwnTrip,
  edit tx: Tx,
  subgroup_id: SubgroupId,
  new: Activity,
) -> Created<RevisedWith<SlotId>> {
  Created(revise_by_adding(edit tx, trip, (same, tables) => {
    check_subgroup(edit same, trip, subgroup_id)
    check_kind(edit same, trip, new.kind)
    check_no_overlap(edit same, trip, subgroup_id, new)
    row.required(same.execute_one<SlotId>("""
      insert into {tables.slots} (trip_id, subgroup_id, starts_at, ends_at, kind, title, place)
      values ({trip.id}, {subgroup_id}, {new.starts_at}, {new.ends_at}, {new.kind}, {new.title}, {new.place})
      returning id
      """))
  }))
}

fn replace_slot(trip: OwnTrip, edit tx: Tx, slot_id: SlotId, new: Activity) -> Revised {
  revise(edit tx, trip, (same, tables) => {
    subgroup_id = error.found(
      same.one<SubgroupId>("select subgroup_id from {tables.slots} where id = {slot_id}")
    )
    check_kind(edit same, trip, new.kind)
    check_no_overlap(edit same, trip, subgroup_id, new, replaces: slot_id)
    same.must_change("""
      update {tables.slots}
      set starts_at = {new.starts_at}, ends_at = {new.ends_at},
        kind = {new.kind}, title = {new.title}, place = {new.place}
      where id = {slot_id}
      """)
  })
}

fn remove_slot(trip: OwnTrip, edit tx: Tx, slot_id: SlotId) -> Revised {
  revise(edit tx, trip, (same, tables) => {
    same.must_change("delete from {tables.slots} where id = {slot_id}")
  })
}
