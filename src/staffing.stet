// Leaders assign staff to slots, and each member of staff can list their own duties.
import error
import json { Json }
import sql { Row }
import server/db { Page, Tx }
import server/http
import server/verbs { Verbs }
import ./access { OwnTrip, Staff }
import ./fields { Paging }
import ./ids { AccountId, SlotId, TripId }
import ./plan { Activity }
import ./revisions { Revised, revise }

pub fn add_routes(edit router: http.Router<access.Bearer>) {
  router.change("PUT /trips/:trip_id/slots/:slot_id/adults/:adult_id", assign)
  router.change("DELETE /trips/:trip_id/slots/:slot_id/adults/:adult_id", unassign)
  router.read("GET /duties", list_duties)
}

// An adult who is busy at that time can be assigned, so that a plan can be rearranged step by step.
fn assign(trip: OwnTrip, edit tx: Tx, slot_id: SlotId, adult_id: AccountId) -> Revised {
  revise(edit tx, trip, (same, tables) => {
    _ = error.found(same.one<SlotId>("select id from {tables.slots} where id = {slot_id}"))
    _ = error.found(
      same.one<AccountId>("select id from {trip.school_staff()} where id = {adult_id}")
    )
    same.execute("""
      insert into {tables.duties} (trip_id, slot_id, adult_id)
      values ({trip.id}, {slot_id}, {adult_id}) on conflict (trip_id, slot_id, adult_id) do nothing
      """)
  })
}

// A row that a closed account doesn't keep gets 404, since the plan doesn't show it. Deleting it
// would change the plan's digest with no new revision, which the database refuses.
fn unassign(trip: OwnTrip, edit tx: Tx, slot_id: SlotId, adult_id: AccountId) -> Revised {
  revise(edit tx, trip, (same, tables) => {
    same.must_change(
      "delete from {tables.kept_duties()} where slot_id = {slot_id} and adult_id = {adult_id}"
    )
  })
}

data OwnDuty is Json, Row { trip_id: TripId, slot_id: SlotId, activity: Activity }

fn list_duties(staff: Staff, paging: Paging) -> Page<OwnDuty> {
  rows: sql.Rows<OwnDuty> = """
    select trip_id, id as slot_id, starts_at, ends_at, kind, title, place
    from {access.slots_on_duty(staff)}
    """
  db.page<OwnDuty>(rows, "starts_at, slot_id", paging.page())
}
