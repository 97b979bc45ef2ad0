// Leaders move a whole trip to a new start. moves.stet works out the new times.
import error
import json { Json }
import server/db { Tx }
import server/http
import server/verbs { Verbs }
import ./access { OwnTrip }
import ./moves { SlotTimes }
import ./revisions { Revised, revise }
import ./slots { lock_trip }

pub fn add_routes(edit router: http.Router<access.Bearer>) {
  router.change("PUT /trips/:trip_id/start", move_trip)
}

data NewStart is Json { starts_at: Moment }

fn move_trip(trip: OwnTrip, edit tx: Tx, new: NewStart) -> Revised {
  revise(edit tx, trip, (same, tables) => {
    lock_trip(edit same, trip)
    slots =
      same.all<SlotTimes>("select id, starts_at, ends_at from {tables.slots} order by starts_at")
    first = slots.first() else fail error.conflict("The trip has no slots.", code: "no_slots")
    if new.starts_at == first.starts_at { return }

    var moved = error.check_field(
      "starts_at",
      moves.to_start(slots, new.starts_at),
      "would put a slot outside the years 0001 to 9999",
    )

    // The database checks each row for an overlap as it's written, so the slot in front goes first.
    if new.starts_at > first.starts_at { moved.reverse() }
    for slot in moved {
      same.must_change("""
        update {tables.slots} set starts_at = {slot.starts_at}, ends_at = {slot.ends_at}
        where id = {slot.id}
        """)
    }

    same.execute("delete from {tables.lost_by_moving()}")
  })
}
