// What a guardian sees of their child's trips.
import error
import format
import json { Json }
import sql { Row }
import server/db { Page, Tx }
import server/http
import server/verbs { Verbs }
import ./access { OwnChild }
import ./fields { Paging }
import ./ids { TripId }
import ./plan { Activity }

pub fn add_routes(edit router: http.Router<Text>) {
  router.query("GET /children/:pupil_id/trips", list_trips)
  router.query("GET /children/:pupil_id/trips/:trip_id", show_day)
}

data ChildTrip is Json, Row { id: TripId, title: Text, day_version: Int }

fn trips_of(child: OwnChild) -> sql.Rows<ChildTrip> {
  """
    select id, title, day_version
    from {child.trips()} join {child.places()} on participant.trip_id = trip.id
    """
}

fn list_trips(child: OwnChild, edit tx: Tx, paging: Paging) -> Page<ChildTrip> {
  tx.page<ChildTrip>(trips_of(child), "id", paging.page())
}

fn day_of(edit tx: Tx, child: OwnChild, trip_id: TripId) -> List<Activity> {
  tx.all<Activity>("""
    select starts_at, ends_at, kind, title, place from {child.slots(trip_id)} order by starts_at
    """)
}

data Day is Json { trip: format.Flat<ChildTrip>, day: List<Activity> }

fn show_day(child: OwnChild, edit tx: Tx, trip_id: TripId) -> Day {
  trip = error.found(tx.find<ChildTrip>(trips_of(child), trip_id))
  Day { trip: format.Flat(trip), day: day_of(edit tx, child, trip_id) }
}
