// Leaders start and cancel trips, and look at the ones that they lead.
import format
import json { Json }
import sql { Row }
import server/db { Page, Tx }
import server/http { Created }
import server/row
import server/verbs { Verbs }
import ./access { Leader, OwnTrip }
import ./fields { Added, Name, Paging }
import ./ids { AccountId, SubgroupId, TripId }
import ./load
import ./plan { Participant, Plan, Slot, Subgroup }
import ./readiness { Readiness }

pub fn add_routes(edit router: http.Router<access.Bearer>) {
  router.change("POST /trips", add_trip)
  router.read("GET /trips", list_trips)
  router.query("GET /trips/:trip_id", show_trip)
  router.query("GET /trips/:trip_id/readiness", show_readiness)
  router.change("POST /trips/:trip_id/cancellation", cancel)
}

data NewTrip is Json { title: Name }

fn add_trip(leader: Leader, edit tx: Tx, new: NewTrip) -> Created<Added<TripId>> {
  id = row.required(tx.execute_one<TripId>("""
    insert into {access.trips_to_add(leader)} (title, leader_id)
    values ({new.title}, {access.leader_id(leader)}) returning id
    """))
  Created(Added { id })
}

data Trip is Json, Row {
  id: TripId,
  title: Text,
  leader_id: AccountId,
  revision: Int,
  is_canceled: Bool,
}

fn list_trips(leader: Leader, paging: Paging) -> Page<Trip> {
  db.page<Trip>(access.trips(leader), "id", paging.page())
}

data ShownSlot is Json { slot: format.Flat<Slot>, subgroup_id: SubgroupId }

data TripWithPlan is Json {
  trip: format.Flat<Trip>,
  subgroups: List<Subgroup>,
  pupils: List<Participant>,
  slots: List<ShownSlot>,
}

fn show_trip(trip: OwnTrip, edit tx: Tx) -> TripWithPlan {
  Plan { subgroups, pupils, slots } = load.plan_of(edit tx, trip)
  TripWithPlan {
    trip: format.Flat(row.required(tx.find<Trip>(trip.row(), trip.id))),
    subgroups,
    pupils,
    slots: slots.map(slot => ShownSlot {
      slot: format.Flat(slot),
      subgroup_id: slot.lowest_subgroup_id(),
    }),
  }
}

fn show_readiness(trip: OwnTrip, edit tx: Tx) -> Readiness { load.readiness_of(edit tx, trip) }

// This is final. It frees the trip's adults, and keeps its plan and its answers.
fn cancel(trip: OwnTrip, edit tx: Tx) {
  tx.must_change("update {trip.row()} set is_canceled = true")
}
