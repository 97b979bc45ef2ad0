// An administrator approves a trip that's ready.
import error
import json { Json }
import server/db { Tx }
import server/http
import server/verbs { Verbs }
import ./access { Admin, OwnTrip }
import ./ids { TripId }
import ./load

pub fn add_routes(edit router: http.Router<access.Bearer>) {
  router.change("POST /trips/:trip_id/approval", approve)
}

data NewApproval is Json { revision: Int }

// The request names the revision that the administrator looked at, so that a leader's change can't
// be approved unseen.
fn approve(admin: Admin, edit tx: Tx, trip_id: TripId, new: NewApproval) {
  claim before save_approval(_, approved, revision) {
    revision == new.revision and any load.readiness_of(_, assessed) returned found {
      assessed == approved and found.is_ready and found.revision == revision
    }
  }

  claim if succeeds { save_approval returned _ }

  trip = access.trip_for_admin(edit tx, admin, trip_id)
  report = load.readiness_of(edit tx, trip)
  if new.revision != report.revision {
    fail error.conflict("The plan has changed, so look at it again.", code: "plan_changed")
  }

  if not report.is_ready {
    fail error.conflict("The trip isn't ready.", code: "not_ready")
  }

  save_approval(edit tx, trip, report.revision)
}

fn save_approval(edit tx: Tx, trip: OwnTrip, revision: Int) {
  tx.must_change("update {trip.row()} set approved_revision = {revision}")
}
