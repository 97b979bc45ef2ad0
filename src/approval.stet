// An administrator approves a trip that's ready.
import error
import json { Json }
import server/db { Tx }
import server/http
import server/verbs { Verbs }
import ./access { Admin }
import ./ids { TripId }
import ./load

pub fn add_routes(edit router: http.Router<Text>) {
  router.change("POST /trips/:trip_id/approval", approve)
}

data NewApproval is Json { revision: Int }

// The request names the revision that the administrator looked at, so that a leader's change can't
// be approved unseen.
fn approve(admin: Admin, edit tx: Tx, trip_id: TripId, new: NewApproval) {
  trip = access.trip_for_admin(edit tx, admin, trip_id)
  report = load.readiness_of(edit tx, trip)
  if new.revision != report.revision {
    fail error.conflict("The plan has changed, so look at it again.", code: "plan_changed")
  }

  if not report.is_ready {
    fail error.conflict("The trip isn't ready.", code: "not_ready")
  }

  tx.must_change("update {trip.row()} set approved_revision = {report.revision}")
}
