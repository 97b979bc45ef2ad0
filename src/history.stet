// Past answers, each with the day that it was about.
import json { Json }
import sql { Row }
import server/db { Page, Tx }
import server/http
import server/owned
import server/verbs { Verbs }
import ./access { OwnTrip }
import ./consent { Decision }
import ./ids { AccountId, PupilId }
import ./plan { Activity }

pub fn add_routes(edit router: http.Router<access.Bearer>) {
  router.query("GET /trips/:trip_id/pupils/:pupil_id/answers", list_answers)
}

pub data PastAnswer is Json, Row {
  guardian_id: AccountId,
  number: Int,
  decision: Decision,
  answered_at: Moment,
  day_version: Int,
  day: json.AsText<List<Activity>>,
}

// A page is short, since each answer has a whole day in it.
pub type ShortPaging = owned.Wanted<10>

// This includes former guardians' answers, and works for a pupil who was taken off the trip.
fn list_answers(
  trip: OwnTrip,
  edit tx: Tx,
  pupil_id: PupilId,
  paging: ShortPaging,
) -> Page<PastAnswer> {
  tx.page<PastAnswer>(
    trip.answers().where("pupil_id = {pupil_id}"),
    "guardian_id, number",
    paging.page(),
  )
}
