// What a guardian sees of their child's trips, and how they answer. These are all of a guardian's
// routes, as main.stet claims.
import error
import format
import json { Json }
import sql { Row }
import server/db { Page, Tx }
import server/http
import server/verbs { Verbs }
import ./access { Guardian, OwnChild }
import ./consent { Answer, Decision }
import ./fields { Paging }
import ./history { PastAnswer, ShortPaging }
import ./ids { PupilId, TripId }
import ./plan { Activity }

pub fn add_routes(edit router: http.Router<Text>) {
  router.read("GET /children", list_children)
  router.query("GET /children/:pupil_id/trips", list_trips)
  router.query("GET /children/:pupil_id/trips/:trip_id", show_day)
  router.change("POST /children/:pupil_id/trips/:trip_id/answers", give_answer)
  router.query("GET /children/:pupil_id/trips/:trip_id/answers", list_own_answers)
}

data Child is Json, Row { id: PupilId, name: Text }

fn list_children(guardian: Guardian, paging: Paging) -> Page<Child> {
  db.page<Child>(access.children_of(guardian), "id", paging.page())
}

data ChildTrip is Json, Row { id: TripId, title: Text, is_canceled: Bool, day_version: Int }

fn trips_of(child: OwnChild) -> sql.Rows<ChildTrip> {
  """
    select id, title, is_canceled, day_version
    from {child.trips()} join {child.places()} on participant.trip_id = trip.id
    """
}

fn list_trips(child: OwnChild, edit tx: Tx, paging: Paging) -> Page<ChildTrip> {
  tx.page<ChildTrip>(trips_of(child), "id", paging.page())
}

fn day_of(edit tx: Tx, child: OwnChild, trip_id: TripId) -> List<Activity> {
  tx.all<Activity>("""
    select starts_at, ends_at, kind, title, place from {child.slots(trip_id)} order by starts_at
    """)
}

fn consent_of(edit tx: Tx, child: OwnChild, trip: ChildTrip) -> consent.Status {
  answers = tx.all<Answer>("select decision, day_version from {child.standing_answers(trip.id)}")
  consent.status(trip.day_version, answers)
}

data Day is Json { trip: format.Flat<ChildTrip>, consent: consent.Status, day: List<Activity> }

fn show_day(child: OwnChild, edit tx: Tx, trip_id: TripId) -> Day {
  trip = error.found(tx.find<ChildTrip>(trips_of(child), trip_id))
  Day {
    trip: format.Flat(trip),
    consent: consent_of(edit tx, child, trip),
    day: day_of(edit tx, child, trip_id),
  }
}

fn list_own_answers(
  child: OwnChild,
  edit tx: Tx,
  trip_id: TripId,
  paging: ShortPaging,
) -> Page<PastAnswer> {
  tx.page<PastAnswer>(child.answers(trip_id), "number", paging.page())
}

data NewAnswer is Json { decision: Decision, day_version: Int? }
data Answered is Json { consent: consent.Status }

// Consent has to name the version of the day that the guardian was shown. A refusal needn't, so
// that nothing can keep a guardian from withdrawing.
fn give_answer(child: OwnChild, edit tx: Tx, trip_id: TripId, new: NewAnswer) -> Answered {
  trip = error.found(tx.find<ChildTrip>(trips_of(child), trip_id))
  if new.decision == :consent {
    if trip.is_canceled {
      fail error.conflict("The trip is canceled.", code: "canceled")
    }

    seen = error.check_field("day_version", new.day_version, "is needed to consent")
    if seen != trip.day_version {
      fail error.conflict("The day has changed, so look at it again.", code: "day_changed")
    }
  }

  record(edit tx, child, trip_id, Answer { decision: new.decision, day_version: trip.day_version })
  Answered { consent: consent_of(edit tx, child, trip) }
}

// This limits what one guardian can store. A refusal is still taken past it.
const max_answers = 1_000

data Numbered is Row { number: Int, answer: Answer }

// Saves the answer with a copy of the day that it's about, unless it repeats the last one.
fn record(edit tx: Tx, child: OwnChild, trip_id: TripId, answer: Answer) {
  last = tx.one<Numbered>("""
    select number, decision, day_version from {child.answers(trip_id)} order by number desc limit 1
    """)
  if last?.answer == some(answer) { return }

  number = (last?.number else 0) + 1
  if number > max_answers and answer.decision == :consent {
    fail error.conflict("You've answered too many times.", code: "too_many_answers")
  }

  day = json.AsText(day_of(edit tx, child, trip_id))
  tx.execute("""
    insert into {child.answers(trip_id)}
      (trip_id, pupil_id, guardian_id, number, decision, day_version, day)
    values
      ({trip_id}, {child.id}, {child.guardian_id}, {number}, {answer.decision}, {answer.day_version}, {day})
    """)
}
