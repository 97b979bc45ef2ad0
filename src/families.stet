// What a guardian sees of their child's trips, and how they answer. These are all of a guardian's
// routes, as main.stet claims.
import error
import format
import json { Json }
import sql { Row }
import server/db { Db, Page, Tx }
import server/http
import server/verbs { Verbs }
import ./access { Child, Guardian, OfPupil, OwnChild }
import ./consent { Answer, Decision }
import ./fields { Paging }
import ./history { PastAnswer, ShortPaging }
import ./ids { TripId }
import ./plan { Activity }

pub fn add_routes(edit router: http.Router<access.Bearer>) {
  // These routes read only through the functions that check whose each row is, and all that they
  // save is an answer. Listing a verb lets off the library's own statements, but not its handler.
  claim never uses Db except [
    Verbs.read,
    Verbs.query,
    Verbs.change,
    db.Wraps.in_snapshot,
    access.check_token,
    access.guardianships_of,
    Guardian.children,
    OwnChild.read,
    OwnChild.read_page,
    save_answer,
  ]

  router.read("GET /children", list_children)
  router.query("GET /children/:pupil_id/trips", list_trips)
  router.query("GET /children/:pupil_id/trips/:trip_id", show_day)
  router.change("POST /children/:pupil_id/trips/:trip_id/answers", give_answer)
  router.query("GET /children/:pupil_id/trips/:trip_id/answers", list_own_answers)
}

fn list_children(guardian: Guardian, paging: Paging) -> Page<Child> {
  guardian.children(paging.page())
}

data ChildTrip is Json, Row { id: TripId, title: Text, is_canceled: Bool, day_version: Int }

fn trips_of(child: OwnChild) -> sql.Rows<OfPupil<ChildTrip>> {
  """
    select pupil_id as whose, id, title, is_canceled, day_version
    from {child.trips()} join {child.places()} on participant.trip_id = trip.id
    """
}

fn list_trips(child: OwnChild, edit tx: Tx, paging: Paging) -> Page<ChildTrip> {
  child.read_page<ChildTrip>(edit tx, trips_of(child), "id", paging.page())
}

fn find_trip(edit tx: Tx, child: OwnChild, id: TripId) -> ChildTrip {
  found = child.read<ChildTrip>(edit tx, "select * from {trips_of(child)} where id = {id}")
  error.found(found.first())
}

fn day_of(edit tx: Tx, child: OwnChild, trip_id: TripId) -> List<Activity> {
  child.read<Activity>(edit tx, """
    select pupil_id as whose, starts_at, ends_at, kind, title, place
    from {child.places()} join {child.attendances(trip_id)} using (trip_id, subgroup_id)
      join {child.slots(trip_id)} on slot.id = attendance.slot_id
    order by starts_at
    """)
}

fn consent_of(edit tx: Tx, child: OwnChild, trip: ChildTrip) -> consent.Status {
  answers = child.read<Answer>(
    edit tx,
    "select pupil_id as whose, decision, day_version from {child.standing_answers(trip.id)}",
  )
  consent.status(trip.day_version, answers)
}

data Day is Json { trip: format.Flat<ChildTrip>, consent: consent.Status, day: List<Activity> }

fn show_day(child: OwnChild, edit tx: Tx, trip_id: TripId) -> Day {
  trip = find_trip(edit tx, child, trip_id)
  Day {
    trip: format.Flat(trip),
    consent: consent_of(edit tx, child, trip),
    day: day_of(edit tx, child, trip_id),
  }
}

fn list_own_answers(
  child: OwnChild,
  edit tx: Tx,
  trip_id: TripId,
  paging: ShortPaging,
) -> Page<PastAnswer> {
  rows: sql.Rows<OfPupil<PastAnswer>> = "select pupil_id as whose, * from {child.answers(trip_id)}"
  child.read_page<PastAnswer>(edit tx, rows, "number", paging.page())
}

data NewAnswer is Json { decision: Decision, day_version: Int? }
data Answered is Json { consent: consent.Status }

// Consent has to name the version of the day that the guardian was shown. A refusal needn't, so
// that nothing can keep a guardian from withdrawing.
fn give_answer(child: OwnChild, edit tx: Tx, trip_id: TripId, new: NewAnswer) -> Answered {
  // What's saved is what the guardian said, and consent is to the very version that they named.
  claim before save_answer(_, saved_for, saved_trip_id, _, answer, _) {
    saved_for == child
      and saved_trip_id == trip_id
      and answer.decision == new.decision
      and (answer.decision == :refuse or new.day_version == some(answer.day_version))
  }

  trip = find_trip(edit tx, child, trip_id)
  if new.decision == :consent {
    if trip.is_canceled {
      fail error.conflict("The trip is canceled.", code: "canceled")
    }

    seen = error.check_field("day_version", new.day_version, "is needed to consent")
    if seen != trip.day_version {
      fail error.conflict("The day has changed, so look at it again.", code: "day_changed")
    }
  }

  record(edit tx, child, trip_id, Answer { decision: new.decision, day_version: trip.day_version })
  Answered { consent: consent_of(edit tx, child, trip) }
}

// This limits what one guardian can store. A refusal is still taken past it.
const max_answers = 1_000

data Numbered is Row { number: Int, answer: Answer }

// Saves the answer with a copy of the day that it's about, unless it repeats the last one.
fn record(edit tx: Tx, child: OwnChild, trip_id: TripId, answer: Answer) {
  latest = child.read<Numbered>(edit tx, """
    select pupil_id as whose, number, decision, day_version from {child.answers(trip_id)}
    order by number desc limit 1
    """)
  last = latest.first()
  if last?.answer == some(answer) { return }

  number = (last?.number else 0) + 1
  if number > max_answers and answer.decision == :consent {
    fail error.conflict("You've answered too many times.", code: "too_many_answers")
  }

  save_answer(edit tx, child, trip_id, number, answer, day_of(edit tx, child, trip_id))
}

fn save_answer(
  edit tx: Tx,
  child: OwnChild,
  trip_id: TripId,
  number: Int,
  answer: Answer,
  take activities: List<Activity>,
) {
  day = json.AsText(activities)
  tx.execute("""
    insert into {child.answers(trip_id)}
      (trip_id, pupil_id, guardian_id, number, decision, day_version, day)
    values
      ({trip_id}, {child.id}, {child.guardian_id}, {number}, {answer.decision}, {answer.day_version}, {day})
    """)
}
