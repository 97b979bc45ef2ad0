// Reads a trip's rows into the plain values that the rules work on.
import server/db { Tx }
import server/row
import ./access { OwnTrip }
import ./cover { ClashingTime, ClashingTrips }
import ./plan { Participant, Plan, Slot, Subgroup }
import ./readiness { Facts, PupilAnswer, Readiness, TripState }

pub fn state_of(edit tx: Tx, trip: OwnTrip) -> TripState {
  row.required(tx.one<TripState>("select * from {trip.row()}"))
}

pub fn pupils_of(edit tx: Tx, trip: OwnTrip) -> List<Participant> {
  tx.all<Participant>("""
    select pupil_id, name, subgroup_id, day_version
    from {trip.participants()} join {trip.school_pupils()} on pupil.id = participant.pupil_id
    where subgroup_id is not null order by pupil_id
    """)
}

pub fn plan_of(edit tx: Tx, trip: OwnTrip) -> Plan {
  subgroups = tx.all<Subgroup>("select id, name from {trip.subgroups()} order by id")
  pupils = pupils_of(edit tx, trip)
  slots = tx.all<Slot>("""
    select id, starts_at, ends_at, kind, title, place, pupils_per_adult,
      array(
        select subgroup_id from {trip.attendances()}
        where attendance.slot_id = slot.id order by subgroup_id) as subgroup_ids,
      array(
        select adult_id from {trip.duties()}
        where duty.slot_id = slot.id order by adult_id) as adult_ids
    from {trip.slots()} join {trip.school_kinds()} using (kind) order by starts_at, id
    """)

  Plan { subgroups, pupils, slots }
}

pub fn readiness_of(edit tx: Tx, trip: OwnTrip) -> Readiness {
  readiness_with(edit tx, trip, plan_of(edit tx, trip))
}

// The same, for a caller that has already read the plan as it now stands.
pub fn readiness_with(edit tx: Tx, trip: OwnTrip, take current: Plan) -> Readiness {
  clashing_times = tx.all<ClashingTime>("select * from {trip.clashing_times()}")
  has_clashes = not clashing_times.is_empty()
  var report = readiness.assess(Facts {
    state: state_of(edit tx, trip),
    plan: current,
    answers: tx.all<PupilAnswer>(
      "select pupil_id, decision, day_version from {trip.standing_answers()}"
    ),
    clashing_times,
  })

  // Finding the clashing trips is slow, so it's done only if some might be named. With no clash at
  // all, any adult who is double-booked is so within this trip.
  if has_clashes { name_clashing_trips(edit tx, trip, edit report) }
  report
}

fn name_clashing_trips(edit tx: Tx, trip: OwnTrip, edit report: Readiness) {
  // Only a short slot names them, and it has none unless one of its adults is double-booked.
  slot_ids = report.short_of_adults
    .filter(short => not short.double_booked_ids.is_empty())
    .map(short => short.slot_id)
  if slot_ids.is_empty() { return }

  report.name_clashing_trips(tx.all<ClashingTrips>("select * from {trip.clashing_trips(slot_ids)}"))
}
