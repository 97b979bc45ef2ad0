// Reads a trip's rows into the plain values that the rules work on.
import server/db { Tx }
import server/row
import ./access { OwnTrip }
import ./cover { Clash, OtherDuty }
import ./plan { Participant, Plan, Slot, Subgroup }
import ./readiness { Facts, PupilAnswer, Readiness, TripState }

pub fn state_of(edit tx: Tx, trip: OwnTrip) -> TripState {
  row.required(tx.one<TripState>("select * from {trip.row()}"))
}

pub fn pupils_of(edit tx: Tx, trip: OwnTrip) -> List<Participant> {
  tx.all<Participant>("""
    select pupil_id, name, subgroup_id, day_version
    from {trip.participants()} join {trip.school_pupils()} on pupil.id = participant.pupil_id
    where subgroup_id is not null order by pupil_id
    """)
}

pub fn plan_of(edit tx: Tx, trip: OwnTrip) -> Plan {
  subgroups = tx.all<Subgroup>("select id, name from {trip.subgroups()} order by id")
  pupils = pupils_of(edit tx, trip)
  slots = tx.all<Slot>("""
    select id, starts_at, ends_at, kind, title, place, pupils_per_adult,
      array(
        select subgroup_id from {trip.attendances()}
        where attendance.slot_id = slot.id order by subgroup_id) as subgroup_ids,
      array(
        select adult_id from {trip.duties()}
        where duty.slot_id = slot.id order by adult_id) as adult_ids
    from {trip.slots()} join {trip.school_kinds()} using (kind) order by starts_at, id
    """)

  Plan { subgroups, pupils, slots }
}

pub fn readiness_of(edit tx: Tx, trip: OwnTrip) -> Readiness {
  readiness_with(edit tx, trip, plan_of(edit tx, trip))
}

// The same, for a caller that has already read the plan as it now stands.
pub fn readiness_with(edit tx: Tx, trip: OwnTrip, take current: Plan) -> Readiness {
  elsewhere = tx.all<OtherDuty>("select * from {trip.other_duties()}")
  is_due_elsewhere = not elsewhere.is_empty()
  var report = readiness.assess(Facts {
    state: state_of(edit tx, trip),
    plan: current,
    answers: tx.all<PupilAnswer>(
      "select pupil_id, decision, day_version from {trip.standing_answers()}"
    ),
    elsewhere,
  })

  slot_ids = report.short_of_adults
    .filter(short => not short.double_booked_ids.is_empty())
    .map(short => short.slot_id)
  if is_due_elsewhere and not slot_ids.is_empty() {
    report.name_clashes(tx.all<Clash>("select * from {trip.clashes(slot_ids)}"))
  }

  report
}
