// Whether a trip is ready, and if not, why. It's worked out on each request and never stored, so it
// can't go stale.
import json { Json }
import sql { Row }
import server/row_ids
import ./consent { Answer }
import ./cover { ClashingTime, ClashingTrips, Shortfall }
import ./gaps { Gap }
import ./ids { PupilId }
import ./plan { Participant, Plan }

pub data PupilAnswer { pupil_id: PupilId, answer: Answer }
pub PupilAnswer is Row

pub data TripState { revision: Int, approved_revision: Int?, is_canceled: Bool }
pub TripState is Row

// All that a trip's readiness depends on. `answers` has just those that count.
pub data Facts {
  state: TripState,
  plan: Plan,
  answers: List<PupilAnswer>,
  clashing_times: List<ClashingTime>,
}

pub data LackingConsent { pupil_id: PupilId, name: Text, consent: consent.Status }
pub LackingConsent is Json

// A pupil is never deleted, so a repeated reply may show their name.
pub LackingConsent is row_ids.Searchable { skip name }

pub data Readiness {
  revision: Int,
  is_ready: Bool,
  is_approved: Bool,
  is_canceled: Bool,
  lacking_consent: List<LackingConsent>,
  short_of_adults: List<Shortfall>,
  unscheduled_pupil_ids: List<PupilId>,
  gaps: List<Gap>,
}

pub Readiness is Json

pub fn assess(facts: Facts) -> Readiness {
  claim result.is_ready == is_ready(facts)
  claim result.is_approved
    == (is_ready(facts) and facts.state.approved_revision == some(facts.state.revision))
  claim result.short_of_adults == cover.shortfalls(facts.plan, facts.clashing_times)
  claim result.lacking_consent == lacking_consent(facts)
  claim result.unscheduled_pupil_ids
    == facts.plan.pupils.filter(pupil => not has_a_slot(facts, pupil)).map(pupil => pupil.pupil_id)
  claim result.gaps == gaps.of_trip(facts.plan)
  claim result.revision == facts.state.revision and result.is_canceled == facts.state.is_canceled

  // An administrator is never left without a reason why a trip that has pupils isn't ready.
  claim result.is_ready
    or result.is_canceled
    or facts.plan.pupils.is_empty()
    or result.lacking_consent.size + result.short_of_adults.size + result.unscheduled_pupil_ids.size
      > 0

  lacking = lacking_consent(facts)
  short = cover.shortfalls(facts.plan, facts.clashing_times)

  // A pupil with no slots is short of adults in none of them, yet nobody is looking after them.
  unscheduled = facts.plan.pupils
    .filter(pupil => not facts.plan.slots.any(slot => slot.subgroup_ids.has(pupil.subgroup_id)))
    .map(pupil => pupil.pupil_id)

  ready = not facts.state.is_canceled
    and not facts.plan.pupils.is_empty()
    and lacking.is_empty()
    and short.is_empty()
    and unscheduled.is_empty()

  Readiness {
    revision: facts.state.revision,
    is_ready: ready,
    is_approved: ready and facts.state.approved_revision == some(facts.state.revision),
    is_canceled: facts.state.is_canceled,
    lacking_consent: lacking,
    short_of_adults: short,
    unscheduled_pupil_ids: unscheduled,
    gaps: gaps.of_trip(facts.plan),
  }
}

// Gives each short slot its clashing trips. Those can be many, and only a short slot shows them, so
// they're looked up once the trip has been assessed.
pub fn Readiness.name_clashing_trips(edit self, clashes: [ClashingTrips]) {
  claim self == Readiness { ..old self, short_of_adults: @short_of_adults }
  claim @short_of_adults.size == (old @short_of_adults).size
  claim every i, short in @short_of_adults {
    short == Shortfall { ..(old @short_of_adults)[i], clashing_trip_ids: short.clashing_trip_ids }
  }

  claim every short in @short_of_adults {
    if clashes.first_where(each => each.slot_id == short.slot_id) is some(clash) {
      short.clashing_trip_ids == clash.trip_ids
    }
  }

  for edit short in @short_of_adults {
    clash = clashes.first_where(each => each.slot_id == short.slot_id) else continue
    short.clashing_trip_ids = clash.trip_ids
  }
}

fn lacking_consent(facts: Facts) -> List<LackingConsent> {
  claim every pupil in facts.plan.pupils {
    has_consent(facts, pupil) or any listed in result { listed.pupil_id == pupil.pupil_id }
  }

  claim every listed in result {
    any pupil in facts.plan.pupils {
      listed.pupil_id == pupil.pupil_id
        and not has_consent(facts, pupil)
        and listed.name == pupil.name
        and is_true_of(listed.consent, facts, pupil)
    }
  }

  // Nobody is listed twice.
  claim result.size == facts.plan.pupils.count(pupil => not has_consent(facts, pupil))

  facts.plan.pupils.filter_map(pupil => {
    status = status_of(facts, pupil)
    if status == :valid { return none }
    LackingConsent { pupil_id: pupil.pupil_id, name: pupil.name, consent: status }
  })
}

fn status_of(facts: Facts, pupil: Participant) -> consent.Status {
  claim (result == :valid) == has_consent(facts, pupil)
  claim is_true_of(result, facts, pupil)

  own = facts.answers.filter(given => given.pupil_id == pupil.pupil_id).map(given => given.answer)
  consent.status(pupil.day_version, own)
}

// ## What the claims say

spec fn is_ready(facts: Facts) -> Bool {
  not facts.state.is_canceled
    and facts.plan.pupils.size > 0
    and (every pupil in facts.plan.pupils { has_consent(facts, pupil) })
    and (every pupil in facts.plan.pupils { has_a_slot(facts, pupil) })
    and (every slot in facts.plan.slots {
      cover.is_covered(facts.plan, facts.clashing_times, slot)
    })
}

spec fn has_a_slot(facts: Facts, pupil: Participant) -> Bool {
  any slot in facts.plan.slots { slot.subgroup_ids.has(pupil.subgroup_id) }
}

// Only answers about this very pupil matter.
spec fn has_consent(facts: Facts, pupil: Participant) -> Bool {
  (any given in facts.answers {
    given.pupil_id == pupil.pupil_id
      and given.answer.decision == :consent
      and given.answer.day_version == pupil.day_version
  })
    and not (any given in facts.answers {
      given.pupil_id == pupil.pupil_id and given.answer.decision == :refuse
    })
}

// What each status tells its reader. Just one is true of a pupil.
spec fn is_true_of(status: consent.Status, facts: Facts, pupil: Participant) -> Bool {
  is_answered = any given in facts.answers { given.pupil_id == pupil.pupil_id }
  is_refused = any given in facts.answers {
    given.pupil_id == pupil.pupil_id and given.answer.decision == :refuse
  }

  match status {
    :valid => has_consent(facts, pupil)
    :refused => is_refused
    :voided => is_answered and not is_refused and not has_consent(facts, pupil)
    :unanswered => not is_answered
  }
}
