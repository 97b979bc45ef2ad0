// Whose day a change affects. A pupil's day is all that their subgroup does on the trip, however
// many dates that spans. Who else is there, and what the subgroup is called, aren't part of it.
import ./ids { PupilId, SubgroupId }
import ./plan { Activity, Participant, Plan }

// Returns the pupils whose day differs between the two plans, and those who have just joined.
pub fn affected_pupils(before: Plan, after: Plan) -> List<PupilId> {
  claim every now in after.pupils { result.has(now.pupil_id) or keeps_day(before, after, now) }
  claim every id in result {
    any now in after.pupils { now.pupil_id == id and not keeps_day(before, after, now) }
  }

  var is_same_day = Map<SubgroupPair, Bool>(), affected = List<PupilId>()
  for now in after.pupils {
    if not is_unaffected(before, after, now, edit is_same_day) { affected.push(now.pupil_id) }
  }

  affected
}

// The subgroup that a pupil was in, and the one that they're in now.
type SubgroupPair = (SubgroupId, SubgroupId)

// Most pupils have the same pair as others, so `is_same_day` keeps the comparisons made so far.
fn is_unaffected(
  before: Plan,
  after: Plan,
  now: Participant,
  edit is_same_day: Map<SubgroupPair, Bool>,
) -> Bool {
  proved require is_right(is_same_day, before, after)
  claim is_right(is_same_day, before, after)
  claim result == keeps_day(before, after, now)

  for was in before.pupils {
    if was.pupil_id != now.pupil_id { continue }
    pair = (was.subgroup_id, now.subgroup_id)
    if not is_same_day.has(pair) {
      is_same_day[pair] = day_of(before, pair.0) == day_of(after, pair.1)
    }

    if is_same_day[pair] { return true }
  }

  false
}

fn day_of(trip: Plan, subgroup_id: SubgroupId) -> List<Activity> {
  claim result == activities(trip, subgroup_id)

  trip.slots.filter(slot => slot.subgroup_ids.has(subgroup_id)).map(slot => slot.activity)
}

// ## What the claims say

spec fn activities(trip: Plan, subgroup_id: SubgroupId) -> [Activity] {
  trip.slots.filter(slot => slot.subgroup_ids.has(subgroup_id)).map(slot => slot.activity)
}

spec fn keeps_day(before: Plan, after: Plan, now: Participant) -> Bool {
  any was in before.pupils {
    was.pupil_id == now.pupil_id
      and activities(before, was.subgroup_id) == activities(after, now.subgroup_id)
  }
}

spec fn is_right(is_same_day: Map<SubgroupPair, Bool>, before: Plan, after: Plan) -> Bool {
  every pair, is_same in is_same_day {
    is_same == (activities(before, pair.0) == activities(after, pair.1))
  }
}

spec fn does(trip: Plan, pupil: Participant, activity: Activity) -> Bool {
  any slot in trip.slots {
    slot.subgroup_ids.has(pupil.subgroup_id) and slot.activity == activity
  }
}

// A pupil who isn't affected does nothing that they weren't down for, and misses nothing that they
// were.
pub proof fn nothing_slips_past(before: Plan, after: Plan, now: Participant, activity: Activity) {
  require after.pupils.has(now)
  claim affected_pupils(before, after).has(now.pupil_id) or any was in before.pupils {
    was.pupil_id == now.pupil_id and does(before, was, activity) == does(after, now, activity)
  }
}

// A pupil who still does just what they did isn't affected, whichever slots hold those activities
// and whoever shares them. So a merge voids nothing, and nor does another subgroup joining or
// leaving.
pub proof fn sharing_voids_nothing(before: Plan, after: Plan, pupil: Participant) {
  require before.pupils.has(pupil)
  require every now in after.pupils { now.pupil_id != pupil.pupil_id or now == pupil }
  require is_in_order(activities(before, pupil.subgroup_id))
  require is_in_order(activities(after, pupil.subgroup_id))
  require every activity: Activity {
    does(before, pupil, activity) == does(after, pupil, activity)
  }

  claim not affected_pupils(before, after).has(pupil.pupil_id)

  have_one_order(activities(before, pupil.subgroup_id), activities(after, pupil.subgroup_id))
}

spec fn is_in_order(day: [Activity]) -> Bool {
  every j in 0..day.size {
    every i in 0..j { day[i].starts_at < day[j].starts_at }
  }
}

proof fn have_one_order(one: [Activity], other: [Activity]) {
  require is_in_order(one), is_in_order(other)
  require every activity in one { other.has(activity) }
  require every activity in other { one.has(activity) }
  claim one == other

  if not one.is_empty() and not other.is_empty() { have_one_order(one[1..], other[1..]) }
}

// Whether a pupil is affected doesn't depend on who else is on the trip, or in which subgroup. So a
// guardian can't learn of another child from being asked again.
pub proof fn other_pupils_make_no_difference(
  before: Plan,
  after: Plan,
  other_before: Plan,
  other_after: Plan,
  id: PupilId,
) {
  require is_alike_for(id, before, other_before), is_alike_for(id, after, other_after)
  claim affected_pupils(before, after).has(id) == affected_pupils(other_before, other_after).has(id)
}

// The plans have the same slots, and this pupil has the same place in each.
spec fn is_alike_for(id: PupilId, one: Plan, other: Plan) -> Bool {
  identical(one.slots, other.slots)
    and (every pupil in one.pupils { pupil.pupil_id != id or other.pupils.has(pupil) })
    and (every pupil in other.pupils { pupil.pupil_id != id or one.pupils.has(pupil) })
}
