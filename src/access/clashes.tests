// Compares the two queries with a plain search, on small schools of random shifts.
import keys
import random
import server/scenarios
import ../school { Outing, Person, add_person, set_ratio, start_trip, with_server }

with scenarios
with Keys, keys.KeyChecks = school.test_keys()

type FewSeeds = u8 where it < 16

// One adult's slot on one trip, between two hours.
data Shift { trip_id: Int, slot_id: Int, adult_id: Int, from: Int, to: Int }

fn Shift.meets(self, other: Shift) -> Bool {
  other.adult_id == @adult_id and max(other.from, @from) < min(other.to, @to)
}

fn add_shift(trip: Outing, adult: Person, edit rng: random.Rng) -> Shift {
  from = rng.below(8)
  to = from + 1 + rng.below(3)
  slot_id = trip.schedule(trip.add_subgroup("Red"), from, to)
  expect trip.assign(slot_id, adult).status() == 200
  Shift { trip_id: trip.id, slot_id, adult_id: adult.id, from, to }
}

fn clashing_times_of(trip: Outing) -> List<ClashingTime> {
  rows = OwnTrip { id: TripId(trip.id) }.clashing_times()
  school.query<ClashingTime>("select * from {rows}")
}

// So the limit on a trip's duties bounds the work of checking it, whatever the rest of the school
// does.
test "a trip reads just its duties that clash, in at most a row each however often they do" (
  seed: FewSeeds,
) {
  set_time_limit(2m)
  with_server(() => {
    set_ratio("walk", 8)
    trips = List.filled_by(3, n => start_trip("Trip {n}"))
    adults = [add_person("Sam", "staff"), add_person("Tess", "staff")]
    var rng = random.new(seed), shifts = List<Shift>()
    for _ in 0..12 {
      shifts.push(add_shift(trips[rng.below(3)], adults[rng.below(2)], edit rng))
    }

    for trip in trips {
      clashing = shifts.filter(shift => {
        shift.trip_id == trip.id
          and shifts.any(other => other.trip_id != trip.id and shift.meets(other))
      })

      found = clashing_times_of(trip)
      expect found.size <= clashing.size
      for adult in adults {
        for hour in 0..10 {
          now = school.moment(school.at(hour))
          clashes =
            clashing.any(shift => shift.adult_id == adult.id and shift.from <= hour < shift.to)
          expect found.count(
            duty => duty.adult_id == AccountId(adult.id) and duty.starts_at <= now < duty.ends_at
          ) == if clashes { 1 } else { 0 }
        }
      }
    }
  })
}

fn clashing_trips_of(shift: Shift) -> List<Int> {
  rows = OwnTrip { id: TripId(shift.trip_id) }.clashing_trips([SlotId(shift.slot_id)])
  school.query<ClashingTrips>("select * from {rows}")
    .flat_map(clash => clash.trip_ids.map(id => Int(id)))
}

test "a slot clashes with just the other trips that have its adult during it" (seed: FewSeeds) {
  set_time_limit(2m)
  with_server(() => {
    set_ratio("walk", 8)
    trips = List.filled_by(4, n => start_trip("Trip {n}"))
    adults = [add_person("Sam", "staff"), add_person("Tess", "staff")]
    var rng = random.new(seed), shifts = List<Shift>()
    for _ in 0..16 {
      shifts.push(add_shift(trips[rng.below(4)], adults[rng.below(2)], edit rng))
    }

    for shift in shifts {
      during = shifts.filter(other => shift.meets(other))
      expect clashing_trips_of(shift) == trips
        .map(trip => trip.id)
        .filter(id => id != shift.trip_id and during.any(other => other.trip_id == id))
    }
  })
}
