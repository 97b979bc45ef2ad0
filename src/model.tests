// A plain model of the whole server, written from SPEC.md and NOTES.md. It shares no code with the
// server. It goes hour by hour, and crosses out a consent or an approval where the server compares
// versions.
import json { Json }
import ./school

pub type Child = ann | bo
pub type Parent = gail | gus | hana
pub type Adult = sam | tess | uma
pub type Kind = walk | swim
pub type Trip = zoo | farm
pub type Half = morning | afternoon

// A time on the day of the trips, which is half past this hour.
pub type Hour = Int where 8 <= it <= 12

pub table Group | trip: Trip {
  red           | :zoo
  blue          | :zoo
  gold          | :zoo
  green         | :farm
}

pub table Visit | half: Half | from: Int | to: Int | kind: Kind | title: Str | place: Str {
  early         | :morning   | 9         | 10      | :walk      | "Tour"     | "Park"
  late          | :morning   | 10        | 11      | :walk      | "Tour"     | "Park"
  long          | :morning   | 9         | 11      | :walk      | "Tour"     | "Park"
  long_by_sea   | :morning   | 9         | 11      | :walk      | "Tour"     | "Beach"
  long_swim     | :morning   | 9         | 11      | :swim      | "Tour"     | "Park"
  long_lunch    | :afternoon | 10        | 12      | :walk      | "Lunch"    | "Park"
  lunch         | :afternoon | 11        | 12      | :walk      | "Lunch"    | "Park"
  picnic        | :afternoon | 11        | 12      | :walk      | "Picnic"   | "Park"
}

// A visit at the hours that it has now, which a move may have changed.
pub data Activity { from: Int, to: Int, kind: Kind, title: Text, place: Text }

pub fn Visit.activity(self) -> Activity {
  Activity { from: @from, to: @to, kind: @kind, title: @title, place: @place }
}

pub data Slot {
  id: Int,
  trip: Trip,
  groups: Set<Group>,
  half: Half,
  activity: Activity,
  adults: Set<Adult> = Set(),
}

fn Slot.is_at(self, hour: Int) -> Bool { @activity.from <= hour < @activity.to }

pub data Answer {
  child: Child,
  trip: Trip,
  parent: Parent,
  is_consent: Bool,
  day: List<Activity>,
  day_version: Int,
  is_crossed_out: Bool = false,
}

// The ids that the server gave.
pub data Ids {
  trips: Map<Trip, Int>,
  groups: Map<Group, Int>,
  children: Map<Child, Int>,
  parents: Map<Parent, Int>,
  adults: Map<Adult, Int>,
}

pub data Model {
  ids: Ids,
  now: Hour = 8,
  ratios: Map<Kind, Int> = Map(),
  guardians: Set<(Child, Parent)> = Set(),
  closed_parents: Map<Parent, Hour> = Map(),  // with when each was closed
  closed_adults: Map<Adult, Hour> = Map(),    // likewise
  slots: Map<Int, Slot> = Map(),              // by id
  groups: Map<(Child, Trip), Group> = Map(),
  answers: List<Answer> = [],
  day_changes: Map<(Child, Trip), Int> = Map(),
  plan_changes: Map<Trip, Int> = Map(),
  approved: Set<Trip> = Set(),
  canceled: Set<Trip> = Set(),
}

// ## Changes

// In order of time.
fn Model.slots_of(self, group: Group) -> List<Slot> {
  @slots.values().filter(slot => slot.groups.has(group)).sorted_by(slot => slot.activity.from)
}

// An action names a slot as a subgroup's first that was scheduled for one half of the day.
pub fn Model.slot_in(self, group: Group, half: Half) -> Slot? {
  @slots_of(group).first_where(slot => slot.half == half)
}

// This is none unless the child is on the trip.
pub fn Model.day(self, child: Child, trip: Trip) -> List<Activity>? {
  group = try @groups.get((child, trip))
  @slots_of(group).map(slot => slot.activity)
}

pub fn Model.day_version(self, child: Child, trip: Trip) -> Int {
  @day_changes.get((child, trip)) else 0
}

pub fn Model.revision(self, trip: Trip) -> Int { @plan_changes.get(trip) else 0 }

pub fn Model.affected(self, before: Model, trip: Trip) -> List<Child> {
  Child.all.filter(child => {
    @groups.has((child, trip)) and @day(child, trip) != before.day(child, trip)
  })
}

fn Model.has_same_plan(self, before: Model, trip: Trip) -> Bool {
  Child.all.all(child => @groups.get((child, trip)) == before.groups.get((child, trip)))
    and Group.all
      .filter(group => group.trip == trip)
      .all(group => { @slots_of(group) == before.slots_of(group) })
}

// Crosses out whatever the last action has voided.
pub fn Model.settle(edit self, before: Model) {
  for trip in Trip.all {
    if @has_same_plan(before, trip) { continue }
    @note_new_plan(trip)
    for child in @affected(before, trip) {
      @day_changes.increment((child, trip))
      for edit answer in @answers {
        if answer.child == child and answer.trip == trip { answer.is_crossed_out = true }
      }
    }
  }
}

pub fn Model.note_new_plan(edit self, trip: Trip) {
  @plan_changes.increment(trip)
  _ = @approved.swap_remove(trip)
}

pub fn Model.close_adult(edit self, adult: Adult) {
  if @closed_adults.has(adult) { return }
  @closed_adults[adult] = @now
  for key in @slots.keys() {
    has_ended = @slots[key].activity.to <= @now
    if not has_ended { _ = @slots[key].adults.swap_remove(adult) }
  }
}

pub fn Model.replace_visit(edit self, id: Int, visit: Visit) {
  edit slot = @slots[id]
  if (visit.from, visit.to) != (slot.activity.from, slot.activity.to) {
    slot.adults = slot.adults.difference(Set.of(@closed_adults.keys()))
  }

  slot.activity = visit.activity()
}

// This is none if the trip has no slots.
pub fn Model.start(self, trip: Trip) -> Int? {
  @slots.values().filter(slot => slot.trip == trip).map(slot => slot.activity.from).min()
}

fn Model.end(self, trip: Trip) -> Int? {
  @slots.values().filter(slot => slot.trip == trip).map(slot => slot.activity.to).max()
}

pub fn Model.move(edit self, trip: Trip, by: Int) {
  for id in @slots.keys() {
    edit slot = @slots[id]
    if slot.trip != trip { continue }
    slot.activity.from += by
    slot.activity.to += by
    for adult, closed_at in @closed_adults {
      if slot.activity.to > closed_at { _ = slot.adults.swap_remove(adult) }
    }
  }
}

pub fn Model.join(edit self, id: Int, group: Group) {
  for own in @slots_of(group) {
    if own.id == id or own.activity != @slots[id].activity { continue }
    if own.groups.size == 1 { @slots[id].adults.add_all(own.adults) }
    @leave(own.id, group)
  }

  @slots[id].groups.add(group)
}

pub fn Model.leave(edit self, id: Int, group: Group) {
  _ = @slots[id].groups.swap_remove(group)
  @slots.retain((_, slot) => not slot.groups.is_empty())
}

pub fn Model.leave_every_slot(edit self, group: Group) {
  for slot in @slots_of(group) { @leave(slot.id, group) }
}

pub fn Model.has_overlap(self) -> Bool {
  for hour in @slots.map((_, slot) => slot.activity.from) {
    if Group.all.any(group => @slots_of(group).count(slot => slot.is_at(hour)) > 1) { return true }
  }

  false
}

fn Model.answers_of(self, child: Child, trip: Trip, parent: Parent) -> List<Answer> {
  @answers.filter(given => given.child == child and given.trip == trip and given.parent == parent)
}

pub fn Model.answer(edit self, child: Child, trip: Trip, parent: Parent, is_consent: Bool) {
  last = @answers_of(child, trip, parent).last()
  if last is some(given) and given.is_consent == is_consent and not given.is_crossed_out { return }

  day = @day(child, trip) else panic("the child is on the trip")
  day_version = @day_version(child, trip)
  @answers.push(Answer { child, trip, parent, is_consent, day, day_version })
}

pub fn Model.end_guardianship(edit self, child: Child, parent: Parent) {
  _ = @guardians.swap_remove((child, parent))
  for trip in Trip.all {
    last = @answers_of(child, trip, parent).last() else continue
    if @groups.has((child, trip)) and not last.is_consent { _ = @approved.swap_remove(trip) }
  }
}

// ## What each person should be told

pub fn Model.may_act_for(self, child: Child, parent: Parent) -> Bool {
  @guardians.has((child, parent)) and not @closed_parents.has(parent)
}

// Of a closed account's consents, just those to a day that was over still count.
fn Model.has_lapsed(self, answer: Answer) -> Bool {
  closed_at = @closed_parents.get(answer.parent) else return false
  was_over = not answer.day.is_empty() and answer.day.all(activity => activity.to <= closed_at)
  answer.is_consent and (answer.is_crossed_out or not was_over)
}

pub fn Model.consent(self, child: Child, trip: Trip) -> Text {
  standing = Parent.all
    .filter(parent => @guardians.has((child, parent)))
    .filter_map(parent => @answers_of(child, trip, parent).last())
    .filter(answer => not @has_lapsed(answer))

  if standing.any(answer => not answer.is_consent) { return "refused" }
  if standing.any(answer => not answer.is_crossed_out) { return "valid" }
  if standing.is_empty() { "unanswered" } else { "voided" }
}

fn Model.is_in_two_places(self, adult: Adult, slot: Slot) -> Bool {
  for hour in slot.activity.from..slot.activity.to {
    for id, other in @slots {
      if id == slot.id or (other.trip != slot.trip and @canceled.has(other.trip)) { continue }
      if other.adults.has(adult) and other.is_at(hour) { return true }
    }
  }

  false
}

fn Model.is_due_on(self, trip: Trip, adult: Adult, hour: Int) -> Bool {
  @slots.any((_, slot) => slot.trip == trip and slot.adults.has(adult) and slot.is_at(hour))
}

fn Model.clashes_with(self, other: Trip, slot: Slot) -> Bool {
  if @canceled.has(other) { return false }
  for hour in slot.activity.from..slot.activity.to {
    if slot.adults.any(adult => @is_due_on(other, adult, hour)) { return true }
  }

  false
}

fn Model.subgroup_ids(self, slot: Slot) -> List<Int> {
  slot.groups.map(group => @ids.groups[group]).sorted()
}

pub data Short is Json {
  subgroup_id: Int,
  subgroup_ids: List<Int>,
  slot_id: Int,
  starts_at: Text,
  ends_at: Text,
  pupils: Int,
  adults_needed: Int,
  adults_counted: Int,
  double_booked_ids: List<Int>,
  clashing_trip_ids: List<Int>,
}

fn Model.short_slots(self, trip: Trip) -> List<Short> {
  var short = List<Short>()
  for _, slot in @slots {
    if slot.trip != trip { continue }
    pupils = @groups.values().count(group => slot.groups.has(group))
    var needed = 0
    while needed * @ratios[slot.activity.kind] < pupils { needed += 1 }

    missing =
      Adult.all.filter(adult => { slot.adults.has(adult) and @is_in_two_places(adult, slot) })

    if slot.adults.size - missing.size >= needed { continue }

    subgroup_ids = @subgroup_ids(slot)
    short.push(Short {
      subgroup_id: subgroup_ids[0],
      subgroup_ids,
      slot_id: slot.id,
      starts_at: school.at(slot.activity.from),
      ends_at: school.at(slot.activity.to),
      pupils,
      adults_needed: needed,
      adults_counted: slot.adults.size - missing.size,
      double_booked_ids: missing.map(adult => @ids.adults[adult]),
      clashing_trip_ids: Trip.all
        .filter(other => other != trip and @clashes_with(other, slot))
        .map(other => @ids.trips[other]),
    })
  }

  short.sorted_by(each => (each.starts_at[..], each.slot_id))
}

pub data Gap is Json { subgroup_id: Int, starts_at: Text, ends_at: Text }

// Each run of hours, while the trip is on, that a subgroup with pupils and a slot spends in none.
fn Model.gaps(self, trip: Trip) -> List<Gap> {
  start = @start(trip) else return []
  end = @end(trip) else return []
  var found = List<Gap>()
  for group in Group.all.filter(group => group.trip == trip and @groups.values().has(group)) {
    day = @slots_of(group)
    if day.is_empty() { continue }

    var since = start
    for hour in start..=end {
      if hour < end and not day.any(slot => slot.is_at(hour)) { continue }
      if since < hour {
        found.push(Gap {
          subgroup_id: @ids.groups[group],
          starts_at: school.at(since),
          ends_at: school.at(hour),
        })
      }

      since = hour + 1
    }
  }

  found.sorted_by(each => (each.starts_at[..], each.subgroup_id))
}

pub data Lacking is Json { pupil_id: Int, name: Text, consent: Text }

pub data Report is Json {
  revision: Int,
  is_ready: Bool,
  is_approved: Bool,
  is_canceled: Bool,
  lacking_consent: List<Lacking>,
  short_of_adults: List<Short>,
  unscheduled_pupil_ids: List<Int>,
  gaps: List<Gap>,
}

pub fn Model.report(self, trip: Trip) -> Report {
  going = Child.all.filter(child => @groups.has((child, trip)))
  lacking = going.filter(child => @consent(child, trip) != "valid")
  idle = going.filter(child => @day(child, trip) == some([]))
  short = @short_slots(trip)
  is_ready =
    not going.is_empty() and lacking.size + idle.size + short.size == 0 and not @canceled.has(trip)

  Report {
    revision: @revision(trip),
    is_ready,
    is_approved: is_ready and @approved.has(trip),
    is_canceled: @canceled.has(trip),
    lacking_consent: lacking.map(child => Lacking {
      pupil_id: @ids.children[child],
      name: child.name,
      consent: @consent(child, trip),
    }),
    short_of_adults: short,
    unscheduled_pupil_ids: idle.map(child => @ids.children[child]),
    gaps: @gaps(trip),
  }
}

pub data Shown is Json { starts_at: Text, ends_at: Text, kind: Text, title: Text, place: Text }

pub fn Activity.shown(self) -> Shown {
  Shown {
    starts_at: school.at(@from),
    ends_at: school.at(@to),
    kind: @kind.name,
    title: @title,
    place: @place,
  }
}

pub data View is Json {
  id: Int,
  title: Text,
  is_canceled: Bool,
  day_version: Int,
  consent: Text,
  day: List<Shown>,
}

// This is none if the parent mustn't see it.
pub fn Model.view(self, child: Child, trip: Trip, parent: Parent) -> View? {
  if not @may_act_for(child, parent) { return none }
  View {
    id: @ids.trips[trip],
    title: trip.name,
    is_canceled: @canceled.has(trip),
    day_version: @day_version(child, trip),
    consent: @consent(child, trip),
    day: (try @day(child, trip)).map(activity => activity.shown()),
  }
}

pub data Past is Json {
  guardian_id: Int,
  number: Int,
  decision: Text,
  day_version: Int,
  day: List<Shown>,
}

pub fn Model.history(self, child: Child, trip: Trip, parent: Parent) -> List<Past> {
  given = @answers_of(child, trip, parent)
  List.filled_by(given.size, i => Past {
    guardian_id: @ids.parents[parent],
    number: i + 1,
    decision: if given[i].is_consent { "consent" } else { "refuse" },
    day_version: given[i].day_version,
    day: given[i].day.map(activity => activity.shown()),
  })
}

// The ids of the adult's slots, in order of time.
pub fn Model.duties(self, adult: Adult) -> List<Int> {
  @slots.values()
    .filter(slot => slot.adults.has(adult) and not @canceled.has(slot.trip))
    .sorted_by(slot => (slot.activity.from, slot.id))
    .map(slot => slot.id)
}

pub data Staffed is Json {
  id: Int,
  subgroup_id: Int,
  subgroup_ids: List<Int>,
  adult_ids: List<Int>,
}

// Who is in each of the trip's slots, in order of time.
pub fn Model.staff(self, trip: Trip) -> List<Staffed> {
  @slots.values()
    .filter(slot => slot.trip == trip)
    .sorted_by(slot => (slot.activity.from, slot.id))
    .map(slot => Staffed {
      id: slot.id,
      subgroup_id: @subgroup_ids(slot)[0],
      subgroup_ids: @subgroup_ids(slot),
      adult_ids: slot.adults.map(adult => @ids.adults[adult]).sorted(),
    })
}
