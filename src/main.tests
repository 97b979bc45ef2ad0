// Takes actions on both the server and the plain model, and compares what each person is told.
import json { Json }
import keys
import random
import server/scenarios { Reply }
import ./model {
  Adult, Child, Group, Half, Hour, Ids, Kind, Model, Parent, Past, Slot, Staffed, Trip, Visit,
}
import ./school {
  Family, Outing, Person, add_person, admin, outcome, set_ratio, start_trip, with_server,
}

with scenarios
with Keys, keys.KeyChecks = school.test_keys()

type Choice = consent | consent_to_last_day | refuse

type Action =
  | schedule(Group, Visit)
  | unschedule(Group, Half)
  | move(Trip, start: Hour)
  | join(Group, host: Group, half: Half)
  | leave(Group, host: Group, half: Half)
  | toggle_duty(Group, Half, Adult)
  | place(Child, Group)
  | remove(Child, Trip)
  | replace_group(Group)
  | answer(Child, Trip, Parent, Choice)
  | toggle_guardian(Child, Parent)
  | ratio(Kind, is_strict: Bool)
  | approve(Trip, is_stale: Bool)
  | cancel(Trip)
  | close_parent(Parent, not_before: Hour)
  | close_adult(Adult, not_before: Hour)

data World {
  model: Model,
  trips: Map<Trip, Outing>,
  parents: Map<Parent, Person>,
  adults: Map<Adult, Person>,
}

fn World.new() -> World {
  trips = Map.of(Trip.all, trip => (trip, start_trip(trip.name)))
  parents = Map.of(Parent.all, parent => (parent, add_person(parent.name, "guardian")))
  adults = Map.of(Adult.all, adult => (adult, add_person(adult.name, "staff")))
  ids = Ids {
    trips: Map.of(Trip.all, trip => (trip, trips[trip].id)),
    groups: Map.of(Group.all, group => (group, trips[group.trip].add_subgroup(group.name))),
    children: Map.of(Child.all, child => (child, school.add_pupil(child.name))),
    parents: Map.of(Parent.all, parent => (parent, parents[parent].id)),
    adults: Map.of(Adult.all, adult => (adult, adults[adult].id)),
  }

  var world = World { model: Model { ids }, trips, parents, adults }
  for group in Group.all { world.model.note_new_plan(group.trip) }
  for action in opening { world.act(action) }
  expect Trip.all.all(trip => world.trips[trip].is_approved())
  world
}

// Each run begins with two approved trips, which random actions would seldom reach.
const opening: List<Action> = [
  :ratio(:walk, false),
  :ratio(:swim, true),
  :toggle_guardian(:ann, :gail),
  :toggle_guardian(:ann, :gus),
  :toggle_guardian(:bo, :hana),
  :schedule(:red, :long),
  :schedule(:blue, :long),
  :schedule(:green, :late),
  :toggle_duty(:red, :morning, :sam),
  :toggle_duty(:blue, :morning, :tess),
  :toggle_duty(:green, :morning, :uma),
  :place(:ann, :red),
  :place(:bo, :blue),
  :place(:ann, :green),
  :answer(:ann, :zoo, :gail, :consent),
  :answer(:bo, :zoo, :hana, :consent),
  :answer(:ann, :farm, :gus, :consent),
  :approve(:zoo, false),
  :approve(:farm, false),
]

// ## Acting

fn World.family(self, child: Child, parent: Parent) -> Family {
  Family { pupil_id: @model.ids.children[child], guardian: @parents[parent] }
}

// Brings the model up to date after a change to a plan, and checks the reply. A canceled trip has
// to refuse the change, and so has any trip if it makes an overlap. The model then goes back.
fn World.revised(edit self, before: Model, trip: Trip, reply: Reply) {
  if before.canceled.has(trip) or @model.has_overlap() {
    expect outcome(reply) == if before.canceled.has(trip) { "canceled" } else { "overlap" }
    @model = before
    return
  }

  affected = @model.affected(before, trip).map(child => @model.ids.children[child])
  @model.settle(before)
  expect reply.json_at("affected_pupil_ids") == json.encode(affected)
  expect reply.json_at("readiness") == json.encode(@model.report(trip))
}

fn World.act(edit self, action: Action) {
  before = copy @model
  match action {
    :schedule(group, visit) => {
      (trip, body) = (@trips[group.trip], json.encode(visit.activity().shown()))
      if before.slot_in(group, visit.half) is some(slot) {
        @model.replace_visit(slot.id, visit)
        @revised(before, group.trip, trip.put("/slots/{slot.id}", body))
      } else {
        reply = trip.post("/subgroups/{before.ids.groups[group]}/slots", body)

        // A slot that's refused has no id, but the model has to agree that it overlaps.
        id = if reply.status() == 201 { reply.int_at("id") } else { 0 }
        @model.slots[id] = Slot {
          id,
          trip: group.trip,
          groups: Set.of([group]),
          half: visit.half,
          activity: visit.activity(),
        }

        @revised(before, group.trip, reply)
      }
    }
    :unschedule(group, half) => {
      slot = before.slot_in(group, half) else return
      _ = @model.slots.swap_remove(slot.id)
      @revised(before, group.trip, @trips[group.trip].delete("/slots/{slot.id}"))
    }
    :move(trip, start) => {
      reply = @trips[trip].move_to(school.at(start))
      if before.start(trip) is some(was) {
        @model.move(trip, by: start - was)
        @revised(before, trip, reply)
      } else {
        expect outcome(reply) == if before.canceled.has(trip) { "canceled" } else { "no_slots" }
      }
    }
    :join(group, host, half) => @join(before, group, before.slot_in(host, half) else return)
    :leave(group, host, half) => @leave(before, group, before.slot_in(host, half) else return)
    :toggle_duty(group, half, adult) => @toggle_duty(before, group, half, adult)
    :place(child, group) => {
      @model.groups[(child, group.trip)] = group
      reply = @trips[group.trip].place(@family(child, :gail), before.ids.groups[group])
      @revised(before, group.trip, reply)
    }
    :remove(child, trip) => {
      reply = @trips[trip].delete("/pupils/{before.ids.children[child]}")
      if @model.groups.swap_remove((child, trip)) is none and not before.canceled.has(trip) {
        expect outcome(reply) == "404"
      } else {
        @revised(before, trip, reply)
      }
    }
    :replace_group(group) => @replace_group(group)
    :answer(child, trip, parent, choice) => @answer(child, trip, parent, choice)
    :toggle_guardian(child, parent) => {
      path = "/pupils/{before.ids.children[child]}/guardians/{@parents[parent].id}"
      if before.closed_parents.has(parent) { expect outcome(admin().put(path, "")) == "404" }
      if before.guardians.has((child, parent)) {
        expect outcome(admin().delete(path)) == "204"
        @model.end_guardianship(child, parent)
      } else if before.closed_parents.has(parent) {
        expect outcome(admin().delete(path)) == "404"
      } else {
        expect outcome(admin().put(path, "")) == "204"
        @model.guardians.add((child, parent))
      }
    }
    :ratio(kind, is_strict) => {
      @model.ratios[kind] = if is_strict { 1 } else { 2 }
      set_ratio(kind.name, @model.ratios[kind])
    }
    :approve(trip, is_stale) => {
      reply = @trips[trip].approve(before.revision(trip) - if is_stale { 1 } else { 0 })
      if is_stale {
        expect outcome(reply) == "plan_changed"
      } else if not before.report(trip).is_ready {
        expect outcome(reply) == "not_ready"
      } else {
        expect outcome(reply) == "204"
        @model.approved.add(trip)
      }
    }
    :cancel(trip) => {
      expect outcome(@trips[trip].post("/cancellation", "")) == "204"
      @model.canceled.add(trip)
    }
    :close_parent(parent, not_before) => {
      @wait_until(not_before)
      close(@parents[parent], was_closed: before.closed_parents.has(parent))
      _ = @model.closed_parents.get_or_insert(parent, @model.now)
    }
    :close_adult(adult, not_before) => {
      @wait_until(not_before)
      close(@adults[adult], was_closed: before.closed_adults.has(adult))
      @model.close_adult(adult)
      @model.settle(before)

      // A canceled trip has no more revisions.
      for trip in before.canceled { @model.plan_changes[trip] = before.revision(trip) }
    }
  }
}

fn World.wait_until(edit self, hour: Hour) {
  @model.now = max(@model.now, hour)
  school.move_clock_to(school.moment(school.at(@model.now, minute: 30)))
}

fn close(person: Person, was_closed: Bool) {
  if was_closed { expect person.try_to_close().status() == 404 } else { person.close() }
}

fn World.join(edit self, before: Model, group: Group, slot: Slot) {
  reply = @trips[group.trip].join(slot.id, before.ids.groups[group])
  if before.canceled.has(group.trip) {
    expect outcome(reply) == "canceled"
  } else if slot.trip != group.trip {
    expect outcome(reply) == "404"
  } else {
    @model.join(slot.id, group)
    @revised(before, group.trip, reply)
  }
}

fn World.leave(edit self, before: Model, group: Group, slot: Slot) {
  reply = @trips[group.trip].leave(slot.id, before.ids.groups[group])
  if before.canceled.has(group.trip) {
    expect outcome(reply) == "canceled"
  } else if not slot.groups.has(group) {
    expect outcome(reply) == "404"
  } else if slot.groups.size == 1 {
    expect outcome(reply) == "last_subgroup"
  } else {
    @model.leave(slot.id, group)
    @revised(before, group.trip, reply)
  }
}

fn World.toggle_duty(edit self, before: Model, group: Group, half: Half, adult: Adult) {
  slot = before.slot_in(group, half) else return
  (trip, path) = (@trips[group.trip], "/slots/{slot.id}/adults/{@adults[adult].id}")
  if @model.slots[slot.id].adults.swap_remove(adult) {
    @revised(before, group.trip, trip.delete(path))
  } else if before.closed_adults.has(adult) and not before.canceled.has(group.trip) {
    expect outcome(trip.put(path, "")) == "404"
  } else {
    @model.slots[slot.id].adults.add(adult)
    @revised(before, group.trip, trip.put(path, ""))
  }
}

// Removes the subgroup, and adds an empty one in its place.
fn World.replace_group(edit self, group: Group) {
  reply = @trips[group.trip].delete("/subgroups/{@model.ids.groups[group]}")
  if @model.canceled.has(group.trip) {
    expect outcome(reply) == "canceled"
  } else if @model.groups.values().has(group) {
    expect outcome(reply) == "has_pupils"
  } else {
    expect reply.json_at("affected_pupil_ids") == "[]"
    @model.leave_every_slot(group)
    @model.note_new_plan(group.trip)

    @model.ids.groups[group] = @trips[group.trip].add_subgroup(group.name)
    @model.note_new_plan(group.trip)
  }
}

// What a parent is told when they ask about a child or a trip that they may not.
fn World.refusal(self, parent: Parent) -> Text {
  if @model.closed_parents.has(parent) { "401" } else { "404" }
}

fn World.answer(edit self, child: Child, trip: Trip, parent: Parent, choice: Choice) {
  (family, version) = (@family(child, parent), @model.day_version(child, trip))
  reply = match choice {
    :consent => family.consent_to(@trips[trip], version)
    :consent_to_last_day => family.consent_to(@trips[trip], version - 1)
    :refuse => family.refuse(@trips[trip])
  }

  if @model.view(child, trip, parent) is none {
    expect outcome(reply) == @refusal(parent)
  } else if choice != :refuse and @model.canceled.has(trip) {
    expect outcome(reply) == "canceled"
  } else if choice == :consent_to_last_day {
    expect outcome(reply) == "day_changed"
  } else {
    @model.answer(child, trip, parent, is_consent: choice == :consent)
    expect reply.text_at("consent") == @model.consent(child, trip)
  }
}

// ## Comparing

fn World.compare_readiness(self) {
  for trip in Trip.all {
    expect @trips[trip].get("/readiness").body == json.encode(@model.report(trip))
  }
}

data Staffing is Json { slots: List<Staffed> }

fn World.compare_staff(self) {
  for trip in Trip.all {
    shown = json.try_decode<Staffing>(@trips[trip].get("").body) else panic("it isn't a trip")
    expect shown.slots == @model.staff(trip)
  }
}

data Items<T> { items: List<T>, next: Text? = none }
Items<T: Json> is Json

fn all_pages<T: Json + Owned>(person: Person, path: Str) -> List<T> {
  var all = List<T>(), after = ""
  loop {
    reply = person.client.get("{path}?after={after}")
    expect reply.status() == 200
    page = json.try_decode<Items<T>>(reply.body) else panic("it isn't a page")
    all.append(page.items)
    after = page.next else return all
  }
}

data Listed is Json { id: Int }
data Duty is Json { slot_id: Int }

// Every parent asks about every child, whether or not the child is theirs.
fn World.compare_parent(self, parent: Parent) {
  guardian = @parents[parent]
  for child in Child.all {
    family = @family(child, parent)
    is_own = @model.may_act_for(child, parent)
    for trip in Trip.all {
      (reply, path) = (family.view(@trips[trip]), "{family.path(@trips[trip])}/answers")
      if @model.view(child, trip, parent) is some(view) {
        expect reply.body == json.encode(view)
      } else {
        expect outcome(reply) == @refusal(parent)
      }

      if is_own {
        expect all_pages<Past>(guardian, path) == @model.history(child, trip, parent)
      } else {
        expect outcome(guardian.client.get(path)) == @refusal(parent)
      }
    }

    if is_own {
      expect all_pages<Listed>(guardian, "/children/{family.pupil_id}/trips").map(each => each.id)
        == Trip.all.filter_map(trip => @model.view(child, trip, parent)?.id)
    }
  }

  if @model.closed_parents.has(parent) { return }
  own = Child.all.filter(child => @model.guardians.has((child, parent)))
  expect all_pages<Listed>(guardian, "/children").map(each => each.id)
    == own.map(child => @model.ids.children[child])
}

fn expect_account(id: Int, name: Str, role: Str, is_closed: Bool) {
  expect admin().get("/accounts/{id}").body
    == json.object()
      .put("id", id)
      .put("name", name)
      .put("role", role)
      .put("is_closed", is_closed)
      .finish()
}

// Whoever a trip, a slot or an answer can name by their id, an administrator can find out who it
// is.
fn World.compare_accounts(self) {
  for trip, outing in @trips {
    expect_account(outing.leader.id, "{trip.name}'s leader", "leader", false)
  }

  for adult, person in @adults {
    expect_account(person.id, adult.name, "staff", @model.closed_adults.has(adult))
  }

  for parent, person in @parents {
    expect_account(person.id, parent.name, "guardian", @model.closed_parents.has(parent))
  }
}

fn World.compare_everyone(self) {
  @compare_accounts()
  @compare_staff()
  for parent in Parent.all { @compare_parent(parent) }
  for trip in Trip.all {
    for child in Child.all {
      path = @trips[trip].path("/pupils/{@model.ids.children[child]}/answers")
      expect all_pages<Past>(@trips[trip].leader, path)
        == Parent.all.flat_map(parent => @model.history(child, trip, parent))
    }
  }

  for adult in Adult.all.filter(adult => not @model.closed_adults.has(adult)) {
    expect all_pages<Duty>(@adults[adult], "/duties").map(duty => duty.slot_id)
      == @model.duties(adult)
  }
}

// ## The tests

type Actions = List<Action> where it.size <= 12

test "the server agrees with a plain model of consent and cover" (actions: Actions) {
  set_time_limit(5m)
  with_server(() => {
    var world = World()
    for action in actions {
      world.act(action)
      world.compare_readiness()
    }

    world.compare_everyone()
  })
}

fn pick<T: Copy>(edit rng: random.Rng, choices: [T]) -> T { choices[rng.below(choices.size)] }

// Answers are common and what can't be undone is rare, so that a long history stays interesting.
fn draw(edit rng: random.Rng) -> Action {
  (child, parent) = (pick(edit rng, Child.all), pick(edit rng, Parent.all))
  (trip, group, half) =
    (pick(edit rng, Trip.all), pick(edit rng, Group.all), pick(edit rng, Half.all))
  adult = pick(edit rng, Adult.all)

  match rng.below(112) {
    0..=9 => :schedule(group, pick(edit rng, Visit.all))
    10..=12 => :unschedule(group, half)
    13..=29 => :toggle_duty(group, half, adult)
    30..=37 => :place(child, group)
    38..=40 => :remove(child, trip)
    41..=42 => :replace_group(group)
    43..=66 => :answer(child, trip, parent, :consent)
    67..=76 => :answer(child, trip, parent, pick(edit rng, Choice.all))
    77..=85 => :toggle_guardian(child, parent)
    86..=89 => :ratio(pick(edit rng, Kind.all), rng.chance(0.5))
    90..=96 => :approve(trip, rng.chance(0.2))
    97 => :cancel(trip)
    98 => :close_parent(parent, 8 + rng.below(5))
    99 => :close_adult(adult, 8 + rng.below(5))
    100..=107 => :join(group, pick(edit rng, Group.all), half)
    else => :leave(group, pick(edit rng, Group.all), half)
  }
}

type FewSeeds = u8 where it < 24

test "the server agrees with the model through a long history" (seed: FewSeeds) {
  set_time_limit(5m)
  with_server(() => {
    var world = World(), rng = random.new(seed)
    for _ in 0..3 {
      for _ in 0..25 {
        world.act(draw(edit rng))
        world.compare_readiness()
      }

      world.compare_everyone()
    }
  })
}

// These leave the plans alone, so that an approval lasts long enough to be lost in another way.
fn draw_for_guardian(edit rng: random.Rng) -> Action {
  (child, parent) = (pick(edit rng, Child.all), pick(edit rng, Parent.all))
  trip = pick(edit rng, Trip.all)

  match rng.below(20) {
    0..=5 => :answer(child, trip, parent, :consent)
    6..=9 => :answer(child, trip, parent, :refuse)
    10..=15 => :toggle_guardian(child, parent)
    16..=17 => :approve(trip, false)
    else => :close_parent(parent, 8 + rng.below(5))
  }
}

test "the server agrees with the model as guardians answer, leave and are closed" (seed: FewSeeds) {
  set_time_limit(5m)
  with_server(() => {
    var world = World(), rng = random.new(seed)
    world.act(:toggle_guardian(:ann, :hana))
    world.act(:answer(:ann, pick(edit rng, Trip.all), pick(edit rng, Parent.all), :refuse))
    for _ in 0..30 {
      world.act(draw_for_guardian(edit rng))
      world.compare_readiness()
    }

    world.compare_everyone()
  })
}

fn draw_for_days(edit rng: random.Rng) -> Action {
  (child, trip) = (pick(edit rng, Child.all), pick(edit rng, Trip.all))
  (group, half) = (pick(edit rng, Group.all), pick(edit rng, Half.all))

  match rng.below(10) {
    0..=2 => :schedule(group, pick(edit rng, Visit.all))
    3 => :unschedule(group, half)
    4..=5 => :move(trip, 8 + rng.below(5))
    6..=7 => :place(child, group)
    8 => :remove(child, trip)
    else => :join(group, pick(edit rng, Group.all), half)
  }
}

test "the server agrees with the model as guardians are closed before, during and after a day" (
  seed: FewSeeds,
) {
  set_time_limit(5m)
  with_server(() => {
    var world = World(), rng = random.new(seed), parents = copy Parent.all
    rng.shuffle(edit parents)
    for parent in parents {
      for child in Child.all {
        for trip in Trip.all { world.act(:answer(child, trip, parent, :consent)) }
      }

      world.act(:close_parent(parent, 9 + rng.below(4)))
      for _ in 0..4 {
        world.compare_readiness()
        world.act(draw_for_days(edit rng))
      }
    }

    world.compare_everyone()
  })
}

fn draw_for_staff(edit rng: random.Rng) -> Action {
  (group, half) = (pick(edit rng, Group.all), pick(edit rng, Half.all))
  adult = pick(edit rng, Adult.all)

  match rng.below(20) {
    0..=8 => :schedule(group, pick(edit rng, Visit.all))
    9..=18 => :toggle_duty(group, half, adult)
    else => :cancel(group.trip)
  }
}

test "the server agrees with the model as adults are closed before, during and after their slots" (
  seed: FewSeeds,
) {
  set_time_limit(5m)
  with_server(() => {
    var world = World(), rng = random.new(seed), adults = copy Adult.all
    rng.shuffle(edit adults)
    for adult in adults {
      world.act(:close_adult(adult, 8 + rng.below(5)))
      for _ in 0..8 {
        world.compare_staff()
        world.compare_readiness()
        world.act(draw_for_staff(edit rng))
      }
    }

    world.compare_everyone()
  })
}

// Most visits are one of two, so that a join often finds a copy to merge.
fn draw_for_sharing(edit rng: random.Rng) -> Action {
  (group, half) = (pick(edit rng, Group.all), pick(edit rng, Half.all))
  host = pick(edit rng, Group.all.filter(other => other.trip == :zoo and other != group))

  match rng.below(40) {
    0..=7 => :schedule(group, if half == :morning { :long } else { :lunch })
    8..=11 => :schedule(group, pick(edit rng, Visit.all))
    12..=22 => :join(group, host, half)
    23..=28 => :leave(group, group, half)
    29..=34 => :toggle_duty(group, half, pick(edit rng, Adult.all))
    35 => :answer(:ann, :zoo, :gail, :consent)
    36 => :answer(:bo, :zoo, :hana, :consent)
    37 => :ratio(:walk, rng.chance(0.5))
    38 => :replace_group(:gold)
    else => :close_adult(pick(edit rng, Adult.all), 10 + rng.below(3))
  }
}

test "the server agrees with the model as subgroups join, leave and merge" (seed: FewSeeds) {
  set_time_limit(5m)
  with_server(() => {
    var world = World(), rng = random.new(seed)
    for _ in 0..50 {
      world.act(draw_for_sharing(edit rng))
      world.compare_staff()
      world.compare_readiness()
    }

    world.compare_everyone()
  })
}

fn draw_for_moving(edit rng: random.Rng) -> Action {
  match rng.below(10) {
    0..=2 => :move(pick(edit rng, Trip.all), 8 + rng.below(5))
    3..=6 => draw_for_sharing(edit rng)
    else => draw(edit rng)
  }
}

test "the server agrees with the model as whole trips move" (seed: FewSeeds) {
  set_time_limit(5m)
  with_server(() => {
    var world = World(), rng = random.new(seed)
    world.act(:close_adult(pick(edit rng, Adult.all), 11 + rng.below(2)))
    for _ in 0..40 {
      world.act(draw_for_moving(edit rng))
      world.compare_staff()
      world.compare_readiness()
    }

    world.compare_everyone()
  })
}
