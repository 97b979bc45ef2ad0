// Compares the whole server with a model that's written from the spec's words. The model goes hour
// by hour, and crosses out a consent where the server compares versions.
import keys
import server/scenarios
import ./school {
  Family, Outing, Person, activity, add_family, add_person, set_ratio, start_trip, with_server,
}

with scenarios
with Keys, keys.KeyChecks = school.test_keys()

type Child = ann | bo
type Adult = sam | tess

// `away` is a subgroup of another trip, and has no pupils.
type Group = red | blue | away

// A subgroup has at most one slot in each half of the day.
table Visit   | is_morning: Bool | from: Int | to: Int | place: Str {
  early       | true             | 9         | 10      | "Park"
  late        | true             | 10        | 11      | "Park"
  long        | true             | 9         | 11      | "Park"
  long_by_sea | true             | 9         | 11      | "Beach"
  lunch       | false            | 11        | 12      | "Park"
}

type Action =
  | schedule(Group, Visit)
  | unschedule(Group, Bool)
  | toggle_duty(Group, Bool, Adult)
  | place(Child, Group)
  | consent(Child)
  | refuse(Child)
  | ratio(Bool)

type Actions = List<Action> where it.size <= 12

data ModelSlot { id: Int, visit: Visit, adults: Set<Adult> = Set() }

data Model {
  slots: Map<(Group, Bool), ModelSlot> = Map(),
  groups: Map<Child, Group> = Map(),
  consented: Set<Child> = Set(),
  ratio: Int = 2,
}

fn Model.day(self, child: Child) -> List<Visit?>? {
  group = try @groups.get(child)
  [true, false].map(is_morning => @slots.get((group, is_morning))?.visit)
}

fn Model.is_in_one_place(self, adult: Adult, hour: Int) -> Bool {
  @slots.values().count(slot => slot.adults.has(adult) and slot.visit.from <= hour < slot.visit.to)
    == 1
}

fn Model.short_slots(self) -> Set<Int> {
  var short = Set<Int>()
  for (group, _), slot in @slots {
    var unwatched = @groups.values().count(each => each == group)
    for adult in slot.adults {
      var is_there = true
      for hour in slot.visit.from..slot.visit.to {
        if not @is_in_one_place(adult, hour) { is_there = false }
      }

      if is_there { unwatched -= @ratio }
    }

    if unwatched > 0 { short.add(slot.id) }
  }

  short
}

data World {
  zoo: Outing,
  farm: Outing,
  subgroups: List<Int>,
  families: List<Family>,
  adults: List<Person>,
}

fn World.new() -> World {
  set_ratio("walk", 2)
  (zoo, farm) = (start_trip("Zoo"), start_trip("Farm"))
  subgroups = [zoo.add_subgroup("Red"), zoo.add_subgroup("Blue"), farm.add_subgroup("Away")]
  World {
    zoo,
    farm,
    subgroups: copy subgroups[..],
    families: Child.all.map(child => add_family(child.name)),
    adults: Adult.all.map(adult => add_person(adult.name, "staff")),
  }
}

fn World.trip(self, group: Group) -> Outing {
  if group == :away { @farm } else { @zoo }
}

// Takes the action on both the server and the model.
fn World.act(self, edit model: Model, action: Action) {
  days_before = Child.all.map(child => model.day(child))
  match action {
    :schedule(group, visit) => {
      body = activity(visit.from, visit.to, place: visit.place)
      if edit model.slots.get((group, visit.is_morning)) is some(slot) {
        expect @trip(group).put("/slots/{slot.id}", body).status() == 200
        slot.visit = visit
      } else {
        id = @trip(group).post("/subgroups/{@subgroups[Int(group)]}/slots", body).int_at("id")
        model.slots[(group, visit.is_morning)] = ModelSlot { id, visit }
      }
    }
    :unschedule(group, is_morning) => {
      slot = model.slots.swap_remove((group, is_morning)) else return
      expect @trip(group).delete("/slots/{slot.id}").status() == 200
    }
    :toggle_duty(group, is_morning, adult) => {
      edit slot = model.slots.get((group, is_morning)) else return
      path = "/slots/{slot.id}/adults/{@adults[Int(adult)].id}"
      if slot.adults.has(adult) {
        expect @trip(group).delete(path).status() == 200
        _ = slot.adults.swap_remove(adult)
      } else {
        expect @trip(group).put(path, "").status() == 200
        slot.adults.add(adult)
      }
    }
    :place(child, :away) => {
      was_on_trip = model.groups.swap_remove(child) is not none
      status = @zoo.delete("/pupils/{@families[Int(child)].pupil_id}").status()
      expect status == if was_on_trip { 200 } else { 404 }
    }
    :place(child, group) => {
      expect @zoo.place(@families[Int(child)], @subgroups[Int(group)]).status() == 200
      model.groups[child] = group
    }
    :consent(child) => if model.groups.has(child) {
      expect @families[Int(child)].consent(@zoo).status() == 200
      model.consented.add(child)
    }
    :refuse(child) => if model.groups.has(child) {
      expect @families[Int(child)].refuse(@zoo).status() == 200
      _ = model.consented.swap_remove(child)
    }
    :ratio(is_strict) => {
      model.ratio = if is_strict { 1 } else { 2 }
      set_ratio("walk", model.ratio)
    }
  }

  for child in Child.all {
    if model.day(child) != days_before[Int(child)] { _ = model.consented.swap_remove(child) }
  }
}

fn ids_in(report: scenarios.Reply, list: Str, field: Str) -> Set<Int> {
  Set.of(List.filled_by(report.int_at("{list}.size"), i => report.int_at("{list}.{i}.{field}")))
}

fn World.compare(self, model: Model) {
  lacking = model.groups.keys().filter(child => not model.consented.has(child))
  short = model.short_slots()
  have_days = model.groups.keys().all(child => model.day(child) != some([none, none]))

  report = @zoo.get("/readiness")
  expect ids_in(report, "lacking_consent", "pupil_id")
    == Set.of(lacking.map(child => @families[Int(child)].pupil_id))
  expect ids_in(report, "short_of_adults", "slot_id") == short
  expect report.json_at("is_ready")
    == "{lacking.is_empty() and short.is_empty() and have_days and not model.groups.is_empty()}"
}

// Each run begins with a trip that's ready, which random actions would seldom reach.
const opening: List<Action> = [
  :schedule(:red, :long),
  :schedule(:blue, :long),
  :schedule(:away, :late),
  :toggle_duty(:red, true, :sam),
  :toggle_duty(:blue, true, :tess),
  :place(:ann, :red),
  :place(:bo, :blue),
  :consent(:ann),
  :consent(:bo),
]

test "the server agrees with a plain model of consent and cover" (actions: Actions) {
  set_time_limit(5m)
  with_server(() => {
    world = World()
    var model = Model {}
    for action in opening { world.act(edit model, action) }
    expect world.zoo.is_ready()

    for action in actions {
      world.act(edit model, action)
      world.compare(model)
    }
  })
}
