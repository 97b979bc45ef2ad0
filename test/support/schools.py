"""Loads large schools by SQL, since sending them through the routes would take minutes. Every id comes
from its table's own sequence, so these rows and those that the routes add never collide."""

import contextlib
import dataclasses

from .servers import sql

FIRST_ADMIN = 1
LONGEST_TEXT = "repeat(chr(128512), 200)"


def new_ids(table, count):
    last = int(sql(f"select setval('{table}_id_seq', nextval('{table}_id_seq') + {count} - 1)"))
    return list(range(last - count + 1, last + 1))


def array(ids):
    return f"array{list(ids)}::bigint[]"


def add_accounts(role, count):
    ids = new_ids("account", count)
    sql(f"insert into account (id, name, role) select unnest({array(ids)}), '{role}', '{role}'")
    return ids


def add_pupils(count):
    ids = new_ids("pupil", count)
    sql(f"insert into pupil select unnest({array(ids)}), {LONGEST_TEXT}")
    return ids


@contextlib.contextmanager
def rules_off(tables=("slot", "attendance", "duty")):
    """By default, this turns off the database's rules that would make very many slots slow to load."""
    sql("".join(f"alter table {table} disable trigger user;" for table in tables))
    yield
    sql("".join(f"alter table {table} enable trigger user;" for table in tables))


@dataclasses.dataclass
class Trip:
    id: int
    subgroups: list
    slots: list
    pupils: list
    adults: list

    @property
    def path(self):
        return f"/trips/{self.id}"


def add_trips(
    count,
    *,
    slots,
    start,
    later="n * interval '1 hour'",
    length="1 hour",
    subgroups=1,
    empty_subgroups=0,
    attends="true",
    pupils=(),
    adults=(),
    supervises="true",
    leader=FIRST_ADMIN,
    text="'Zoo'",
    is_approved=False,
    analyze=False,
):
    """Adds trips of walks at revision 1, and returns them. The pupils are dealt to the subgroups in turn.

    These arguments are SQL, in which trips, slots, subgroups and adults are numbered from 0:
    - `later` is how long after `start` slot `n` of trip `t` begins.
    - `attends` is whether subgroup `g` is in slot `n`.
    - `supervises` is whether adult `a` is in the slots of subgroup `g`.
    - `text` is each subgroup's name, and each slot's title and place.

    Without `analyze`, Postgres plans its queries as it would just after the trips were made."""
    all_subgroups = subgroups + empty_subgroups
    trip_ids = new_ids("trip", count)
    subgroup_ids = new_ids("subgroup", count * all_subgroups)
    slot_ids = new_ids("slot", count * slots)

    trip_id = f"{trip_ids[0]} + t"
    subgroup_id = f"{subgroup_ids[0]} + t * {all_subgroups} + g"
    slot_id = f"{slot_ids[0]} + t * {slots} + n"
    each_trip = f"generate_series(0, {count - 1}) t"
    each_slot = f"generate_series(0, {slots - 1}) n"
    each_subgroup = f"generate_series(0, {subgroups - 1}) g"
    starts_at = f"timestamptz '{start}' + {later}"
    times = f"{starts_at}, {starts_at} + interval '{length}'"
    sql(f"""
        set client_min_messages = error;
        begin;
        insert into trip (id, title, leader_id) select {trip_id}, 'Zoo', {leader} from {each_trip};
        insert into subgroup
          select {subgroup_id}, {trip_id}, {text} from {each_trip}, generate_series(0, {all_subgroups - 1}) g;
        insert into slot
          select {slot_id}, {trip_id}, {times}, 'walk', {text}, {text} from {each_trip}, {each_slot};

        create temp table attended as select t, n, g from {each_trip}, {each_slot}, {each_subgroup} where {attends};
        insert into attendance select {trip_id}, {slot_id}, {subgroup_id}, {times} from attended;
        insert into duty
          select {trip_id}, {slot_id}, ({array(adults)})[a + 1]
          from attended, generate_series(0, {len(adults) - 1}) a where {supervises};

        with days as materialized (
          select t, g, digest_of_day({subgroup_id}) as digest from {each_trip}, {each_subgroup})
        insert into participant
          select {trip_id}, ({array(pupils)})[p + 1], {subgroup_id}, 1, digest
          from generate_series(0, {len(pupils) - 1}) p join days on g = p % {subgroups};

        {"analyze;" if analyze else ""}
        update trip
          set revision = 1, approved_revision = {1 if is_approved else "null"}, plan_digest = digest_of_plan(id)
          where id between {trip_ids[0]} and {trip_ids[-1]};
        commit;
        """)

    def share(ids, t):
        size = len(ids) // count
        return ids[t * size : (t + 1) * size]

    return [Trip(id, share(subgroup_ids, t), share(slot_ids, t), pupils, adults) for t, id in enumerate(trip_ids)]


def add_guardians(pupils, trips, decision):
    """Gives each pupil a guardian, who has answered for each trip. The answers leave out their copies of
    the day, which could come to over a gigabyte."""
    guardians = add_accounts("guardian", len(pupils))
    families = f"unnest({array(pupils)}, {array(guardians)}) family (pupil_id, guardian_id)"
    sql(f"insert into guardianship select * from {families}")
    with rules_off(["answer"]):
        sql(f"""
            insert into answer (trip_id, pupil_id, guardian_id, number, decision, day_version, day)
            select trip_id, pupil_id, guardian_id, 1, '{decision}', 1, '[]'
            from unnest({array(trip.id for trip in trips)}) trip_id, {families}
            """)
    return guardians


def add_largest_trips():
    """Two trips at every quota, which share their pupils, adults and times. In the first, all of the slots
    and pupils are one subgroup's. In the second, they're spread over all of its subgroups. Every text is
    as long as it can be, and every pupil has consent. This returns the guardians too."""
    pupils, adults = add_pupils(1000), add_accounts("staff", 5)
    both = dict(slots=1000, start="2028-01-01Z", pupils=pupils, adults=adults, text=LONGEST_TEXT)
    [one_day] = add_trips(1, empty_subgroups=99, **both)
    [many_days] = add_trips(1, subgroups=100, attends="g = n % 100", **both)
    return one_day, many_days, add_guardians(pupils, [one_day, many_days], "consent")


def add_largest_shared_trips():
    """Two trips at every quota, whose 100 subgroups all do the same ten things. In the first, each has its
    own copies and five adults, and the very last copy is an hour late. In the second, they share ten
    slots, which each have all 500 adults."""
    both = dict(
        later="(n % 10 + (n = 999)::int) * interval '1 hour'",
        length="30 minutes",
        subgroups=100,
        pupils=add_pupils(1000),
        adults=add_accounts("staff", 500),
        supervises="g = a / 5",
        text=LONGEST_TEXT,
    )
    [copies] = add_trips(1, slots=1000, start="2030-01-13Z", attends="g = n / 10", **both)
    [shared] = add_trips(1, slots=10, start="2030-01-14Z", **both)
    return copies, shared
