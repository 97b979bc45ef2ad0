#!/usr/bin/env python3
"""Tries schools with very many clashes, refusals and past duties. It's too slow for the gate, so
after `stet build`, run it from the project's top:

    PROGRAM=tmp/main PORT=8090 DATA=$(mktemp -d) kit/bin/with-database slow/large_schools.py
"""

import pathlib
import sys

sys.path.insert(0, str(pathlib.Path(__file__).parent.parent / "test"))
from support.servers import ADMIN, call, sql, timed, with_servers

HOUR = "interval '1 hour'"


def add_trips(ids, first_adult, slots, start, length=HOUR):
    """Each trip has pupil 1, and the same five adults in all of its slots. `start` is SQL for when
    slot `n` of trip `t` begins."""
    trips = f"generate_series({ids[0]}, {ids[-1]}) t"
    adults = f"generate_series({first_adult}, {first_adult + 4}) adult"
    numbers = f"generate_series(0, {slots - 1}) n"
    sql(f"""
        insert into account (id, name, role) select adult, 'Staff', 'staff' from {adults}
          on conflict do nothing;
        -- The rules' checks would make this slow to load.
        alter table slot disable trigger user;
        alter table attendance disable trigger user;
        alter table duty disable trigger user;
        begin;
        insert into trip (id, title, leader_id) select t, 'Zoo', 1 from {trips};
        insert into subgroup select t, t, 'Red' from {trips};
        insert into slot
          select t * 1000 + n, t, {start}, {start} + {length}, 'walk', 'Tour', 'Zoo'
          from {trips}, {numbers};
        insert into attendance
          select t, id, t, starts_at, ends_at from {trips} join slot on trip_id = t;
        insert into duty select t, t * 1000 + n, adult from {trips}, {numbers}, {adults};
        insert into participant select t, 1, t, 1, digest_of_day(t) from {trips};
        analyze;
        update trip set revision = 1, approved_revision = 1, plan_digest = digest_of_plan(id)
          where revision = 0;
        commit;
        alter table slot enable trigger user;
        alter table attendance enable trigger user;
        alter table duty enable trigger user;
        """)


def clashes_of(trip):
    report = timed(ADMIN, "GET", f"/trips/{trip}/readiness")
    return [short["clashing_trip_ids"] for short in report["short_of_adults"]]


def check_a_large_trip_among_small_ones():
    add_trips([1], 10, 1000, f"timestamptz '2099-01-01Z' + n * {HOUR}")
    add_trips(range(1000, 5000), 10, 1, f"timestamptz '2099-01-01Z' + t % 1000 * {HOUR}")
    assert clashes_of(1) == [list(range(1000 + n, 5000, 1000)) for n in range(1000)]


def check_a_large_trip_among_long_ones():
    long_trips = list(range(5000, 9000))
    add_trips([2], 20, 1000, f"timestamptz '2020-01-01Z' + n * {HOUR}")
    add_trips(long_trips, 20, 1, "timestamptz '2020-01-01Z'", f"1000 * {HOUR}")
    assert clashes_of(5000) == [[2] + long_trips[1:]]
    assert clashes_of(2) == [long_trips] * 1000


def check_large_trips_that_all_clash():
    add_trips(range(100, 200), 30, 1000, f"timestamptz '2021-01-01Z' + n * 2 * {HOUR}")
    assert clashes_of(100) == [list(range(101, 200))] * 1000


def check_moving_a_trip_that_clashes():
    for start, short in [("2021-01-01T01:00:00Z", 0), ("2021-01-01T00:00:00Z", 1000)]:
        moved = timed(ADMIN, "PUT", "/trips/100/start", {"starts_at": start})
        assert len(moved["readiness"]["short_of_adults"]) == short


def check_closing_adults_with_a_long_past():
    for adult, id in [(20, 5000), (30, 100)]:
        before = call(ADMIN, "GET", f"/trips/{id}"), clashes_of(id)
        timed(ADMIN, "DELETE", f"/accounts/{adult}", status=204)
        assert (timed(ADMIN, "GET", f"/trips/{id}"), clashes_of(id)) == before


def check_a_guardian_who_refused_every_trip():
    sql("""
        insert into account (id, name, role) values (40, 'Guardian', 'guardian');
        insert into guardianship values (1, 40);
        alter table answer disable trigger user;
        insert into answer (trip_id, pupil_id, guardian_id, number, decision, day_version, day)
          select id, 1, 40, 1, 'refuse', 1, '[]' from trip;
        alter table answer enable trigger user;
        analyze;
        """)
    timed(ADMIN, "DELETE", "/accounts/40", status=204)
    assert call(ADMIN, "GET", "/trips/1000/readiness")["lacking_consent"][0]["consent"] == "refused"
    timed(ADMIN, "DELETE", "/pupils/1/guardians/40", status=204)
    assert call(ADMIN, "GET", "/trips/1000/readiness")["lacking_consent"][0]["consent"] == "unanswered"


def check_everything():
    call(ADMIN, "POST", "/pupils", {"name": "Ann"}, 201)
    check_a_large_trip_among_small_ones()
    check_a_large_trip_among_long_ones()
    check_large_trips_that_all_clash()
    check_moving_a_trip_that_clashes()
    check_closing_adults_with_a_long_past()
    check_a_guardian_who_refused_every_trip()


with_servers(check_everything)
