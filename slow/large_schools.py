#!/usr/bin/env python3
"""Tries schools with very many clashes, refusals and past duties. It's too slow for the gate, so
after `stet build`, run it from the project's top:

    PROGRAM=tmp/main PORT=8090 DATA=$(mktemp -d) kit/bin/with-database slow/large_schools.py
"""

import pathlib
import sys

sys.path.insert(0, str(pathlib.Path(__file__).parent.parent / "test"))
from support import schools
from support.servers import ADMIN, call, sql, timed, with_servers


def add_large_and_others(pupil, start, **others):
    """Adds a trip of 1,000 slots of an hour, and 4,000 of one slot. They all have the same five adults."""
    adults = schools.add_accounts("staff", 5)
    [large] = add_approved_trips(1, pupil, slots=1000, start=start, adults=adults)
    return large, add_approved_trips(4000, pupil, slots=1, start=start, adults=adults, **others)


def add_approved_trips(count, pupil, **plan):
    with schools.rules_off():
        return schools.add_trips(count, pupils=[pupil], is_approved=True, analyze=True, **plan)


def ids(trips):
    return [trip.id for trip in trips]


def clashes_of(trip):
    report = timed(ADMIN, "GET", f"{trip.path}/readiness")
    return [short["clashing_trip_ids"] for short in report["short_of_adults"]]


def check_a_large_trip_among_small_ones(large, small_trips):
    assert clashes_of(large) == [ids(small_trips[n::1000]) for n in range(1000)]


def check_a_large_trip_among_long_ones(large, long_trips):
    assert clashes_of(long_trips[0]) == [ids([large] + long_trips[1:])]
    assert clashes_of(large) == [ids(long_trips)] * 1000


def check_large_trips_that_all_clash(trips):
    """The first is also moved into the hours between the others' slots, and then back."""
    assert clashes_of(trips[0]) == [ids(trips[1:])] * 1000
    for start, short in [("2021-01-01T01:00:00Z", 0), ("2021-01-01T00:00:00Z", 1000)]:
        moved = timed(ADMIN, "PUT", f"{trips[0].path}/start", {"starts_at": start})
        assert len(moved["readiness"]["short_of_adults"]) == short


def check_closing_an_adult_with_a_long_past(trip):
    before = call(ADMIN, "GET", trip.path), clashes_of(trip)
    timed(ADMIN, "DELETE", f"/accounts/{trip.adults[0]}", status=204)
    assert (timed(ADMIN, "GET", trip.path), clashes_of(trip)) == before


def check_a_guardian_who_refused_every_trip(pupil, trips):
    def consent():
        return call(ADMIN, "GET", f"{trips[0].path}/readiness")["lacking_consent"][0]["consent"]

    [guardian] = schools.add_guardians([pupil], trips, "refuse")
    sql("analyze answer, guardianship")
    timed(ADMIN, "DELETE", f"/accounts/{guardian}", status=204)
    assert consent() == "refused"
    timed(ADMIN, "DELETE", f"/pupils/{pupil}/guardians/{guardian}", status=204)
    assert consent() == "unanswered"


def check_everything():
    """The school grows as this goes on. One pupil is on all of its trips."""
    [pupil] = schools.add_pupils(1)
    future, small_trips = add_large_and_others(pupil, "2099-01-01Z", later="t % 1000 * interval '1 hour'")
    check_a_large_trip_among_small_ones(future, small_trips)

    past, long_trips = add_large_and_others(pupil, "2020-01-01Z", length="1000 hours")
    check_a_large_trip_among_long_ones(past, long_trips)

    adults = schools.add_accounts("staff", 5)
    large_trips = add_approved_trips(
        100, pupil, slots=1000, start="2021-01-01Z", later="n * interval '2 hours'", adults=adults
    )
    check_large_trips_that_all_clash(large_trips)

    for trip in [long_trips[0], large_trips[0]]:
        check_closing_an_adult_with_a_long_past(trip)
    check_a_guardian_who_refused_every_trip(pupil, small_trips + long_trips + large_trips + [future, past])


with_servers(check_everything)
