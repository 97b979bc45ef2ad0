#!/usr/bin/env python3
"""Runs the built program on a school whose 100 largest trips share five adults."""

from support import schools
from support.servers import ADMIN, call, timed, walk, with_servers

START = "2031-01-01T00:50:00Z"


def add_crowded_trips():
    """100 trips, each with all the slots and duties that it may have. They share their five adults, but
    each has its own half minute of every hour, so nobody is double-booked. Only the first has a pupil."""
    each = dict(slots=1000, start=START, length="15 seconds", adults=schools.add_accounts("staff", 5))
    with schools.rules_off():
        first = schools.add_trips(1, pupils=schools.add_pupils(1), **each)
        others = schools.add_trips(99, later="(n * 120 + t + 1) * interval '30 seconds'", analyze=True, **each)
    return first + others


def check_very_many_separate_clashes(crowded):
    """Adds a trip whose 1,000 slots are an hour long, have the same five adults, and each take in one slot
    of every crowded trip. That makes 500,000 separate clashes. It's then canceled, which frees the adults."""
    adults = crowded[0].adults
    [trip] = schools.add_trips(1, slots=1000, start=START, pupils=crowded[0].pupils, adults=adults)
    report = timed(ADMIN, "GET", f"{trip.path}/readiness")
    assert len(report["short_of_adults"]) == 1000
    for short in report["short_of_adults"]:
        assert (short["adults_needed"], short["adults_counted"]) == (1, 0), short
        assert short["double_booked_ids"] == adults, short
        assert short["clashing_trip_ids"] == [other.id for other in crowded], short

    refusal = timed(ADMIN, "POST", f"{trip.path}/approval", {"revision": report["revision"]}, 409)
    assert refusal["code"] == "not_ready", refusal

    changed = timed(ADMIN, "DELETE", f"{trip.path}/slots/{trip.slots[0]}/adults/{adults[0]}")
    shorts = changed["readiness"]["short_of_adults"]
    assert [short["double_booked_ids"] for short in shorts] == [adults[1:]] + [adults] * 999

    call(ADMIN, "POST", f"{trip.path}/cancellation", status=204)


def check_a_trip_whose_adults_are_busy(trip, next_trip):
    assert timed(ADMIN, "GET", f"{trip.path}/readiness")["short_of_adults"] == []

    # This takes in the next trip's time too.
    longer = {**walk("", "Zoo"), "starts_at": START, "ends_at": "2031-01-01T00:51:00Z"}
    [short] = timed(ADMIN, "PUT", f"{trip.path}/slots/{trip.slots[0]}", longer)["readiness"]["short_of_adults"]
    assert short["double_booked_ids"] == trip.adults, short
    assert short["clashing_trip_ids"] == [next_trip.id], short


def check_everything():
    crowded = add_crowded_trips()
    check_very_many_separate_clashes(crowded)
    check_a_trip_whose_adults_are_busy(crowded[0], crowded[1])


with_servers(check_everything)
