#!/usr/bin/env python3
"""Races moves on two copies of the built program, and then moves the largest trips that the quotas
allow. The slowest of those is in slow/longest_move.py."""

import json

from support import schools
from support.moving import HOUR, check_move, read_trip
from support.servers import ADMIN, at_once, call, send, walk, with_servers


def check_racing_moves():
    """A slot is added at the very time that the trip is moving to. Only the slot may be refused."""
    id = call(ADMIN, "POST", "/trips", {"title": "Zoo"}, 201)["id"]
    group = call(ADMIN, "POST", f"/trips/{id}/subgroups", {"name": "Red"}, 201)["id"]
    slots = f"/trips/{id}/subgroups/{group}/slots"
    call(ADMIN, "POST", slots, walk("2099-07-01", "Zoo"), 201)

    for day in range(2, 31):
        slot = walk(f"2099-07-{day:02}", "Farm")
        requests = [("PUT", f"/trips/{id}/start", {"starts_at": slot["starts_at"]}), ("POST", slots, slot)]
        (moved, _), (added, text) = at_once(lambda n: send(ADMIN, *requests[n], copy=n), range(2))

        days = [each["activity"]["starts_at"].day for each in read_trip(id)["slots"]]
        outcome = (moved, added, json.loads(text).get("code"), days)
        assert outcome in [(200, 201, None, [day, day + 1]), (200, 409, "overlap", [day])], outcome
        if added == 201:
            call(ADMIN, "DELETE", f"/trips/{id}/slots/{json.loads(text)['id']}")


def check_the_largest_trips():
    _, many_days, _ = schools.add_largest_trips()
    copies, shared = schools.add_largest_shared_trips()

    # Each of its 100 subgroups has ten pupils, and ten slots in a row of an hour each.
    [back_to_back] = schools.add_trips(
        1,
        slots=1000,
        start="2099-06-01T09:00Z",
        later="n % 10 * interval '1 hour'",
        subgroups=100,
        attends="g = n / 10",
        pupils=many_days.pupils,
    )
    for trip, by in [(back_to_back, HOUR), (back_to_back, -HOUR), (many_days, HOUR), (copies, -HOUR), (shared, HOUR)]:
        assert len(read_trip(trip.id)["pupils"]) == 1000
        check_move(trip.id, by)


def check_everything():
    check_racing_moves()
    check_the_largest_trips()


with_servers(check_everything)
