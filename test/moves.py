#!/usr/bin/env python3
"""Races moves on two copies of the built program, and then moves the largest trips that the quotas
allow. The slowest of those is in slow/longest_move.py."""

import datetime
import json

from service import LARGEST_SHARED_TRIPS, LARGEST_TRIPS
from support.servers import ADMIN, at_once, call, send, sql, timed, walk, with_servers

HOUR = datetime.timedelta(hours=1)

# Each of its 100 subgroups has ten pupils, and ten slots in a row of an hour each.
BACK_TO_BACK = """
begin;
insert into trip (id, title, leader_id) values (14, 'Back to back', 1);
insert into subgroup select n, 14, 'Red' from generate_series(1400, 1499) n;
insert into slot
  select n, 14, start, start + interval '1 hour', 'walk', 'Tour', 'Zoo'
  from generate_series(14000, 14999) n,
    lateral (select timestamptz '2099-06-01T09:00Z' + n % 10 * interval '1 hour' as start) times;
insert into attendance select trip_id, id, id / 10, starts_at, ends_at from slot where trip_id = 14;
insert into participant
  select trip_id, n, id, 1, digest_of_day(id) from generate_series(1000, 1999) n, subgroup
  where trip_id = 14 and id % 100 = n % 100;
update trip set revision = 1, plan_digest = digest_of_plan(id) where id = 14;
commit;
"""


def parse_time(text):
    return datetime.datetime.strptime(text, "%Y-%m-%dT%H:%M:%S.%f%z")


def read_trip(id):
    trip = call(ADMIN, "GET", f"/trips/{id}")
    for slot in trip["slots"]:
        for field in ["starts_at", "ends_at"]:
            slot["activity"][field] = parse_time(slot["activity"][field])
    return trip


def check_racing_moves():
    """A slot is added at the very time that the trip is moving to. Only the slot may be refused."""
    id = call(ADMIN, "POST", "/trips", {"title": "Zoo"}, 201)["id"]
    group = call(ADMIN, "POST", f"/trips/{id}/subgroups", {"name": "Red"}, 201)["id"]
    slots = f"/trips/{id}/subgroups/{group}/slots"
    call(ADMIN, "POST", slots, walk("2099-07-01", "Zoo"), 201)

    for day in range(2, 31):
        slot = walk(f"2099-07-{day:02}", "Farm")
        requests = [("PUT", f"/trips/{id}/start", {"starts_at": slot["starts_at"]}), ("POST", slots, slot)]
        (moved, _), (added, text) = at_once(lambda n: send(ADMIN, *requests[n], copy=n), range(2))

        days = [each["activity"]["starts_at"].day for each in read_trip(id)["slots"]]
        outcome = (moved, added, json.loads(text).get("code"), days)
        assert outcome in [(200, 201, None, [day, day + 1]), (200, 409, "overlap", [day])], outcome
        if added == 201:
            call(ADMIN, "DELETE", f"/trips/{id}/slots/{json.loads(text)['id']}")


def check_move(id, by):
    expected = read_trip(id)
    expected["revision"] += 1
    for pupil in expected["pupils"]:
        pupil["day_version"] += 1
    for slot in expected["slots"]:
        slot["activity"]["starts_at"] += by
        slot["activity"]["ends_at"] += by

    start = expected["slots"][0]["activity"]["starts_at"].isoformat()
    moved = timed(ADMIN, "PUT", f"/trips/{id}/start", {"starts_at": start})
    assert moved["affected_pupil_ids"] == [pupil["pupil_id"] for pupil in expected["pupils"]]
    assert read_trip(id) == expected


def check_the_largest_trips():
    for statements in [LARGEST_TRIPS, LARGEST_SHARED_TRIPS, BACK_TO_BACK]:
        sql(statements)
    for id, by in [(14, HOUR), (14, -HOUR), (11, HOUR), (12, -HOUR), (13, HOUR)]:
        assert len(read_trip(id)["pupils"]) == 1000
        check_move(id, by)


def check_everything():
    check_racing_moves()
    check_the_largest_trips()


if __name__ == "__main__":
    with_servers(check_everything)
