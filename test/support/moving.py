"""Moves a trip, and checks that nothing but its times and versions has changed."""

import datetime

from .servers import ADMIN, call, timed

HOUR = datetime.timedelta(hours=1)


def parse_time(text):
    return datetime.datetime.strptime(text, "%Y-%m-%dT%H:%M:%S.%f%z")


def read_trip(id):
    trip = call(ADMIN, "GET", f"/trips/{id}")
    for slot in trip["slots"]:
        for field in ["starts_at", "ends_at"]:
            slot["activity"][field] = parse_time(slot["activity"][field])
    return trip


def check_move(id, by):
    expected = read_trip(id)
    expected["revision"] += 1
    for pupil in expected["pupils"]:
        pupil["day_version"] += 1
    for slot in expected["slots"]:
        slot["activity"]["starts_at"] += by
        slot["activity"]["ends_at"] += by

    start = expected["slots"][0]["activity"]["starts_at"].isoformat()
    moved = timed(ADMIN, "PUT", f"/trips/{id}/start", {"starts_at": start})
    assert moved["affected_pupil_ids"] == [pupil["pupil_id"] for pupil in expected["pupils"]]
    assert read_trip(id) == expected
