#!/usr/bin/env python3
"""Runs two copies of the built program on one real database. It has many callers act at once, and
then sends the largest trip that the quotas allow through each route."""

import json

from support import schools
from support.servers import ADMIN, add_account, add_guardian, at_once, call, send, sql, timed, walk, with_servers


def check_a_busy_trip():
    """A class of 30 is placed at once, and its guardians all answer at once, on both copies."""
    leader = add_account("leader")
    token = leader["token"]
    trip = "/trips/%d" % call(token, "POST", "/trips", {"title": "Zoo"}, 201)["id"]
    group = call(token, "POST", f"{trip}/subgroups", {"name": "Red"}, 201)["id"]
    slot = call(token, "POST", f"{trip}/subgroups/{group}/slots", walk("2027-06-01", "Zoo"), 201)
    slot = f"{trip}/slots/{slot['id']}"
    call(token, "PUT", f"{slot}/adults/{leader['id']}")

    pupils = [call(ADMIN, "POST", "/pupils", {"name": "Pupil"}, 201)["id"] for _ in range(30)]
    guardians = {pupil: add_guardian(pupil) for pupil in pupils}
    at_once(lambda p: call(token, "PUT", f"{trip}/pupils/{p}", {"subgroup_id": group}, copy=p), pupils)
    yes = {"decision": "consent", "day_version": 1}
    at_once(lambda p: call(guardians[p], "POST", f"/children/{p}{trip}/answers", yes, copy=p), pupils)

    report = call(ADMIN, "GET", f"{trip}/readiness")
    assert report["is_ready"] and report["revision"] == 33, report
    call(ADMIN, "POST", f"{trip}/approval", {"revision": 33}, 204)

    moved = call(token, "PUT", slot, walk("2027-06-01", "Cliffs"), copy=1)
    assert moved["affected_pupil_ids"] == pupils and not moved["readiness"]["is_approved"], moved


def check_racing_joins():
    """A subgroup is sent to four slots at one time, twice each and all at once. Just one takes it."""
    trip = "/trips/%d" % call(ADMIN, "POST", "/trips", {"title": "Farm"}, 201)["id"]

    def add_subgroup():
        return call(ADMIN, "POST", f"{trip}/subgroups", {"name": "Red"}, 201)["id"]

    def join(slot, group, copy):
        status, text = send(ADMIN, "PUT", f"{trip}/slots/{slot}/subgroups/{group}", copy=copy)
        return status, json.loads(text).get("code")

    slots = [
        call(ADMIN, "POST", f"{trip}/subgroups/{add_subgroup()}/slots", walk("2027-06-02", place), 201)["id"]
        for place in ["Barn", "Field", "Pond", "Wood"]
    ]
    for _ in range(30):
        group = add_subgroup()
        outcomes = at_once(lambda n: join(slots[n // 2], group, n), range(8))
        assert outcomes.count((200, None)) == 2 and outcomes.count((409, "overlap")) == 6, outcomes


def check_closed_guardians(trips, guardians):
    """All of the largest trips' guardians are closed, during those trips or after. Then that's undone."""
    theirs = f"where id = any({schools.array(guardians)})"
    for closed_at, lacking in [("2028-01-02Z", 1000), ("2029-01-01Z", 0)]:
        sql(f"update account set is_closed = true, closed_at = '{closed_at}' {theirs}")
        for trip in trips:
            assert len(timed(ADMIN, "GET", f"{trip.path}/readiness")["lacking_consent"]) == lacking
    sql(f"update account set is_closed = false, closed_at = null {theirs}")


def check_one_largest_trip(trip, other_trip, *, short_slots, gaps, affected, free_day):
    """Reads and changes the trip. One slot, which has `affected` pupils, is left on `free_day`."""
    path, slot, group = trip.path, f"{trip.path}/slots/{trip.slots[900]}", trip.subgroups[0]
    assert len(timed(ADMIN, "GET", path)["slots"]) == 1000
    report = timed(ADMIN, "GET", f"{path}/readiness")
    assert report["lacking_consent"] == [], report["lacking_consent"][:1]
    assert len(report["short_of_adults"]) == short_slots
    assert all(short["clashing_trip_ids"] == [other_trip.id] for short in report["short_of_adults"])
    assert len(report["gaps"]) == gaps
    timed(ADMIN, "POST", f"{path}/approval", {"revision": 1}, 409)

    [spare_pupil], [spare_adult] = schools.add_pupils(1), schools.add_accounts("staff", 1)
    for method, one_more, body in [
        ("POST", f"{path}/subgroups", {"name": "One more"}),
        ("POST", f"{path}/subgroups/{group}/slots", walk("2029-01-01", "Zoo")),
        ("PUT", f"{path}/pupils/{spare_pupil}", {"subgroup_id": group}),
        ("PUT", f"{slot}/adults/{spare_adult}", None),
    ]:
        assert timed(ADMIN, method, one_more, body, 409)["code"] == "too_large"

    moved = timed(ADMIN, "PUT", slot, walk(free_day, "Zoo"))
    assert len(moved["affected_pupil_ids"]) == affected
    timed(ADMIN, "PUT", f"{path}/pupils/{trip.pupils[1]}", {"subgroup_id": trip.subgroups[2]})
    timed(ADMIN, "DELETE", f"{path}/pupils/{trip.pupils[1]}")
    timed(ADMIN, "DELETE", f"{slot}/adults/{trip.adults[0]}")


def check_answering_for_the_longest_day(trip):
    pupil = trip.pupils[0]
    guardian, child = add_guardian(pupil), f"/children/{pupil}{trip.path}"
    day = timed(guardian, "GET", child)
    assert len(day["day"]) == 1000
    for decision in ["refuse", "consent"] * 5:
        answer = {"decision": decision, "day_version": day["day_version"]}
        timed(guardian, "POST", f"{child}/answers", answer)
    assert len(timed(guardian, "GET", f"{child}/answers")["items"]) == 10
    assert len(timed(ADMIN, "GET", f"{trip.path}/pupils/{pupil}/answers")["items"]) == 10


def check_the_largest_trips():
    one_day, many_days, guardians = schools.add_largest_trips()
    check_closed_guardians([one_day, many_days], guardians)

    # Every adult is double-booked, until the first of these moves one slot out of the way. In the second
    # trip, all but one subgroup start late, and all but one finish early.
    check_one_largest_trip(one_day, many_days, short_slots=1000, gaps=0, affected=1000, free_day="2010-01-01")
    check_one_largest_trip(
        many_days, one_day, short_slots=999, gaps=900 + 99 + 99, affected=10, free_day="2011-01-01"
    )

    timed(ADMIN, "DELETE", f"/accounts/{one_day.adults[1]}", status=204)
    check_answering_for_the_longest_day(one_day)


def check_merging_at_the_limit(trip):
    """A merge fits at the limit, and makes no room, since the slot then counts twice."""
    one_more = f"{trip.path}/slots/{trip.slots[-1]}/subgroups/{trip.subgroups[0]}"
    assert timed(ADMIN, "PUT", one_more, status=409)["code"] == "too_large"
    merge = f"{trip.path}/slots/{trip.slots[0]}/subgroups/{trip.subgroups[1]}"
    assert timed(ADMIN, "PUT", merge)["affected_pupil_ids"] == []
    slots = timed(ADMIN, "GET", trip.path)["slots"]
    assert len(slots) == 999 and slots[0]["adult_ids"] == trip.adults[:10], slots[0]
    assert timed(ADMIN, "PUT", one_more, status=409)["code"] == "too_large"


def check_slots_that_everyone_shares(trip):
    slot, group = f"{trip.path}/slots/{trip.slots[0]}", f"subgroups/{trip.subgroups[0]}"
    slots = timed(ADMIN, "GET", trip.path)["slots"]
    assert [each["subgroup_ids"] for each in slots] == [trip.subgroups] * 10
    report = timed(ADMIN, "GET", f"{trip.path}/readiness")
    assert report["short_of_adults"] == [] and len(report["gaps"]) == 900
    added = timed(ADMIN, "POST", f"{trip.path}/{group}/slots", walk("2029-01-01", "Zoo"), 409)
    assert added["code"] == "too_large"

    for method, path, body, affected in [
        ("DELETE", f"{slot}/{group}", None, 10),
        ("PUT", f"{slot}/{group}", None, 10),
        ("PUT", slot, walk("2029-01-01", "Zoo"), 1000),
        ("DELETE", slot, None, 1000),
    ]:
        assert len(timed(ADMIN, method, path, body)["affected_pupil_ids"]) == affected

    # These are the first subgroup's pupils.
    for pupil in trip.pupils[::100]:
        call(ADMIN, "DELETE", f"{trip.path}/pupils/{pupil}")
    assert timed(ADMIN, "DELETE", f"{trip.path}/{group}")["affected_pupil_ids"] == []


def check_the_largest_shared_trips():
    copies, shared = schools.add_largest_shared_trips()
    check_merging_at_the_limit(copies)
    check_slots_that_everyone_shares(shared)


def check_closing_an_adult_on_many_trips():
    """A leader can plan this many in a few minutes."""
    [leader], [helper] = schools.add_accounts("leader", 1), schools.add_accounts("staff", 1)
    trips = schools.add_trips(
        4000, slots=1, start="2099-06-01T09:00Z", length="2 hours", adults=[leader, helper], leader=leader, analyze=True
    )
    timed(ADMIN, "DELETE", f"/accounts/{leader}", status=204)
    for trip in [trips[0], trips[-1]]:
        plan = call(ADMIN, "GET", trip.path)
        assert plan["revision"] == 2 and plan["slots"][0]["adult_ids"] == [helper], plan


def check_everything():
    check_a_busy_trip()
    check_racing_joins()
    check_the_largest_trips()
    check_the_largest_shared_trips()
    check_closing_an_adult_on_many_trips()


with_servers(check_everything)
