#!/usr/bin/env python3
"""Runs two copies of the built program on one real database. It has many callers act at once, and
then sends the largest trip that the quotas allow through each route."""

import json

from support.servers import ADMIN, add_account, add_guardian, at_once, call, send, sql, timed, walk, with_servers


def check_a_busy_trip():
    """A class of 30 is placed at once, and its guardians all answer at once, on both copies."""
    leader = add_account("leader")
    token = leader["token"]
    trip = "/trips/%d" % call(token, "POST", "/trips", {"title": "Zoo"}, 201)["id"]
    group = call(token, "POST", f"{trip}/subgroups", {"name": "Red"}, 201)["id"]
    slot = call(token, "POST", f"{trip}/subgroups/{group}/slots", walk("2027-06-01", "Zoo"), 201)
    slot = f"{trip}/slots/{slot['id']}"
    call(token, "PUT", f"{slot}/adults/{leader['id']}")

    pupils = [call(ADMIN, "POST", "/pupils", {"name": "Pupil"}, 201)["id"] for _ in range(30)]
    guardians = {pupil: add_guardian(pupil) for pupil in pupils}
    at_once(lambda p: call(token, "PUT", f"{trip}/pupils/{p}", {"subgroup_id": group}, copy=p), pupils)
    yes = {"decision": "consent", "day_version": 1}
    at_once(lambda p: call(guardians[p], "POST", f"/children/{p}{trip}/answers", yes, copy=p), pupils)

    report = call(ADMIN, "GET", f"{trip}/readiness")
    assert report["is_ready"] and report["revision"] == 33, report
    call(ADMIN, "POST", f"{trip}/approval", {"revision": 33}, 204)

    moved = call(token, "PUT", slot, walk("2027-06-01", "Cliffs"), copy=1)
    assert moved["affected_pupil_ids"] == pupils and not moved["readiness"]["is_approved"], moved


def check_racing_joins():
    """A subgroup is sent to four slots at one time, twice each and all at once. Just one takes it."""
    trip = "/trips/%d" % call(ADMIN, "POST", "/trips", {"title": "Farm"}, 201)["id"]

    def add_subgroup():
        return call(ADMIN, "POST", f"{trip}/subgroups", {"name": "Red"}, 201)["id"]

    def join(slot, group, copy):
        status, text = send(ADMIN, "PUT", f"{trip}/slots/{slot}/subgroups/{group}", copy=copy)
        return status, json.loads(text).get("code")

    slots = [
        call(ADMIN, "POST", f"{trip}/subgroups/{add_subgroup()}/slots", walk("2027-06-02", place), 201)["id"]
        for place in ["Barn", "Field", "Pond", "Wood"]
    ]
    for _ in range(30):
        group = add_subgroup()
        outcomes = at_once(lambda n: join(slots[n // 2], group, n), range(8))
        assert outcomes.count((200, None)) == 2 and outcomes.count((409, "overlap")) == 6, outcomes


# Two trips at every quota, which share their adults and their times. Sending this through the API
# would take minutes. In the first, all of the slots are one subgroup's. In the second, they're
# spread over all of its subgroups. Every text is as long as it can be.
LARGEST_TRIPS = """
begin;
create temp view long_text as select repeat(chr(128512), 200) as words;
insert into account (id, name, role) select n, 'Staff', 'staff' from generate_series(1000, 1004) n;
insert into account (id, name, role) select n, 'Guardian', 'guardian' from generate_series(2000, 2999) n;
insert into pupil select n, words from generate_series(1000, 1999) n, long_text;
insert into guardianship select n, n + 1000 from generate_series(1000, 1999) n;
insert into trip (id, title, leader_id) values (10, 'One day', 1), (11, 'Many days', 1);
insert into subgroup select n, n / 100, words from generate_series(1000, 1199) n, long_text;
insert into slot
  select n, n / 1000, start, start + interval '1 hour', 'walk', words, words
  from generate_series(10000, 11999) n, long_text,
    lateral (select timestamptz '2028-01-01Z' + n % 1000 * interval '1 hour' as start) times;
insert into attendance
  select trip_id, id, case when trip_id = 10 then 1000 else 1100 + id % 100 end, starts_at, ends_at
  from slot where trip_id >= 10;
create temp table days as select id, trip_id, digest_of_day(id) as digest from subgroup;
insert into participant
  select trip_id, n, id, 1, digest from generate_series(1000, 1999) n, days
  where id in (1000, 1100 + n % 100);
insert into duty
  select n / 1000, n, adult from generate_series(10000, 11999) n, generate_series(1000, 1004) adult;
update trip set revision = 1, plan_digest = digest_of_plan(id) where id >= 10;
commit;
-- These consents leave out their copies of the day, which would come to over a gigabyte.
alter table answer disable trigger user;
insert into answer (trip_id, pupil_id, guardian_id, number, decision, day_version, day)
  select trip_id, pupil_id, pupil_id + 1000, 1, 'consent', 1, '[]' from participant where trip_id >= 10;
alter table answer enable trigger user;
"""


def check_closed_guardians():
    """All of the largest trips' guardians are closed, during those trips or after. Then that's undone."""
    guardians = "where id between 2000 and 2999"
    for closed_at, lacking in [("2028-01-02Z", 1000), ("2029-01-01Z", 0)]:
        sql(f"update account set is_closed = true, closed_at = '{closed_at}' {guardians}")
        for id in [10, 11]:
            assert len(timed(ADMIN, "GET", f"/trips/{id}/readiness")["lacking_consent"]) == lacking
    sql(f"update account set is_closed = false, closed_at = null {guardians}")


def check_the_largest_trips():
    sql(LARGEST_TRIPS)
    check_closed_guardians()
    spare_pupil, spare_adult = 1, 1

    for id, group, affected in [(10, 1000, 1000), (11, 1100, 10)]:
        trip, slot = f"/trips/{id}", f"/trips/{id}/slots/{id * 1000 + 900}"
        assert len(timed(ADMIN, "GET", trip)["slots"]) == 1000
        report = timed(ADMIN, "GET", f"{trip}/readiness")
        assert report["lacking_consent"] == [], report["lacking_consent"][:1]

        # Every adult is double-booked, until the first round moves one slot out of the way.
        assert len(report["short_of_adults"]) == (1000 if id == 10 else 999)
        other_trip = 11 if id == 10 else 10
        assert all(short["clashing_trip_ids"] == [other_trip] for short in report["short_of_adults"])

        # In the second, all but one subgroup start late, and all but one finish early.
        assert len(report["gaps"]) == (0 if id == 10 else 900 + 99 + 99)
        timed(ADMIN, "POST", f"{trip}/approval", {"revision": 1}, 409)

        for method, path, body in [
            ("POST", f"{trip}/subgroups", {"name": "One more"}),
            ("POST", f"{trip}/subgroups/{group}/slots", walk("2029-01-01", "Zoo")),
            ("PUT", f"{trip}/pupils/{spare_pupil}", {"subgroup_id": group}),
            ("PUT", f"{slot}/adults/{spare_adult}", None),
        ]:
            assert timed(ADMIN, method, path, body, 409)["code"] == "too_large"

        moved = timed(ADMIN, "PUT", slot, walk(f"20{id}-01-01", "Zoo"))
        assert len(moved["affected_pupil_ids"]) == affected
        timed(ADMIN, "PUT", f"{trip}/pupils/1001", {"subgroup_id": group + 2})
        timed(ADMIN, "DELETE", f"{trip}/pupils/1001")
        timed(ADMIN, "DELETE", f"{slot}/adults/1000")

    timed(ADMIN, "DELETE", "/accounts/1001", status=204)
    guardian, child = add_guardian(1000), "/children/1000/trips/10"
    day = timed(guardian, "GET", child)
    assert len(day["day"]) == 1000
    for decision in ["refuse", "consent"] * 5:
        answer = {"decision": decision, "day_version": day["day_version"]}
        timed(guardian, "POST", f"{child}/answers", answer)
    assert len(timed(guardian, "GET", f"{child}/answers")["items"]) == 10
    assert len(timed(ADMIN, "GET", "/trips/10/pupils/1000/answers")["items"]) == 10


# Two more at every quota, whose 100 subgroups all do the same ten things. In the first, each has its
# own copies and five adults, and the very last copy is an hour late. In the second, they share ten
# slots, which each have all 500 adults.
LARGEST_SHARED_TRIPS = """
begin;
create temp view long_text as select repeat(chr(128512), 200) as words;
insert into account (id, name, role) select n, 'Staff', 'staff' from generate_series(5000, 5499) n;
insert into trip (id, title, leader_id) values (12, 'Copies', 1), (13, 'Shared', 1);
insert into subgroup select n, n / 100, words from generate_series(1200, 1399) n, long_text;
insert into slot
  select n, n / 1000, start, start + interval '30 minutes', 'walk', words, words
  from generate_series(12000, 13009) n, long_text, lateral (
    select timestamptz '2030-01-01Z' + (n / 1000 * 24 + n % 10 + (n = 12999)::int) * interval '1 hour'
      as start) times;
insert into attendance
  select trip_id, slot.id, subgroup.id, starts_at, ends_at from slot join subgroup using (trip_id)
  where trip_id = 13 or (trip_id = 12 and subgroup.id = slot.id / 10);
insert into participant
  select trip_id, n, id, 1, digest_of_day(id) from generate_series(1000, 1999) n, subgroup
  where trip_id in (12, 13) and id % 100 = n % 100;
insert into duty
  select trip_id, slot_id, 5000 + subgroup_id % 100 * 5 + n from attendance, generate_series(0, 4) n
  where trip_id in (12, 13);
update trip set revision = 1, plan_digest = digest_of_plan(id) where id in (12, 13);
commit;
"""


def check_the_largest_shared_trips():
    sql(LARGEST_SHARED_TRIPS)

    # A merge fits at the limit, and makes no room, since the slot then counts twice.
    one_more = "/trips/12/slots/12999/subgroups/1200"
    assert timed(ADMIN, "PUT", one_more, status=409)["code"] == "too_large"
    assert timed(ADMIN, "PUT", "/trips/12/slots/12000/subgroups/1201")["affected_pupil_ids"] == []
    slots = timed(ADMIN, "GET", "/trips/12")["slots"]
    assert len(slots) == 999 and slots[0]["adult_ids"] == list(range(5000, 5010)), slots[0]
    assert timed(ADMIN, "PUT", one_more, status=409)["code"] == "too_large"

    trip, slot = "/trips/13", "/trips/13/slots/13000"
    slots = timed(ADMIN, "GET", trip)["slots"]
    assert [each["subgroup_ids"] for each in slots] == [list(range(1300, 1400))] * 10
    report = timed(ADMIN, "GET", f"{trip}/readiness")
    assert report["short_of_adults"] == [] and len(report["gaps"]) == 900
    added = timed(ADMIN, "POST", f"{trip}/subgroups/1300/slots", walk("2029-01-01", "Zoo"), 409)
    assert added["code"] == "too_large"

    for method, path, body, affected in [
        ("DELETE", f"{slot}/subgroups/1300", None, 10),
        ("PUT", f"{slot}/subgroups/1300", None, 10),
        ("PUT", slot, walk("2029-01-01", "Zoo"), 1000),
        ("DELETE", slot, None, 1000),
    ]:
        assert len(timed(ADMIN, method, path, body)["affected_pupil_ids"]) == affected

    for pupil in range(1000, 2000, 100):
        call(ADMIN, "DELETE", f"{trip}/pupils/{pupil}")
    assert timed(ADMIN, "DELETE", f"{trip}/subgroups/1300")["affected_pupil_ids"] == []


# A leader can plan these in a few minutes. Each has one slot, with the same two adults.
MANY_TRIPS = """
begin;
insert into account (id, name, role) values (3000, 'Leader', 'leader'), (3001, 'Staff', 'staff');
insert into trip (id, title, leader_id) select n, 'Zoo', 3000 from generate_series(20000, 23999) n;
insert into subgroup select id, id, 'Red' from trip where leader_id = 3000;
insert into slot
  select id, id, '2099-06-01T09:00Z', '2099-06-01T11:00Z', 'walk', 'Tour', 'Zoo'
  from trip where leader_id = 3000;
insert into attendance select id, id, id, starts_at, ends_at from slot where trip_id >= 20000;
insert into duty select id, id, adult from trip, generate_series(3000, 3001) adult where leader_id = 3000;
analyze;
update trip set revision = 1, plan_digest = digest_of_plan(id) where leader_id = 3000;
commit;
"""


def check_closing_an_adult_on_many_trips():
    sql(MANY_TRIPS)
    timed(ADMIN, "DELETE", "/accounts/3000", status=204)
    for id in [20000, 23999]:
        trip = call(ADMIN, "GET", f"/trips/{id}")
        assert trip["revision"] == 2 and trip["slots"][0]["adult_ids"] == [3001], trip


def check_everything():
    check_a_busy_trip()
    check_racing_joins()
    check_the_largest_trips()
    check_the_largest_shared_trips()
    check_closing_an_adult_on_many_trips()


if __name__ == "__main__":
    with_servers(check_everything)
