#!/usr/bin/env python3
"""Runs the built program on a school whose 100 largest trips share five adults."""

from support.servers import ADMIN, call, sql, timed, walk, with_servers

# 100 trips, each with all the slots and duties that it may have. They share their five adults, but
# each has its own half minute of every hour, so nobody is double-booked.
CROWDED_TRIPS = """
insert into account (id, name, role) select n, 'Staff', 'staff' from generate_series(4000, 4004) n;
insert into trip (id, title, leader_id) select n, 'Crowded', 1 from generate_series(100, 199) n;
-- The rules' checks would make this slow to load.
alter table slot disable trigger user;
alter table attendance disable trigger user;
alter table duty disable trigger user;
begin;
insert into subgroup select n, n, 'Red' from generate_series(100, 199) n;
insert into participant values (100, 1, 100, 0, null);
insert into slot
  select n, n / 1000, start, start + interval '15 seconds', 'walk', 'Tour', 'Zoo'
  from generate_series(100000, 199999) n, lateral (
    select timestamptz '2031-01-01Z' + (n % 1000 * 120 + n / 1000) * interval '30 seconds' as start) times;
insert into attendance select trip_id, id, trip_id, starts_at, ends_at from slot where id >= 100000;
insert into duty
  select n / 1000, n, adult from generate_series(100000, 199999) n, generate_series(4000, 4004) adult;
analyze;
update participant set day_version = 1, day_digest = digest_of_day(100) where trip_id = 100;
update trip set revision = 1, plan_digest = digest_of_plan(id) where title = 'Crowded';
commit;
alter table slot enable trigger user;
alter table attendance enable trigger user;
alter table duty enable trigger user;
"""


# Each of its 1,000 slots is an hour long, has the same five adults, and takes in one slot of every
# crowded trip. That makes 500,000 separate clashes.
SPANNING_TRIP = """
begin;
insert into trip (id, title, leader_id) values (99, 'Spanning', 1);
insert into subgroup values (99, 99, 'Red');
insert into slot
  select n, 99, start, start + interval '1 hour', 'walk', 'Tour', 'Zoo'
  from generate_series(99000, 99999) n,
    lateral (select timestamptz '2031-01-01T00:50Z' + n % 1000 * interval '1 hour' as start) times;
insert into attendance select trip_id, id, 99, starts_at, ends_at from slot where trip_id = 99;
insert into duty select 99, n, adult from generate_series(99000, 99999) n, generate_series(4000, 4004) adult;
insert into participant values (99, 1, 99, 1, digest_of_day(99));
update trip set revision = 1, plan_digest = digest_of_plan(id) where id = 99;
commit;
"""


def check_very_many_separate_clashes():
    sql(SPANNING_TRIP)
    adults = list(range(4000, 4005))
    report = timed(ADMIN, "GET", "/trips/99/readiness")
    assert len(report["short_of_adults"]) == 1000
    for short in report["short_of_adults"]:
        assert (short["adults_needed"], short["adults_counted"]) == (1, 0), short
        assert short["double_booked_ids"] == adults, short
        assert short["clashing_trip_ids"] == list(range(100, 200)), short

    refusal = timed(ADMIN, "POST", "/trips/99/approval", {"revision": report["revision"]}, 409)
    assert refusal["code"] == "not_ready", refusal

    shorts = timed(ADMIN, "DELETE", "/trips/99/slots/99000/adults/4000")["readiness"]["short_of_adults"]
    assert [short["double_booked_ids"] for short in shorts] == [adults[1:]] + [adults] * 999

    # This frees the adults, for the next check.
    call(ADMIN, "POST", "/trips/99/cancellation", status=204)


def check_a_trip_whose_adults_are_busy():
    assert timed(ADMIN, "GET", "/trips/100/readiness")["short_of_adults"] == []

    # This takes in the next trip's time too.
    longer = {**walk("", "Zoo"), "starts_at": "2031-01-01T00:50:00Z", "ends_at": "2031-01-01T00:51:00Z"}
    [short] = timed(ADMIN, "PUT", "/trips/100/slots/100000", longer)["readiness"]["short_of_adults"]
    assert short["double_booked_ids"] == list(range(4000, 4005)), short
    assert short["clashing_trip_ids"] == [101], short


def check_everything():
    call(ADMIN, "POST", "/pupils", {"name": "Ann"}, 201)
    sql(CROWDED_TRIPS)
    check_very_many_separate_clashes()
    check_a_trip_whose_adults_are_busy()


with_servers(check_everything)
