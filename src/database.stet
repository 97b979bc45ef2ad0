// The tables. Every statement in the program is checked against them.
import server/db
import server/db_rules
import server/idempotency_sql

pub type Migrations {}

// At startup the server runs any of these that it hasn't run before. To change a table, add a step
// at the end, and never edit one that has run.
pub Migrations is db.Schema {
  steps = [
    // Another app has another id, so neither starts on the other's database.
    db.app_id("1cff0cc3f7198337"),
    idempotency_sql.create_table,
    db.step(
      "create_account",
      """
        create table account (
          id bigserial primary key,
          name text not null,
          role text not null check (role in ('guardian', 'staff', 'leader', 'admin')),
          token_hash bytea unique);
        insert into account (name, role) values ('Administrator', 'admin')
        """,
    ),
    db.step(
      "close_accounts",
      """
        alter table account
          add is_closed boolean not null default false,
          add constraint closed_has_no_token check (not is_closed or token_hash is null)
        """,
    ),
    db.step(
      "create_pupil",
      """
        create table pupil (id bigserial primary key, name text not null);
        create table guardianship (
          pupil_id bigint not null references pupil,
          guardian_id bigint not null references account,
          primary key (pupil_id, guardian_id));
        create index guardianship_by_guardian on guardianship (guardian_id, pupil_id)
        """,
    ),
    db.step(
      "create_activity_kind",
      """
        create table activity_kind (
          kind text primary key,
          pupils_per_adult bigint not null check (pupils_per_adult >= 1))
        """,
    ),
    db.step(
      "create_trip",
      """
        create table trip (
          id bigserial primary key,
          title text not null,
          leader_id bigint not null references account);
        create index trip_by_leader on trip (leader_id, id)
        """,
    ),
    db.step(
      "create_subgroup",
      """
        alter table trip add revision bigint not null default 0;
        create table subgroup (
          id bigserial primary key,
          trip_id bigint not null references trip,
          name text not null,
          unique (trip_id, id));
        create table participant (
          trip_id bigint not null references trip,
          pupil_id bigint not null references pupil,
          subgroup_id bigint, -- null once the pupil has been taken off the trip
          primary key (trip_id, pupil_id),
          foreign key (trip_id, subgroup_id) references subgroup (trip_id, id));
        create index participant_by_pupil on participant (pupil_id, trip_id)
        """,
    ),
    db.step(
      "create_slot",
      """
        create table slot (
          id bigserial primary key,
          trip_id bigint not null,
          subgroup_id bigint not null,
          starts_at timestamptz not null,
          ends_at timestamptz not null check (starts_at < ends_at),
          kind text not null references activity_kind,
          title text not null,
          place text not null,
          unique (trip_id, id),
          foreign key (trip_id, subgroup_id) references subgroup (trip_id, id) on delete cascade,
          -- The id is made a range, so that this needs no extension.
          constraint subgroup_is_in_one_place exclude using gist (
            int8range(subgroup_id, subgroup_id, '[]') with &&,
            tstzrange(starts_at, ends_at) with &&))
        """,
    ),
    db.step(
      "add_day_version",
      """
        alter table participant add day_version bigint not null default 0
        """,
    ),
    db_rules.on_update(
      "day_version_never_falls",
      "participant",
      "new.day_version >= old.day_version",
    ),
    db.step(
      "create_answer",
      """
        create table answer (
          trip_id bigint not null,
          pupil_id bigint not null,
          guardian_id bigint not null references account,
          number bigint not null, -- counts this guardian's answers for this pupil and trip
          decision text not null check (decision in ('consent', 'refuse')),
          day_version bigint not null,
          day jsonb not null, -- the pupil's activities at that version
          answered_at timestamptz not null default now(),
          primary key (trip_id, pupil_id, guardian_id, number),
          foreign key (trip_id, pupil_id) references participant)
        """,
    ),
    db_rules.on_update("answer_is_never_altered", "answer", "false"),
    db_rules.on_delete("answer_is_never_deleted", "answer", "false"),
    db.step(
      "create_duty",
      """
        create table duty (
          trip_id bigint not null,
          slot_id bigint not null,
          adult_id bigint not null references account,
          primary key (trip_id, slot_id, adult_id),
          foreign key (trip_id, slot_id) references slot (trip_id, id) on delete cascade);
        create index duty_by_adult on duty (adult_id, slot_id)
        """,
    ),
    db.step(
      "add_approval",
      """
        alter table trip add approved_revision bigint
        """,
    ),
    db.step(
      "add_cancellation",
      """
        alter table trip add is_canceled boolean not null default false
        """,
    ),
    db_rules.on_insert(
      "answer_is_by_a_guardian",
      "answer",
      """
        exists (
          select 1 from guardianship where pupil_id = new.pupil_id and guardian_id = new.guardian_id)
        """,
    ),
    db_rules.on_insert(
      "answer_names_the_current_day",
      "answer",
      """
        exists (
          select 1 from participant
          where trip_id = new.trip_id and pupil_id = new.pupil_id
            and subgroup_id is not null and day_version = new.day_version)
        """,
    ),
    // This writes each time as a Moment's JSON does, where 1 BC is the year 0.
    db_rules.on_insert(
      "answer_holds_its_day",
      "answer",
      """
        new.day = (
          select coalesce(jsonb_agg(
            jsonb_build_object('kind', slot.kind, 'title', slot.title, 'place', slot.place) || (
              select jsonb_object_agg(
                dated.field,
                to_char(dated.year, case when dated.year between 0 and 9999 then 'FM0000' else 'SG000000' end)
                  || replace(to_char(dated.utc, '-MM-DD"T"HH24:MI:SS.US"Z"'), '000Z', 'Z'))
              from (
                select times.field, times.utc,
                  extract(year from times.utc) + (times.utc < '0001-01-01')::int as year
                from (values
                  ('starts_at', slot.starts_at at time zone 'UTC'),
                  ('ends_at', slot.ends_at at time zone 'UTC')) times (field, utc)) dated)
            order by slot.starts_at), '[]')
          from participant
            join slot on slot.trip_id = participant.trip_id and slot.subgroup_id = participant.subgroup_id
          where participant.trip_id = new.trip_id and participant.pupil_id = new.pupil_id)
        """,
    ),
    // A digest of the day that `day_version` stands for, which lets the next two rules tie that to
    // the slots. An older build doesn't write it, so they would refuse its changes.
    db.step(
      "add_day_digest",
      """
        alter table participant
          add day_digest bytea,
          add constraint leaver_has_no_day check (subgroup_id is not null or day_digest is null);
        create index slot_by_subgroup on slot (subgroup_id, starts_at);
        create function digest_of_day(subgroup_id bigint) returns bytea stable return (
          select sha256(convert_to(coalesce(string_agg(
            concat_ws(' ', extract(epoch from starts_at), extract(epoch from ends_at), kind,
              octet_length(title), title, octet_length(place), place),
            ',' order by starts_at), ''), 'UTF8'))
          from slot where slot.subgroup_id = digest_of_day.subgroup_id);
        with days as materialized (select id, digest_of_day(id) as digest from subgroup)
        update participant set day_digest = days.digest from days where days.id = subgroup_id
        """,
    ).block_rollback(),
    // A rule can't call `digest_of_day`, so this repeats it. It compares arrays, since `= all`
    // would work the digest out again for each pupil.
    db_rules.always(
      "day_digest_matches_the_slots",
      "subgroup",
      """
        array(
          select distinct day_digest from participant
          where trip_id = subgroup.trip_id and subgroup_id = subgroup.id)
        <@ array(
          select sha256(convert_to(coalesce(string_agg(
            concat_ws(' ', extract(epoch from starts_at), extract(epoch from ends_at), kind,
              octet_length(title), title, octet_length(place), place),
            ',' order by starts_at), ''), 'UTF8'))
          from slot where subgroup_id = subgroup.id)
        """,
    ),
    db_rules.on_update(
      "day_version_counts_new_days",
      "participant",
      """
        new.day_version - old.day_version
          = (new.day_digest is not null and new.day_digest is distinct from old.day_digest)::int
        """,
    ),
    // The same for `revision`, and the plan that it stands for. An empty plan's is null.
    db.step(
      "add_plan_digest",
      """
        alter table trip add plan_digest bytea;
        create function digest_of_plan(id_of_trip bigint) returns bytea stable
        return sha256(convert_to(nullif(concat_ws(';',
          (select string_agg(concat_ws(' ', id, octet_length(name), name), ',' order by id)
            from subgroup where trip_id = id_of_trip),
          (select 'pupils ' || string_agg(concat_ws(' ', pupil_id, subgroup_id), ',' order by pupil_id)
            from participant where trip_id = id_of_trip and subgroup_id is not null),
          (select 'slots ' || string_agg(
              concat_ws(' ', id, subgroup_id, extract(epoch from starts_at), extract(epoch from ends_at),
                kind, octet_length(title), title, octet_length(place), place),
              ',' order by id)
            from slot where trip_id = id_of_trip),
          (select 'duties ' || string_agg(concat_ws(' ', slot_id, adult_id), ',' order by slot_id, adult_id)
            from duty where trip_id = id_of_trip)), ''), 'UTF8'));
        update trip set plan_digest = digest_of_plan(id)
        """,
    ).block_rollback(),
    db_rules.always(
      "plan_digest_matches_the_plan",
      "trip",
      """
        plan_digest is not distinct from sha256(convert_to(nullif(concat_ws(';',
          (select string_agg(concat_ws(' ', id, octet_length(name), name), ',' order by id)
            from subgroup where trip_id = trip.id),
          (select 'pupils ' || string_agg(concat_ws(' ', pupil_id, subgroup_id), ',' order by pupil_id)
            from participant where trip_id = trip.id and subgroup_id is not null),
          (select 'slots ' || string_agg(
              concat_ws(' ', id, subgroup_id, extract(epoch from starts_at), extract(epoch from ends_at),
                kind, octet_length(title), title, octet_length(place), place),
              ',' order by id)
            from slot where trip_id = trip.id),
          (select 'duties ' || string_agg(concat_ws(' ', slot_id, adult_id), ',' order by slot_id, adult_id)
            from duty where trip_id = trip.id)), ''), 'UTF8'))
        """,
    ),
    db_rules.on_update(
      "revision_counts_new_plans",
      "trip",
      "new.revision - old.revision = (new.plan_digest is distinct from old.plan_digest)::int",
    ),
    db_rules.on_update(
      "approval_is_of_the_current_plan",
      "trip",
      "(new.approved_revision is not distinct from old.approved_revision or new.approved_revision = new.revision)",
    ),
    db_rules.on_update(
      "canceling_is_final",
      "trip",
      "(not old.is_canceled or (new.is_canceled and new.revision = old.revision))",
    ),
    db_rules.on_delete(
      "dropping_a_refusal_ends_approval",
      "guardianship",
      """
        not exists (
          select 1 from participant join trip on trip.id = participant.trip_id
          where participant.pupil_id = old.pupil_id and participant.subgroup_id is not null
            and trip.approved_revision is not null
            and 'refuse' = (
              select decision from answer
              where trip_id = trip.id and pupil_id = old.pupil_id and guardian_id = old.guardian_id
              order by number desc limit 1))
        """,
    ),
    db_rules.on_update(
      "new_approval_is_of_the_current_plan",
      "trip",
      """
        (new.approved_revision is null
          or new.approved_revision is not distinct from old.approved_revision
          or new.approved_revision = new.revision)
        """,
    ),
    db_rules.drop("approval_is_of_the_current_plan"),
    // From here on a closed account keeps its guardianships, so an older build would count its
    // consent.
    db_rules.on_insert(
      "answer_is_by_an_open_account",
      "answer",
      "exists (select 1 from account where id = new.guardian_id and not is_closed)",
    ).block_rollback(),
    // It stays null for an account that was closed before this step, which keeps no slots. An older
    // build would erase the past duties of each account that it closed.
    db.step(
      "add_closed_at",
      """
        alter table account
          add closed_at timestamptz,
          add constraint open_has_no_closed_at check (is_closed or closed_at is null)
        """,
    ).block_rollback(),
    // These three read `slot.subgroup_id`, so each is replaced once that has moved.
    db_rules.drop("answer_holds_its_day").block_rollback(),
    db_rules.drop("day_digest_matches_the_slots"),
    db_rules.drop("plan_digest_matches_the_plan"),
    // An attendance puts a subgroup in a slot. Both digests come out as before for slots that have
    // one subgroup, so no saved revision or version changes.
    db.step(
      "create_attendance",
      """
        alter table slot
          add foreign key (trip_id) references trip,
          add unique (id, trip_id, starts_at, ends_at);
        create table attendance (
          trip_id bigint not null,
          slot_id bigint not null,
          subgroup_id bigint not null,
          -- An exclusion reads just one table, so the foreign key keeps a copy of the times here.
          slot_starts_at timestamptz not null,
          slot_ends_at timestamptz not null,
          primary key (slot_id, subgroup_id),
          foreign key (slot_id, trip_id, slot_starts_at, slot_ends_at)
            references slot (id, trip_id, starts_at, ends_at) on update cascade on delete cascade,
          foreign key (trip_id, subgroup_id) references subgroup (trip_id, id) on delete cascade);
        insert into attendance select trip_id, id, subgroup_id, starts_at, ends_at from slot;
        create index attendance_by_subgroup on attendance (subgroup_id, slot_starts_at);
        create or replace function digest_of_day(subgroup_id bigint) returns bytea stable return (
          select sha256(convert_to(coalesce(string_agg(
            concat_ws(' ', extract(epoch from starts_at), extract(epoch from ends_at), kind,
              octet_length(title), title, octet_length(place), place),
            ',' order by starts_at), ''), 'UTF8'))
          from attendance join slot on slot.id = attendance.slot_id
          where attendance.subgroup_id = digest_of_day.subgroup_id);
        create or replace function digest_of_plan(id_of_trip bigint) returns bytea stable
        return sha256(convert_to(nullif(concat_ws(';',
          (select string_agg(concat_ws(' ', id, octet_length(name), name), ',' order by id)
            from subgroup where trip_id = id_of_trip),
          (select 'pupils ' || string_agg(concat_ws(' ', pupil_id, subgroup_id), ',' order by pupil_id)
            from participant where trip_id = id_of_trip and subgroup_id is not null),
          (select 'slots ' || string_agg(
              concat_ws(' ', id,
                (select string_agg(subgroup_id::text, '+' order by subgroup_id)
                  from attendance where slot_id = slot.id),
                extract(epoch from starts_at), extract(epoch from ends_at),
                kind, octet_length(title), title, octet_length(place), place),
              ',' order by id)
            from slot where trip_id = id_of_trip),
          (select 'duties ' || string_agg(concat_ws(' ', slot_id, adult_id), ',' order by slot_id, adult_id)
            from duty where trip_id = id_of_trip)), ''), 'UTF8'));
        alter table slot drop constraint subgroup_is_in_one_place, drop subgroup_id;
        alter table attendance add constraint subgroup_is_in_one_place exclude using gist (
          int8range(subgroup_id, subgroup_id, '[]') with &&,
          tstzrange(slot_starts_at, slot_ends_at) with &&);
        analyze attendance
        """,
    ).block_rollback(),
    db_rules.always(
      "slot_has_a_subgroup",
      "slot",
      "exists (select 1 from attendance where slot_id = slot.id)",
    ),
    // This writes each time as a Moment's JSON does, where 1 BC is the year 0.
    db_rules.on_insert(
      "answer_holds_the_attended_day",
      "answer",
      """
        new.day = (
          select coalesce(jsonb_agg(
            jsonb_build_object('kind', slot.kind, 'title', slot.title, 'place', slot.place) || (
              select jsonb_object_agg(
                dated.field,
                to_char(dated.year, case when dated.year between 0 and 9999 then 'FM0000' else 'SG000000' end)
                  || replace(to_char(dated.utc, '-MM-DD"T"HH24:MI:SS.US"Z"'), '000Z', 'Z'))
              from (
                select times.field, times.utc,
                  extract(year from times.utc) + (times.utc < '0001-01-01')::int as year
                from (values
                  ('starts_at', slot.starts_at at time zone 'UTC'),
                  ('ends_at', slot.ends_at at time zone 'UTC')) times (field, utc)) dated)
            order by slot.starts_at), '[]')
          from participant
            join attendance on attendance.subgroup_id = participant.subgroup_id
            join slot on slot.id = attendance.slot_id
          where participant.trip_id = new.trip_id and participant.pupil_id = new.pupil_id)
        """,
    ),
    db_rules.always(
      "day_digest_matches_the_attended_slots",
      "subgroup",
      """
        array(
          select distinct day_digest from participant
          where trip_id = subgroup.trip_id and subgroup_id = subgroup.id)
        <@ array(
          select sha256(convert_to(coalesce(string_agg(
            concat_ws(' ', extract(epoch from slot.starts_at), extract(epoch from slot.ends_at),
              slot.kind, octet_length(slot.title), slot.title, octet_length(slot.place), slot.place),
            ',' order by slot.starts_at), ''), 'UTF8'))
          from attendance join slot on slot.id = attendance.slot_id
          where attendance.subgroup_id = subgroup.id)
        """,
    ),
    db_rules.always(
      "plan_digest_matches_the_whole_plan",
      "trip",
      """
        plan_digest is not distinct from sha256(convert_to(nullif(concat_ws(';',
          (select string_agg(concat_ws(' ', id, octet_length(name), name), ',' order by id)
            from subgroup where trip_id = trip.id),
          (select 'pupils ' || string_agg(concat_ws(' ', pupil_id, subgroup_id), ',' order by pupil_id)
            from participant where trip_id = trip.id and subgroup_id is not null),
          (select 'slots ' || string_agg(
              concat_ws(' ', id,
                (select string_agg(subgroup_id::text, '+' order by subgroup_id)
                  from attendance where trip_id = trip.id and slot_id = slot.id),
                extract(epoch from starts_at), extract(epoch from ends_at),
                kind, octet_length(title), title, octet_length(place), place),
              ',' order by id)
            from slot where trip_id = trip.id),
          (select 'duties ' || string_agg(concat_ws(' ', slot_id, adult_id), ',' order by slot_id, adult_id)
            from duty where trip_id = trip.id)), ''), 'UTF8'))
        """,
    ),
  ]
}
