// Who is calling, and which rows they may reach. A statement can only take a table from one of
// these functions, so a handler can't forget whose the rows are.

import error
import json { Json }
import keys
import sql { Row }
import server/auth
import server/db { Page, Tx }
import server/http
import server/tables
import server/verbs
import ./cover { Clash, OtherDuty }
import ./ids { AccountId, PupilId, SlotId, TripId }
import ./privacy { Whose }

// ## Callers

// In order of rank, since the library knows a role by its number.
pub type Role = guardian | staff | leader | admin
pub Role is Json, Row

// The first migration adds this administrator, whose token is a setting.
pub const first_admin_id = AccountId(1)

// Whoever sent a request. Every token but the first administrator's is stored, as its hash.
pub type Bearer { id: AccountId, token_hash: [u8; 32]? }

type SignedIn = http.SignedIn<Bearer>

data TokenOwner is Row { id: AccountId, role: Role }

pub fn sign_in(request: http.SignInRequest, admin_token: keys.Key) -> auth.SignIn<Bearer> {
  proof = auth.verify_key("ADMIN_TOKEN", request.bearer(), admin_token) catch e {
    return auth.key_unavailable(e)
  }

  if proof is not none {
    first_admin = Bearer { id: first_admin_id, token_hash: none }
    return auth.by_proof_lookup_with_id(
      proof,
      _ => :found(first_admin, Int(Role.admin)),
      bearer => "{bearer.id}",
    )
  }

  auth.by_hash_with_id(request.bearer(), find_bearer, bearer => "{bearer.id}")
}

fn find_bearer(take hash: [u8; 32]) -> auth.LookupResult<Bearer> {
  owner = Accounts.whole().find_by_token<TokenOwner>("token_hash", hash) else return :unknown
  :found(Bearer { id: owner.id, token_hash: hash }, Int(owner.role))
}

// A caller signs in as their request begins to arrive, and their token can end before it runs. So
// each `admit` begins with this, which for a change is in the change's own transaction.
fn check_token(edit tx: Tx, caller: SignedIn) {
  hash = caller.id.token_hash else return
  owner = tx.one<AccountId>("select id from {Accounts.rows()} where token_hash = {hash}")
  if owner is none {
    fail error.new(401, "That token has ended.", code: "token_ended")
  }
}

// Someone whose role is at least `least`. It's private, since a `least` of 0 would admit guardians.
check HasRole<least> { caller: SignedIn }

pub HasRole<least> is verbs.Caller<Bearer> {
  checks = ["live_token"]
  role = least

  fn admit(take by: SignedIn, _given: (), edit tx: Tx) -> HasRole<least> {
    check_token(edit tx, by)
    HasRole { caller: by }
  }
}

pub type Admin = HasRole<3>

// A leader or an administrator.
pub type Leader = HasRole<2>

// Anyone who works at the school.
pub type Staff = HasRole<1>

expect Int(Role.admin) == 3 and Int(Role.leader) == 2 and Int(Role.staff) == 1

fn is_admin(caller: SignedIn) -> Bool { caller.role == Int(Role.admin) }

fn account_id(caller: SignedIn) -> AccountId { caller.id.id }

pub fn leader_id(leader: Leader) -> AccountId { account_id(leader.caller) }

// The trip in the path, whose leader or an administrator is calling. Other leaders get 404.
pub check OwnTrip { pub readonly id: TripId }

data TripPath { trip_id: TripId }

pub OwnTrip is verbs.Caller<Bearer> {
  checks = ["live_token", "leads_trip"]
  role = Int(Role.leader)

  fn admit(take by: SignedIn, given: TripPath, edit tx: Tx) -> OwnTrip {
    check_token(edit tx, by)
    find_trip(edit tx, by, given.trip_id)
  }
}

fn find_trip(edit tx: Tx, caller: SignedIn, id: TripId) -> OwnTrip {
  OwnTrip {
    id: error.found(tx.one<TripId>("select id from {trips_open_to(caller)} where id = {id}")),
  }
}

// No other role counts as a guardian, however high its rank.
pub check Guardian { pub readonly id: AccountId }

pub Guardian is verbs.Caller<Bearer> {
  checks = ["live_token", "guardian"]

  fn admit(take by: SignedIn, _given: (), edit tx: Tx) -> Guardian {
    check_token(edit tx, by)
    Guardian.of(by)
  }
}

fn Guardian.of(caller: SignedIn) -> Guardian {
  claim succeeds == (caller.role == Int(Role.guardian))
  claim if succeeds { result.id == caller.id.id }

  if caller.role != Int(Role.guardian) { fail error.forbidden() }
  Guardian { id: account_id(caller) }
}

// The pupil in the path, whose guardian is calling. Another family's child gets 404, just as one
// who doesn't exist does.
pub check OwnChild { pub readonly id: PupilId, pub readonly guardian_id: AccountId }

data ChildPath { pupil_id: PupilId }

pub OwnChild is verbs.Caller<Bearer> {
  checks = ["live_token", "guardian", "own_child"]

  fn admit(take by: SignedIn, given: ChildPath, edit tx: Tx) -> OwnChild {
    check_token(edit tx, by)
    guardian = Guardian.of(by)
    links = guardianships_of(edit tx, guardian, given.pupil_id)
    OwnChild.of(guardian, given.pupil_id, links)
  }
}

pub data Guardianship { pupil_id: PupilId, guardian_id: AccountId }
Guardianship is Row

fn guardianships_of(edit tx: Tx, guardian: Guardian, pupil_id: PupilId) -> List<Guardianship> {
  tx.all<Guardianship>("""
    select pupil_id, guardian_id from {Guardianships.rows()}
    where pupil_id = {pupil_id} and guardian_id = {guardian.id}
    """)
}

fn OwnChild.of(guardian: Guardian, id: PupilId, links: [Guardianship]) -> OwnChild {
  claim succeeds == any link in links { link.pupil_id == id and link.guardian_id == guardian.id }
  claim if succeeds { result.id == id and result.guardian_id == guardian.id }

  if not links.has(Guardianship { pupil_id: id, guardian_id: guardian.id }) {
    fail error.not_found()
  }

  OwnChild { id, guardian_id: guardian.id }
}

type Outcome = admitted(OwnChild) | refused(error.Error)

fn outcome_of(guardian: Guardian, id: PupilId, links: [Guardianship]) -> Outcome {
  :admitted(OwnChild.of(guardian, id, links) catch refusal { return :refused(refusal) })
}

// Whether a guardian is let in, and the words of a refusal, don't depend on anyone else's children.
pub fn hides_other_families(
  guardian: Guardian,
  id: PupilId,
  links: [Guardianship],
) -> ProofOnly<Bool> fails nothing {
  claim result

  own = links.filter(link => link.guardian_id == guardian.id)
  (with_others, alone) = (outcome_of(guardian, id, links), outcome_of(guardian, id, own))
  proof_only(identical(with_others, alone))
}

// The caller is a guardian, and the database has given a row that links them to this child.
pub spec fn is_admitted(child: OwnChild) -> Bool {
  (any Guardian.of(_) returned caller { caller.id == child.guardian_id })
    and (any guardianships_of(_, _, _) returned links {
      any link in links {
        link.pupil_id == child.id and link.guardian_id == child.guardian_id
      }
    })
}

// ## Tables

pub type Accounts {}

Accounts is tables.Shared {
  name = "account"
  fixed = ["role"]
}

pub type Pupils {}
Pupils is tables.Shared { name = "pupil" }

pub type Guardianships {}
Guardianships is tables.Shared { name = "guardianship" }

pub type Kinds {}
Kinds is tables.Shared { name = "activity_kind" }

pub type Trips {}

Trips is tables.Shared {
  name = "trip"
  fixed = ["title", "leader_id"]
}

pub type Subgroups {}

Subgroups is tables.Shared {
  name = "subgroup"
  fixed = ["trip_id"]
}

pub type Participants {}

Participants is tables.Shared {
  name = "participant"
  fixed = ["trip_id", "pupil_id"]
}

pub type Slots {}

Slots is tables.Shared {
  name = "slot"
  fixed = ["trip_id"]
}

// Which subgroups are in each slot.
pub type Attendances {}

Attendances is tables.Shared {
  name = "attendance"
  fixed = ["trip_id", "slot_id", "subgroup_id"]
}

pub type Answers {}
Answers is tables.Shared { name = "answer" }

pub type Duties {}
Duties is tables.Shared { name = "duty" }

// Rows that a caller may read and write.
pub type Editable<T> = sql.Writable<T, sql.Everyone>

fn open_accounts() -> Editable<Accounts> { Accounts.rows().where("not is_closed") }

fn staff_accounts() -> sql.Rows<Accounts> {
  open_accounts().where("role <> 'guardian'").read_only()
}

// A canceled trip takes up nobody's time.
fn live_duties() -> Editable<Duties> {
  Duties.rows().where("""
    exists (select 1 from {Trips.rows()} where trip.id = duty.trip_id and not trip.is_canceled)
    """)
}

// The duty's adult is closed, and its slot had ended by then.
fn ended_before_closing() -> sql.Where<Duties> {
  """
    exists (
      select 1 from {Accounts.rows()}, {Slots.rows()}
      where account.id = duty.adult_id and slot.id = duty.slot_id
        and slot.ends_at <= account.closed_at)
    """
}

fn trips_open_to(caller: SignedIn) -> sql.Rows<Trips> {
  if is_admin(caller) { return Trips.rows().read_only() }
  Trips.rows().read_only().where("leader_id = {account_id(caller)}")
}

// The answer's guardian is closed, it's to the pupil's current day, and that day's last slot had
// ended by then. A subgroup's slots never overlap, so the last to start is the last to end.
fn day_ended_before_closing() -> sql.Where<Answers> {
  """
    (select account.closed_at from {Accounts.rows()} where account.id = answer.guardian_id) >= (
      select attendance.slot_ends_at from {Attendances.rows()}
      where attendance.subgroup_id = (
        select participant.subgroup_id from {Participants.rows()}
        where participant.trip_id = answer.trip_id and participant.pupil_id = answer.pupil_id
          and participant.day_version = answer.day_version)
      order by attendance.slot_starts_at desc limit 1)
    """
}

// The answers that count: the latest of each guardian, as long as they still are one. A refusal
// outlasts its guardian's account, and a consent does only if its day had ended.
fn standing_answers() -> sql.Rows<Answers> {
  Answers.rows().read_only().where("""
    exists (
      select 1 from {Guardianships.rows()}
      where guardianship.pupil_id = answer.pupil_id
        and guardianship.guardian_id = answer.guardian_id)
    and (answer.decision = 'refuse'
      or exists (select 1 from {open_accounts()} where account.id = answer.guardian_id)
      or {day_ended_before_closing()})
    and not exists (
      select 1 from {Answers.rows()} later
      where later.trip_id = answer.trip_id and later.pupil_id = answer.pupil_id
        and later.guardian_id = answer.guardian_id and later.number > answer.number)
    """)
}

// ## What an administrator reaches

// These include the closed ones, which past slots and answers still name.
pub fn all_accounts(_: Admin) -> sql.Rows<Accounts> { Accounts.rows().read_only() }

// The first administrator can't be closed or given a second token.
pub fn accounts_to_edit(_: Admin) -> Editable<Accounts> {
  open_accounts().where("id <> {first_admin_id}")
}

pub fn pupils_to_edit(_: Admin) -> Editable<Pupils> { Pupils.rows() }
pub fn guardianships_to_edit(_: Admin) -> Editable<Guardianships> { Guardianships.rows() }
pub fn kinds_to_edit(_: Admin) -> Editable<Kinds> { Kinds.rows() }

pub fn trip_for_admin(edit tx: Tx, admin: Admin, id: TripId) -> OwnTrip {
  find_trip(edit tx, admin.caller, id)
}

// The trips that the pupil is on, and for which this guardian's refusal stands.
pub fn refused_trips(_: Admin, pupil_id: PupilId, guardian_id: AccountId) -> Editable<Trips> {
  Trips.rows().where("""
    trip.id in (
      select answer.trip_id
      from {standing_answers()} join {Participants.rows()} using (trip_id, pupil_id)
      where answer.pupil_id = {pupil_id} and answer.guardian_id = {guardian_id}
        and answer.decision = 'refuse' and participant.subgroup_id is not null)
    """)
}

// The trips that aren't canceled, and their duties, apart from those that a closed account keeps.
// package.stet lets only revisions.stet call this.
pub fn live_staffing(_: Admin) -> (Editable<Trips>, Editable<Duties>) {
  (Trips.rows().where("not is_canceled"), live_duties().where("not ({ended_before_closing()})"))
}

// ## What a leader reaches

// Administrators see every open account, and leaders those of the school's staff.
pub fn accounts(leader: Leader) -> sql.Rows<Accounts> {
  if is_admin(leader.caller) { return open_accounts().read_only() }
  staff_accounts()
}

// A closed account's are left out.
pub fn guardianships(_: Leader) -> sql.Rows<Guardianships> {
  Guardianships.rows()
    .read_only()
    .where("guardian_id in (select account.id from {open_accounts()})")
}

pub fn pupils(_: Leader) -> sql.Rows<Pupils> { Pupils.rows().read_only() }
pub fn kinds(_: Leader) -> sql.Rows<Kinds> { Kinds.rows().read_only() }
pub fn trips(leader: Leader) -> sql.Rows<Trips> { trips_open_to(leader.caller) }

pub fn trips_to_add(leader: Leader) -> Editable<Trips> {
  Trips.rows().restrict_to("leader_id = {leader_id(leader)}")
}

// ## What a trip's leader reaches

pub fn OwnTrip.row(self) -> Editable<Trips> { Trips.rows().where("id = {@id}") }
pub fn OwnTrip.subgroups(self) -> sql.Rows<Subgroups> { @plan_tables().subgroups.read_only() }

pub fn OwnTrip.participants(self) -> sql.Rows<Participants> {
  @plan_tables().participants.read_only()
}

pub fn OwnTrip.slots(self) -> sql.Rows<Slots> { @plan_tables().slots.read_only() }
pub fn OwnTrip.attendances(self) -> sql.Rows<Attendances> { @plan_tables().attendances.read_only() }

// A closed account is only in the slots that had ended when it closed. It can have other rows, on a
// canceled trip or from an early build.
pub fn OwnTrip.duties(self) -> sql.Rows<Duties> {
  @plan_tables().duties.read_only().where("""
    (exists (select 1 from {staff_accounts()} where account.id = duty.adult_id)
      or {ended_before_closing()})
    """)
}

pub fn OwnTrip.answers(self) -> sql.Rows<Answers> {
  Answers.rows().read_only().where("trip_id = {@id}")
}

pub fn OwnTrip.standing_answers(self) -> sql.Rows<Answers> {
  standing_answers().where("trip_id = {@id}")
}

// The times of this trip's duties during which the adult is due on another trip too. It doesn't say
// which, or what they do there. Each duty is compared with every row, so one that clashes is given
// whole, and not once for each clash. Any other of the adult's that it overlaps is double-booked
// anyway.
pub fn OwnTrip.other_duties(self) -> sql.Rows<OtherDuty> {
  """
    with here as (
      select adult_id, array_agg(tstzrange(starts_at, ends_at)) as shifts
      from {@duties()} join {@slots()} on slot.id = duty.slot_id
      group by adult_id),
    elsewhere as materialized (
      select adult_id, range_agg(tstzrange(starts_at, ends_at)) as times
      from {live_duties()} join {Slots.rows()} on slot.id = duty.slot_id
      where duty.trip_id <> {@id}
        and duty.adult_id in (select adult_id from here)
        and slot.ends_at > (select min(own.starts_at) from {@slots()} own)
        and slot.starts_at < (select max(own.ends_at) from {@slots()} own)
      group by adult_id),
    paired as materialized (select adult_id, shifts, times from here join elsewhere using (adult_id)),
    clashing as (
      select adult_id, range_agg(shift) as spans from paired, unnest(shifts) shift
      where shift && times group by adult_id)
    select adult_id, lower(span) as starts_at, upper(span) as ends_at from clashing, unnest(spans) span
    """
}

// Which other trips these slots clash with. It gives nothing of them but their ids. An adult's
// times on each trip are merged first, so a duty is compared once with a trip, and not with all its
// slots.
pub fn OwnTrip.clashes(self, slot_ids: [SlotId]) -> sql.Rows<Clash> {
  """
    with here as materialized (
      select slot_id, adult_id, starts_at, ends_at
      from {@duties()} join {@slots()} on slot.id = duty.slot_id
      where slot.id = any({slot_ids})),
    elsewhere as materialized (
      select adult_id, duty.trip_id, min(starts_at) as first_start, max(ends_at) as last_end,
        range_agg(tstzrange(starts_at, ends_at)) as times
      from {live_duties()} join {Slots.rows()} on slot.id = duty.slot_id
      where duty.trip_id <> {@id}
        and duty.adult_id in (select adult_id from here)
        and slot.ends_at > (select min(here.starts_at) from here)
        and slot.starts_at < (select max(here.ends_at) from here)
      group by adult_id, duty.trip_id)
    select slot_id, array_agg(distinct trip_id order by trip_id) as trip_ids
    from here join elsewhere using (adult_id)
    where first_start < ends_at and starts_at < last_end and times && tstzrange(starts_at, ends_at)
    group by slot_id
    """
}

// A leader may take any of the school's pupils and staff, and plan any kind of activity.
pub fn OwnTrip.school_pupils(self) -> sql.Rows<Pupils> { Pupils.rows().read_only() }
pub fn OwnTrip.school_staff(self) -> sql.Rows<Accounts> { staff_accounts() }
pub fn OwnTrip.school_kinds(self) -> sql.Rows<Kinds> { Kinds.rows().read_only() }

pub data PlanTables {
  subgroups: Editable<Subgroups>,
  participants: Editable<Participants>,
  slots: Editable<Slots>,
  attendances: Editable<Attendances>,
  duties: Editable<Duties>,
}

// package.stet lets only revisions.stet call this.
pub fn OwnTrip.plan_tables(self) -> PlanTables {
  PlanTables {
    subgroups: Subgroups.rows().restrict_to("trip_id = {@id}"),
    participants: Participants.rows().restrict_to("trip_id = {@id}"),
    slots: Slots.rows().restrict_to("trip_id = {@id}"),
    attendances: Attendances.rows().restrict_to("trip_id = {@id}"),
    duties: Duties.rows().restrict_to("trip_id = {@id}"),
  }
}

// ## What a member of staff reaches

pub fn slots_on_duty(staff: Staff) -> sql.Rows<Slots> {
  Slots.rows().read_only().where("""
    slot.id in (
      select duty.slot_id from {live_duties()} where duty.adult_id = {account_id(staff.caller)})
    """)
}

// ## What a guardian reaches

pub data Child { id: PupilId, name: Text }
pub Child is Json, Row

pub fn Guardian.children(self, wanted: db.PageRequest) -> Page<Child> {
  claim if succeeds {
    any privacy.unlock<AccountId, Child>(owner, _) returned own {
      owner == @id and result.items == own
    }
  }

  rows: sql.Rows<Whose<AccountId, Child>> = """
    select guardian_id as whose, id, name
    from {Pupils.rows()} join {Guardianships.rows()} on guardianship.pupil_id = pupil.id
    where guardian_id = {@id}
    """
  privacy.unlock_page(@id, db.page<Whose<AccountId, Child>>(rows, "id", wanted))
}

// A row that has a pupil's id in the column `whose`.
pub type OfPupil<T> = Whose<PupilId, T>

// Runs the query, and fails if it finds a row of any other pupil's.
pub fn OwnChild.read<T: Row + Copy + Owned>(
  self,
  edit tx: Tx,
  query: sql.Statement<OfPupil<T>>,
) -> List<T> {
  claim if succeeds {
    any privacy.unlock<PupilId, T>(owner, _) returned own {
      owner == @id and identical(result, own)
    }
  }

  privacy.unlock(@id, tx.all<OfPupil<T>>(query))
}

pub fn OwnChild.read_page<T: Row + Copy + Owned>(
  self,
  edit tx: Tx,
  rows: sql.Rows<OfPupil<T>>,
  order: sql.Order<OfPupil<T>>,
  wanted: db.PageRequest,
) -> Page<T> {
  claim if succeeds {
    any privacy.unlock<PupilId, T>(owner, _) returned own {
      owner == @id and identical(result.items, own)
    }
  }

  privacy.unlock_page(@id, tx.page<OfPupil<T>>(rows, order, wanted))
}

// The child's place on each trip that they're still on.
pub fn OwnChild.places(self) -> sql.Rows<Participants> {
  Participants.rows().read_only().where("pupil_id = {@id} and subgroup_id is not null")
}

pub fn OwnChild.trips(self) -> sql.Rows<Trips> {
  Trips.rows().read_only().where("trip.id in (select participant.trip_id from {@places()})")
}

// Just those of the child's own subgroup, so they don't say who shares a slot.
pub fn OwnChild.attendances(self, trip_id: TripId) -> sql.Rows<Attendances> {
  Attendances.rows().read_only().where("""
    attendance.subgroup_id = (
      select participant.subgroup_id from {@places()} where participant.trip_id = {trip_id})
    """)
}

// The slots of the child's own subgroup.
pub fn OwnChild.slots(self, trip_id: TripId) -> sql.Rows<Slots> {
  Slots.rows()
    .read_only()
    .where("slot.id in (select attendance.slot_id from {@attendances(trip_id)})")
}

// The caller's own answers for the child.
pub fn OwnChild.answers(self, trip_id: TripId) -> Editable<Answers> {
  Answers.rows()
    .restrict_to("trip_id = {trip_id} and pupil_id = {@id} and guardian_id = {@guardian_id}")
}

// These include the answers of the child's other guardians.
pub fn OwnChild.standing_answers(self, trip_id: TripId) -> sql.Rows<Answers> {
  standing_answers().where("trip_id = {trip_id} and pupil_id = {@id}")
}
