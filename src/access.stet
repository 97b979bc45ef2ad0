// Which rows each kind of caller may reach. A statement can only take a table from one of this
// module's functions, so a handler can't forget whose the rows are.
//
// Its parts say who is calling, define the tables, and have the longer conditions and queries. They
// share its private names, which no other module can use.
part access/signing_in, access/callers, access/tables
part access/answers, access/closed_accounts, access/clashes

import error
import json { Json }
import keys
import sql { Row }
import server/auth
import server/db { Page, Tx }
import server/http
import server/tables
import server/verbs
import ./cover { ClashingTime, ClashingTrips }
import ./ids { AccountId, PupilId, SlotId, TripId }
import ./privacy { Whose }

// ## What the sections below start from

fn open_accounts() -> Editable<Accounts> { Accounts.rows().where("not is_closed") }

fn staff_accounts() -> sql.Rows<Accounts> {
  open_accounts().where("role <> 'guardian'").read_only()
}

// A canceled trip takes up nobody's time.
fn live_duties() -> Editable<Duties> {
  Duties.rows().where("""
    exists (select 1 from {Trips.rows()} where trip.id = duty.trip_id and not trip.is_canceled)
    """)
}

fn trips_open_to(caller: SignedIn) -> sql.Rows<Trips> {
  if is_admin(caller) { return Trips.rows().read_only() }
  Trips.rows().read_only().where("leader_id = {account_id(caller)}")
}

// ## What an administrator reaches

// These include the closed ones, which past slots and answers still name.
pub fn all_accounts(_: Admin) -> sql.Rows<Accounts> { Accounts.rows().read_only() }

// The first administrator can't be closed or given a second token.
pub fn accounts_to_edit(_: Admin) -> Editable<Accounts> {
  open_accounts().where("id <> {first_admin_id}")
}

pub fn pupils_to_edit(_: Admin) -> Editable<Pupils> { Pupils.rows() }
pub fn guardianships_to_edit(_: Admin) -> Editable<Guardianships> { Guardianships.rows() }
pub fn kinds_to_edit(_: Admin) -> Editable<Kinds> { Kinds.rows() }

pub fn trip_for_admin(edit tx: Tx, admin: Admin, id: TripId) -> OwnTrip {
  find_trip(edit tx, admin.caller, id)
}

// The trips that the pupil is on, and for which this guardian's refusal stands.
pub fn refused_trips(_: Admin, pupil_id: PupilId, guardian_id: AccountId) -> Editable<Trips> {
  Trips.rows().where("""
    trip.id in (
      select answer.trip_id
      from {standing_answers()} join {Participants.rows()} using (trip_id, pupil_id)
      where answer.pupil_id = {pupil_id} and answer.guardian_id = {guardian_id}
        and answer.decision = 'refuse' and participant.subgroup_id is not null)
    """)
}

// ## What a leader reaches

// Administrators see every open account, and leaders those of the school's staff.
pub fn accounts(leader: Leader) -> sql.Rows<Accounts> {
  if is_admin(leader.caller) { return open_accounts().read_only() }
  staff_accounts()
}

// A closed account's are left out.
pub fn guardianships(_: Leader) -> sql.Rows<Guardianships> {
  Guardianships.rows()
    .read_only()
    .where("guardian_id in (select account.id from {open_accounts()})")
}

pub fn pupils(_: Leader) -> sql.Rows<Pupils> { Pupils.rows().read_only() }
pub fn kinds(_: Leader) -> sql.Rows<Kinds> { Kinds.rows().read_only() }
pub fn trips(leader: Leader) -> sql.Rows<Trips> { trips_open_to(leader.caller) }

pub fn trips_to_add(leader: Leader) -> Editable<Trips> {
  Trips.rows().restrict_to("leader_id = {leader_id(leader)}")
}

// ## What a trip's leader reaches

pub fn OwnTrip.row(self) -> Editable<Trips> { Trips.rows().where("id = {@id}") }
pub fn OwnTrip.subgroups(self) -> sql.Rows<Subgroups> { @plan_tables().subgroups.read_only() }

pub fn OwnTrip.participants(self) -> sql.Rows<Participants> {
  @plan_tables().participants.read_only()
}

pub fn OwnTrip.slots(self) -> sql.Rows<Slots> { @plan_tables().slots.read_only() }
pub fn OwnTrip.attendances(self) -> sql.Rows<Attendances> { @plan_tables().attendances.read_only() }

pub fn OwnTrip.duties(self) -> sql.Rows<Duties> { @plan_tables().kept_duties().read_only() }

pub fn OwnTrip.answers(self) -> sql.Rows<Answers> {
  Answers.rows().read_only().where("trip_id = {@id}")
}

pub fn OwnTrip.standing_answers(self) -> sql.Rows<Answers> {
  standing_answers().where("trip_id = {@id}")
}

// A leader may take any of the school's pupils and staff, and plan any kind of activity.
pub fn OwnTrip.school_pupils(self) -> sql.Rows<Pupils> { Pupils.rows().read_only() }
pub fn OwnTrip.school_staff(self) -> sql.Rows<Accounts> { staff_accounts() }
pub fn OwnTrip.school_kinds(self) -> sql.Rows<Kinds> { Kinds.rows().read_only() }

pub data PlanTables {
  subgroups: Editable<Subgroups>,
  participants: Editable<Participants>,
  slots: Editable<Slots>,
  attendances: Editable<Attendances>,
  duties: Editable<Duties>,
}

// package.stet lets only revisions.stet call this.
pub fn OwnTrip.plan_tables(self) -> PlanTables {
  PlanTables {
    subgroups: Subgroups.rows().restrict_to("trip_id = {@id}"),
    participants: Participants.rows().restrict_to("trip_id = {@id}"),
    slots: Slots.rows().restrict_to("trip_id = {@id}"),
    attendances: Attendances.rows().restrict_to("trip_id = {@id}"),
    duties: Duties.rows().restrict_to("trip_id = {@id}"),
  }
}

// The duties that are in the plan, which leaves out any that a closed account doesn't keep.
pub fn PlanTables.kept_duties(self) -> Editable<Duties> { @duties.where(duty_is_kept()) }

// ## What a member of staff reaches

pub fn slots_on_duty(staff: Staff) -> sql.Rows<Slots> {
  Slots.rows().read_only().where("""
    slot.id in (
      select duty.slot_id from {live_duties()} where duty.adult_id = {account_id(staff.caller)})
    """)
}

// ## What a guardian reaches

pub data Child { id: PupilId, name: Text }
pub Child is Json, Row

pub fn Guardian.children(self, wanted: db.PageRequest) -> Page<Child> {
  claim if succeeds {
    any privacy.unlock<AccountId, Child>(owner, _) returned own {
      owner == @id and result.items == own
    }
  }

  rows: sql.Rows<Whose<AccountId, Child>> = """
    select guardian_id as whose, id, name
    from {Pupils.rows()} join {Guardianships.rows()} on guardianship.pupil_id = pupil.id
    where guardian_id = {@id}
    """
  privacy.unlock_page(@id, db.page<Whose<AccountId, Child>>(rows, "id", wanted))
}

// A row that has a pupil's id in the column `whose`.
pub type OfPupil<T> = Whose<PupilId, T>

// Runs the query, and fails if it finds a row of any other pupil's.
pub fn OwnChild.read<T: Row + Copy + Owned>(
  self,
  edit tx: Tx,
  query: sql.Statement<OfPupil<T>>,
) -> List<T> {
  claim if succeeds {
    any privacy.unlock<PupilId, T>(owner, _) returned own {
      owner == @id and identical(result, own)
    }
  }

  privacy.unlock(@id, tx.all<OfPupil<T>>(query))
}

pub fn OwnChild.read_page<T: Row + Copy + Owned>(
  self,
  edit tx: Tx,
  rows: sql.Rows<OfPupil<T>>,
  order: sql.Order<OfPupil<T>>,
  wanted: db.PageRequest,
) -> Page<T> {
  claim if succeeds {
    any privacy.unlock<PupilId, T>(owner, _) returned own {
      owner == @id and identical(result.items, own)
    }
  }

  privacy.unlock_page(@id, tx.page<OfPupil<T>>(rows, order, wanted))
}

// The child's place on each trip that they're still on.
pub fn OwnChild.places(self) -> sql.Rows<Participants> {
  Participants.rows().read_only().where("pupil_id = {@id} and subgroup_id is not null")
}

pub fn OwnChild.trips(self) -> sql.Rows<Trips> {
  Trips.rows().read_only().where("trip.id in (select participant.trip_id from {@places()})")
}

// Just those of the child's own subgroup, so they don't say who shares a slot.
pub fn OwnChild.attendances(self, trip_id: TripId) -> sql.Rows<Attendances> {
  Attendances.rows().read_only().where("""
    attendance.subgroup_id = (
      select participant.subgroup_id from {@places()} where participant.trip_id = {trip_id})
    """)
}

// The slots of the child's own subgroup.
pub fn OwnChild.slots(self, trip_id: TripId) -> sql.Rows<Slots> {
  Slots.rows()
    .read_only()
    .where("slot.id in (select attendance.slot_id from {@attendances(trip_id)})")
}

// The caller's own answers for the child.
pub fn OwnChild.answers(self, trip_id: TripId) -> Editable<Answers> {
  Answers.rows()
    .restrict_to("trip_id = {trip_id} and pupil_id = {@id} and guardian_id = {@guardian_id}")
}

// These include the answers of the child's other guardians.
pub fn OwnChild.standing_answers(self, trip_id: TripId) -> sql.Rows<Answers> {
  standing_answers().where("trip_id = {trip_id} and pupil_id = {@id}")
}
