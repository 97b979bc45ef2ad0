// What a closed account keeps. Closing must leave the past as it was, and the account must never
// count for a time after it closed. So it keeps:
// - its own row, since past slots and answers name it
// - its guardianships, so that its answers can stand
// - its refusals, and its consent to a day that had ended
// - its duties in slots that had ended, until it loses them in one of the ways below
part of access

// ## Answers

// The answer's guardian is open, or else it's an answer that a closed account keeps.
fn answer_is_kept() -> sql.Where<Answers> {
  """
    (answer.decision = 'refuse'
      or exists (select 1 from {open_accounts()} where account.id = answer.guardian_id)
      or {guardian_closed_after_the_day()})
    """
}

// The answer is to the pupil's current day, whose last slot had ended when its guardian closed. A
// subgroup's slots never overlap, so the last to start is the last to end.
fn guardian_closed_after_the_day() -> sql.Where<Answers> {
  """
    (select account.closed_at from {Accounts.rows()} where account.id = answer.guardian_id) >= (
      select attendance.slot_ends_at from {Attendances.rows()}
      where attendance.subgroup_id = (
        select participant.subgroup_id from {Participants.rows()}
        where participant.trip_id = answer.trip_id and participant.pupil_id = answer.pupil_id
          and participant.day_version = answer.day_version)
      order by attendance.slot_starts_at desc limit 1)
    """
}

// ## Duties

// The duty's adult is open, or else it's a duty that a closed account keeps. A closed account can
// have other rows, on a canceled trip or from an early build, and those are no part of any plan.
fn duty_is_kept() -> sql.Where<Duties> {
  """
    (exists (select 1 from {staff_accounts()} where account.id = duty.adult_id)
      or {adult_closed_after_the_slot()})
    """
}

fn adult_closed_after_the_slot() -> sql.Where<Duties> {
  """
    exists (
      select 1 from {Accounts.rows()}, {Slots.rows()}
      where account.id = duty.adult_id and slot.id = duty.slot_id
        and slot.ends_at <= account.closed_at)
    """
}

// ## Three ways to lose a duty
//
// Each function gives the rows for its caller to delete, so that changing the times back can't
// return the adult. A leader can also take a closed account off a slot, just as an open one.

// An adult who has just been closed loses each slot that hasn't ended. This also gives the trips
// that may need a new revision. A canceled trip can't have one, so its rows stay. package.stet lets
// only revisions.stet call this.
pub fn lost_by_closing(_: Admin, adult_id: AccountId) -> (Editable<Trips>, Editable<Duties>) {
  duties = live_duties().where("not ({adult_closed_after_the_slot()})")
  (Trips.rows().where("not is_canceled"), duties.where("adult_id = {adult_id}"))
}

// A slot that's given another start or end loses all of its closed accounts, even if it would still
// end before they closed. They supervised it at its old times, and can't be put down for others.
pub fn PlanTables.lost_by_retiming(self, slot_id: SlotId) -> Editable<Duties> {
  @duties.where(
    "slot_id = {slot_id} and adult_id not in (select account.id from {staff_accounts()})"
  )
}

// Moving a whole trip is more lenient than retiming one slot. A closed account loses only the slots
// that now end after it closed, so delete these once the slots have moved.
pub fn PlanTables.lost_by_moving(self) -> Editable<Duties> {
  @duties.where("not ({duty_is_kept()})")
}
