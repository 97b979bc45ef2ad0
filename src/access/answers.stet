// Which answers count toward a pupil's consent.
part of access

// The answer's guardian is closed, it's to the pupil's current day, and that day's last slot had
// ended by then. A subgroup's slots never overlap, so the last to start is the last to end.
fn day_ended_before_closing() -> sql.Where<Answers> {
  """
    (select account.closed_at from {Accounts.rows()} where account.id = answer.guardian_id) >= (
      select attendance.slot_ends_at from {Attendances.rows()}
      where attendance.subgroup_id = (
        select participant.subgroup_id from {Participants.rows()}
        where participant.trip_id = answer.trip_id and participant.pupil_id = answer.pupil_id
          and participant.day_version = answer.day_version)
      order by attendance.slot_starts_at desc limit 1)
    """
}

// The answers that count: the latest of each guardian, as long as they still are one. A refusal
// outlasts its guardian's account, and a consent does only if its day had ended.
fn standing_answers() -> sql.Rows<Answers> {
  Answers.rows().read_only().where("""
    exists (
      select 1 from {Guardianships.rows()}
      where guardianship.pupil_id = answer.pupil_id
        and guardianship.guardian_id = answer.guardian_id)
    and (answer.decision = 'refuse'
      or exists (select 1 from {open_accounts()} where account.id = answer.guardian_id)
      or {day_ended_before_closing()})
    and not exists (
      select 1 from {Answers.rows()} later
      where later.trip_id = answer.trip_id and later.pupil_id = answer.pupil_id
        and later.guardian_id = answer.guardian_id and later.number > answer.number)
    """)
}
