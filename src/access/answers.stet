// Which answers count toward a pupil's consent.
part of access

// The latest answer of each guardian, as long as they still are one. If their account is closed, it
// also has to be an answer that closed_accounts.stet lets it keep.
fn standing_answers() -> sql.Rows<Answers> {
  Answers.rows().read_only().where("""
    exists (
      select 1 from {Guardianships.rows()}
      where guardianship.pupil_id = answer.pupil_id
        and guardianship.guardian_id = answer.guardian_id)
    and {answer_is_kept()}
    and not exists (
      select 1 from {Answers.rows()} later
      where later.trip_id = answer.trip_id and later.pupil_id = answer.pupil_id
        and later.guardian_id = answer.guardian_id and later.number > answer.number)
    """)
}
