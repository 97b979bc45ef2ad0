// Whether a pupil has valid consent.
import json { Json }
import sql { Row }

pub type Decision = consent | refuse
pub Decision is Json, Row

// A guardian's decision about one version of their child's day.
pub data Answer { decision: Decision, day_version: Int }
pub Answer is Json, Row

pub type Status = valid | refused | voided | unanswered
pub Status is Json

// `answers` has the latest answer of each of the pupil's guardians.
pub fn status(day_version: Int, answers: [Answer]) -> Status {
  claim (result == :valid) == is_valid(day_version, answers)
  claim (result == :refused) == any answer in answers { answer.decision == :refuse }
  claim (result == :unanswered) == answers.is_empty()

  if answers.is_empty() { return :unanswered }
  if answers.any(answer => answer.decision == :refuse) { return :refused }
  if answers.any(answer => answer.day_version == day_version) { :valid } else { :voided }
}

// Someone consented to this very day, and nobody objects.
pub spec fn is_valid(day_version: Int, answers: [Answer]) -> Bool {
  (any answer in answers {
    answer.decision == :consent and answer.day_version == day_version
  }) and (every answer in answers { answer.decision != :refuse })
}

// No answer that was given before a day changed lets the pupil go.
pub proof fn a_new_day_needs_new_consent(day_version: Int, answers: [Answer]) {
  require every answer in answers { answer.day_version < day_version }
  claim status(day_version, answers) != :valid
}
