// A trainee's saved attempts, as they're shown. None of it comes from the test as it is today.
import time { Date }
import ../share/marking { Mark, Outcome }
import ./account { Names }
import ./record { Record }

pub data PastMark {
  key section_id: Int,
  name: Text,
  outcome: Outcome,
  note: Text,
  is_canceled: Bool,  // It was a pass, which a serious fault in the same attempt canceled.
}

pub data PastStrike { lead: Text, day: Date, reason: Text }

pub data PastAttempt {
  key number: Int,
  assessor: Text,
  started_on: Date,
  saved_on: Date,
  marks: List<PastMark>,
  canceled: List<Text>,  // The sections whose passes it canceled.
  strike: PastStrike?,
}

// The newest comes first.
pub fn past_attempts(names: Names, saved: Record) -> List<PastAttempt> {
  List.filled_by(saved.attempts.size, at => past_attempt(names, saved, at)).reversed()
}

fn past_attempt(names: Names, saved: Record, at: Size) -> PastAttempt {
  attempt = saved.attempts[at]
  PastAttempt {
    number: at + 1,
    assessor: account.name_of(names, attempt.assessor_id),
    started_on: attempt.started_on,
    saved_on: attempt.saved_on,
    marks: attempt.marks.map(mark => past_mark(mark, attempt.marks)),
    canceled: saved.canceled_in(at).map(it => Text(it.terms.name)),
    strike: attempt.strike.map(it => PastStrike {
      lead: account.name_of(names, it.lead_id),
      day: it.day,
      reason: it.reason,
    }),
  }
}

fn past_mark(mark: Mark, all_marks: [Mark]) -> PastMark {
  claim result.outcome == mark.outcome and result.name == mark.section.terms.name
  claim result.is_canceled
    == (mark.outcome is :passed and marking.is_linked_to_fault(all_marks, mark.section.id))

  id = mark.section.id
  PastMark {
    section_id: id,
    name: mark.section.terms.name,
    outcome: mark.outcome,
    note: mark.note,
    is_canceled: mark.outcome is :passed and marking.fault_canceling(all_marks, id) is not none,
  }
}
