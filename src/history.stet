// A trainee's past attempts, as they're shown. None of it comes from the test as it is today.
import time { Date }
import ../share/marking { Mark, Outcome }
import ./account { Names }
import ./record { Record }

pub data PastMark {
  key section_id: Int,
  name: Text,
  outcome: Outcome,
  note: Text,
  is_canceled: Bool,  // It was a pass, which a serious fault in the same attempt canceled.
}

pub data PastStrike { lead: Text, day: Date, reason: Text }

pub data PastAttempt {
  key number: Int,
  assessor: Text,
  started_on: Date,
  saved_on: Date,
  marks: List<PastMark>,
  canceled: List<Text>,  // The sections whose passes it canceled.
  strike: PastStrike?,
}

pub data AbandonedAttempt {
  after_number: Int,  // The saved attempt that it came after, or 0.
  assessor: Text,
  started_on: Date,
  sections: List<Text>,
  abandoned_by: Text,
  abandoned_on: Date,
  reason: Text,
}

// The newest comes first.
pub fn abandoned_attempts(names: Names, saved: Record) -> List<AbandonedAttempt> {
  saved.abandoned.reversed().map(entry => AbandonedAttempt {
    after_number: entry.saved_before,
    assessor: account.name_of(names, entry.sheet.assessor_id),
    started_on: entry.sheet.started_on,
    sections: entry.sheet.sections.map(it => Text(it.terms.name)),
    abandoned_by: account.name_of(names, entry.staff_id),
    abandoned_on: entry.day,
    reason: entry.reason,
  })
}

// The newest comes first.
pub fn past_attempts(names: Names, saved: Record) -> List<PastAttempt> {
  List.filled_by(saved.attempts.size, at => past_attempt(names, saved, at)).reversed()
}

fn past_attempt(names: Names, saved: Record, at: Size) -> PastAttempt {
  attempt = saved.attempts[at]
  PastAttempt {
    number: at + 1,
    assessor: account.name_of(names, attempt.assessor_id),
    started_on: attempt.started_on,
    saved_on: attempt.saved_on,
    marks: attempt.marks.map(mark => past_mark(mark, attempt.marks)),
    canceled: saved.canceled_in(at).map(it => Text(it.terms.name)),
    strike: attempt.strike.map(it => PastStrike {
      lead: account.name_of(names, it.lead_id),
      day: it.day,
      reason: it.reason,
    }),
  }
}

fn past_mark(mark: Mark, all_marks: [Mark]) -> PastMark {
  claim result.outcome == mark.outcome and result.name == mark.section.terms.name
  claim result.is_canceled
    == (mark.outcome is :passed and marking.is_linked_to_fault(all_marks, mark.section.id))

  id = mark.section.id
  PastMark {
    section_id: id,
    name: mark.section.terms.name,
    outcome: mark.outcome,
    note: mark.note,
    is_canceled: mark.outcome is :passed and marking.fault_canceling(all_marks, id) is not none,
  }
}
