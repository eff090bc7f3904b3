// A trainee's saved attempts, as they're shown.
import time { Date }
import ../share/marking { Outcome }
import ../share/outlook
import ./account
import ./record { Record }
import ./state { State }

pub data PastMark { key section_id: Int, name: Text, outcome: Outcome, note: Text }

pub data PastStrike { lead: Text, day: Date, reason: Text }

pub data PastAttempt {
  key number: Int,
  assessor: Text,
  started_on: Date,
  saved_on: Date,
  marks: List<PastMark>,
  canceled: List<Text>,  // The sections whose passes it canceled.
  strike: PastStrike?,
}

// The newest comes first.
pub fn past_attempts(db: State, saved: Record) -> List<PastAttempt> {
  List.filled_by(saved.attempts.size, at => past_attempt(db, saved, at)).reversed()
}

fn past_attempt(db: State, saved: Record, at: Size) -> PastAttempt {
  attempt = saved.attempts[at]
  lines_before = Record { attempts: saved.attempts[..at] }.lines(db.plan)
  PastAttempt {
    number: at + 1,
    assessor: account.name_of(db, attempt.assessor_id),
    started_on: attempt.started_on,
    saved_on: attempt.saved_on,
    marks: attempt.marks.map(mark => PastMark {
      section_id: mark.section.id,
      name: mark.section.terms.name,
      outcome: mark.outcome,
      note: mark.note,
    }),
    canceled: outlook.canceled_by(lines_before, attempt.marks, attempt.started_on),
    strike: attempt.strike.map(it => PastStrike {
      lead: account.name_of(db, it.lead_id),
      day: it.day,
      reason: it.reason,
    }),
  }
}
