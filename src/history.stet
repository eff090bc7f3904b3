// A trainee's past attempts and reports, as they're shown. None of it comes from today's test.
import time { Date }
import ../share/marking { Fault, Mark, Outcome }
import ../share/outlook { Reached }
import ./account { Names }
import ./record { Record, Strike, Withdrawal }

pub data PastMark {
  key section_id: Int,
  name: Text,
  outcome: Outcome,
  note: Text,
  is_canceled: Bool,  // It was a pass, which a serious fault during the same attempt canceled.
}

pub data PastStrike { lead: Text, day: Date, reason: Text }

pub data PastAttempt {
  key number: Int,
  after_report: Int,  // The report that it was started after, or 0.
  assessor: Text,
  started_on: Date,
  saved_on: Date,
  marks: List<PastMark>,
  canceled: List<Text>,  // The sections whose passes it canceled.
  strike: PastStrike?,
}

pub data AbandonedAttempt {
  after_number: Int,  // The saved attempt that it came after, or 0.
  after_report: Int,
  assessor: Text,
  started_on: Date,
  sections: List<Text>,
  abandoned_by: Text,
  abandoned_on: Date,
  reason: Text,
}

pub data PastWithdrawal { qualified_on: Date, withdrawn_on: Date }
  where qualified_on <= withdrawn_on

pub data PastReport {
  key number: Int,  // Reports are counted from 1, apart from the attempts. This isn't shown.
  section: Text,
  day: Date,
  entered_on: Date,
  author: Text,
  note: Text,
  losses: List<Reached>,  // The sections in which it took a pass.
  against: PastWithdrawal?,
  is_strikable: Bool,
  strike: PastStrike?,
}

// The newest comes first.
pub fn past_reports(names: Names, saved: Record) -> List<PastReport> {
  reached = saved.reached_by_each()
  List.filled_by(reached.size, at => past_report(names, saved, at, reached[at])).reversed()
}

fn past_report(names: Names, saved: Record, at: Size, reached: [Reached]) -> PastReport {
  report = saved.reports[at]
  PastReport {
    number: at + 1,
    section: report.fault.section.terms.name,
    day: report.fault.day,
    entered_on: report.fault.entered_on(),
    author: account.name_of(names, report.staff_id),
    note: report.note,
    losses: outlook.losses(reached),
    against: report.against.map(past_withdrawal),
    is_strikable: saved.may_strike_report(at + 1),
    strike: report.strike.map(it => past_strike(names, it)),
  }
}

// The day of entry can be before the qualification, if the lead has moved the time zone west.
pub fn past_withdrawal(withdrawal: Withdrawal) -> PastWithdrawal {
  claim never panics

  Withdrawal { qualified_on, withdrawn_on, .. } = withdrawal
  PastWithdrawal { qualified_on, withdrawn_on: max(qualified_on, withdrawn_on) }
}

fn past_strike(names: Names, strike: Strike) -> PastStrike {
  PastStrike {
    lead: account.name_of(names, strike.lead_id),
    day: strike.day,
    reason: strike.reason,
  }
}

// The newest comes first.
pub fn abandoned_attempts(names: Names, saved: Record) -> List<AbandonedAttempt> {
  saved.abandoned.reversed().map(entry => AbandonedAttempt {
    after_number: entry.saved_before,
    after_report: entry.sheet.reports_before,
    assessor: account.name_of(names, entry.sheet.assessor_id),
    started_on: entry.sheet.started_on,
    sections: entry.sheet.sections.map(it => Text(it.terms.name)),
    abandoned_by: account.name_of(names, entry.staff_id),
    abandoned_on: entry.day,
    reason: entry.reason,
  })
}

// The newest comes first.
pub fn past_attempts(names: Names, saved: Record) -> List<PastAttempt> {
  List.filled_by(saved.attempts.size, at => past_attempt(names, saved, at)).reversed()
}

fn past_attempt(names: Names, saved: Record, at: Size) -> PastAttempt {
  attempt = saved.attempts[at]
  reported = saved.faults_during(attempt)
  PastAttempt {
    number: at + 1,
    after_report: attempt.reports_before,
    assessor: account.name_of(names, attempt.assessor_id),
    started_on: attempt.started_on,
    saved_on: attempt.saved_on,
    marks: attempt.marks.map(mark => past_mark(mark, attempt.marks, reported)),
    canceled: saved.canceled_in(at).map(it => Text(it.terms.name)),
    strike: attempt.strike.map(it => past_strike(names, it)),
  }
}

fn past_mark(mark: Mark, all_marks: [Mark], reported: [Fault]) -> PastMark {
  claim result.outcome == mark.outcome and result.name == mark.section.terms.name
  claim result.is_canceled
    == (mark.outcome is :passed
      and (marking.is_linked_to_fault(all_marks, mark.section.id)
        or any fault in reported { fault.reaches(mark.section.id) }))

  id = mark.section.id
  PastMark {
    section_id: id,
    name: mark.section.terms.name,
    outcome: mark.outcome,
    note: mark.note,
    is_canceled: mark.is_canceled_by(reported)
      or (mark.outcome is :passed and marking.fault_canceling(all_marks, id) is not none),
  }
}
