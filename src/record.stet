// One trainee's record, and each way that it can change. Passes aren't saved, but are worked out
// from the attempts and reports, so they can't disagree.
part record_proofs, record_reports, record_upgrades

import calls
import time { Date }
import server/store
import ../share/marking {
  Fault, Mark, Note, Outcome, Standing, Taken, days_after, earns, passes, undoes,
}
import ../share/outlook { Line, Reached }
import ../share/plan { Plan, Section, Waits }

// An attempt that's open. It belongs to the assessor who started it.
pub data Sheet {
  id: Text,
  assessor_id: Text,
  started_on: Date,
  sections: List<Section>,
  started_at: Moment? = none,  // It's none if it was started by a release that kept only the day.
  reports_before: Size = 0,    // How many reports had been made when it was started.
}

// What an assessor has entered for one of a sheet's sections.
pub data Entry { key section_id: Int, outcome: Outcome, note: Note = "" }

pub type Reason = Text
  where not it.is_blank() and it.char_count() <= 500, "Give a reason, in up to 500 characters."

pub data Strike { lead_id: Text, day: Date, reason: Reason }

pub data Attempt {
  assessor_id: Text,
  started_on: Date,
  saved_on: Date,
  retry_on: Date,  // The earliest date for the next attempt.
  marks: List<Mark>,
  strike: Strike? = none,
  reports_before: Size = 0,  // How many reports had been made when it was started.
  reports_during: Size = 0,  // How many more were made while it was open.
}

pub fn Attempt.reports_at_save(self) -> Int { @reports_before + @reports_during }

// An attempt that was abandoned. It's kept apart from the saved ones, so it has no number, can't be
// struck out, and counts for nothing.
pub data Abandonment {
  sheet: Sheet,
  saved_before: Int,  // How many attempts had been saved by then, which places it among them.
  staff_id: Text,
  day: Date,
  reason: Reason,
}

pub data Record {
  attempts: List<Attempt> = [],
  sheet: Sheet? = none,
  qualified_on: Date? = none,
  abandoned: List<Abandonment> = [],
  reports: List<Report> = [],
}

// Where these attempts and reports, oldest first, leave a trainee in the section `id`.
pub fn standing(attempts: [Attempt], reports: [Report], id: Int) -> Standing {
  // The pass is the latest that was earned, and nothing in that attempt or since has undone it.
  claim if result is :passed(pass) { is_earned(attempts, reports, id, pass) }

  // Nobody loses a pass that nothing has undone.
  claim every at in 0..attempts.size {
    if passes(attempts[at].marks, id) and is_intact_from(attempts, reports, reports.size, at, id) {
      result is :passed(_)
    }
  }

  // A reason names a linked serious fault, and its day. No pass has been earned since.
  claim if result is :canceled(day, name, _) { is_true_reason(attempts, reports, id, day, name) }

  // A report that's made during an attempt is applied twice: at once, and to that attempt's passes.
  var so_far = Standing.untested, since: Size = 0
  for done, attempt in attempts {
    invariant if done == 0 {
      so_far is :untested
    } else {
      since == attempts[done - 1].reports_before
    }

    invariant if so_far is :passed(pass) {
      is_earned_by(attempts[..done], reports, since, id, pass)
    }

    invariant every at in 0..done {
      if passes(attempts[at].marks, id)
          and is_intact_from(attempts[..done], reports, reports.size, at, id) {
        so_far is :passed(_)
      }
    }

    invariant if so_far is :canceled(day, name, _) {
      is_true_reason(attempts[..done], reports, id, day, name)
    }

    so_far = after_reports(so_far, reports, since, attempt.reports_at_save(), id)
    so_far = so_far.after(id, attempt.marks, attempt.started_on)
    since = attempt.reports_before
  }

  after_reports(so_far, reports, since, reports.size, id)
}

spec fn is_earned(attempts: [Attempt], reports: [Report], id: Int, pass: marking.Pass) -> Bool {
  is_earned_by(attempts, reports, reports.size, id, pass)
}

// The same, if only the first `count` reports are looked at.
spec fn is_earned_by(
  attempts: [Attempt],
  reports: [Report],
  count: Int,
  id: Int,
  pass: marking.Pass,
) -> Bool {
  any at in 0..attempts.size {
    earns(attempts[at].marks, attempts[at].started_on, id, pass)
      and is_intact_from(attempts, reports, count, at, id)
      and is_latest_pass(attempts, at, id)
  }
}

spec fn is_latest_pass(attempts: [Attempt], from: Int, id: Int) -> Bool {
  every at in 0..attempts.size { at <= from or not passes(attempts[at].marks, id) }
}

// Whether that attempt, and each since, has left the section alone. So has each of the first
// `count` reports that was made after one of them was started.
spec fn is_intact_from(
  attempts: [Attempt],
  reports: [Report],
  count: Int,
  from: Int,
  id: Int,
) -> Bool {
  every at in 0..attempts.size {
    at < from
      or (not undoes(attempts[at].marks, id)
        and not is_reported(reports, attempts[at].reports_before, count, id))
  }
}

// Whether such a fault was marked in an attempt, or reported after its start, and no later attempt
// has a pass.
spec fn is_true_reason(
  attempts: [Attempt],
  reports: [Report],
  id: Int,
  day: Date,
  name: Str,
) -> Bool {
  any at in 0..attempts.size {
    is_marked =
      attempts[at].started_on == day and marking.is_linked_to_fault_in(attempts[at].marks, name, id)
    is_latest_pass(attempts, at, id)
      and (is_marked or is_to_blame(reports, attempts[at].reports_before, id, day, name))
  }
}

// The attempts that haven't been struck out.
pub fn counted(attempts: [Attempt]) -> List<Attempt> { attempts.filter(it => it.strike is none) }

pub fn Record.lines(self, test_plan: Plan) -> List<Line> {
  lines_after(@attempts, @reports, test_plan.sections)
}

fn lines_after(attempts: [Attempt], reports: [Report], sections: [Section]) -> List<Line> {
  that_count = counted(attempts)
  sections.map(section => Line { section, standing: standing(that_count, reports, section.id) })
}

// The sections whose passes the attempt at that position canceled, each as it stood when it was
// last marked. This goes by the record alone, since the test may have changed since.
pub fn Record.canceled_in(self, at: Size) -> List<Section> {
  var marked = Map<Int, Section>()
  for attempt in @attempts[..at + 1] {
    for mark in attempt.marks { marked[mark.section.id] = mark.section }
  }

  attempt = @attempts[at]
  reports = @reports[..attempt.reports_at_save()]
  found = cancelable(@attempts[..at], reports, attempt.reports_before, marked.values())
  outlook.canceled_by(found, attempt.marks, attempt.started_on)
}

// What an attempt's own serious faults find to cancel. That's where the earlier attempts and the
// first `reports_before` reports left a trainee, less the passes that the other reports took.
pub fn cancelable(
  earlier: [Attempt],
  reports: [Report],
  reports_before: Size,
  sections: [Section],
) -> List<Line> {
  during = unstruck_faults(reports[reports_before..])
  lines_after(earlier, reports[..reports_before], sections).map(it => less_taken(it, during))
}

// A report that only finds a pass expired leaves it to the attempt, whose day may be earlier.
fn less_taken(line: Line, faults: [Fault]) -> Line {
  var so_far = line.standing
  for fault in faults {
    taken = so_far.loss_to(line.section.id, fault)
    so_far = so_far.after_fault(line.section.id, fault)
    if taken is not :nothing { return Line { ..line, standing: so_far } }
  }

  line
}

pub fn Record.due_sections(self, test_plan: Plan, day: Date) -> List<Section> {
  outlook.due_on(@lines(test_plan), day).map(line => line.section)
}

// The first day, from today on, on which an attempt may start.
pub fn Record.earliest_date(self, today: Date) -> Date {
  earliest = after_report_waits(@reports, today)
  latest = @attempts.last_where(it => it.strike is none) else return earliest
  if latest.retry_on > earliest { latest.retry_on } else { earliest }
}

pub fn Record.start(
  edit self,
  test_plan: Plan,
  sheet_id: Str,
  assessor_id: Str,
  today: Date,
  now: Moment,
) {
  // The rules would all hold if nobody could ever start, so this says exactly when they can.
  claim succeeds
    == (old @qualified_on is none
      and old @sheet is none
      and (old self).earliest_date(today) == today
      and (old self).due_sections(test_plan, today).size > 0)

  @check_is_between_attempts()
  earliest = @earliest_date(today)
  if earliest != today {
    month = time.month_names[earliest.month - 1]
    fail calls.invalid("This trainee's next attempt can't start before {month} {earliest.day}.")
  }

  sections = @due_sections(test_plan, today)
  if sections.is_empty() { fail calls.invalid("There are no sections to test.") }
  @sheet = Sheet {
    id: sheet_id,
    assessor_id,
    started_on: today,
    sections,
    started_at: now,
    reports_before: @reports.size,
  }
}

fn Record.check_is_between_attempts(self) {
  if @qualified_on is not none { fail calls.invalid("This trainee has already qualified.") }
  if @sheet is not none {
    fail calls.invalid("An assessor has already started this attempt.")
  }
}

// The id tells this attempt from a later one, for a screen that's out of date.
pub fn Record.open_sheet(self, sheet_id: Str) -> Sheet {
  claim succeeds == (@sheet is some(open) and open.id == sheet_id)
  claim if succeeds { @sheet is some(open) and identical(result, open) }

  if @sheet is some(sheet) and sheet.id == sheet_id { return sheet }
  fail calls.invalid("This attempt has already been saved or abandoned.")
}

// The attempt that this sheet becomes if it's saved today with these entries.
pub fn Sheet.marked(self, entries: [Entry], waits: Waits, today: Date) -> Attempt {
  // The rules would all hold if no sheet could be saved, so this says exactly which ones can.
  claim succeeds
    == (entries.map(it => it.section_id) == @sections.map(it => it.id)
      and entries.any(it => it.outcome is not :not_tested)
      and entries.all(it => it.outcome is not :serious_fault or not it.note.is_blank()))

  claim if succeeds {
    result.assessor_id == @assessor_id
      and result.started_on == @started_on
      and result.reports_before == @reports_before
      and result.marks.map(mark => mark.section) == @sections
      and result.retry_on == days_after(result.saved_on, marking.wait_after(result.marks, waits))
  }

  marks = marks_for(@sections, entries)
  saved_on = marking.today_for_attempt(@started_on, today)
  retry_on = days_after(saved_on, marking.wait_after(marks, waits))
  Attempt {
    assessor_id: @assessor_id,
    started_on: @started_on,
    saved_on,
    retry_on,
    marks,
    reports_before: @reports_before,
  }
}

// The day that qualifying goes by, if this is saved now. A night shift counts for the day it began,
// but leaving an attempt open any longer can't keep an old pass alive.
pub fn Sheet.judging_day(self, today: Date, now: Moment) -> Date {
  if @started_at is some(start) and now - start <= 1h * marking.shift_hours { return @started_on }
  marking.today_for_attempt(@started_on, today)
}

pub fn Record.save(edit self, test_plan: Plan, take attempt: Attempt, judged_on: Date) {
  require @qualified_on is none  // `State.rules` never lets a qualified trainee have a sheet.
  claim @sheet is none and @attempts.size == old @attempts.size + 1
  claim identical(@reports, old @reports)
  claim @attempts.last() is some(saved)
    and identical(saved, Attempt { ..old attempt, reports_during: saved.reports_during })
    and saved.reports_at_save() == @reports.size
  claim every at in 0..old @attempts.size { identical(@attempts[at], (old @attempts)[at]) }

  // They qualify exactly when nothing went wrong, and they now hold every pass.
  spec is_clean = (old attempt).marks.all(it => it.outcome is :passed | :not_tested)
    and every at, report in old @reports {
      at < (old attempt).reports_before or report.strike is not none
    }

  claim @qualified_on
    == if is_clean and outlook.qualifies_on(@lines(test_plan), judged_on) {
      some(judged_on)
    } else {
      none
    }

  attempt.reports_during = @reports.size - attempt.reports_before
  @attempts.push(attempt)
  @sheet = none
  faults = @faults_since(attempt.reports_before)
  if outlook.attempt_qualifies(@lines(test_plan), attempt.marks, faults, judged_on) {
    @qualified_on = judged_on
  }
}

pub fn Record.abandon(edit self, sheet_id: Str, staff_id: Str, today: Date, reason: Reason) {
  claim succeeds == (old @sheet is some(open) and open.id == sheet_id)

  // Passes, waits and a qualification all come from the fields that this leaves alone.
  claim if succeeds {
    identical(self, Record { ..old self, sheet: none, abandoned: @abandoned })
  }

  claim if succeeds { @abandoned.last()?.reason == reason }

  sheet = @open_sheet(sheet_id)
  day = marking.today_for_attempt(sheet.started_on, today)
  @abandoned.push(Abandonment { sheet, saved_before: @attempts.size, staff_id, day, reason })
  @sheet = none
}

fn marks_for(sections: [Section], entries: [Entry]) -> List<Mark> {
  claim if succeeds { result.map(mark => mark.section) == sections }

  if entries.map(it => it.section_id) != sections.map(it => it.id) {
    fail calls.invalid("Mark each of this attempt's sections, and no others.")
  }

  if entries.all(it => it.outcome is :not_tested) {
    fail calls.invalid("Nothing was tested. Abandon the attempt instead of saving it.")
  }

  if entries.find_where(it => it.outcome is :serious_fault and it.note.is_blank()) is some(at) {
    fail calls.invalid("Say what the serious fault was.", field: "entries[{at}].note")
  }

  List.filled_by(sections.size, at => Mark {
    section: sections[at],
    outcome: entries[at].outcome,
    note: entries[at].note,
  })
}

// The number of the only attempt that can be struck out. Each attempt's sections came from those
// before it, so an earlier one can't go while a later one counts or is open.
pub fn Record.strikable_number(self) -> Int? {
  if @sheet is none { @latest_number() } else { none }
}

// The number of the latest attempt that counts.
fn Record.latest_number(self) -> Int? {
  (try @attempts.find_last_where(it => it.strike is none)) + 1
}

pub fn Record.strike_out(edit self, number: Int, strike: Strike) {
  claim if succeeds {
    @sheet is none
      and old @sheet is none
      and @qualified_on is none
      and @attempts.size == old @attempts.size
  }

  claim if succeeds {
    every at, was in old @attempts {
      if at == number - 1 {
        was.strike is none and @attempts[at] == Attempt { ..was, strike }
      } else {
        @attempts[at] == was
      }
    }
  }

  if @strikable_number() != number {
    fail calls.invalid("Only the latest attempt can be struck out, and not while another is open.")
  }

  @attempts[number - 1].strike = strike
  @qualified_on = none
}

pub fn Record.confirm_qualification(edit self, test_plan: Plan, today: Date) {
  @check_is_between_attempts()
  if not outlook.qualifies_on(@lines(test_plan), today) {
    fail calls.invalid("This trainee doesn't hold a valid pass in every section today.")
  }

  @qualified_on = today
}
