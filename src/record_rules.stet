// The checks that state_rules.stet makes of each change to a trainee's record.
import time { Date }
import ../share/outlook
import ../share/plan { Plan, Waits }
import ./record { Attempt, Record, Report, Withdrawal }
import ./roles

// A record before and after a change, and who made that and when.
pub data Change {
  trainee_id: Text,
  was: Record,
  now: Record,
  user_id: Text,
  rank: Int,
  today: Date,
  made_at: Moment,
}

pub fn Change.is_by_other_staff(self) -> Bool { roles.is_staff(@rank) and @user_id != @trainee_id }

// ## Attempts

pub fn Change.starts_only_what_is_due(self, test_plan: Plan) -> Bool {
  if @was.sheet is not none { return true }
  sheet = @now.sheet else return true
  sheet.assessor_id == @user_id
    and sheet.started_on == @today
    and sheet.started_at == @made_at
    and sheet.reports_before == @was.reports.size
    and sheet.sections == @was.due_sections(test_plan, @today)
}

pub fn Change.respects_wait(self) -> Bool {
  @was.sheet is not none or @now.sheet is none or @was.earliest_date(@today) == @today
}

pub fn Change.respects_open_attempt(self) -> Bool {
  sheet = @was.sheet else return true
  if @now.sheet is some(kept) { return kept == sheet }
  sheet.assessor_id == @user_id or roles.is_lead(@rank)
}

// Saving closes the sheet, so there's no second save.
pub fn Change.saves_only_own_attempt(self) -> Bool {
  if @now.attempts.size <= @was.attempts.size { return true }
  sheet = @was.sheet else return false
  saved = @now.attempts[@was.attempts.size]
  @now.attempts.size - 1 == @was.attempts.size
    and @now.sheet is none
    and sheet.assessor_id == @user_id
    and saved.assessor_id == @user_id
    and saved.started_on == sheet.started_on
    and saved.reports_before == sheet.reports_before
    and saved.reports_before + saved.reports_during == @now.reports.size
    and saved.marks.map(mark => mark.section) == sheet.sections
}

// Otherwise it would be judged on a day when its own passes aren't valid yet.
pub fn Change.keeps_dates_in_order(self) -> Bool {
  saved = @now.attempts.get(@was.attempts.size) else return true
  saved.started_on <= saved.saved_on
}

// This doesn't call `wait_after` or `days_after`, or a slip in one would be in the rule too.
pub fn Change.sets_wait(self, waits: Waits) -> Bool {
  saved = @now.attempts.get(@was.attempts.size) else return true
  days = if saved.marks.any(it => it.outcome is :serious_fault) {
    waits.after_serious_fault
  } else if saved.marks.any(it => it.outcome is :failed) {
    waits.after_failure
  } else {
    0
  }

  saved.saved_on == @day() and time.days_between(@day(), saved.retry_on) == days
}

// The day that saving or abandoning goes by. It's today, unless the calendar has been put back to
// before the open attempt began.
fn Change.day(self) -> Date {
  if @was.sheet is some(sheet) and sheet.started_on > @today { sheet.started_on } else { @today }
}

pub fn Change.keeps_history(self) -> Bool {
  if @now.attempts.size < @was.attempts.size { return false }
  every at in 0..@was.attempts.size { @is_kept_or_struck(@was.attempts[at], @now.attempts[at]) }
}

fn Change.is_kept_or_struck(self, was: Attempt, now: Attempt) -> Bool {
  is_struck_by_lead = roles.is_lead(@rank) and now.strike?.lead_id == @user_id
  now == was or (is_struck_by_lead and was == Attempt { ..now, strike: none })
}

// Each attempt's sections came from those before it. An attempt that was saved already struck out
// would hide its faults, so that's refused too.
pub fn Change.strikes_only_the_latest(self) -> Bool {
  every at in 0..@now.attempts.size {
    not @strikes_out(at)
      or (@was.sheet is none
        and @now.sheet is none
        and @now.attempts[at].strike?.day == @today
        and @was.attempts.find_last_where(it => it.strike is none) == at)
  }
}

fn Change.strikes_out(self, at: Int) -> Bool {
  @was.attempts.get(at)?.strike is none and @now.attempts.get(at)?.strike is not none
}

// ## Qualifying

// An earlier qualification only stands while the attempts that earned it do.
pub fn Change.qualifies_only_with_every_pass(self, test_plan: Plan) -> Bool {
  day = @now.qualified_on else return true
  if @strikes_out_a_report() { return true }
  if @was.qualified_on == day and @was.attempts == @now.attempts { return true }
  day == @qualifying_day() and outlook.qualifies_on(@now.lines(test_plan), day)
}

// The day that a qualification goes by. This doesn't call `Sheet.judging_day`, or a slip in that
// would be in the rules too.
fn Change.qualifying_day(self) -> Date {
  sheet = @was.sheet else return @today
  if sheet.started_at is some(start) and @made_at - start <= 12h {
    sheet.started_on
  } else {
    @day()
  }
}

// Nobody is sent out in a truck on the strength of a drive that went wrong.
pub fn Change.qualifies_only_by_a_clean_attempt(self) -> Bool {
  @now.qualified_on is none or not @saves_an_unclean_attempt()
}

// A clean attempt has no failure, no serious fault, and no report that stands from while it was
// open.
fn Change.saves_an_unclean_attempt(self) -> Bool {
  saved = @now.attempts.get(@was.attempts.size) else return false
  saved.marks.any(it => it.outcome is :failed | :serious_fault)
    or any at, report in @now.reports { at >= saved.reports_before and report.strike is none }
}

// Saving a clean attempt that completes the passes has to qualify them. The only other way is the
// lead's confirmation, between attempts.
pub fn Change.qualifies_by_attempt_or_lead(self, test_plan: Plan) -> Bool {
  is_qualified = @now.qualified_on is not none
  if @now.attempts.size > @was.attempts.size {
    return @saves_an_unclean_attempt()
      or is_qualified == outlook.qualifies_on(@now.lines(test_plan), @qualifying_day())
  }

  not is_qualified or @was.qualified_on is not none or (roles.is_lead(@rank) and @was.sheet is none)
}

// A qualification keeps its date until an attempt is struck out or a fault is reported, which
// always ends it.
pub fn Change.keeps_qualification(self) -> Bool {
  if @now.reports.size > @was.reports.size { return @now.qualified_on is none }
  if any at in 0..@now.attempts.size { @strikes_out(at) } { return @now.qualified_on is none }
  @was.qualified_on is none or @strikes_out_a_report() or @now.qualified_on == @was.qualified_on
}

// Striking out a report brings back a qualification that has nothing left against it, and otherwise
// gives and takes none. The rules on qualifying afresh leave that change to this one.
pub fn Change.restores_only_what_was_withdrawn(self) -> Bool {
  if not @strikes_out_a_report() { return true }
  if @now.reports.all(it => not @is_cleared(it.against)) {
    return @now.qualified_on == @was.qualified_on
  }

  @now.reports.any(it => @is_cleared(it.against) and it.against?.qualified_on == @now.qualified_on)
}

fn Change.is_cleared(self, against: Withdrawal?) -> Bool {
  against is some(withdrawal)
    and @was.sheet is none
    and @rests_on_latest_attempt(withdrawal)
    and every at, report in @now.reports {
      at < withdrawal.reports_before or report.strike is not none
    }
}

fn Change.rests_on_latest_attempt(self, withdrawal: Withdrawal) -> Bool {
  @was.attempts.find_last_where(it => it.strike is none) is some(at)
    and withdrawal.attempt_number == at + 1
}

pub fn Change.leaves_the_qualified_alone(self) -> Bool {
  @now.qualified_on is none or @now.sheet is none
}

// ## Abandoning

pub fn Change.keeps_abandoned_attempts(self) -> Bool {
  @now.abandoned.size >= @was.abandoned.size
    and every at in 0..@was.abandoned.size { @now.abandoned[at] == @was.abandoned[at] }
}

// Nobody can see a serious fault and then leave no sign of the drive. A sheet that's closed adds
// one entry to the record, and nothing else adds any.
pub fn Change.accounts_for_each_attempt(self) -> Bool {
  closed = if @was.sheet is not none and @now.sheet != @was.sheet { 1 } else { 0 }
  @now.attempts.size + @now.abandoned.size == @was.attempts.size + @was.abandoned.size + closed
}

pub fn Change.records_abandoning_truly(self) -> Bool {
  entry = @now.abandoned.get(@was.abandoned.size) else return true
  @was.sheet == entry.sheet
    and entry.saved_before == @was.attempts.size
    and entry.staff_id == @user_id
    and entry.day == @day()
    and @now.attempts == @was.attempts
    and @now.qualified_on == @was.qualified_on
}

// ## Reports

// This doesn't go by `DaysLate`, or a slip in that would be in the rule too.
pub fn Change.dates_report_in_time(self) -> Bool {
  report = @now.reports.get(@was.reports.size) else return true
  0 <= time.days_between(report.fault.day, @today) <= 7
}

// A report goes by the test as it stands, and leaves every attempt as it was, even an open one.
pub fn Change.records_report_truly(self, test_plan: Plan) -> Bool {
  report = @now.reports.get(@was.reports.size) else return true
  @now.reports.size - 1 == @was.reports.size
    and report.staff_id == @user_id
    and report.strike is none
    and time.days_between(report.fault.day, @today) == report.fault.days_late
    and test_plan.sections.has(report.fault.section)
    and time.days_between(report.fault.day, report.retry_on) == test_plan.waits.after_serious_fault
    and @withdraws_truly(report.against)
    and @now.attempts == @was.attempts
    and @now.sheet == @was.sheet
}

// A qualification that's withdrawn goes on the record, and none goes there that wasn't held.
fn Change.withdraws_truly(self, against: Withdrawal?) -> Bool {
  if @was.qualified_on is none {
    return against is none or @was.reports.any(it => it.against == against)
  }

  against is some(withdrawal)
    and withdrawal.qualified_on == @was.qualified_on
    and withdrawal.withdrawn_on == @today
    and withdrawal.reports_before == @was.reports.size
    and @rests_on_latest_attempt(withdrawal)
}

// The harm is a trainee who is back in the truck sooner because of a fault.
pub fn Change.report_shortens_no_wait(self) -> Bool {
  @now.reports.size <= @was.reports.size or @now.earliest_date(@today) >= @was.earliest_date(@today)
}

pub fn Change.keeps_reports(self) -> Bool {
  @now.reports.size >= @was.reports.size and every at in 0..@was.reports.size {
    @report_is_kept_or_struck(@was.reports[at], @now.reports[at])
  }
}

// A strike also saves what the report has taken, which the next rule checks.
fn Change.report_is_kept_or_struck(self, was: Report, now: Report) -> Bool {
  is_struck_by_lead =
    roles.is_lead(@rank) and now.strike?.lead_id == @user_id and now.strike?.day == @today
  unstruck = Report { ..now, strike: none, reached: was.reached }
  now == was or (is_struck_by_lead and was == unstruck)
}

// The harm is a record that rewrites why someone was held back.
pub fn Change.keeps_what_struck_reports_took(self) -> Bool {
  every at in 0..@was.reports.size {
    @now.reports.get(at)?.strike is none or @now.reached_by(at) == @was.reached_by(at)
  }
}

// Each attempt's sections came from the reports before it.
pub fn Change.strikes_only_unused_reports(self) -> Bool {
  every at in 0..@was.reports.size {
    not @strikes_out_report(at)
      or (@now.attempts == @was.attempts
        and @now.sheet == @was.sheet
        and (@was.sheet?.reports_before else 0) <= at
        and @was.attempts.all(it => it.strike is not none or it.reports_before <= at))
  }
}

fn Change.strikes_out_report(self, at: Int) -> Bool {
  @was.reports[at].strike is none and @now.reports.get(at)?.strike is not none
}

fn Change.strikes_out_a_report(self) -> Bool {
  any at in 0..@was.reports.size { @strikes_out_report(at) }
}
