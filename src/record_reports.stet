// Serious faults that are reported by themselves, whenever they happen. Each attempt keeps how many
// reports came before it, since dates can't put the events of one day in order.
part of record

pub type FaultNote = Text
  where not it.is_blank() and it.char_count() <= 500, "Say what happened, in up to 500 characters."

// A qualification that a report has withdrawn.
pub data Withdrawal {
  qualified_on: Date,
  withdrawn_on: Date,  // The day that the report was entered.
  // The latest attempt that it rested on, which is the first to be struck out.
  attempt_number: Int,
  reports_before: Int,  // Every report after these stands against it.
}

pub data Report {
  fault: Fault,
  staff_id: Text,
  note: FaultNote,
  retry_on: Date,          // The earliest date for the next attempt.
  reached: List<Reached>,  // What it had taken when it was entered, or else when it was struck out.
  against: Withdrawal?,    // The qualification that it withdrew, or found already withdrawn.
  strike: Strike? = none,
}

// Whether a report that stands, of those at these positions, takes away a pass in that section.
spec fn is_reported(reports: [Report], from: Int, to: Int, id: Int) -> Bool {
  any at in 0..reports.size {
    from <= at < to and reports[at].strike is none and reports[at].fault.reaches(id)
  }
}

// Whether a report that stands, from that position on, has this day and name and is linked to `id`.
spec fn is_to_blame(reports: [Report], from: Int, id: Int, day: Date, name: Str) -> Bool {
  any at in 0..reports.size {
    fault = reports[at].fault
    at >= from
      and reports[at].strike is none
      and fault.day == day
      and fault.section.terms.name == name
      and fault.section.terms.cancels.has(id)
  }
}

// Where the reports at these positions leave a trainee in the section `id`.
fn after_reports(before: Standing, reports: [Report], from: Size, to: Int, id: Int) -> Standing {
  claim if is_reported(reports, from, to, id) { result is not :passed(_) } else { result == before }
  claim if result is :canceled(day, name, _) and result != before {
    before is :passed(_) | :lapsed(_) and is_to_blame(reports, from, id, day, name)
  }

  var so_far = before
  for at in from..min(to, reports.size) {
    if reports[at].strike is none { so_far = so_far.after_fault(id, reports[at].fault) }
  }

  so_far
}

// The first day, from today on, on which no report that stands keeps a trainee waiting.
fn after_report_waits(reports: [Report], today: Date) -> Date {
  claim result >= today
  claim every report in reports { report.strike is not none or result >= report.retry_on }
  claim result == today
    or any report in reports { report.strike is none and result == report.retry_on }

  var earliest = today
  for report in reports {
    if report.strike is none and report.retry_on > earliest { earliest = report.retry_on }
  }

  earliest
}

// The faults that have been reported since that many were, and haven't been struck out.
pub fn Record.faults_since(self, reports_before: Size) -> List<Fault> {
  unstruck_faults(@reports[reports_before..])
}

pub fn Record.faults_during(self, attempt: Attempt) -> List<Fault> {
  unstruck_faults(@reports[attempt.reports_before..attempt.reports_at_save()])
}

fn unstruck_faults(reports: [Report]) -> List<Fault> {
  reports.filter(it => it.strike is none).map(it => it.fault)
}

pub fn Record.report(
  edit self,
  test_plan: Plan,
  section_id: Int,
  staff_id: Str,
  day: Date,
  today: Date,
  note: FaultNote,
) {
  claim succeeds
    == (test_plan.sections.any(it => it.id == section_id)
      and 0 <= today.day_number() - day.day_number() <= 7)
  claim if succeeds {
    @reports.last() is some(report)
      and report.fault.section.id == section_id
      and report.fault.day == day
      and report.note == note
  }

  section = test_plan.sections.first_where(it => it.id == section_id)
    else fail calls.invalid("That section has been removed from the test.", field: "section_id")

  days_late = marking.lateness(day, today) else fail calls.invalid(
    "The day of the fault has to be today, or up to {marking.max_days_late} days earlier.",
    field: "day",
  )

  fault = Fault { section, day, days_late }
  @reports.push(Report {
    fault,
    reached: outlook.reached_by(@lines(test_plan), fault),
    staff_id,
    note,
    retry_on: days_after(day, test_plan.waits.after_serious_fault),
    against: @at_stake(today),
  })

  @qualified_on = none
}

// What the report at that position has taken. A strike has settled that for good.
pub fn Record.reached_by(self, at: Size) -> List<Reached> {
  if @reports[at].strike is not none { return @reports[at].reached }
  reached_so_far(counted(@attempts), @reports, at)
}

// The same for every report, without copying the attempts that count for each one.
pub fn Record.reached_by_each(self) -> List<List<Reached>> {
  that_count = counted(@attempts)
  List.filled_by(@reports.size, at => {
    if @reports[at].strike is none {
      reached_so_far(that_count, @reports, at)
    } else {
      @reached_by(at)
    }
  })
}

// A report that stands can take more than it did at first: the passes of an attempt that was open,
// and those that a strike would have given back.
fn reached_so_far(attempts: [Attempt], reports: [Report], at: Size) -> List<Reached> {
  Report { fault, reached, .. } = reports[at]
  saved = attempts[..attempts.count(it => it.reports_at_save() <= at)]
  started = attempts[..attempts.count(it => it.reports_before <= at)]
  at_entry = with_losses(reached, fault, saved, reports[..at])
  was_open = saved.size < started.size
  if was_open { with_losses(at_entry, fault, started, reports[..at]) } else { at_entry }
}

// Adds what the fault takes of the passes that these attempts and reports leave.
fn with_losses(
  reached: [Reached],
  fault: Fault,
  attempts: [Attempt],
  reports: [Report],
) -> List<Reached> {
  reached.map(it => {
    taken = standing(attempts, reports, it.id).loss_to(it.id, fault)
    Reached { ..it, taken: it.taken.plus(taken) }
  })
}

// The qualification that a report would stand against, if it were made today.
fn Record.at_stake(self, today: Date) -> Withdrawal? {
  if @qualified_on is some(qualified_on) {
    return Withdrawal {
      qualified_on,
      withdrawn_on: today,
      attempt_number: @latest_number() else panic("a qualification rests on an attempt"),
      reports_before: @reports.size,
    }
  }

  @unstruck_withdrawals().last_where(it => @attempts[it.attempt_number - 1].strike is none)
}

fn Record.unstruck_withdrawals(self) -> List<Withdrawal> {
  @reports.filter(it => it.strike is none).filter_map(it => it.against)
}

// The qualification that they've lost to a report, until they qualify again.
pub fn Record.withdrawal(self) -> Withdrawal? {
  if @qualified_on is none { @unstruck_withdrawals().last() } else { none }
}

// Reports are numbered from 1. An attempt's sections came from the reports before it, so none of
// those can go while it counts or is open.
pub fn Record.may_strike_report(self, number: Int) -> Bool {
  1 <= number <= @reports.size
    and @reports[number - 1].strike is none
    and (@sheet?.reports_before else 0) < number
    and @attempts.all(it => it.strike is not none or it.reports_before < number)
}

pub fn Record.strike_out_report(edit self, number: Int, strike: Strike) {
  require @qualified_on is none or @sheet is none  // `State.rules` sees to that.

  // The rules would all hold if no report could be struck out, so this says exactly which can.
  claim succeeds
    == (1 <= number <= old @reports.size
      and (old @reports)[number - 1].strike is none
      and (if old @sheet is some(open) { open.reports_before < number })
      and every attempt in old @attempts {
        attempt.strike is not none or attempt.reports_before < number
      })

  claim if succeeds {
    @reports.size == old @reports.size and every at, was in old @reports {
      @reports[at]
        == if at == number - 1 {
          Report { ..was, strike, reached: (old self).reached_by(at) }
        } else {
          was
        }
    }
  }

  if not @may_strike_report(number) {
    fail calls.invalid(
      "A report can be struck out once, and not while an attempt that was started after it is open or still counts."
    )
  }

  @reports[number - 1].reached = @reached_by(number - 1)
  @reports[number - 1].strike = strike
  if @reports.first_where(it => @is_restored(it.against)) is some(report) {
    @qualified_on = report.against?.qualified_on
  }
}

// Whether nothing is left of what has happened since this qualification, and all that it rested on
// still counts.
fn Record.is_restored(self, against: Withdrawal?) -> Bool {
  withdrawal = against else return false
  @strikable_number() == withdrawal.attempt_number
    and every at, report in @reports { at < withdrawal.reports_before or report.strike is not none }
}
