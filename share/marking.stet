// What an attempt's marks do to a trainee's passes. The page uses this too, to show an assessor
// what will follow before they save.
import time { Date }
import ./plan { PassDays, Section, WaitDays, Waits }

pub table Outcome | label: Str {
  passed          | "Pass"
  failed          | "Failure"
  serious_fault   | "Serious fault"
  not_tested      | "Not tested"
}

pub type Note = Text where it.char_count() <= 500, "Keep the note to 500 characters."

// A mark keeps its section as it stood, so that later changes to the test can't rewrite the past.
pub data Mark { section: Section, outcome: Outcome, note: Note = "" }

fn Mark.is_result(self, id: Int, outcome: Outcome) -> Bool {
  @section.id == id and @outcome == outcome
}

pub data Pass { earned_on: Date, days: PassDays }

pub fn Pass.is_valid_on(self, day: Date) -> Bool {
  // The day that it was earned is the first of its days.
  claim result == (0 <= day.day_number() - @earned_on.day_number() < @days)

  first = @earned_on.day_number()
  first <= day.day_number() <= first + @days - 1
}

pub fn Pass.has_expired_by(self, day: Date) -> Bool {
  day.day_number() - @earned_on.day_number() >= @days
}

pub fn Pass.last_day(self) -> Date {
  // The date that a trainee is told is the very last on which the pass is accepted.
  claim @is_valid_on(result)
  claim every day: Date {
    day.day_number() <= result.day_number() or not @is_valid_on(day)
  }

  days_after(@earned_on, @days - 1)
}

pub fn days_after(day: Date, count: Int) -> Date {
  claim result.day_number() == day.day_number() + count

  day.plus_days(count) else panic("the calendar ends in 9999")
}

// The day that an open attempt goes by: for saving it, abandoning it, or showing it on the roster.
// That's today, unless the lead has moved the time zone west to before its start.
pub fn today_for_attempt(started_on: Date, today: Date) -> Date { max(started_on, today) }

// An attempt that's saved within this many hours of its start is judged on the day it began.
pub const shift_hours = 12

// A pass that was earned after a fault, and lost when that was reported so many days late.
pub data LaterPass { earned_on: Date, days_late: DaysLate }

// Where a trainee stands in one section. A pass stays `passed` when it expires, since whether it's
// valid depends on the day that's asked about.
pub type Standing =
  | untested
  | passed(Pass)
  | failed(Date)
  | faulted(day: Date, later_pass: LaterPass?)
  | canceled(day: Date, by_section: Text, later_pass: LaterPass?)
  | lapsed(Pass)  // It had already expired when a serious fault would have canceled it.

pub fn Standing.is_valid_on(self, day: Date) -> Bool {
  claim result == (self is :passed(pass) and pass.is_valid_on(day))

  match self {
    :passed(pass) => pass.is_valid_on(day)
    else => false
  }
}

// Whether a fault that's marked on that day finds a pass. A report from a later day may have been
// entered while the attempt was open, and have found it expired.
spec fn Standing.had_pass_on(self, day: Date) -> Bool {
  self is :passed(pass) | :lapsed(pass) and pass.is_valid_on(day)
}

// Whether these marks take away a pass in that section: by a failure or a serious fault in it, or
// by a serious fault in one that's linked to it.
pub spec fn undoes(marks: [Mark], id: Int) -> Bool {
  any mark in marks {
    (mark.section.id == id and mark.outcome is :failed | :serious_fault)
      or (mark.outcome is :serious_fault and mark.section.terms.cancels.has(id))
  }
}

pub spec fn is_linked_to_fault(marks: [Mark], id: Int) -> Bool {
  any mark in marks {
    mark.outcome is :serious_fault and mark.section.terms.cancels.has(id)
  }
}

// Whether these marks have a serious fault, in a section of that name, that's linked to `id`.
pub spec fn is_linked_to_fault_in(marks: [Mark], name: Str, id: Int) -> Bool {
  any mark in marks {
    mark.outcome is :serious_fault
      and mark.section.terms.name == name
      and mark.section.terms.cancels.has(id)
  }
}

pub spec fn passes(marks: [Mark], id: Int) -> Bool {
  any mark in marks { mark.section.id == id and mark.outcome is :passed }
}

// Whether these marks, from that day, give this very pass.
pub spec fn earns(marks: [Mark], day: Date, id: Int, pass: Pass) -> Bool {
  pass.earned_on == day and any mark in marks {
    mark.section.id == id and mark.outcome is :passed and mark.section.terms.pass_days == pass.days
  }
}

// Where they stand in the section `id` after an attempt on `day`.
pub fn Standing.after(self, id: Int, marks: [Mark], day: Date) -> Standing {
  // No pass survives a linked serious fault, even one that was earned in the same attempt.
  claim if undoes(marks, id) { result is not :passed(_) }

  // Otherwise a pass is granted, and a section that wasn't tested stays as it was.
  claim if not undoes(marks, id) {
    if passes(marks, id) {
      result is :passed(pass) and earns(marks, day, id, pass)
    } else {
      result == self
    }
  }

  // A fault is blamed exactly when it took away a pass that they had.
  claim if self is not :canceled(..) {
    is_failed = any mark in marks {
      mark.section.id == id and mark.outcome is :failed | :serious_fault
    }

    (result is :canceled(..))
      == (is_linked_to_fault(marks, id)
        and not is_failed
        and (@had_pass_on(day) or passes(marks, id)))
  }

  // The fault that's named is one that took the pass away, and its day is this attempt's. An
  // earlier reason only stays if no pass has been earned since.
  claim if result is :canceled(on, name, later_pass) {
    if @had_pass_on(day) or passes(marks, id) {
      on == day and later_pass is none and is_linked_to_fault_in(marks, name, id)
    } else {
      result == self
    }
  }

  if marks.any(it => it.is_result(id, :serious_fault)) { return :faulted(day, none) }
  if marks.any(it => it.is_result(id, :failed)) { return :failed(day) }

  held: Standing = match marks.first_where(it => it.is_result(id, :passed)) {
    some(mark) => :passed(Pass { earned_on: day, days: mark.section.terms.pass_days })
    none => self
  }

  match (held, fault_canceling(marks, id)) {
    (:passed(pass) | :lapsed(pass), some(fault)) if pass.is_valid_on(day) =>
      :canceled(day, fault.section.terms.name, none)
    (:passed(pass), some(_)) => :lapsed(pass)
    else => held
  }
}

pub fn fault_canceling(marks: [Mark], id: Int) -> Mark? {
  marks.first_where(it => it.outcome is :serious_fault and it.section.terms.cancels.has(id))
}

pub const max_days_late = 7

// How long after a fault its report is entered.
pub type DaysLate = Int where 0 <= it <= max_days_late

// This is none if a fault on that day can't be reported today.
pub fn lateness(day: Date, today: Date) -> DaysLate? { DaysLate.of(time.days_between(day, today)) }

// A serious fault that was reported by itself. Like a mark, it keeps its section as it stood.
pub data Fault { section: Section, day: Date, days_late: DaysLate = 0 }

pub fn Fault.entered_on(self) -> Date { days_after(@day, @days_late) }

pub fn Fault.reaches(self, id: Int) -> Bool { @section.id == id or @section.terms.cancels.has(id) }

// Whether this is a pass that's canceled by a fault that was reported during its attempt.
pub fn Mark.is_canceled_by(self, reported: [Fault]) -> Bool {
  @outcome is :passed and reported.any(it => it.reaches(@section.id))
}

// Only a late report can be of a fault that came before one that's already on the record. Any other
// comes last, even if the lead has just moved the time zone west.
fn Fault.is_late(self) -> Bool { @days_late > 0 }

// Whether what happened on that day came after this fault, and before it was known.
pub fn Fault.was_unknown_on(self, day: Date) -> Bool { @is_late() and day > @day }

// What a reported fault takes in one section. A later pass was earned after the day of the fault,
// and goes because that wasn't yet known.
pub type Taken = nothing | pass | later_pass

// A report can take an old pass and a new one in the same section. If either is a later pass, the
// record has to say so.
pub table Taken.plus(self, other: Taken) -> Taken {
  :later_pass | _           => :later_pass
  _           | :later_pass => :later_pass
  :nothing    | :nothing    => :nothing
  _           | _           => :pass
}

// What this fault takes from a trainee who stands so in the section `id`. The record, the report
// form and the reasons for a retest all go by this.
pub fn Standing.loss_to(self, id: Int, fault: Fault) -> Taken {
  has_pass = match self {
    :passed(pass) => not pass.has_expired_by(fault.day)
    :lapsed(pass) => fault.is_late() and not pass.has_expired_by(fault.day)
    else => false
  }

  if not has_pass or not fault.reaches(id) { return :nothing }
  if @later_pass(fault) is none { :pass } else { :later_pass }
}

// The pass that they hold or have lost here, if it was earned after this fault.
fn Standing.later_pass(self, fault: Fault) -> LaterPass? {
  earned_on = match self {
    :passed(pass) | :lapsed(pass) => pass.earned_on
    :faulted(_, lost) | :canceled(_, _, lost) => try lost?.earned_on
    :untested | :failed(_) => return none
  }

  if not fault.was_unknown_on(earned_on) { return none }
  LaterPass { earned_on, days_late: fault.days_late }
}

// Whether this stays the reason when a fault is reported in its own section. The latest fault gives
// the reason, and of one day's faults in the section, the first to be recorded.
fn Standing.outranks(self, fault: Fault) -> Bool {
  match self {
    :faulted(day, _) => day == fault.day or fault.was_unknown_on(day)
    :canceled(day, ..) => fault.was_unknown_on(day)
    else => false
  }
}

// Where they stand in the section `id` after a reported fault. This also cancels a pass from a
// later day, since its assessor didn't know of the fault.
pub fn Standing.after_fault(self, id: Int, fault: Fault) -> Standing {
  claim if fault.reaches(id) { result is not :passed(_) } else { result == self }

  // It's blamed exactly when it took away a linked pass that hadn't expired by its day.
  spec takes_pass = fault.section.id != id
    and fault.reaches(id)
    and self is :passed(pass) | :lapsed(pass)
    and (self is :passed(_) or fault.days_late > 0)
    and fault.day.day_number() < pass.earned_on.day_number() + pass.days
  claim if takes_pass {
    result is :canceled(day, name, _) and day == fault.day and name == fault.section.terms.name
  } else {
    result is not :canceled(..) or result == self
  }

  // A reason has the day of entry exactly when a late report took a pass from after its fault.
  claim if self is :passed(pass) | :lapsed(pass)
      and result is :faulted(_, lost) | :canceled(_, _, lost) {
    match lost {
      some(later) =>
        fault.days_late > 0 and pass.earned_on > fault.day and later.days_late == fault.days_late
      none => fault.days_late == 0 or pass.earned_on <= fault.day
    }
  }

  // A pass that has already been taken keeps its reason, unless this is the section's latest fault.
  claim if self is :faulted(day, _) | :canceled(day, ..) {
    fault.section.id == id and (fault.days_late == 0 or fault.day >= day) or result == self
  }

  if fault.section.id == id {
    if @outranks(fault) { return self }
    return :faulted(fault.day, @later_pass(fault))
  }

  if not fault.section.terms.cancels.has(id) { return self }
  if @loss_to(id, fault) is not :nothing {
    return :canceled(fault.day, fault.section.terms.name, @later_pass(fault))
  }

  if self is :passed(pass) { :lapsed(pass) } else { self }
}

pub fn Outcome.is_failure_or_fault(self) -> Bool { self is :failed | :serious_fault }

// How many days a trainee has to wait after an attempt with these marks.
pub fn wait_after(marks: [Mark], waits: Waits) -> WaitDays {
  // Nobody is back in the truck sooner than any one of their marks allows.
  claim every mark in marks {
    (mark.outcome is not :failed or result >= waits.after_failure)
      and (mark.outcome is not :serious_fault or result == waits.after_serious_fault)
  }

  claim if marks.all(it => it.outcome is not :serious_fault) { result <= waits.after_failure }
  claim if marks.all(it => it.outcome is :passed | :not_tested) { result == 0 }

  if marks.any(it => it.outcome is :serious_fault) { return waits.after_serious_fault }
  if marks.any(it => it.outcome is :failed) { waits.after_failure } else { 0 }
}
