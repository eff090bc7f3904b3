// What a trainee's standing in each section means for the days ahead.
import time { Date }
import ./marking { Fault, Mark, Pass, Standing, Taken, days_after, is_linked_to_fault, passes }
import ./plan { Section }

// One section of the test, and where a trainee stands in it.
pub data Line { section: Section, standing: Standing }

// The sections of an attempt on that day.
pub fn due_on(lines: [Line], day: Date) -> List<Line> {
  // Nothing is retested that needn't be, and nothing is left out that's needed.
  claim every line in result { lines.has(line) and not line.standing.is_valid_on(day) }
  claim every line in lines { line.standing.is_valid_on(day) or result.has(line) }
  claim result.size == lines.count(it => not it.standing.is_valid_on(day))

  lines.filter(it => not it.standing.is_valid_on(day))
}

pub fn qualifies_on(lines: [Line], day: Date) -> Bool {
  claim result == (lines.size > 0 and every line in lines { line.standing.is_valid_on(day) })

  not lines.is_empty() and lines.all(it => it.standing.is_valid_on(day))
}

// Whether these marks, judged on that day, qualify a trainee, if `lines` is where they leave them.
// Every pass can be held despite a bad mark, if its section was removed while the attempt was open.
// `reported` has the faults that were reported meanwhile.
pub fn attempt_qualifies(lines: [Line], marks: [Mark], reported: [Fault], day: Date) -> Bool {
  qualifies_on(lines, day)
    and reported.is_empty()
    and not marks.any(it => it.outcome.is_failure_or_fault())
}

pub fn after_attempt(lines: [Line], marks: [Mark], day: Date) -> List<Line> {
  lines.map(it => Line { ..it, standing: it.standing.after(it.section.id, marks, day) })
}

pub fn after_faults(lines: [Line], faults: [Fault]) -> List<Line> {
  lines.map(line => {
    var standing = line.standing
    for fault in faults { standing = standing.after_fault(line.section.id, fault) }
    Line { ..line, standing }
  })
}

// A reported section or a linked one, under its name at the time, and what the report takes there.
pub data Reached { id: Int, name: Text, taken: Taken }

pub fn reached_by(lines: [Line], fault: Fault) -> List<Reached> {
  lines.filter(it => fault.reaches(it.section.id)).map(it => Reached {
    id: it.section.id,
    name: it.section.terms.name,
    taken: it.standing.loss_to(it.section.id, fault),
  })
}

// Those of these sections in which a pass is taken.
pub fn losses(reached: [Reached]) -> List<Reached> {
  reached.filter(it => it.taken is not :nothing)
}

// The sections whose passes, old or new, these marks cancel.
pub fn canceled_by(lines: [Line], marks: [Mark], day: Date) -> List<Section> {
  claim every section in result { is_linked_to_fault(marks, section.id) }

  // A pass from an earlier attempt is listed if it was still valid, and one from these marks
  // always.
  claim every line in lines {
    id = line.section.id
    had_pass = line.standing.is_valid_on(day) or passes(marks, id)
    is_failed = any mark in marks { mark.section.id == id and mark.outcome is :failed }
    if had_pass and not is_failed and is_linked_to_fault(marks, id) { result.has(line.section) }
  }

  claim every section in result {
    passes(marks, section.id)
      or any line in lines { line.section == section and line.standing.is_valid_on(day) }
  }

  without_faults = marks.filter(it => it.outcome is not :serious_fault)
  after_attempt(lines, without_faults, day)
    .filter(
      it => it.standing.is_valid_on(day)
        and marking.fault_canceling(marks, it.section.id) is not none
    )
    .map(it => it.section)
}

// Passes that end on the same day, and the size of an attempt on the day after.
pub data Expiry { last_day: Date, names: List<Text>, due_afterward: Int }

// The passes that are valid on `day` and would be lost by waiting, soonest first.
pub fn expiries_from(lines: [Line], day: Date) -> List<Expiry> {
  claim every at in 1..result.size { result[at - 1].last_day < result[at].last_day }

  // Nobody loses a pass without a warning.
  claim every line in lines {
    not covers(line, day.day_number())
      or any expiry in result { ends_on(line, day, expiry.last_day) }
  }

  // A warning names just the passes that end on its day, and there's always one.
  claim every expiry in result {
    ending = lines.filter(it => ends_on(it, day, expiry.last_day))
    ending.size > 0 and expiry.names == ending.map(it => Text(it.section.terms.name))
  }

  claim every expiry in result {
    expiry.due_afterward == lines.count(it => not covers(it, expiry.last_day.day_number() + 1))
  }

  last_days_from(lines, day).map(last_day => expiry_on(lines, day, last_day))
}

fn last_days_from(lines: [Line], day: Date) -> List<Date> {
  claim every at in 1..result.size { result[at - 1] < result[at] }
  claim every line in lines {
    not covers(line, day.day_number()) or any last_day in result { ends_on(line, day, last_day) }
  }

  claim every last_day in result {
    any line in lines { ends_on(line, day, last_day) }
  }

  var last_days = lines.filter_map(it => it.last_day_from(day))
  last_days.sort()
  last_days.dedup()
  last_days
}

fn expiry_on(lines: [Line], day: Date, last_day: Date) -> Expiry {
  claim result.last_day == last_day
  claim result.names
    == lines.filter(it => ends_on(it, day, last_day)).map(it => Text(it.section.terms.name))
  claim result.due_afterward == lines.count(it => not covers(it, last_day.day_number() + 1))

  day_after = days_after(last_day, 1)
  Expiry {
    last_day,
    names: lines
      .filter(it => it.last_day_from(day) == last_day)
      .map(it => Text(it.section.terms.name)),
    due_afterward: lines.count(it => not it.standing.is_valid_on(day_after)),
  }
}

// The last day of this line's pass, or none unless it has one that's valid on `day`.
fn Line.last_day_from(self, day: Date) -> Date? {
  claim (result is not none) == covers(self, day.day_number())
  claim every last_day: Date { (result == last_day) == ends_on(self, day, last_day) }

  if @standing is :passed(pass) and pass.is_valid_on(day) { pass.last_day() } else { none }
}

spec fn covers(line: Line, day_number: Int) -> Bool {
  line.standing is :passed(pass) and 0 <= day_number - pass.earned_on.day_number() < pass.days
}

// Whether this line has a pass that's valid on `day` and on `last_day`, but not the day after that.
spec fn ends_on(line: Line, day: Date, last_day: Date) -> Bool {
  covers(line, day.day_number())
    and covers(line, last_day.day_number())
    and not covers(line, last_day.day_number() + 1)
}
