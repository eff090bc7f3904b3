// What a trainee's standing in each section means for the days ahead.
import time { Date }
import ./marking { Mark, Pass, Standing }
import ./plan { Section }

// One section of the test, and where a trainee stands in it.
pub data Line { section: Section, standing: Standing }

// The sections of an attempt on that day.
pub fn due_on(lines: [Line], day: Date) -> List<Line> {
  // Nothing is retested that needn't be, and nothing is left out that's needed.
  claim every line in result { lines.has(line) and not line.standing.is_valid_on(day) }
  claim every line in lines { line.standing.is_valid_on(day) or result.has(line) }
  claim result.size == lines.count(it => not it.standing.is_valid_on(day))

  lines.filter(it => not it.standing.is_valid_on(day))
}

pub fn qualifies_on(lines: [Line], day: Date) -> Bool {
  claim result == (lines.size > 0 and every line in lines { line.standing.is_valid_on(day) })

  not lines.is_empty() and lines.all(it => it.standing.is_valid_on(day))
}

pub fn after_attempt(lines: [Line], marks: [Mark], day: Date) -> List<Line> {
  lines.map(it => Line { ..it, standing: it.standing.after(it.section.id, marks, day) })
}

// The sections whose passes, old or new, these marks cancel.
pub fn canceled_by(lines: [Line], marks: [Mark], day: Date) -> List<Section> {
  without_faults = marks.filter(it => it.outcome is not :serious_fault)
  after_attempt(lines, without_faults, day)
    .filter(
      it => it.standing.is_valid_on(day)
        and marking.fault_canceling(marks, it.section.id) is not none
    )
    .map(it => it.section)
}

// Passes that end on the same day, and the size of an attempt on the day after.
pub data Expiry { last_day: Date, names: List<Text>, due_afterward: Int }

// The passes that are valid on `day` and would be lost by waiting, soonest first.
pub fn expiries_from(lines: [Line], day: Date) -> List<Expiry> {
  var held = lines.filter_map(it => match it.standing {
    :passed(pass) if pass.is_valid_on(day) => some((pass.last_day(), Text(it.section.terms.name)))
    else => none
  })

  held.sort_by(it => it.0)

  var expiries = List<Expiry>(), due = lines.size - held.size
  for (last_day, name) in held {
    if expiries.last()?.last_day != last_day {
      expiries.push(Expiry { last_day, names: [], due_afterward: due })
    }

    due += 1
    edit expiry = expiries[expiries.size - 1]
    expiry.names.push(name)
    expiry.due_afterward = due
  }

  expiries
}
