// `State.rules` and the mutations both rely on a record's helpers, so they'd share any mistake in
// one. These proofs say what each has to give, in terms of the attempts themselves.
part of record

spec fn not_struck(saved: Record) -> [Attempt] { saved.attempts.filter(it => it.strike is none) }

// The harm is an unsafe driver in a haul truck. So whoever qualifies has shown each skill to an
// assessor, recently enough, and nothing in that attempt or since has called it into question.
pub proof fn nobody_qualifies_unproven(saved: Record, test_plan: Plan, day: Date) {
  claim if outlook.qualifies_on(saved.lines(test_plan), day) {
    test_plan.sections.size > 0 and every section in test_plan.sections {
      standing(not_struck(saved), saved.reports, section.id) is :passed(pass)
        and is_earned(not_struck(saved), saved.reports, section.id, pass)
        and 0 <= day.day_number() - pass.earned_on.day_number() < pass.days
    }
  }
}

// The harm is a driver who is seen to be unsafe, and is trusted on the strength of an older drive.
pub proof fn no_earlier_pass_outlasts_a_report(saved: Record, id: Int) {
  spec attempts = not_struck(saved)
  claim every at, report in saved.reports {
    section = report.fault.section
    if report.strike is none
        and (section.id == id or section.terms.cancels.has(id))
        and standing(attempts, saved.reports, id) is :passed(pass) {
      any attempt in attempts {
        attempt.reports_before > at and earns(attempt.marks, attempt.started_on, id, pass)
      }
    }
  }
}

pub proof fn only_what_is_needed_is_retested(saved: Record, test_plan: Plan, day: Date) {
  spec due = saved.due_sections(test_plan, day)
  claim every section in due {
    test_plan.sections.has(section)
      and not standing(not_struck(saved), saved.reports, section.id).is_valid_on(day)
  }

  claim every section in test_plan.sections {
    due.has(section) or standing(not_struck(saved), saved.reports, section.id).is_valid_on(day)
  }
}

// The harm is a trainee who is sent back for a section that they've just renewed. So the latest
// pass keeps its section out of each attempt for all of its days, whatever came before it.
pub proof fn a_renewed_pass_is_not_retested(saved: Record, test_plan: Plan, id: Int, day: Date) {
  spec attempts = not_struck(saved)
  claim every at, attempt in attempts {
    age = day.day_number() - attempt.started_on.day_number()
    is_fresh = every mark in attempt.marks {
      mark.section.id != id or 0 <= age < mark.section.terms.pass_days
    }

    if passes(attempt.marks, id)
        and is_fresh
        and is_latest_pass(attempts, at, id)
        and is_intact_from(attempts, saved.reports, saved.reports.size, at, id) {
      every section in saved.due_sections(test_plan, day) { section.id != id }
    }
  }
}

// The list that the page draws from has each of the test's sections, once and in order.
pub proof fn each_section_has_its_own_standing(saved: Record, test_plan: Plan) {
  claim saved.lines(test_plan) == test_plan.sections.map(section => Line {
    section,
    standing: standing(not_struck(saved), saved.reports, section.id),
  })
}

// The earliest date is today, unless the latest attempt or a report that stands has set a later
// one.
pub proof fn the_longest_wait_sets_the_earliest_date(saved: Record, today: Date) {
  spec earliest = saved.earliest_date(today)
  claim earliest >= today
  claim every report in saved.reports { report.strike is not none or earliest >= report.retry_on }
  claim every at, attempt in saved.attempts {
    not is_latest_to_count(saved.attempts, at) or earliest >= attempt.retry_on
  }

  claim earliest == today
    or (any report in saved.reports { report.strike is none and earliest == report.retry_on })
    or any at, attempt in saved.attempts {
      is_latest_to_count(saved.attempts, at) and earliest == attempt.retry_on
    }
}

spec fn is_latest_to_count(attempts: [Attempt], at: Int) -> Bool {
  every other in 0..attempts.size {
    other < at or (attempts[other].strike is none) == (other == at)
  }
}

pub proof fn what_is_entered_is_what_is_saved(
  sheet: Sheet,
  entries: [Entry],
  waits: Waits,
  today: Date,
) {
  claim if (some(sheet.marked(entries, waits, today)) catch _ { none }) is some(attempt) {
    attempt.marks.map(it => (it.section.id, it.outcome, it.note))
      == entries.map(it => (it.section_id, it.outcome, it.note))
  }
}
