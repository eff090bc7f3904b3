import ./samples { inspection, loading, march, passed, reversing }

fn mark(section: Section, outcome: Outcome) -> Mark { Mark { section, outcome } }

test "a 30-day pass from March 1 is valid through March 30" {
  pass = Pass { earned_on: march(1), days: 30 }
  expect pass.last_day() == march(30)
  expect pass.is_valid_on(march(each(1, 30))) and not pass.is_valid_on(march(31))
  expect not pass.is_valid_on(days_after(march(1), -1))
}

test "a serious fault cancels a linked pass from the same attempt, whichever came first" {
  marks: List<Mark> = [mark(loading, :passed), mark(reversing, :serious_fault)]
  ordered = if each(true, false) { marks } else { marks.reversed() }
  expect Standing.untested.after(loading.id, ordered, march(5))
    == :canceled(march(5), "Reversing", none)
}

test "a serious fault cancels an earlier linked pass, but doesn't chain or run backward" {
  in_reversing = [mark(reversing, :serious_fault)]
  expect passed(1, 10).after(loading.id, in_reversing, march(5))
    == :canceled(march(5), "Reversing", none)
  expect passed(1, 20).after(inspection.id, in_reversing, march(5)) == passed(1, 20)
  expect passed(1, 10).after(reversing.id, [mark(loading, :serious_fault)], march(5))
    == passed(1, 10)
}

test "an ordinary failure cancels nothing" {
  marks = [mark(loading, :passed), mark(reversing, :failed)]
  expect Standing.untested.after(loading.id, marks, march(5)) == passed(5, 10)
  expect Standing.untested.after(reversing.id, marks, march(5)) == :failed(march(5))
}

test "a section with no pass keeps its own reason for a retest" {
  marks = [mark(loading, :not_tested), mark(reversing, :serious_fault)]
  expect Standing.failed(march(1)).after(loading.id, marks, march(5)) == :failed(march(1))
  expect Standing.untested.after(reversing.id, marks, march(5)) == :faulted(march(5), none)
}

test "a fault that's dated today comes last, even if the calendar has been put back" {
  fault = Fault { section: reversing, day: march(10) }
  lapsed = Standing.lapsed(Pass { earned_on: march(1), days: 10 })
  expect lapsed.after_fault(loading.id, fault) == lapsed
  expect Standing.faulted(march(11), none).after_fault(reversing.id, fault)
    == :faulted(march(10), none)
}

test "a second report of the same fault leaves the day of the first" {
  fault = Fault { section: reversing, day: march(2), days_late: 3 }
  once = passed(3, 10).after_fault(reversing.id, fault)
  expect once == :faulted(march(2), LaterPass { earned_on: march(3), days_late: 3 })
  expect once.after_fault(reversing.id, Fault { ..fault, days_late: 4 }) == once
}

test "the worst mark sets the wait" {
  waits = Waits { after_failure: 3, after_serious_fault: 9 }
  expect wait_after([mark(loading, :passed), mark(reversing, :not_tested)], waits) == 0
  expect wait_after([mark(loading, :passed), mark(reversing, :failed)], waits) == 3
  expect wait_after([mark(loading, :failed), mark(reversing, :serious_fault)], waits) == 9
}
