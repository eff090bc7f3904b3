import ./samples { inspection, loading, march, passed, reversing }

fn lines_of(standings: [Standing; 3]) -> List<Line> {
  sections = [inspection, loading, reversing]
  List.filled_by(3, at => Line { section: sections[at], standing: standings[at] })
}

test "passes that were never valid together don't qualify anyone" {
  lines = lines_of([passed(1, 20), passed(1, 10), passed(11, 10)])
  expect not qualifies_on(lines, march(each(1..=31)))
  expect qualifies_on(lines_of([passed(1, 20), passed(1, 10), passed(10, 10)]), march(10))
  expect not qualifies_on([], march(1))
}

test "passes that end together are listed together, soonest first" {
  lines = lines_of([passed(1, 20), passed(1, 10), passed(1, 10)])
  expect expiries_from(lines, march(10)) == [
    Expiry { last_day: march(10), names: ["Loading", "Reversing"], due_afterward: 2 },
    Expiry { last_day: march(20), names: ["Inspection"], due_afterward: 3 },
  ]

  expect expiries_from(lines, march(11)).map(it => it.last_day) == [march(20)]
  expect expiries_from(lines, march(21)).is_empty()
}

// That happens if the lead moves the time zone west while an attempt is open.
test "a pass that only begins tomorrow isn't counted in a later attempt's size" {
  lines = lines_of([passed(1, 10), passed(3, 20), :untested])
  expect expiries_from(lines, march(2))
    == [Expiry { last_day: march(10), names: ["Inspection"], due_afterward: 2 }]
}

type Length = Int where 1 <= it <= 12

test "the warnings agree with the attempt that each later day would bring" (lengths: [Length?; 3]) {
  standings = lengths.map(it => if it is some(days) { passed(1, days) } else { Standing.untested })
  lines = lines_of([standings[0], standings[1], standings[2]])
  expiries = expiries_from(lines, march(3))
  for day in 3..=14 {
    (today, tomorrow) = (due_on(lines, march(day)), due_on(lines, march(day + 1)))
    lost = tomorrow.filter(it => not today.has(it)).map(it => Text(it.section.terms.name))
    expected = Expiry { last_day: march(day), names: lost, due_afterward: tomorrow.size }
    expect expiries.filter(it => it.last_day == march(day)) == [expected].filter(_ => lost.size > 0)
  }
}
