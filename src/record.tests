import ../share/samples { inspection, loading, march, reversing }
import ./standard_test

// Inspection lasts 20 days, and the others 10. The waits are 2 and 7 days.
pub fn small_plan() -> Plan {
  Plan { sections: [inspection, loading, reversing], next_id: 4 }
}

// Starts an attempt for Sam, that long after the day began.
pub fn begin(
  edit record: Record,
  day: Date,
  test_plan: Plan = small_plan(),
  time_of_day: Duration = 0s,
) {
  record.start(test_plan, "sheet", "sam", day, day.start_of_day() + time_of_day)
}

// Saves the open attempt. Its sections get these outcomes, in order.
pub fn finish(edit record: Record, day: Date, outcomes: [Outcome], time_of_day: Duration = 0s) {
  sheet = copy (record.sheet else never)
  entries = List.filled_by(outcomes.size, at => {
    Entry { section_id: sheet.sections[at].id, outcome: outcomes[at], note: "Seen" }
  })

  judged_on = sheet.judging_day(day, day.start_of_day() + time_of_day)
  record.save(small_plan(), sheet.marked(entries, small_plan().waits, day), judged_on)
}

pub fn sit(edit record: Record, day: Date, outcomes: [Outcome]) {
  begin(edit record, day)
  finish(edit record, day, outcomes)
}

fn due(record: Record, day: Date) -> List<Int> {
  record.due_sections(small_plan(), day).map(it => it.id)
}

test "a retest has what was failed, and then whatever goes stale" {
  var record = Record {}
  sit(edit record, march(1), [:passed, :passed, :failed])
  expect record.earliest_date(march(1)) == march(3) and record.earliest_date(march(4)) == march(4)
  expect due(record, march(10)) == [3]
  expect due(record, march(11)) == [2, 3]
  expect due(record, march(21)) == [1, 2, 3]

  sit(edit record, march(10), [:passed])
  expect record.qualified_on == march(10)
}

test "an attempt that's left open doesn't keep an old pass alive" {
  var record = Record {}
  sit(edit record, march(1), [:passed, :passed, :failed])
  begin(edit record, march(10))
  finish(edit record, march(11), [:passed])
  expect record.qualified_on is none and due(record, march(11)) == [2]
  expect due(record, march(20)) == [2, 3]
}

// Loading lasts through March 10, and the retest starts at 23:00 that day.
pub fn on_night_shift() -> Record {
  var record = Record {}
  sit(edit record, march(1), [:passed, :passed, :failed])
  begin(edit record, march(10), time_of_day: 23h)
  record
}

test "an attempt counts for the day it began for 12 hours, and not a moment more" {
  var in_time = on_night_shift(), late = on_night_shift()
  finish(edit in_time, march(11), [:passed], time_of_day: each(0s, 11h))
  finish(edit late, march(11), [:passed], time_of_day: 11h + 1ms)
  expect in_time.qualified_on == march(10) and in_time.attempts[1].saved_on == march(11)
  expect late.qualified_on is none
}

test "an attempt whose time of starting wasn't kept is judged on the day it's saved" {
  var record = on_night_shift()
  if edit record.sheet is some(sheet) { sheet.started_at = none }
  finish(edit record, march(11), [:passed], time_of_day: 30m)
  expect record.qualified_on is none
}

test "a renewal takes the place of an expired pass, with the length that it was earned under" {
  var record = Record {}, shorter = small_plan()
  sit(edit record, march(1), [:passed, :passed, :failed])
  shorter.sections[1].terms.pass_days = 3
  begin(edit record, march(11), test_plan: shorter)
  finish(edit record, march(11), [:passed, :not_tested])
  expect due(record, march(13)) == [3] and due(record, march(14)) == [2, 3]
}

test "a longer pass length doesn't revive an expired pass" {
  var record = Record {}, longer = small_plan()
  sit(edit record, march(1), [:passed, :passed, :failed])
  longer.sections[1].terms.pass_days = 100
  expect record.due_sections(longer, march(11)).map(it => it.id) == [2, 3]
}

test "a serious fault is only said to have canceled a pass that was still valid" {
  var record = Record {}
  sit(edit record, march(1), [:passed, :passed, :failed])
  if each(true, false) {
    sit(edit record, march(10), [:serious_fault])
    expect record.canceled_in(1) == [loading]
  } else {
    sit(edit record, march(11), [:not_tested, :serious_fault])
    expect record.canceled_in(1).is_empty()
  }

  expect record.canceled_in(0).is_empty()
}

type Gap = Int where 0 <= it <= 12
data Visit { days_later: Gap, outcomes: [Outcome; 3] }

// The model counts down the days that each pass and the wait have left, and knows no dates.
test "a record agrees with a plain model" (visits: List<Visit>) {
  var record = Record {}, today = march(1), days_left = [0, 0, 0], wait = 0
  for visit in visits {
    today = days_after(today, visit.days_later)
    for edit left in days_left { left -= visit.days_later }
    wait -= visit.days_later
    tested = [0, 1, 2].filter(at => days_left[at] <= 0)
    outcomes = tested.map(at => visit.outcomes[at])
    expect due(record, today) == tested.map(at => at + 1)

    var tried = copy record
    is_refused = sit(edit tried, today, outcomes) fails _
    expect is_refused == (wait > 0 or outcomes.all(it => it is :not_tested))
    if is_refused { continue }

    record = tried
    for at in tested {
      if visit.outcomes[at] is :passed { days_left[at] = [20, 10, 10][at] }
    }

    for at in tested {
      if visit.outcomes[at] is :serious_fault and at > 0 { days_left[at - 1] = 0 }
    }

    wait = if outcomes.has(:serious_fault) { 7 } else if outcomes.has(:failed) { 2 } else { 0 }
    is_qualified = days_left.all(left => left > 0)
    expect record.qualified_on == if is_qualified { some(today) } else { none }
    if is_qualified { return }
  }
}

type SectionId = Int where 1 <= it <= 6
type DaysBack = Int where 0 <= it <= 2

// The harm is a pass that a serious fault took, with nothing on the record to say so.
test "a pass that an attempt would cancel is put down to it, or to a report, but never both" (
  reported: [(SectionId, DaysBack); 2],
) {
  test_plan = Plan { sections: standard_test.sections(1), next_id: 7 }
  var quiet = Record {}
  begin(edit quiet, march(1), test_plan: test_plan)
  finish(edit quiet, march(1), [:passed, :passed, :passed, :passed, :failed, :passed])
  start = each(20, 21)  // Reversing lasts through March 21.
  begin(edit quiet, march(start), test_plan: test_plan)

  var record = copy quiet
  today = start + each(0, 1)
  for (id, days_back) in reported {
    record.report(test_plan, id, "lee", march(today - days_back), march(today), "Seen")
  }

  finish(edit quiet, march(today), [:serious_fault, :serious_fault])
  finish(edit record, march(today), [:serious_fault, :serious_fault])
  first = each(0, 1)  // The first report that stands.
  if first == 1 {
    record.strike_out_report(1, Strike { lead_id: "lee", day: march(today), reason: "A slip" })
  }

  taken = [first, 1].flat_map(at => outlook.losses(record.reached_by(at))).map(it => it.name)
  left = quiet.canceled_in(1).filter(it => not taken.has(it.terms.name))
  expect record.canceled_in(1) == left

  // A report in the section itself gives it another reason.
  for section in left.filter(it => reported[first..].all(((id, _)) => id != it.id)) {
    expect record.lines(test_plan)[section.id - 1] == quiet.lines(test_plan)[section.id - 1]
  }
}
