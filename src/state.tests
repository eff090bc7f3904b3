// These tests break each rule in `State.rules` on purpose. The mutations never do, so nothing else
// would notice if a rule were weakened or removed.
import ../share/marking { Mark, Outcome }
import ../share/plan { Section, Terms, Waits }
import ../share/samples { loading, march }
import ./record {
  Attempt, Sheet, Strike, Withdrawal, begin, finish, on_night_shift, sit, small_plan,
}

const trainee = Role.trainee.rank()
const assessor = Role.assessor.rank()
const lead = Role.lead.rank()

// Returns the first rule that's broken if this person makes this edit, or "" if none is.
fn broken_by(
  user_id: Str,
  rank: Int,
  before: State,
  make_edit: fn(edit State),
  made_at: Moment = Moment.epoch(),
) -> Text {
  var after = copy before, tx = saved_state.fake_tx(user_id, made_at, rank)
  make_edit(edit after)
  saved_state.run_rules(before, after, edit tx)
  if tx.broken_rule is some(rule) { "{rule.text()}" } else { "" }
}

// ## Names

fn with_ann(has_record: Bool = false) -> State {
  var db = State {}
  db.names.put("ann", "Ann")
  if has_record { db.put_record("ann", Record {}) }
  db
}

fn add_ann(edit db: State) { db.names.put("ann", "Ann") }
fn rename_ann(edit db: State) { db.names.put("ann", "Bo") }
fn remove_ann(edit db: State) { db.names.remove("ann") }

test "only staff can set someone else's name" {
  expect broken_by("ann", trainee, State {}, add_ann) == ""
  expect broken_by("bo", trainee, State {}, add_ann).contains("only staff change a name")
  expect broken_by("bo", assessor, State {}, add_ann) == ""
}

test "a trainee can't change even their own name" {
  expect broken_by("lee", lead, with_ann(), rename_ann) == ""
  expect broken_by("ann", trainee, with_ann(), rename_ann).contains("only staff change a name")
}

test "only the training lead renames someone who has a record" {
  expect broken_by("lee", lead, with_ann(has_record: true), rename_ann) == ""
  expect broken_by("sam", assessor, with_ann(), rename_ann) == ""
  expect broken_by("sam", assessor, with_ann(has_record: true), rename_ann).contains("lead renames")
}

test "someone who has a record is never removed" {
  expect broken_by("lee", lead, with_ann(), remove_ann) == ""
  expect broken_by("lee", lead, with_ann(has_record: true), remove_ann).contains("never removed")
}

// ## The test

test "only the training lead changes the test" {
  expect broken_by("lee", lead, State {}, db => db.plan.next_id += 1) == ""
  expect broken_by("sam", each(trainee, assessor), State {}, db => db.plan.next_id += 1)
    .contains("lead changes the test")
}

// Whether the lead may make this edit to the three-section test.
fn is_allowed_plan(make_edit: fn(edit Plan)) -> Bool {
  broken_by("lee", lead, State { plan: small_plan() }, db => make_edit(edit db.plan)) == ""
}

fn add_sections(edit draft: Plan, first_id: Int, count: Int) {
  for id in first_id..first_id + count {
    draft.sections.push(Section { id, terms: Terms { name: "Part {id}" } })
  }

  draft.next_id += count
}

test "a section's id is never used twice" {
  expect is_allowed_plan(draft => add_sections(edit draft, 4, 1))
  expect not is_allowed_plan(draft => add_sections(edit draft, each(0, 3, 5), 1))
  expect is_allowed_plan(draft => draft.sections.truncate(2))
  expect not is_allowed_plan(draft => {
    draft.sections.truncate(2)
    draft.next_id = 3
  })
}

test "a test has up to 30 sections, and each link leads to another of them" {
  expect is_allowed_plan(draft => add_sections(edit draft, 4, 27))
  expect not is_allowed_plan(draft => add_sections(edit draft, 4, 28))
  expect is_allowed_plan(draft => draft.sections[0].terms.cancels.push(3))
  expect not is_allowed_plan(draft => draft.sections[0].terms.cancels.push(each(1, 4)))
  expect not is_allowed_plan(draft => draft.sections.remove_range(0, 1))
}

// ## Records

// The first rule that's broken if this person changes Ann's record on that day of March.
fn broken_rule(
  user_id: Str,
  rank: Int,
  day: Int,
  was: Record,
  now: Record,
  waits: Waits = Waits {},
  time_of_day: Duration = 0s,
) -> Text {
  var before = State { plan: Plan { ..small_plan(), waits } }
  before.put_record("ann", was)
  made_at = march(day).start_of_day() + time_of_day
  broken_by(user_id, rank, before, db => db.put_record("ann", now), made_at: made_at)
}

// Ann failed Reversing on March 1. She may try again from the 3rd, and Loading lasts to the 10th.
fn failed_once() -> Record {
  var ann = Record {}
  sit(edit ann, march(1), [:passed, :passed, :failed])
  ann
}

fn retesting(day: Int) -> Record {
  var ann = failed_once()
  begin(edit ann, march(day))
  ann
}

fn retested(started: Int, saved: Int, outcome: Outcome) -> Record {
  var ann = retesting(started)
  finish(edit ann, march(saved), [outcome])
  ann
}

test "only staff change a record, and never their own" {
  expect broken_rule("sam", assessor, 5, failed_once(), retesting(5)) == ""
  expect broken_rule("sam", trainee, 5, failed_once(), retesting(5)).contains("only staff change")
  expect broken_rule("ann", lead, 5, retesting(5), failed_once()).contains("never their own")
}

test "a saved attempt is never changed or removed" {
  var improved = failed_once()
  improved.attempts[0].marks[2].outcome = :passed
  expect broken_rule("lee", lead, 5, failed_once(), improved).contains("never changed")
  expect broken_rule("lee", lead, 5, failed_once(), Record {}).contains("never changed")
}

test "an attempt is saved once, by the assessor who started it" {
  saved = retested(5, 5, :failed)
  var still_open = copy saved, padded = copy saved
  still_open.sheet = retesting(5).sheet
  padded.attempts[1].marks.push(Mark { section: loading, outcome: :passed })
  expect broken_rule("sam", assessor, 5, retesting(5), saved) == ""
  expect broken_rule("lee", lead, 5, retesting(5), saved).contains("saved once")
  expect broken_rule("sam", assessor, 5, failed_once(), saved).contains("saved once")
  expect broken_rule("sam", assessor, 5, retesting(5), still_open).contains("saved once")
  expect broken_rule("sam", assessor, 5, retesting(5), padded).contains("saved once")
}

test "the lead's wait for an attempt's worst mark runs from its saving" {
  waits = Waits { after_failure: 3, after_serious_fault: 9 }
  (outcome, right_day) =
    each((Outcome.passed, 12), (Outcome.failed, 15), (Outcome.serious_fault, 21))
  var saved = retesting(11)
  finish(edit saved, march(12), [:passed, outcome])
  for day in 11..=22 {
    saved.attempts[1].retry_on = march(day)
    broken = broken_rule("sam", assessor, 12, retesting(11), saved, waits: waits)
    expect if day == right_day { broken == "" } else { broken.contains("the lead's wait") }
  }

  saved.attempts[1] = Attempt {
    ..saved.attempts[1],
    saved_on: march(11),
    retry_on: march(right_day),
  }

  expect broken_rule("sam", assessor, 12, retesting(11), saved, waits: waits).contains("its saving")
}

test "no attempt is saved on a day before its start, even if the calendar is put back" {
  expect broken_rule("sam", assessor, 4, retesting(5), retested(5, 5, each(:passed, :failed))) == ""

  var backdated = retested(5, 5, :failed)
  backdated.attempts[1] = Attempt {
    ..backdated.attempts[1],
    saved_on: march(4),
    retry_on: march(6),
  }

  expect broken_rule("sam", assessor, 4, retesting(5), backdated).contains("before its start")

  // The qualification can't be held back on the grounds that it's only the 4th.
  expect broken_rule("sam", assessor, 4, retesting(5), holding_every_pass()).contains("comes from")
}

test "nobody takes over an open attempt" {
  var taken = failed_once()
  taken.start(small_plan(), "second", "lee", march(5), march(5).start_of_day())
  expect broken_rule("lee", lead, 5, retesting(5), abandoned_by("lee")) == ""
  expect broken_rule("lee", lead, 5, retesting(5), taken).contains("takes over")
  expect broken_rule("kim", assessor, 5, retesting(5), abandoned_by("kim")).contains("takes over")
}

// Ann's retest was started and abandoned on March 5.
fn abandoned_by(staff_id: Str) -> Record {
  var ann = retesting(5)
  ann.abandon("sheet", staff_id, march(5), "Truck broke down.")
  ann
}

test "an attempt stays open until it's on the record" {
  expect broken_rule("lee", lead, 5, retesting(5), failed_once()).contains("stays open until")

  still_open = Record { ..abandoned_by("lee"), sheet: retesting(5).sheet }
  expect broken_rule("lee", lead, 5, retesting(5), still_open).contains("stays open until")
}

test "an abandoned attempt is never changed or removed" {
  var reworded = abandoned_by("lee")
  reworded.abandoned[0].reason = "Rain"
  for now in [reworded, failed_once()] {
    expect broken_rule("lee", lead, 5, abandoned_by("lee"), now)
      .contains("abandoned attempt is never")
  }
}

test "abandoning is recorded as it happened" {
  var wrong = abandoned_by("sam")
  expect broken_rule("sam", assessor, each(4, 5), retesting(5), wrong) == ""

  edit entry = wrong.abandoned[0]
  match each(0..4) {
    0 => entry.staff_id = "lee"
    1 => entry.day = march(6)
    2 => entry.saved_before = 0
    else => entry.sheet.sections = [loading]
  }

  expect broken_rule("sam", assessor, 5, retesting(5), wrong).contains("as it happened")
}

test "an attempt has exactly the sections with no valid pass" {
  var wrong = retesting(11)
  if edit wrong.sheet is some(sheet) { sheet.sections = each([loading], small_plan().sections) }
  expect broken_rule("sam", assessor, 11, failed_once(), retesting(11)) == ""
  expect broken_rule("sam", assessor, 11, failed_once(), wrong).contains("exactly the sections")
  expect broken_rule("sam", assessor, 11, failed_once(), retesting(10)).contains("exactly the")
}

test "no attempt starts before its earliest date" {
  var early = retesting(3)
  if edit early.sheet is some(sheet) {
    sheet = Sheet { ..sheet, started_on: march(2), started_at: march(2).start_of_day() }
  }

  expect broken_rule("sam", assessor, 3, failed_once(), retesting(3)) == ""
  expect broken_rule("sam", assessor, 2, failed_once(), early).contains("earliest date")
}

test "qualifying takes a valid pass in every section on one day" {
  expect broken_rule("sam", assessor, 10, retesting(10), retested(10, 10, :passed)) == ""
  stale = Record { ..retested(10, 11, :passed), qualified_on: march(each(10, 11)) }
  expect broken_rule("sam", assessor, 11, retesting(10), stale).contains("qualifying")
}

test "a night shift qualifies on the day it began, if it's saved within 12 hours" {
  var qualified = on_night_shift()
  finish(edit qualified, march(11), [:passed])
  (open, held_back) = (on_night_shift(), Record { ..qualified, qualified_on: none })
  expect broken_rule("sam", assessor, 11, open, qualified, time_of_day: 11h) == ""
  expect broken_rule("sam", assessor, 11, open, held_back, time_of_day: 11h).contains("comes from")
  expect broken_rule("sam", assessor, 11, open, qualified, time_of_day: 11h + 1ms)
    .contains("qualifying")
  expect broken_rule("sam", assessor, 11, open, held_back, time_of_day: 11h + 1ms) == ""
}

test "an attempt keeps the true time of its start" {
  expect broken_rule("sam", assessor, 10, failed_once(), on_night_shift(), time_of_day: 23h) == ""
  expect broken_rule("sam", assessor, 10, failed_once(), on_night_shift(), time_of_day: 9h) != ""
}

test "only the lead strikes an attempt out, in her own name, and its qualification goes too" {
  qualified = retested(5, 5, :passed)
  var struck = copy qualified
  struck.strike_out(2, Strike { lead_id: "lee", day: march(6), reason: "Wrong trainee" })
  expect broken_rule("lee", lead, 6, qualified, struck) == ""
  expect broken_rule("lee", assessor, 6, qualified, struck).contains("never changed")
  expect broken_rule("max", lead, 6, qualified, struck).contains("never changed")
  expect broken_rule("lee", lead, 6, struck, qualified).contains("never changed")

  struck.qualified_on = qualified.qualified_on
  expect broken_rule("lee", lead, 6, qualified, struck).contains("qualifying")
}

// Ann's record on March 5 if Reversing has been passed, but no qualification has been saved.
fn holding_every_pass() -> Record { Record { ..retested(5, 5, :passed), qualified_on: none } }

test "a qualification comes from a saved attempt, or from the lead" {
  qualified = retested(5, 5, :passed)
  expect broken_rule("lee", lead, 5, holding_every_pass(), qualified) == ""
  expect broken_rule("sam", assessor, 5, holding_every_pass(), qualified).contains("comes from")

  // Nor can the lead confirm it over an open attempt, or an assessor hold it back.
  being_assessed = Record { ..holding_every_pass(), sheet: retesting(5).sheet }
  expect broken_rule("lee", lead, 5, being_assessed, qualified).contains("comes from")
  expect broken_rule("sam", assessor, 5, retesting(5), holding_every_pass()).contains("comes from")
}

test "an attempt with a failure or a serious fault qualifies nobody" {
  // The sheet has a section that has since left the test.
  parking = Section { id: 4, terms: Terms { name: "Parking" } }
  var open = retesting(5), saved = holding_every_pass()
  if edit open.sheet is some(sheet) { sheet.sections.push(parking) }
  (outcome, retry_day) = each((Outcome.failed, 7), (Outcome.serious_fault, 12))
  saved.attempts[1].marks.push(Mark { section: parking, outcome })
  saved.attempts[1].retry_on = march(retry_day)
  expect broken_rule("sam", assessor, 5, open, saved) == ""

  saved.qualified_on = march(5)
  expect broken_rule("sam", assessor, 5, open, saved).contains("qualifies nobody")
}

test "a qualification lasts until an attempt is struck out" {
  (qualified, rank) = (retested(5, 5, :passed), each(assessor, lead))
  redated = Record { ..qualified, qualified_on: march(6) }
  expect broken_rule("sam", rank, 6, qualified, holding_every_pass()).contains("lasts until")
  expect broken_rule("sam", rank, 6, qualified, redated).contains("lasts until")
}

test "a qualified trainee has no open attempt" {
  var retaking = holding_every_pass()
  begin(edit retaking, march(11))
  retaking.qualified_on = march(5)
  expect broken_rule("sam", assessor, 11, retested(5, 5, :passed), retaking).contains("no open")
}

// Strikes out those attempts on March 6, whether or not that's allowed.
fn struck_out(saved: Record, numbers: [Int], by: Str = "lee") -> Record {
  var ann = copy saved
  for number in numbers {
    ann.attempts[number - 1].strike = Strike { lead_id: by, day: march(6), reason: "A slip" }
  }

  ann
}

test "only the latest attempt that counts is struck out, on the day that it says" {
  twice = retested(5, 5, :failed)
  expect broken_rule("lee", lead, 6, twice, struck_out(twice, [2])) == ""
  expect broken_rule("lee", lead, 6, struck_out(twice, [2]), struck_out(twice, [1, 2])) == ""
  expect broken_rule("lee", lead, 6, twice, struck_out(twice, [1])).contains("only the latest")
  expect broken_rule("lee", lead, 6, twice, struck_out(twice, [1, 2])).contains("only the latest")
  expect broken_rule("lee", lead, 7, twice, struck_out(twice, [2])).contains("only the latest")
}

test "no attempt is struck out while one is open, or as one is started or saved" {
  (open, closed) = (retesting(6), failed_once())
  for (was, now) in [(open, open), (open, closed), (closed, open)] {
    expect broken_rule("sam", lead, 6, was, struck_out(now, [1], by: "sam")).contains("one is open")
  }

  hidden = struck_out(retested(6, 6, :serious_fault), [2])
  expect broken_rule("sam", assessor, 6, open, hidden).contains("one is open")
}

test "striking out an attempt ends a qualification, even if every pass is still held" {
  var confirmed = retested(5, 5, :passed)
  confirmed.attempts.push(Attempt { ..confirmed.attempts[1], marks: [] })
  renewed = Record { ..struck_out(confirmed, [3]), qualified_on: march(6) }
  expect broken_rule("lee", lead, 6, confirmed, renewed).contains("lasts until")
}

// ## Reports

// On March 6, Kim reports a fault in Loading on that day of March.
fn reported(saved: Record, day: Int = 6) -> Record {
  var ann = copy saved
  ann.report(small_plan(), 2, "kim", march(day), march(6), "Left the cab.")
  ann
}

test "a report is never changed or removed" {
  was = reported(failed_once())
  var reworded = copy was
  reworded.reports[0].note = "Nothing much"
  for now in [reworded, failed_once()] {
    expect broken_rule("lee", lead, 6, was, now).contains("a report is never")
  }
}

test "neither of a report's days ever changes, even as it's struck out" {
  was = reported(failed_once(), day: 4)
  var now = if each(true, false) { without_report(was, 1) } else { copy was }
  if each(true, false) {
    now.reports[0].fault.day = march(5)
  } else {
    now.reports[0].fault.days_late = 1
  }

  expect broken_rule("lee", lead, 6, was, now).contains("a report is never")
}

test "a report's day is today, or up to 7 days earlier" {
  var ann = Record {}
  ann.report(small_plan(), 2, "kim", march(2), march(9), "Left the cab.")
  expect broken_rule("kim", assessor, 9, Record {}, ann) == ""
  expect broken_rule("kim", assessor, each(1, 10), Record {}, ann).contains("up to 7 days")
}

test "a late report's wait runs from the fault, and its withdrawal from the day of entry" {
  qualified = retested(5, 5, :passed)
  var wrong = reported(qualified, day: 4)
  expect broken_rule("kim", assessor, 6, qualified, wrong) == ""

  edit report = wrong.reports[0]
  match each(0..3) {
    0 => report.retry_on = march(13)
    1 => report.fault.days_late = 0
    else => report.against = Withdrawal { ..(report.against else never), withdrawn_on: march(4) }
  }

  expect broken_rule("kim", assessor, 6, qualified, wrong).contains("as it was made")
}

test "a report never brings an earliest date forward" {
  was = reported(failed_once())
  var now = reported(was, day: 1)
  now.reports[1].staff_id = "lee"
  expect broken_rule("lee", lead, 6, was, now) == ""
  expect broken_rule("lee", lead, 6, was, without_report(now, 1)).contains("date forward")
}

// Strikes out that report on March 6, whether or not that's allowed, and does no more.
fn without_report(saved: Record, number: Int, qualified_on: Date? = none) -> Record {
  var ann = Record { ..saved, qualified_on }
  ann.reports[number - 1].reached = saved.reached_by(number - 1)
  ann.reports[number - 1].strike = Strike { lead_id: "lee", day: march(6), reason: "A slip" }
  ann
}

test "only the lead strikes out a report, in her own name, on the day that it says" {
  was = reported(failed_once())
  struck = without_report(was, 1)
  expect broken_rule("lee", lead, 6, was, struck) == ""
  (user_id, rank, day) = each(("lee", assessor, 6), ("max", lead, 6), ("lee", lead, 7))
  expect broken_rule(user_id, rank, day, was, struck).contains("a report is never")
  expect broken_rule("lee", lead, 6, struck, was).contains("a report is never")
}

test "a struck-out report names the same passes for good" {
  was = reported(failed_once())
  var wrong = without_report(was, 1)
  edit reached = wrong.reports[0].reached
  match each(0..4) {
    0 => reached = []
    1 => reached[0].taken = each(:nothing, :later_pass)
    2 => reached[0].name = "Parking"
    else => reached[0].id = 3
  }

  expect broken_rule("lee", lead, 6, was, wrong).contains("same passes for good")
  expect broken_rule("lee", lead, 6, without_report(was, 1), wrong).contains("a report is never")
}

test "no report is struck out while a later attempt is open or counts" {
  var was = reported(retested(5, 5, :failed))
  begin(edit was, march(13))
  if each(true, false) { finish(edit was, march(13), [:failed, :failed, :failed]) }
  expect broken_rule("lee", lead, 6, was, without_report(was, 1)).contains("a later attempt")

  during = reported(retesting(6))
  expect broken_rule("lee", lead, 6, during, without_report(during, 1)) == ""
}

test "a qualification returns with its old date, just when nothing stands against it" {
  once = reported(retested(5, 5, :passed))
  expect broken_rule("lee", lead, 6, once, without_report(once, 1, march(5))) == ""
  for day in [none, some(march(6))] {
    expect broken_rule("lee", lead, 6, once, without_report(once, 1, day)).contains("returns just")
  }

  (was, number) = each(
    (reported(once), 1),
    (reported(once), 2),
    (struck_out(once, [2]), 1),
    (reported(holding_every_pass()), 1),
  )

  expect broken_rule("lee", lead, 6, was, without_report(was, number)) == ""
  expect broken_rule("lee", lead, 6, was, without_report(was, number, march(5)))
    .contains("returns just")
}

test "a report is recorded as it was made, with the qualification that it withdraws" {
  qualified = retested(5, 5, :passed)
  var wrong = reported(qualified)
  expect broken_rule("kim", assessor, 6, qualified, wrong) == ""

  edit report = wrong.reports[0]
  withdrawal = copy (report.against else never)
  match each(0..10) {
    0 => report.staff_id = "sam"
    1 => report.fault.day = march(5)
    2 => report.fault.section.terms.cancels = []
    3 => report.retry_on = march(12)
    4 => report.strike = Strike { lead_id: "kim", day: march(6), reason: "A slip" }
    5 => report.against = none
    6 => report.against = Withdrawal { ..withdrawal, qualified_on: march(1) }
    7 => report.against = Withdrawal { ..withdrawal, withdrawn_on: march(5) }
    8 => report.against = Withdrawal { ..withdrawal, attempt_number: 1 }
    else => report.against = Withdrawal { ..withdrawal, reports_before: 1 }
  }

  expect broken_rule("kim", assessor, 6, qualified, wrong).contains("as it was made")
}

test "a report ends a qualification, and can't make one up" {
  qualified = retested(5, 5, :passed)
  kept = Record { ..reported(qualified), qualified_on: march(5) }
  expect broken_rule("kim", assessor, 6, qualified, kept).contains("a fault is reported")
  expect broken_rule("kim", assessor, 6, holding_every_pass(), reported(qualified))
    .contains("as it was made")
}

test "an attempt can't pass itself off as started after a report" {
  open = reported(retesting(6))
  var saved = copy open, ahead = retesting(6)
  finish(edit saved, march(6), [:passed])
  expect broken_rule("sam", assessor, 6, open, saved) == ""

  saved.attempts[1] = Attempt { ..saved.attempts[1], reports_before: each(0, 1), reports_during: 0 }
  expect broken_rule("sam", assessor, 6, open, saved).contains("saved once")

  if edit ahead.sheet is some(sheet) { sheet.reports_before = 1 }
  expect broken_rule("sam", assessor, 6, failed_once(), ahead).contains("exactly the sections")
}

test "an attempt with a report qualifies nobody, even if it leaves every pass" {
  var with_parking = small_plan(), open = retesting(6)
  with_parking.sections.push(Section { id: 4, terms: Terms { name: "Parking" } })
  open.report(with_parking, 4, "kim", march(6), march(6), "Rolled away.")
  var saved = copy open
  finish(edit saved, march(6), [:passed])
  expect saved.qualified_on is none and broken_rule("sam", assessor, 6, open, saved) == ""

  saved.qualified_on = march(6)
  expect broken_rule("sam", assessor, 6, open, saved).contains("qualifies nobody")
}
