// Plays generated steps on the real server and on a plain model of NOTES.md, and compares what the
// trainee is told after each. The model counts days of March, and calls none of the app's code.
import calls { Edit }
import time { Date }
import server/scenarios { kill, start, wait }
import ../share/marking { Outcome }
import ../share/outlook { Line }
import ../share/plan { Section, Terms }
import ../share/samples { march }
import ./attempts
import ./decisions
import ./main { play }
import ./progress { TraineePage }
import ./record { Entry }
import ./reports
import ./scenes { Mine, invited, remove_section, set_waits, signed_in }
import ./setup

with scenarios

type Few = Int where 0 <= it <= 3
type DaysBack = Int where -1 <= it <= 8

// A section is chosen by its position, and its outcome by its id. Each wraps around.
type Step =
  | begin
  | save([Outcome; 3])
  | sit([Outcome; 3])
  | sit_well(Few, Outcome)      // All but one section is passed.
  | pass_slowly(is_late: Bool)  // It's saved after 10 hours, or after 14.
  | abandon
  | strike
  | report(Few)
  | report_late(Few, DaysBack)
  | strike_report(from_last: Few)
  | confirm
  | next_day
  | set_waits(Few, Few)
  | add_section
  | rewrite_section(at: Few, extra_days: Few, link: Few)
  | remove_section(Few)
  | restart

// A tick counts the steps, which puts one day's events in order. A pass has that of its attempt's
// start.
data Held { earned_on: Int, last_day: Int, tick: Int }

// What a saved attempt leaves, if there were no reports. Its passes are by their section's id.
data Position { number: Int = 0, tick: Int = 0, passes: Map<Int, Held> = Map(), retry_on: Int = 1 }

data Reported {
  tick: Int,
  day: Int,
  entered_on: Int,
  ids: List<Int>,  // Its own section comes last.
  retry_on: Int,
  is_on_driver: Bool,
  stands: Bool = true,
}

// It's kept until the attempt with that number is struck out.
data Qualification { day: Int, tick: Int, number: Int }

// An abandoned attempt.
data Dropped { after_number: Int, started_on: Date, names: List<Text>, day: Date }

data Model {
  today: Int = 1,
  hour: Int = 9,
  tick: Int = 0,
  start_tick: Int = 0,  // That of the latest attempt to be started.
  hours_open: Int = 0,  // Since the latest attempt was started.
  sections: List<Section> = [],
  next_id: Int = 1,
  waits: (Int, Int) = (2, 7),
  sheet: (Int, List<Section>)? = none,
  saved_count: Int = 0,
  abandoned: List<Dropped> = [],
  positions: List<Position> = [Position {}],  // One more for each attempt that counts.
  reports: List<Reported> = [],
  qualifications: List<Qualification> = [],
}

fn Model.position(self) -> Position { @positions.last() else never }

fn Model.reports_after(self, tick: Int) -> List<Reported> {
  @reports.filter(it => it.stands and it.tick > tick)
}

fn Model.last_day(self, id: Int) -> Int {
  held = copy (@position().passes.get(id) else return 0)
  if @reports_after(held.tick).any(it => it.ids.has(id)) { 0 } else { held.last_day }
}

fn Model.earliest(self) -> Int {
  max(max(@today, @position().retry_on), @reports_after(0).map(it => it.retry_on).max() else 0)
}

fn Model.qualified_on(self) -> Int? {
  @qualifications.first_where(it => @reports_after(it.tick).is_empty())?.day
}

fn Model.qualify(edit self, day: Int) {
  @qualifications.push(Qualification { day, tick: @tick, number: @position().number })
}

fn Model.due(self, day: Int) -> List<Section> { @sections.filter(it => @last_day(it.id) < day) }
fn Model.holds_all(self, day: Int) -> Bool { not @sections.is_empty() and @due(day).is_empty() }
fn Model.is_between_attempts(self) -> Bool { @sheet is none and @qualified_on() is none }

// Each of these returns whether it's allowed.
fn Model.begin(edit self) -> Bool {
  due = @due(@today)
  if not @is_between_attempts() or @earliest() > @today or due.is_empty() { return false }
  @sheet = (@today, due)
  @hours_open = 0
  @start_tick = @tick
  true
}

fn Model.save(edit self, outcomes: [Outcome]) -> Bool {
  (started_on, tested) = copy (@sheet else return false)
  if outcomes.all(it => it is :not_tested) { return false }

  var passes = @position().passes
  for at, part in tested {
    if outcomes[at] is :passed {
      passes[part.id] = Held {
        earned_on: started_on,
        last_day: started_on + part.terms.pass_days - 1,
        tick: @start_tick,
      }
    }
  }

  for at, part in tested {
    if outcomes[at] is :serious_fault {
      for id in part.terms.cancels { _ = passes.swap_remove(id) }
    }
  }

  days = if outcomes.has(:serious_fault) {
    @waits.1
  } else if outcomes.has(:failed) {
    @waits.0
  } else {
    0
  }

  @saved_count += 1
  @positions.push(Position {
    number: @saved_count,
    tick: @start_tick,
    passes,
    retry_on: @today + days,
  })

  @sheet = none
  day = if @hours_open <= 12 { started_on } else { @today }
  is_clean =
    outcomes.all(it => it is :passed | :not_tested) and @reports_after(@start_tick).is_empty()
  if @holds_all(day) and is_clean { @qualify(day) }
  true
}

fn Model.abandon(edit self) -> Bool {
  (started_on, tested) = @sheet.take() else return false
  names = tested.map(it => Text(it.terms.name))
  @abandoned.push(Dropped {
    after_number: @saved_count,
    started_on: march(started_on),
    names,
    day: march(@today),
  })

  true
}

fn Model.strike(edit self) -> Bool {
  if @sheet is not none or @positions.size == 1 { return false }
  struck = @positions.pop() else never
  @qualifications.retain(it => it.number != struck.number)
  true
}

fn Model.report(edit self, part: Section, day: Int) -> Bool {
  if day > @today or day < @today - 7 { return false }
  @reports.push(Reported {
    tick: @tick,
    day,
    entered_on: @today,
    ids: part.terms.cancels + [part.id],
    retry_on: day + @waits.1,
    is_on_driver: not @qualifications.is_empty(),
  })

  true
}

fn Model.strike_report(edit self, at: Int) -> Bool {
  report = copy (@reports.get(at) else return false)
  latest_start = if @sheet is none { @position().tick } else { @start_tick }
  if not report.stands or latest_start > report.tick { return false }
  @reports[at].stands = false
  true
}

fn Model.confirm(edit self) -> Bool {
  if not @is_between_attempts() or not @holds_all(@today) { return false }
  @qualify(@today)
  true
}

// ## Taking each step in both

// A fault can be in February, whose last day is 0.
fn date_of(day: Int) -> Date { march(1).plus_days(day - 1) else never }

fn page(mine: Mine) -> TraineePage { mine.ann.send(Server.progress.of_trainee(mine.ann_id)) }

fn sheet_id(mine: Mine) -> Text {
  mine.sam.send(Server.progress.of_trainee(mine.ann_id)).progress.open?.sheet_id else "none"
}

fn begin(mine: Mine, edit model: Model) {
  expect (mine.sam.send(Server.attempts.start(mine.ann_id)) succeeds) == model.begin()
}

fn save(mine: Mine, edit model: Model, outcomes: [Outcome]) {
  tested = copy (model.sheet?.1 else [])
  entries =
    tested.map(it => Entry { section_id: it.id, outcome: outcomes[it.id % 3], note: "Seen" })
  saving = Server.attempts.save(mine.ann_id, sheet_id(mine), entries)
  expect (mine.sam.send(saving) succeeds) == model.save(entries.map(it => it.outcome))
}

// A serious fault in it cancels the section before it.
fn add_section(mine: Mine, edit model: Model) {
  id = model.next_id
  cancels: List<Int> = if model.sections.last() is some(last) { [last.id] } else { [] }
  terms = Terms { name: "Part {id}", pass_days: 2 + id % 3, cancels }
  mine.lead.send(Server.setup.add_section(terms))
  model.sections.push(Section { id, terms })
  model.next_id += 1
}

fn rewrite_section(mine: Mine, edit model: Model, at: Int, pass_days: Int, link: Int) {
  was = copy model.sections[at]
  cancels: List<Int> = if link == at { [] } else { [model.sections[link].id] }
  terms = Terms { name: "{was.terms.name}+", pass_days, cancels }
  _ = mine.lead.send(Server.setup.change_section(was.id, Edit.of(was.terms, terms)))
  model.sections[at].terms = terms
}

fn drop_section(mine: Mine, edit model: Model, at: Int) {
  id = model.sections.remove(at).id
  remove_section(mine.lead, id)
  for edit other in model.sections { other.terms.cancels.retain(it => it != id) }
}

fn pass_time(edit model: Model, hours: Int) {
  wait(1h * hours)
  model.today += (model.hour + hours) / 24
  model.hour = (model.hour + hours) % 24
  model.hours_open += hours
}

fn take_step(mine: Mine, edit model: Model, step: Step) {
  (id, count) = (mine.ann_id, model.sections.size)
  model.tick += 1
  match step {
    :begin => begin(mine, edit model)
    :save(outcomes) => save(mine, edit model, outcomes)
    :sit(outcomes) => {
      begin(mine, edit model)
      save(mine, edit model, outcomes)
    }
    :sit_well(at, outcome) => {
      begin(mine, edit model)
      save(mine, edit model, List.filled_by(3, other => if other == at {
        outcome
      } else {
        :passed
      }))
    }
    :pass_slowly(is_late) => {
      begin(mine, edit model)
      pass_time(edit model, if is_late { 14 } else { 10 })
      save(mine, edit model, [:passed, :passed, :passed])
    }
    :abandon => {
      abandoning = Server.attempts.abandon(id, sheet_id(mine), "Rain")
      expect (mine.sam.send(abandoning) succeeds) == model.abandon()
    }
    :strike => {
      striking = Server.decisions.strike_out(id, model.position().number, "A slip")
      expect (mine.lead.send(striking) succeeds) == model.strike()
    }
    :report(at) => if count > 0 {
      part = copy model.sections[at % count]
      mine.sam.send(Server.reports.add(id, part.id, "Seen"))
      expect model.report(part, model.today)
    }
    :report_late(at, days_back) => if count > 0 {
      (part, day) = (copy model.sections[at % count], model.today - days_back)
      reporting = Server.reports.add(id, part.id, "Seen", day: date_of(day))
      expect (mine.sam.send(reporting) succeeds) == model.report(part, day)
    }
    :strike_report(from_last) => {
      at = model.reports.size - 1 - from_last % max(1, model.reports.size)
      striking = Server.decisions.strike_out_report(id, at + 1, "A slip")
      expect (mine.lead.send(striking) succeeds) == model.strike_report(at)
    }
    :confirm => expect (mine.lead.send(Server.decisions.confirm_qualification(id)) succeeds)
      == model.confirm()
    :next_day => pass_time(edit model, 24)
    :set_waits(one, other) => {
      model.waits = (min(one, other), max(one, other))
      set_waits(mine.lead, model.waits.0, model.waits.1)
    }
    :add_section => add_section(mine, edit model)
    :rewrite_section(at, extra_days, link) => if count > 0 {
      rewrite_section(mine, edit model, at % count, 1 + extra_days, link % count)
    }
    :remove_section(at) => if count > 0 { drop_section(mine, edit model, at % count) }
    :restart => {
      kill()
      start([])
    }
  }
}

// A pass from the latest attempt is canceled by the first linked report whose fault came before it
// expired. A report in the pass's own section gives another reason. The reason has the day of
// entry if the pass came after the fault.
fn compare_canceled(lines: [Line], model: Model) {
  for line in lines {
    id = line.section.id
    held = copy (model.position().passes.get(id) else continue)
    reaching = model.reports_after(held.tick).filter(it => it.ids.has(id))
    if held.tick != model.position().tick or reaching.any(it => it.ids.last() == id) { continue }
    days = if line.standing is :canceled(day, _, lost) {
      some((day, lost?.days_late))
    } else {
      none
    }

    expect days == reaching
      .first_where(it => it.day <= held.last_day)
      .map(
        it => (
          date_of(it.day),
          if it.day < held.earned_on { some(it.entered_on - it.day) } else { none },
        )
      )
  }
}

fn compare(shown: TraineePage, model: Model) {
  (told, earliest) = (shown.progress, model.earliest())
  expect told.earliest_date == march(earliest)
  expect told.qualified_on == model.qualified_on().map(day => march(day))
  expect (told.withdrawal is not none)
    == (model.qualified_on() is none and model.reports_after(0).any(it => it.is_on_driver))
  expect shown.reports.map(it => it.strike is none).reversed() == model.reports.map(it => it.stands)
  expect shown.reports.map(it => (it.day, it.entered_on)).reversed()
    == model.reports.map(it => (date_of(it.day), march(it.entered_on)))
  compare_canceled(told.lines, model)
  expect told.open?.sections == model.sheet?.1
  expect outlook.due_on(told.lines, told.earliest_date).map(it => it.section) == model.due(earliest)

  expiries = outlook.expiries_from(told.lines, told.earliest_date)
  for day in earliest..=31 {
    ending = model.sections.filter(it => model.last_day(it.id) == day)
    expect expiries.filter(it => it.last_day == march(day)).flat_map(it => copy it.names)
      == ending.map(it => Text(it.terms.name))
  }

  expect model.abandoned.reversed() == shown.abandoned.map(it => Dropped {
    after_number: it.after_number,
    started_on: it.started_on,
    names: it.sections,
    day: it.abandoned_on,
  })

  expect shown.attempts.size == model.saved_count
  expect shown.attempts.filter(it => it.strike is none).map(it => it.number).reversed()
    == model.positions[1..].map(it => it.number)
}

fn play_in_both(steps: [Step]) {
  play(() => {
    (lead, (sam, _), (ann, ann_id)) =
      (signed_in("admin"), invited("Sam", :assessor), invited("Ann"))
    mine = Mine { lead, sam, ann, ann_id }
    var model = Model {}
    for step in [Step.add_section, :add_section, :add_section, :set_waits(0, 1)] {
      take_step(mine, edit model, step)
    }

    pass_time(edit model, 10)  // In the evening, a slow attempt runs past midnight.
    var earlier = page(mine)
    for step in steps {
      take_step(mine, edit model, step)
      shown = page(mine)
      compare(shown, model)

      // How an attempt reads changes only if it's struck out, or a report from while it was open.
      for attempt in shown.attempts.filter(it => it.strike is none) {
        expect attempt.number > earlier.attempts.size
          or earlier.attempts.has(attempt)
          or (step is :strike_report(_) and attempt.number == model.position().number)
      }

      // A report that's struck out names the passes that it named just before.
      for report in shown.reports.filter(it => it.strike is not none) {
        was = earlier.reports.first_where(it => it.number == report.number) else never
        expect report.losses == was.losses
      }

      if step is :add_section
          | :rewrite_section(..)
          | :remove_section(_)
          | :set_waits(..)
          | :next_day
          | :restart {
        expect shown.reports == earlier.reports
      }

      earlier = shown
    }
  })
}

test "the server agrees with a plain model, as the test and the calendar change" (
  steps: [Step; 24],
) {
  set_time_limit(3m)
  play_in_both(steps)
}

// Among all the steps, several reports and strikes seldom meet a qualification.
type Turn = pass | begin | report(Few) | strike_report(Few) | strike | confirm | remove_section

test "the server agrees with the model, as reports are made and struck out" (turns: [Turn; 24]) {
  set_time_limit(3m)
  steps = turns.map(turn => match turn {
    :pass => Step.sit([:passed, :passed, :passed])
    :begin => :begin
    :report(at) => :report(at)
    :strike_report(from_last) => :strike_report(from_last)
    :strike => :strike
    :confirm => :confirm
    :remove_section => :remove_section(0)
  })

  opening: List<Step> = [
    :add_section,
    :add_section,
    :set_waits(0, 0),
    :sit([:passed, :passed, :passed]),
  ]
  play_in_both(opening + steps)
}

// Nor do late reports often meet passes that have only just expired.
test "the server agrees with the model, as faults are reported out of order" (
  reported: [(Few, DaysBack); 5],
  struck: Few,
) {
  set_time_limit(3m)
  opening: List<Step> = [
    :rewrite_section(at: 2, extra_days: 3, link: 0),
    :set_waits(0, 3),
    :sit([:passed, :passed, :passed]),
    :next_day,
    :next_day,
  ]

  // The second and third sections are both linked to the first.
  reporting = reported.flat_map(((at, back)) => [Step.next_day, :report_late(1 + at % 2, back)])
  play_in_both(opening + reporting + [:strike_report(struck)])
}
