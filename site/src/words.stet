// Phrases that several screens use.
import locale
import time { Date }
import ../../share/marking { Fault, LaterPass, Standing }
import ../../share/outlook { Reached }

pub fn days(count: Int) -> Text { count.with_noun("day", "days") }
pub fn sections(count: Int) -> Text { count.with_noun("section", "sections") }

// As in "the passes in Loading and Dumping".
pub fn passes_in(names: [Text]) -> Text {
  "the {if names.size == 1 { "pass" } else { "passes" }} in {locale.list(names)}"
}

pub fn passes_lost(losses: [Reached]) -> Text { passes_in(losses.map(it => it.name)) }

// Why a report takes those of these passes that came after its fault, or none if none did.
pub fn why_later_passes_go(losses: [Reached], is_over: Bool = false) -> Text? {
  names = losses.filter(it => it.taken is :later_pass).map(it => it.name)
  if names.is_empty() { return none }

  (noun, verb, when) = if names.size == 1 {
    ("pass", "goes", "it was")
  } else {
    ("passes", "go", "they were")
  }

  "The later {noun} in {locale.list(names)} {if is_over { "went" } else { verb }} because the fault wasn't yet known when {when} earned."
}

// What these faults, which were reported during an attempt, mean for it.
pub fn cannot_qualify(whom: Str, faults: [Fault]) -> Text {
  names = Set.of(faults.map(it => Text(it.section.terms.name))).keys()
  "A serious fault has been reported in {locale.list(names)}, so this attempt can't qualify {whom}."
}

// As in "Mar 4". It has the year unless that's plain.
pub fn short_date(day: Date, today: Date) -> Text {
  if is_near(day, today) { unbroken(locale.date(day, :month_and_day)) } else { full_date(day) }
}

// As in "Mar 4, 2027".
pub fn full_date(day: Date) -> Text { unbroken(locale.date(day)) }

// As in "March 4, 2027". In a heading on a phone, the year may have to go on the next line.
pub fn long_date(day: Date) -> Text { unbroken(locale.date(day, :long)).replace(",\u{a0}", ", ") }

// A line is never broken at these spaces.
fn unbroken(text: Str) -> Text { text.replace(" ", "\u{a0}") }

// As in "Thu, Mar 4". A far-off date has its year in place of the weekday.
pub fn date(day: Date, today: Date) -> Text {
  short = short_date(day, today)
  if is_near(day, today) { unbroken("{locale.date(day, :short_weekday)}, {short}") } else { short }
}

fn is_near(day: Date, today: Date) -> Bool { time.days_between(today, day).abs() < 180 }

// This counts in days however far off it is, since "in 2 weeks" is too vague for a deadline.
pub fn days_until(day: Date, today: Date) -> Text {
  match time.days_between(today, day) {
    0 => "today"
    1 => "tomorrow"
    count => "in {count} days"
  }
}

// Where a trainee stands in a section. If it's in the attempt on `day`, this says why.
pub fn standing(stands: Standing, day: Date, today: Date) -> Text {
  match stands {
    :untested => "Not tested yet"
    :failed(on) => "Failed on {short_date(on, today)}"
    :faulted(on, lost) => "Serious fault on {fault_days(on, lost, today)}"
    :canceled(on, by, lost) =>
      "Canceled by a serious fault in {by} on {fault_days(on, lost, today)}"
    :lapsed(pass) => "Pass expired after {short_date(pass.last_day(), today)}"
    :passed(pass) => {
      last_day = pass.last_day()
      if last_day >= day { return "Valid through {date(last_day, today)}" }
      if last_day >= today {
        return "Pass expires first, after {short_date(last_day, today)}"
      }

      "Pass expired after {short_date(last_day, today)}"
    }
  }
}

// Without the day of the report, a later pass would seem to have gone before it was earned.
fn fault_days(day: Date, lost: LaterPass?, today: Date) -> Text {
  later = lost else return short_date(day, today)
  reported_on = marking.days_after(day, later.days_late)
  "{short_date(day, today)}, reported on {short_date(reported_on, today)}"
}
