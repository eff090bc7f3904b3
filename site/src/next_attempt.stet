// What a trainee has to do next, when they can, and what waiting would cost them.
import locale
import time { Date }
import ../../share/outlook { Line }
import ../../src/progress { OpenAttempt, Progress }
import ./badges { StandingIcon }
import ./words

pub view NextAttempt(progress: Progress) {
  live (today, earliest) = (progress.today, progress.earliest_date)
  live due = outlook.due_on(progress.lines, @earliest)

  <section class="card stack wide next-attempt">
    <h2>"Next attempt"</h2>
    <dl class="figures">
      <div>
        <dt>"Earliest date"</dt>
        <dd>{words.date(@earliest, @today)}</dd>
        <dd class="muted">{words.days_until(@earliest, @today)}</dd>
      </div>
      <div>
        <dt>"Sections to take"</dt>
        <dd>"{@due.size} of {progress.lines.size}"</dd>
        <dd class="muted">
          "{(progress.lines.size - @due.size).with_noun("pass carries", "passes carry")} over"
        </dd>
      </div>
    </dl>
    <DueList lines={@due} day={@earliest} today={@today}/>
  </section>
}

pub view AttemptUnderWay(progress: Progress, open: OpenAttempt) {
  <section class="card stack wide under-way">
    <h2>"Attempt under way"</h2>
    <p>
      "{open.assessor} started it on {words.date(open.started_on, progress.today)}, and only they can save it."
    </p>
    if not open.reported.is_empty() {
      <p class="alert danger">
        {words.cannot_qualify(if progress.is_own { "you" } else { progress.name }, open.reported)}
        if progress.earliest_date > progress.today {
          " The next attempt can't start before {words.date(progress.earliest_date, progress.today)}."
        } else {
          " The wait before the next attempt is already over."
        }
      </p>
    }
    <ul class="list due">
      for section in open.sections { <li><strong>{section.terms.name}</strong></li> }
    </ul>
  </section>
}

pub view DueList(lines: List<Line>, day: Date, today: Date) {
  <ul class="list due">
    for line in lines key line.section.id {
      <li>
        <StandingIcon standing={line.standing} day={day}/>
        <div>
          <strong>{line.section.terms.name}</strong>
          <small>{words.standing(line.standing, day, today)}</small>
        </div>
      </li>
    }
  </ul>
}

pub view CostOfWaiting(progress: Progress) {
  live expiries = outlook.expiries_from(progress.lines, progress.earliest_date)

  <section class="card stack">
    <h2>
      if progress.is_own { "If you wait" } else { "If they wait" }
    </h2>
    if @expiries.first() is some(first) {
      <p class="deadline">
        "The last day to keep every pass is "
        <strong>{words.date(first.last_day, progress.today)}</strong>
        ", {words.days_until(first.last_day, progress.today)}."
      </p>
    } else {
      <p class="muted">"No passes carry over to the next attempt, so waiting loses none."</p>
    }
    <ol class="expiries">
      for expiry in @expiries key expiry.last_day {
        <li>
          <strong>"After {words.date(expiry.last_day, progress.today)}"</strong>
          <span>
            "{locale.list(expiry.names)} {if expiry.names.size == 1 { "expires" } else { "expire" }}"
          </span>
          <small>"The attempt grows to {words.sections(expiry.due_afterward)}"</small>
        </li>
      }
    </ol>
  </section>
}
