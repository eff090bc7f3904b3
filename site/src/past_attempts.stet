// The attempts that have been saved, with each mark and note, those that were abandoned, and the
// serious faults that have been reported.
import locale
import ../../src/decisions
import ../../src/history { AbandonedAttempt, PastAttempt, PastMark, PastReport, PastStrike }
import ../../src/progress { Progress, TraineePage }
import ../../src/record { Reason }
import ./badges { CanceledIcon, OutcomeIcon }
import ./reason_button { ReasonButton }
import ./words

pub view PastAttempts(shown: TraineePage) {
  if not (shown.attempts.is_empty() and shown.abandoned.is_empty() and shown.reports.is_empty()) {
    <section class="stack">
      <h2>"Past attempts"</h2>
      for report in shown.reports {
        <AttemptsAfter report_number={report.number} shown={shown}/>
        <ReportCard report={report} progress={shown.progress}/>
      }
      <AttemptsAfter report_number={0} shown={shown}/>
    </section>
  }
}

// The attempts that were started between that report and the next.
view AttemptsAfter(report_number: Int, shown: TraineePage) {
  live attempts = shown.attempts.filter(it => it.after_report == report_number)
  live abandoned = shown.abandoned.filter(it => it.after_report == report_number)

  for attempt in @attempts {
    <AbandonedCards abandoned={@abandoned.filter(it => it.after_number == attempt.number)}/>
    <AttemptCard attempt={attempt} progress={shown.progress}/>
  }
  <AbandonedCards
    abandoned={@abandoned.filter(it => @attempts.all(saved => it.after_number < saved.number))}
  />
}

view ReportCard(report: PastReport, progress: Progress) {
  live is_struck = report.strike is not none

  <article class="card stack past-attempt report" class.struck={@is_struck}>
    <header class="row">
      <h3>"Serious fault in {report.section}"</h3>
      <p class="muted">
        "{words.full_date(report.day)}, reported by {report.author}"
        if report.entered_on != report.day { " on {words.full_date(report.entered_on)}" }
      </p>
      if progress.may_strike_reports and report.is_strikable {
        <StrikeButton
          label="Strike out the report…"
          what="this report"
          on.strike={
            await Server.decisions.strike_out_report(progress.trainee_id, report.number, value)
          }
        >
          "This is for a fault in {report.section} that was reported wrongly. Passes and the earliest date will be as if it hadn't been, and a qualification that it withdrew may return."
        </StrikeButton>
      }
    </header>
    <q>{report.note}</q>
    <p class={if @is_struck { "muted" } else { "alert danger" }}>
      if @is_struck { "Until it was struck out, this" } else { "This" }
      " report took away "
      if report.losses.is_empty() { "no passes." } else { "{words.passes_lost(report.losses)}." }
      if words.why_later_passes_go(report.losses, is_over: @is_struck) is some(why) { " {why}" }
      if report.against is some(lost) {
        " It {if @is_struck { "stood" } else { "stands" }} against the qualification of {words.full_date(lost.qualified_on)}, withdrawn on {words.full_date(lost.withdrawn_on)}."
      }
    </p>
    if report.strike is some(strike) { <StrikeNotice strike={strike}/> }
  </article>
}

view StrikeNotice(strike: PastStrike) {
  <p class="alert">
    "Struck out by {strike.lead} on {words.full_date(strike.day)}: {strike.reason}"
  </p>
}

view AbandonedCards(abandoned: List<AbandonedAttempt>) {
  for at, attempt in abandoned key at {
    <article class="card stack past-attempt abandoned">
      <header class="row">
        <h3>"Abandoned attempt"</h3>
        <p class="muted">"{words.full_date(attempt.started_on)}, started by {attempt.assessor}"</p>
      </header>
      <p>"It was to test {locale.list(attempt.sections)}."</p>
      <p class="alert">
        "Abandoned by {attempt.abandoned_by} on {words.full_date(attempt.abandoned_on)}: {attempt.reason}"
      </p>
    </article>
  }
}

view AttemptCard(attempt: PastAttempt, progress: Progress) {
  <article class="card stack past-attempt" class.struck={attempt.strike is not none}>
    <header class="row">
      <h3>"Attempt {attempt.number}"</h3>
      <p class="muted">
        "{words.full_date(attempt.started_on)}, with {attempt.assessor}"
        if attempt.saved_on != attempt.started_on {
          ", saved on {words.short_date(attempt.saved_on, progress.today)}"
        }
      </p>
      if progress.strikable_number == attempt.number {
        <StrikeButton
          label="Strike out…"
          what="attempt {attempt.number}"
          on.strike={await Server.decisions.strike_out(progress.trainee_id, attempt.number, value)}
        >
          "This is for an attempt that was recorded wrongly. Its passes, cancellations and wait stop counting, and so does any qualification."
        </StrikeButton>
      }
    </header>
    <ul class="past-marks">
      for mark in attempt.marks { <MarkItem mark={mark}/> }
    </ul>
    if attempt.strike is some(strike) {
      <StrikeNotice strike={strike}/>
    } else if not attempt.canceled.is_empty() {
      <p class="alert danger">"This attempt canceled {words.passes_in(attempt.canceled)}."</p>
    }
  </article>
}

view MarkItem(mark: PastMark) {
  <li>
    if mark.is_canceled { <CanceledIcon/> } else { <OutcomeIcon outcome={mark.outcome}/> }
    <div>
      <strong>{mark.name}</strong>
      <small>
        if mark.is_canceled { "Pass, then canceled" } else { {mark.outcome.label} }
      </small>
      if not mark.note.is_blank() { <q>{mark.note}</q> }
    </div>
  </li>
}

view StrikeButton(label: Text, what: Text, children: view(), on.strike: Reason) {
  <ReasonButton
    class="ghost small end"
    label={label}
    question="Strike out {what}"
    accept="Strike it out"
    on.accept={await on.strike(value)}
  >
    children()
    " It stays on the record with your reason, and this can't be undone."
  </ReasonButton>
}
