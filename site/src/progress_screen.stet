// One trainee's page, which is their own first screen and which staff open from the roster.
import icons { Icon }
import ../../share/outlook
import ../../src/attempts
import ../../src/decisions
import ../../src/progress { Progress, TraineePage }
import ./badges { Address, StageBadge, WithdrawnBadge }
import ./layout { Shell }
import ./marking_sheet { DropMarks, MarkingSheet }
import ./next_attempt { AttemptUnderWay, CostOfWaiting, DueList, NextAttempt }
import ./past_attempts { PastAttempts }
import ./reason_button { ReasonButton }
import ./report_form { ReportButton }
import ./timeline { Timeline }
import ./words

view TraineeScreen(id: Text) at "/trainees/{id}" in Shell {
  live shown = await Server.progress.of_trainee(id)

  <ProgressPage shown={@shown}/>
}

pub view ProgressPage(shown: TraineePage) {
  <Heading progress={shown.progress}/>
  <AccountNotice progress={shown.progress}/>
  if shown.progress.withdrawal is some(lost) {
    <p class="alert danger">
      "The qualification of {words.full_date(lost.qualified_on)} was withdrawn on {words.full_date(lost.withdrawn_on)}, when a serious fault was reported."
    </p>
  }
  <Outlook
    progress={shown.progress}
    has_struck_report={shown.reports.any(it => it.strike is not none)}
  />
  <PastAttempts shown={shown}/>
  <DropMarks sheet_ids={shown.dropped_sheet_ids}/>
}

view Heading(progress: Progress) {
  live heading = if progress.is_own { "Your assessment" } else { progress.name }

  <title>{@heading}</title>
  <header id="trainee-heading">
    <div class="row page-title">
      <h1>{@heading}</h1>
      <StageBadge stage={progress.stage}/>
      if progress.withdrawal is not none { <WithdrawnBadge/> }
      <Address email={progress.email}/>
    </div>
    <AttemptButtons progress={progress}/>
  </header>
}

view AccountNotice(progress: Progress) {
  match progress.account {
    :trainee => {}
    :disabled => <p class="alert warning">
      "This account is disabled, so no attempt can be started."
    </p>
    :staff => <p class="alert warning">
      "This account now belongs to staff, so no attempt can be started."
    </p>
  }
}

view Outlook(progress: Progress, has_struck_report: Bool) {
  if progress.qualified_on is some(day) {
    <div class="qualified">
      <Icon name={icons.badge_check}/>
      <div>
        <h2>"Qualified on {words.long_date(day)}"</h2>
        <p>"Every section had a valid pass on that day."</p>
      </div>
    </div>
  } else if progress.open is some(open) and open.may_save and open.sheet_id is some(sheet_id) {
    <div class="stack">
      <p class="sheet-name">
        <span>"Marking " <strong>{progress.name}</strong></span>
        <Address email={progress.email}/>
      </p>
      <MarkingSheet progress={progress} open={open} sheet_id={sheet_id} key={sheet_id}/>
    </div>
  } else if progress.stage is :holds_all {
    <AwaitingConfirmation progress={progress} has_struck_report={has_struck_report}/>
  } else if progress.stage is :not_training {
    <section class="card stack">
      <h2>"Where they stand"</h2>
      <DueList lines={progress.lines} day={progress.today} today={progress.today}/>
    </section>
  } else if progress.stage is :no_test {
    <p class="empty">"The training lead hasn't set up the test yet."</p>
  } else {
    <div class="columns outlook">
      if progress.open is some(open) {
        <AttemptUnderWay progress={progress} open={open}/>
      } else {
        <NextAttempt progress={progress}/>
      }
      <CostOfWaiting progress={progress}/>
    </div>
    if progress.open is none { <Timeline progress={progress}/> }
  }
}

view AwaitingConfirmation(progress: Progress, has_struck_report: Bool) {
  <section class="card stack next-attempt">
    <h2>"There's nothing left to test"</h2>
    <p>
      if has_struck_report {
        "Every section has a valid pass."
      } else {
        "The test has changed, and every section that remains has a valid pass."
      }
      " The training lead has to confirm the qualification"
      if outlook.expiries_from(progress.lines, progress.today).first() is some(first) {
        " by {words.date(first.last_day, progress.today)}"
      }
      "."
    </p>
    if progress.may_confirm {
      <button
        class="primary"
        on.click={await Server.decisions.confirm_qualification(progress.trainee_id)}
      >
        "Confirm the qualification"
      </button>
    }
  </section>
}

view AttemptButtons(progress: Progress) {
  live id = progress.trainee_id

  if progress.may_report { <ReportButton progress={progress}/> }
  if progress.may_start {
    <button class="primary" on.click={_ = await Server.attempts.start(@id)}>
      <Icon name={icons.clipboard_pen}/>
      "Start the attempt"
    </button>
  }
  if progress.open?.sheet_id is some(sheet_id) {
    <ReasonButton
      key={sheet_id}
      label="Abandon the attempt"
      question="Abandon this attempt"
      accept="Abandon"
      on.accept={await Server.attempts.abandon(@id, sheet_id, value)}
    >
      "No marks are kept, so if anything was tested, the attempt should be saved instead. It stays on the record with your name and reason, which the trainee can read, and this can't be undone."
    </ReasonButton>
  }
}
