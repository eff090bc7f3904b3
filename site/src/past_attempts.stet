// The attempts that have been saved, with each mark and note, and those that were abandoned.
import locale
import widgets/dialog
import ../../src/decisions
import ../../src/history { AbandonedAttempt, PastAttempt, PastMark }
import ../../src/progress { Progress }
import ./badges { CanceledIcon, OutcomeIcon }
import ./words

pub view PastAttempts(
  attempts: List<PastAttempt>,
  abandoned: List<AbandonedAttempt>,
  progress: Progress,
) {
  if not attempts.is_empty() or not abandoned.is_empty() {
    <section class="stack">
      <h2>"Past attempts"</h2>
      for attempt in attempts {
        <AbandonedCards abandoned={abandoned} after_number={attempt.number}/>
        <AttemptCard attempt={attempt} progress={progress}/>
      }
      <AbandonedCards abandoned={abandoned} after_number={0}/>
    </section>
  }
}

view AbandonedCards(abandoned: List<AbandonedAttempt>, after_number: Int) {
  for at, attempt in abandoned.filter(it => it.after_number == after_number) key at {
    <article class="card stack past-attempt abandoned">
      <header class="row">
        <h3>"Abandoned attempt"</h3>
        <p class="muted">"{locale.date(attempt.started_on)}, started by {attempt.assessor}"</p>
      </header>
      <p>"It was to test {locale.list(attempt.sections)}."</p>
      <p class="alert">
        "Abandoned by {attempt.abandoned_by} on {locale.date(attempt.abandoned_on)}: {attempt.reason}"
      </p>
    </article>
  }
}

view AttemptCard(attempt: PastAttempt, progress: Progress) {
  <article class="card stack past-attempt" class.struck={attempt.strike is not none}>
    <header class="row">
      <h3>"Attempt {attempt.number}"</h3>
      <p class="muted">
        "{locale.date(attempt.started_on)}, with {attempt.assessor}"
        if attempt.saved_on != attempt.started_on {
          ", saved on {words.short_date(attempt.saved_on, progress.today)}"
        }
      </p>
      if progress.strikable_number == attempt.number {
        <StrikeButton trainee_id={progress.trainee_id} number={attempt.number}/>
      }
    </header>
    <ul class="past-marks">
      for mark in attempt.marks { <MarkItem mark={mark}/> }
    </ul>
    if attempt.strike is some(strike) {
      <p class="alert">
        "Struck out by {strike.lead} on {locale.date(strike.day)}: {strike.reason}"
      </p>
    } else if not attempt.canceled.is_empty() {
      <p class="alert danger">"This attempt canceled {words.passes_in(attempt.canceled)}."</p>
    }
  </article>
}

view MarkItem(mark: PastMark) {
  <li>
    if mark.is_canceled { <CanceledIcon/> } else { <OutcomeIcon outcome={mark.outcome}/> }
    <div>
      <strong>{mark.name}</strong>
      <small>
        if mark.is_canceled { "Pass, then canceled" } else { {mark.outcome.label} }
      </small>
      if not mark.note.is_blank() { <q>{mark.note}</q> }
    </div>
  </li>
}

view StrikeButton(trainee_id: Text, number: Int) {
  var is_asking = false

  <button class="ghost small end" on.click={@is_asking = true}>"Strike out…"</button>
  if @is_asking {
    <dialog.Dialog aria-label="Strike out attempt {number}" on.close={@is_asking = false}>
      <form on.submit={await Server.decisions.strike_out(trainee_id, number, form)}>
        <h2>"Strike out attempt {number}?"</h2>
        <p>
          "This is for an attempt that was recorded wrongly. Its passes, cancellations and wait stop counting, and so does any qualification. It stays on the record with your reason, and this can't be undone."
        </p>
        <div><label>"Reason" <textarea name="reason" required autofocus></textarea></label></div>
        <footer>
          <button type="button" on.click={@is_asking = false}>"Cancel"</button>
          <button class="danger">"Strike it out"</button>
        </footer>
      </form>
    </dialog.Dialog>
  }
}
