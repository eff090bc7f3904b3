// The attempts that have been saved, with each mark and the assessor's notes.
import locale
import ../../src/history { PastAttempt, PastMark }
import ./badges { CanceledIcon, OutcomeIcon }
import ./words

pub view PastAttempts(attempts: List<PastAttempt>) {
  if not attempts.is_empty() {
    <section class="stack">
      <h2>"Past attempts"</h2>
      for attempt in attempts { <AttemptCard attempt={attempt}/> }
    </section>
  }
}

view AttemptCard(attempt: PastAttempt) {
  <article class="card stack past-attempt">
    <header class="row">
      <h3>"Attempt {attempt.number}"</h3>
      <p class="muted">
        "{locale.date(attempt.started_on)}, with {attempt.assessor}"
        if attempt.saved_on != attempt.started_on {
          ", saved on {words.short_date(attempt.saved_on)}"
        }
      </p>
    </header>
    <ul class="past-marks">
      for mark in attempt.marks {
        <MarkItem
          mark={mark}
          is_canceled={mark.outcome is :passed and attempt.canceled.has(mark.name)}
        />
      }
    </ul>
    if not attempt.canceled.is_empty() {
      <p class="alert danger">"This attempt canceled {words.passes_in(attempt.canceled)}."</p>
    }
  </article>
}

view MarkItem(mark: PastMark, is_canceled: Bool) {
  <li>
    if is_canceled { <CanceledIcon/> } else { <OutcomeIcon outcome={mark.outcome}/> }
    <div>
      <strong>{mark.name}</strong>
      <small>
        if is_canceled { "Pass, then canceled" } else { {mark.outcome.label} }
      </small>
      if not mark.note.is_blank() { <q>{mark.note}</q> }
    </div>
  </li>
}
