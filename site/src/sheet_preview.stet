// What saving a sheet would mean, worked out by the same rules that the server will use.
import ../../share/marking { Fault, Mark }
import ../../share/outlook
import ../../src/progress { OpenAttempt, Progress }
import ./next_attempt { DueList }
import ./words

pub view SheetPreview(progress: Progress, open: OpenAttempt, marks: List<Mark>) {
  live marked = outlook.after_attempt(progress.lines, marks, open.started_on)
  live after = outlook.after_faults(@marked, open.reported)
  live canceled = outlook.canceled_by(open.cancelable, marks, open.started_on)
  live saved_on = marking.today_for_attempt(open.started_on, progress.today)
  live wait_ends = marking.days_after(@saved_on, marking.wait_after(marks, progress.waits))
  live retry_on = max(@wait_ends, progress.earliest_date)  // A report's wait may be the longer.

  <h2>"If you save this"</h2>
  <div class="stack preview" role="status">
    if not open.reported.is_empty() {
      <ReportedMeanwhile name={progress.name} faults={open.reported} marks={marks}/>
    }
    if not @canceled.is_empty() {
      <p class="alert danger">
        "It cancels {words.passes_in(@canceled.map(it => Text(it.terms.name)))}."
      </p>
    }
    if marks.size < open.sections.size {
      <p class="muted">"{words.sections(open.sections.size - marks.size)} still to mark."</p>
    } else if progress.account is not :trainee
        and not marks.any(it => it.outcome.is_failure_or_fault()) {
      <p class="alert warning">
        "{progress.name} isn't a current trainee, so only a sheet with a failure or a serious fault can be saved."
      </p>
    } else if outlook.attempt_qualifies(@after, marks, open.reported, open.judged_on) {
      day = if open.judged_on < progress.today {
        "as of {words.date(open.judged_on, progress.today)}"
      } else {
        "today"
      }
      <p class="alert success">"{progress.name} qualifies {day}."</p>
    } else if outlook.qualifies_on(@after, @saved_on) {
      <p>
        "The test has changed, and every section that remains has a valid pass. The training lead will decide whether {progress.name} qualifies."
      </p>
    } else {
      <p>
        "The next attempt can be from "
        <strong>{words.date(@retry_on, progress.today)}</strong>
        ", with:"
      </p>
      <DueList lines={outlook.due_on(@after, @retry_on)} day={@retry_on} today={progress.today}/>
    }
  </div>
}

view ReportedMeanwhile(name: Text, faults: List<Fault>, marks: List<Mark>) {
  live canceled =
    marks.filter(it => it.is_canceled_by(faults)).map(it => Text(it.section.terms.name))

  <p class="alert danger">
    {words.cannot_qualify(name, faults)}
    if not @canceled.is_empty() { " That also cancels {words.passes_in(@canceled)}." }
  </p>
}
