// The form on which staff report a serious fault. It's a dialog, so a marking sheet keeps its
// marks.
import locale
import time { Date }
import widgets/dialog
import widgets/toasts
import ../../share/marking { Fault }
import ../../share/outlook
import ../../src/progress { Progress }
import ../../src/reports
import ./badges { Address }
import ./words

pub view ReportButton(progress: Progress) {
  var is_asking = false

  <button on.click={@is_asking = true}>"Report a serious fault"</button>
  if @is_asking {
    <ReportDialog progress={progress} on.close={@is_asking = false}/>
  }
}

// The date at the mine. Until the server has given it, `day` is the page's own, which may be days
// behind. That will do for a preview, but it's never offered as the day of the fault.
type Today { day: Date, is_from_server: Bool }

fn Today.is_known_to_differ_from(self, other: Date) -> Bool {
  if @is_from_server { other != @day } else { other < @day }
}

view ReportDialog(progress: Progress, on.close) {
  var section_id: Int? = none
  var day: Date? = none
  var opened_unanswered = false
  live answer = Server.reports.day_at_mine()  // This follows the calendar while the form is open.
  live today = Today { day: @answer else progress.today, is_from_server: @answer is not none }
  live chosen = progress.lines.first_where(it => @section_id == it.section.id)?.section

  // Only the first try gives the day on which the form was opened. By a later one, midnight may
  // have passed.
  task fill_in_day {
    await until @answer is not none or @answer.failure is not none
    @opened_unanswered = @answer is none
    if @day is none { @day = @answer }
  }

  <dialog.Dialog aria-label="Report a serious fault by {progress.name}" on.close={on.close()}>
    <form
      on.submit={
        await Server.reports.add(progress.trainee_id, form)
        toasts.show("The fault has been reported.", kind: :success)
        await on.close()
      }
    >
      <hgroup>
        <h2>"Report a serious fault by {progress.name}"</h2>
        <Address email={progress.email}/>
      </hgroup>
      <div>
        <label>
          "Section"
          <select name="section_id" required autofocus on.change={@section_id = value.to_int()}>
            <option value="">"Choose a section"</option>
            for line in progress.lines key line.section.id {
              <option value="{line.section.id}">{line.section.terms.name}</option>
            }
          </select>
        </label>
      </div>
      <div>
        <label>
          "Day of the fault"
          <input type="date" name="day" required value={edit @day}/>
        </label>
      </div>
      <div class="day-notice" role="status">
        if @day is some(day) and @today.is_known_to_differ_from(day) {
          <p class="alert warning">"{words.date(day, @today.day)} isn't today."</p>
        } else if @day is none and @opened_unanswered {
          <p class="alert warning">
            "Today's date couldn't be checked when this form was opened, so give the day of the fault."
          </p>
        }
      </div>
      <div class="stack losses" role="status">
        if @day is some(day) and marking.lateness(day, @today.day) is some(days_late) {
          if @chosen is some(section) {
            <Losses progress={progress} fault={Fault { section, day, days_late }}/>
          }
        } else if @today.is_from_server {
          <DaysAllowed today={@today.day}/>
        }
      </div>
      <div><label>"What happened" <textarea name="note" required></textarea></label></div>
      <small class="muted">
        "It counts at once, and {progress.name} can read it. Only the training lead can strike it out."
      </small>
      <footer>
        <button type="button" on.click={on.close()}>"Cancel"</button>
        <button class="danger">"Send the report"</button>
      </footer>
    </form>
  </dialog.Dialog>
}

view DaysAllowed(today: Date) {
  live first_day = marking.days_after(today, -marking.max_days_late)

  <p class="muted">
    "Choose a day from {words.date(@first_day, today)} to {words.date(today, today)}."
  </p>
}

view Losses(progress: Progress, fault: Fault) {
  live losses = outlook.losses(outlook.reached_by(progress.lines, fault))
  live wait_ends = marking.days_after(fault.day, progress.waits.after_serious_fault)
  live retry_on = max(@wait_ends, progress.earliest_date)
  live due = outlook.due_on(outlook.after_faults(progress.lines, [fault]), @retry_on)
    .map(it => Text(it.section.terms.name))

  <p class="alert danger">
    if not @losses.is_empty() {
      "{progress.name} will lose {words.passes_lost(@losses)}"
      if progress.qualified_on is none { "." } else { ", and their qualification." }
    } else if progress.qualified_on is not none {
      "{progress.name} will lose their qualification."
    } else {
      "{progress.name} has no pass that this would take away."
    }
  </p>
  if words.why_later_passes_go(@losses) is some(why) { <p>{why}</p> }
  if progress.open is some(open) {
    reached = open.sections.filter(it => fault.reaches(it.id)).map(it => Text(it.terms.name))
    <p>
      "The attempt that's open won't qualify them."
      if not reached.is_empty() {
        " Any pass that it gives in {locale.list(reached)} will be canceled"
        if fault.was_unknown_on(open.started_on) {
          ", because the fault wasn't yet known when it was started"
        }
        "."
      }
    </p>
  }
  <p>
    "The next attempt can be from {words.date(@retry_on, progress.today)}, with "
    if @due.size == progress.lines.size { "every section: " }
    "{locale.list(@due)}."
    if progress.open is not none { " Saving the open attempt may change that." }
  </p>
}
