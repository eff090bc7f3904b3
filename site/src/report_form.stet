// The form on which staff report a serious fault. It's a dialog, so a marking sheet keeps its
// marks.
import locale
import time { Date }
import widgets/dialog
import widgets/toasts
import ../../share/marking { Fault }
import ../../share/outlook
import ../../src/progress { Progress }
import ../../src/reports
import ./words

pub view ReportButton(progress: Progress) {
  var is_asking = false

  <button on.click={@is_asking = true}>"Report a serious fault"</button>
  if @is_asking {
    <ReportDialog progress={progress} on.close={@is_asking = false}/>
  }
}

view ReportDialog(progress: Progress, on.close) {
  var section_id: Int? = none
  var day: Date? = progress.today
  live chosen = progress.lines.first_where(it => @section_id == it.section.id)?.section
  live first_day = marking.days_after(progress.today, -marking.max_days_late)

  <dialog.Dialog aria-label="Report a serious fault by {progress.name}" on.close={on.close()}>
    <form
      on.submit={
        await Server.reports.add(progress.trainee_id, form)
        toasts.show("The fault has been reported.", kind: :success)
        await on.close()
      }
    >
      <h2>"Report a serious fault by {progress.name}"</h2>
      <div>
        <label>
          "Section"
          <select name="section_id" required autofocus on.change={@section_id = value.to_int()}>
            <option value="">"Choose a section"</option>
            for line in progress.lines key line.section.id {
              <option value="{line.section.id}">{line.section.terms.name}</option>
            }
          </select>
        </label>
      </div>
      <div>
        <label>
          "Day of the fault"
          <input type="date" name="day" required value={edit @day}/>
        </label>
      </div>
      <div class="stack losses" role="status">
        if @day is some(day) and marking.lateness(day, progress.today) is some(days_late) {
          if @chosen is some(section) {
            <Losses progress={progress} fault={Fault { section, day, days_late }}/>
          }
        } else {
          <p class="muted">
            "Choose a day from {words.date(@first_day, progress.today)} to {words.date(progress.today, progress.today)}."
          </p>
        }
      </div>
      <div><label>"What happened" <textarea name="note" required></textarea></label></div>
      <small class="muted">
        "It counts at once, and {progress.name} can read it. Only the training lead can strike it out."
      </small>
      <footer>
        <button type="button" on.click={on.close()}>"Cancel"</button>
        <button class="danger">"Send the report"</button>
      </footer>
    </form>
  </dialog.Dialog>
}

view Losses(progress: Progress, fault: Fault) {
  live today = progress.today
  live lost = progress.lines
    .filter(it => fault.reaches(it.section.id) and it.standing.has_pass_to_lose(fault))
    .map(it => Text(it.section.terms.name))
  live wait_ends = marking.days_after(fault.day, progress.waits.after_serious_fault)
  live retry_on = max(@wait_ends, progress.earliest_date)
  live due = outlook.due_on(outlook.after_faults(progress.lines, [fault]), @retry_on)
    .map(it => Text(it.section.terms.name))

  <p class="alert danger">
    match (@lost.is_empty(), progress.qualified_on is not none) {
      (true, false) => "{progress.name} has no pass that this would take away."
      (true, true) => "{progress.name} will lose their qualification."
      (false, false) => "{progress.name} will lose {words.passes_in(@lost)}."
      (
        false,
        true,
      ) => "{progress.name} will lose {words.passes_in(@lost)}, and their qualification."
    }
  </p>
  if progress.open is some(open) {
    reached = open.sections.filter(it => fault.reaches(it.id)).map(it => Text(it.terms.name))
    <p>
      "The attempt that's open won't qualify them."
      if not reached.is_empty() {
        " Any pass that it gives in {locale.list(reached)} will be canceled."
      }
    </p>
  }
  <p>
    "The next attempt can be from {words.date(@retry_on, @today)}, with "
    if @due.size == progress.lines.size { "every section: " }
    "{locale.list(@due)}."
    if progress.open is not none { " Saving the open attempt may change that." }
  </p>
}
