// The form on which staff report a serious fault. It's a dialog, so a marking sheet keeps its
// marks.
import locale
import time { Date }
import widgets/dialog
import widgets/toasts
import ../../share/marking { Fault }
import ../../share/outlook
import ../../src/progress { Progress }
import ../../src/reports
import ./badges { Address }
import ./words

pub view ReportButton(progress: Progress) {
  var is_asking = false

  <button on.click={@is_asking = true}>"Report a serious fault"</button>
  if @is_asking {
    <ReportDialog progress={progress} on.close={@is_asking = false}/>
  }
}

view ReportDialog(progress: Progress, on.close) {
  var section_id: Int? = none
  var day: Date? = none
  var is_day_in_doubt = false
  live today = Server.reports.day_at_mine()  // It's none until the server has answered.
  live chosen = progress.lines.first_where(it => @section_id == it.section.id)?.section

  // This isn't tried again, since midnight may have passed by the time that the connection is back.
  task fill_in_day {
    opened_on = await Server.reports.day_at_mine() catch _ {
      @is_day_in_doubt = true
      return
    }

    if @day is none { @day = opened_on }
  }

  <dialog.Dialog aria-label="Report a serious fault by {progress.name}" on.close={on.close()}>
    <form
      on.submit={
        await Server.reports.add(progress.trainee_id, form)
        toasts.show("The fault has been reported.", kind: :success)
        await on.close()
      }
    >
      <hgroup>
        <h2>"Report a serious fault by {progress.name}"</h2>
        <Address email={progress.email}/>
      </hgroup>
      <div>
        <label>
          "Section"
          <select name="section_id" required autofocus on.change={@section_id = value.to_int()}>
            <option value="">"Choose a section"</option>
            for line in progress.lines key line.section.id {
              <option value="{line.section.id}">{line.section.terms.name}</option>
            }
          </select>
        </label>
      </div>
      <div>
        <label>
          "Day of the fault"
          <input type="date" name="day" required value={edit @day}/>
        </label>
      </div>
      <div class="day-notice" role="status">
        <DayNotice
          day={@day}
          today={@today}
          last_known={progress.today}
          is_in_doubt={@is_day_in_doubt}
        />
      </div>
      <div class="stack losses" role="status">
        if @day is some(day)
            and marking.lateness(day, @today else progress.today) is some(days_late) {
          if @chosen is some(section) {
            <Losses progress={progress} fault={Fault { section, day, days_late }}/>
          }
        } else if @today is some(today) {
          first_day = marking.days_after(today, -marking.max_days_late)
          <p class="muted">
            "Choose a day from {words.date(first_day, today)} to {words.date(today, today)}."
          </p>
        }
      </div>
      <div><label>"What happened" <textarea name="note" required></textarea></label></div>
      <small class="muted">
        "It counts at once, and {progress.name} can read it. Only the training lead can strike it out."
      </small>
      <footer>
        <button type="button" on.click={on.close()}>"Cancel"</button>
        <button class="danger">"Send the report"</button>
      </footer>
    </form>
  </dialog.Dialog>
}

// While `today` isn't known, it may be any day from `last_known` on.
view DayNotice(day: Date?, today: Date?, last_known: Date, is_in_doubt: Bool) {
  if day is some(chosen) {
    is_another_day = if today is some(known) { chosen != known } else { chosen < last_known }
    if is_another_day {
      <p class="alert warning">"{words.date(chosen, last_known)} isn't today."</p>
    }
  } else if is_in_doubt {
    <p class="alert warning">
      "Today's date couldn't be checked when this form was opened, so give the day of the fault."
    </p>
  }
}

view Losses(progress: Progress, fault: Fault) {
  live today = progress.today
  live losses = outlook.losses(outlook.reached_by(progress.lines, fault))
  live wait_ends = marking.days_after(fault.day, progress.waits.after_serious_fault)
  live retry_on = max(@wait_ends, progress.earliest_date)
  live due = outlook.due_on(outlook.after_faults(progress.lines, [fault]), @retry_on)
    .map(it => Text(it.section.terms.name))

  <p class="alert danger">
    if not @losses.is_empty() {
      "{progress.name} will lose {words.passes_lost(@losses)}"
      if progress.qualified_on is none { "." } else { ", and their qualification." }
    } else if progress.qualified_on is not none {
      "{progress.name} will lose their qualification."
    } else {
      "{progress.name} has no pass that this would take away."
    }
  </p>
  if words.why_later_passes_go(@losses) is some(why) { <p>{why}</p> }
  if progress.open is some(open) {
    reached = open.sections.filter(it => fault.reaches(it.id)).map(it => Text(it.terms.name))
    <p>
      "The attempt that's open won't qualify them."
      if not reached.is_empty() {
        " Any pass that it gives in {locale.list(reached)} will be canceled"
        if fault.was_unknown_on(open.started_on) {
          ", because the fault wasn't yet known when it was started"
        }
        "."
      }
    </p>
  }
  <p>
    "The next attempt can be from {words.date(@retry_on, @today)}, with "
    if @due.size == progress.lines.size { "every section: " }
    "{locale.list(@due)}."
    if progress.open is not none { " Saving the open attempt may change that." }
  </p>
}
