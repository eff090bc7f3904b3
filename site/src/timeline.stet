// A chart of how long each pass has left, with a slider for trying out a later date.
import locale
import time { Date }
import ../../share/marking { days_after }
import ../../share/outlook { Line }
import ../../src/progress { Progress }
import ./words

// Draws nothing unless there's a pass to lose.
pub view Timeline(progress: Progress) {
  live today = progress.today
  live last_expiry = outlook.expiries_from(progress.lines, progress.earliest_date).last()

  if @last_expiry is some(expiry) {
    // The chart ends with the first day on which no pass is left.
    <Chart progress={progress} last_offset={time.days_between(@today, expiry.last_day) + 1}/>
  }
}

// An offset is a number of days from today. Each day has an equal share of the chart's width.
view Chart(progress: Progress, last_offset: Int) {
  var dragged_to = 0
  live today = progress.today
  live wait = time.days_between(@today, progress.earliest_date)
  live offset = max(@wait, min(@dragged_to, last_offset))
  live day = days_after(@today, @offset)
  live due = outlook.due_on(progress.lines, @day).map(it => Text(it.section.terms.name))
  live day_width = 100.0 / F64(last_offset + 1)

  <section class="card stack timeline">
    <hgroup>
      <h2>"Try a later date"</h2>
      <p>"Each bar is the time that a pass has left. Drag the slider to move the attempt."</p>
    </hgroup>
    <div class="chart">
      for line in progress.lines key line.section.id {
        <Bar line={line} today={@today} day={@day} day_width={@day_width}/>
      }
      <div class="overlay" aria-hidden="true">
        <div class="wait" style.width="{F64(@wait) * @day_width}%"></div>
        <div class="marker" style.left="{(F64(@offset) + 0.5) * @day_width}%"></div>
      </div>
    </div>
    <div class="scale">
      <input
        type="range"
        aria-label="Date of the attempt"
        aria-valuetext={words.date(@day, @today)}
        min="0"
        max={last_offset}
        value={@offset}
        on.input={@dragged_to = value}
        style.width="calc({100.0 - @day_width}% + 16px)"
      />
      <small>
        if @wait > 0 { "Today. The shaded days are the wait." } else { "Today" }
      </small>
      <small>{words.short_date(days_after(@today, last_offset), @today)}</small>
    </div>
    <p class="what-if" role="status">
      "On "
      <strong>{words.date(@day, @today)}</strong>
      ", the attempt would have {words.sections(@due.size)}: {locale.list(@due)}."
    </p>
  </section>
}

view Bar(line: Line, today: Date, day: Date, day_width: F64) {
  live is_kept = line.standing.is_valid_on(day)

  <div class="bar-row {if @is_kept { "passed" } else { "not_tested" }}">
    <div>
      <strong>{line.section.terms.name}</strong>
      if line.standing is :passed(pass) and pass.last_day() >= today {
        <small>"through {words.short_date(pass.last_day(), today)}"</small>
      } else {
        <small>"no pass"</small>
      }
    </div>
    <div class="track">
      if line.standing is :passed(pass) and pass.last_day() >= today {
        days_left = time.days_between(today, pass.last_day()) + 1
        <div class="bar" style.width="{F64(days_left) * day_width}%"></div>
      }
    </div>
  </div>
}
