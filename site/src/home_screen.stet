// The first screen, which for staff is the roster of trainees.
import avatar { Avatar }
import locale
import time { Date }
import extra/data_table { DataTable, FilterOption }
import ../../share/outlook { Line }
import ../../src/home { Groups, Roster, RosterRow }
import ../../src/progress { Stage }
import ./badges { Address, StageBadge, StandingIcon, WithdrawnBadge }
import ./layout { Shell }
import ./progress_screen { ProgressPage }
import ./words

view HomeScreen() at "/" in Shell {
  live shown = await Server.home.first_screen()

  match @shown {
    :own(own) => <ProgressPage shown={own}/>
    :roster(roster) => <RosterPage roster={roster}/>
  }
}

const soon_days = 7

fn is_expiring_soon(row: RosterRow, today: Date) -> Bool {
  row.first_expiry is some(day) and time.days_between(today, day) < soon_days
}

const withdrawn = FilterOption { value: "true", label: "Qualification withdrawn" }

view RosterPage(roster: Roster) {
  live stages = Stage.all.filter(it => it is not :not_training)
  live columns = [
    data_table.column("name", "Trainee", cell_class: "wrap", also_shows: ["email"]),
    data_table.column("stage", "Status", options: @stages.map(it => FilterOption {
      value: it.name,
      label: it.label,
    })),
    data_table.column("passes", "Sections", cell_class: "wrap", has_data: false),
    data_table.column("due_count", "To take"),
    data_table.column("earliest_date", "Earliest date"),
    data_table.column("first_expiry", "Keeps every pass through"),
    data_table.column("is_withdrawn", "Qualification", options: [withdrawn], hidden: true),
  ]
  live table = data_table.table(roster.rows, row => row.id, @columns, default_sort: "stage")

  <title>"Trainees"</title>
  <header>
    <hgroup><h1>"Trainees"</h1><p>{locale.date(roster.today, :full)}</p></hgroup>
    <a class="button" href="/people?inviting=true">"Invite a trainee"</a>
  </header>
  if roster.section_count == 0 {
    <p class="alert warning">
      <span>"Nobody can be assessed until " <a href="/test">"the test"</a> " has sections."</span>
    </p>
  }
  <RosterTotals roster={roster}/>
  <DataTable table={@table} label="Trainees" empty="No trainees have been invited yet.">
    view cell(row, field) { <RosterCell row={row} field={field} roster={roster}/> }
  </DataTable>
}

view RosterTotals(roster: Roster) {
  live rows = roster.rows

  <dl class="stats">
    <div><dt>"Ready to assess"</dt><dd>"{@rows.count(it => it.stage is :ready)}"</dd></div>
    <div><dt>"Waiting to retest"</dt><dd>"{@rows.count(it => it.stage is :waiting)}"</dd></div>
    <div>
      <dt>"Losing a pass within {soon_days} days"</dt>
      <dd>"{@rows.count(it => is_expiring_soon(it, roster.today))}"</dd>
    </div>
    <div><dt>"Qualified"</dt><dd>"{@rows.count(it => it.stage is :qualified)}"</dd></div>
  </dl>
}

view RosterCell(row: RosterRow, field: Text, roster: Roster) {
  live today = roster.today

  match field {
    "name" => <span class="who">
      <Avatar name={row.name}/>
      <span>
        <a class="row-link" href="/trainees/{row.id}">{row.name}</a>
        <Address email={row.email}/>
      </span>
    </span>
    "stage" => {
      <StageBadge stage={row.stage}/>
      if row.assessor is some(name) { <small class="muted">" by {name}"</small> }
      if row.qualified_on is some(day) { <small class="muted">" {words.full_date(day)}"</small> }
      if row.is_withdrawn { <div class="withdrawn">" " <WithdrawnBadge/></div> }
    }
    "is_withdrawn" => if row.is_withdrawn { "Withdrawn" }
    "passes" => if row.sections is some(groups) { <PassStrips groups={groups} today={@today}/> }
    "due_count" => if row.due_count is some(count) { "{count} of {roster.section_count}" }
    "earliest_date" => if row.earliest_date is some(day) {
      if day == @today { "Today" } else { {words.date(day, @today)} }
    }
    else => if row.first_expiry is some(day) {
      <span class.expiring={is_expiring_soon(row, @today)}>{words.date(day, @today)}</span>
    }
  }
}

view PassStrips(groups: Groups, today: Date) {
  live day = groups.day

  <div class="pass-strips">
    <PassStrip title="To take" lines={groups.to_take} day={@day} today={today}/>
    <PassStrip title="No valid pass" lines={groups.apart} day={@day} today={today} is_quiet/>
    <PassStrip title="Passed" lines={groups.passed} day={@day} today={today} is_quiet/>
  </div>
}

// Each section's sign and name, as it stands on `day`.
view PassStrip(title: Str, lines: List<Line>, day: Date, today: Date, is_quiet: Bool = false) {
  if not lines.is_empty() {
    <small class="muted">{title}</small>
    <span class="pass-strip" class.quiet={is_quiet}>
      for line in lines key line.section.id {
        label = "{line.section.terms.name}: {words.standing(line.standing, day, today)}"
        <span role="img" aria-label={label} data-tip={label}>
          <StandingIcon standing={line.standing} day={day}/>
          {line.section.terms.name}
        </span>
      }
    </span>
  }
}
