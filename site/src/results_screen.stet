// The staff's summary of how each section has gone.
import extra/data_table
import ../../src/results { SectionResults }
import ./layout { Shell }

view ResultsScreen() at "/results" in Shell {
  live totals = await Server.results.by_section()
  live columns = [
    data_table.column("name", "Section"),
    data_table.column("shares", "Marks", width: 280, has_data: false),
    data_table.column("passes", "Passes"),
    data_table.column("failures", "Failures"),
    data_table.column("serious_faults", "Serious faults"),
    data_table.column("pass_percent", "Pass rate"),
    data_table.column("reports", "Reported faults"),
  ]
  live table = data_table.table(@totals.sections, row => "{row.id}", @columns, is_paged: false)

  <title>"Results"</title>
  <header>
    <hgroup>
      <h1>"Results"</h1>
      <p>
        "The marks that assessors gave, in every attempt that hasn't been struck out. Reported faults are counted apart from those."
      </p>
    </hgroup>
  </header>
  <dl class="stats">
    <div><dt>"Attempts"</dt><dd>"{@totals.attempts}"</dd></div>
    <div><dt>"Of those, retests"</dt><dd>"{@totals.retests}"</dd></div>
    <div>
      <dt>"Sections in an average retest"</dt>
      <dd>
        if @totals.retests == 0 {
          "–"
        } else {
          {(F64(@totals.sections_in_retests) / F64(@totals.retests)).to_fixed(1)}
        }
      </dd>
    </div>
  </dl>
  <data_table.Table table={@table} label="Results by section" empty="The test has no sections yet.">
    view cell(row, field) {
      match field {
        "shares" => <Shares row={row}/>
        "pass_percent" => if row.pass_percent is some(percent) { "{percent}%" } else { "–" }
        else => "{@table.cell_text(row, field)}"
      }
    }
  </data_table.Table>
}

// The row's numbers say the same, so screen readers skip this.
view Shares(row: SectionResults) {
  <div class="shares" aria-hidden="true">
    <span class="passed" style.flex-grow={row.passes}></span>
    <span class="failed" style.flex-grow={row.failures}></span>
    <span class="serious_fault" style.flex-grow={row.serious_faults}></span>
  </div>
}
