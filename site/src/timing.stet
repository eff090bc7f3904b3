// The waits between attempts, and the time zone that days are counted in.
import editing { Draft }
import locale
import text_search
import widgets/combobox { Option, SelectField }
import widgets/toasts
import ../../share/plan { Plan, Waits }
import ../../src/setup
import ./layout { Field }
import ./words

pub view Timing(test_plan: Plan, is_lead: Bool) {
  live waits = test_plan.waits

  if is_lead {
    <div class="columns">
      <section class="card stack">
        <h2>"Waits between attempts"</h2>
        <WaitsForm waits={@waits}/>
        <ShortPassWarning test_plan={test_plan}/>
      </section>
      <section class="card stack">
        <h2>"The mine's time zone"</h2>
        <TimeZoneForm time_zone={test_plan.time_zone}/>
      </section>
    </div>
  } else {
    <dl class="stats">
      <div><dt>"Wait after a failure"</dt><dd>{words.days(@waits.after_failure)}</dd></div>
      <div>
        <dt>"Wait after a serious fault"</dt><dd>{words.days(@waits.after_serious_fault)}</dd>
      </div>
    </dl>
  }
}

view WaitsForm(waits: Waits) {
  var draft = Draft.of(waits)

  <form
    edits={edit @draft}
    key={1}
    on.submit={
      await Server.setup.change_waits(form)
      toasts.show("The waits have been saved.", kind: :success)
    }
  >
    <div class="field-pair">
      <Field label="Days after a failure" inputmode="numeric" value={edit @draft.after_failure}/>
      <Field
        label="Days after a serious fault"
        inputmode="numeric"
        value={edit @draft.after_serious_fault}
      />
    </div>
    <footer><button>"Save the waits"</button></footer>
  </form>
}

// A pass that's no longer than a wait is never carried over, which the lead may not have meant.
view ShortPassWarning(test_plan: Plan) {
  live short =
    test_plan.sections.filter(it => it.terms.pass_days <= test_plan.waits.after_serious_fault)

  if not @short.is_empty() {
    names = locale.list(@short.map(it => Text(it.terms.name)))
    <p class="alert warning">"A pass in {names} won't outlast the wait after a serious fault."</p>
  }
}

view TimeZoneForm(time_zone: Text) {
  var draft = Draft.of(some(time_zone))
  var search = ""
  live zones = Server.setup.time_zones()
  live options = @zones.map(all => {
    all.map(zone_option).filter(it => text_search.contains(it.label, @search))
  })

  <form
    edits={edit @draft}
    key={1}
    on.submit={
      await Server.setup.change_time_zone(form)
      toasts.show("The time zone has been saved.", kind: :success)
    }
  >
    <label>
      "Passes expire at midnight in"
      <SelectField
        value={edit @draft}
        options={@options}
        saved={zone_option(time_zone)}
        on.search={@search = value}
        required
      />
    </label>
    <footer><button>"Save the time zone"</button></footer>
  </form>
}

fn zone_option(name: Text) -> Option { Option { value: name, label: name.replace("_", " ") } }
