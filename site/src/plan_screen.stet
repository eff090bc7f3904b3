// The test's sections, which everyone can read and the training lead can change.
import calls
import icons { Icon }
import extra/sortable { Sortable }
import widgets/dialog
import ../../share/plan { Plan, Section }
import ../../src/account
import ../../src/setup
import ./layout { Shell }
import ./section_forms { NewSectionDialog, SectionDialog }
import ./timing { Timing }
import ./words

view PlanScreen() at "/test" in Shell {
  live me = await Server.account.me()
  live test_plan = await Server.setup.current()
  var is_adding = false
  var editing_id: Int? = none

  <title>"The test"</title>
  <header>
    <hgroup>
      <h1>"The test"</h1>
      <p>"A trainee qualifies when every section has a valid pass on the same day."</p>
    </hgroup>
    if @me.is_lead {
      <button class="primary" on.click={@is_adding = true}>
        <Icon name={icons.plus}/>
        "Add a section"
      </button>
    }
  </header>

  if @test_plan.sections.is_empty() {
    <NoSections is_lead={@me.is_lead}/>
  } else if @me.is_lead {
    <EditableSections test_plan={@test_plan} on.choose={@editing_id = value}/>
  } else {
    <ul class="list sections" aria-label="Sections">
      for section in @test_plan.sections {
        <li><SectionSummary section={section} test_plan={@test_plan}/></li>
      }
    </ul>
  }

  <Timing test_plan={@test_plan} is_lead={@me.is_lead}/>

  if @is_adding {
    <NewSectionDialog test_plan={@test_plan} on.close={@is_adding = false}/>
  }
  if @test_plan.sections.first_where(it => @editing_id == it.id) is some(section) {
    <SectionDialog section={section} test_plan={@test_plan} on.close={@editing_id = none}/>
  }
}

view NoSections(is_lead: Bool) {
  <div class="empty">
    <Icon name={icons.list_checks}/>
    <p>"The test has no sections yet."</p>
    if is_lead {
      <button on.click={await Server.setup.add_standard_sections()}>
        "Start from a typical six-section test"
      </button>
    }
  </div>
}

view EditableSections(test_plan: Plan, on.choose: Int) {
  // A row that's dropped stays there while the move is being saved.
  live arranged = {
    var moved = copy test_plan
    for call in Server.setup.move_section.pending { moved.move(call.args.id, call.args.before) }
    moved.sections
  }

  <Sortable
    class="sections"
    items={@arranged}
    id={section => section.id}
    name={section => section.terms.name}
    label="Sections"
    by_handle_only
    on.move={Server.setup.move_section(value.id, value.before)}
  >
    view row(section) {
      <SectionSummary section={section} test_plan={test_plan}/>
      <SectionButtons section={section} on.choose={on.choose(section.id)}/>
    }
  </Sortable>
}

view SectionSummary(section: Section, test_plan: Plan) {
  live canceled = test_plan.names_of(section.terms.cancels)

  <div class="section-summary">
    <div>
      <h3>{section.terms.name}</h3>
      <p class="muted">{section.terms.guidance}</p>
    </div>
    <dl>
      <dt>"A pass lasts"</dt>
      <dd class="pass-length">{words.days(section.terms.pass_days)}</dd>
    </dl>
    <dl>
      <dt>"A serious fault cancels"</dt>
      <dd class="links" class.muted={@canceled.is_empty()}>
        if @canceled.is_empty() { "No other section" } else { {@canceled.join(", ")} }
      </dd>
    </dl>
  </div>
}

view SectionButtons(section: Section, on.choose) {
  live name = section.terms.name
  live decision = calls.deciding_on(section)

  <button class="ghost icon" aria-label="Edit {@name}" on.click={on.choose()}>
    <Icon name={icons.pencil}/>
  </button>
  <button
    class="ghost icon"
    aria-label="Remove {@name}"
    on.click={
      detail = "Nobody will need it to qualify. If you add it again, old passes in it won't count."
      if await dialog.confirm("Remove {@name}?", detail, accept: "Remove", is_destructive: true) {
        await Server.setup.remove_section(@decision.seen)
      }
    }
  >
    <Icon name={icons.trash}/>
  </button>
}
