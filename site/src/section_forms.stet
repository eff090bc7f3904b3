// The training lead's forms for adding a section and changing one.
import editing { Draft }
import widgets/dialog
import ../../share/plan { Plan, Section, Terms }
import ../../src/setup
import ./layout { Field }

pub view NewSectionDialog(test_plan: Plan, on.close) {
  var draft = Draft<Terms>.blank()

  <dialog.Dialog aria-label="Add a section" on.close={on.close()}>
    <form
      edits={edit @draft}
      key={1}
      on.submit={
        await Server.setup.add_section(form)
        form.reset()
        on.close()
      }
    >
      <h2>"Add a section"</h2>
      <TermsFields terms={edit @draft} others={test_plan.sections}/>
      <footer>
        <button type="button" on.click={on.close()}>"Cancel"</button>
        <button class="primary">"Add"</button>
      </footer>
    </form>
  </dialog.Dialog>
}

pub view SectionDialog(section: Section, test_plan: Plan, on.close) {
  var draft = Draft.of(section.terms)

  <dialog.Dialog aria-label="Edit {section.terms.name}" on.close={on.close()}>
    <form
      edits={edit @draft}
      key={section.id}
      on.submit={
        await Server.setup.change_section(section.id, form)
        on.close()
      }
    >
      <h2>"Edit {section.terms.name}"</h2>
      <TermsFields
        terms={edit @draft}
        others={test_plan.sections.filter(it => it.id != section.id)}
      />
      <p class="muted">"Changes apply to attempts that start from now on."</p>
      <footer>
        <button type="button" on.click={on.close()}>"Cancel"</button>
        <button class="primary">"Save"</button>
      </footer>
    </form>
  </dialog.Dialog>
}

view TermsFields(edit terms: Draft<Terms>, others: List<Section>) {
  <Field label="Name" value={edit @terms.name} required autofocus/>
  <div>
    <label>"What the assessor looks for" <textarea value={edit @terms.guidance}></textarea></label>
  </div>
  <Field label="Days that a pass lasts" inputmode="numeric" value={edit @terms.pass_days} required/>
  if not others.is_empty() {
    <fieldset class="link-choices">
      <legend>"A serious fault here also cancels the pass in"</legend>
      for other in others {
        <label>
          <input type="checkbox" value={other.id} checked={edit @terms.cancels}/>
          {other.terms.name}
        </label>
      }
    </fieldset>
  }
}
