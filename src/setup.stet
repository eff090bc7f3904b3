// Reading the test's plan, and the training lead's changes to it.
import calls
import unicode
import server/backend { Staff, Tx, User }
import ../share/plan { Plan, Section, Terms, max_sections }
import ./access
import ./state { State }

export query current(_user: User, db: State) -> Plan { db.plan }

export mutation add_section(_: Staff, edit db: State, edit tx: Tx, terms: Terms) {
  var changed = access.plan_to_change(db, tx)
  append(edit changed, terms)
  db.plan = changed
}

fn append(edit draft: Plan, terms: Terms) {
  if draft.sections.size >= max_sections {
    fail calls.invalid("A test can have up to {max_sections} sections.")
  }

  id = draft.next_id
  draft.sections.push(Section { id, terms: tidied(draft, id, terms) })
  draft.next_id += 1
}

// Refuses a name that's taken. Links are dropped if they lead back to this section, or to one that
// was removed while the form was open.
fn tidied(draft: Plan, id: Int, terms: Terms) -> Terms {
  name = plan.SectionName.of(unicode.trim(terms.name))
    else fail calls.invalid("Enter a name.", field: "name")

  others = draft.sections.filter(it => it.id != id)
  if others.any(it => unicode.name_key(it.terms.name) == unicode.name_key(name)) {
    fail calls.invalid("Another section has that name.", field: "name")
  }

  cancels = others.map(it => it.id).filter(other => terms.cancels.has(other))
  Terms { ..terms, name, cancels }
}
