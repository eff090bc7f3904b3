// Reading the test's plan, and the training lead's changes to it.
import calls { Edit, Seen }
import tzdata
import unicode
import server/backend { Staff, Tx, User }
import ../share/plan { Plan, Section, Terms, Waits, max_sections }
import ./access
import ./plan_rules { has_section, is_sound }
import ./standard_test
import ./state { State }

export query current(_user: User, db: State) -> Plan { db.plan }

export mutation add_section(_: Staff, edit db: State, edit tx: Tx, terms: Terms) {
  var changed = access.plan_to_change(db, tx)
  append(edit changed, terms)
  db.plan = changed
}

// Gives a new site something to start from.
export mutation add_standard_sections(_: Staff, edit db: State, edit tx: Tx) {
  var changed = access.plan_to_change(db, tx)
  if not changed.sections.is_empty() { fail calls.invalid("The test already has sections.") }
  changed.sections = standard_test.sections(first_id: changed.next_id)
  changed.next_id += changed.sections.size
  db.plan = changed
}

export mutation change_section(
  _: Staff,
  edit db: State,
  edit tx: Tx,
  id: Int,
  change: Edit<Terms>,
) -> Terms {
  var changed = access.plan_to_change(db, tx)
  at = position_of(changed, id)
  terms = tidied(changed, id, change.over(changed.sections[at].terms))
  changed.sections[at].terms = terms
  db.plan = changed
  terms
}

export mutation remove_section(_: Staff, edit db: State, edit tx: Tx, seen: Seen<Section>) {
  var changed = access.plan_to_change(db, tx)
  at = position_of(changed, seen.value.id)
  seen.check_unchanged(changed.sections[at])
  remove(edit changed, at)
  db.plan = changed
}

// Puts a section just before another, or last.
export mutation move_section(_: Staff, edit db: State, edit tx: Tx, id: Int, before: Int?) {
  var changed = access.plan_to_change(db, tx)
  _ = position_of(changed, id)
  changed.move(id, before)
  db.plan = changed
}

export mutation change_waits(_: Staff, edit db: State, edit tx: Tx, change: Edit<Waits>) -> Waits {
  var changed = access.plan_to_change(db, tx)
  changed.waits = change.over(changed.waits)
  db.plan = changed
  db.plan.waits
}

export query time_zones(_: Staff) -> List<Text> { tzdata.names() }

export mutation change_time_zone(
  _: Staff,
  edit db: State,
  edit tx: Tx,
  change: Edit<Text?>,
) -> Text? {
  var changed = access.plan_to_change(db, tx)
  changed.time_zone = change.over(changed.time_zone) else ""
  if tzdata.load(changed.time_zone) is none {
    fail calls.invalid("Choose a time zone from the list.")
  }

  db.plan = changed
  db.plan.time_zone
}

fn position_of(current_plan: Plan, id: Int) -> Size {
  current_plan.sections.find_where(it => it.id == id)
    else fail calls.not_found("That section has been removed from the test.")
}

fn append(edit draft: Plan, terms: Terms) {
  claim if succeeds and is_sound(old draft) { is_sound(draft) }

  if draft.sections.size >= max_sections {
    fail calls.invalid("A test can have up to {max_sections} sections.")
  }

  id = draft.next_id
  draft.sections.push(Section { id, terms: tidied(draft, id, terms) })
  draft.next_id += 1
}

fn remove(edit draft: Plan, at: Size) {
  claim if is_sound(old draft) { is_sound(draft) }

  id = draft.sections.remove(at).id
  spec rest = draft
  prove every other: Int {
    if other != id and has_section(old draft, other) { has_section(rest, other) }
  }

  draft.sections = draft.sections.map(it => unlinked(it, id))
  prove every other: Int {
    if has_section(rest, other) { has_section(draft, other) }
  }

  prove if is_sound(old draft) { draft.sections.all_distinct(it => it.id) }
}

fn unlinked(section: Section, id: Int) -> Section {
  claim result.id == section.id
  claim every link in result.terms.cancels { link != id and section.terms.cancels.has(link) }

  Section {
    ..section,
    terms: Terms { ..section.terms, cancels: section.terms.cancels.filter(it => it != id) },
  }
}

// Refuses a name that's taken. Links are dropped if they lead back to this section, or to one that
// was removed while the form was open.
fn tidied(draft: Plan, id: Int, terms: Terms) -> Terms {
  claim if succeeds {
    every link in result.cancels { link != id and has_section(draft, link) }
  }

  name = plan.SectionName.of(unicode.trim(terms.name))
    else fail calls.invalid("Enter a name.", field: "name")

  others = draft.sections.filter(it => it.id != id)
  if others.any(it => unicode.name_key(it.terms.name) == unicode.name_key(name)) {
    fail calls.invalid("Another section has that name.", field: "name")
  }

  cancels = others.map(it => it.id).filter(other => terms.cancels.has(other))
  Terms { ..terms, name, cancels }
}
