// The checks that state_rules.stet makes of each change to the test.
import ../share/plan { Plan, Section }

// Passes and links go by a section's id. So a new section that took the id of one that was removed
// would be given its passes.
pub fn uses_fresh_ids(was: Plan, now: Plan) -> Bool {
  was.next_id <= now.next_id
    and now.sections.all(it => has_section(was, it.id) or it.id >= was.next_id)
}

// No two sections share an id, and each link leads to another of the test's sections.
pub fn is_sound(test_plan: Plan) -> Bool {
  sections = test_plan.sections
  sections.size <= 30
    and sections.all(it => it.id < test_plan.next_id)
    and has_distinct_ids(sections)
    and has_sound_links(test_plan)
}

fn has_distinct_ids(sections: [Section]) -> Bool {
  claim result == sections.all_distinct(it => it.id)

  every at, section in sections {
    every other in 0..at { sections[other].id != section.id }
  }
}

fn has_sound_links(test_plan: Plan) -> Bool {
  test_plan.sections.all(
    section => section.terms.cancels.all(id => id != section.id and has_section(test_plan, id))
  )
}

// Every change keeps a sound plan sound, so they all are.
pub proof fn a_new_plan_is_sound() { claim is_sound(Plan {}) }

pub fn has_section(test_plan: Plan, id: Int) -> Bool { test_plan.sections.any(it => it.id == id) }
