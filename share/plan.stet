// The test, as the training lead has laid it out. Everyone who is signed in may read all of it.
import json { Json }

// A form shows the message that follows each `where`.
pub type SectionName = Text
  where not it.is_blank() and it.char_count() <= 60, "Enter a name of up to 60 characters."

pub type Guidance = Text where it.char_count() <= 500, "Keep this to 500 characters."
pub type PassDays = Int where 1 <= it <= 730, "Choose from 1 to 730 days."
pub type WaitDays = Int where 0 <= it <= 90, "Choose from 0 to 90 days."

pub const max_sections = 30

pub data Terms {
  name: SectionName,
  guidance: Guidance = "",
  pass_days: PassDays = 30,
  cancels: List<Int> = [],  // The other sections whose passes a serious fault in this one cancels.
}

pub data Section { key id: Int, terms: Terms }

// How long a trainee has to wait before their next attempt.
pub data Waits { after_failure: WaitDays = 2, after_serious_fault: WaitDays = 7 }
  where after_failure <= after_serious_fault, "A serious fault can't have the shorter wait."

// An id is never used twice, so a new section can't inherit the passes of one that was removed.
pub data Plan {
  sections: List<Section> = [],
  next_id: Int = 1,
  waits: Waits = Waits {},
  time_zone: Text = "UTC",
}

pub Plan is Json

// Puts a section just before another, or last if there's no such section.
pub fn Plan.move(edit self, id: Int, before: Int?) {
  claim is_permutation(@sections, old @sections)

  moved = @sections.remove(@sections.find_where(it => it.id == id) else return)
  @sections.insert(@sections.find_where(it => before == it.id) else @sections.size, moved)
}

// The names of those sections, in the test's order.
pub fn Plan.names_of(self, ids: [Int]) -> List<Text> {
  @sections.filter(it => ids.has(it.id)).map(it => Text(it.terms.name))
}
