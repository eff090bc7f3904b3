// Dates, sections and passes for any test.
import time { Date }
import ./marking { Pass, Standing }
import ./plan { PassDays, Section, Terms }

pub fn march(day: Int) -> Date { Date.of(2027, 3, day) else never }

// A serious fault in Reversing cancels Loading, and one in Loading cancels Inspection.
pub const inspection = Section { id: 1, terms: Terms { name: "Inspection", pass_days: 20 } }
pub const loading = Section { id: 2, terms: Terms { name: "Loading", pass_days: 10, cancels: [1] } }

pub const reversing = Section {
  id: 3,
  terms: Terms { name: "Reversing", pass_days: 10, cancels: [2] },
}

pub fn passed(day: Int, days: PassDays) -> Standing {
  :passed(Pass { earned_on: march(day), days })
}
