// How each section has gone across all trainees, which shows the staff where to train harder.
import fields
import server/backend { Staff, User }
import ../share/marking { Fault, Mark }
import ../share/plan { Section }
import ./access
import ./record
import ./state { State }

pub data SectionResults {
  id: Int,
  name: Text,
  passes: Int,
  failures: Int,
  serious_faults: Int,
  pass_percent: Int?,
  reports: Int,  // Those that stand. They aren't marks, so they're in none of the other figures.
}

pub SectionResults is fields.Fields

// A retest is any attempt after a trainee's first.
pub data Results {
  attempts: Int = 0,
  retests: Int = 0,
  sections_in_retests: Int = 0,
  sections: List<SectionResults> = [],
}

export query by_section(staff: Staff, db: State) -> Results {
  var totals = Results {}, marks = List<Mark>(), reported = List<Fault>()
  for saved in access.all_records(db, User.of_staff(staff)) {
    reported.append(saved.faults_since(0))
    for at, attempt in record.counted(saved.attempts) {
      totals.attempts += 1
      marks.extend(attempt.marks)
      if at > 0 {
        totals.retests += 1
        totals.sections_in_retests += attempt.marks.size
      }
    }
  }

  Results {
    ..totals,
    sections: db.plan.sections.map(section => section_results(section, marks, reported)),
  }
}

fn section_results(section: Section, marks: [Mark], reported: [Fault]) -> SectionResults {
  outcomes = marks.filter(it => it.section.id == section.id).map(it => it.outcome)
  (passes, tested) =
    (outcomes.count(it => it is :passed), outcomes.count(it => it is not :not_tested))
  SectionResults {
    id: section.id,
    name: section.terms.name,
    passes,
    failures: outcomes.count(it => it is :failed),
    serious_faults: outcomes.count(it => it is :serious_fault),
    pass_percent: if tested > 0 { (passes * 100 + tested / 2) / tested } else { none },
    reports: reported.count(it => it.section.id == section.id),
  }
}
