import bytes
import ../share/samples { march, reversing }

// A late report in Reversing, as a release before version 2 entered it.
fn entered() -> ReportV1 {
  ReportV1 {
    fault: Fault { section: reversing, day: march(2), days_late: 3 },
    staff_id: "kim",
    note: "Left the cab.",
    retry_on: march(9),
    reached: [
      ReachedV1 { id: 1, name: "Inspection", had_pass: false },
      ReachedV1 { id: 2, name: "Loading", had_pass: true },
      ReachedV1 { id: 3, name: "Reversing", had_pass: false },
    ],
    against: Withdrawal {
      qualified_on: march(3),
      withdrawn_on: march(5),
      attempt_number: 1,
      reports_before: 0,
    },
  }
}

const slip = Strike { lead_id: "lee", day: march(6), reason: "A slip" }

fn read_back(saved: ReportV1) -> Report {
  var cell = List<u8>()
  bytes.write_row(saved, edit cell) catch _ { panic("a report isn't nested deeply") }
  bytes.read_row<Report>(cell) else never
}

fn taken(saved: ReportV1) -> List<Taken> {
  Record { reports: [read_back(saved)] }.reached_by(0).map(it => it.taken)
}

test "a report that an earlier release entered keeps all that it said" {
  var saved = entered()
  saved.reached[2] = ReachedV1 { ..saved.reached[2], had_pass: true, had_later_pass: true }
  expect read_back(saved) == Report {
    fault: saved.fault,
    staff_id: "kim",
    note: "Left the cab.",
    retry_on: march(9),
    reached: [
      Reached { id: 1, name: "Inspection", taken: :nothing },
      Reached { id: 2, name: "Loading", taken: :pass },
      Reached { id: 3, name: "Reversing", taken: :later_pass },
    ],
    against: saved.against,
  }
}

test "a report that an earlier release struck out names the passes that it took at once" {
  saved = ReportV1 { ..entered(), strike: slip }
  expect taken(saved) == [:nothing, :pass, :nothing] and read_back(saved).strike == slip
}

test "a report whose strike listed its passes names those" {
  listed: List<TakenV1> = [
    TakenV1 { section: "Loading", is_later: true },
    TakenV1 { section: "Reversing", is_later: false },
  ]

  expect taken(ReportV1 { ..entered(), strike: slip, taken_when_struck: listed })
    == [:nothing, :later_pass, :pass]
}
