// Reads the records that earlier releases saved. Nothing else uses these types, and they have to
// stay for as long as any data or backup has them.
part of record

pub Report is store.Row {
  version = 2

  fn upgrade(take old: ReportV1) -> Report {
    Report {
      fault: old.fault,
      staff_id: old.staff_id,
      note: old.note,
      retry_on: old.retry_on,
      reached: old.reached.map(it => Reached { id: it.id, name: it.name, taken: old.taken_in(it) }),
      against: old.against,
      strike: old.strike,
    }
  }
}

data ReportV1 {
  fault: Fault,
  staff_id: Text,
  note: FaultNote,
  retry_on: Date,
  reached: List<ReachedV1>,
  against: Withdrawal?,
  strike: Strike? = none,
  taken_when_struck: List<TakenV1>? = none,
}

pub ReportV1 is store.Row

data ReachedV1 { id: Int, name: Text, had_pass: Bool, had_later_pass: Bool = false }
data TakenV1 { section: Text, is_later: Bool }

// A strike listed the passes by name, which no two of a test's sections share. The first releases
// kept no such list.
fn ReportV1.taken_in(self, section: ReachedV1) -> Taken {
  if @taken_when_struck is some(listed) {
    found = listed.first_where(it => it.section == section.name) else return :nothing
    return if found.is_later { :later_pass } else { :pass }
  }

  if section.had_later_pass { :later_pass } else if section.had_pass { :pass } else { :nothing }
}
