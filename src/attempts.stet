// Starting an attempt, and saving or abandoning it.
import server/backend { Staff, Tx }
import ./access
import ./record { Entry, Reason, Record, Sheet }
import ./roles
import ./state { State }

// Returns the id of the attempt's sheet.
export mutation start(_: Staff, edit db: State, edit tx: Tx, trainee_id: Text) -> Text {
  var changed = access.record_to_change(db, tx, trainee_id)
  access.check_is_trainee(tx, trainee_id)
  sheet_id = tx.new_id()
  changed.start(db.plan, sheet_id, tx.user_id, db.today(tx.now), tx.now)
  db.put_record(trainee_id, changed)
  sheet_id
}

export mutation save(
  _: Staff,
  edit db: State,
  edit tx: Tx,
  trainee_id: Text,
  sheet_id: Text,
  entries: List<Entry>,
) {
  // `State.rules` can't see the request, so this says that it's these entries that are saved.
  claim if succeeds {
    db.records.differs_only_at(old db.records, trainee_id) and every saved: Record {
      if db.holds(trainee_id, saved) {
        saved.attempts.last() is some(attempt)
          and attempt.marks.map(it => (it.section.id, it.outcome, it.note))
            == entries.map(it => (it.section_id, it.outcome, it.note))
      }
    }
  }

  // A failure or a serious fault is never lost to a refusal. Whatever has become of the trainee or
  // the test, the assessor who has the attempt can save it.
  claim every held: Record {
    is_theirs = (old db).holds(trainee_id, held)
      and trainee_id != old tx.user_id
      and roles.is_staff(old tx.role)

    if is_theirs and held.sheet is some(open) and open.id == sheet_id {
      if open.assessor_id == old tx.user_id and marks_a_failure_or_fault(open, entries) { succeeds }
    }
  }

  var changed = access.record_to_change(db, tx, trainee_id)
  sheet = changed.open_sheet(sheet_id)
  access.check_may_save(tx, sheet)

  // A trainee may be disabled over the very fault that's on this sheet, which qualifies nobody.
  if not entries.any(it => it.outcome.is_failure_or_fault()) {
    access.check_is_trainee(tx, trainee_id)
  }

  today = db.today(tx.now)
  attempt = sheet.marked(entries, db.plan.waits, today)
  changed.save(db.plan, attempt, judged_on: sheet.judging_day(today, tx.now))
  db.put_record(trainee_id, changed)
}

// Whether these entries fill in the sheet, and have a failure or a serious fault.
spec fn marks_a_failure_or_fault(sheet: Sheet, entries: [Entry]) -> Bool {
  entries.map(it => it.section_id) == sheet.sections.map(it => it.id)
    and entries.all(it => it.outcome is not :serious_fault or not it.note.is_blank())
    and entries.any(it => it.outcome is :failed | :serious_fault)
}

export mutation abandon(
  _: Staff,
  edit db: State,
  edit tx: Tx,
  trainee_id: Text,
  sheet_id: Text,
  reason: Reason,
) {
  var changed = access.record_to_change(db, tx, trainee_id)
  access.check_may_abandon(tx, changed.open_sheet(sheet_id))
  changed.abandon(sheet_id, tx.user_id, db.today(tx.now), reason)
  db.put_record(trainee_id, changed)
}
