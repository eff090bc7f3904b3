// Starting an attempt, and saving or abandoning it.
import server/backend { Staff, Tx }
import ./access
import ./record { Entry, Record }
import ./state { State }

// Returns the id of the attempt's sheet.
export mutation start(_: Staff, edit db: State, edit tx: Tx, trainee_id: Text) -> Text {
  var changed = access.record_to_change(db, tx, trainee_id)
  access.check_is_trainee(tx, trainee_id)
  sheet_id = tx.new_id()
  changed.start(db.plan, sheet_id, tx.user_id, db.today(tx.now))
  db.put_record(trainee_id, changed)
  sheet_id
}

export mutation save(
  _: Staff,
  edit db: State,
  edit tx: Tx,
  trainee_id: Text,
  sheet_id: Text,
  entries: List<Entry>,
) {
  // `State.rules` can't see the request, so this says that it's these entries that are saved.
  claim if succeeds {
    db.records.differs_only_at(old db.records, trainee_id) and every saved: Record {
      if db.holds(trainee_id, saved) {
        saved.attempts.last() is some(attempt)
          and attempt.marks.map(it => (it.section.id, it.outcome, it.note))
            == entries.map(it => (it.section_id, it.outcome, it.note))
      }
    }
  }

  var changed = access.record_to_change(db, tx, trainee_id)
  sheet = changed.open_sheet(sheet_id)
  access.check_may_save(tx, sheet)
  access.check_is_trainee(tx, trainee_id)
  today = db.today(tx.now)
  changed.save(db.plan, sheet.marked(entries, db.plan.waits, today), today)
  db.put_record(trainee_id, changed)
}

export mutation abandon(_: Staff, edit db: State, edit tx: Tx, trainee_id: Text, sheet_id: Text) {
  var changed = access.record_to_change(db, tx, trainee_id)
  access.check_may_abandon(tx, changed.open_sheet(sheet_id))
  changed.sheet = none
  db.put_record(trainee_id, changed)
}
