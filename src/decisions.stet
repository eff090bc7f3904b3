// What only the training lead may do to a trainee's record.
import server/backend { Staff, Tx }
import ./access
import ./record { Reason, Strike }
import ./state { State }

// For an attempt that was recorded wrongly. Attempts are numbered from 1.
export mutation strike_out(
  _: Staff,
  edit db: State,
  edit tx: Tx,
  trainee_id: Text,
  number: Int,
  reason: Reason,
) {
  access.check_lead(tx.role, "strike out an attempt")
  var changed = access.record_to_change(db, tx, trainee_id)
  changed.strike_out(number, Strike { lead_id: tx.user_id, day: db.today(tx.now), reason })
  db.put_record(trainee_id, changed)
}

// For a report that was made wrongly. Reports are numbered from 1, apart from the attempts.
export mutation strike_out_report(
  _: Staff,
  edit db: State,
  edit tx: Tx,
  trainee_id: Text,
  number: Int,
  reason: Reason,
) {
  access.check_lead(tx.role, "strike out a report")
  var changed = access.record_to_change(db, tx, trainee_id)
  changed.strike_out_report(number, Strike { lead_id: tx.user_id, day: db.today(tx.now), reason })
  db.put_record(trainee_id, changed)
}

// For a trainee who came to hold every pass when a section was removed, or a report struck out.
export mutation confirm_qualification(_: Staff, edit db: State, edit tx: Tx, trainee_id: Text) {
  access.check_lead(tx.role, "confirm a qualification")
  var changed = access.record_to_change(db, tx, trainee_id)
  access.check_is_trainee(tx, trainee_id)
  changed.confirm_qualification(db.plan, db.today(tx.now))
  db.put_record(trainee_id, changed)
}
