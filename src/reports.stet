// Reporting a serious fault, whether or not its section is on a marking sheet.
import calls
import server/backend { Staff, Tx }
import ./access
import ./record { FaultNote }
import ./state { State }

// This doesn't look at the account, since a driver may be disabled over this very fault.
export mutation add(
  _: Staff,
  edit db: State,
  edit tx: Tx,
  trainee_id: Text,
  section_id: Int,
  note: FaultNote,
) {
  var changed = access.record_to_change(db, tx, trainee_id)
  if not db.names.has(trainee_id) { fail calls.not_found("There's no such trainee.") }
  changed.report(db.plan, section_id, tx.user_id, db.today(tx.now), note)
  db.put_record(trainee_id, changed)
}
