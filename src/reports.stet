// Reporting a serious fault, whether or not its section is on a marking sheet.
import calls
import time { Date }
import server/backend { Now, Staff, Tx }
import ./access
import ./record { FaultNote, Record }
import ./roles
import ./state { State }

// The form asks for this as it opens, since the page around it may be days out of date.
export query day_at_mine(_: Staff, db: State, now: Now) -> Date { db.today(now) }

// This doesn't look at the account, since a driver may be disabled over this very fault.
export mutation add(
  _: Staff,
  edit db: State,
  edit tx: Tx,
  trainee_id: Text,
  section_id: Int,
  note: FaultNote,
  day: Date? = none,  // It's today if it's left out, as it is by a page from an earlier release.
) {
  spec date_of_entry = (old db).today(old tx.now)
  spec date_of_fault = day else date_of_entry

  // A fault is never lost to a refusal, whatever has become of the trainee or their attempts.
  claim succeeds
    == (roles.is_staff(old tx.role)
      and trainee_id != old tx.user_id
      and (old db).names.has(trainee_id)
      and (old db).plan.sections.any(it => it.id == section_id)
      and 0 <= date_of_entry.day_number() - date_of_fault.day_number() <= 7)

  // `State.rules` can't see the request, so this says that it's this fault that's saved.
  claim if succeeds {
    db.records.differs_only_at(old db.records, trainee_id) and every saved: Record {
      if db.holds(trainee_id, saved) {
        saved.reports.last() is some(report)
          and report.fault.section.id == section_id
          and report.fault.day == date_of_fault
          and report.note == note
      }
    }
  }

  var changed = access.record_to_change(db, tx, trainee_id)
  if not db.names.has(trainee_id) { fail calls.not_found("There's no such trainee.") }
  today = db.today(tx.now)
  changed.report(db.plan, section_id, tx.user_id, day else today, today, note)
  db.put_record(trainee_id, changed)
}
