// What the server saves, and the rules that it follows. Rows are held in memory, and each change is
// synced to a log on disk before the reply is sent.
part state_rules

import time { Date }
import tzdata
import server/members
import server/private_rows { Private }
import server/saved_state
import server/store
import ../share/plan { Plan }
import ./plan_rules { is_sound }
import ./record { Record }
import ./record_rules { Change }
import ./roles { Role }

// A form shows the message that follows each `where`.
pub type UserName = Text
  where not it.is_blank() and it.char_count() <= 100, "Enter a name of up to 100 characters."

pub type State {
  // By user id. Two people may share a name, so staff are shown a trainee's address with it.
  pub names: store.Table<Text, UserName> = store.Table(),
  pub plan: Plan = Plan {},
  pub records: store.Table<Text, Private<Record>> = store.Table(),  // by the trainee's id
}

pub State is store.Tables

// The date at the mine.
pub fn State.today(self, now: Moment) -> Date {
  zone = tzdata.load(@plan.time_zone) else panic("only a known time zone is saved")
  zone.to_local(now).date
}

// Whether this is the record that's saved for that trainee.
pub spec fn State.holds(self, trainee_id: Str, held: Record) -> Bool {
  match @records.row(trainee_id) {
    some(row) =>
      row.read(private_rows.read_as(trainee_id)) is some(saved) and identical(saved, held)
    none => identical(held, Record {})
  }
}

pub fn State.put_record(edit self, trainee_id: Str, take changed: Record) {
  claim @records.row(trainee_id) is not none and @holds(trainee_id, old changed)
  claim @records.differs_only_at(old @records, trainee_id)
  claim identical(self, State { ..old self, records: @records })

  @records.put(trainee_id, Private(trainee_id, changed))
}

pub const database = saved_state.Database<State>.new()

// Users sign in with an email address that they've shown is theirs. Their session is in a cookie.
pub const store_options: saved_state.Options = saved_state.Options {
  members: members.Options {
    token_transport: :cookie,
    names: :confirmed_emails,
    // This lets one training lead remove another who has left.
    top_role: Role.lead.rank(),
  },
}

pub State is saved_state.Stored {
  keeps_members = true
  keeps_jobs = true
  staff_role = Role.assessor.rank()  // The lowest rank for an export that takes `Staff`.

  // This runs after every change, whichever mutation or job made it. If a rule is broken, nothing
  // is saved. state.tests breaks each one on purpose.
  fn rules(before: State, after: State, edit tx: saved_state.Tx) {
    State { names: _, plan: _, records: _ } = after  // A new table won't compile until it's here.
    keep_rules_on_names(before, after, edit tx)
    keep_rules_on_the_test(before.plan, after.plan, edit tx)

    // One `proved require` has to be here, for those in the helpers to be proved of each mutation.
    records = RecordChanges { before, after, user_id: tx.user_id, rank: tx.role, made_at: tx.now }
    is_by_other_staff = tx.keeps_rule(
      "only staff change a record, and never their own",
      records.all(Change.is_by_other_staff),
    )
    proved require is_by_other_staff

    keep_rules_on_attempts(records, edit tx)
    keep_rules_on_qualifying(records, edit tx)
    keep_rules_on_abandoning(records, edit tx)
    keep_rules_on_reports(records, edit tx)
  }
}
