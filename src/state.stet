// What the server saves, and the rules that it follows. Rows are held in memory, and each change is
// synced to a log on disk before the reply is sent.
import time { Date }
import tzdata
import server/members
import server/private_rows { Private }
import server/saved_state
import server/store
import ../share/plan { Plan }
import ./plan_rules { is_sound }
import ./record { Record }
import ./record_rules { Change }
import ./roles { Role }

// A form shows the message that follows each `where`.
pub type UserName = Text
  where not it.is_blank() and it.char_count() <= 100, "Enter a name of up to 100 characters."

pub type State {
  // By user id. Show these to others, and not email addresses.
  pub names: store.Table<Text, UserName> = store.Table(),
  pub plan: Plan = Plan {},
  pub records: store.Table<Text, Private<Record>> = store.Table(),  // by the trainee's id
}

pub State is store.Tables

// The date at the mine.
pub fn State.today(self, now: Moment) -> Date {
  zone = tzdata.load(@plan.time_zone) else panic("only a known time zone is saved")
  zone.to_local(now).date
}

// Whether this is the record that's saved for that trainee.
pub spec fn State.holds(self, trainee_id: Str, held: Record) -> Bool {
  match @records.row(trainee_id) {
    some(row) =>
      row.read(private_rows.read_as(trainee_id)) is some(saved) and identical(saved, held)
    none => identical(held, Record {})
  }
}

pub fn State.put_record(edit self, trainee_id: Str, take changed: Record) {
  claim @records.row(trainee_id) is not none and @holds(trainee_id, old changed)
  claim @records.differs_only_at(old @records, trainee_id)
  claim identical(self, State { ..old self, records: @records })

  @records.put(trainee_id, Private(trainee_id, changed))
}

pub const database = saved_state.Database<State>.new()

// Users sign in with an email address that they've shown is theirs. Their session is in a cookie.
pub const store_options: saved_state.Options = saved_state.Options {
  members: members.Options {
    token_transport: :cookie,
    names: :confirmed_emails,
    // This lets one training lead remove another who has left.
    top_role: Role.lead.rank(),
  },
}

pub State is saved_state.Stored {
  keeps_members = true
  keeps_jobs = true
  staff_role = Role.assessor.rank()  // The lowest rank for an export that takes `Staff`.

  // This runs after every change, whichever mutation, job or sign-up made it. If a rule is broken,
  // nothing is saved. state.tests breaks each one on purpose.
  fn rules(before: State, after: State, edit tx: saved_state.Tx) {
    State { names, plan: _, records } = after

    // Someone who joins gives their own name, but can't change it.
    by_staff = roles.is_staff(tx.role)
      or names.all_changes(before.names, (id, old_name, _) => id == tx.user_id and old_name is none)
    kept_by_staff = tx.keeps_rule("only staff change a name", by_staff)
    proved require kept_by_staff

    // The name is all that says whose passes these are.
    renamed_by_lead = roles.is_lead(tx.role)
      or names.all_changes(
        before.names,
        (id, old_name, name) => old_name is none or name == old_name or not records.has(id),
      )
    kept_renamed_by_lead =
      tx.keeps_rule("only the training lead renames someone who has a record", renamed_by_lead)
    proved require kept_renamed_by_lead

    // Nobody could open their record otherwise.
    named =
      names.all_changes(before.names, (id, _, name) => name is not none or not records.has(id))
    kept_named = tx.keeps_rule("someone who has a record is never removed", named)
    proved require kept_named

    plan_is_leads = roles.is_lead(tx.role) or after.plan == before.plan
    kept_plan_is_leads = tx.keeps_rule("only the training lead changes the test", plan_is_leads)
    proved require kept_plan_is_leads

    fresh_ids = plan_rules.uses_fresh_ids(before.plan, after.plan)
    kept_fresh_ids = tx.keeps_rule("a section's id is never used twice", fresh_ids)
    proved require kept_fresh_ids

    stays_sound = after.plan == before.plan or is_sound(after.plan) or not is_sound(before.plan)
    kept_sound =
      tx.keeps_rule("a test has up to 30 distinct sections, with sound links", stays_sound)
    proved require kept_sound

    by_other_staff = all_record_changes(before, after, tx, it => it.is_by_other_staff())
    kept_by_other_staff =
      tx.keeps_rule("only staff change a record, and never their own", by_other_staff)
    proved require kept_by_other_staff

    history = all_record_changes(before, after, tx, it => it.keeps_history())
    kept_history = tx.keeps_rule("a saved attempt is never changed or removed", history)
    proved require kept_history

    one_assessor = all_record_changes(before, after, tx, it => it.saves_only_own_attempt())
    kept_one_assessor =
      tx.keeps_rule("an attempt is saved once, by the assessor who started it", one_assessor)
    proved require kept_one_assessor

    in_order = all_record_changes(before, after, tx, it => it.keeps_dates_in_order())
    kept_in_order = tx.keeps_rule("no attempt is saved on a day before its start", in_order)
    proved require kept_in_order

    leads_waits = all_record_changes(before, after, tx, it => it.sets_wait(before.plan.waits))
    kept_leads_waits =
      tx.keeps_rule("the lead's wait for an attempt's worst mark runs from its saving", leads_waits)
    proved require kept_leads_waits

    open_attempts = all_record_changes(before, after, tx, it => it.respects_open_attempt())
    kept_open_attempts = tx.keeps_rule("nobody takes over an open attempt", open_attempts)
    proved require kept_open_attempts

    sections = all_record_changes(before, after, tx, it => it.starts_only_what_is_due(after.plan))
    kept_sections =
      tx.keeps_rule("an attempt has exactly the sections with no valid pass", sections)
    proved require kept_sections

    waits = all_record_changes(before, after, tx, it => it.respects_wait())
    kept_waits = tx.keeps_rule("no attempt starts before its earliest date", waits)
    proved require kept_waits

    qualifying =
      all_record_changes(before, after, tx, it => it.qualifies_only_with_every_pass(after.plan))
    kept_qualifying =
      tx.keeps_rule("qualifying takes a valid pass in every section on one day", qualifying)
    proved require kept_qualifying

    clean = all_record_changes(before, after, tx, it => it.qualifies_by_no_failed_attempt())
    kept_clean =
      tx.keeps_rule("an attempt with a failure or a serious fault qualifies nobody", clean)
    proved require kept_clean

    granting =
      all_record_changes(before, after, tx, it => it.qualifies_by_attempt_or_lead(after.plan))
    kept_granting =
      tx.keeps_rule("a qualification comes from a saved attempt, or from the lead", granting)
    proved require kept_granting

    lasting = all_record_changes(before, after, tx, it => it.keeps_qualification())
    kept_lasting = tx.keeps_rule(
      "a qualification lasts until an attempt is struck out or a fault is reported",
      lasting,
    )
    proved require kept_lasting

    finished = all_record_changes(before, after, tx, it => it.leaves_the_qualified_alone())
    kept_finished = tx.keeps_rule("a qualified trainee has no open attempt", finished)
    proved require kept_finished

    strikes = all_record_changes(before, after, tx, it => it.strikes_only_the_latest())
    kept_strikes =
      tx.keeps_rule("only the latest attempt is struck out, and not while one is open", strikes)
    proved require kept_strikes

    abandoned = all_record_changes(before, after, tx, it => it.keeps_abandoned_attempts())
    kept_abandoned = tx.keeps_rule("an abandoned attempt is never changed or removed", abandoned)
    proved require kept_abandoned

    accounted = all_record_changes(before, after, tx, it => it.accounts_for_each_attempt())
    kept_accounted = tx.keeps_rule("an attempt stays open until it's on the record", accounted)
    proved require kept_accounted

    truthful = all_record_changes(before, after, tx, it => it.records_abandoning_truly())
    kept_truthful =
      tx.keeps_rule("abandoning is recorded as it happened, and does no more", truthful)
    proved require kept_truthful

    reports = all_record_changes(before, after, tx, it => it.keeps_reports())
    kept_reports = tx.keeps_rule("a report is never changed or removed", reports)
    proved require kept_reports

    in_time = all_record_changes(before, after, tx, it => it.dates_report_in_time())
    kept_in_time = tx.keeps_rule("a report's day is today, or up to 7 days earlier", in_time)
    proved require kept_in_time

    reporting = all_record_changes(before, after, tx, it => it.records_report_truly(before.plan))
    kept_reporting = tx.keeps_rule("a report is recorded as it was made", reporting)
    proved require kept_reporting

    no_sooner = all_record_changes(before, after, tx, it => it.report_shortens_no_wait())
    kept_no_sooner = tx.keeps_rule("a report never brings an earliest date forward", no_sooner)
    proved require kept_no_sooner

    unused = all_record_changes(before, after, tx, it => it.strikes_only_unused_reports())
    kept_unused =
      tx.keeps_rule("no report is struck out while a later attempt is open or counts", unused)
    proved require kept_unused

    restoring = all_record_changes(before, after, tx, it => it.restores_only_what_was_withdrawn())
    kept_restoring =
      tx.keeps_rule("a qualification returns just when nothing stands against it", restoring)
    proved require kept_restoring

    taken = all_record_changes(before, after, tx, it => it.keeps_what_struck_reports_took())
    kept_taken = tx.keeps_rule("a struck-out report names the same passes for good", taken)
    proved require kept_taken
  }
}

// Whether `rule` allows each change to a record. Removing one, or giving it to someone else, is
// never allowed.
fn all_record_changes(
  before: State,
  after: State,
  tx: saved_state.Tx,
  rule: fn(Change) -> Bool,
) -> Bool {
  after.records.all_changes(before.records, (trainee_id, old_row, new_row) => {
    reader = private_rows.read_as(trainee_id)
    now = (new_row else return false).read(reader) else return false
    was = if old_row is some(row) { copy (row.read(reader) else return false) } else { Record {} }
    today = before.today(tx.now)
    rule(Change {
      trainee_id,
      was,
      now,
      user_id: tx.user_id,
      rank: tx.role,
      today,
      made_at: tx.now,
    })
  })
}
