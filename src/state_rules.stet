// The rules that `State.rules` keeps, by subject. record_rules.stet has the checks of a record, in
// the same order.
//
// `keeps_rule` refuses a change that breaks its rule, and the `proved require` under it shows that
// no mutation makes one. Each rule has its own pair, so that `stet review` follows it by name.
part of state

fn keep_rules_on_names(before: State, after: State, edit tx: saved_state.Tx) {
  State { names, records, .. } = after

  // A trainee can't change even their own name, once they have one.
  is_by_staff = tx.keeps_rule(
    "only staff change a name",
    roles.is_staff(tx.role)
      or names.all_changes(before.names, (id, was, _) => id == tx.user_id and was is none),
  )
  proved require is_by_staff

  // Staff find a trainee by name, so another could pass a record off as someone else's.
  is_by_lead = tx.keeps_rule(
    "only the training lead renames someone who has a record",
    roles.is_lead(tx.role)
      or names.all_changes(
        before.names,
        (id, was, now) => was is none or now == was or not records.has(id),
      ),
  )
  proved require is_by_lead

  // Nobody could open their record otherwise.
  stays_named = tx.keeps_rule(
    "someone who has a record is never removed",
    names.all_changes(before.names, (id, _, now) => now is not none or not records.has(id)),
  )
  proved require stays_named
}

fn keep_rules_on_the_test(was: Plan, now: Plan, edit tx: saved_state.Tx) {
  is_by_lead =
    tx.keeps_rule("only the training lead changes the test", roles.is_lead(tx.role) or now == was)
  proved require is_by_lead

  has_fresh_ids =
    tx.keeps_rule("a section's id is never used twice", plan_rules.uses_fresh_ids(was, now))
  proved require has_fresh_ids

  stays_sound = tx.keeps_rule(
    "a test has up to 30 distinct sections, with sound links",
    now == was or is_sound(now) or not is_sound(was),
  )
  proved require stays_sound
}

// ## Records

// The records before and after a change, and who made that and when.
type RecordChanges {
  before: read State,
  after: read State,
  user_id: Text,
  rank: Int,
  made_at: Moment,
}

// Whether `rule` allows each change to a record. Removing one, or giving it to someone else, is
// never allowed.
fn RecordChanges.all(self, rule: fn(Change) -> Bool) -> Bool {
  @after.records.all_changes(@before.records, (trainee_id, old_row, new_row) => {
    reader = private_rows.read_as(trainee_id)
    now = (new_row else return false).read(reader) else return false
    was = if old_row is some(row) { copy (row.read(reader) else return false) } else { Record {} }
    today = @before.today(@made_at)
    rule(Change { trainee_id, was, now, user_id: @user_id, rank: @rank, today, made_at: @made_at })
  })
}

fn keep_rules_on_attempts(records: RecordChanges, edit tx: saved_state.Tx) {
  has_what_is_due = tx.keeps_rule(
    "an attempt has exactly the sections with no valid pass",
    records.all(it => it.starts_only_what_is_due(records.after.plan)),
  )
  proved require has_what_is_due

  has_waited =
    tx.keeps_rule("no attempt starts before its earliest date", records.all(Change.respects_wait))
  proved require has_waited

  is_not_taken_over =
    tx.keeps_rule("nobody takes over an open attempt", records.all(Change.respects_open_attempt))
  proved require is_not_taken_over

  is_saved_once = tx.keeps_rule(
    "an attempt is saved once, by the assessor who started it",
    records.all(Change.saves_only_own_attempt),
  )
  proved require is_saved_once

  has_dates_in_order = tx.keeps_rule(
    "no attempt is saved on a day before its start",
    records.all(Change.keeps_dates_in_order),
  )
  proved require has_dates_in_order

  has_leads_wait = tx.keeps_rule(
    "the lead's wait for an attempt's worst mark runs from its saving",
    records.all(it => it.sets_wait(records.before.plan.waits)),
  )
  proved require has_leads_wait

  stays_as_saved =
    tx.keeps_rule("a saved attempt is never changed or removed", records.all(Change.keeps_history))
  proved require stays_as_saved

  strikes_only_the_latest = tx.keeps_rule(
    "only the latest attempt is struck out, and not while one is open",
    records.all(Change.strikes_only_the_latest),
  )
  proved require strikes_only_the_latest
}

fn keep_rules_on_qualifying(records: RecordChanges, edit tx: saved_state.Tx) {
  has_every_pass = tx.keeps_rule(
    "qualifying takes a valid pass in every section on one day",
    records.all(it => it.qualifies_only_with_every_pass(records.after.plan)),
  )
  proved require has_every_pass

  is_by_clean_attempt = tx.keeps_rule(
    "an attempt with a failure or a serious fault qualifies nobody",
    records.all(Change.qualifies_only_by_a_clean_attempt),
  )
  proved require is_by_clean_attempt

  is_by_attempt_or_lead = tx.keeps_rule(
    "a qualification comes from a saved attempt, or from the lead",
    records.all(it => it.qualifies_by_attempt_or_lead(records.after.plan)),
  )
  proved require is_by_attempt_or_lead

  lasts_until_undone = tx.keeps_rule(
    "a qualification lasts until an attempt is struck out or a fault is reported",
    records.all(Change.keeps_qualification),
  )
  proved require lasts_until_undone

  returns_when_cleared = tx.keeps_rule(
    "a qualification returns just when nothing stands against it",
    records.all(Change.restores_only_what_was_withdrawn),
  )
  proved require returns_when_cleared

  has_no_open_attempt = tx.keeps_rule(
    "a qualified trainee has no open attempt",
    records.all(Change.leaves_the_qualified_alone),
  )
  proved require has_no_open_attempt
}

fn keep_rules_on_abandoning(records: RecordChanges, edit tx: saved_state.Tx) {
  stays_as_recorded = tx.keeps_rule(
    "an abandoned attempt is never changed or removed",
    records.all(Change.keeps_abandoned_attempts),
  )
  proved require stays_as_recorded

  leaves_a_trace = tx.keeps_rule(
    "an attempt stays open until it's on the record",
    records.all(Change.accounts_for_each_attempt),
  )
  proved require leaves_a_trace

  is_as_it_happened = tx.keeps_rule(
    "abandoning is recorded as it happened, and does no more",
    records.all(Change.records_abandoning_truly),
  )
  proved require is_as_it_happened
}

fn keep_rules_on_reports(records: RecordChanges, edit tx: saved_state.Tx) {
  is_in_time = tx.keeps_rule(
    "a report's day is today, or up to 7 days earlier",
    records.all(Change.dates_report_in_time),
  )
  proved require is_in_time

  is_as_it_was_made = tx.keeps_rule(
    "a report is recorded as it was made",
    records.all(it => it.records_report_truly(records.before.plan)),
  )
  proved require is_as_it_was_made

  shortens_no_wait = tx.keeps_rule(
    "a report never brings an earliest date forward",
    records.all(Change.report_shortens_no_wait),
  )
  proved require shortens_no_wait

  stays_as_recorded =
    tx.keeps_rule("a report is never changed or removed", records.all(Change.keeps_reports))
  proved require stays_as_recorded

  names_same_passes = tx.keeps_rule(
    "a struck-out report names the same passes for good",
    records.all(Change.keeps_what_struck_reports_took),
  )
  proved require names_same_passes

  strikes_only_the_unused = tx.keeps_rule(
    "no report is struck out while a later attempt is open or counts",
    records.all(Change.strikes_only_unused_reports),
  )
  proved require strikes_only_the_unused
}
