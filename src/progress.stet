// One trainee's record, as they and the staff are shown it.
import time { Date }
import server/backend { Now, User }
import server/http
import ../share/marking { Fault }
import ../share/outlook { Line }
import ../share/plan { Section, Waits }
import ./access { Account, Profile }
import ./account
import ./history { AbandonedAttempt, PastAttempt, PastReport, PastWithdrawal }
import ./record { Record, Sheet }
import ./state { State, database }

pub table Stage  | label: Str {
  being_assessed | "Being assessed"
  holds_all      | "To be confirmed"
  ready          | "Ready"
  waiting        | "Waiting"
  no_test        | "No test yet"
  qualified      | "Qualified"
  not_training   | "Not in training"
}

// Only those who may save or abandon the attempt are given its `sheet_id`.
pub data OpenAttempt {
  sheet_id: Text?,
  assessor: Text,
  started_on: Date,
  judged_on: Date,  // The day that qualifying would go by, if it were saved now.
  sections: List<Section>,
  reported: List<Fault>,   // The faults that have been reported since it was started.
  cancelable: List<Line>,  // What its own serious faults would find to cancel.
  may_save: Bool,
}

pub data Progress {
  trainee_id: Text,
  name: Text,
  email: Text?,  // Only staff are sent it.
  is_own: Bool,
  account: Account,
  stage: Stage,
  today: Date,
  earliest_date: Date,
  qualified_on: Date?,
  withdrawal: PastWithdrawal?,  // The qualification that they've lost, until they qualify again.
  lines: List<Line>,
  waits: Waits,
  open: OpenAttempt?,
  may_start: Bool,
  may_report: Bool,
  may_confirm: Bool,
  may_strike_reports: Bool,
  strikable_number: Int?,  // The attempt that this user may strike out.
}

pub data TraineePage {
  progress: Progress,
  attempts: List<PastAttempt>,
  abandoned: List<AbandonedAttempt>,
  reports: List<PastReport>,
  dropped_sheet_ids: List<Text>,  // Those of the attempts that this user abandoned.
}

export query of_trainee(
  user: User,
  request: http.Request,
  now: Now,
  trainee_id: Text,
) -> TraineePage {
  whose = access.profile_to_show(trainee_id)
  database.read(request, db => page_of(user, db, now, whose))
}

// The proofs about a trainee's page begin here, so put any new logic here and not in the query.
pub fn page_of(user: User, db: State, now: Now, whose: Profile) -> TraineePage {
  saved = access.record_to_show(db, user, whose.id)
  TraineePage {
    progress: progress_of(user, db, db.today(now), now, whose),
    attempts: history.past_attempts(db.names, saved),
    abandoned: history.abandoned_attempts(db.names, saved),
    reports: history.past_reports(db.names, saved),
    dropped_sheet_ids: saved.abandoned.filter(it => it.staff_id == user.id).map(it => it.sheet.id),
  }
}

// `today` is `db.today(now)`, which loads the time zone, so the roster works it out once for all
// its rows. `now` says how long an attempt has been open.
pub fn progress_of(user: User, db: State, today: Date, now: Now, whose: Profile) -> Progress {
  // Nobody fetches a truck for someone who can't be assessed.
  claim if succeeds and whose.account is not :trainee {
    not result.may_start and not result.may_confirm and result.stage is not :ready
  }

  trainee_id = whose.id
  saved = access.record_to_show(db, user, trainee_id)
  lines = saved.lines(db.plan)
  stage = stage_of(saved, lines, today, whose.account)
  may_assess = access.may_assess(user.id, user.role, trainee_id)
  may_decide = access.may_decide(user.id, user.role, trainee_id)
  Progress {
    trainee_id,
    name: account.name_of(db.names, trainee_id),
    email: access.address_to_show(user, whose),
    is_own: trainee_id == user.id,
    account: whose.account,
    stage,
    today,
    earliest_date: saved.earliest_date(today),
    qualified_on: saved.qualified_on,
    withdrawal: saved.withdrawal().map(history.past_withdrawal),
    lines,
    waits: db.plan.waits,
    open: saved.sheet.map(sheet => open_attempt(user, db, saved, sheet, today, now)),
    may_start: stage is :ready and may_assess,
    may_report: may_assess and not lines.is_empty(),
    may_confirm: stage is :holds_all and may_decide,
    may_strike_reports: may_decide,
    strikable_number: if may_decide { saved.strikable_number() } else { none },
  }
}

fn stage_of(saved: Record, lines: [Line], today: Date, their_account: Account) -> Stage {
  // Nobody is shown as qualified unless that has been saved, under `State.rules`.
  claim (result is :qualified) == (saved.qualified_on is not none)

  if saved.qualified_on is not none { return :qualified }
  if saved.sheet is not none { return :being_assessed }
  if their_account is not :trainee { return :not_training }
  if lines.is_empty() { return :no_test }
  if outlook.qualifies_on(lines, today) { return :holds_all }
  if saved.earliest_date(today) == today { :ready } else { :waiting }
}

fn open_attempt(
  user: User,
  db: State,
  saved: Record,
  sheet: Sheet,
  today: Date,
  now: Now,
) -> OpenAttempt {
  OpenAttempt {
    sheet_id: if access.may_abandon(user.id, user.role, sheet) { sheet.id } else { none },
    assessor: account.name_of(db.names, sheet.assessor_id),
    started_on: sheet.started_on,
    judged_on: sheet.judging_day(today, now),
    sections: sheet.sections,
    reported: saved.faults_since(sheet.reports_before),
    cancelable: record.cancelable(
      saved.attempts, saved.reports, sheet.reports_before, db.plan.sections,
    ),
    may_save: access.may_save(user.id, sheet),
  }
}
