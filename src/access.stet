// Who may see and do what. Queries and mutations get what they change from these functions, and
// don't test the user themselves.
import calls
import server/backend { Tx, User }
import server/members { Member }
import server/private_rows
import ../share/plan { Plan }
import ./record { Record, Sheet }
import ./roles
import ./state { State, database }

// Everyone who is signed in may read the plan, but only the training lead may change it.
pub fn plan_to_change(db: State, tx: Tx) -> Plan {
  check_lead(tx.role, "change the test")
  db.plan
}

// `action` finishes the sentence that anyone else is shown.
pub fn check_lead(rank: Int, action: Str) {
  if not roles.is_lead(rank) { fail calls.forbidden("Only the training lead can {action}.") }
}

// ## Accounts

// What has become of someone's account. The roster, their page and the mutations all go by this.
pub type Account = trainee | disabled | staff

fn account_of(member: Member) -> Account {
  claim (result is :trainee) == (not roles.is_staff(member.role) and not member.disabled)

  if roles.is_staff(member.role) { :staff } else if member.disabled { :disabled } else { :trainee }
}

// What a page needs from someone's account. A trainee's own first screen doesn't look up `email`.
pub data Profile { id: Text, account: Account, email: Text? = none }

fn profile_of(member: Member) -> Profile {
  Profile { id: member.id, account: account_of(member), email: member.name }
}

pub fn profile_to_show(id: Str) -> Profile {
  profile_of(database.members().get(id) else fail calls.not_found())
}

// Staff need it, since two trainees may have one name.
pub fn address_to_show(user: User, whose: Profile) -> Text? {
  if roles.is_staff(user.role) { whose.email } else { none }
}

// ## Records

// This is the only way into a saved record. Someone who hasn't been assessed has an empty one.
fn read_record(db: State, reader_id: Str, rank: Int, trainee_id: Str) -> Record {
  claim succeeds == (reader_id == trainee_id or roles.is_staff(rank))
  claim if succeeds { db.holds(trainee_id, result) }

  if reader_id != trainee_id and not roles.is_staff(rank) { fail calls.not_found() }
  stored = db.records.get(trainee_id) else return Record {}
  stored.read(private_rows.read_as(trainee_id)) else panic("a record's owner is its key")
}

// A trainee who asks for someone else gets the same answer as for an id that doesn't exist.
pub fn record_to_show(db: State, user: User, trainee_id: Str) -> Record {
  claim succeeds
    == (db.names.has(trainee_id) and (user.id == trainee_id or roles.is_staff(user.role)))
  claim if succeeds { db.holds(trainee_id, result) }

  if not db.names.has(trainee_id) { fail calls.not_found() }
  read_record(db, user.id, user.role, trainee_id)
}

pub fn all_records(db: State, user: User) -> List<Record> {
  db.records.all().keys().map(id => read_record(db, user.id, user.role, id))
}

// The current trainees, or none for someone who may only see their own record.
pub fn roster_profiles(user: User) -> List<Profile>? {
  claim if succeeds { (result is not none) == roles.is_staff(user.role) }

  if not roles.is_staff(user.role) { return none }
  everyone = database.members().list().items
  everyone.filter(it => account_of(it) is :trainee).map(profile_of)
}

pub fn record_to_change(db: State, tx: Tx, trainee_id: Str) -> Record {
  claim succeeds == (roles.is_staff(tx.role) and trainee_id != tx.user_id)
  claim if succeeds { db.holds(trainee_id, result) }

  if trainee_id == tx.user_id {
    fail calls.forbidden("You can't assess or report on yourself.")
  }

  read_record(db, tx.user_id, tx.role, trainee_id)
}

pub fn check_is_trainee(tx: Tx, id: Str) {
  member = tx.members.get(id) else fail calls.not_found("There's no such trainee.")
  match account_of(member) {
    :trainee => {}
    :disabled => fail calls.invalid("This trainee's account has been disabled.")
    :staff => fail calls.invalid("Only a trainee can be assessed.")
  }
}

pub fn may_assess(user_id: Str, rank: Int, trainee_id: Str) -> Bool {
  roles.is_staff(rank) and user_id != trainee_id
}

pub fn may_decide(user_id: Str, rank: Int, trainee_id: Str) -> Bool {
  roles.is_lead(rank) and user_id != trainee_id
}

pub fn may_save(user_id: Str, sheet: Sheet) -> Bool { sheet.assessor_id == user_id }

pub fn may_abandon(user_id: Str, rank: Int, sheet: Sheet) -> Bool {
  sheet.assessor_id == user_id or roles.is_lead(rank)
}

pub fn check_may_save(tx: Tx, sheet: Sheet) {
  if not may_save(tx.user_id, sheet) {
    fail calls.forbidden("Only the assessor who started this attempt can save it.")
  }
}

pub fn check_may_abandon(tx: Tx, sheet: Sheet) {
  if not may_abandon(tx.user_id, tx.role, sheet) {
    fail calls.forbidden("Only its assessor or the training lead can abandon an attempt.")
  }
}
