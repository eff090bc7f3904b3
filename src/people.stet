// What staff do to other people's accounts. Each can change those of a lower rank, and training
// leads can also demote or disable each other. Nobody can change their own, so a lead is always
// left.
//
// Nothing here sets a password, or the address of an account that's been accepted, since whoever
// can do that can sign in as anyone. People choose their own passwords, by a link that's mailed to
// them.
import calls { Edit }
import fields
import unicode
import server/backend { After, Staff, Tx }
import server/members
import server/password_reset
import ./access
import ./account { UserName }
import ./account_mail
import ./roles { Role }
import ./state { database, State }

// If the role went to whoever joined first, a stranger could take over a new server. If no lead
// can sign in, a new ADMIN_EMAIL adds another, who can then disable the old ones.
pub fn add_first_lead() {
  members.add_admin_from_env_with(
    "ADMIN_EMAIL",
    "ADMIN_PASSWORD",
    database,
    Role.lead.rank(),
    (draft, admin) => { draft.state.names.insert(admin.id, "Training lead") },
  )
}

pub data Person {
  key id: Text,
  name: UserName,
  email: Text,
  role: Role,
  is_invited: Bool,
  is_disabled: Bool,
  has_record: Bool,
  may_change: Bool,
}

pub Person is fields.Fields

export query list(staff: Staff) -> List<Person> {
  db = database.state()
  database.members().list().items.map(member => Person {
    id: member.id,
    name: db.names.get(member.id) else "Unnamed",
    email: member.name,
    role: roles.with_rank(member.role),
    is_invited: member.invited,
    is_disabled: member.disabled,
    has_record: db.records.has(member.id),
    may_change: member.role < staff.role
      or (member.role == staff.role and staff.role >= Role.lead.rank() and member.id != staff.id),
  })
}

// Adds a member, and mails them a link. Until they've used it, inviting them again sends a new one.
// Checking the mail settings needs a port, which a transaction can't use. So this returns `After`,
// and Invitation's `save` is the transaction.
export mutation invite(_: Staff, name: UserName, email: Text, role: Role) -> After<Invitation, ()> {
  account_mail.check_can_send()
  After(Invitation { name, email, role })
}

data Invitation { name: UserName, email: Text, role: Role }

Invitation is backend.Change {
  fn save(self, staff: Staff, edit db: State, edit tx: Tx) {
    if @role is not :trainee { access.check_lead(staff.role, "give roles") }
    member = password_reset.invite(edit tx, @email, members.as_staff(staff), database)
    members.set_role(edit tx, member.id, @role.rank(), members.as_staff(staff), database)
    if db.records.has(member.id) and db.names.get(member.id) is some(saved_name) {
      check_is_same_person(saved_name, @name)
    } else {
      db.names.put(member.id, @name)
    }
  }
}

// Otherwise a second person who's invited at one address would get the first's passes.
fn check_is_same_person(saved_name: Str, invited_name: Str) {
  if unicode.name_key(saved_name) != unicode.name_key(invited_name) {
    fail calls.invalid(
      "That address was invited as {saved_name}, who has a record. Use that name to send them a new link, or another address for someone else."
    )
  }
}

// For an invitation that went to the wrong address. Like `invite`, it checks the mail settings
// first.
export mutation correct_address(_: Staff, id: Text, change: Edit<Text>) -> After<Correction, Text> {
  account_mail.check_can_send()
  After(Correction { id, change })
}

data Correction { id: Text, change: Edit<Text> }

Correction is backend.Change {
  fn save(self, _: Staff, edit _db: State, edit tx: Tx) -> Text { readdress(edit tx, @id, @change) }
}

// Changing the address ends every link to the old one, even one whose mail is still queued.
pub fn readdress(edit tx: Tx, id: Str, change: Edit<Text>) -> Text {
  // Nobody can take over an account that's been accepted.
  claim before members.set_name(_, changed_id) {
    roles.is_lead(old tx.role) and (old tx).members.get(changed_id)?.invited == true
  }

  access.check_lead(tx.role, "correct an address")
  member = tx.members.get(id) else fail calls.not_found("That invitation has been deleted.")
  if not member.invited {
    fail calls.invalid("They've accepted their invitation, so their address can't be changed.")
  }

  email = change.over(member.name)

  // `as_staff` wouldn't cover someone who was invited as a training lead.
  members.set_name(edit tx, id, email, members.allowed_by_app(), database)
  password_reset.queue_code(edit tx, id, database)
  email
}

// Removes someone who hasn't accepted, which ends their link and frees their address.
export mutation withdraw(staff: Staff, edit db: State, edit tx: Tx, id: Text) {
  if db.records.has(id) {
    fail calls.invalid("This trainee has a record, so disable their account instead.")
  }

  members.withdraw_invitation(edit tx, id, members.as_staff(staff), database)
  db.names.remove(id)
}

// Trainees can't rename themselves, since an assessor finds them by name.
export mutation rename(staff: Staff, edit db: State, id: Text, change: Edit<UserName>) -> UserName {
  access.check_lead(staff.role, "change names")
  name = change.over(db.names.get(id) else fail calls.not_found())
  db.names.put(id, name)
  name
}

export mutation set_role(staff: Staff, edit _db: State, edit tx: Tx, id: Text, role: Role) {
  access.check_lead(staff.role, "give roles")
  members.set_role(edit tx, id, role.rank(), members.as_staff(staff), database)
}

// For someone who has left. They're signed out and can't sign in, and their rows stay.
export mutation set_disabled(
  staff: Staff,
  edit _db: State,
  edit tx: Tx,
  id: Text,
  is_disabled: Bool,
) {
  claim before members.enable { roles.is_lead(staff.role) }

  if is_disabled {
    members.disable(edit tx, id, members.as_staff(staff), database)
  } else {
    access.check_lead(staff.role, "enable an account")
    members.enable(edit tx, id, members.as_staff(staff), database)
  }
}
