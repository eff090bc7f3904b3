// The staff's list of accounts. For anyone else the query is refused, and they get the error page.
import avatar { Avatar }
import icons { Icon }
import extra/data_table { DataTable, FilterOption }
import widgets/dialog
import widgets/menus { Menu, MenuItem, MenuLink }
import ../../src/account
import ../../src/people { Person }
import ../../src/roles { Role }
import ./layout { Shell }
import ./people_forms { AddressDialog, InviteDialog, RenameDialog }

view PeopleScreen(edit inviting: Bool = false) at "/people" in Shell {
  live everyone = await Server.people.list()
  live me = await Server.account.me()
  var renaming_id: Text? = none
  var correcting_id: Text? = none
  live columns = [
    data_table.column("name", "Name"),
    data_table.column("email", "Email"),
    data_table.column("role", "Role", options: Role.all.map(it => FilterOption {
      value: it.name,
      label: it.label,
    })),
    data_table.column("account", "Account", has_data: false),
    data_table.actions_column("Actions"),
  ]
  live table = data_table.table(@everyone, person => person.id, @columns, default_sort: "name")

  <title>"People"</title>
  <header>
    <h1>"People"</h1>
    <button class="primary" on.click={@inviting = true}>
      <Icon name={icons.plus}/>"Invite someone"
    </button>
  </header>
  <DataTable table={@table} label="People">
    view cell(person, field) {
      match field {
        "name" => <span class="who">
          <Avatar name={person.name}/><span class="person-name">{person.name}</span>
        </span>
        "email" => "{person.email}"
        "role" => "{person.role.label}"
        "account" => <AccountStatus person={person}/>
        else => <PersonMenu
          person={person}
          is_lead={@me.is_lead}
          on.rename={@renaming_id = person.id}
          on.correct={@correcting_id = person.id}
        />
      }
    }
  </DataTable>
  if @inviting {
    <InviteDialog is_lead={@me.is_lead} on.close={@inviting = false}/>
  }
  if @everyone.first_where(it => @renaming_id == it.id) is some(person) {
    <RenameDialog person={person} on.close={@renaming_id = none}/>
  }
  if @everyone.first_where(it => @correcting_id == it.id) is some(person) {
    <AddressDialog person={person} on.close={@correcting_id = none}/>
  }
}

view AccountStatus(person: Person) {
  if person.is_disabled {
    <span class="status danger">"Disabled"</span>
  } else if person.is_invited {
    <span class="status warning">"Invited"</span>
  } else {
    <span class="status success">"Active"</span>
  }
}

view PersonMenu(person: Person, is_lead: Bool, on.rename, on.correct) {
  // Staff can read every record, so a slip of the hand shouldn't make someone staff.
  action give_role(role: Role) {
    skip if running

    question = "Change {person.name}'s role to {role.label.lower_ascii()}?"
    if await dialog.confirm(question, accept: "Change it") {
      await Server.people.set_role(person.id, role)
    }
  }

  <Menu class="ghost icon" aria-label="Actions for {person.email}">
    view label() { <Icon name={icons.ellipsis}/> }
    // For those who are off the roster, this is the only way to the form for reporting a fault.
    <MenuLink href="/trainees/{person.id}">"See their record"</MenuLink>
    if is_lead { <MenuItem on.click={on.rename()}>"Rename…"</MenuItem> }
    if is_lead and person.is_invited {
      <MenuItem on.click={on.correct()}>"Correct the address…"</MenuItem>
    }
    if person.may_change {
      for role in Role.all.filter(it => is_lead and it != person.role) key role {
        <MenuItem on.click={give_role(role)}>"Make {role.label.lower_ascii()}"</MenuItem>
      }
      if is_lead or not person.is_disabled {
        <MenuItem on.click={await Server.people.set_disabled(person.id, not person.is_disabled)}>
          if person.is_disabled { "Enable" } else { "Disable" }
        </MenuItem>
      }
      if person.is_invited and not person.has_record {
        <MenuItem on.click={await Server.people.withdraw(person.id)}>
          "Delete the invitation"
        </MenuItem>
      }
    }
  </Menu>
}
