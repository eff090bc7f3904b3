// Signing in, and a user's own account.
import calls
import server/backend { Password, Session, User }
import server/store
import ./roles { Role }
import ./state { database, State }

pub type UserName = state.UserName
pub type Names = store.Table<Text, UserName>

pub fn name_of(names: Names, user_id: Str) -> Text { names.get(user_id) else "" }

pub data Me { name: Text, role: Role, is_staff: Bool, is_lead: Bool }

export query me(user: User, db: State) -> Me {
  Me {
    name: name_of(db.names, user.id),
    role: roles.with_rank(user.role),
    is_staff: roles.is_staff(user.role),
    is_lead: roles.is_lead(user.role),
  }
}

// People join only by invitation (people.stet), and the page never calls this. It's here to say so
// to a request that's sent straight to the server.
export mutation join(
  edit _: Session,
  name: UserName,
  email: Text,
  password: Password,
  code: Text?,
) by anyone {
  safe to repeat

  _ = (name, email, password, code)  // Taking these keeps the answer from being "malformed".
  fail calls.forbidden("You need an invitation to join.")
}

export mutation sign_in(edit session: Session, email: Text, password: Password) by anyone {
  safe to repeat

  backend.sign_in(edit session, email, password, database)
}

export mutation change_password(
  edit session: Session,
  user: User,
  old_password: Password,
  new_password: Password,
) {
  backend.change_password(edit session, user, old_password, new_password, database, (_, _) => {})
}
