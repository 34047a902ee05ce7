// Signing in, and a user's own account. Nobody can make an account for themselves, since anyone who
// logs a session changes what the others pay. A keeper invites each of them, in people.stet.
import calls { Edit }
import server/backend { Password, Session, User }
import ../share/prices { Currency }
import ./names
import ./roles
import ./state { database, State }

pub type UserName = state.UserName

pub fn name_of(db: State, user_id: Str) -> Text { db.names.get(user_id) else "" }

pub data Me { id: Text, name: UserName, is_keeper: Bool, currency: Currency }

export query me(user: User, db: State) -> Me {
  name = db.names.get(user.id) else panic("every account is made with a name")
  Me { id: user.id, name, is_keeper: roles.is_keeper(user.role), currency: db.currency }
}

// People are told apart by name on every screen, so two can't have the same one. A name that an
// earlier release took can be kept, though.
pub fn set_name(edit db: State, user_id: Str, name: UserName) {
  if db.names.get(user_id) == name { return }
  if names.refusal(name) is some(reason) { fail calls.invalid(reason, field: "name") }
  if db.has_namesake(user_id, name) {
    fail calls.invalid("Someone in the room already goes by that name.", field: "name")
  }

  db.names.put(user_id, name)
}

export mutation rename(user: User, edit db: State, name: Edit<UserName>) -> UserName {
  new_name = name.over(me(user, db).name)
  set_name(edit db, user.id, new_name)
  new_name
}

export mutation sign_in(edit session: Session, email: Text, password: Password) by anyone {
  safe to repeat

  backend.sign_in(edit session, email, password, database)
}

export mutation change_password(
  edit session: Session,
  user: User,
  old_password: Password,
  new_password: Password,
) {
  backend.change_password(edit session, user, old_password, new_password, database, (_, _) => {})
}
