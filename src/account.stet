// Signing in, and a user's own account.
import calls { Edit }
import server/backend { Password, Session, User }
import ./roles { Role }
import ./state { database, State }

pub type UserName = state.UserName

pub fn name_of(db: State, user_id: Str) -> Text { db.names.get(user_id) else "" }

pub data Profile { name: Text, role: Role }

export query me(user: User, db: State) -> Profile {
  Profile { name: name_of(db, user.id), role: roles.with_rank(user.role) }
}

export mutation rename(user: User, edit db: State, change: Edit<Text>) -> Text {
  name = UserName.of(change.over(name_of(db, user.id)))
    else fail calls.invalid("Enter a name of up to 100 characters.")
  db.names.put(user.id, name)
  name
}

// People get an account only by an invitation, so this just says that to whoever asks.
export mutation join(
  edit _session: Session,
  name: UserName,
  email: Text,
  password: Password,
  code: Text?,
) by anyone {
  safe to repeat

  _ = (name, email, password, code)  // The request is read by these names.
  fail calls.forbidden("You need an invitation to join.")
}

export mutation sign_in(edit session: Session, email: Text, password: Password) by anyone {
  safe to repeat

  backend.sign_in(edit session, email, password, database)
}

export mutation change_password(
  edit session: Session,
  user: User,
  old_password: Password,
  new_password: Password,
) {
  backend.change_password(edit session, user, old_password, new_password, database, (_, _) => {})
}
