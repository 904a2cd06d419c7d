// Signing in, and a user's own account.
import calls { Edit }
import server/backend { Password, Session, Staff, Tx, User }
import ./roles
import ./roles { Role }
import ./state { database, ensure_name_shows, Name, State }

pub data Me { name: Name, role: Role }

export query me(user: User, db: State) -> Me {
  Me { name: db.name_of(user.id), role: roles.with_rank(user.role) }
}

// A pupil's name is their teacher's to change.
export mutation rename(_: Staff, edit db: State, edit tx: Tx, change: Edit<Name>) -> Name {
  name = change.over(db.name_of(tx.user_id))
  ensure_name_shows(name)
  db.names.put(tx.user_id, name)
  name
}

export mutation sign_in(edit session: Session, login: Text, password: Password) by anyone {
  safe to repeat

  backend.sign_in(edit session, login.trim(), password, database)
}

export mutation change_password(
  edit session: Session,
  user: User,
  old_password: Password,
  new_password: Password,
) {
  backend.change_password(edit session, user, old_password, new_password, database, (_, _) => {})
}
