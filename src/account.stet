// Signing in, and a user's own account. Nobody joins by themselves: people.stet invites them.
import calls { Edit }
import server/backend { Password, Session, Tx, User }
import ./access
import ./roles
import ./rows
import ./state { database, State }

pub type UserName = rows.UserName

pub fn name_of(db: State, user_id: Str) -> UserName { db.names.get(user_id) else "Someone" }

pub data Me { name: UserName, is_manager: Bool }

export query me(user: User, db: State) -> Me {
  Me { name: name_of(db, user.id), is_manager: roles.is_manager(user.role) }
}

export mutation rename(
  user: User,
  edit db: State,
  edit tx: Tx,
  change: Edit<UserName>,
) -> UserName {
  set_name(edit db, tx, user.id, change)
}

// The log shows every entry under its author's present name, so a cook mustn't choose theirs.
pub fn set_name(edit db: State, tx: Tx, user_id: Str, change: Edit<UserName>) -> UserName {
  access.check_manager(tx, "change a name")
  name = change.over(name_of(db, user_id))
  db.names.put(user_id, name)
  name
}

export mutation sign_in(edit session: Session, email: Text, password: Password) by anyone {
  safe to repeat

  backend.sign_in(edit session, email, password, database)
}

export mutation change_password(
  edit session: Session,
  user: User,
  old_password: Password,
  new_password: Password,
) {
  backend.change_password(edit session, user, old_password, new_password, database, (_, _) => {})
}
