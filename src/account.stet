// Signing in, and a user's own account. Nobody joins by themselves, since every account can
// publish.
import calls { Edit }
import server/backend { Password, Session, Tx, User }
import ./access
import ./names
import ./roles { Role }
import ./state { database, State }

pub type UserName = state.UserName

pub fn name_of(db: State, user_id: Str) -> UserName {
  db.names.get(user_id) else panic("an account is saved with its name")
}

pub data Me { name: UserName, is_manager: Bool }

// This is none for a visitor.
export query me(user: User?, db: State) -> Me? by anyone {
  member = try user
  Me { name: name_of(db, member.id), is_manager: access.is_manager(member.role) }
}

export query my_role(user: User) -> Role { roles.with_rank(user.role) }

export mutation rename(
  user: User,
  edit db: State,
  edit tx: Tx,
  change: Edit<UserName>,
) -> UserName {
  name = change.over(name_of(db, user.id))
  names.give(edit db, tx.members, user.id, name)
  name
}

export mutation sign_in(edit session: Session, email: Text, password: Password) by anyone {
  safe to repeat

  backend.sign_in(edit session, email, password, database)
}

export mutation change_password(
  edit session: Session,
  user: User,
  old_password: Password,
  new_password: Password,
) {
  backend.change_password(edit session, user, old_password, new_password, database, (_, _) => {})
}
