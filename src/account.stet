// Signing in, and a user's own account. Nobody joins by themselves, since the applicants' details
// are only for the department.
import server/backend { Password, Session, User }
import ./roles
import ./roles { Role }
import ./state { database, State }

pub fn person_name(db: State, user_id: Str) -> Text { db.people.get(user_id)?.name else "" }

pub data Me { id: Text, name: Text, role: Role }

export query me(user: User, db: State) -> Me {
  Me { id: user.id, name: person_name(db, user.id), role: roles.with_rank(user.role) }
}

export mutation sign_in(edit session: Session, email: Text, password: Password) by anyone {
  safe to repeat

  backend.sign_in(edit session, email, password, database)
}

export mutation change_password(
  edit session: Session,
  user: User,
  old_password: Password,
  new_password: Password,
) {
  backend.change_password(edit session, user, old_password, new_password, database, (_, _) => {})
}
