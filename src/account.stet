// Signing in, and a user's own account.
import server/backend { Password, Session, User }
import ./access
import ./rows { UserName }
import ./state { database, State }

pub fn name_of(db: State, user_id: Str) -> UserName { db.names.get(user_id) else "Someone" }

// `answerer_name` is none until she has been invited.
pub data Me { name: Text, is_organizer: Bool, is_answerer: Bool, answerer_name: Text? }

export query me(user: User, db: State) -> Me {
  Me {
    name: name_of(db, user.id),
    is_organizer: access.is_organizer(user),
    is_answerer: access.is_answerer(db, user),
    answerer_name: db.answerer_id.map(id => Text(name_of(db, id))),
  }
}

// Unlike `me`, this doesn't refuse a visitor.
export query is_answerer(user: User?, db: State) -> Bool by anyone {
  user is some(caller) and access.is_answerer(db, caller)
}

export mutation sign_in(edit session: Session, email: Text, password: Password) by anyone {
  safe to repeat

  backend.sign_in(edit session, email, password, database)
}

export mutation change_password(
  edit session: Session,
  user: User,
  old_password: Password,
  new_password: Password,
) {
  backend.change_password(edit session, user, old_password, new_password, database, (_, _) => {})
}

// Her page calls this before it signs her out.
export mutation confirm_password(edit session: Session, user: User, password: Password) {
  safe to repeat

  backend.confirm_password(session.request, user, password, database)
}
