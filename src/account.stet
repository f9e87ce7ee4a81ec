// Signing in, and a user's own account.
import calls
import server/backend { Password, Session, User }
import server/members
import server/saved_state
import ./access
import ./book
import ./roles { Role }
import ./state { database, State }

// Users sign in with an email address that they've shown is theirs. Their session is in a cookie.
pub const store_options: saved_state.Options = saved_state.Options {
  members: members.Options {
    token_transport: :cookie,
    names: :confirmed_emails,
    // This lets one manager demote or disable another who has left.
    top_role: Role.manager.rank(),
  },
}

pub type UserName = book.Name

pub fn name_of(db: State, user_id: Str) -> Text { db.names.get(user_id) else "" }

export query my_name(user: User, db: State) -> Text { name_of(db, user.id) }

// The page offers the manager's buttons only to someone for whom this is true.
export query is_manager(user: User) -> Bool { access.may(user, :keep_book) }

// The book has households' phone numbers and answers, so the only way in is `people.invite`. The
// page never calls this. It only tells a stranger why they can't join, and takes the arguments that
// such a call has always had, so that they get that answer.
export mutation join(
  edit _session: Session,
  name: UserName,
  email: Text,
  password: Password,
  code: Text?,
) by anyone {
  safe to repeat

  _ = (name, email, password, code)
  fail calls.forbidden("You need an invitation to join.")
}

export mutation sign_in(edit session: Session, email: Text, password: Password) by anyone {
  safe to repeat

  backend.sign_in(edit session, email, password, database)
}

export mutation change_password(
  edit session: Session,
  user: User,
  old_password: Password,
  new_password: Password,
) {
  backend.change_password(edit session, user, old_password, new_password, database, (_, _) => {})
}
