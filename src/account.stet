// Signing in, and a user's own account.
import calls { Edit }
import server/backend { Password, Session, User }
import ./roles { Role }
import ./state { database, State }

pub type UserName = state.UserName

pub fn name_of(db: State, user_id: Str) -> Text { db.names.get(user_id)?.present else "" }

export query my_name(user: User, db: State) -> Text { name_of(db, user.id) }

export mutation change_name(user: User, edit db: State, name: Edit<UserName>) -> UserName {
  claim is_all_else_kept(old db, db, user.id)
  claim every typed: UserName {
    if asks_for(name, typed, old db, user.id) {
      succeeds and db.names.row(user.id)?.present == typed
    }
  }

  rename(edit db, user.id, name)
}

// What's already recorded has its own copy of the old name, and everything else goes by ids.
pub fn rename(edit db: State, user_id: Str, name: Edit<UserName>) -> UserName {
  typed = name.over(db.names.get(user_id)?.present else fail calls.not_found())
  db.set_name(user_id, typed)
  typed
}

// The edit goes from the person's present name to `typed`.
pub spec fn asks_for(name: Edit<UserName>, typed: UserName, db: State, user_id: Str) -> Bool {
  db.names.row(user_id)?.present is some(was) and identical(name, Edit.of(was, typed))
}

pub spec fn is_all_else_kept(before: State, after: State, user_id: Str) -> Bool {
  after.differs_only_in_names(before) and after.names.differs_only_at(before.names, user_id)
}

export query is_supervisor(user: User) -> Bool { user.role >= Role.supervisor.rank() }
export query is_admin(user: User) -> Bool { user.role >= Role.admin.rank() }

// Everyone with an account can read about the hotel's guests, so a supervisor has to invite each of
// them. The page never calls this, which is only here to tell any other caller so.
export mutation join(
  edit _session: Session,
  name: UserName,
  email: Text,
  password: Password,
  code: Text?,
) by anyone {
  safe to repeat

  _ = (name, email, password, code)  // These name the request's fields, so they can't be renamed.
  fail calls.forbidden("You need an invitation to join.")
}

export mutation sign_in(edit session: Session, email: Text, password: Password) by anyone {
  safe to repeat

  backend.sign_in(edit session, email, password, database)
}

export mutation change_password(
  edit session: Session,
  user: User,
  old_password: Password,
  new_password: Password,
) {
  backend.change_password(edit session, user, old_password, new_password, database, (_, _) => {})
}
