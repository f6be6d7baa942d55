// Joining, signing in, and a user's own account.
import calls { Edit }
import server/backend { Password, Session, User }
import ../share/joining { anyone_may_join }
import ./account_mail
import ./roles { Role }
import ./state { database, State }

pub type UserName = state.UserName

pub fn name_of(db: State, user_id: Str) -> Text { db.names.get(user_id)?.present else "" }

export query my_name(user: User, db: State) -> Text { name_of(db, user.id) }

export mutation change_name(user: User, edit db: State, name: Edit<UserName>) -> UserName {
  claim is_all_else_kept(old db, db, user.id)
  claim every typed: UserName {
    if asks_for(name, typed, old db, user.id) {
      succeeds and db.names.row(user.id)?.present == typed
    }
  }

  rename(edit db, user.id, name)
}

// What's already recorded has its own copy of the old name, and everything else goes by ids.
pub fn rename(edit db: State, user_id: Str, name: Edit<UserName>) -> UserName {
  typed = name.over(db.names.get(user_id)?.present else fail calls.not_found())
  db.set_name(user_id, typed)
  typed
}

// The edit goes from the person's present name to `typed`.
pub spec fn asks_for(name: Edit<UserName>, typed: UserName, db: State, user_id: Str) -> Bool {
  db.names.row(user_id)?.present is some(was) and identical(name, Edit.of(was, typed))
}

pub spec fn is_all_else_kept(before: State, after: State, user_id: Str) -> Bool {
  after.differs_only_in_names(before) and after.names.differs_only_at(before.names, user_id)
}

export query is_supervisor(user: User) -> Bool { user.role >= Role.supervisor.rank() }
export query is_admin(user: User) -> Bool { user.role >= Role.admin.rank() }

// The page calls this twice: the first call mails a code, and the second brings it. Without that, a
// stranger could take someone's address, and be given their records by staff who go by it. The
// function that's passed last runs in the transaction that adds the user. It can refuse them or
// save rows.
export mutation join(
  edit session: Session,
  name: UserName,
  email: Text,
  password: Password,
  code: Text?,
) by anyone {
  safe to repeat

  if not anyone_may_join { fail calls.forbidden("You need an invitation to join.") }
  account_mail.check_can_send()
  backend.sign_up_with_code(edit session, email, password, code, database, (draft, user) => {
    draft.state.set_name(user.id, name)
  })
}

export mutation sign_in(edit session: Session, email: Text, password: Password) by anyone {
  safe to repeat

  backend.sign_in(edit session, email, password, database)
}

export mutation change_password(
  edit session: Session,
  user: User,
  old_password: Password,
  new_password: Password,
) {
  backend.change_password(edit session, user, old_password, new_password, database, (_, _) => {})
}
