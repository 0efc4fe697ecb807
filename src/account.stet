// Joining, signing in, and a user's own account.
import calls { Edit }
import server/backend { Password, Session, User }
import ../share/joining { anyone_may_join }
import ../share/limits { Name }
import ./account_mail
import ./roles { Role }
import ./rows { Account }
import ./state { database, State }

pub data Profile { name: Name, role: Role }

pub fn of(db: State, user_id: Str) -> Account {
  db.accounts.get(user_id) else panic("every user has an account")
}

export query me(user: User, db: State) -> Profile {
  Profile { name: of(db, user.id).name, role: roles.with_rank(user.role) }
}

// A teacher's name goes in the history. A student's on her class list doesn't follow this one.
export mutation rename(user: User, edit db: State, change: Edit<Name>) -> Name {
  saved = of(db, user.id)
  name = change.over(saved.name)
  db.accounts.put(user.id, Account { ..saved, name })
  name
}

// The page calls this twice: the first call mails a code, and the second brings it. Without that, a
// stranger could take someone's address, and be given their records by staff who go by it. The
// function that's passed last runs in the transaction that adds the user. It can refuse them or
// save rows.
export mutation join(
  edit session: Session,
  name: Name,
  email: Text,
  password: Password,
  code: Text?,
) by anyone {
  safe to repeat

  if not anyone_may_join { fail calls.forbidden("You need an invitation to join.") }
  account_mail.check_can_send()
  backend.sign_up_with_code(edit session, email, password, code, database, (draft, user) => {
    draft.state.accounts.insert(user.id, Account { name, email: user.name.lower_ascii() })
  })
}

export mutation sign_in(edit session: Session, email: Text, password: Password) by anyone {
  safe to repeat

  backend.sign_in(edit session, email, password, database)
}

export mutation change_password(
  edit session: Session,
  user: User,
  old_password: Password,
  new_password: Password,
) {
  backend.change_password(edit session, user, old_password, new_password, database, (_, _) => {})
}
