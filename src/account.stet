// Joining, signing in, and a user's own account.
import email { Email }
import error
import server/backend { Password, Session, User }
import ./account_mail
import ./roles
import ./state { Account, database, State }

// The name on the staff list comes first, since a planner keeps that up to date.
pub fn name_of(db: State, account_id: Str) -> Text {
  saved = db.accounts.get(account_id) else return ""
  listed_name(db, saved.email) else saved.name
}

fn listed_name(db: State, address: Email) -> state.Name? {
  db.staff.get(try db.employee_at(address))?.name
}

pub fn read_address(typed: Str) -> Email {
  Email.read(typed)
    else fail error.bad_request("That isn't an email address that can be used here.")
}

pub data Me { name: Text, is_planner: Bool }

export query me(user: User, db: State) -> Me {
  Me { name: name_of(db, user.id), is_planner: roles.is_planner(user.role) }
}

// The page calls this twice: the first call mails a code, and the second brings it. The staff list
// is only looked at once the code is right, so a stranger can't use this to learn who is on it.
export mutation join(
  edit session: Session,
  email: Text,
  password: Password,
  code: Text?,
) by anyone {
  safe to repeat

  account_mail.check_can_send()
  backend.sign_up_with_code(edit session, email, password, code, database, (draft, user) => {
    address = read_address(user.name)
    name = listed_name(draft.state, address)
      else fail error.forbidden("That address isn't on the staff list. Ask your planner to add it.")
    draft.state.accounts.insert(user.id, Account { name, email: address })
  })
}

export mutation sign_in(edit session: Session, email: Text, password: Password) by anyone {
  safe to repeat

  backend.sign_in(edit session, email, password, database)
}

export mutation change_password(
  edit session: Session,
  user: User,
  old_password: Password,
  new_password: Password,
) {
  backend.change_password(edit session, user, old_password, new_password, database, (_, _) => {})
}
