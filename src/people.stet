// What planners do to other people's accounts. They can demote or disable each other. Nobody can
// change their own, so a planner is always left.
//
// Nothing here sets a password or an address, since whoever can do that can sign in as anyone, and
// read what's private to them. People choose their own passwords, by a link that's mailed to them.
import email { Email }
import fields
import server/backend { After, Staff, Tx }
import server/email_codes
import server/members
import server/password_reset
import ./account
import ./account_mail
import ./roles
import ./roles { Role }
import ./state { Account, database, Event, is_same_address, Name, State }

// If the role went to whoever joined first, a stranger could take over a new server. If no planner
// can sign in, a new ADMIN_EMAIL adds another, who can then disable the old ones.
pub fn add_first_planner() {
  members.add_admin_from_env_with(
    "ADMIN_EMAIL",
    "ADMIN_PASSWORD",
    database,
    Role.planner.rank(),
    (draft, admin) => {
      draft.state.accounts.insert(admin.id, Account {
        name: "Planner",
        email: account.read_address(admin.name),
      })
    },
  )
}

pub data Person {
  key id: Text,
  name: Text,
  email: Text,
  role: Role,
  is_invited: Bool,
  is_disabled: Bool,
  may_change: Bool,
}

pub Person is fields.Fields

export query list(staff: Staff) -> List<Person> {
  database.members().list().items.map(member => Person {
    id: member.id,
    name: account.name_of(database.state(), member.id),
    email: member.name,
    role: roles.with_rank(member.role),
    is_invited: member.invited,
    is_disabled: member.disabled,
    may_change: member.id != staff.id,
  })
}

// Adds a planner, and mails them a link. Until they've used it, inviting them again sends a new
// one. Checking the mail settings needs a port, which a transaction can't use. So this returns
// `After`, and Invitation's `save` is the transaction.
export mutation invite(_: Staff, name: Name, email: Text) -> After<Invitation, ()> {
  account_mail.check_can_send()
  After(Invitation { name, email })
}

data Invitation { name: Name, email: Text }

Invitation is backend.Change {
  fn save(self, staff: Staff, edit db: State, edit tx: Tx) {
    member = password_reset.invite(edit tx, @email, members.as_staff(staff), database)
    members.set_role(edit tx, member.id, Role.planner.rank(), members.as_staff(staff), database)
    address = db.accounts.get(member.id)?.email else account.read_address(member.name)
    db.accounts.put(member.id, Account { name: @name, email: address })
  }
}

// Removes someone who hasn't accepted, which ends their link and frees their address.
export mutation withdraw(staff: Staff, edit db: State, edit tx: Tx, id: Text) {
  members.withdraw_invitation(edit tx, id, members.as_staff(staff), database)
  db.accounts.remove(id)
}

export mutation set_role(staff: Staff, edit _db: State, edit tx: Tx, id: Text, role: Role) {
  members.set_role(edit tx, id, role.rank(), members.as_staff(staff), database)
}

// For someone who has left. They're signed out and can't sign in, and their rows stay.
export mutation set_disabled(
  staff: Staff,
  edit db: State,
  edit tx: Tx,
  id: Text,
  is_disabled: Bool,
) {
  if is_disabled {
    members.disable(edit tx, id, members.as_staff(staff), database)
    if db.employee_of(id) is some(caller_id) {
      reason = Event { at: tx.now, by: account.name_of(db, staff.id), what: :taken_off_calls }
      db.take_off_calls(edit tx, caller_id, reason)
      db.share_calls(tx.now)
    }
  } else {
    members.enable(edit tx, id, members.as_staff(staff), database)
  }
}

// Call this as an address is given to someone, or whoever had it before would be taken for them.
// Only a planner keeps their account, since they may be listing themselves.
pub fn close_leftovers(staff: Staff, edit db: State, edit tx: Tx, address: Email) {
  claim if succeeds {
    every id: Text {
      is_left_over = is_same_address((old db).accounts.row(id)?.email, address)
        and not roles.is_planners_account((old tx).members, id)
      db.accounts.row(id) == if is_left_over { none } else { (old db).accounts.row(id) }
    }
  }

  leftovers = db.accounts_at(address).filter(id => not roles.is_planners_account(tx.members, id))
  for done, id in leftovers {
    invariant every other: Text {
      db.accounts.row(other)
        == if leftovers[..done].has(other) { none } else { (old db).accounts.row(other) }
    }

    // A disabled planner still has the rank, which keeps another from removing them.
    members.set_role(edit tx, id, Role.employee.rank(), members.as_staff(staff), database)
    members.remove_account(edit tx, id, members.as_staff(staff), database)
    email_codes.end_all(edit tx, "{address}", database)
    db.accounts.remove(id)
  }
}
