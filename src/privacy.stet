// Proves that what an employee is sent doesn't depend on a colleague's answer, notes or address.
// Each function asks every query that's open to employees, changes a secret, and asks again.
// Nothing calls them. access.tests fails if a query outside account, check_in and calling lets an
// employee in.
import email { Email }
import server/backend { User }
import server/private_rows { Private }
import ./access
import ./account { Me }
import ./calling { CallList }
import ./check_in { Listing, Standing }
import ./entry { Answer, Calling, Entry, Report }
import ./state { Account, Employee, Event, is_same_address, State }

// Add a field for each new query that an employee may call.
data Replies { me: Me, listing: Listing?, standing: Standing?, calls: CallList }

fn replies(user: User, db: State) -> Replies {
  claim succeeds  // so that there's no refusal to give anything away

  Replies {
    me: account.me(user, db),
    listing: check_in.listing(user, db),
    standing: check_in.standing(user, db),
    calls: calling.list(user, db),
  }
}

// They may be told that a colleague has answered, but not what, or when, or what follows from it.
pub fn answer_is_hidden(
  edit db: State,
  user: User,
  id: Text,
  answer: Answer,
  offer: Calling,
  is_help_coming: Bool,
  calls_for_help: Int,
  saved_times_asked: Int,
) -> ProofOnly<Bool> {
  claim succeeds and result

  entry = db.roll.get(id) else return proof_only(true)
  if entry.answer is none or db.employee_of(user.id) == id { return proof_only(true) }
  before = replies(user, db)
  db.roll.put(id, Entry {
    ..entry,
    answer,
    calling: offer,
    is_help_coming,
    calls_for_help,
    saved_times_asked,
  })

  after = replies(user, db)
  proof_only(identical(before, after))
}

// Nor what anyone else has reported of a colleague.
pub fn reports_are_hidden(
  edit db: State,
  user: User,
  id: Text,
  report: Report,
  calls_for_help: Int,
) -> ProofOnly<Bool> {
  claim succeeds and result

  var entry = db.roll.get(id) else return proof_only(true)
  if report.by.id == user.id or db.employee_of(user.id) == id { return proof_only(true) }
  before = replies(user, db)
  entry.reports.push(report)
  entry.calls_for_help = calls_for_help
  db.roll.put(id, entry)
  after = replies(user, db)
  proof_only(identical(before, after))
}

// Nor any line in a colleague's timeline, whether it's new or in place of another.
pub fn notes_are_hidden(
  edit db: State,
  user: User,
  key: (Text, Text, Text),
  event: Event,
) -> ProofOnly<Bool> {
  claim succeeds and result

  (_, id, _) = key
  if db.employee_of(user.id) == id { return proof_only(true) }
  before = replies(user, db)
  db.timeline.put(key, Private(id, event))
  prove if db.roll_call is some(open) and db.employee_of(user.id) is some(own) {
    identical(db.lines_of(open.id, own), (old db).lines_of(open.id, own))
  }

  after = replies(user, db)
  proof_only(identical(before, after))
}

// Nor a colleague's address on the staff list. It can't be the user's own, which says who they are.
pub fn address_is_hidden(edit db: State, user: User, id: Text, address: Email?) -> ProofOnly<Bool> {
  claim succeeds and result

  employee = db.staff.get(id) else return proof_only(true)
  own = db.accounts.get(user.id)?.email
  if is_same_address(own, employee.email) or is_same_address(own, address) {
    return proof_only(true)
  }

  before = replies(user, db)
  db.staff.put(id, Employee { ..employee, email: address })
  prove db.employee_of(user.id) == (old db).employee_of(user.id)
  prove every other: Text {
    identical(access.phones(db, user, other), access.phones(old db, user, other))
  }

  after = replies(user, db)
  prove identical(before.calls, after.calls)
  proof_only(identical(before, after))
}

// Nor the address of anyone else's account, or whether there is one.
pub fn account_is_hidden(edit db: State, user: User, id: Text, other: Account) -> ProofOnly<Bool> {
  claim succeeds and result

  if id == user.id { return proof_only(true) }
  before = replies(user, db)
  db.accounts.put(id, other)
  prove every person: Text {
    identical(access.phones(db, user, person), access.phones(old db, user, person))
  }

  after = replies(user, db)
  proof_only(identical(before, after))
}
