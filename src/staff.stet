// The staff list, which planners keep.
import calls { Edit, Seen }
import email { Email }
import fields
import extra/text_order
import server/backend { Staff, Tx }
import server/http { Request }
import server/members { Members }
import server/private_rows { Private }
import ../share/phone { Phone, Phones }
import ./access
import ./account
import ./people
import ./roles
import ./staff_mail
import ./state { database, Employee, Event, Name, State }

pub data Details { name: Name, branch_id: Text, phone: Phone, other_phone: Phone?, email: Email? }
pub data Record { id: Text, details: Details }

// Only someone who has joined can answer for themselves, or make calls.
pub type SignIn = joined | not_joined | no_email

pub data ListedEmployee { record: Record, branch: Text, sign_in: SignIn }

pub Details is fields.Fields
pub Record is fields.Fields
pub ListedEmployee is fields.Fields

export query list(planner: Staff, request: Request) -> List<ListedEmployee> {
  everyone = database.members()
  database.read(request, db => list_by_name(db, everyone, planner))
}

fn list_by_name(db: State, everyone: Members, planner: Staff) -> List<ListedEmployee> {
  var listed = db.staff.all().map(row => ListedEmployee {
    record: record_of(db, planner, row.key(), row.value()),
    branch: db.branch_name(row.value().branch_id),
    sign_in: sign_in_of(db, everyone, row.value()),
  })

  text_order.sort_by(edit listed, employee => employee.record.details.name)
  listed
}

export mutation add(planner: Staff, edit db: State, edit tx: Tx, details: Details) -> Text {
  id = save_new(planner, edit db, edit tx, details)
  db.share_calls(tx.now)
  id
}

export mutation update(
  planner: Staff,
  edit db: State,
  edit tx: Tx,
  id: Text,
  change: Edit<Details>,
) -> Details {
  saved = db.staff.get(id) else fail calls.not_found("That person has been removed from the list.")
  details = change.over(record_of(db, planner, id, saved).details)
  has_new_address = details.email != saved.email
  if has_new_address {
    check_may_change_address(db, tx, id, saved.email, details.email)
  }

  was_in_roll_call = db.roll.has(id)
  save(planner, edit db, edit tx, id, details)
  if has_new_address and db.roll_call is not none {
    by = account.name_of(db, tx.user_id)
    db.log(edit tx, id, Event { at: tx.now, by, what: :changed_address })
  }

  if db.roll.has(id) and (has_new_address or not was_in_roll_call) { staff_mail.alert(edit tx, id) }
  db.share_calls(tx.now)
  details
}

// In a roll call, a new address could lock someone out, or let another answer in their place.
fn check_may_change_address(db: State, tx: Tx, id: Str, current: Email?, wanted: Email?) {
  if db.has_answered(id) {
    fail too_soon("They have answered from this address. Change it")
  }

  if db.roll_call is none { return }

  if current is some(address) and not db.accounts_at(address).is_empty() {
    fail too_soon("This address has an account. Change it")
  }

  if wanted is some(address)
      and db.accounts_at(address).any(it => roles.is_planners_account(tx.members, it)) {
    fail too_soon("That's a planner's address. Give it to them")
  }
}

fn too_soon(advice: Str) -> calls.CallError {
  calls.invalid("{advice} once the roll call has ended.", field: "email")
}

export mutation remove(planner: Staff, edit db: State, seen: Seen<Record>) {
  id = seen.value.id
  saved = db.staff.get(id) else return
  seen.check_unchanged(record_of(db, planner, id, saved))
  if db.roll_call is not none {
    fail calls.invalid(
      "Everyone has to be accounted for. Remove them once the roll call has ended."
    )
  }

  db.staff.remove(id)
  db.phones.remove(id)
}

pub fn all_details(db: State, planner: Staff) -> List<Details> {
  db.staff.all().map(row => record_of(db, planner, row.key(), row.value()).details)
}

fn sign_in_of(db: State, everyone: Members, employee: Employee) -> SignIn {
  if employee.email is none { return :no_email }
  if db.has_joined(everyone, employee) { :joined } else { :not_joined }
}

fn record_of(db: State, planner: Staff, id: Str, employee: Employee) -> Record {
  stored = db.phones.get(id) else panic("everyone on the list has a phone")
  Phones { main, other } = access.read_as_planner(planner, stored)
  Record {
    id,
    details: Details {
      name: employee.name,
      branch_id: employee.branch_id,
      phone: main,
      other_phone: other,
      email: employee.email,
    },
  }
}

pub fn save_new(planner: Staff, edit db: State, edit tx: Tx, details: Details) -> Text {
  claim db.keeps_listed_accounts(old db)
  claim db.only_adds_blanks(old db)
  claim every id, employee in (old db).staff.contents() { db.staff.row(id) == employee }

  // Their branch then has staff, and so does each that had some.
  claim if succeeds { db.has_staff(details.branch_id) }
  claim every id: Text {
    if (old db).has_staff(id) { db.has_staff(id) }
  }

  id = tx.new_id()
  if db.staff.has(id) or db.roll.has(id) { panic("a new id isn't in use") }
  save(planner, edit db, edit tx, id, details)
  if db.roll.has(id) { staff_mail.alert(edit tx, id) }
  id
}

fn save(planner: Staff, edit db: State, edit tx: Tx, id: Str, details: Details) {
  // Saving someone brings them into the roll call just if their branch is covered.
  claim if succeeds {
    every other: Text {
      db.roll.has(other)
        == ((old db).roll.has(other) or (other == id and db.covers(details.branch_id)))
    }
  }

  if not db.branches.has(details.branch_id) {
    fail calls.invalid("That branch has been deleted. Choose another.", field: "branch_id")
  }

  if details.email is some(address) and db.employee_at(address) != id {
    if db.employee_at(address) is not none {
      fail calls.invalid("Someone on the list already has that email address.", field: "email")
    }

    people.close_leftovers(planner, edit db, edit tx, address)
  }

  employee = Employee { name: details.name, branch_id: details.branch_id, email: details.email }
  db.staff.put(id, employee)
  db.enroll(id, employee)
  db.phones.put(id, Private(id, Phones { main: details.phone, other: details.other_phone }))
}
