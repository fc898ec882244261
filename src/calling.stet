// A caller's list, and what they learn by phone.
import calls
import server/backend { Tx, User }
import ../share/phone { Phones }
import ../share/status { Condition, Outcome }
import ./access
import ./account
import ./entry { Reporter }
import ./state { Note, State }

pub data ToPhone { key id: Text, name: Text, branch: Text, phones: Phones, tries: Int }

// Someone who was on the caller's list. `reported` is what this caller said of them.
pub data Earlier {
  key id: Text,
  name: Text,
  reported: Condition?,
  was_tried: Bool,
  has_answered: Bool,
}

pub data CallList { to_phone: List<ToPhone> = [], earlier: List<Earlier> = [] }

export query list(user: User, db: State) -> CallList {
  caller_id = db.employee_of(user.id) else return CallList {}
  keys = db.asked.all().under(caller_id).keys()
  listed = keys.map(((_, id)) => describe(user, db, caller_id, id))
  split(listed)
}

type Listed = to_phone(ToPhone) | earlier(Earlier)

fn describe(user: User, db: State, caller_id: Str, id: Str) -> Listed {
  entry = db.roll.get(id) else panic("nobody drops out of a roll call")
  if access.phones(db, user, id) is some(phones) {
    branch = db.branch_name(entry.branch_id)
    return :to_phone(ToPhone { id, name: entry.name, branch, phones, tries: entry.tried_by.size })
  }

  :earlier(Earlier {
    id,
    name: entry.name,
    reported: entry.latest_report_by(user.id)?.condition,
    was_tried: entry.tried_by.has(caller_id),
    has_answered: entry.answer is not none,
  })
}

fn split(listed: [Listed]) -> CallList {
  var found = CallList {}
  for person in listed {
    match person {
      :to_phone(call) => found.to_phone.push(call)
      :earlier(call) => found.earlier.push(call)
    }
  }

  found
}

// The caller is about to dial, so the call should stay with them.
export mutation open(edit db: State, edit tx: Tx, roll_call_id: Text, id: Text) {
  claim (old db).is_open(roll_call_id) or (fails and identical(db, old db))

  caller_id = access.caller_id(db, tx, roll_call_id, id)
  db.take_off_if_quiet(edit tx, caller_id)
  db.hear_from(caller_id, tx.now)
  if db.caller_of(id) != caller_id { fail calls.invalid("That call is no longer on your list.") }
  db.open_call(id)
}

export mutation record(
  edit db: State,
  edit tx: Tx,
  roll_call_id: Text,
  id: Text,
  outcome: Outcome,
  note: Note,
) {
  claim (old db).is_open(roll_call_id) or (fails and identical(db, old db))

  // Whoever was asked is heard, even if the call has moved on.
  claim succeeds
    == ((old db).is_open(roll_call_id)
      and (old db).employee_of(tx.user_id) is some(own)
      and (old db).asked.has((own, id)))
  claim if succeeds and outcome is :needs_help and db.roll.row(id) is some(entry) {
    entry.is_urgent()
  }

  claim if succeeds { keeps_others_calls_for_help(old db, db, id, tx.user_id) }
  claim if succeeds { db.is_recorded(old db, id, outcome) }

  // No other news puts anyone on the list for help.
  claim if succeeds and outcome is not :needs_help and db.roll.row(id)?.is_urgent() == true {
    (old db).roll.row(id)?.is_urgent() == true
  }

  // After "No answer", the call leaves their list.
  claim if succeeds and outcome is :no_answer and (old db).employee_of(tx.user_id) is some(own) {
    db.caller_of(id) != own
  }

  caller_id = access.caller_id(db, tx, roll_call_id, id)
  db.take_off_if_quiet(edit tx, caller_id)
  if outcome is :no_answer { _ = db.roll.update(id, entry => entry.add_try(caller_id)) }
  reporter = Reporter { id: tx.user_id, name: account.name_of(db, tx.user_id), is_on_board: false }
  db.record_call(edit tx, id, reporter, outcome, note)
  db.hear_from(caller_id, tx.now)
}

export mutation take_back(edit db: State, edit tx: Tx, roll_call_id: Text, id: Text) {
  claim (old db).is_open(roll_call_id) or (fails and identical(db, old db))
  claim if succeeds { keeps_others_calls_for_help(old db, db, id, tx.user_id) }

  caller_id = access.caller_id(db, tx, roll_call_id, id)
  db.take_off_if_quiet(edit tx, caller_id)
  db.take_back_report(edit tx, id, copy tx.user_id, by: account.name_of(db, tx.user_id))
  db.hear_from(caller_id, tx.now)
}

// The rule for every change has to let a planner off, but on this page they're a colleague too.
spec fn keeps_others_calls_for_help(before: State, after: State, id: Str, user_id: Str) -> Bool {
  before.roll.row(id)?.has_help_report_besides(user_id) != true
    or after.roll.row(id)?.is_urgent() == true
}
