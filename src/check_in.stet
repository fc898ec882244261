// What an employee says of themselves in a roll call.
import calls
import server/backend { Tx, User }
import ../share/phone { Phones }
import ../share/status { Condition }
import ./access
import ./entry { Answer, Calling }
import ./state { Event, Note, RollCall, State }

// How the staff list has them.
pub data Listing { name: Text, branch: Text, phones: Phones }

// `reported` is what others have said of them, and `notes` are what they've written themselves.
// The page sends `times_asked` back with an answer.
pub data Standing {
  roll_call: RollCall,
  is_in_roll_call: Bool,
  answer: Condition?,
  times_asked: Int,
  reported: Condition?,
  calling: Calling,
  is_help_coming: Bool,
  notes: List<Text>,
}

// This is none for someone who isn't on the list, such as a planner from outside the bank.
export query listing(user: User, db: State) -> Listing? {
  id = try db.employee_of(user.id)
  employee = try db.staff.get(id)
  Listing {
    name: employee.name,
    branch: db.branch_name(employee.branch_id),
    phones: try access.phones(db, user, id),
  }
}

export query standing(user: User, db: State) -> Standing? {
  // Everyone on the list is shown the open roll call, whatever their branch.
  claim succeeds and (result is none) == (db.roll_call is none or db.employee_of(user.id) is none)
  claim if succeeds and result is some(shown) and db.employee_of(user.id) is some(own) {
    shown.times_asked == db.entry_or_blank(own)?.times_asked()
  }

  roll_call = try db.roll_call
  id = try db.employee_of(user.id)
  entry = try db.entry_or_blank(id)
  Standing {
    roll_call,
    is_in_roll_call: db.roll.has(id),
    answer: entry.answer?.condition,
    times_asked: entry.times_asked(),
    reported: entry.leading_report()?.condition,
    calling: entry.calling,
    is_help_coming: entry.is_help_coming,
    notes: access.own_notes(db, user, roll_call.id),
  }
}

// `times_asked` is how many of their calls for help the page knew of when this was pressed. It has
// a default so that a page from an earlier release can still ask for help.
export mutation answer(
  edit db: State,
  edit tx: Tx,
  roll_call_id: Text,
  condition: Condition,
  times_asked: Int = 0,
) {
  claim (old db).is_open(roll_call_id) or (fails and identical(db, old db))

  // Anyone on the list can answer, whatever their branch, and what they say is what's saved. Only
  // a "safe" is ever refused, and only for a call for help of their own.
  claim if (old db).is_open(roll_call_id) and (old db).employee_of(tx.user_id) is some(own) {
    if condition is :needs_help or (old db).entry_or_blank(own)?.times_asked() == times_asked {
      succeeds and db.roll.row(own)?.answer == Answer { condition, at: tx.now }
    } else {
      fails
    }
  }

  // Once they've asked for help, no number that a page was sent before then lets a "safe" through.
  claim if succeeds and condition is :needs_help and (old db).employee_of(tx.user_id) is some(own) {
    (old db).entry_or_blank(own) is some(earlier)
      and db.roll.row(own) is some(entry)
      and entry.times_asked() > earlier.times_asked()
  }

  id = begin_action(edit db, edit tx, roll_call_id)
  var entry = db.entry_or_blank(id) else panic("they're on the list")
  if condition is not :needs_help and times_asked != entry.times_asked() {
    fail calls.invalid(
      "Your “safe” wasn't saved, because you also asked for help. If you're safe now, answer again."
    )
  }

  entry.give_answer(Answer { condition, at: tx.now }, can_call: entry.calling is :yes)
  db.roll.put(id, entry)
  db.log(edit tx, id, Event { at: tx.now, by: entry.name, what: :answered(condition) })
  db.hear_from(id, tx.now)
}

export mutation set_can_call(edit db: State, edit tx: Tx, roll_call_id: Text, can_call: Bool) {
  claim (old db).is_open(roll_call_id) or (fails and identical(db, old db))

  id = begin_action(edit db, edit tx, roll_call_id)
  if can_call and db.is_out_of_time(id, tx.now) {
    fail calls.invalid("Your calls are being passed on. Try again in a moment.")
  }

  var entry = db.entry_in(roll_call_id, id)
  entry.calling = if can_call { :yes } else { :no }
  if can_call and not entry.is_available_caller() {
    fail calls.invalid("You can only make calls once you've said that you're safe.")
  }

  db.roll.put(id, entry)
  db.hear_from(id, tx.now)
}

export mutation send_note(edit db: State, edit tx: Tx, roll_call_id: Text, note: Note) {
  claim (old db).is_open(roll_call_id) or (fails and identical(db, old db))

  id = begin_action(edit db, edit tx, roll_call_id)
  entry = db.entry_in(roll_call_id, id)
  if note.is_blank() { fail calls.invalid("Write a note first.", field: "note") }
  db.log(edit tx, id, Event { at: tx.now, by: entry.name, what: :wrote, note })
  db.hear_from(id, tx.now)
}

// Returns the id of the employee who is acting.
fn begin_action(edit db: State, edit tx: Tx, roll_call_id: Str) -> Text {
  id = access.own_id(db, tx)
  db.check_is_open(roll_call_id)
  db.take_off_if_quiet(edit tx, id)
  id
}
