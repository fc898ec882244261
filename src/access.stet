// Who may see and do what. An export that takes `Staff` is for planners alone. Every other test of
// who the caller is belongs here, and so does every way into a private row.
import calls
import server/backend { Staff, Tx, User }
import server/private_rows { Private, Reader }
import ../share/phone { Phones }
import ./state { Event, State }

// A planner may read every private row.
pub fn read_as_planner<T>(_: Staff, stored: Private<T>) -> read T {
  from stored

  stored.read(private_rows.read_as(stored.owner)) else panic("it's read as its owner")
}

pub fn timeline(db: State, planner: Staff, roll_call_id: Str, id: Str) -> List<Event> {
  db.timeline_of(roll_call_id, id).map(stored => copy read_as_planner(planner, stored))
}

// The id of the employee who is making this change.
pub fn own_id(db: State, tx: Tx) -> Text {
  db.employee_of(tx.user_id) else fail calls.forbidden("You aren't on the staff list.")
}

// The same, once it's known that they were asked to phone this person, in a roll call that's open.
pub fn caller_id(db: State, tx: Tx, roll_call_id: Str, person_id: Str) -> Text {
  id = own_id(db, tx)
  db.check_is_open(roll_call_id)
  if not db.asked.has((id, person_id)) {
    fail calls.forbidden("You haven't been asked to phone that person.")
  }

  id
}

// An employee sees their own numbers, and those of whoever is theirs to phone now.
pub fn phones(db: State, user: User, id: Str) -> Phones? {
  claim if result is not none {
    db.employee_of(user.id) is some(reader) and (reader == id or db.caller_of(id) == reader)
  }

  reader_id = try db.employee_of(user.id)
  if reader_id != id and db.caller_of(id) != reader_id { return none }
  stored = try db.phones.get(id)
  stored.read(private_rows.read_as(id))
}

// Of their timeline, an employee sees only the notes that they wrote.
pub fn own_notes(db: State, user: User, roll_call_id: Str) -> List<Text> {
  id = db.employee_of(user.id) else return []
  notes_among(db.timeline_of(roll_call_id, id), private_rows.read_as(id))
}

fn notes_among(lines: [Private<Event>], reader: Reader) -> List<Text> {
  var notes = List<Text>()
  for stored in lines {
    if stored.read(reader) is some(event) and event.what is :wrote { notes.push(event.note) }
  }

  notes
}
