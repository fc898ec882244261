// Building and reading the staff list.
import calls { Edit, Seen }
import email { Email }
import server/scenarios { TestClient }
import ../branches
import ../staff { Details, Record }
import ../staff_import { Summary }
import ../state { Branch, Headcount, Name, State }

pub fn add_branch(planner: TestClient, name: Name, needed: Headcount) -> Text {
  planner.send(Server.branches.add(branches.Details { name, needed }))
}

// Each branch's name, how many it needs and how many it has.
pub fn branches_of(planner: TestClient) -> List<Text> {
  listed = planner.send(Server.branches.list())
  listed.map(it => "{it.details.name}|{it.details.needed}|{it.staff_count}")
}

// As an earlier release could leave them.
pub fn with_look_alikes() -> State {
  var db = State {}
  db.branches.put("hutt", Branch { name: "Lower Hutt", needed: 2 })
  db.branches.put("twin", Branch { name: "Lower  Hutt", needed: 2 })
  db
}

pub fn details_for(name: Name, branch_id: Str) -> Details {
  address = Email.read("{name}@example.com")
  Details { name, branch_id, phone: "021 555 0100", other_phone: none, email: address }
}

pub fn add_person(planner: TestClient, name: Name, branch_id: Str) {
  _ = planner.send(Server.staff.add(details_for(name, branch_id)))
}

pub fn record_for(planner: TestClient, name: Str) -> Record {
  listed = planner.send(Server.staff.list())
  copy (listed.first_where(it => it.record.details.name == name) else panic("not listed")).record
}

// Edits someone as the form would.
pub fn edit_person(planner: TestClient, name: Str, change: fn(edit Details)) {
  record = record_for(planner, name)
  var changed = copy record.details
  change(edit changed)
  _ = planner.send(Server.staff.update(record.id, Edit.of(record.details, changed)))
}

pub fn move_person(planner: TestClient, name: Str, branch_id: Str) {
  edit_person(planner, name, person => { person.branch_id = branch_id })
}

// `mailbox` is what comes before @example.com, and none clears the address.
pub fn set_address(planner: TestClient, name: Str, mailbox: Str?) {
  address = if mailbox is some(it) { Email.read("{it}@example.com") } else { none }
  edit_person(planner, name, person => { person.email = address })
}

pub fn remove_person(planner: TestClient, name: Str) {
  planner.send(Server.staff.remove(Seen.of(record_for(planner, name))))
}

// Each row is written with a bar between its cells.
pub fn paste_rows(planner: TestClient, rows: [Text]) -> Summary {
  text = "Name|Branch|Needed to open|Phone|Email\n{rows.join("\n")}"
  planner.send(Server.staff_import.paste(text.replace("|", "\t")))
}
