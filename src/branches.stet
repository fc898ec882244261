// The bank's branches, and how many people each needs to open.
import calls { Edit, Seen }
import fields
import extra/text_order
import server/backend { Staff, Tx }
import ../share/spacing
import ./state { Branch, Headcount, Name, State }

pub data Details { name: Name, needed: Headcount }
pub data ListedBranch { key id: Text, details: Details, staff_count: Int }

pub Details is fields.Fields
pub ListedBranch is fields.Fields

fn Details.new(branch: Branch) -> Details { Details { name: branch.name, needed: branch.needed } }

fn listed(db: State, id: Str, branch: Branch) -> ListedBranch {
  ListedBranch { id, details: Details(branch), staff_count: db.staff.count_by(it => it.branch, id) }
}

export query list(_: Staff, db: State) -> List<ListedBranch> {
  var all = db.branches.all().map(row => listed(db, row.key(), row.value()))
  text_order.sort_by(edit all, branch => branch.details.name)
  all
}

export mutation add(_: Staff, edit db: State, edit tx: Tx, details: Details) -> Text {
  id = tx.new_id()
  _ = save(edit db, id, details)
  id
}

export mutation update(_: Staff, edit db: State, id: Text, change: Edit<Details>) -> Details {
  saved = db.branches.get(id) else fail calls.not_found("That branch has been deleted.")
  save(edit db, id, change.over(Details(saved)))
}

export mutation delete(_: Staff, edit db: State, seen: Seen<ListedBranch>) {
  id = seen.value.id
  saved = db.branches.get(id) else return
  seen.check_unchanged(listed(db, id, saved))
  if db.staff.count_by(it => it.branch, id) > 0 {
    fail calls.invalid("Move or remove its staff first.")
  }

  if db.roll_call?.coverage is some(:ticked(ids)) and ids.has(id) {
    fail calls.invalid("It was ticked for this roll call. Delete it once that has ended.")
  }

  db.branches.remove(id)
}

// Returns the details as they were saved.
fn save(edit db: State, id: Str, details: Details) -> Details {
  // A look-alike that an earlier release saved can still have its number changed.
  is_same_name = db.branches.get(id)?.name == details.name
  name = if is_same_name { details.name } else { new_name(db, id, details.name) }
  db.branches.put(id, Branch { name, needed: details.needed })
  Details { ..details, name }
}

fn new_name(db: State, id: Str, typed: Str) -> Name {
  name =
    Name.of(spacing.single_spaced(typed)) else fail calls.invalid("Enter a name.", field: "name")
  if db.branches_named(name).any(other_id => other_id != id) {
    fail calls.invalid("There's already a branch with that name.", field: "name")
  }

  name
}
