// Works out which branch each pasted row names, and adds those that are new.
import server/backend { Tx }
import ./pasted_rows { Row }
import ./state { Branch, Headcount, Name, State }

// `if_new` is the branch as its first row gives it, unless it was there before the paste.
pub data NamedBranch { id: Text, if_new: Branch? }

// Call this only as someone is added there, since a new branch may be named only by skipped rows.
pub fn NamedBranch.save_if_new(self, edit db: State) {
  claim every id: Text {
    db.branches.row(id) == (old db).branches.row(id)
      or (id == @id and not (old db).branches.has(id))
  }

  if @if_new is some(branch) and not db.branches.has(@id) { db.branches.insert(@id, branch) }
}

// Those that earlier rows have named, by `state.branch_key`.
pub type NamedBranches { by_key: Map<Text, NamedBranch> = Map() }

pub fn NamedBranches.new() -> NamedBranches { NamedBranches {} }

pub fn NamedBranches.for_row(edit self, db: State, edit tx: Tx, row: Row) -> NamedBranch {
  name = row.branch_name()
  key = state.branch_key(name)
  if @by_key.get(key) is some(named) {
    if named.if_new is some(branch) { check_agrees(row, branch) }
    return named
  }

  named = first_named(db, edit tx, name, row)
  @by_key[key] = named
  named
}

fn first_named(db: State, edit tx: Tx, name: Name, row: Row) -> NamedBranch {
  ids = db.branches_named(name)
  if ids.size > 1 {
    fail row.refusal("More than one branch is called {name}. Rename or delete one first.")
  }

  if ids.first() is some(id) { return NamedBranch { id, if_new: none } }
  needed = Headcount.of(row.cell("needed to open").to_int() else 0)
    else fail row.refusal("{name} is a new branch, so give its number under “Needed to open”.")
  NamedBranch { id: tx.new_id(), if_new: Branch { name, needed } }
}

// A later row may repeat a new branch's number, or leave it blank.
fn check_agrees(row: Row, branch: Branch) {
  typed = row.cell("needed to open")
  if typed != "" and typed.to_int() != branch.needed {
    fail row.refusal("{branch.name} has both {branch.needed} and {typed} under “Needed to open”.")
  }
}
