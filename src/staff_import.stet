// Adds many people at once, from rows that were copied out of a spreadsheet.
import calls
import server/backend { Staff, Tx }
import ./pasted_branches { NamedBranches }
import ./pasted_people { Known }
import ./pasted_rows { read_rows }
import ./staff
import ./state { State }

pub data Summary { added: Int = 0, already_listed: Int = 0 }

// One wrong row refuses them all, so that nobody is left off the list unnoticed.
export mutation paste(planner: Staff, edit db: State, edit tx: Tx, rows: Text) -> Summary {
  claim if succeeds { adds_only_staffed_branches(old db, db) }

  var known = Known(staff.all_details(db, planner)), branches = NamedBranches()
  var summary = Summary {}
  for row in read_rows(rows) {
    invariant adds_only_staffed_branches(old db, db)
    invariant every id, employee in (old db).staff.contents() { db.staff.row(id) == employee }
    invariant db.keeps_listed_accounts(old db)
    invariant db.only_adds_blanks(old db)

    branch = branches.for_row(db, edit tx, row)
    details = row.details(branch.id)
    match known.meet(details) {
      :new => {
        branch.save_if_new(edit db)
        spec before = db
        _ = staff.save_new(planner, edit db, edit tx, details) catch calls.CallError(refusal) {
          fail row.refusal(refusal.message)
        }

        proof state.blanks_add_up(old db, before, db)
        summary.added += 1
      }
      :same => summary.already_listed += 1
      :namesake => fail row.refusal(
        "Another {details.name} has that phone number and a different email address. Add or edit this person by hand."
      )
    }
  }

  db.share_calls(tx.now)
  summary
}

// No branch that was there has changed, and each new one has staff.
spec fn adds_only_staffed_branches(before: State, after: State) -> Bool {
  every id: Text {
    if before.branches.has(id) {
      after.branches.row(id) == before.branches.row(id)
    } else {
      not after.branches.has(id) or after.has_staff(id)
    }
  }
}
