// A planner brings more people into the roll call that's open. Doing so twice changes nothing.
import calls
import server/backend { Staff, Tx }
import ./roll_calls
import ./staff_mail
import ./state { State }

export mutation add_branches(
  _: Staff,
  edit db: State,
  edit tx: Tx,
  roll_call_id: Text,
  branch_ids: List<Text>,
) {
  claim (old db).is_open(roll_call_id) or (fails and identical(db, old db))
  claim if succeeds { db.adds_only_covered(old db) }
  claim if succeeds {
    every id: Text { db.covers(id) == ((old db).covers(id) or branch_ids.has(id)) }
  }

  db.check_is_open(roll_call_id)
  if branch_ids.is_empty() { fail calls.invalid("Tick at least one branch.") }
  roll_calls.check_branches_exist(db, branch_ids)
  if edit db.roll_call is some(open) { open.coverage.add(branch_ids) }
  for id in db.enroll_covered() { staff_mail.alert(edit tx, id) }
  db.share_calls(tx.now)
}

export mutation bring_in(_: Staff, edit db: State, edit tx: Tx, roll_call_id: Text, id: Text) {
  claim (old db).is_open(roll_call_id) or (fails and identical(db, old db))
  claim if (old db).roll.has(id) { identical(db, old db) }
  claim if succeeds {
    db.roll_call == (old db).roll_call and every other: Text {
      db.roll.has(other) == ((old db).roll.has(other) or other == id)
    }
  }

  db.check_is_open(roll_call_id)
  if db.roll.has(id) { return }
  entry = db.entry_or_blank(id) else fail calls.not_found("That person isn't on the staff list.")
  db.roll.insert(id, entry)
  staff_mail.alert(edit tx, id)
  db.share_calls(tx.now)
}
