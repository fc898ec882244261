// Starting a roll call, and ending it.
import calls { Seen }
import server/backend { Staff, Tx }
import ./account
import ./entry { Entry }
import ./state { Note, Occasion, PastRollCall, RollCall, State }

export mutation start(
  planner: Staff,
  edit db: State,
  edit tx: Tx,
  occasion: Occasion,
  message: Note,
) -> Text {
  if db.roll_call is some(open) {
    fail calls.invalid("{open.started_by} has already started a roll call. End that one first.")
  }

  if db.staff.size() == 0 {
    fail calls.invalid("Put some people on the staff list first.")
  }

  id = tx.new_id()
  started_by = account.name_of(db, planner.id)
  db.roll_call = RollCall { id, occasion, message, started_at: tx.now, started_by }
  db.enroll_everyone()
  db.share_calls(tx.now)
  id
}

// What a planner leaves unfinished by ending a roll call. `urgent` counts those who need help, or
// may.
pub data LooseEnds { roll_call_id: Text, missing: Int, urgent: Int }

pub fn LooseEnds.new(roll_call_id: Str, entries: [Entry]) -> LooseEnds {
  LooseEnds {
    roll_call_id,
    missing: entries.count(entry => entry.is_missing()),
    urgent: entries.count(entry => entry.is_urgent()),
  }
}

export mutation end(_: Staff, edit db: State, edit tx: Tx, seen: Seen<LooseEnds>) {
  roll_call = db.roll_call else return
  db.check_is_open(seen.value.roll_call_id)
  roll = db.roll.all().to_map()
  seen.check_unchanged(
    LooseEnds(roll_call.id, roll.values()),
    "There's news on the board. Look at it before you end the roll call.",
  )

  branches = db.branches.all().to_map()
  db.past.insert(roll_call.id, PastRollCall { roll_call, ended_at: tx.now, branches, roll })
  db.roll_call = none
  db.roll.clear()
  db.assignees.clear()
  db.asked.clear()
}
