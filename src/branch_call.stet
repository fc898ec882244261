// A planner records one call for several people, as when a branch's manager rings.
import calls
import server/backend { Staff, Tx }
import ../share/status { Outcome, SafeOutcome }
import ./account
import ./entry { Entry, Reporter }
import ./state { Note, State }

// What the form showed of someone when they were ticked. Their other news is left out, or a busy
// branch could never be saved.
pub data Tick { was_urgent: Bool, calls_for_help: Int }

// `ticks` is by employee id. It names no branch, since people may have moved since the form opened.
// Returns how many were recorded.
export mutation record(
  _: Staff,
  edit db: State,
  edit tx: Tx,
  roll_call_id: Text,
  ticks: Map<Text, Tick>,
  outcome: SafeOutcome,
  note: Note,
) -> Int {
  claim (old db).is_open(roll_call_id) or (fails and identical(db, old db))

  // No news stops it, apart from a call for help that the planner hasn't seen.
  claim succeeds
    == ((old db).is_open(roll_call_id) and not ticks.is_empty() and every id, tick in ticks {
      (old db).roll.row(id) is some(entry) and (not entry.is_urgent() or tick.has_seen_help(entry))
    })

  // Each person who is ticked is recorded, and is then neither missing nor anyone's to phone.
  claim if succeeds {
    result == ticks.size and every id, _ in ticks {
      is_reported(old db, db, id, tx.user_id, outcome)
        and open_lines(db, id) == open_lines(old db, id) + 1
        and db.roll.row(id)?.is_missing() == false
        and not db.assignees.has(id)
    }
  }

  // Nothing changes that's known of anyone else.
  claim every id: Text {
    ticks.has(id) or identical(db.roll.row(id), (old db).roll.row(id))
  }

  claim every line: (Text, Text, Text) {
    ticks.has(line.1) or identical(db.timeline.row(line), (old db).timeline.row(line))
  }

  // Nobody comes off the list for help unless the planner ticked them there, after their last call
  // for it.
  claim every id, entry in (old db).roll.contents() {
    if entry.is_urgent() and db.roll.row(id)?.is_urgent() != true {
      ticks.get(id) == Tick { was_urgent: true, calls_for_help: entry.calls_for_help }
    }
  }

  db.check_is_open(roll_call_id)
  if ticks.is_empty() { fail calls.invalid("Tick at least one person.") }
  for id, tick in ticks {
    entry = db.entry_in(roll_call_id, id)
    if entry.is_urgent() and not tick.has_seen_help(entry) {
      fail calls.invalid(
        "{entry.name} may need help, so nothing was saved. Check the ticks, and save again."
      )
    }
  }

  reporter = Reporter { id: tx.user_id, name: account.name_of(db, tx.user_id), is_on_board: true }
  report_on_each(edit db, edit tx, ticks, reporter, outcome, note)
  db.share_calls(tx.now)
  ticks.size
}

fn report_on_each(
  edit db: State,
  edit tx: Tx,
  ticks: Map<Text, Tick>,
  by: Reporter,
  outcome: SafeOutcome,
  note: Note,
) {
  proved require by.is_on_board and every id, _ in ticks { db.roll.has(id) }
  claim every id: Text {
    if ticks.has(id) {
      is_reported(old db, db, id, by.id, outcome)
    } else {
      identical(db.roll.row(id), (old db).roll.row(id))
    }
  }

  claim every id: Text {
    open_lines(db, id) == open_lines(old db, id) + if ticks.has(id) { 1 } else { 0 }
  }

  for id, _ in ticks {
    invariant every other: Text {
      if ticks.has(other) and not _rest.has(other) {
        is_reported(old db, db, other, by.id, outcome)
      } else {
        identical(db.roll.row(other), (old db).roll.row(other))
      }
    }

    invariant every other: Text {
      open_lines(db, other)
        == open_lines(old db, other) + if ticks.has(other) and not _rest.has(other) { 1 } else { 0 }
    }

    db.record_call(edit tx, id, by, outcome, note)
  }
}

// A planner's report settles the calls for help before it, so they have to have seen those. The
// count isn't enough, since taking back a planner's report can bring an old one back.
fn Tick.has_seen_help(self, entry: Entry) -> Bool {
  @was_urgent and @calls_for_help == entry.calls_for_help
}

// The newest report is this planner's, and it gives their status unless they've answered
// themselves.
spec fn is_reported(
  before: State,
  after: State,
  id: Str,
  planner_id: Str,
  outcome: Outcome,
) -> Bool {
  (some(earlier), some(entry)) = (before.roll.row(id), after.roll.row(id)) else return false
  report = entry.reports.last() else return false
  report.by.id == planner_id
    and after.is_recorded(before, id, outcome)
    and entry.answer == earlier.answer
    and entry.status() == (earlier.answer?.condition else report.condition).status()
}

// How many lines their timeline has in the open roll call.
spec fn open_lines(db: State, id: Text) -> Int {
  db.timeline.count_in(:under((db.roll_call?.id else "", id)))
}
