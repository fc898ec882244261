// A planner records one call for several people, as when a branch's manager rings.
import calls
import server/backend { Staff, Tx }
import ../share/status { SafeOutcome }
import ./account
import ./entry { Entry, Reporter }
import ./state { Note, State }

// What the form showed of someone when they were ticked. Their other news is left out, or a busy
// branch could never be saved.
pub data Tick { was_urgent: Bool, calls_for_help: Int }

// `ticks` is by employee id, and holds wherever they work by now. Returns how many were recorded.
export mutation record(
  _: Staff,
  edit db: State,
  edit tx: Tx,
  roll_call_id: Text,
  ticks: Map<Text, Tick>,
  outcome: SafeOutcome,
  note: Note,
) -> Int {
  claim (old db).is_open(roll_call_id) or (fails and identical(db, old db))

  db.check_is_open(roll_call_id)
  if ticks.is_empty() { fail calls.invalid("Tick at least one person.") }
  for id, tick in ticks { check_help_was_seen(db.entry_in(roll_call_id, id), tick) }

  reporter = Reporter { id: tx.user_id, name: account.name_of(db, tx.user_id), is_planner: true }
  for id, _ in ticks { db.record_call(edit tx, id, reporter, outcome, note) }
  db.share_calls(tx.now)
  ticks.size
}

// A planner's report settles the calls for help before it, so they have to have seen those. The
// count isn't enough, since taking back a planner's report can bring an old one back.
fn check_help_was_seen(entry: Entry, tick: Tick) {
  if entry.is_urgent() and not (tick.was_urgent and tick.calls_for_help == entry.calls_for_help) {
    fail calls.invalid(
      "{entry.name} may need help, so nothing was saved. Check the ticks, and save again."
    )
  }
}
