// A caller can lose their signal or their battery at any moment, and can't tell us when they do. So
// their calls are shared out again if they do nothing for too long.
import server/jobs
import server/saved_state { Tx }
import ./state { database, Event, State }

// Runs until the server stops.
pub fn watch() {
  jobs.when_due(database, db => db.assignees.times(it => it.due), pass_on)
}

// `id` is that of the person whose call is overdue.
fn pass_on(edit db: State, edit tx: Tx, id: Str) {
  caller_id = db.caller_of(id) else panic("only a caller's call can be due")
  db.take_off_calls(edit tx, caller_id, Event { at: tx.now, by: "", what: :went_quiet })
}
