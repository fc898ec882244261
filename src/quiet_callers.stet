// A caller can lose their signal or their battery at any moment, and can't tell us when they do. So
// their calls are shared out again if they do nothing for too long.
import server/jobs
import server/rules
import server/saved_state { Tx }
import ./state { database, Event, State }

// Time counts while the server is down. This runs before it takes requests, or one could get in
// ahead of `watch`.
pub fn catch_up() {
  database.change(rules.no_caller(), pass_on) catch e {
    Log.line("quiet callers weren't taken off at the start, and will be tried again: {e}")
  }
}

// Runs until the server stops.
pub fn watch() {
  jobs.when_due(
    database,
    db => db.assignees.times(it => it.due),
    (db, tx, _) => pass_on(edit db, edit tx),
  )
}

// Takes off everyone whose time is up, so that a call isn't passed from one of them to another. It
// could then be due at the same moment as before, and `when_due` doesn't save such a step.
fn pass_on(edit db: State, edit tx: Tx) {
  for id in db.roll.all().keys() {
    if db.due_of(id) is some(due) and due <= tx.now {
      db.take_off_calls(edit tx, id, Event { at: tx.now, by: "", what: :went_quiet })
    }
  }

  db.share_calls(tx.now)
}
