// A caller can lose their signal or their battery at any moment, and can't tell us when they do. So
// their calls are shared out again if they do nothing for too long.
import server/jobs
import server/rules
import server/saved_state { Tx }
import ./entry { Entry }
import ./state { database, State }

// Time counts while the server is down. This runs before it takes requests, so that nobody is shown
// a list whose time has run out.
pub fn catch_up() {
  database.change(rules.no_caller(), pass_on) catch e {
    Log.line("quiet callers weren't taken off at the start, and will be tried again: {e}")
  }
}

// Runs until the server stops.
pub fn watch() {
  jobs.when_due(
    database,
    db => db.assignees.times(it => it.due),
    (db, tx, _) => pass_on(edit db, edit tx),
  )
}

// Takes off everyone whose time is up, so that a call isn't passed from one of them to another. It
// could then be due at the same moment as before, and `when_due` doesn't save such a step.
fn pass_on(edit db: State, edit tx: Tx) {
  // It takes off each caller who is overdue, and changes nobody else.
  claim every id: Text { db.roll.row(id) == entry_after(old db, id, tx.now) }

  // So none of them is left with a call, and every call that's left has time to run.
  claim every caller_id: Text, id: Text {
    if is_overdue(old db, caller_id, tx.now) { db.caller_of(id) != caller_id }
  }

  claim every id: Text {
    if db.assignees.row(id) is some(:caller(call)) { call.due > tx.now }
  }

  take_off_overdue(edit db, edit tx)
  db.share_calls(tx.now)
}

fn take_off_overdue(edit db: State, edit tx: Tx) {
  claim every id: Text { db.roll.row(id) == entry_after(old db, id, tx.now) }

  ids = db.roll.all().keys()
  for done, id in ids {
    invariant every other: Text {
      db.roll.row(other)
        == if ids[..done].has(other) {
          entry_after(old db, other, tx.now)
        } else {
          (old db).roll.row(other)
        }
    }

    db.take_off_if_quiet(edit tx, id)
  }
}

spec fn is_overdue(db: State, caller_id: Str, now: Moment) -> Bool {
  any _, assignee in db.assignees.contents() {
    assignee is :caller(call) and call.caller_id == caller_id and call.due <= now
  }
}

spec fn entry_after(db: State, id: Str, now: Moment) -> Entry? {
  entry = try db.roll.row(id)
  if entry.calling is :yes and is_overdue(db, id, now) {
    Entry { ..entry, calling: :taken_off }
  } else {
    entry
  }
}
