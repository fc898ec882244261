// What a planner sees and does about one person.
import calls { Seen }
import server/backend { Staff, Tx }
import ../share/phone { Phones }
import ../share/status { Outcome }
import ./access
import ./account
import ./entry { Entry, Reporter }
import ./state { Event, Happening, Note, State }

// How much of someone's timeline a planner had seen when they decided. So a planner's "safe" can't
// settle a call for help that they haven't read.
pub data Case { roll_call_id: Text, id: Text, line_count: Int }

pub data Line { at: Moment, text: Text, note: Text }

// `reporter` names whoever made the report that counts, if there's one to take back.
pub data File {
  case: Case,
  phones: Phones?,
  timeline: List<Line>,
  reporter: Text?,
  can_send_round: Bool,
}

// For a roll call that has ended, this has only the timeline.
export query file(planner: Staff, db: State, roll_call_id: Text, id: Text) -> File {
  events = access.timeline(db, planner, roll_call_id, id)
  is_open = db.roll_call?.id == roll_call_id
  entry = if is_open { db.roll.get(id) } else { none }
  stored = if is_open { db.phones.get(id) } else { none }
  File {
    case: Case { roll_call_id, id, line_count: db.line_count(roll_call_id, id) },
    phones: stored.map(it => copy access.read_as_planner(planner, it)),
    timeline: events.map(event => Line { at: event.at, text: describe(event), note: event.note }),
    reporter: entry?.leading_report()?.by.name,
    can_send_round: entry is some(known) and known.is_missing() and not known.tried_by.is_empty(),
  }
}

fn describe(event: Event) -> Text {
  match event.what {
    :answered(condition) => "Answered for themselves: {condition.status().label}"
    :wrote => "Sent a note"
    :phoned(outcome) => "{event.by} phoned: {outcome.label}"
    :took_back(reporter) => "{event.by} took back the report by {reporter}"
    :went_quiet => "Went quiet, so their calls were passed on"
    :taken_off_calls => "{event.by} took them off calls"
    :help_sent => "{event.by} said that help is on its way"
    :sent_round_again => "{event.by} sent the call round again"
    :changed_address => "{event.by} changed their email address"
  }
}

export mutation record(
  _: Staff,
  edit db: State,
  edit tx: Tx,
  seen: Seen<Case>,
  outcome: Outcome,
  note: Note,
) {
  claim (old db).is_open(seen.value.roll_call_id) or (fails and identical(db, old db))
  claim if succeeds { db.is_recorded(old db, seen.value.id, outcome) }

  (id, _) = unchanged_entry(db, seen)
  reporter = Reporter { id: tx.user_id, name: account.name_of(db, tx.user_id), is_on_board: true }
  db.record_call(edit tx, id, reporter, outcome, note)
  db.share_calls(tx.now)
}

export mutation take_back(_: Staff, edit db: State, edit tx: Tx, seen: Seen<Case>) {
  claim (old db).is_open(seen.value.roll_call_id) or (fails and identical(db, old db))

  (id, entry) = unchanged_entry(db, seen)
  report = entry.leading_report() else fail calls.invalid("There's no report to take back.")
  db.take_back_report(edit tx, id, report.by.id, by: account.name_of(db, tx.user_id))
  db.share_calls(tx.now)
}

export mutation send_help(_: Staff, edit db: State, edit tx: Tx, seen: Seen<Case>) {
  claim (old db).is_open(seen.value.roll_call_id) or (fails and identical(db, old db))

  (id, entry) = unchanged_entry(db, seen)
  if not entry.is_urgent() { fail calls.invalid("Nobody has said that they need help.") }
  db.roll.put(id, Entry { ..entry, is_help_coming: true })
  db.log(edit tx, id, by_planner(db, tx, :help_sent))
  db.share_calls(tx.now)
}

// Lets the callers who got no answer try again, as when the phone network has come back.
export mutation send_round(_: Staff, edit db: State, edit tx: Tx, seen: Seen<Case>) {
  claim (old db).is_open(seen.value.roll_call_id) or (fails and identical(db, old db))

  (id, entry) = unchanged_entry(db, seen)
  if not entry.is_missing() or entry.tried_by.is_empty() {
    fail calls.invalid("That's only for someone who is missing, and whom a caller has tried.")
  }

  db.roll.put(id, Entry { ..entry, tried_by: [] })
  db.log(edit tx, id, by_planner(db, tx, :sent_round_again))
  db.share_calls(tx.now)
}

export mutation take_off_calls(_: Staff, edit db: State, edit tx: Tx, seen: Seen<Case>) {
  claim (old db).is_open(seen.value.roll_call_id) or (fails and identical(db, old db))

  (id, entry) = unchanged_entry(db, seen)
  if not entry.is_available_caller() { fail calls.invalid("They aren't making calls.") }
  db.take_off_calls(edit tx, id, by_planner(db, tx, :taken_off_calls))
  db.share_calls(tx.now)
}

// Returns the person's id and entry, unless there's news of them that the planner hasn't seen.
fn unchanged_entry(db: State, seen: Seen<Case>) -> (Text, Entry) {
  Case { roll_call_id, id, .. } = seen.value
  entry = db.entry_in(roll_call_id, id)
  seen.check_unchanged(Case { roll_call_id, id, line_count: db.line_count(roll_call_id, id) })
  (id, entry)
}

fn by_planner(db: State, tx: Tx, what: Happening) -> Event {
  Event { at: tx.now, by: account.name_of(db, tx.user_id), what }
}
