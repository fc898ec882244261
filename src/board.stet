// A whole roll call, as planners see it.
import fields
import extra/text_order
import server/backend { Staff }
import ../share/coverage { Coverage }
import ../share/status { Status }
import ./access
import ./entry { Entry }
import ./roll_calls { LooseEnds }
import ./state { Branch, Event, RollCall, State }
import ./tally { Readiness, Tally }

pub data Person {
  key id: Text,
  name: Text,
  branch: Text,
  is_from_other_branch: Bool,  // one that isn't covered
  status: Status,
  has_answered: Bool,
  source: Text,  // whose word their status rests on
  heard_at: Moment?,
  note: Text,  // the latest
  is_in_doubt: Bool,
  waiting_since: Moment?,  // for help
  calls_for_help: Int,     // how many there have been
  help_notes: List<Text>,
  is_help_coming: Bool,
  tries: Int,  // how many calls to them got no answer
  tried_at: Moment?,
  is_caller: Bool,
  caller_id: Text? = none,  // For someone who is missing, none means the planner.
}

pub Person is fields.Fields

pub data BranchTally {
  key id: Text,
  name: Text,
  needed: Int,
  tally: Tally,
  readiness: Readiness,
  rests_on_doubt: Bool,  // Some are in doubt, and it would be short without them.
}

pub data Board {
  roll_call: RollCall,
  total: Tally,
  branches: List<BranchTally>,  // those that are covered
  from_other_branches: Tally,
  people: List<Person>,
  loose_ends: LooseEnds,
}

export query current(planner: Staff, db: State) -> Board? {
  claim succeeds and (result is none) == (db.roll_call is none)
  claim if succeeds and result is some(shown) {
    shown.roll_call == db.roll_call
      and is_board_of(shown, db.branches.all().to_map(), db.roll.all().to_map().values())
  }

  roll_call = try db.roll_call
  var board = draw_up(db, planner, roll_call, db.branches.all().to_map(), db.roll.all().to_map())
  for edit person in board.people { person.caller_id = db.caller_of(person.id) }
  board
}

pub fn draw_up(
  db: State,
  planner: Staff,
  roll_call: RollCall,
  branches: Map<Text, Branch>,
  roll: Map<Text, Entry>,
) -> Board {
  claim result.roll_call == roll_call and is_board_of(result, branches, roll.values())

  coverage = roll_call.coverage
  var people = List<Person>()
  for id, entry in roll {
    branch = branches.get(entry.branch_id) else panic("everyone belongs to a branch")
    events = access.timeline(db, planner, roll_call.id, id)
    people.push(describe(id, entry, branch.name, coverage, events))
  }

  text_order.sort_by(edit people, person => person.name)
  entries = roll.values()
  Board {
    roll_call,
    total: Tally(entries),
    branches: tally_branches(branches, coverage, entries),
    from_other_branches: Tally(entries.filter(entry => not coverage.has(entry.branch_id))),
    people,
    loose_ends: LooseEnds(roll_call.id, roll),
  }
}

// People from branches that aren't covered are in the totals, and share one tally.
pub spec fn is_board_of(shown: Board, branches: Map<Text, Branch>, entries: [Entry]) -> Bool {
  coverage = shown.roll_call.coverage
  are_tallied(shown.branches, branches, coverage, entries)
    and shown.total.size == entries.size
    and shown.total.needs_help == entries.count(it => it.needs_help())
    and shown.total.missing == entries.count(it => it.status() is :missing)
    and shown.from_other_branches.size == entries.count(it => not coverage.has(it.branch_id))
}

// Each covered branch is shown once, with the figures for its own people, and no other is shown.
pub spec fn are_tallied(
  shown: [BranchTally],
  branches: Map<Text, Branch>,
  coverage: Coverage,
  entries: [Entry],
) -> Bool {
  covered_ids = branches.keys().filter(id => coverage.has(id))
  is_permutation(shown.map(it => it.id), covered_ids) and every it in shown {
    branches.get(it.id) is some(branch) and is_tally_of(it, branch, entries)
  }
}

pub spec fn is_tally_of(shown: BranchTally, branch: Branch, entries: [Entry]) -> Bool {
  size = entries.count(it => it.branch_id == shown.id)
  can_come_in = entries.count(it => it.branch_id == shown.id and it.can_come_in())
  need_help = entries.count(it => it.branch_id == shown.id and it.needs_help())
  in_doubt =
    entries.count(it => it.branch_id == shown.id and it.can_come_in() and it.has_help_report())
  beyond_doubt =
    entries.count(it => it.branch_id == shown.id and it.can_come_in() and not it.has_help_report())
  shown.name == branch.name
    and shown.needed == branch.needed
    and shown.tally.can_work == can_come_in
    and shown.tally.needs_help == need_help
    and (shown.readiness is :can_open) == (can_come_in >= branch.needed)
    // So it never opens thanks to someone who needs help.
    and (shown.readiness is not :can_open or size - need_help >= branch.needed)
    and shown.tally.in_doubt == in_doubt
    and shown.rests_on_doubt == (in_doubt > 0 and beyond_doubt < branch.needed)
    // So without a warning, it never opens thanks to someone who is said to need help.
    and (shown.readiness is not :can_open or shown.rests_on_doubt or beyond_doubt >= branch.needed)
}

pub fn tally_branches(
  branches: Map<Text, Branch>,
  coverage: Coverage,
  entries: [Entry],
) -> List<BranchTally> {
  claim are_tallied(result, branches, coverage, entries)

  covered_ids = branches.keys().filter(id => coverage.has(id))
  var tallies = covered_ids.map(id => tally_branch(id, branches[id], entries))
  prove tallies.map(it => it.id) == covered_ids

  tallies.sort_by(branch => text_order.sort_key(branch.name))
  tallies
}

fn tally_branch(id: Str, branch: Branch, entries: [Entry]) -> BranchTally {
  claim result.id == id and is_tally_of(result, branch, entries)

  Branch { name, needed } = branch
  own = entries.filter(entry => entry.branch_id == id)
  counts = Tally(own)
  prove counts.can_work == entries.count(it => it.branch_id == id and it.can_come_in())
  prove counts.in_doubt
    == entries.count(it => it.branch_id == id and it.can_come_in() and it.has_help_report())
  prove counts.can_work - counts.in_doubt
    == entries.count(it => it.branch_id == id and it.can_come_in() and not it.has_help_report())

  BranchTally {
    id,
    name,
    needed,
    tally: counts,
    readiness: tally.readiness(own, needed),
    rests_on_doubt: counts.in_doubt > 0 and counts.can_work - counts.in_doubt < needed,
  }
}

fn describe(id: Str, entry: Entry, branch: Str, coverage: Coverage, events: [Event]) -> Person {
  report = entry.leading_report()
  waiting_since = entry.waiting_since()
  unanswered = events.filter(event => event.what is :phoned(:no_answer))
  Person {
    id,
    name: entry.name,
    branch,
    is_from_other_branch: not coverage.has(entry.branch_id),
    status: entry.status(),
    has_answered: entry.answer is not none,
    source: if entry.answer is none { report?.by.name else "" } else { "Own answer" },
    heard_at: if entry.answer is some(answer) { answer.at } else { report?.at },
    note: events.last_where(event => not event.note.is_blank()).map(it => signed_note(it)) else "",
    is_in_doubt: entry.is_in_doubt(),
    waiting_since,
    calls_for_help: entry.calls_for_help,
    help_notes: if waiting_since is some(since) { help_notes(events, since) } else { [] },
    is_help_coming: entry.is_help_coming,
    tries: unanswered.size,
    tried_at: unanswered.last()?.at,
    is_caller: entry.is_available_caller(),
  }
}

// The latest note of their own, and of each person who has reported that they need help. A note
// that came with any other news would read as if the danger had passed.
fn help_notes(events: [Event], since: Moment) -> List<Text> {
  var own = List<Text>(), reported = Map<Text, Text>()
  for event in events {
    if event.what is :took_back(reporter) { reported.retain((name, _) => name != reporter) }
    if event.note.is_blank() { continue }
    if event.what is :wrote {
      own = [if event.at < since { "Before this: {event.note}" } else { event.note }]
    } else if event.what is :phoned(:needs_help) and event.at >= since {
      reported[event.by] = signed_note(event)
    }
  }

  own + reported.values()
}

// Anyone else's note has their name, so that it isn't taken for the person's own words.
fn signed_note(event: Event) -> Text {
  if event.what is :wrote { event.note } else { "{event.by}: {event.note}" }
}
