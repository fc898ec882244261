// A whole roll call, as planners see it.
import fields
import extra/text_order
import server/backend { Staff }
import ../share/status { Status }
import ./access
import ./entry { Entry }
import ./roll_calls { LooseEnds }
import ./state { Branch, RollCall, State }
import ./tally { Readiness, Tally }

pub data Person {
  key id: Text,
  name: Text,
  branch: Text,
  status: Status,
  has_answered: Bool,
  source: Text,  // whose word their status rests on
  heard_at: Moment?,
  note: Text,  // the latest
  is_in_doubt: Bool,
  is_help_coming: Bool,
  tries: Int,  // how many calls to them got no answer
  tried_at: Moment?,
  is_caller: Bool,
  caller_id: Text? = none,  // For someone who is missing, none means the planner.
}

pub Person is fields.Fields

pub data BranchTally { key id: Text, name: Text, needed: Int, tally: Tally, readiness: Readiness }

pub data Board {
  roll_call: RollCall,
  total: Tally,
  branches: List<BranchTally>,
  people: List<Person>,
  loose_ends: LooseEnds,
}

export query current(planner: Staff, db: State) -> Board? {
  roll_call = try db.roll_call
  var board = draw_up(db, planner, roll_call, db.branches.all().to_map(), db.roll.all().to_map())
  for edit person in board.people { person.caller_id = db.caller_of(person.id) }
  board
}

pub fn draw_up(
  db: State,
  planner: Staff,
  roll_call: RollCall,
  branches: Map<Text, Branch>,
  roll: Map<Text, Entry>,
) -> Board {
  var people = List<Person>()
  for id, entry in roll {
    branch = branches.get(entry.branch_id) else panic("everyone belongs to a branch")
    people.push(describe(id, entry, branch.name, access.timeline(db, planner, roll_call.id, id)))
  }

  text_order.sort_by(edit people, person => person.name)
  entries = roll.values()
  Board {
    roll_call,
    total: Tally(entries),
    branches: tally_branches(branches, entries),
    people,
    loose_ends: LooseEnds(roll_call.id, roll),
  }
}

pub fn tally_branches(branches: Map<Text, Branch>, entries: [Entry]) -> List<BranchTally> {
  var tallies = List<BranchTally>()
  for id, branch in branches {
    Branch { name, needed } = branch
    own = entries.filter(entry => entry.branch_id == id)
    tallies.push(BranchTally {
      id,
      name,
      needed,
      tally: Tally(own),
      readiness: tally.readiness(own, needed),
    })
  }

  text_order.sort_by(edit tallies, branch => branch.name)
  tallies
}

fn describe(id: Str, entry: Entry, branch: Str, events: [state.Event]) -> Person {
  report = entry.leading_report()
  unanswered = events.filter(event => event.what is :phoned(:no_answer))
  Person {
    id,
    name: entry.name,
    branch,
    status: entry.status(),
    has_answered: entry.answer is not none,
    source: if entry.answer is none { report?.by.name else "" } else { "Own answer" },
    heard_at: if entry.answer is some(answer) { answer.at } else { report?.at },
    note: events.last_where(event => not event.note.is_blank())?.note else "",
    is_in_doubt: entry.is_in_doubt(),
    is_help_coming: entry.is_help_coming,
    tries: unanswered.size,
    tried_at: unanswered.last()?.at,
    is_caller: entry.is_available_caller(),
  }
}
