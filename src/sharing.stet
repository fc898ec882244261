// Shares out the missing people among the available callers. It's run again after every change, and
// leaves a call where it is unless there's a reason to move it.
import ../share/limits { max_calls_each, max_tries, quiet_minutes }
import ./entry { Entry }

// If its caller does nothing before `due`, they're taken off calls. Once they've opened it they may
// be on the phone, so it isn't moved to even out the lists.
pub data Call { caller_id: Text, due: Moment, is_opened: Bool = false }

pub type Assignee = planner | caller(Call)

pub fn due_after(now: Moment) -> Moment { now + 1m * quiet_minutes }

// `roll`, `current` and the result are all by employee id.
pub fn share_out(
  roll: Map<Text, Entry>,
  current: Map<Text, Assignee>,
  now: Moment,
) -> Map<Text, Assignee> {
  // Each missing person is assigned, and nobody else is.
  claim every id: Text {
    result.has(id) == (roll.get(id) is some(person) and person.is_missing())
  }

  // A call only goes to an available caller.
  claim every _, assignee in result {
    if assignee is :caller(call) {
      roll.get(call.caller_id) is some(caller) and caller.is_available_caller()
    }
  }

  var plan = Plan.for_callers(roll)
  missing = missing_people(roll)
  for id, person in missing {
    if current.get(id) is some(:caller(call)) { plan.keep(id, person, call) }
  }

  // Those who have no caller come first, which may even out the lists without moving anything.
  var waiting = copy missing
  waiting.retain((id, _) => not plan.calls.has(id))
  _ = plan.improve(waiting, due_after(now))

  // One move can make room for another. Each adds a call or evens out two lists, so this ends.
  while plan.improve(missing, due_after(now)) {
    invariant every id, _ in plan.callers {
      roll.get(id) is some(person) and person.is_available_caller()
    }
  }

  var assignees = Map<Text, Assignee>()
  for id, _ in missing {
    assignees[id] = if plan.calls.get(id) is some(call) { :caller(call) } else { :planner }
  }

  assignees
}

fn missing_people(roll: Map<Text, Entry>) -> Map<Text, Entry> {
  var missing = copy roll
  missing.retain((_, person) => person.is_missing())
  missing
}

data Caller { branch_id: Text, call_count: Int = 0 }

// `calls` is by the id of the person to phone. Whoever has none is left to the planner.
type Plan { callers: Map<Text, Caller>, calls: Map<Text, Call> = Map() }
  claim every _, call in @calls { @callers.has(call.caller_id) }

fn Plan.for_callers(roll: Map<Text, Entry>) -> Plan {
  claim every id, _ in result.callers {
    roll.get(id) is some(person) and person.is_available_caller()
  }

  var callers = Map<Text, Caller>()
  for id, person in roll {
    if person.is_available_caller() { callers[id] = Caller { branch_id: person.branch_id } }
  }

  Plan { callers }
}

fn may_phone(caller_id: Str, caller: Caller, person: Entry) -> Bool {
  caller.call_count < max_calls_each
    and person.tried_by.size < max_tries
    and not person.tried_by.has(caller_id)
}

fn Plan.keep(edit self, id: Str, person: Entry, call: Call) {
  if @callers.get(call.caller_id) is some(caller) and may_phone(call.caller_id, caller, person) {
    @give(id, call)
  }
}

// Returns whether any call was given out or moved.
fn Plan.improve(edit self, missing: Map<Text, Entry>, due: Moment) -> Bool {
  claim every id: Text { @callers.has(id) == (old @callers).has(id) }

  var has_changed = false
  for id, person in missing {
    caller_id = @best_caller(person, fewer_than: @worth_moving_below(id)) else continue
    @give(id, Call { caller_id, due })
    has_changed = true
  }

  has_changed
}

// This person's call is better off with anyone who has fewer calls than this.
fn Plan.worth_moving_below(self, id: Str) -> Int {
  call = @calls.get(id) else return max_calls_each
  if call.is_opened { return 0 }
  holder = @callers.get(call.caller_id) else panic("each call has a caller")
  holder.call_count - 1
}

// Picks whoever has the fewest calls, and among those someone from the person's own branch.
fn Plan.best_caller(self, person: Entry, fewer_than: Int) -> Text? {
  var best: Text? = none, best_rank = (fewer_than, false)
  for caller_id, caller in @callers {
    if caller.call_count >= fewer_than { continue }
    rank = (caller.call_count, caller.branch_id != person.branch_id)
    if rank < best_rank and may_phone(caller_id, caller, person) {
      best = caller_id
      best_rank = rank
    }
  }

  best
}

fn Plan.give(edit self, id: Str, call: Call) {
  require @callers.has(call.caller_id)

  if @calls.get(id) is some(earlier) {
    if edit @callers.get(earlier.caller_id) is some(holder) { holder.call_count -= 1 }
  }

  if edit @callers.get(call.caller_id) is some(caller) { caller.call_count += 1 }
  @calls[id] = call
}
