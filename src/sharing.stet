// Shares out the missing people among the available callers. It's run again after every change, and
// leaves a call where it is unless there's a reason to move it.
import ../share/limits { max_calls_each, max_tries, quiet_minutes }
import ./entry { Entry }
import ./fairness { is_fair, is_with, list_size, may_try }
import ./waiting { Lines }

// If its caller does nothing before `due`, they're taken off calls. That's the same for their whole
// list. Once they've opened a call they may be on the phone, so it isn't moved to even out the
// lists.
pub data Call { caller_id: Text, due: Moment, is_opened: Bool = false }

pub type Assignee = planner | caller(Call)

pub fn due_after(now: Moment) -> Moment { now + 1m * quiet_minutes }

// `roll`, `current` and the result are all by employee id, and `branch_names` is by branch id.
pub fn share_out(
  roll: Map<Text, Entry>,
  branch_names: Map<Text, Text>,
  current: Map<Text, Assignee>,
  now: Moment,
) -> Map<Text, Assignee> {
  // Each missing person is assigned, and nobody else is.
  claim every id: Text {
    result.has(id) == (roll.get(id) is some(person) and person.is_missing())
  }

  // A call only goes to an available caller.
  claim every _, assignee in result {
    if assignee is :caller(call) {
      roll.get(call.caller_id) is some(caller) and caller.is_available_caller()
    }
  }

  // Calls that join or leave a list give no more time.
  claim every _, assignee in result {
    if assignee is :caller(call) { keeps_time(current, call, now) }
  }

  // Calls do go to callers: evenly, at most five each, and never to one who has tried.
  claim is_fair(SpecMap.of(roll), SpecMap.of(result))

  var plan = Plan.for_callers(roll, running_dues(current), now)
  missing = missing_people(roll)
  plan.settle(roll, branch_names, missing, current)
  assignees = plan.assignees(missing)
  proof settled_is_fair(plan, roll, missing, assignees)
  assignees
}

// The call is due when its caller's list already was, or after the full time if they had none.
spec fn keeps_time(current: Map<Text, Assignee>, call: Call, now: Moment) -> Bool {
  is_soonest_due(current, call.caller_id, call.due)
    or (is_soonest_due(current, call.caller_id, none) and call.due == due_after(now))
}

pub spec fn is_soonest_due(current: Map<Text, Assignee>, caller_id: Str, due: Moment?) -> Bool {
  none_is_sooner = every _, assignee in current {
    if assignee is :caller(call) and call.caller_id == caller_id {
      due is some(at) and at <= call.due
    }
  }

  none_is_sooner
    and (due is none or any _, assignee in current {
      assignee is :caller(call) and call.caller_id == caller_id and call.due == due
    })
}

fn missing_people(roll: Map<Text, Entry>) -> Map<Text, Entry> {
  claim every id: Text {
    result.get(id) == if roll.get(id)?.is_missing() == true { roll.get(id) } else { none }
  }

  var missing = copy roll
  missing.retain((_, person) => person.is_missing())
  missing
}

// When each list is due, by caller. Calls that an earlier release saved may differ, and then the
// soonest counts.
fn running_dues(current: Map<Text, Assignee>) -> Map<Text, Moment> {
  claim every caller_id: Text { is_soonest_due(current, caller_id, result.get(caller_id)) }

  var dues = Map<Text, Moment>()
  for _, assignee in current {
    :caller(call) = assignee else continue
    dues[call.caller_id] = min(call.due, dues.get(call.caller_id) else call.due)
  }

  dues
}

data Caller { branch_id: Text, due: Moment, call_count: Int = 0 }

// `calls` is by the id of the person to phone. Whoever has none is left to the planner.
type Plan { callers: Map<Text, Caller>, calls: Map<Text, Call> = Map() }
  claim every _, call in @calls { @callers.get(call.caller_id)?.due == call.due }
  claim every id, caller in @callers {
    caller.call_count == @calls.values().count(call => call.caller_id == id) <= max_calls_each
  }

// Each call is to one of these people, by a caller who may try them.
spec fn Plan.suits(self, people: Map<Text, Entry>) -> Bool {
  every id, call in @calls {
    people.get(id) is some(person) and may_try(call.caller_id, person)
  }
}

// No call to any of these people is worth giving out or moving.
spec fn Plan.is_settled(self, people: Map<Text, Entry>) -> Bool {
  every id, person in people { @has_none_below(person, @worth_moving_below(id)) }
}

// Nobody who may try this person has fewer calls than this.
spec fn Plan.has_none_below(self, person: Entry, count: Int) -> Bool {
  every id, caller in @callers {
    if may_try(id, person) { caller.call_count >= min(count, max_calls_each) }
  }
}

fn Plan.for_callers(roll: Map<Text, Entry>, dues: Map<Text, Moment>, now: Moment) -> Plan {
  claim every id: Text {
    result.callers.has(id) == (roll.get(id) is some(person) and person.is_available_caller())
  }

  claim result.calls.is_empty()
  claim every id, caller in result.callers { caller.due == (dues.get(id) else due_after(now)) }

  var callers = Map<Text, Caller>()
  for id, person in roll {
    if person.is_available_caller() {
      callers[id] = Caller { branch_id: person.branch_id, due: dues.get(id) else due_after(now) }
    }
  }

  Plan { callers }
}

fn may_phone(caller_id: Str, caller: Caller, person: Entry) -> Bool {
  caller.call_count < max_calls_each
    and person.tried_by.size < max_tries
    and not person.tried_by.has(caller_id)
}

// Keeps the calls that can stay where they are, and then hands out and evens out the rest.
fn Plan.settle(
  edit self,
  roll: Map<Text, Entry>,
  branch_names: Map<Text, Text>,
  missing: Map<Text, Entry>,
  current: Map<Text, Assignee>,
) {
  proved require @calls.is_empty()
  proved require every id, person in missing { roll.get(id) == person and person.is_missing() }
  claim every id: Text { @callers.get(id)?.due == (old @callers).get(id)?.due }
  claim @suits(missing) and @is_settled(missing)

  for id, person in missing {
    invariant @suits(missing)

    if current.get(id) is some(:caller(call)) { @keep(id, person, call) }
  }

  // Those who have no caller come first, which may even out the lists without moving anything.
  @hand_out(roll, branch_names, missing)

  // A move can make room for another, or for someone who is waiting. Each round adds a call or
  // evens out two lists, so this ends.
  while @even_out(missing) {
    invariant @suits(missing)
    invariant every id, person in missing {
      @calls.has(id) or @has_none_below(person, max_calls_each)
    }

    @hand_out(roll, branch_names, missing)
  }
}

fn Plan.keep(edit self, id: Str, person: Entry, call: Call) {
  if @callers.get(call.caller_id) is some(caller) and may_phone(call.caller_id, caller, person) {
    @give(id, call.caller_id, is_opened: call.is_opened)
  }
}

// Gives out calls one at a time, until no caller can take anyone who is waiting. Lists only grow
// here, so someone whom nobody can take needn't be offered again.
fn Plan.hand_out(
  edit self,
  roll: Map<Text, Entry>,
  branch_names: Map<Text, Text>,
  missing: Map<Text, Entry>,
) {
  proved require @suits(missing)
  proved require every id, person in missing { roll.get(id) == person and person.is_missing() }
  claim every id: Text { @callers.get(id)?.due == (old @callers).get(id)?.due }
  claim @suits(missing)
  claim every id, person in missing { @calls.has(id) or @has_none_below(person, max_calls_each) }

  // No call is taken back.
  claim every id, call in old @calls { @calls.get(id) == call }

  if not @has_room() { return }
  var lines = Lines(roll, branch_names, id => @calls.has(id))
  while @has_room() {
    invariant every id: Text { @callers.get(id)?.due == (old @callers).get(id)?.due }
    invariant every id, call in old @calls { @calls.get(id) == call }
    invariant @suits(missing)
    invariant every id, person in missing {
      @calls.has(id) or lines.has(person.branch_id, id) or @has_none_below(person, max_calls_each)
    }

    id = lines.take_next() else return
    if @calls.has(id) { panic("nobody who has a caller is in line") }
    person = missing.get(id) else panic("only the missing are in line")
    caller_id = @best_caller(person, fewer_than: max_calls_each) else continue
    @give(id, caller_id)
    lines.count_call(person.branch_id)
  }
}

fn Plan.has_room(self) -> Bool {
  @callers.any((_, caller) => caller.call_count < max_calls_each)
}

// Returns whether any call was moved.
fn Plan.even_out(edit self, missing: Map<Text, Entry>) -> Bool {
  claim every id: Text { @callers.get(id)?.due == (old @callers).get(id)?.due }
  claim every id, call in @calls {
    (old @calls).get(id) == call
      or (missing.get(id) is some(person) and may_try(call.caller_id, person))
  }

  claim result or identical(self, old self)
  claim result or every id, person in missing {
    if @calls.has(id) { @has_none_below(person, @worth_moving_below(id)) }
  }

  var has_changed = false
  for id, person in missing {
    if not @calls.has(id) { continue }
    caller_id = @best_caller(person, fewer_than: @worth_moving_below(id)) else continue
    @give(id, caller_id)
    has_changed = true
  }

  has_changed
}

// This person's call is better off with anyone who has fewer calls than this.
fn Plan.worth_moving_below(self, id: Str) -> Int {
  call = @calls.get(id) else return max_calls_each
  if call.is_opened { return 0 }
  holder = @callers.get(call.caller_id) else panic("each call has a caller")
  holder.call_count - 1
}

// Picks whoever has the fewest calls, and among those someone from the person's own branch.
fn Plan.best_caller(self, person: Entry, fewer_than: Int) -> Text? {
  claim match result {
    some(id) => @callers.get(id) is some(caller) and may_phone(id, caller, person)
    none => @has_none_below(person, fewer_than)
  }

  var best: Text? = none, best_rank = (fewer_than, false)
  for caller_id, caller in @callers {
    invariant match best {
      some(id) => @callers.get(id) is some(found) and may_phone(id, found, person)
      none => best_rank == (fewer_than, false) and every id, other in @callers {
        _rest.has(id)
          or not may_try(id, person)
          or other.call_count >= min(fewer_than, max_calls_each)
      }
    }

    if caller.call_count >= fewer_than { continue }
    rank = (caller.call_count, caller.branch_id != person.branch_id)
    if rank < best_rank and may_phone(caller_id, caller, person) {
      best = caller_id
      best_rank = rank
    }
  }

  best
}

fn Plan.give(edit self, id: Str, caller_id: Str, is_opened: Bool = false) {
  proved require @callers.get(caller_id) is some(taker) and taker.call_count < max_calls_each

  if @calls.get(id) is some(earlier) {
    if edit @callers.get(earlier.caller_id) is some(holder) { holder.call_count -= 1 }
  }

  edit caller = @callers.get(caller_id) else panic("a call only goes to a caller")
  caller.call_count += 1
  @calls[id] = Call { caller_id, due: caller.due, is_opened }
}

fn Plan.assignees(self, missing: Map<Text, Entry>) -> Map<Text, Assignee> {
  claim every id: Text {
    if @calls.get(id) is some(call) {
      result.get(id) == :caller(call)
    } else {
      result.get(id) == if missing.has(id) { some(Assignee.planner) } else { none }
    }
  }

  claim every id, caller in @callers { list_size(SpecMap.of(result), id) == caller.call_count }

  var assignees = Map<Text, Assignee>()
  for id, _ in missing {
    invariant every other: Text {
      assignees.get(other)
        == if missing.has(other) and not _rest.has(other) { some(Assignee.planner) } else { none }
    }

    assignees[id] = :planner
  }

  for id, call in @calls {
    invariant every other: Text {
      if @calls.get(other) is some(given) and not _rest.has(other) {
        assignees.get(other) == :caller(given)
      } else {
        assignees.get(other) == if missing.has(other) { some(Assignee.planner) } else { none }
      }
    }

    assignees[id] = :caller(call)
  }

  prove every id, caller in @callers {
    list_size(SpecMap.of(assignees), id) == caller.call_count
  } by {
    fairness.counts_match(
      SpecMap.of(assignees),
      SpecMap.of(@calls),
      it => is_with(it, id),
      it => it.caller_id == id,
    )
  }

  assignees
}

// If no call is worth giving out or moving, then they're fairly shared.
proof fn settled_is_fair(
  plan: Plan,
  roll: Map<Text, Entry>,
  missing: Map<Text, Entry>,
  assignees: Map<Text, Assignee>,
) {
  require plan.suits(missing), plan.is_settled(missing)
  require every id, person in missing { roll.get(id) == person }
  require every id, person in roll {
    if person.is_available_caller() { plan.callers.has(id) }
  }

  require every id, caller in plan.callers {
    list_size(SpecMap.of(assignees), id) == caller.call_count
  }

  require every id, assignee in assignees {
    missing.has(id)
      and assignee
        == if plan.calls.get(id) is some(call) { Assignee.caller(call) } else { Assignee.planner }
  }

  claim is_fair(SpecMap.of(roll), SpecMap.of(assignees))

  prove every id, person in missing {
    fairness.others_have_at_least(
      SpecMap.of(roll),
      SpecMap.of(assignees),
      person,
      plan.worth_moving_below(id),
    )
  }
}
