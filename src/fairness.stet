// What it means for the calls to be shared out fairly. This is only for proofs. It takes its
// numbers from NOTES.md, and shares no code with sharing.stet, so that one slip can't change both.
import ./entry { Entry }
import ./sharing { Assignee }

// Both are by employee id.
pub spec fn is_fair(roll: SpecMap<Text, Entry>, assignees: SpecMap<Text, Assignee>) -> Bool {
  opaque

  every id, assignee in assignees {
    roll.get(id) is some(person) and is_fair_for(roll, assignees, person, assignee)
  }
}

pub spec fn is_fair_for(
  roll: SpecMap<Text, Entry>,
  assignees: SpecMap<Text, Assignee>,
  person: Entry,
  assignee: Assignee,
) -> Bool {
  match assignee {
    // The planner only gets a call that no caller can take.
    :planner => others_have_at_least(roll, assignees, person, 5)

    // Until it's opened, a call isn't left on a list that's two longer than another it could join.
    :caller(call) => {
      size = list_size(assignees, call.caller_id)
      size <= 5
        and may_try(call.caller_id, person)
        and (call.is_opened or others_have_at_least(roll, assignees, person, size - 1))
    }
  }
}

// Every available caller who may try this person has at least this many calls.
pub spec fn others_have_at_least(
  roll: SpecMap<Text, Entry>,
  assignees: SpecMap<Text, Assignee>,
  person: Entry,
  size: Int,
) -> Bool {
  every caller_id, caller in roll {
    if caller.is_available_caller() and may_try(caller_id, person) {
      list_size(assignees, caller_id) >= size
    }
  }
}

// Nobody tries the same person twice, and after three have tried, nobody else does.
pub spec fn may_try(caller_id: Str, person: Entry) -> Bool {
  not person.tried_by.has(caller_id) and person.tried_by.size < 3
}

pub spec fn list_size(assignees: SpecMap<Text, Assignee>, caller_id: Str) -> Int {
  assignees.entry_list().count(it => is_with(it.value, caller_id))
}

pub spec fn is_with(assignee: Assignee?, caller_id: Str) -> Bool {
  assignee is some(:caller(call)) and call.caller_id == caller_id
}

// A sharing stays fair when it's saved, when deadlines change, and when a call is opened.
pub proof fn stays_fair(
  roll: SpecMap<Text, Entry>,
  assignees: SpecMap<Text, Assignee>,
  same_roll: SpecMap<Text, Entry>,
  later: SpecMap<Text, Assignee>,
) {
  require is_fair(roll, assignees)
  require every id, person in roll { identical(same_roll.get(id), some(person)) }
  require every id, person in same_roll { identical(roll.get(id), some(person)) }
  require every id, assignee in assignees { is_same_call(assignee, later.get(id)) }
  require every id, assignee in later { is_same_call(assignees.get(id), assignee) }
  claim is_fair(same_roll, later)

  prove every id, _ in roll { list_size(assignees, id) == list_size(later, id) } by {
    counts_match(assignees, later, it => is_with(it, id), it => is_with(it, id))
  }

  prove every _, assignee in later {
    if assignee is :caller(call) {
      list_size(assignees, call.caller_id) == list_size(later, call.caller_id)
    }
  } by {
    if assignee is :caller(call) {
      counts_match(
        assignees,
        later,
        it => is_with(it, call.caller_id),
        it => is_with(it, call.caller_id),
      )
    }
  }
}

pub spec fn is_same_call(earlier: Assignee?, later: Assignee?) -> Bool {
  match (earlier, later) {
    (some(:planner), some(:planner)) => true
    (some(:caller(was)), some(:caller(call))) =>
      call.caller_id == was.caller_id and (call.is_opened or not was.is_opened)
    else => false
  }
}

// Two maps count the same, if the same keys pass their tests.
pub proof fn counts_match<A, B>(
  a: SpecMap<Text, A>,
  b: SpecMap<Text, B>,
  f: fn(A) -> Bool,
  g: fn(B) -> Bool,
) {
  require every id, x in a {
    if f(x) { b.get(id) is some(y) and g(y) }
  }

  require every id, y in b {
    if g(y) { a.get(id) is some(x) and f(x) }
  }

  claim a.entry_list().count(it => f(it.value)) == b.entry_list().count(it => g(it.value))

  count_is_at_most(a, b, f, g)
  count_is_at_most(b, a, g, f)
}

proof fn count_is_at_most<A, B>(
  a: SpecMap<Text, A>,
  b: SpecMap<Text, B>,
  f: fn(A) -> Bool,
  g: fn(B) -> Bool,
) {
  require every id, x in a {
    if f(x) { b.get(id) is some(y) and g(y) }
  }

  claim a.entry_list().count(it => f(it.value)) <= b.entry_list().count(it => g(it.value))

  pigeonhole(
    a.entry_list().filter(it => f(it.value)),
    it => it.key,
    b.entry_list().filter(it => g(it.value)).map(it => it.key),
  )
}
