// What it means for the calls to be shared out fairly. This is only for proofs. It takes its
// numbers from NOTES.md, and shares no code with sharing.stet, so that one slip can't change both.
import ./entry { Entry }
import ./sharing { Assignee }

// Both are by employee id.
pub spec fn is_fair(roll: SpecMap<Text, Entry>, assignees: SpecMap<Text, Assignee>) -> Bool {
  every id, assignee in assignees {
    roll.get(id) is some(person) and is_fair_for(roll, assignees, person, assignee)
  }
}

pub spec fn is_fair_for(
  roll: SpecMap<Text, Entry>,
  assignees: SpecMap<Text, Assignee>,
  person: Entry,
  assignee: Assignee,
) -> Bool {
  match assignee {
    // The planner only gets a call that no caller can take.
    :planner => others_have_at_least(roll, assignees, person, 5)

    // Until it's opened, a call isn't left on a list that's two longer than another it could join.
    :caller(call) => {
      size = list_size(assignees, call.caller_id)
      size <= 5
        and may_try(call.caller_id, person)
        and (call.is_opened or others_have_at_least(roll, assignees, person, size - 1))
    }
  }
}

// Every available caller who may try this person has at least this many calls.
pub spec fn others_have_at_least(
  roll: SpecMap<Text, Entry>,
  assignees: SpecMap<Text, Assignee>,
  person: Entry,
  size: Int,
) -> Bool {
  every caller_id, caller in roll {
    if caller.is_available_caller() and may_try(caller_id, person) {
      list_size(assignees, caller_id) >= size
    }
  }
}

// Nobody tries the same person twice, and after three have tried, nobody else does.
pub spec fn may_try(caller_id: Str, person: Entry) -> Bool {
  not person.tried_by.has(caller_id) and person.tried_by.size < 3
}

pub spec fn list_size(assignees: SpecMap<Text, Assignee>, caller_id: Str) -> Int {
  assignees.entry_list().count(it => is_with(it.value, caller_id))
}

pub spec fn is_with(assignee: Assignee?, caller_id: Str) -> Bool {
  assignee is some(:caller(call)) and call.caller_id == caller_id
}

// Two maps count the same, if the same keys pass their tests.
pub proof fn counts_match<A, B>(
  a: SpecMap<Text, A>,
  b: SpecMap<Text, B>,
  f: fn(A) -> Bool,
  g: fn(B) -> Bool,
) {
  require every id, x in a {
    if f(x) { b.get(id) is some(y) and g(y) }
  }

  require every id, y in b {
    if g(y) { a.get(id) is some(x) and f(x) }
  }

  claim a.entry_list().count(it => f(it.value)) == b.entry_list().count(it => g(it.value))

  count_is_at_most(a, b, f, g)
  count_is_at_most(b, a, g, f)
}

proof fn count_is_at_most<A, B>(
  a: SpecMap<Text, A>,
  b: SpecMap<Text, B>,
  f: fn(A) -> Bool,
  g: fn(B) -> Bool,
) {
  require every id, x in a {
    if f(x) { b.get(id) is some(y) and g(y) }
  }

  claim a.entry_list().count(it => f(it.value)) <= b.entry_list().count(it => g(it.value))

  pigeonhole(
    a.entry_list().filter(it => f(it.value)),
    it => it.key,
    b.entry_list().filter(it => g(it.value)).map(it => it.key),
  )
}
