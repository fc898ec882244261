// Who is phoned next. Someone is waiting if they're missing and on no caller's list, and the branch
// where the largest share is waiting comes first.
import extra/text_order
import ./entry { Entry }

// Of a branch's `size` people in the roll call, `waiting_count` are waiting. That includes any whom
// no caller could take. `ids` are those who haven't been offered yet, in the list's order.
type Line { name_key: Text, size: Int = 0, waiting_count: Int = 0, ids: Deque<Text> = Deque() }
  claim @ids.size <= @size

// By branch id.
pub type Lines { lines: Map<Text, Line> }

pub spec fn Lines.has(self, branch_id: Str, id: Str) -> Bool {
  @lines.get(branch_id) is some(line) and line.ids.has(id)
}

// `roll` is by employee id, and `branch_names` by branch id.
pub fn Lines.new(
  roll: Map<Text, Entry>,
  branch_names: Map<Text, Text>,
  has_caller: fn(Str) -> Bool,
) -> Lines {
  claim every id, person in roll {
    if person.is_missing() and not has_caller(id) { result.has(person.branch_id, id) }
  }

  // Each branch's share is counted among its own people.
  claim every branch_id, line in result.lines {
    line.size == size_of(SpecMap.of(roll), branch_id)
      and line.waiting_count == waiting_at(SpecMap.of(roll), branch_id, has_caller)
  }

  var lines = Map<Text, Line>()
  for id, name in branch_names { lines[id] = Line { name_key: text_order.sort_key(name) } }
  for id, person in roll {
    invariant every other, it in roll {
      _rest.has(other)
        or not it.is_missing()
        or has_caller(other)
        or (lines.get(it.branch_id) is some(line) and line.ids.has(other))
    }

    invariant every branch_id: Text {
      if lines.get(branch_id) is some(line) {
        line.size == size_of(SpecMap.of(roll), branch_id) - size_of(_rest, branch_id)
      }
    }

    invariant every branch_id: Text {
      if lines.get(branch_id) is some(line) {
        line.waiting_count
          == waiting_at(SpecMap.of(roll), branch_id, has_caller)
            - waiting_at(_rest, branch_id, has_caller)
      }
    }

    edit line = lines.get(person.branch_id) else panic("everyone belongs to a branch")
    line.size += 1
    if person.is_missing() and not has_caller(id) {
      line.waiting_count += 1
      line.ids.push_back(id)
    }
  }

  Lines { lines }
}

spec fn size_of(roll: SpecMap<Text, Entry>, branch_id: Str) -> Int {
  roll.entry_list().count(it => it.value.branch_id == branch_id)
}

spec fn waiting_at(roll: SpecMap<Text, Entry>, branch_id: Str, has_caller: fn(Str) -> Bool) -> Int {
  roll.entry_list().count(
    it => it.value.branch_id == branch_id and it.value.is_missing() and not has_caller(it.key)
  )
}

// Takes the next person out of line. They count as waiting until `count_call` is called.
pub fn Lines.take_next(edit self) -> Text? {
  claim every branch_id: Text, id: Text {
    if (old self).has(branch_id, id) {
      result is some(taken) and (taken == id or @has(branch_id, id))
    }
  }

  claim if result is some(id) {
    any _, line in old @lines { line.ids.has(id) and (old self).is_most_silent(line) }
  }

  branch_id = try @most_silent()
  edit line = @lines.get(branch_id) else panic("it's one of these")
  line.ids.pop_front()
}

pub fn Lines.count_call(edit self, branch_id: Str) {
  claim every other: Text, id: Text { @has(other, id) == (old self).has(other, id) }

  edit line = @lines.get(branch_id) else panic("everyone belongs to a branch")
  line.waiting_count -= 1
}

spec fn Lines.is_most_silent(self, line: Line) -> Bool {
  every _, other in @lines { other.ids.is_empty() or line.is_as_silent_as(other) }
}

// It has a larger share waiting, or the same share and a name that's no later.
spec fn Line.is_as_silent_as(self, other: Line) -> Bool {
  @waiting_count * other.size > other.waiting_count * @size
    or (@waiting_count * other.size == other.waiting_count * @size and @name_key <= other.name_key)
}

proof fn silence_is_ordered(a: Line, b: Line, c: Line) {
  claim if a.size > 0
      and b.size > 0
      and c.size > 0
      and a.is_as_silent_as(b)
      and b.is_as_silent_as(c) {
    a.is_as_silent_as(c)
  }

  prove (a.waiting_count * c.size - c.waiting_count * a.size) * b.size
    == (a.waiting_count * b.size - b.waiting_count * a.size) * c.size
      + (b.waiting_count * c.size - c.waiting_count * b.size) * a.size
}

// The id of the branch that comes first, among those that have someone left to offer.
fn Lines.most_silent(self) -> Text? {
  claim match result {
    some(id) => @lines.get(id) is some(line) and not line.ids.is_empty() and @is_most_silent(line)
    none => every _, line in @lines { line.ids.is_empty() }
  }

  var best: (Str, read Line)? = none
  for id, line in @lines {
    invariant if best is some((best_id, leader)) {
      @lines.get(best_id) == leader and not leader.ids.is_empty()
    }

    invariant every other_id, other in @lines {
      _rest.has(other_id)
        or other.ids.is_empty()
        or (best is some((_, leader)) and leader.is_as_silent_as(other))
    }

    if line.ids.is_empty() { continue }
    if best is some((_, leader)) and not line.comes_before(leader) { continue }
    prove every _, other in @lines {
      if best is some((_, leader)) and not other.ids.is_empty() and leader.is_as_silent_as(other) {
        line.is_as_silent_as(other)
      }
    } by {
      if best is some((_, leader)) { silence_is_ordered(line, leader, other) }
    }

    best = (id, line)
  }

  best.map(((id, _)) => Text(id))
}

// The shares are compared as fractions, so that 1 of 3 ties with 10 of 30.
fn Line.comes_before(self, other: Line) -> Bool {
  (own, others) = (@waiting_count * other.size, other.waiting_count * @size)
  own > others or (own == others and @name_key < other.name_key)
}
