// Who is phoned next. Someone is waiting if they're missing and on no caller's list, and the branch
// where the largest share is waiting comes first.
import extra/text_order
import ./entry { Entry }

// Of a branch's `size` people in the roll call, `waiting_count` are waiting. That includes any whom
// no caller could take. `ids` are those who haven't been offered yet, with the next one last.
pub data Line { name_key: Text, size: Int = 0, waiting_count: Int = 0, ids: List<Text> = [] }

// By branch id.
pub type Lines { lines: Map<Text, Line> }

// `roll` is by employee id, and `branch_names` by branch id.
pub fn Lines.new(
  roll: Map<Text, Entry>,
  branch_names: Map<Text, Text>,
  has_caller: fn(Str) -> Bool,
) -> Lines {
  var lines = Map<Text, Line>()
  for id, name in branch_names { lines[id] = Line { name_key: text_order.sort_key(name) } }
  for id, person in roll {
    edit line = lines.get(person.branch_id) else panic("everyone belongs to a branch")
    line.size += 1
    if person.is_missing() and not has_caller(id) {
      line.waiting_count += 1
      line.ids.push(id)
    }
  }

  for _, edit line in lines { line.ids.reverse() }
  Lines { lines }
}

// Takes the next person out of line. They count as waiting until `count_call` is called.
pub fn Lines.take_next(edit self) -> Text? {
  branch_id = try @most_silent()
  edit line = @lines.get(branch_id) else panic("it's one of these")
  line.ids.pop()
}

pub fn Lines.count_call(edit self, branch_id: Str) {
  edit line = @lines.get(branch_id) else panic("everyone belongs to a branch")
  line.waiting_count -= 1
}

// The id of the branch that comes first, among those that have someone left to offer.
fn Lines.most_silent(self) -> Text? {
  var best: (Str, read Line)? = none
  for id, line in @lines {
    if line.ids.is_empty() { continue }
    if best is some((_, leader)) and not line.comes_before(leader) { continue }
    best = (id, line)
  }

  best.map(((id, _)) => Text(id))
}

// The shares are compared as fractions, so that 1 of 3 ties with 10 of 30.
fn Line.comes_before(self, other: Line) -> Bool {
  (own, others) = (@waiting_count * other.size, other.waiting_count * @size)
  own > others or (own == others and @name_key < other.name_key)
}
