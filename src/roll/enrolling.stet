// Bringing people into the open roll call.
part of state

// What they come in with.
fn Employee.blank_entry(self) -> Entry {
  claim identical(result, blank(result)) and result.name == @name and result.branch_id == @branch_id

  Entry { name: @name, branch_id: @branch_id }
}

// For someone on the list who isn't in the roll call, this is the entry that they'd come in with.
pub fn State.entry_or_blank(self, id: Str) -> Entry? {
  if @roll.get(id) is some(entry) { return entry }
  @staff.get(id)?.blank_entry()
}

// Whether the open roll call asks everyone at this branch.
pub fn State.covers(self, branch_id: Str) -> Bool {
  @roll_call is some(open) and open.coverage.has(branch_id)
}

// Brings the open roll call up to date with someone who has been added to the list, or edited.
pub fn State.enroll(edit self, id: Str, employee: Employee) {
  if @roll_call is none { return }
  Employee { name, branch_id, .. } = employee
  if not @roll.has(id) and not @covers(branch_id) { return }
  known = @roll.get(id) else employee.blank_entry()
  @roll.put(id, Entry { ..known, name, branch_id })
}

// Brings in everyone at a covered branch who isn't in the roll call yet, and returns their ids.
pub fn State.enroll_covered(edit self) -> List<Text> {
  claim every id: Text { result.has(id) == (old self).is_left_out(id) }
  claim every id: Text {
    @roll.row(id) == if result.has(id) { (old self).entry_or_blank(id) } else { old @roll.row(id) }
  }

  var added = List<Text>()
  everyone = @staff.all().to_map()
  for id, employee in everyone {
    invariant every other: Text {
      added.has(other) == ((old self).is_left_out(other) and not _rest.has(other))
    }

    invariant every other: Text {
      @roll.row(other)
        == if added.has(other) { (old self).entry_or_blank(other) } else { old @roll.row(other) }
    }

    if @roll.has(id) or not @covers(employee.branch_id) { continue }
    @roll.insert(id, employee.blank_entry())
    added.push(id)
  }

  added
}

// ## Only for the proofs

// Whoever was in the roll call still is, and the only others are those at a covered branch.
pub spec fn State.adds_only_covered(self, before: State) -> Bool {
  every id: Text {
    @roll.has(id) == (before.roll.has(id) or (@staff.row(id) is some(it) and @covers(it.branch_id)))
  }
}

// Each entry is as it was, or else is new and has nothing known.
pub spec fn State.only_adds_blanks(self, before: State) -> Bool {
  (every id, entry in before.roll.contents() { identical(@roll.row(id), some(entry)) })
    and every id, entry in @roll.contents() {
      before.roll.has(id) or identical(entry, blank(entry))
    }
}

// A paste adds people one at a time, but the rules compare only its start with its end. This shows
// that the whole paste leaves everyone's entry alone, given that each step does.
pub proof fn blanks_add_up(first: State, second: State, third: State) {
  require second.only_adds_blanks(first), third.only_adds_blanks(second)
  claim third.only_adds_blanks(first)
}
