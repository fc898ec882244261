// These tests break each rule in rules.stet on purpose. The mutations never do, so nothing else
// would notice if a rule were weakened or removed.

fn sample_state() -> State {
  var sample = State {}
  sample.branches.put("petone", Branch { name: "Petone", needed: 2 })
  for name in ["ann", "bo", "cy", "di"] {
    sample.staff.put(name, employee(name))
    sample.accounts.put(name, account(name))
  }

  sample
}

fn account(name: Name) -> Account {
  Account { name, email: employee(name).email else panic("that's an address") }
}

fn employee(name: Name) -> Employee {
  Employee { name, branch_id: "petone", email: Email.read("{name}@example.com") }
}

// Returns the first rule that this edit breaks, or "" if there's none. Pat is a planner.
fn broken_rule(user_id: Str, make_edit: fn(edit State)) -> Text {
  before = sample_state()
  role = if user_id == "pat" { Role.planner } else { Role.employee }
  var after = copy before, tx = saved_state.fake_tx(user_id, Moment.epoch(), role.rank())
  make_edit(edit after)
  saved_state.run_rules(before, after, edit tx)
  if tx.broken_rule is some(rule) { "{rule.text()}" } else { "" }
}

test "only a planner sets up someone else's account" {
  expect broken_rule(each("ed", "pat"), db => db.accounts.put("ed", account("ed"))) == ""
  expect broken_rule("bo", db => db.accounts.put("ed", account("ed")))
    == "only a planner sets up someone else's account"
}

test "only a planner changes the branches or the staff" {
  rule = "only a planner changes the branches or the staff"
  smaller = Branch { name: "Petone", needed: 1 }
  expect broken_rule("pat", db => db.branches.put("petone", smaller)) == ""
  expect broken_rule(each("ann", ""), db => db.branches.put("petone", smaller)) == rule
  expect broken_rule("ann", db => db.staff.put("cy", employee("mal"))) == rule
  expect broken_rule("ann", db => db.phones.put("cy", Private("cy", Phones { main: "555 0100" })))
    == rule
}

test "everyone belongs to a branch" {
  rule = "everyone belongs to a branch"
  expect broken_rule("pat", db => db.branches.remove("petone")) == rule
  expect broken_rule("pat", db => db.staff.put("cy", Employee {
    ..employee("cy"),
    branch_id: "gone",
  })) == rule
}
