// These tests break each rule in rules.stet and rules/ on purpose. The mutations never do, so
// nothing else would notice if a rule were weakened or removed.

import ../share/status { Condition }
import ./entry { Answer }
import ./sharing { Call }

const now = Moment.epoch()

// A drill is on. Ann is to phone Cy and Di, and Bo needs help.
fn sample_state() -> State {
  var sample = State {}
  sample.branches.put("petone", Branch { name: "Petone", needed: 2 })
  for name in ["ann", "bo", "cy", "di"] {
    sample.staff.put(name, employee(name))
    sample.accounts.put(name, account(name))
  }

  drill = RollCall {
    id: "drill",
    occasion: :drill,
    message: "",
    started_at: now,
    started_by: "Pat",
  }

  sample.past.put("earlier", PastRollCall {
    roll_call: drill,
    ended_at: now,
    branches: Map(),
    roll: Map(),
  })

  sample.roll_call = drill
  for name in ["ann", "bo", "cy", "di"] { sample.enroll(name, employee(name)) }
  answer(edit sample, "ann", :can_work)
  answer(edit sample, "bo", :needs_help)
  sample.timeline.put(("drill", "bo", "1"), Private("bo", Event {
    at: now,
    by: "bo",
    what: :wrote,
  }))

  sample
}

fn answer(edit db: State, id: Str, condition: Condition, then_share: Bool = true) {
  _ = db.roll.update(id, entry => entry.give_answer(Answer { condition, at: now }, true))
  add_line(edit db, id)
  if then_share { db.share_calls(now) }
}

fn add_line(edit db: State, id: Str) {
  if not db.is_open("drill") { return }
  line = Private(id, Event { at: now, by: "", what: :wrote })
  db.timeline.insert(("drill", id, "line {db.timeline.size()}"), line)
}

fn call_by(caller_id: Str, due: Moment = now + 15m) -> Assignee { :caller(Call { caller_id, due }) }

fn give_call(edit db: State, id: Str, caller_id: Str, due: Moment = now + 15m) {
  db.assignees.put(id, call_by(caller_id, due: due))
  db.asked.put((caller_id, id), now)
}

fn account(name: Name) -> Account {
  Account { name, email: employee(name).email else panic("that's an address") }
}

fn employee(name: Name) -> Employee {
  Employee { name, branch_id: "petone", email: Email.read("{name}@example.com") }
}

// Returns the first rule that this edit breaks, or "" if there's none. Pat is a planner.
fn broken_rule(
  user_id: Str,
  at: Moment = now,
  before: State = sample_state(),
  make_edit: fn(edit State),
) -> Text {
  role = if user_id == "pat" { Role.planner } else { Role.employee }
  var after = copy before, tx = saved_state.fake_tx(user_id, at, role.rank())
  make_edit(edit after)
  saved_state.run_rules(before, after, edit tx)
  if tx.broken_rule is some(rule) { "{rule.text()}" } else { "" }
}

test "only a planner sets up someone else's account" {
  expect broken_rule(each("ed", "pat"), db => db.accounts.put("ed", account("ed"))) == ""
  expect broken_rule("bo", db => db.accounts.put("ed", account("ed")))
    == "only a planner sets up someone else's account"
}

test "no branch is given another's name" {
  var before = sample_state()
  before.branches.put("hutt", Branch { name: "Lower Hutt", needed: 1 })
  before.branches.put("twin", Branch { name: "Lower  Hutt", needed: 1 })
  id = each("petone", "new")
  expect broken_rule("pat", before: before, db => {
    db.branches.put(id, Branch { name: "lower\u{a0}hutt", needed: 1 })
  }) == "no branch is given another's name"

  expect broken_rule("pat", before: before, db => {
    db.branches.put("twin", Branch { name: each("Lower  Hutt", "Upper Hutt"), needed: 2 })
  }) == ""
}

test "an account keeps its address" {
  renamed = Account { ..account("ann"), name: "Annie" }
  expect broken_rule("ann", db => db.accounts.put("ann", renamed)) == ""
  expect broken_rule(each("ann", "pat"), db => db.accounts.put("ann", account("bo")))
    == "an account keeps its address"
}

test "only a planner's account passes to someone" {
  var before = after_drill()
  before.staff.remove("bo")
  expect broken_rule("pat", before: before, db => db.staff.put(each("cy", "eve"), employee("bo")))
    == "only a planner's account passes to someone"
  expect broken_rule("pat", before: before, db => {
    db.staff.put(each("cy", "eve"), employee("bo"))
    db.accounts.remove("bo")
  }) == ""
}

test "the list closes no listed person's account" {
  expect broken_rule("pat", before: after_drill(), db => {
    db.staff.put("bo", Employee { ..employee("bo"), name: "Bo Tan" })
    db.accounts.remove(each("bo", "cy"))
  }) == "the list closes no listed person's account"
}

test "only a planner changes the branches or the staff" {
  rule = "only a planner changes the branches or the staff"
  smaller = Branch { name: "Petone", needed: 1 }
  expect broken_rule("pat", db => db.branches.put("petone", smaller)) == ""
  expect broken_rule(each("ann", ""), db => db.branches.put("petone", smaller)) == rule
  expect broken_rule("ann", db => db.staff.put("cy", employee("mal"))) == rule
  expect broken_rule("ann", db => db.phones.put("cy", Private("cy", Phones { main: "555 0100" })))
    == rule
}

test "everyone belongs to a branch" {
  rule = "everyone belongs to a branch"
  expect broken_rule("pat", db => db.branches.remove("petone")) == rule
  expect broken_rule("pat", db => db.staff.put("cy", Employee {
    ..employee("cy"),
    branch_id: "gone",
  })) == rule
}

fn end_drill(edit db: State) {
  roll_call = db.roll_call else panic("the drill is open")
  roll = db.roll.all().to_map()
  db.past.put("drill", PastRollCall { roll_call, ended_at: now, branches: Map(), roll })
  db.roll_call = none
  db.roll.clear()
  db.assignees.clear()
  db.asked.clear()
}

fn after_drill() -> State {
  var sample = sample_state()
  end_drill(edit sample)
  sample
}

fn start(edit db: State, id: Str) {
  db.roll_call = RollCall {
    id,
    occasion: :earthquake,
    message: "",
    started_at: now,
    started_by: "Pat",
  }

  for name in ["ann", "bo", "cy", "di"] { db.enroll(name, employee(name)) }
  db.share_calls(now)
}

test "only a planner starts, widens or ends a roll call" {
  expect broken_rule("pat", db => end_drill(edit db)) == ""
  expect broken_rule("ann", db => end_drill(edit db))
    == "only a planner starts, widens or ends a roll call"
}

test "a roll call is new, and the last one has ended" {
  rule = "a roll call is new, and the last one has ended"
  expect broken_rule("pat", before: after_drill(), db => start(edit db, "quake")) == ""
  expect broken_rule("pat", before: after_drill(), db => start(edit db, "drill")) == rule
  expect broken_rule("pat", db => start(edit db, "quake")) == rule
  expect broken_rule("pat", db => {
    end_drill(edit db)
    db.past.remove("drill")
  }) == rule
}

test "only the open roll call is added to the record" {
  rule = "only the open roll call is added to the record"
  line = Private("cy", Event { at: now, by: "Pat", what: :help_sent })
  expect broken_rule("pat", db => db.timeline.put(("drill", "cy", "2"), line)) == ""
  expect broken_rule("pat", db => db.timeline.put((each("earlier", "next"), "cy", "2"), line))
    == rule
  expect broken_rule(
    "pat",
    before: after_drill(),
    db => db.timeline.put(("drill", "cy", "2"), line),
  ) == rule

  earlier = sample_state().past.get("earlier") else panic("there's an earlier one")
  expect broken_rule("pat", db => db.past.put(each("drill", "made up"), earlier)) == rule
  expect broken_rule("pat", db => {
    answer(edit db, "bo", :can_work)
    end_drill(edit db)
  }) == rule
}

test "a roll call starts with nothing known" {
  expect broken_rule("pat", before: after_drill(), db => {
    start(edit db, "quake")
    report_on_cy(edit db, "pat", :can_work, is_on_board: true)
  }) == "a roll call starts with nothing known"
}

test "nothing is left over for the next roll call" {
  expect broken_rule("pat", db => {
    end_drill(edit db)
    if each(true, false) {
      db.asked.put(("ann", "cy"), now)
    } else {
      db.roll.put("bo", sample_state().roll.get("bo") else panic("Bo is in the drill"))
    }
  }) == "nothing is left over for the next roll call"
}

test "a roll call has everyone, and loses nobody" {
  expect broken_rule("pat", db => db.staff.put("ed", employee("ed")))
    == "the open roll call has everyone at a covered branch"
  expect broken_rule("pat", db => {
    db.staff.remove("bo")
    db.roll.remove("bo")
  }) == "nobody drops out of a roll call"
}

// The same drill, of Petone alone. Ida and Jay work at Nelson, and aren't in it.
fn drill_of_petone() -> State {
  var sample = sample_state()
  cover(edit sample, :ticked(["petone"]))
  sample.branches.put("nelson", Branch { name: "Nelson", needed: 1 })
  for name in ["ida", "jay"] {
    sample.staff.put(name, at_nelson(name))
    sample.accounts.put(name, account(name))
  }

  sample
}

fn at_nelson(name: Name) -> Employee { Employee { ..employee(name), branch_id: "nelson" } }

fn cover(edit db: State, coverage: Coverage) {
  if edit db.roll_call is some(open) { open.coverage = coverage }
}

test "a roll call of some branches has everyone at those" {
  rule = "the open roll call has everyone at a covered branch"
  before = drill_of_petone()
  expect broken_rule("pat", before: before, db => db.staff.put("lee", at_nelson("lee"))) == ""
  expect broken_rule("pat", before: before, db => db.staff.put("lee", employee("lee"))) == rule
  expect broken_rule("pat", before: before, db => db.staff.put("ida", employee("ida"))) == rule
}

fn bring_in(edit db: State, name: Name) {
  db.roll.put(name, Entry { name, branch_id: "nelson" })
  db.share_calls(now)
}

test "only their own answer or a planner brings someone in" {
  rule = "only their own answer or a planner brings someone in"
  before = drill_of_petone()
  expect broken_rule("pat", before: before, db => bring_in(edit db, "ida")) == ""
  expect broken_rule(each("ann", "ida", "jay", ""), before: before, db => bring_in(edit db, "ida"))
    == rule

  user_id = each("ida", "jay", "pat")
  expect broken_rule(user_id, before: before, db => {
    db.roll.put("ida", Entry { name: "ida", branch_id: "nelson" })
    answer(edit db, "ida", :needs_help)
  }) == if user_id == "ida" { "" } else { rule }
}

fn add_nelson(edit db: State) {
  cover(edit db, :ticked(["petone", "nelson"]))
  for name in ["ida", "jay"] { bring_in(edit db, name) }
}

test "a planner can add a branch, with all its staff, and can't take one out" {
  before = drill_of_petone()
  expect broken_rule("pat", before: before, db => add_nelson(edit db)) == ""
  expect broken_rule("ida", before: before, db => add_nelson(edit db))
    == "only a planner starts, widens or ends a roll call"
  expect broken_rule("pat", before: before, db => {
    cover(edit db, :ticked(["petone", "nelson"]))
    bring_in(edit db, "ida")
  }) == "the open roll call has everyone at a covered branch"

  rule = "no branch is taken out of a roll call"
  expect broken_rule("pat", before: before, db => cover(edit db, :ticked(["nelson"]))) == rule
  expect broken_rule("pat", db => cover(edit db, :ticked(["petone"]))) == rule
}

test "bringing people in changes nothing of those who were in" {
  expect broken_rule("pat", before: drill_of_petone(), db => {
    if each(false, true) {
      bring_in(edit db, "ida")
    } else {
      cover(edit db, :ticked(["petone", "aro"]))
    }

    take_off_ann(edit db)
  }) == "bringing people in changes nothing of those who were in"
}

test "a call for help that brings someone in is logged and counted, like any other" {
  asking = Entry {
    name: "jay",
    branch_id: "nelson",
    answer: Answer { condition: :needs_help, at: now },
  }

  expect broken_rule("jay", before: drill_of_petone(), db => db.roll.put("jay", asking))
    == "news of someone is in their timeline"
  expect broken_rule("jay", before: drill_of_petone(), db => {
    db.roll.put("jay", asking)
    add_line(edit db, "jay")
  }) == "each call for help is counted"
}

test "everyone is counted at their own branch" {
  rule = "everyone is counted at their own branch"
  var before = sample_state()
  before.branches.put("karori", Branch { name: "Karori", needed: 1 })
  moved = Employee { ..employee("bo"), branch_id: "karori" }
  expect broken_rule("pat", before: before, db => db.staff.put("bo", moved)) == rule
  expect broken_rule(each("bo", "pat"), before: before, db => db.enroll("bo", moved)) == rule
  expect broken_rule("pat", before: before, db => {
    db.staff.put("bo", moved)
    db.enroll("bo", moved)
  }) == ""
}

test "each missing person has one available caller or the planner" {
  rule = "each missing person has one available caller or the planner"
  expect broken_rule("pat", db => db.assignees.put("cy", :planner)) == ""
  expect broken_rule("pat", db => db.assignees.remove("cy")) == rule
  expect broken_rule("pat", db => give_call(edit db, "cy", each("bo", "cy", "di", "nobody")))
    == rule
  expect broken_rule("pat", db => give_call(edit db, "bo", "ann")) == rule
  expect broken_rule("ann", db => answer(edit db, "ann", :needs_help, then_share: false)) == rule
}

test "the record is never rewritten" {
  expect broken_rule("pat", db => db.past.remove("earlier")) == "the record is never rewritten"
  expect broken_rule("pat", db => db.timeline.clear()) == "the record is never rewritten"
}

test "only you can answer or volunteer for yourself" {
  rule = "only you can answer or volunteer for yourself"
  expect broken_rule("bo", db => answer(edit db, "bo", :can_work)) == ""
  other = each("ann", "pat", "")
  expect broken_rule(other, db => answer(edit db, each("bo", "cy"), :can_work)) == rule
  expect broken_rule(other, db => _ = db.roll.update("cy", entry => { entry.calling = :yes }))
    == rule
}

test "an answer stays with the account that gave it" {
  expect broken_rule("pat", db => db.staff.put("bo", employee("pat")))
    == "an answer stays with the account that gave it"
}

fn readdress_cy(edit db: State, email: Email?) {
  db.staff.put("cy", Employee { ..employee("cy"), email })
  add_line(edit db, "cy")
}

fn before_cy_joins() -> State {
  var sample = sample_state()
  sample.accounts.remove("cy")
  sample
}

test "nobody in a roll call is parted from their account" {
  address = each(employee("new").email, none)
  expect broken_rule("pat", before: before_cy_joins(), db => readdress_cy(edit db, address)) == ""
  expect broken_rule("pat", before: after_drill(), db => readdress_cy(edit db, address)) == ""
  expect broken_rule("pat", db => readdress_cy(edit db, address))
    == "nobody in a roll call is parted from their account"
}

test "a change of address is in their timeline" {
  expect broken_rule("pat", before: before_cy_joins(), db => {
    db.staff.put("cy", employee("new"))
    if each(false, true) { add_line(edit db, "di") }
  }) == "a change of address is in their timeline"
}

// An employee's account would break an earlier rule, so this needs a real planner's.
test "no account takes over someone in a roll call" {
  var before = before_cy_joins(), tx = saved_state.fake_tx("pat", now, Role.planner.rank())
  pat = members.add_account(edit tx, "pat@example.com", members.no_password(), database)
  members.set_role(edit tx, pat.id, Role.planner.rank(), members.allowed_by_app(), database)
  before.accounts.put(pat.id, account("pat"))

  var after = copy before
  readdress_cy(edit after, employee("pat").email)
  saved_state.run_rules(before, after, edit tx)
  expect tx.broken_rule.map(rule => "{rule.text()}")
    == "no account takes over someone in a roll call"
}

fn report_on_cy(edit db: State, reporter_id: Str, condition: Condition, is_on_board: Bool = false) {
  by = Reporter { id: reporter_id, name: reporter_id, is_on_board }
  _ = db.roll.update("cy", entry => entry.add_report(Report { condition, at: now, by }))
  add_line(edit db, "cy")
  db.share_calls(now)
}

fn take_back(edit db: State, reporter_id: Str) {
  _ = db.roll.update("cy", entry => entry.take_back_reports_by(reporter_id))
  add_line(edit db, "cy")
  db.share_calls(now)
}

// The same drill, once these colleagues have reported on Cy.
fn with_reports(reports: [(Str, Condition)]) -> State {
  var sample = sample_state()
  for (reporter_id, condition) in reports { report_on_cy(edit sample, reporter_id, condition) }
  sample
}

test "only a planner or someone's caller reports on them" {
  (asked, other) = (each("ann", "pat"), each("bo", "di", ""))
  expect broken_rule(asked, db => report_on_cy(edit db, asked, :can_work)) == ""
  expect broken_rule(other, db => report_on_cy(edit db, other, :can_work))
    == "only a planner or someone's caller reports on them"
}

test "no colleague hides another's call for help" {
  rule = "no colleague hides another's call for help"
  before = with_reports([("di", :needs_help), ("ann", each(:can_work, :needs_help))])
  expect broken_rule("ann", before: before, db => report_on_cy(edit db, "ann", :cannot_work)) == ""
  expect broken_rule("ann", before: before, db => take_back(edit db, "ann")) == ""
  expect broken_rule("pat", before: before, db => take_back(edit db, "di")) == ""
  expect broken_rule("cy", before: before, db => answer(edit db, "cy", :can_work)) == ""
  expect broken_rule("ann", before: before, db => {
    take_back(edit db, "di")
    take_back(edit db, "ann")
  }) == rule

  expect broken_rule("ann", before: before, db => {
    report_on_cy(edit db, "ann", :can_work, is_on_board: true)
  }) == rule
}

test "only a planner changes someone else's report" {
  rule = "only a planner changes someone else's report"
  before = with_reports([("di", :cannot_work), ("ann", :can_work)])
  expect broken_rule("ann", before: before, db => take_back(edit db, "ann")) == ""
  expect broken_rule("pat", before: before, db => take_back(edit db, "di")) == ""
  expect broken_rule("cy", before: before, db => answer(edit db, "cy", :can_work)) == ""
  user_id = each("ann", "cy")
  expect broken_rule(user_id, before: before, db => take_back(edit db, "di")) == rule
  expect broken_rule(user_id, before: before, db => report_on_cy(edit db, "di", :can_work)) == rule
}

test "nobody reports as someone else" {
  rule = "nobody reports as someone else"
  expect broken_rule("pat", db => report_on_cy(edit db, "pat", :can_work, is_on_board: true)) == ""
  expect broken_rule("pat", db => report_on_cy(edit db, "ann", :can_work)) == rule
  expect broken_rule("ann", db => report_on_cy(edit db, "ann", :can_work, is_on_board: true))
    == rule
}

test "news of someone is in their timeline" {
  rule = "news of someone is in their timeline"
  expect broken_rule("pat", before: with_reports([("ann", :needs_help)]), db => {
    db.roll.put("cy", Entry { name: "Cyril", branch_id: "petone" })
    db.share_calls(now)
    if each(false, true) { add_line(edit db, "di") }
  }) == rule

  safe = Answer { condition: :can_work, at: now }
  expect broken_rule("bo", db => _ = db.roll.update("bo", entry => entry.give_answer(safe, false)))
    == rule
}

test "each call for help is counted" {
  rule = "each call for help is counted"
  expect broken_rule("ann", db => report_on_cy(edit db, "ann", :needs_help)) == ""
  expect broken_rule("ann", db => {
    report_on_cy(edit db, "ann", :needs_help)
    set_count(edit db, "cy", 0)
  }) == rule

  expect broken_rule("cy", db => {
    answer(edit db, "cy", :needs_help)
    set_count(edit db, "cy", 0)
  }) == rule

  expect broken_rule(each("bo", "pat"), db => set_count(edit db, "bo", 0)) == rule
}

test "each answer that asks for help is counted" {
  rule = "each answer that asks for help is counted"
  expect broken_rule("bo", db => answer(edit db, "bo", each(:needs_help, :can_work))) == ""
  expect broken_rule("bo", db => {
    answer(edit db, "bo", :can_work)
    _ = db.roll.update("bo", entry => { entry.saved_times_asked = 0 })
  }) == rule

  asking_again = Answer { condition: :needs_help, at: now + 1s }
  expect broken_rule("bo", db => {
    _ = db.roll.update("bo", entry => { entry.answer = asking_again })
    set_count(edit db, "bo", 2)
    add_line(edit db, "bo")
  }) == rule
}

fn set_count(edit db: State, id: Str, count: Int) {
  _ = db.roll.update(id, entry => { entry.calls_for_help = count })
}

fn set_tries(edit db: State, tried_by: List<Text>) {
  _ = db.roll.update("cy", entry => { entry.tried_by = tried_by })
  db.share_calls(now)
}

test "a caller adds only their own try, and clears none" {
  var before = sample_state()
  set_tries(edit before, ["di"])
  rule = "a caller adds only their own try, and clears none"
  expect broken_rule("di", before: before, db => set_tries(edit db, ["di", "di"])) == rule
  expect broken_rule("ann", before: before, db => set_tries(edit db, ["di", "ann"])) == ""
  expect broken_rule("pat", before: before, db => set_tries(edit db, [])) == ""
  expect broken_rule(
    "ann",
    before: before,
    db => set_tries(edit db, each([], ["ann"], ["di", "bo"])),
  ) == rule
}

test "those on record as asked are those who were given the call" {
  rule = "those on record as asked are those who were given the call"
  user_id = each("di", "pat", "")
  expect broken_rule(user_id, db => db.asked.put(each(("di", "cy"), ("ann", "ann")), now)) == rule
  expect broken_rule(user_id, db => db.asked.remove(("ann", "cy"))) == rule
  expect broken_rule("di", db => answer(edit db, "di", :can_work)) == ""

  var with_two_callers = sample_state()
  answer(edit with_two_callers, "di", :can_work)
  expect broken_rule("di", before: with_two_callers, db => db.assignees.put("cy", call_by("di")))
    == rule
}

test "only an action or a first call starts a caller's time" {
  rule = "only an action or a first call starts a caller's time"
  at = now + 14m
  expect broken_rule("ann", at: at, db => give_calls(edit db, "ann", at + 15m)) == ""
  expect broken_rule("ann", at: at, db => give_calls(edit db, "ann", at + each(14m, 16m))) == rule
  expect broken_rule(each("bo", "pat", ""), at: at, db => give_calls(edit db, "ann", at + 15m))
    == rule
  expect broken_rule("pat", at: at, db => give_calls(edit db, "bo", at + each(1m, 16m))) == rule
}

test "a caller whose time is up gets no more" {
  (in_time, late) = (now + 15m - 1ms, now + each(15m, 40m))
  expect broken_rule("ann", at: in_time, db => give_calls(edit db, "ann", in_time + 15m)) == ""
  expect broken_rule("ann", at: late, db => take_off_ann(edit db)) == ""
  expect broken_rule("ann", at: late, db => give_calls(edit db, "ann", late + 15m))
    == "a caller whose time is up gets no more"
}

fn give_calls(edit db: State, caller_id: Str, due: Moment) {
  for id in ["cy", "di"] { give_call(edit db, id, caller_id, due: due) }
}

test "each action gives a caller their full time" {
  rule = "each action gives a caller their full time"
  at = now + 14m
  note = Private("ann", Event { at, by: "ann", what: :wrote })
  expect broken_rule("ann", at: at, db => db.timeline.put(("drill", "ann", "1"), note)) == rule
  expect broken_rule("ann", at: at, db => answer(edit db, "ann", :cannot_work)) == rule
  expect broken_rule("ann", at: at, db => db.assignees.put("cy", call_by("ann", due: at + 15m)))
    == rule
  expect broken_rule("ann", at: at, db => {
    answer(edit db, "ann", :cannot_work)
    give_calls(edit db, "ann", at + 15m)
  }) == ""
}

fn take_off_ann(edit db: State) {
  _ = db.roll.update("ann", entry => { entry.calling = :taken_off })
  db.share_calls(now)
}

test "only a planner takes off a caller who isn't overdue" {
  expect broken_rule("pat", db => take_off_ann(edit db)) == ""
  expect broken_rule("", at: now + 15m, db => take_off_ann(edit db)) == ""
  expect broken_rule(each("", "bo"), at: now + 15m - 1ms, db => take_off_ann(edit db))
    == "only a planner takes off a caller who isn't overdue"
}
