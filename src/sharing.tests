import ../share/status { Condition }
import ./entry { Answer }

const start = Moment.epoch()

// A roll call of people named 0, 1 and so on. The even ones are in one branch, and the odd in
// another.
type Trial { roll: Map<Text, Entry>, assignees: Map<Text, Assignee> = Map() }

fn Trial.new(size: Size) -> Trial {
  var trial = Trial { roll: Map() }
  for i in 0..size {
    trial.roll["{i}"] = Entry { name: "{i}", branch_id: "{i % 2}" }
  }

  trial.share()
  trial
}

// Their ids, their names' bytes and the board would each put these in a different order.
fn branch_names() -> Map<Text, Text> {
  Map.of(
    [("0", "Porirua 10"), ("1", "aro"), ("2", "Porirua 9")],
    ((id, name)) => (Text(id), Text(name)),
  )
}

fn Trial.share(edit self) {
  @assignees = share_out(@roll, branch_names(), @assignees, start)
}

fn Trial.answer(edit self, id: Str, condition: Condition = :can_work, can_call: Bool = true) {
  if edit @roll.get(id) is some(person) {
    person.give_answer(Answer { condition, at: start }, can_call)
  }

  @share()
}

fn Trial.no_answer(edit self, id: Str) {
  caller_id = @caller_of(id) else return
  if edit @roll.get(id) is some(person) { person.tried_by.push(caller_id) }
  @share()
}

fn Trial.open(edit self, id: Str) {
  if edit @assignees.get(id) is some(:caller(call)) { call.is_opened = true }
}

fn Trial.caller_of(self, id: Str) -> Text? {
  if @assignees.get(id) is some(:caller(call)) { call.caller_id } else { none }
}

// The planner's list is that of none.
fn Trial.list_of(self, caller_id: Text?) -> List<Text> {
  @assignees.keys().filter(id => @caller_of(id) == caller_id)
}

test "the first volunteer gets five calls, and the planner keeps the rest" {
  var trial = Trial(9)
  expect trial.list_of(none).size == 9
  trial.answer("0")
  expect trial.list_of("0").size == 5 and trial.list_of(none) == ["6", "7", "8"]
}

test "a second volunteer takes half, but no call that has been opened" {
  var trial = Trial(6)
  trial.answer("0")
  trial.open("2")
  trial.answer("1")
  expect trial.list_of("0") == ["2", "5"] and trial.list_of("1") == ["3", "4"]
}

test "of two callers who are equally busy, the one from the same branch is picked" {
  var trial = Trial(4)
  for id in ["0", "1", "2"] { trial.answer(id) }
  trial.assignees.clear()
  trial.share()
  expect trial.caller_of("3") == "1"
}

test "someone who doesn't pick up goes to three different callers, and then to the planner" {
  var trial = Trial(5), callers = Set<Text>()
  for id in ["0", "1", "2", "3"] { trial.answer(id) }
  for _ in 0..3 {
    callers.add(trial.caller_of("4") else panic("it has a caller"))
    trial.no_answer("4")
  }

  expect callers.size == 3 and trial.list_of(none) == ["4"]
}

test "a caller who comes to need help loses even the calls that they've opened" {
  var trial = Trial(3)
  trial.answer("0")
  trial.open("1")
  trial.answer("0", :needs_help)
  expect trial.list_of(none) == ["1", "2"]
}

test "a list that an earlier release saved with several deadlines keeps the soonest" {
  var trial = Trial(4)
  trial.answer("0")
  for (id, left) in [("1", 9m), ("2", 3m), ("3", 12m)] {
    trial.assignees[id] = :caller(Call { caller_id: "0", due: start + left })
  }

  trial.answer("2", can_call: false)
  soonest = Assignee.caller(Call { caller_id: "0", due: start + 3m })
  expect trial.assignees.values() == [soonest, soonest]
}

type Somebody = Int where 0 <= it < 16

type Step =
  | answer(Somebody, Condition, Bool)
  | volunteer(Somebody)
  | no_answer(Somebody)
  | open(Somebody)

test "whatever happens, the calls are shared fairly and then stay put" (steps: List<Step>) {
  var trial = Trial(16)
  for step in steps {
    match step {
      :answer(i, condition, can_call) => trial.answer("{i}", condition, can_call)
      :volunteer(i) => trial.answer("{i}")
      :no_answer(i) => trial.no_answer("{i}")
      :open(i) => trial.open("{i}")
    }
  }

  for id, assignee in trial.assignees { expect_fair(trial, id, assignee) }
  expect share_out(trial.roll, branch_names(), trial.assignees, start + 1m) == trial.assignees
}

fn expect_fair(trial: Trial, id: Str, assignee: Assignee) {
  tried_by = trial.roll.get(id)?.tried_by else panic("they're on the roll")
  var others = List<Int>()
  for other_id, other in trial.roll {
    if other.is_available_caller() and not tried_by.has(other_id) {
      others.push(trial.list_of(other_id).size)
    }
  }

  match assignee {
    :planner => expect tried_by.size == 3 or others.all(count => count == 5)
    :caller(call) => {
      own_count = trial.list_of(call.caller_id).size
      expect own_count <= 5 and tried_by.size < 3 and not tried_by.has(call.caller_id)
      expect call.is_opened or others.all(count => own_count <= count + 1)
    }
  }
}

// ## Who is phoned first

// Each of these is a branch's id and its number of people, who are named as in "2-0" and "2-1".
fn Trial.of(sizes: [(Str, Int)]) -> Trial {
  var trial = Trial { roll: Map() }
  for (branch_id, size) in sizes {
    for i in 0..size { trial.bring_in("{branch_id}-{i}", branch_id) }
  }

  trial.share()
  trial
}

fn Trial.bring_in(edit self, id: Str, branch_id: Str) { @roll[id] = Entry { name: id, branch_id } }

test "it's the share that counts and not the number, and a tie goes by the board's order" {
  var trial = Trial.of([("0", 2), ("2", 2), ("1", 20)])
  trial.answer("1-0")
  expect trial.list_of("1-0") == ["0-0", "2-0", "1-1", "1-2", "1-3"]

  trial = Trial.of([("0", 8), ("2", 8), ("1", 1)])
  trial.answer("1-0")
  expect trial.list_of("1-0") == ["0-0", "0-1", "2-0", "2-1", "2-2"]
}

test "someone whom nobody can take still counts as waiting, and doesn't hold up their branch" {
  var trial = Trial.of([("0", 6), ("2", 6), ("1", 1)])
  for i in 0..4 {
    if edit trial.roll.get("0-{i}") is some(person) { person.tried_by = ["a", "b", "c"] }
  }

  trial.answer("1-0")
  expect trial.list_of("1-0") == ["0-4", "0-5", "2-0", "2-1", "2-2"]
}

test "no call is taken back for a branch that's more silent, which gets the next" {
  var trial = Trial.of([("1", 8)])
  trial.answer("1-0")
  trial.bring_in("0-0", "0")
  trial.share()
  expect trial.list_of("1-0") == ["1-1", "1-2", "1-3", "1-4", "1-5"]
  trial.answer("1-1", can_call: false)
  expect trial.caller_of("0-0") == "1-0"
}

test "room that's made by evening out goes to the most silent branch too" {
  var trial = Trial.of([("1", 7)])
  trial.answer("1-6", can_call: false)
  trial.answer("1-0")
  for id in ["1-2", "1-3", "1-4", "1-5"] { trial.open(id) }
  for (id, branch_id) in [("1-7", "1"), ("0-0", "0")] {
    trial.roll[id] = Entry { name: id, branch_id, tried_by: ["1-6"] }
  }

  trial.answer("1-6")
  expect trial.list_of("1-6") == ["1-1"] and trial.list_of(none) == ["1-7"]
}

type Few = Int where 0 <= it < 4
type Anybody = Int where 0 <= it < 30
type BranchNumber = Int where 0 <= it < 3

type Change =
  | volunteers(Few)
  | stops(Few)
  | answers(Anybody)
  | is_tried(Anybody)
  | is_opened(Anybody)
  | moves(Anybody, BranchNumber)
  | are_brought_in(count: Few, branch: BranchNumber)

test "calls are given out as a slow model would, and bringing people in moves none" (
  changes: List<Change>,
) {
  var trial = Trial { roll: Map() }
  for i in 0..30 { trial.bring_in("{i}", "{i * i % 7 % 3}") }
  for change in [Change.volunteers(0)] + changes {
    before = copy trial
    trial.make(change)
    trial.share()
    var model = Model { roll: trial.roll, before: before.assignees }
    model.share()
    for id, _ in trial.roll { expect trial.caller_of(id) == model.callers.get(id) }
    if change is :are_brought_in(_, _) {
      for id, assignee in before.assignees { expect trial.assignees.get(id) == assignee }
    }
  }
}

fn Trial.make(edit self, change: Change) {
  safe = Answer { condition: :can_work, at: start }
  match change {
    :volunteers(i) => @roll["{i}"].give_answer(safe, true)
    :stops(i) => @roll["{i}"].give_answer(safe, false)
    :answers(i) => @roll["{i}"].give_answer(safe, false)
    :is_tried(i) => if @caller_of("{i}") is some(caller_id) { @roll["{i}"].add_try(caller_id) }
    :is_opened(i) => @open("{i}")
    :moves(i, branch) => @roll["{i}"].branch_id = "{branch}"
    :are_brought_in(count, branch) => for _ in 0..count { @bring_in("{@roll.size}", "{branch}") }
  }
}

// This is written from NOTES.md, and counts everything afresh for each call. `callers` is by the id
// of the person to phone.
type Model {
  roll: Map<Text, Entry>,
  before: Map<Text, Assignee>,
  callers: Map<Text, Text> = Map(),
  opened: Set<Text> = Set(),
}

fn Model.share(edit self) {
  for id, assignee in copy @before {
    :caller(call) = assignee else continue
    if @roll[id].is_missing() and @takers(id).has(call.caller_id) {
      @callers[id] = call.caller_id
      if call.is_opened { @opened.add(id) }
    }
  }

  loop {
    while @next_to_phone() is some(id) { @callers[id] = @takers(id)[0] }
    handed_out = copy @callers
    for id in @roll.keys().filter(id => handed_out.has(id) and not @opened.has(id)) {
      taker = copy (@takers(id).first() else continue)
      if @load(taker) + 2 <= @load(@callers[id]) { @callers[id] = taker }
    }

    if @callers == handed_out { return }
  }
}

fn Model.load(self, caller_id: Str) -> Int { @callers.count((_, it) => it == caller_id) }

// Those who could be given this call, with the one who would get it first.
fn Model.takers(self, id: Str) -> List<Text> {
  person = @roll[id]
  @roll.keys()
    .filter(it => @roll[it].is_available_caller() and @load(it) < 5)
    .filter(it => person.tried_by.size < 3 and not person.tried_by.has(it))
    .sorted_by(it => (@load(it), @roll[it].branch_id != person.branch_id))
}

fn Model.next_to_phone(self) -> Text? {
  var next: Text? = none, largest_share = 0.0
  for branch_id in ["1", "2", "0"] {  // aro, Porirua 9 and Porirua 10
    people = @roll.keys().filter(id => @roll[id].branch_id == branch_id)
    waiting = people.filter(id => @roll[id].is_missing() and not @callers.has(id))
    first = waiting.first_where(id => not @takers(id).is_empty()) else continue
    share = F64(waiting.size) / F64(people.size)
    if share > largest_share {
      next = first
      largest_share = share
    }
  }

  next
}
