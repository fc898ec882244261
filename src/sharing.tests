import ../share/status { Condition }
import ./entry { Answer }

const start = Moment.epoch()

// A roll call of people named 0, 1 and so on. The even ones are in one branch, and the odd in
// another.
type Trial { roll: Map<Text, Entry>, assignees: Map<Text, Assignee> = Map() }

fn Trial.new(size: Size) -> Trial {
  var trial = Trial { roll: Map() }
  for i in 0..size {
    trial.roll["{i}"] = Entry { name: "{i}", branch_id: "{i % 2}" }
  }

  trial.share()
  trial
}

fn Trial.share(edit self) { @assignees = share_out(@roll, @assignees, start) }

fn Trial.answer(edit self, id: Str, condition: Condition = :can_work, can_call: Bool = true) {
  if edit @roll.get(id) is some(person) {
    person.give_answer(Answer { condition, at: start }, can_call)
  }

  @share()
}

fn Trial.no_answer(edit self, id: Str) {
  caller_id = @caller_of(id) else return
  if edit @roll.get(id) is some(person) { person.tried_by.push(caller_id) }
  @share()
}

fn Trial.open(edit self, id: Str) {
  if edit @assignees.get(id) is some(:caller(call)) { call.is_opened = true }
}

fn Trial.caller_of(self, id: Str) -> Text? {
  if @assignees.get(id) is some(:caller(call)) { call.caller_id } else { none }
}

// The planner's list is that of none.
fn Trial.list_of(self, caller_id: Text?) -> List<Text> {
  @assignees.keys().filter(id => @caller_of(id) == caller_id)
}

test "the first volunteer gets five calls, and the planner keeps the rest" {
  var trial = Trial(9)
  expect trial.list_of(none).size == 9
  trial.answer("0")
  expect trial.list_of("0").size == 5 and trial.list_of(none) == ["6", "7", "8"]
}

test "a second volunteer takes half, but no call that has been opened" {
  var trial = Trial(6)
  trial.answer("0")
  trial.open("2")
  trial.answer("1")
  expect trial.list_of("0") == ["2", "5"] and trial.list_of("1") == ["3", "4"]
}

test "of two callers who are equally busy, the one from the same branch is picked" {
  var trial = Trial(4)
  for id in ["0", "1", "2"] { trial.answer(id) }
  trial.assignees.clear()
  trial.share()
  expect trial.caller_of("3") == "1"
}

test "someone who doesn't pick up goes to three different callers, and then to the planner" {
  var trial = Trial(5), callers = Set<Text>()
  for id in ["0", "1", "2", "3"] { trial.answer(id) }
  for _ in 0..3 {
    callers.add(trial.caller_of("4") else panic("it has a caller"))
    trial.no_answer("4")
  }

  expect callers.size == 3 and trial.list_of(none) == ["4"]
}

test "a caller who comes to need help loses even the calls that they've opened" {
  var trial = Trial(3)
  trial.answer("0")
  trial.open("1")
  trial.answer("0", :needs_help)
  expect trial.list_of(none) == ["1", "2"]
}

test "a list that an earlier release saved with several deadlines keeps the soonest" {
  var trial = Trial(4)
  trial.answer("0")
  for (id, left) in [("1", 9m), ("2", 3m), ("3", 12m)] {
    trial.assignees[id] = :caller(Call { caller_id: "0", due: start + left })
  }

  trial.answer("2", can_call: false)
  soonest = Assignee.caller(Call { caller_id: "0", due: start + 3m })
  expect trial.assignees.values() == [soonest, soonest]
}

type Somebody = Int where 0 <= it < 16

type Step =
  | answer(Somebody, Condition, Bool)
  | volunteer(Somebody)
  | no_answer(Somebody)
  | open(Somebody)

test "whatever happens, the calls are shared fairly and then stay put" (steps: List<Step>) {
  var trial = Trial(16)
  for step in steps {
    match step {
      :answer(i, condition, can_call) => trial.answer("{i}", condition, can_call)
      :volunteer(i) => trial.answer("{i}")
      :no_answer(i) => trial.no_answer("{i}")
      :open(i) => trial.open("{i}")
    }
  }

  for id, assignee in trial.assignees { expect_fair(trial, id, assignee) }
  expect share_out(trial.roll, trial.assignees, start + 1m) == trial.assignees
}

fn expect_fair(trial: Trial, id: Str, assignee: Assignee) {
  tried_by = trial.roll.get(id)?.tried_by else panic("they're on the roll")
  var others = List<Int>()
  for other_id, other in trial.roll {
    if other.is_available_caller() and not tried_by.has(other_id) {
      others.push(trial.list_of(other_id).size)
    }
  }

  match assignee {
    :planner => expect tried_by.size == 3 or others.all(count => count == 5)
    :caller(call) => {
      own_count = trial.list_of(call.caller_id).size
      expect own_count <= 5 and tried_by.size < 3 and not tried_by.has(call.caller_id)
      expect call.is_opened or others.all(count => own_count <= count + 1)
    }
  }
}
