type Somebody = ann | bo | cy | planner

fn report(reporter: Somebody, condition: Condition) -> Report {
  by = Reporter { id: reporter.name, name: reporter.name, is_on_board: reporter is :planner }
  Report { condition, at: Moment.epoch(), by }
}

fn after_reports(reports: [(Somebody, Condition)], own: Condition? = none) -> Entry {
  var entry = Entry { name: "Di", branch_id: "petone" }
  if own is some(condition) {
    entry.give_answer(Answer { condition, at: Moment.epoch() }, true)
  }

  for (reporter, condition) in reports { entry.add_report(report(reporter, condition)) }
  entry
}

expect after_reports([]).status() is :missing
expect after_reports([(:ann, :can_work), (:bo, :cannot_work)]).status() is :cannot_work

test "a person's own answer outlasts any reports" (
  own: Condition,
  reports: List<(Somebody, Condition)>,
) {
  expect after_reports(reports, own).status().name == own.name
}

test "a report never makes someone a caller" (reports: List<(Somebody, Condition)>) {
  expect not after_reports(reports).is_available_caller()
}

test "no other colleague can hide Ann's call for help" (
  earlier: List<(Somebody, Condition)>,
  later: List<(Somebody, Condition)>,
) {
  var entry = after_reports(earlier)
  entry.add_report(report(:ann, :needs_help))
  for (reporter, condition) in later {
    if reporter is :bo | :cy { entry.add_report(report(reporter, condition)) }
  }

  expect entry.status() is :needs_help
}

test "a call for help is ended by its reporter or by a planner" {
  expect after_reports([(:ann, :needs_help), (each(:ann, :planner), :can_work)]).status()
    is :can_work
}

test "taking back a mistaken report brings back the one before it" {
  var entry = after_reports([(:ann, :needs_help), (:planner, :can_work)])
  entry.take_back_reports_by("planner")
  expect entry.status() is :needs_help
  entry.take_back_reports_by("ann")
  expect entry.status() is :missing
}

test "a later call for help puts a safe answer in doubt, until someone checks" {
  var entry = after_reports([(:ann, :needs_help), (:bo, :can_work)], own: :can_work)
  expect entry.status() is :can_work and entry.is_in_doubt()
  if each(true, false) {
    entry.add_report(report(:planner, :can_work))
  } else {
    entry.give_answer(Answer { condition: :can_work, at: Moment.epoch() }, false)
  }

  expect not entry.is_in_doubt()
}

test "a call for help that an earlier release saved counts as one, and the count goes on from it" {
  asking = Answer { condition: :needs_help, at: Moment.epoch() }
  var entry = Entry { name: "Di", branch_id: "petone", answer: asking }
  expect entry.times_asked() == 1
  entry.give_answer(Answer { ..asking, condition: :can_work }, false)
  expect entry.times_asked() == 1
  entry.give_answer(asking, false)
  expect entry.times_asked() == 2
}

// ## Planners who also make calls
// Each may report from the board or from their check-in page.
type Caller = ann | bo | cy
type Step = reports(Caller, Condition, is_on_board: Bool) | takes_back(Caller)

// Whether a later step takes back this caller's report, or replaces it.
fn is_undone(caller: Caller, later: [Step], by_board_only: Bool = false) -> Bool {
  later.any(step => match step {
    :reports(who, _, is_on_board) => who == caller and (is_on_board or not by_board_only)
    :takes_back(who) => who == caller
  })
}

// Whether one of these steps is a "safe" from the board, which only the board can replace.
fn settles(steps: [Step]) -> Bool {
  for i, step in steps {
    if step is :reports(who, :can_work | :cannot_work, true)
        and not is_undone(who, steps[i + 1..], by_board_only: true) {
      return true
    }
  }

  false
}

fn model_status(steps: [Step]) -> Status {
  var status = Status.missing
  for i, step in steps {
    :reports(who, condition, _) = step else continue
    later = steps[i + 1..]
    if is_undone(who, later) { continue }
    if condition is not :needs_help {
      status = condition.status()
    } else if not settles(later) {
      return :needs_help
    }
  }

  status
}

test "a call for help stands until the board settles it, and no check-in page unsettles it" (
  steps: List<Step>,
) {
  var entry = Entry { name: "Di", branch_id: "petone" }
  for i, step in steps {
    match step {
      :reports(who, condition, is_on_board) => {
        by = Reporter { id: who.name, name: who.name, is_on_board }
        entry.add_report(Report { condition, at: Moment.epoch(), by })
        expect entry.latest_report_by(who.name)?.condition == condition
      }
      :takes_back(who) => entry.take_back_reports_by(who.name)
    }

    expect entry.status() == model_status(steps[..i + 1])
  }
}
