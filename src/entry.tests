type Somebody = ann | bo | cy | planner

fn report(reporter: Somebody, condition: Condition) -> Report {
  by = Reporter { id: reporter.name, name: reporter.name, is_planner: reporter is :planner }
  Report { condition, at: Moment.epoch(), by }
}

fn after_reports(reports: [(Somebody, Condition)], own: Condition? = none) -> Entry {
  var entry = Entry { name: "Di", branch_id: "petone" }
  if own is some(condition) {
    entry.give_answer(Answer { condition, at: Moment.epoch() }, true)
  }

  for (reporter, condition) in reports { entry.add_report(report(reporter, condition)) }
  entry
}

expect after_reports([]).status() is :missing
expect after_reports([(:ann, :can_work), (:bo, :cannot_work)]).status() is :cannot_work

test "a person's own answer outlasts any reports" (
  own: Condition,
  reports: List<(Somebody, Condition)>,
) {
  expect after_reports(reports, own).status().name == own.name
}

test "a report never makes someone a caller" (reports: List<(Somebody, Condition)>) {
  expect not after_reports(reports).is_available_caller()
}

test "no other colleague can hide Ann's call for help" (
  earlier: List<(Somebody, Condition)>,
  later: List<(Somebody, Condition)>,
) {
  var entry = after_reports(earlier)
  entry.add_report(report(:ann, :needs_help))
  for (reporter, condition) in later {
    if reporter is :bo | :cy { entry.add_report(report(reporter, condition)) }
  }

  expect entry.status() is :needs_help
}

test "a call for help is ended by its reporter or by a planner" {
  expect after_reports([(:ann, :needs_help), (each(:ann, :planner), :can_work)]).status()
    is :can_work
}

test "taking back a mistaken report brings back the one before it" {
  var entry = after_reports([(:ann, :needs_help), (:planner, :can_work)])
  entry.take_back_report("planner")
  expect entry.status() is :needs_help
  entry.take_back_report("ann")
  expect entry.status() is :missing
}

test "a later call for help puts a safe answer in doubt, until someone checks" {
  var entry = after_reports([(:ann, :needs_help), (:bo, :can_work)], own: :can_work)
  expect entry.status() is :can_work and entry.is_in_doubt()
  if each(true, false) {
    entry.add_report(report(:planner, :can_work))
  } else {
    entry.give_answer(Answer { condition: :can_work, at: Moment.epoch() }, false)
  }

  expect not entry.is_in_doubt()
}

test "a call for help that an earlier release saved counts as one, and the count goes on from it" {
  asking = Answer { condition: :needs_help, at: Moment.epoch() }
  var entry = Entry { name: "Di", branch_id: "petone", answer: asking }
  expect entry.times_asked() == 1
  entry.give_answer(Answer { ..asking, condition: :can_work }, false)
  expect entry.times_asked() == 1
  entry.give_answer(asking, false)
  expect entry.times_asked() == 2
}
