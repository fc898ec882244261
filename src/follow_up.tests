import server/scenarios
import ./drill { Drill, calls_of }
import ./main { play }

with scenarios

pub fn case_of(drill: Drill, name: Str) -> Seen<Case> {
  Seen.of(drill.planner.send(Server.follow_up.file(drill.id, drill.id_of(name))).case)
}

fn record_as_planner(drill: Drill, name: Str, outcome: Outcome) {
  drill.planner.send(Server.follow_up.record(case_of(drill, name), outcome, ""))
}

test "even a planner's report doesn't override someone's own answer" {
  play(() => {
    drill = Drill()
    drill.answer(drill.bo, :needs_help)
    record_as_planner(drill, "bo", :can_work)
    expect drill.person("bo").status is :needs_help and drill.board().total.can_work == 0
  })
}

test "a planner can settle a colleague's call for help, but only once they've seen it" {
  play(() => {
    drill = Drill()
    drill.volunteer(drill.ann)
    out_of_date = case_of(drill, "di")
    drill.record(drill.ann, "di", :needs_help)
    expect drill.planner.send(Server.follow_up.record(out_of_date, :can_work, "")) fails e
      and e.code == "changed_elsewhere"

    record_as_planner(drill, "di", :no_answer)
    expect drill.person("di").status is :needs_help
    record_as_planner(drill, "di", :cannot_work)
    expect drill.person("di").status is :cannot_work
  })
}

test "a planner puts someone back on a caller's list, and takes a caller off calls" {
  play(() => {
    drill = Drill()
    drill.volunteer(drill.ann)
    drill.record(drill.ann, "di", :no_answer)
    drill.record(drill.ann, "ed", :can_work)
    drill.planner.send(Server.follow_up.send_round(case_of(drill, "di")))
    drill.planner.send(Server.follow_up.take_back(case_of(drill, "ed")))
    expect calls_of(drill.ann) == ["bo", "cy", "di", "ed"]

    drill.planner.send(Server.follow_up.take_off_calls(case_of(drill, "ann")))
    expect calls_of(drill.ann).is_empty() and drill.person("ann").status is :can_work
  })
}

test "a new call for help is seen afresh, though help was already sent" {
  play(() => {
    drill = Drill()
    drill.volunteer(drill.ann)
    drill.answer(drill.bo, :needs_help)
    drill.planner.send(Server.follow_up.send_help(case_of(drill, "bo")))
    expect drill.person("bo").is_help_coming
    if each(true, false) {
      drill.answer(drill.bo, :needs_help)
    } else {
      drill.record(drill.ann, "bo", :needs_help)
    }

    expect not drill.person("bo").is_help_coming
  })
}

test "the server refuses what the page doesn't offer, and refuses an employee all of it" {
  play(() => {
    drill = Drill()
    case = case_of(drill, "di")
    for call in [
      Server.follow_up.take_back(case),
      Server.follow_up.send_help(case),
      Server.follow_up.send_round(case),
      Server.follow_up.take_off_calls(case),
    ] {
      expect drill.planner.send(call) fails e and e.kind is :invalid
      expect drill.ann.send(call) fails e and e.kind is :forbidden
    }
  })
}
