// The question that a planner is asked before a roll call ends, and how many it says are missing.
import test_tabs { BrowserTab, css }
import server/scenarios { wait }
import ./board
import ./follow_up
import ./main { play }
import ./state { Name }
import ./widening
import ./scenes/accounts { invited, signed_in }
import ./scenes/banks { drill_of_eight, drill_of_petone }
import ./scenes/drill { Drill }
import ./scenes/staff_list { add_person, move_person, record_for }

with scenarios, test_tabs

const more_missing = "More people are missing than you were told, so the roll call is still open."

// Presses "End roll call", and returns how many the question says are missing.
fn ask_to_end(tab: BrowserTab) -> Int {
  wait(2s)
  tab.click("End roll call")
  question = tab.texts(css("dialog p")).join("")
  if not question.contains("still missing") { return 0 }
  question.cut(' ').0.to_int() else panic("it begins with a number")
}

fn is_open(drill: Drill) -> Bool { drill.planner.send(Server.board.current()) is not none }

test "people who are brought in while the planner decides stop the end, until they've been told" {
  play(() => {
    (drill, pat) = (drill_of_eight(), invited("pat").0)
    for name in ["ann", "bo", "cy", "di", "ed", "fay", "gus", "hal"] {
      drill.answer(signed_in(name), :can_work)
    }

    tab = drill.planner.open_tab("/board")
    expect ask_to_end(tab) == 0
    ida = record_for(pat, "ida")
    bringing_in = each(
      Server.widening.add_branches(drill.id, [ida.details.branch_id]),
      Server.widening.bring_in(drill.id, ida.id),
    )

    if each(true, false) {
      pat.send(bringing_in)
      wait(2s)
      tab.click("End it")
    } else {
      tab.set_network(:late_request(5s))
      tab.click("End it")
      pat.send(bringing_in)
    }

    wait(10s)
    expect is_open(drill) and tab.has_text(css("body"), more_missing)
    expect ask_to_end(tab) == 1 and tab.has_text(css("dialog"), "1 person is still missing.")
    tab.click("End it")
    expect not is_open(drill)
  })
}

test "a report that's taken back stops the end too, and good news doesn't" {
  play(() => {
    (drill, pat) = (drill_of_eight(), invited("pat").0)
    drill.record_as_planner("ann", :can_work)
    tab = drill.planner.open_tab("/board")
    expect ask_to_end(tab) == 7
    pat.send(Server.follow_up.take_back(drill.case_of("ann")))
    wait(2s)
    tab.click("End it")
    expect is_open(drill) and tab.has_text(css("body"), more_missing)

    expect ask_to_end(tab) == 8
    drill.answer(drill.bo, :can_work)
    wait(2s)
    tab.click("End it")
    expect not is_open(drill)
  })
}

// ## Any change to who is missing
type Colleague = ann | bo | ida

type Change =
  | answers(Colleague)
  | is_reported(Colleague)
  | is_taken_back(Colleague)
  | is_brought_in(Colleague)
  | is_moved_in(Colleague)
  | branch_is_added
  | person_is_added

type Changes = List<Change> where it.size <= 4

test "whatever changes, it ends just if no more are missing than the question said" (
  before: Changes,
  after: Changes,
) {
  set_time_limit(10m)
  play(() => {
    drill = drill_of_petone()
    drill.record_as_planner("ann", :can_work)
    for i, change in before { make(drill, change, "early{i}") }
    tab = drill.planner.open_tab("/board")
    told = ask_to_end(tab)
    expect told == drill.missing().words().list().size
    for i, change in after { make(drill, change, "late{i}") }
    missing = drill.missing().words().list().size
    wait(2s)
    tab.click("End it")
    expect is_open(drill) == (missing > told)
    expect tab.has_text(css("body"), more_missing) == (missing > told)
  })
}

// Someone may not be in the roll call, or have no report, so a planner's news can be refused.
fn make(drill: Drill, change: Change, new_name: Name) {
  planner = drill.planner
  match change {
    :answers(who) => drill.answer(signed_in(who.name), :can_work)
    :is_reported(who) => {
      _ = planner.post_call(Server.follow_up.record(drill.case_of(who.name), :can_work, ""))
    }
    :is_taken_back(who) => {
      _ = planner.post_call(Server.follow_up.take_back(drill.case_of(who.name)))
    }
    :is_brought_in(who) => planner.send(Server.widening.bring_in(drill.id, drill.id_of(who.name)))
    :is_moved_in(who) => move_person(drill.planner, who.name, drill.petone)
    :branch_is_added => planner.send(Server.widening.add_branches(drill.id, [drill.karori]))
    :person_is_added => add_person(drill.planner, new_name, drill.petone)
  }
}
