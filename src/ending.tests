// The question that a planner is asked before a roll call ends, and how many it says are missing.
import test_tabs { BrowserTab, css }
import server/scenarios { wait }
import ./account { signed_in }
import ./branch_call { Bank }
import ./drill { Drill }
import ./follow_up { case_of, record_as_planner }
import ./main { play }
import ./people { invited }
import ./staff { record_for }
import ./board
import ./widening

with scenarios, test_tabs

const more_missing = "More people are missing than you were told, so the roll call is still open."

// Presses "End roll call", and returns how many the question says are missing.
fn ask_to_end(tab: BrowserTab) -> Int {
  wait(2s)
  tab.click("End roll call")
  question = tab.texts(css("dialog p")).join("")
  if not question.contains("still missing") { return 0 }
  question.cut(' ').0.to_int() else panic("it begins with a number")
}

fn is_open(drill: Drill) -> Bool { drill.planner.send(Server.board.current()) is not none }

test "people who are brought in while the planner decides stop the end, until they've been told" {
  play(() => {
    (drill, pat) = (Bank().drill, invited("pat").0)
    for name in ["ann", "bo", "cy", "di", "ed", "fay", "gus", "hal"] {
      drill.answer(signed_in(name), :can_work)
    }

    tab = drill.planner.open_tab("/board")
    expect ask_to_end(tab) == 0
    ida = record_for(pat, "ida")
    bringing_in = each(
      Server.widening.add_branches(drill.id, [ida.details.branch_id]),
      Server.widening.bring_in(drill.id, ida.id),
    )

    if each(true, false) {
      pat.send(bringing_in)
      wait(2s)
      tab.click("End it")
    } else {
      tab.set_network(:late_request(5s))
      tab.click("End it")
      pat.send(bringing_in)
    }

    wait(10s)
    expect is_open(drill) and tab.has_text(css("body"), more_missing)
    expect ask_to_end(tab) == 1 and tab.has_text(css("dialog"), "1 person is still missing.")
    tab.click("End it")
    expect not is_open(drill)
  })
}

test "a report that's taken back stops the end too, and good news doesn't" {
  play(() => {
    (drill, pat) = (Bank().drill, invited("pat").0)
    record_as_planner(drill, "ann", :can_work)
    tab = drill.planner.open_tab("/board")
    expect ask_to_end(tab) == 7
    pat.send(Server.follow_up.take_back(case_of(drill, "ann")))
    wait(2s)
    tab.click("End it")
    expect is_open(drill) and tab.has_text(css("body"), more_missing)

    expect ask_to_end(tab) == 8
    drill.answer(drill.bo, :can_work)
    wait(2s)
    tab.click("End it")
    expect not is_open(drill)
  })
}
