import test_tabs { css }
import server/scenarios { TestClient, wait }
import ./account { joined, signed_in }
import ./drill { Drill }
import ./follow_up { case_of, record_as_planner }
import ./main { play }
import ./orders { at_once }
import ./people { invited }
import ./staff { record_for }
import ./board
import ./check_in

with scenarios

pub fn start_drill(planner: TestClient) -> Text {
  planner.send(Server.roll_calls.start(:drill, ""))
}

pub fn end_roll_call(planner: TestClient, roll_call_id: Str) {
  planner.send(Server.roll_calls.end(Seen.of(LooseEnds { roll_call_id, urgent_ids: [] })))
}

test "a roll call needs a staff list" {
  play(() => {
    expect start_drill(signed_in("admin")) fails e
      and e.message == "Put some people on the staff list first."
  })
}

test "of two planners who start a roll call at once, one succeeds" {
  play(() => {
    _ = joined("ann")
    planners = [signed_in("admin"), invited("pat").0]
    replies = at_once(2, i => planners[i].post_call(Server.roll_calls.start(:earthquake, "")))
    expect replies.count(reply => reply.status() == 200) == 1
    expect replies.count(reply => reply.contains("has already started a roll call")) == 1
  })
}

test "someone who is added during a roll call joins it, and nobody can be removed" {
  play(() => {
    (planner, _) = (signed_in("admin"), joined("ann"))
    id = start_drill(planner)
    _ = joined("bo")
    removal = Server.staff.remove(Seen.of(record_for(planner, "ann")))
    expect planner.send(removal) fails e and e.message.contains("once the roll call has ended")

    expect planner.send(Server.board.current())?.total.missing == 2
    end_roll_call(planner, id)
    planner.send(removal)
  })
}

test "a screen that still shows the drill can't end the next roll call" {
  play(() => {
    (planner, _) = (signed_in("admin"), joined("ann"))
    drill = start_drill(planner)
    end_roll_call(planner, drill)
    _ = planner.send(Server.roll_calls.start(:earthquake, ""))
    expect end_roll_call(planner, drill) fails e and e.message.contains("has ended")
  })
}

test "a screen that doesn't show a call for help can't end the roll call" {
  play(() => {
    (planner, ann) = (signed_in("admin"), joined("ann"))
    drill = start_drill(planner)
    ann.send(Server.check_in.answer(drill, :needs_help))
    expect end_roll_call(planner, drill) fails e and e.code == "changed_elsewhere"
  })
}

fn end_as_seen(drill: Drill, seen: LooseEnds) {
  drill.planner.send(Server.roll_calls.end(Seen.of(seen)))
}

test "a fresh call for help stops the end, though that person was on the list, and good news doesn't" {
  play(() => {
    drill = Drill.at_petone().start()
    drill.answer(drill.bo, :needs_help)
    drill.planner.send(Server.follow_up.send_help(case_of(drill, "bo")))
    first_look = drill.board().loose_ends
    drill.answer(drill.bo, :needs_help)
    expect end_as_seen(drill, first_look) fails e and e.code == "changed_elsewhere"

    second_look = drill.board().loose_ends
    drill.answer(drill.ann, :can_work)
    end_as_seen(drill, second_look)
    expect drill.planner.send(Server.board.current()) is none
  })
}

test "a call for help stops the end, even if it's over by then" {
  play(() => {
    drill = Drill.at_petone().start()
    look = drill.board().loose_ends
    drill.answer(drill.bo, :needs_help)
    drill.answer(drill.bo, :can_work)
    expect end_as_seen(drill, look) fails e and e.code == "changed_elsewhere"
  })
}

test "the page doesn't end it over someone in doubt who asks for help while the planner decides"
    with test_tabs {
  play(() => {
    drill = Drill.at_petone().start()
    drill.answer(drill.bo, :can_work)
    record_as_planner(drill, "bo", :needs_help)
    drill.planner.send(Server.follow_up.send_help(case_of(drill, "bo")))
    tab = drill.planner.open_tab("/board")
    tab.click("End roll call")
    drill.answer(drill.bo, :needs_help)
    wait(2s)
    tab.click("End it")
    expect tab.has_text(css("body"), "this has changed since you opened it")
    expect tab.texts(css(".urgent .badge")) == ["Waiting"]

    tab.click("End roll call")
    drill.answer(drill.ann, :can_work)
    wait(2s)
    tab.click("End it")
    expect tab.is_visible("No roll call is open")
  })
}

test "an employee can't start or end a roll call" {
  play(() => {
    ann = joined("ann")
    expect start_drill(ann) fails e and e.kind is :forbidden
    expect end_roll_call(ann, start_drill(signed_in("admin"))) fails e and e.kind is :forbidden
  })
}
