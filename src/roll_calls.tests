import server/scenarios { TestClient }
import ./account { joined, signed_in }
import ./main { play }
import ./orders { at_once }
import ./people { invited }
import ./staff { record_for }
import ./board
import ./check_in

with scenarios

pub fn start_drill(planner: TestClient) -> Text {
  planner.send(Server.roll_calls.start(:drill, ""))
}

pub fn end_roll_call(planner: TestClient, roll_call_id: Str) {
  planner.send(Server.roll_calls.end(Seen.of(LooseEnds { roll_call_id, urgent_ids: [] })))
}

test "a roll call needs a staff list" {
  play(() => {
    expect start_drill(signed_in("admin")) fails e
      and e.message == "Put some people on the staff list first."
  })
}

test "of two planners who start a roll call at once, one succeeds" {
  play(() => {
    _ = joined("ann")
    planners = [signed_in("admin"), invited("pat").0]
    replies = at_once(2, i => planners[i].post_call(Server.roll_calls.start(:earthquake, "")))
    expect replies.count(reply => reply.status() == 200) == 1
    expect replies.count(reply => reply.contains("has already started a roll call")) == 1
  })
}

test "someone who is added during a roll call joins it, and nobody can be removed" {
  play(() => {
    (planner, _) = (signed_in("admin"), joined("ann"))
    id = start_drill(planner)
    _ = joined("bo")
    removal = Server.staff.remove(Seen.of(record_for(planner, "ann")))
    expect planner.send(removal) fails e and e.message.contains("once the roll call has ended")

    expect planner.send(Server.board.current())?.total.missing == 2
    end_roll_call(planner, id)
    planner.send(removal)
  })
}

test "a screen that still shows the drill can't end the next roll call" {
  play(() => {
    (planner, _) = (signed_in("admin"), joined("ann"))
    drill = start_drill(planner)
    end_roll_call(planner, drill)
    _ = planner.send(Server.roll_calls.start(:earthquake, ""))
    expect end_roll_call(planner, drill) fails e and e.message.contains("has ended")
  })
}

test "a screen that doesn't show a call for help can't end the roll call" {
  play(() => {
    (planner, ann) = (signed_in("admin"), joined("ann"))
    drill = start_drill(planner)
    ann.send(Server.check_in.answer(drill, :needs_help))
    expect end_roll_call(planner, drill) fails e and e.code == "changed_elsewhere"
  })
}

test "an employee can't start or end a roll call" {
  play(() => {
    ann = joined("ann")
    expect start_drill(ann) fails e and e.kind is :forbidden
    expect end_roll_call(ann, start_drill(signed_in("admin"))) fails e and e.kind is :forbidden
  })
}
