import tasks
import server/scenarios { TestClient }
import ./account { joined, signed_in }
import ./main { play }
import ./people { invited }
import ./staff { record_for }

with scenarios

pub fn start_drill(planner: TestClient) -> Text {
  planner.send(Server.roll_calls.start(:drill, ""))
}

pub fn end_with(planner: TestClient, roll_call_id: Str, missing: Int) {
  planner.send(Server.roll_calls.end(Seen.of(LooseEnds { roll_call_id, missing, urgent: 0 })))
}

test "a roll call needs a staff list" {
  play(() => {
    expect start_drill(signed_in("admin")) fails e
      and e.message == "Put some people on the staff list first."
  })
}

test "of two planners who start a roll call at once, one succeeds" {
  play(() => {
    _ = joined("ann")
    planners = [signed_in("admin"), invited("pat").0]
    simulate(only: [], () => {
      replies =
        tasks.map_index(2, i => planners[i].post_call(Server.roll_calls.start(:earthquake, "")))
      expect replies.count(reply => reply.status() == 200) == 1
      expect replies.count(reply => reply.contains("has already started a roll call")) == 1
    })
  })
}

test "someone who is added during a roll call joins it, and nobody can be removed" {
  play(() => {
    (planner, _) = (signed_in("admin"), joined("ann"))
    id = start_drill(planner)
    _ = joined("bo")
    removal = Server.staff.remove(Seen.of(record_for(planner, "ann")))
    expect planner.send(removal) fails e and e.message.contains("once the roll call has ended")

    expect end_with(planner, id, missing: 1) fails e and e.message.contains("There's news")
    end_with(planner, id, missing: 2)
    planner.send(removal)
  })
}

test "a screen that still shows the drill can't end the next roll call" {
  play(() => {
    (planner, _) = (signed_in("admin"), joined("ann"))
    drill = start_drill(planner)
    end_with(planner, drill, missing: 1)
    _ = planner.send(Server.roll_calls.start(:earthquake, ""))
    expect end_with(planner, drill, missing: 1) fails e and e.message.contains("has ended")
  })
}
