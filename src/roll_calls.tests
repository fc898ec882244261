import server/scenarios
import ./board
import ./main { play }
import ./staff
import ./scenes/accounts { invited, joined, signed_in }
import ./scenes/drill { end_roll_call, start_drill }
import ./scenes/orders { at_once }
import ./scenes/staff_list { record_for }

with scenarios

test "a roll call needs a staff list" {
  play(() => {
    expect start_drill(signed_in("admin")) fails e
      and e.message == "Put some people on the staff list first."
  })
}

test "of two planners who start a roll call at once, one succeeds" {
  play(() => {
    _ = joined("ann")
    planners = [signed_in("admin"), invited("pat").0]
    replies = at_once(2, i => planners[i].post_call(Server.roll_calls.start(:earthquake, "")))
    expect replies.count(reply => reply.status() == 200) == 1
    expect replies.count(reply => reply.contains("has already started a roll call")) == 1
  })
}

test "someone who is added during a roll call joins it, and nobody can be removed" {
  play(() => {
    (planner, _) = (signed_in("admin"), joined("ann"))
    id = start_drill(planner)
    _ = joined("bo")
    removal = Server.staff.remove(Seen.of(record_for(planner, "ann")))
    expect planner.send(removal) fails e and e.message.contains("once the roll call has ended")

    expect planner.send(Server.board.current())?.total.missing == 2
    end_roll_call(planner, id)
    planner.send(removal)
  })
}

test "an employee can't start or end a roll call" {
  play(() => {
    ann = joined("ann")
    expect start_drill(ann) fails e and e.kind is :forbidden
    expect end_roll_call(ann, start_drill(signed_in("admin"))) fails e and e.kind is :forbidden
  })
}
