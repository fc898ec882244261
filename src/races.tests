// People acting at once. board.tests, ending.tests, quiet_callers.tests and roll_calls.tests have
// more.
import calls { Edit }
import server/scenarios { anonymous, checkpoint, move_clock, wait }
import ./account
import ./branch_call
import ./calling
import ./check_in
import ./follow_up
import ./main { play }
import ./staff { Details }
import ./widening
import ./scenes/accounts { mailed_code, signed_in }
import ./scenes/banks { bank_of_four, drill_of_five, drill_of_petone }
import ./scenes/drill { calls_of }
import ./scenes/orders { at_once }
import ./scenes/staff_list { record_for }

with scenarios

test "a call for help outlasts a colleague's and a planner's “safe” that race with it" {
  play(() => {
    drill = drill_of_five()
    drill.volunteer(drill.ann)
    drill.volunteer(drill.bo)
    drill.record(drill.bo, "cy", :cannot_work)
    (cy, seen) = (drill.id_of("cy"), drill.case_of("cy"))
    replies = at_once(3, i => match i {
      0 => drill.ann.post_call(Server.calling.record(drill.id, cy, :needs_help, ""))
      1 => drill.bo.post_call(Server.calling.record(drill.id, cy, :can_work, ""))
      else => drill.planner.post_call(Server.follow_up.record(seen, :can_work, ""))
    })

    expect replies[0].status() == 200 and replies[1].status() == 200
    expect replies[2].status() == 200 or replies[2].contains("changed_elsewhere")
    expect drill.person("cy").status is :needs_help and drill.person("cy").source == "ann"
  })
}

test "a call for help outlasts the person's own “safe” that races with it" {
  play(() => {
    drill = drill_of_five()
    answers = [drill.answering(drill.bo, :needs_help), drill.answering(drill.bo, :can_work)]
    replies = at_once(2, i => drill.bo.post_call(answers[i]))
    expect replies[0].status() == 200 and drill.person("bo").status is :needs_help
    expect replies[1].status() == 200 or replies[1].contains("you also asked for help")
  })
}

test "a call for help outlasts a record for several that races with it, which is all or nothing" {
  play(() => {
    drill = drill_of_five()
    drill.volunteer(drill.ann)
    (cy, ticks) = (drill.id_of("cy"), drill.ticks_for("bo cy fay"))
    replies = at_once(3, i => match i {
      0 => drill.ann.post_call(Server.calling.record(drill.id, cy, :needs_help, ""))
      1 => drill.bo.post_call(Server.check_in.answer(drill.id, :cannot_work))
      else => drill.planner.post_call(Server.branch_call.record(drill.id, ticks, :can_work, ""))
    })

    expect replies[0].status() == 200 and replies[1].status() == 200
    expect drill.person("cy").status is :needs_help and drill.person("bo").status is :cannot_work
    if replies[2].status() == 200 {
      expect drill.person("fay").status is :can_work and calls_of(drill.ann) == ["gus"]
    } else {
      expect replies[2].contains("cy may need help") and calls_of(drill.ann) == ["fay", "gus"]
    }
  })
}

test "a caller who acts just as their time runs out is either kept on in full, or taken off" {
  play(() => {
    drill = drill_of_five()
    drill.volunteer(drill.ann)
    move_clock(15m - 5s)
    wait(5s - each(5ms, 8ms, 10ms, 12ms, 15ms, 20ms, 30ms))
    simulate(only: [], () => drill.ann.send(Server.check_in.send_note(drill.id, "Still here")))
    wait(5s)

    lines = drill.timeline_of("ann")
    if drill.person("ann").is_caller {
      expect lines[1..] == ["Sent a note (Still here)"]
      move_clock(14m + 45s)
      wait(3s)
      expect calls_of(drill.ann) == ["bo", "cy", "fay", "gus"]
    } else {
      expect lines[1..] == ["Went quiet, so their calls were passed on", "Sent a note (Still here)"]
      expect calls_of(drill.ann).is_empty()
    }
  })
}

test "someone who joins as their address is changed either keeps it, or doesn't join" {
  play(() => {
    drill = bank_of_four().start()
    (cy, since) = (record_for(drill.planner, "cy"), checkpoint())
    anonymous().send(Server.account.join("cy@example.com", "a-password", none))
    joining = Server.account.join("cy@example.com", "a-password", mailed_code("cy", since))
    cleared = Edit.of(cy.details, Details { ..cy.details, email: none })
    replies = at_once(2, i => match i {
      0 => anonymous().post_call(joining)
      else => drill.planner.post_call(Server.staff.update(cy.id, cleared))
    })

    if replies[0].status() == 200 {
      expect replies[1].contains("This address has an account")
      drill.answer(signed_in("cy"), :needs_help)
    } else {
      expect replies[0].contains("isn't on the staff list") and replies[1].status() == 200
    }
  })
}

test "a call for help outlasts the planners who bring in that person and their branch at once" {
  play(() => {
    drill = drill_of_petone()
    jay = drill.id_of("jay")
    replies = at_once(4, i => match i {
      0 => drill.jay.post_call(Server.check_in.answer(drill.id, :needs_help))
      1 => drill.planner.post_call(Server.widening.bring_in(drill.id, jay))
      2 => drill.planner.post_call(Server.widening.add_branches(drill.id, [drill.nelson]))
      else => drill.planner.post_call(Server.widening.add_branches(drill.id, [
        drill.karori,
        drill.nelson,
      ]))
    })

    expect replies.all(reply => reply.status() == 200)
    expect drill.person("jay").status is :needs_help and drill.missing() == "ann bo cy fay gus ida"
    expect drill.board().branches.size == 3

    // Jay gets the alarm only if he was brought in before he answered.
    expect drill.mailed() is "ann bo cy fay gus ida" | "ann bo cy fay gus ida jay"
  })
}
