import tasks
import server/scenarios
import ./calling
import ./check_in
import ./drill { Drill, calls_of }
import ./main { play }

with scenarios

test "a branch opens on people who are safe and can come in, and on nobody else" {
  play(() => {
    drill = Drill()
    drill.volunteer(drill.ann)
    expect petone(drill) is :waiting
    drill.record(drill.ann, "bo", :can_work)
    expect petone(drill) is :can_open
    drill.answer(drill.bo, :needs_help)
    expect petone(drill) is :waiting
    drill.answer(drill.cy, :cannot_work)
    expect petone(drill) is :cannot_open
    drill.record(drill.ann, "di", :can_work)
    expect drill.board().branches.map(it => it.readiness) == [:can_open, :cannot_open]
  })
}

fn petone(drill: Drill) -> Readiness { drill.board().branches[1].readiness }

test "in whatever order they arrive, own answers stand and each missing person has one caller" {
  play(() => {
    drill = Drill()
    drill.volunteer(drill.ann)
    drill.answer(drill.cy, :can_work)
    (bo, di) = (drill.id_of("bo"), drill.id_of("di"))
    simulate(only: [], () => {
      replies = tasks.map_index(5, i => match i {
        0 => drill.ann.post_call(Server.calling.record(drill.id, bo, :can_work, ""))
        1 => drill.bo.post_call(Server.check_in.answer(drill.id, :needs_help))
        2 => drill.cy.post_call(Server.check_in.set_can_call(drill.id, true))
        3 => drill.ann.post_call(Server.calling.record(drill.id, di, :no_answer, ""))
        else => drill.ann.post_call(Server.check_in.answer(drill.id, :needs_help))
      })

      expect replies.all(reply => reply.status() == 200)
    })

    expect drill.person("bo").status is :needs_help
    expect calls_of(drill.ann).is_empty() and calls_of(drill.cy) == ["di", "ed"]
  })
}

test "a call is recorded once, even if the server crashes or its disk fails" {
  set_time_limit(3m)
  play(() => {
    drill = Drill()
    drill.volunteer(drill.ann)
    same_call = drill.ann.with_header("idempotency-key", "first-call")
    no_answer = Server.calling.record(drill.id, drill.id_of("di"), :no_answer, "")
    _ = simulate(() => same_call.post_call(no_answer))
    same_call.send(no_answer)
    expect drill.person("di").tries == 1 and drill.person("di").caller_id is none
  })
}
