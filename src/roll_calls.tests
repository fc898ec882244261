import test_tabs { css }
import server/scenarios { wait }
import ../share/status { Condition, Outcome }
import ./board
import ./calling
import ./check_in
import ./follow_up
import ./main { play }
import ./staff
import ./scenes/accounts { invited, joined, signed_in }
import ./scenes/banks { bank_of_four }
import ./scenes/drill { Drill, end_roll_call, start_drill }
import ./scenes/orders { at_once }
import ./scenes/staff_list { record_for }

with scenarios

test "a roll call needs a staff list" {
  play(() => {
    expect start_drill(signed_in("admin")) fails e
      and e.message == "Put some people on the staff list first."
  })
}

test "of two planners who start a roll call at once, one succeeds" {
  play(() => {
    _ = joined("ann")
    planners = [signed_in("admin"), invited("pat").0]
    replies = at_once(2, i => planners[i].post_call(Server.roll_calls.start(:earthquake, "")))
    expect replies.count(reply => reply.status() == 200) == 1
    expect replies.count(reply => reply.contains("has already started a roll call")) == 1
  })
}

test "someone who is added during a roll call joins it, and nobody can be removed" {
  play(() => {
    (planner, _) = (signed_in("admin"), joined("ann"))
    id = start_drill(planner)
    _ = joined("bo")
    removal = Server.staff.remove(Seen.of(record_for(planner, "ann")))
    expect planner.send(removal) fails e and e.message.contains("once the roll call has ended")

    expect planner.send(Server.board.current())?.total.missing == 2
    end_roll_call(planner, id)
    planner.send(removal)
  })
}

test "a screen that still shows the drill can't end the next roll call" {
  play(() => {
    (planner, _) = (signed_in("admin"), joined("ann"))
    drill = start_drill(planner)
    end_roll_call(planner, drill)
    _ = planner.send(Server.roll_calls.start(:earthquake, ""))
    expect end_roll_call(planner, drill) fails e and e.message.contains("has ended")
  })
}

test "a screen that doesn't show a call for help can't end the roll call" {
  play(() => {
    (planner, ann) = (signed_in("admin"), joined("ann"))
    drill = start_drill(planner)
    ann.send(Server.check_in.answer(drill, :needs_help))
    expect end_roll_call(planner, drill) fails e and e.code == "changed_elsewhere"
  })
}

test "a fresh call for help stops the end, though that person was on the list, and good news doesn't" {
  play(() => {
    drill = bank_of_four().start()
    drill.answer(drill.bo, :needs_help)
    drill.planner.send(Server.follow_up.send_help(drill.case_of("bo")))
    first_look = drill.board()
    drill.answer(drill.bo, :needs_help)
    expect drill.end_as_seen(first_look) fails e and e.code == "changed_elsewhere"

    second_look = drill.board()
    drill.answer(drill.ann, :can_work)
    drill.end_as_seen(second_look)
    expect drill.planner.send(Server.board.current()) is none
  })
}

test "a call for help stops the end, even if it's over by then" {
  play(() => {
    drill = bank_of_four().start()
    look = drill.board()
    drill.answer(drill.bo, :needs_help)
    drill.answer(drill.bo, :can_work)
    expect drill.end_as_seen(look) fails e and e.code == "changed_elsewhere"
  })
}

test "the page doesn't end it over someone in doubt who asks for help while the planner decides"
    with test_tabs {
  play(() => {
    drill = bank_of_four().start()
    drill.answer(drill.bo, :can_work)
    drill.record_as_planner("bo", :needs_help)
    drill.planner.send(Server.follow_up.send_help(drill.case_of("bo")))
    tab = drill.planner.open_tab("/board")
    tab.click("End roll call")
    drill.answer(drill.bo, :needs_help)
    wait(2s)
    tab.click("End it")
    expect tab.has_text(css("body"), "this has changed since you opened it")
    expect tab.texts(css(".urgent .badge")) == ["Waiting"]

    tab.click("End roll call")
    drill.answer(drill.ann, :can_work)
    wait(2s)
    tab.click("End it")
    expect tab.is_visible("No roll call is open")
  })
}

test "an employee can't start or end a roll call" {
  play(() => {
    ann = joined("ann")
    expect start_drill(ann) fails e and e.kind is :forbidden
    expect end_roll_call(ann, start_drill(signed_in("admin"))) fails e and e.kind is :forbidden
  })
}

// ## Any news, before and after the planner looks
type News =
  | bo_answers(Condition)
  | bo_writes
  | ann_phones(is_bo: Bool, outcome: Outcome)
  | ann_takes_back(is_bo: Bool)
  | planner_phones(is_bo: Bool, outcome: Outcome)
  | planner_sends_help(is_bo: Bool)

type SomeNews = List<News> where it.size <= 5

test "the end is refused just if there's been a call for help, who needs help has changed, or more are missing" (
  before: SomeNews,
  after: SomeNews,
) {
  set_time_limit(10m)
  play(() => {
    drill = bank_of_four().start()
    drill.volunteer(drill.ann)
    for news in before { bring(drill, news) }
    look = drill.board()
    for news in after { bring(drill, news) }

    if after.any(is_call_for_help) or urgent_names(drill.board()) != urgent_names(look) {
      expect drill.end_as_seen(look) fails e and e.code == "changed_elsewhere"
    } else if drill.board().total.missing > look.total.missing {
      expect drill.end_as_seen(look) fails e and e.message.starts_with("More people are missing")
    } else {
      expect drill.end_as_seen(look) succeeds
    }
  })
}

fn is_call_for_help(news: News) -> Bool {
  news is :bo_answers(:needs_help) | :ann_phones(_, :needs_help) | :planner_phones(_, :needs_help)
}

fn urgent_names(shown: board.Board) -> List<Text> {
  shown.people.filter(it => it.status is :needs_help or it.is_in_doubt).map(it => it.name)
}

// There may be no report to take back, or nobody to send help to, so those two can be refused.
fn bring(drill: Drill, news: News) {
  match news {
    :bo_answers(condition) => drill.answer(drill.bo, condition)
    :bo_writes => drill.bo.send(Server.check_in.send_note(drill.id, "Hello"))
    :ann_phones(is_bo, outcome) => drill.record(drill.ann, bo_or_cy(is_bo), outcome)
    :ann_takes_back(is_bo) => {
      _ = drill.ann.post_call(Server.calling.take_back(drill.id, drill.id_of(bo_or_cy(is_bo))))
    }
    :planner_phones(is_bo, outcome) => drill.record_as_planner(bo_or_cy(is_bo), outcome)
    :planner_sends_help(is_bo) => {
      _ = drill.planner.post_call(Server.follow_up.send_help(drill.case_of(bo_or_cy(is_bo))))
    }
  }
}

fn bo_or_cy(is_bo: Bool) -> Text {
  if is_bo { "bo" } else { "cy" }
}
