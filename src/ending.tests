// Ending a roll call, which is refused if the planner has missed bad news.
import calls { Seen }
import test_tabs { BrowserTab, css }
import server/scenarios { wait }
import ../share/status { Condition, Outcome }
import ./board { Board }
import ./calling
import ./check_in
import ./follow_up
import ./history
import ./main { play }
import ./roll_calls
import ./state { Name }
import ./widening
import ./scenes/accounts { invited, joined, signed_in }
import ./scenes/banks { bank_of_four, drill_of_eight, drill_of_five, drill_of_petone }
import ./scenes/drill { Drill, end_roll_call, start_drill }
import ./scenes/orders { at_once }
import ./scenes/staff_list { add_person, move_person, record_for }

with scenarios

const more_missing = "More people are missing than you were told, so the roll call is still open."

// Presses "End roll call", and returns how many the question says are missing.
fn ask_to_end(tab: BrowserTab) -> Int {
  wait(2s)
  tab.click("End roll call")
  question = tab.texts(css("dialog p")).join("")
  if not question.contains("still missing") { return 0 }
  question.cut(' ').0.to_int() else panic("it begins with a number")
}

fn is_open(drill: Drill) -> Bool { drill.planner.send(Server.board.current()) is not none }

test "a screen that still shows the drill can't end the next roll call" {
  play(() => {
    (planner, _) = (signed_in("admin"), joined("ann"))
    drill = start_drill(planner)
    end_roll_call(planner, drill)
    _ = planner.send(Server.roll_calls.start(:earthquake, ""))
    expect end_roll_call(planner, drill) fails e and e.message.contains("has ended")
  })
}

// ## Calls for help

test "a screen that doesn't show a call for help can't end the roll call" {
  play(() => {
    (planner, ann) = (signed_in("admin"), joined("ann"))
    drill = start_drill(planner)
    ann.send(Server.check_in.answer(drill, :needs_help))
    expect end_roll_call(planner, drill) fails e and e.code == "changed_elsewhere"
  })
}

test "a fresh call for help stops the end, though that person was on the list, and good news doesn't" {
  play(() => {
    drill = bank_of_four().start()
    drill.answer(drill.bo, :needs_help)
    drill.planner.send(Server.follow_up.send_help(drill.case_of("bo")))
    first_look = drill.board()
    drill.answer(drill.bo, :needs_help)
    expect drill.end_as_seen(first_look) fails e and e.code == "changed_elsewhere"

    second_look = drill.board()
    drill.answer(drill.ann, :can_work)
    drill.end_as_seen(second_look)
    expect drill.planner.send(Server.board.current()) is none
  })
}

test "a call for help stops the end, even if it's over by then" {
  play(() => {
    drill = bank_of_four().start()
    look = drill.board()
    drill.answer(drill.bo, :needs_help)
    drill.answer(drill.bo, :can_work)
    expect drill.end_as_seen(look) fails e and e.code == "changed_elsewhere"
  })
}

test "the page doesn't end it over someone in doubt who asks for help while the planner decides"
    with test_tabs {
  play(() => {
    drill = bank_of_four().start()
    drill.answer(drill.bo, :can_work)
    drill.record_as_planner("bo", :needs_help)
    drill.planner.send(Server.follow_up.send_help(drill.case_of("bo")))
    tab = drill.planner.open_tab("/board")
    tab.click("End roll call")
    drill.answer(drill.bo, :needs_help)
    wait(2s)
    tab.click("End it")
    expect tab.has_text(css("body"), "this has changed since you opened it")
    expect tab.texts(css(".urgent .badge")) == ["Waiting"]

    tab.click("End roll call")
    drill.answer(drill.ann, :can_work)
    wait(2s)
    tab.click("End it")
    expect tab.is_visible("No roll call is open")
  })
}

test "a roll call isn't ended over a call for help that came while the planner was deciding"
    with test_tabs {
  play(() => {
    drill = drill_of_five()
    tab = drill.planner.open_tab("/board")
    tab.click("End roll call")
    drill.answer(drill.bo, :needs_help)
    wait(2s)
    tab.click("End it")
    expect tab.has_text(css("body"), "this has changed since you opened it")

    tab.click("End roll call")
    expect tab.has_text(css("dialog"), "4 people are still missing. 1 person may still need help.")
    tab.click("End it")
    expect tab.is_visible("No roll call is open")
    expect tab.texts(css(".stats dd")) == ["2", "5", "3", "2"]
  })
}

// ## People who are missing

test "people who are brought in while the planner decides stop the end, until they've been told"
    with test_tabs {
  play(() => {
    (drill, pat) = (drill_of_eight(), invited("pat").0)
    for name in ["ann", "bo", "cy", "di", "ed", "fay", "gus", "hal"] {
      drill.answer(signed_in(name), :can_work)
    }

    tab = drill.planner.open_tab("/board")
    expect ask_to_end(tab) == 0
    ida = record_for(pat, "ida")
    bringing_in = each(
      Server.widening.add_branches(drill.id, [ida.details.branch_id]),
      Server.widening.bring_in(drill.id, ida.id),
    )

    if each(true, false) {
      pat.send(bringing_in)
      wait(2s)
      tab.click("End it")
    } else {
      tab.set_network(:late_request(5s))
      tab.click("End it")
      pat.send(bringing_in)
    }

    wait(10s)
    expect is_open(drill) and tab.has_text(css("body"), more_missing)
    expect ask_to_end(tab) == 1 and tab.has_text(css("dialog"), "1 person is still missing.")
    tab.click("End it")
    expect not is_open(drill)
  })
}

test "a report that's taken back stops the end too, and good news doesn't" with test_tabs {
  play(() => {
    (drill, pat) = (drill_of_eight(), invited("pat").0)
    drill.record_as_planner("ann", :can_work)
    tab = drill.planner.open_tab("/board")
    expect ask_to_end(tab) == 7
    pat.send(Server.follow_up.take_back(drill.case_of("ann")))
    wait(2s)
    tab.click("End it")
    expect is_open(drill) and tab.has_text(css("body"), more_missing)

    expect ask_to_end(tab) == 8
    drill.answer(drill.bo, :can_work)
    wait(2s)
    tab.click("End it")
    expect not is_open(drill)
  })
}

// ## At the same moment

test "a call for help that races with the end of the drill either stops it, or is refused" {
  play(() => {
    drill = drill_of_five()
    seen = Seen.of(drill.board().loose_ends)
    replies = at_once(3, i => match i {
      0 => drill.bo.post_call(Server.check_in.answer(drill.id, :needs_help))
      1 => drill.planner.post_call(Server.roll_calls.end(seen, 5))
      else => drill.planner.post_call(Server.roll_calls.start(:earthquake, ""))
    })

    if replies[0].status() == 200 {
      expect replies[1].contains("changed_elsewhere") and replies[2].contains("already started")
      expect drill.board().roll_call.id == drill.id and drill.person("bo").status is :needs_help
    } else {
      expect replies[0].contains("That roll call has ended") and replies[1].status() == 200
      if replies[2].status() != 200 { _ = start_drill(drill.planner) }
      expect drill.board().total.missing == 5
      expect drill.planner.send(Server.history.one(drill.id)).board.total.missing == 5
    }
  })
}

test "a branch that's added as the drill ends either stops that, or is refused" {
  play(() => {
    drill = drill_of_petone()
    seen = Seen.of(drill.board().loose_ends)
    replies = at_once(2, i => match i {
      0 => drill.planner.post_call(Server.widening.add_branches(drill.id, [drill.nelson]))
      else => drill.planner.post_call(Server.roll_calls.end(seen, 3))
    })

    if replies[0].status() == 200 {
      expect replies[1].contains("More people are missing") and drill.board().total.missing == 5
    } else {
      expect replies[0].contains("That roll call has ended") and replies[1].status() == 200
      expect drill.planner.send(Server.history.one(drill.id)).board.total.missing == 3
    }
  })
}

// ## Any news, before and after the planner looks
type News =
  | bo_answers(Condition)
  | bo_writes
  | ann_phones(is_bo: Bool, outcome: Outcome)
  | ann_takes_back(is_bo: Bool)
  | planner_phones(is_bo: Bool, outcome: Outcome)
  | planner_sends_help(is_bo: Bool)

type SomeNews = List<News> where it.size <= 5

test "the end is refused just if there's been a call for help, who needs help has changed, or more are missing" (
  before: SomeNews,
  after: SomeNews,
) {
  set_time_limit(10m)
  play(() => {
    drill = bank_of_four().start()
    drill.volunteer(drill.ann)
    for news in before { bring(drill, news) }
    look = drill.board()
    for news in after { bring(drill, news) }

    if after.any(is_call_for_help) or urgent_names(drill.board()) != urgent_names(look) {
      expect drill.end_as_seen(look) fails e and e.code == "changed_elsewhere"
    } else if drill.board().total.missing > look.total.missing {
      expect drill.end_as_seen(look) fails e and e.message.starts_with("More people are missing")
    } else {
      expect drill.end_as_seen(look) succeeds
    }
  })
}

fn is_call_for_help(news: News) -> Bool {
  news is :bo_answers(:needs_help) | :ann_phones(_, :needs_help) | :planner_phones(_, :needs_help)
}

fn urgent_names(shown: Board) -> List<Text> {
  shown.people.filter(it => it.status is :needs_help or it.is_in_doubt).map(it => it.name)
}

// There may be no report to take back, or nobody to send help to, so those two can be refused.
fn bring(drill: Drill, news: News) {
  match news {
    :bo_answers(condition) => drill.answer(drill.bo, condition)
    :bo_writes => drill.bo.send(Server.check_in.send_note(drill.id, "Hello"))
    :ann_phones(is_bo, outcome) => drill.record(drill.ann, bo_or_cy(is_bo), outcome)
    :ann_takes_back(is_bo) => {
      _ = drill.ann.post_call(Server.calling.take_back(drill.id, drill.id_of(bo_or_cy(is_bo))))
    }
    :planner_phones(is_bo, outcome) => drill.record_as_planner(bo_or_cy(is_bo), outcome)
    :planner_sends_help(is_bo) => {
      _ = drill.planner.post_call(Server.follow_up.send_help(drill.case_of(bo_or_cy(is_bo))))
    }
  }
}

fn bo_or_cy(is_bo: Bool) -> Text {
  if is_bo { "bo" } else { "cy" }
}

// ## Any change to who is missing
type Colleague = ann | bo | ida

type Change =
  | answers(Colleague)
  | is_reported(Colleague)
  | is_taken_back(Colleague)
  | is_brought_in(Colleague)
  | is_moved_in(Colleague)
  | branch_is_added
  | person_is_added

type Changes = List<Change> where it.size <= 4

test "whatever changes, it ends just if no more are missing than the question said" (
  before: Changes,
  after: Changes,
) with test_tabs {
  set_time_limit(10m)
  play(() => {
    drill = drill_of_petone()
    drill.record_as_planner("ann", :can_work)
    for i, change in before { make(drill, change, "early{i}") }
    tab = drill.planner.open_tab("/board")
    told = ask_to_end(tab)
    expect told == drill.missing().words().list().size
    for i, change in after { make(drill, change, "late{i}") }
    missing = drill.missing().words().list().size
    wait(2s)
    tab.click("End it")
    expect is_open(drill) == (missing > told)
    expect tab.has_text(css("body"), more_missing) == (missing > told)
  })
}

// Someone may not be in the roll call, or have no report, so a planner's news can be refused.
fn make(drill: Drill, change: Change, new_name: Name) {
  planner = drill.planner
  match change {
    :answers(who) => drill.answer(signed_in(who.name), :can_work)
    :is_reported(who) => {
      _ = planner.post_call(Server.follow_up.record(drill.case_of(who.name), :can_work, ""))
    }
    :is_taken_back(who) => {
      _ = planner.post_call(Server.follow_up.take_back(drill.case_of(who.name)))
    }
    :is_brought_in(who) => planner.send(Server.widening.bring_in(drill.id, drill.id_of(who.name)))
    :is_moved_in(who) => move_person(drill.planner, who.name, drill.petone)
    :branch_is_added => planner.send(Server.widening.add_branches(drill.id, [drill.karori]))
    :person_is_added => add_person(drill.planner, new_name, drill.petone)
  }
}
