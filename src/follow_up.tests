import test_tabs { css }
import server/scenarios { becomes_true, wait }
import ./calling
import ./check_in
import ./main { play }
import ./scenes/banks { drill_of_eight, drill_of_five }
import ./scenes/drill { calls_of }

with scenarios

test "even a planner's report doesn't override someone's own answer" {
  play(() => {
    drill = drill_of_five()
    drill.answer(drill.bo, :needs_help)
    drill.record_as_planner("bo", :can_work)
    expect drill.person("bo").status is :needs_help and drill.board().total.can_work == 0
  })
}

test "a planner can settle a colleague's call for help, but only once they've seen it" {
  play(() => {
    drill = drill_of_five()
    drill.volunteer(drill.ann)
    out_of_date = drill.case_of("fay")
    drill.record(drill.ann, "fay", :needs_help)
    expect drill.planner.send(Server.follow_up.record(out_of_date, :can_work, "")) fails e
      and e.code == "changed_elsewhere"

    drill.record_as_planner("fay", :no_answer)
    expect drill.person("fay").status is :needs_help
    drill.record_as_planner("fay", :cannot_work)
    expect drill.person("fay").status is :cannot_work
  })
}

test "a planner puts someone back on a caller's list, and takes a caller off calls" {
  play(() => {
    drill = drill_of_five()
    drill.volunteer(drill.ann)
    drill.record(drill.ann, "fay", :no_answer)
    drill.record(drill.ann, "gus", :can_work)
    drill.planner.send(Server.follow_up.send_round(drill.case_of("fay")))
    drill.planner.send(Server.follow_up.take_back(drill.case_of("gus")))
    expect calls_of(drill.ann) == ["bo", "cy", "fay", "gus"]

    drill.planner.send(Server.follow_up.take_off_calls(drill.case_of("ann")))
    expect calls_of(drill.ann).is_empty() and drill.person("ann").status is :can_work
  })
}

test "a new call for help is seen afresh, though help was already sent" {
  play(() => {
    drill = drill_of_five()
    drill.volunteer(drill.ann)
    drill.answer(drill.bo, :needs_help)
    drill.planner.send(Server.follow_up.send_help(drill.case_of("bo")))
    expect drill.person("bo").is_help_coming
    if each(true, false) {
      drill.answer(drill.bo, :needs_help)
    } else {
      drill.record(drill.ann, "bo", :needs_help)
    }

    expect not drill.person("bo").is_help_coming
  })
}

test "the server refuses what the page doesn't offer, and refuses an employee all of it" {
  play(() => {
    drill = drill_of_five()
    case = drill.case_of("fay")
    for call in [
      Server.follow_up.take_back(case),
      Server.follow_up.send_help(case),
      Server.follow_up.send_round(case),
      Server.follow_up.take_off_calls(case),
    ] {
      expect drill.planner.send(call) fails e and e.kind is :invalid
      expect drill.ann.send(call) fails e and e.kind is :forbidden
    }
  })
}

// ## Through the page

test "those who need help are listed by how long they've waited, and hear when it's sent"
    with test_tabs {
  play(() => {
    drill = drill_of_five()
    drill.answer(drill.cy, :needs_help)
    drill.cy.send(Server.check_in.send_note(drill.id, "Stuck in the lift"))
    wait(1m)
    drill.answer(drill.bo, :needs_help)
    (tab, phone) = (drill.planner.open_tab("/board"), drill.cy.open_tab("/check-in"))
    expect tab.texts(css(".urgent strong")) == ["cy", "bo"] and tab.is_visible("Stuck in the lift")

    tab.click("Help cy")
    tab.click("Say that help is on its way")
    expect tab.texts(css(".timeline span")) == [
      "Answered for themselves: Needs help",
      "Sent a note",
      "Planner said that help is on its way",
    ]
    tab.click("Close")
    expect tab.texts(css(".urgent strong")) == ["bo", "cy"]
    expect tab.texts(css(".urgent .badge")) == ["Waiting", "Help on its way"]
    expect becomes_true(2s, () => phone.is_visible("A planner says that help is on its way."))
  })
}

test "a second call for help doesn't send someone to the back of the list" with test_tabs {
  play(() => {
    drill = drill_of_five()
    drill.volunteer(drill.ann)
    drill.answer(drill.bo, :can_work)
    for name in ["cy", "fay", "bo"] {
      wait(2m)
      drill.record(drill.ann, name, :needs_help)
    }

    wait(2m)
    if each(true, false) {
      drill.answer(drill.cy, :needs_help)
    } else {
      drill.record_as_planner("cy", :needs_help)
    }

    tab = drill.planner.open_tab("/board")
    expect tab.texts(css(".urgent strong")) == ["cy", "fay", "bo"]
    expect tab.texts(css(".urgent small"))[0].ends_with("now · first raised 6 minutes ago")
  })
}

test "a colleague's note doesn't pass for the words of someone who needs help" with test_tabs {
  play(() => {
    drill = drill_of_five()
    drill.volunteer(drill.ann)
    drill.answer(drill.cy, :needs_help)
    drill.cy.send(Server.check_in.send_note(drill.id, "Stuck in the lift"))
    drill.record(drill.ann, "cy", :can_work, "Fine, at home")
    tab = drill.planner.open_tab("/board")
    expect tab.texts(css(".urgent .written")) == ["Stuck in the lift"]
    tab.click("Everyone")
    expect tab.is_visible("ann: Fine, at home")
  })
}

test "whatever is said before or after, a call for help shows its own notes, and says whose"
    with test_tabs {
  set_time_limit(10m)
  play(() => {
    drill = drill_of_five()
    drill.volunteer(drill.ann)
    drill.answer(drill.cy, :can_work)
    drill.cy.send(Server.check_in.send_note(drill.id, "All fine"))
    drill.record(drill.ann, "cy", :needs_help, "Wrong person")
    drill.ann.send(Server.calling.take_back(drill.id, drill.id_of("cy")))

    var expected: List<Text> = ["Before this: All fine"]
    if each(true, false) {
      drill.answer(drill.cy, :needs_help)
    } else {
      drill.planner.send(Server.follow_up.record(drill.case_of("cy"), :needs_help, "Hurt"))
      expected.push("Planner: Hurt")
    }

    if each(true, false) {
      drill.cy.send(Server.check_in.send_note(drill.id, "In the lift"))
      expected[0] = "In the lift"
    }

    outcome = each(Outcome.can_work, :cannot_work, :needs_help, :no_answer)
    drill.record(drill.ann, "cy", outcome, "Later news")
    if outcome is :needs_help { expected.push("ann: Later news") }
    expect drill.planner.open_tab("/board").texts(css(".urgent .written")) == expected
  })
}

test "a report that contradicts a safe answer is raised with the planner, who checks"
    with test_tabs {
  play(() => {
    drill = drill_of_five()
    drill.volunteer(drill.ann)
    drill.answer(drill.bo, :can_work)
    drill.record(drill.ann, "bo", :needs_help)
    tab = drill.planner.open_tab("/board")
    expect tab.texts(css(".urgent .badge")) == ["Check on them"]
    expect tab.texts(css(".totals dd")) == ["0", "3", "0", "2"]

    tab.click("Help bo")
    tab.click(css("input[value=can_work]"))
    tab.click("Record")
    tab.click("Close")
    expect not tab.is_visible("Who needs help")
  })
}

test "help can be sent to someone who is in doubt, whose card then goes to the back"
    with test_tabs {
  play(() => {
    drill = drill_of_eight()
    drill.volunteer(drill.fay)
    drill.answer(drill.ann, :can_work)
    for name in ["ann", "bo"] { drill.record(drill.fay, name, :needs_help) }
    tab = drill.planner.open_tab("/board")
    expect tab.texts(css(".urgent strong, .urgent .badge"))
      == ["ann", "Check on them", "bo", "Waiting"]
    expect tab.texts(css(".urgent small")) == [
      "Petone · Said safe, then reported as needing help · first raised now",
      "Petone · Reported by fay now",
    ]

    tab.click("Help ann")
    tab.click("Say that help is on its way")
    expect not tab.is_visible("Say that help is on its way")
    tab.click("Close")
    expect tab.texts(css(".urgent strong, .urgent .badge"))
      == ["bo", "Waiting", "ann", "Help on its way"]
  })
}

test "a very long timeline shows its newest lines, and news of that person is still noticed"
    with test_tabs {
  set_time_limit(5m)
  play(() => {
    drill = drill_of_five()
    drill.answer(drill.bo, :needs_help)
    for i in 0..1_000 {
      drill.bo.send(Server.check_in.send_note(drill.id, "Note {i}"))
    }

    out_of_date = drill.case_of("bo")
    drill.bo.send(Server.check_in.send_note(drill.id, "The last"))
    expect drill.planner.send(Server.follow_up.send_help(out_of_date)) fails e
      and e.code == "changed_elsewhere"

    tab = drill.planner.open_tab("/board")
    tab.click("Help bo")
    notes = tab.texts(css(".timeline q"))
    expect notes.size == 1_000 and notes.first() == "Note 1" and notes.last() == "The last"
    expect tab.is_visible("2 earlier lines aren't shown.")
  })
}

test "the planner phones those whom no caller could reach" with test_tabs {
  play(() => {
    drill = drill_of_five()
    drill.volunteer(drill.ann)
    drill.record(drill.ann, "gus", :no_answer, "Voicemail")
    wait(2m)
    drill.record(drill.ann, "fay", :no_answer)
    tab = drill.planner.open_tab("/board")
    expect tab.texts(css(".planners-call strong")) == ["gus", "fay"]
    expect tab.texts(css(".planners-call small"))[0] == "Karori · 1 try, last 2 minutes ago"

    tab.click("Call gus")
    expect tab.is_visible("Voicemail") and tab.is_visible("021 555 0100")
    tab.click(css("input[value=cannot_work]"))
    tab.click("Record")
    tab.click("Close")
    expect tab.is_visible("Yours to phone (1)")

    tab.click("Call fay")
    tab.click("Send round the callers again")
    expect tab.is_visible("On ann's list to phone.")
  })
}
