import test_tabs { BrowserTab, css }
import server/scenarios { becomes_true, kill, start, wait }
import ./main { play }
import ./roll_calls
import ./scenes/accounts { joined, signed_in }
import ./scenes/banks { drill_of_eight, drill_of_five }
import ./scenes/drill { end_roll_call, standing_of, start_drill }
import ./scenes/staff_list { add_branch, add_person, remove_person, set_address }

with scenarios

test "an open page asks as soon as a roll call starts, and an answer can be changed"
    with test_tabs {
  play(() => {
    tab = joined("ann").open_tab("/")
    expect tab.is_visible("No roll call is open")
    expect tab.texts(css("dd")) == ["Branch of ann", "021 555 0100"]

    _ = signed_in("admin").send(Server.roll_calls.start(:earthquake, "Stay off the motorway."))
    expect becomes_true(2s, () => tab.is_visible("Are you safe?"))
    expect tab.is_visible("Earthquake roll call") and tab.is_visible("Stay off the motorway.")
    wait(1s)
    tab.click("I'm safe, but can't come in")
    expect tab.texts(css("h1")) == ["I'm safe, but can't come in"]

    tab.click("Change my answer")
    tab.click("I need help")
    expect tab.is_visible("You're on the planner's list for help.")
    tab.type("Where are you, and what do you need?", "Stuck in the lift")
    tab.click("Send note")
    expect tab.texts(css(".sent-note span")) == ["Stuck in the lift"]
  })
}

test "someone is told what has been reported of them, and their own answer replaces it"
    with test_tabs {
  play(() => {
    drill = drill_of_eight()
    drill.record_as_planner("ann", :cannot_work)
    tab = drill.ann.open_tab("/check-in")
    expect tab.is_visible(
      "A colleague has put you down as “Safe, can't come in”. Your own answer will replace that."
    )

    tab.click("I'm safe, and can come to work")
    board = drill.planner.open_tab("/board")
    board.click("Everyone")
    expect board.texts(css("td.fact")).chunks(3).map(row => row.join(" | ")).last()
      == "ann | Safe, can come in | Own answer"
  })
}

test "a note can't be blank, and has up to 500 characters" with test_tabs {
  play(() => {
    drill = drill_of_eight()
    tab = drill.ann.open_tab("/check-in")
    tab.click("I need help")
    longest = "ā".repeat(500)
    write_note(tab, "   ")
    expect tab.is_visible("Write a note first.")
    write_note(tab, longest)
    expect tab.texts(css(".sent-note span")) == [longest]
    write_note(tab, "{longest}ā")
    expect tab.is_visible("Keep it to 500 characters.")
    expect standing_of(drill.ann).notes == [longest]
  })
}

fn write_note(tab: BrowserTab, note: Str) {
  tab.type("Where are you, and what do you need?", note)
  tab.click("Send note")
}

test "an answer and a note are saved once, through a bad network and a restart" with test_tabs {
  play(() => {
    ann = joined("ann")
    _ = start_drill(signed_in("admin"))
    tab = ann.open_tab("/check-in")
    tab.set_network(:lost_request(1))
    tab.click("I need help")
    wait(10s)
    tab.type("Where are you, and what do you need?", "At home")
    tab.set_network(:lost_reply(1))
    tab.click("Send note")
    wait(10s)
    kill()
    start([])
    expect standing_of(ann).answer == :needs_help and standing_of(ann).notes == ["At home"]
  })
}

test "a half-written note outlasts whatever else is pressed on the page" with test_tabs {
  play(() => {
    tab = drill_of_five().ann.open_tab("/check-in")
    tab.click("I'm safe, and can come to work")
    tab.type("Anything that the planner should know?", "A wall came down")
    presses: List<Text> = each(
      ["Change my answer", "I need help"],
      ["Change my answer", "I'm safe, but can't come in"],
      ["Change my answer", "Keep my answer"],
      ["I can make calls", "Call fay", "No answer", "Record", "Stop making calls"],
    )

    for label in presses { tab.click(label) }
    expect tab.value(css("textarea")) == "A wall came down"
    tab.click("Send note")
    expect tab.texts(css(".sent-note span")) == ["A wall came down"]
  })
}

test "a late answer to the drill doesn't land in the earthquake" {
  play(() => {
    (planner, ann) = (signed_in("admin"), joined("ann"))
    drill = start_drill(planner)
    end_roll_call(planner, drill)
    _ = planner.send(Server.roll_calls.start(:earthquake, ""))
    expect ann.send(Server.check_in.answer(drill, :can_work)) fails e
      and e.message == "That roll call has ended, so this wasn't saved."
    expect standing_of(ann).answer is none
  })
}

test "a call that was open on the page in the drill isn't recorded in the earthquake"
    with test_tabs {
  play(() => {
    var drill = drill_of_five()
    drill.volunteer(drill.ann)
    tab = drill.ann.open_tab("/check-in")
    tab.click("Call fay")
    tab.click("Safe, can come in")

    // The page misses the time between the two.
    tab.set_network(:offline)
    end_roll_call(drill.planner, drill.id)
    drill.id = drill.planner.send(Server.roll_calls.start(:earthquake, ""))
    drill.volunteer(drill.ann)
    if each(false, true) { tab.click("Record") }
    tab.set_network(:ok)
    expect becomes_true(1m, () => tab.is_visible("Earthquake roll call"))
    wait(1m)
    expect not tab.is_visible("Record") and drill.person("fay").status is :missing
  })
}

test "only someone who has said that they're safe can volunteer" {
  play(() => {
    ann = joined("ann")
    drill = start_drill(signed_in("admin"))
    if each(false, true) { ann.send(Server.check_in.answer(drill, :needs_help)) }
    expect ann.send(Server.check_in.set_can_call(drill, true)) fails e
      and e.message == "You can only make calls once you've said that you're safe."
  })
}

test "someone who has left the list sees no roll call, and can't answer" {
  play(() => {
    (planner, ann, _) = (signed_in("admin"), joined("ann"), joined("bo"))
    remove_person(planner, "ann")
    drill = start_drill(planner)
    expect ann.send(Server.check_in.standing()) is none
    expect ann.send(Server.check_in.answer(drill, :can_work)) fails e and e.kind is :forbidden
  })
}

test "a planner can't take over an answer by giving that person their own address" {
  play(() => {
    (planner, ann) = (signed_in("admin"), joined("ann"))
    ann.send(Server.check_in.answer(start_drill(planner), :needs_help))
    expect set_address(planner, "ann", "admin") fails e
      and e.message.contains("have answered from this address")
  })
}

test "an employee is still signed in, half a year after the last drill" {
  play(() => {
    ann = joined("ann")
    kill()
    wait(24h * 180)
    start([])
    expect ann.send(Server.check_in.listing())?.name == "ann"
  })
}

test "a planner who is on the staff list is reminded to answer too" with test_tabs {
  play(() => {
    planner = signed_in("admin")
    add_person(planner, "admin", add_branch(planner, "Petone", 1))
    _ = start_drill(planner)
    tab = planner.open_tab("/board")
    tab.click("You haven't answered for yourself yet.")
    tab.click("I'm safe, and can come to work")
    tab.click("Board")
    expect tab.is_visible("Can open")
      and not tab.is_visible("You haven't answered for yourself yet.")
  })
}
