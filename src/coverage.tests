// Who is in a roll call that covers only some branches.
import calls { Seen }
import email { Email }
import test_tabs { css }
import server/scenarios { wait }
import ./branches
import ./check_in
import ./main { play }
import ./scenes/accounts { signed_in }
import ./scenes/banks { bank_of_nine, bank_of_seven, drill_of_petone }
import ./scenes/drill { Drill, calls_of, end_roll_call }
import ./scenes/screens { from_other_branches, overview, tick }
import ./scenes/staff_list {
  add_branch, add_person, edit_person, move_person, paste_rows, record_for, remove_person,
  set_address,
}

with scenarios

test "only the staff of a covered branch are missing, get the alarm or are phoned" {
  play(() => {
    drill = drill_of_petone()
    expect drill.mailed() == "ann bo cy" and drill.missing() == "ann bo cy"
    drill.volunteer(drill.ann)
    expect calls_of(drill.ann) == ["bo", "cy"]
  })
}

test "a choice that has no staff is refused, and so is a branch that has been deleted" {
  play(() => {
    drill = bank_of_seven()
    otaki = add_branch(drill.planner, "Otaki", 1)
    for ids in [List<Text>(), [otaki]] {
      expect drill.start(:ticked(ids)) fails e
        and e.message == "Tick at least one branch that has staff."
    }

    expect drill.start(:ticked([drill.petone, "gone"])) fails e
      and e.message == "One of those branches has been deleted. Choose again."
    expect drill.start(:ticked([otaki, drill.nelson, drill.nelson])).mailed() == "ida jay"
  })
}

test "moving to a covered branch brings someone in, and moving out of one leaves them in" {
  play(() => {
    drill = drill_of_petone()
    move_person(drill.planner, "cy", drill.nelson)
    move_person(drill.planner, "gus", drill.petone)
    move_person(drill.planner, "fay", drill.nelson)
    move_person(drill.planner, "cy", drill.petone)
    add_person(drill.planner, "lee", drill.nelson)
    add_person(drill.planner, "new", drill.petone)
    expect drill.missing() == "ann bo cy gus new" and drill.mailed() == "ann bo cy gus new"
  })
}

test "a new address gets one alarm if its person is in the roll call, and otherwise none" {
  play(() => {
    drill = drill_of_petone()
    set_address(drill.planner, "gus", "lee")
    expect drill.mailed() == "ann bo cy"
    edit_person(drill.planner, "gus", person => {
      person.branch_id = drill.petone
      person.email = Email.read("new@example.com")
    })

    expect drill.mailed() == "ann bo cy new"
    expect drill.timeline_of("gus") == List.filled(2, "Planner changed their email address")
  })
}

test "the limits on removing people and changing addresses apply to the whole list" {
  play(() => {
    drill = drill_of_petone()
    planner = drill.planner
    expect remove_person(planner, "jay") fails e
      and e.message.contains("Remove them once the roll call has ended")
    expect set_address(drill.planner, "jay", "new") fails e
      and e.message.contains("This address has an account")
    expect set_address(drill.planner, "gus", "admin") fails e
      and e.message.contains("That's a planner's address")
  })
}

const lee_at_otaki = "lee|Otaki|1|021 555 0188|lee@example.com"

test "a new branch is covered at once in a roll call of the whole bank" {
  play(() => {
    drill = bank_of_seven().start(:whole_bank)
    _ = paste_rows(drill.planner, [lee_at_otaki])
    expect drill.missing() == "ann bo cy fay gus ida jay lee"
    expect drill.mailed() == "ann bo cy fay gus ida jay lee"
    expect drill.board().branches.map(it => it.name) == ["Karori", "Nelson", "Otaki", "Petone"]
  })
}

test "a new branch isn't covered otherwise, even if all the others were ticked" {
  play(() => {
    bank = bank_of_seven()
    drill = bank.start(:ticked(each([bank.petone], [bank.petone, bank.karori, bank.nelson])))
    (board, mailed) = (drill.board(), drill.mailed())
    _ = paste_rows(drill.planner, [lee_at_otaki])
    expect record_for(drill.planner, "lee").details.phone == "021 555 0188"
    expect drill.board() == board and drill.mailed() == mailed
  })
}

test "a ticked branch can't be taken out by deleting it" {
  play(() => {
    bank = bank_of_seven()
    planner = bank.planner
    (aro, _) = (add_branch(planner, "Aro", 1), add_branch(planner, "Brooklyn", 1))
    drill = bank.start(:ticked([bank.petone, aro]))
    listed = planner.send(Server.branches.list())
    expect planner.send(Server.branches.delete(Seen.of(listed[0]))) fails e
      and e.message == "It was ticked for this roll call. Delete it once that has ended."
    planner.send(Server.branches.delete(Seen.of(listed[1])))
    end_roll_call(planner, drill.id)
    planner.send(Server.branches.delete(Seen.of(listed[0])))
  })
}

// ## Choosing on the page

test "the planner ticks Petone, and is told how many people will be asked" with test_tabs {
  play(() => {
    drill = bank_of_seven()
    tab = drill.planner.open_tab("/board")
    tab.click("Start a drill")
    expect tab.is_checked("The whole bank") and tab.is_visible("7 people will be asked.")
    tab.click("Some branches")
    expect tab.is_visible("0 people will be asked.")
    tab.click("Start now")
    expect tab.is_visible("Tick at least one branch that has staff.")

    tick(tab, "Petone")
    tick(tab, "Nelson")
    expect tab.is_visible("Ticked: Nelson, Petone") and tab.is_visible("5 people will be asked.")
    tick(tab, "Nelson")
    expect tab.is_visible("3 people will be asked.")
    tab.click("Start now")
    expect overview(tab)[0] == "Covered: Petone" and drill.mailed() == "ann bo cy"
  })
}

test "branches are found by typing, and Enter in the search never starts a roll call"
    with test_tabs {
  play(() => {
    drill = bank_of_seven()
    _ = add_branch(drill.planner, "Ōtaki", 1)
    tab = drill.planner.open_tab("/board")
    tab.click("Start a drill")
    tab.click("Some branches")
    for typed in ["ota", "KAR ", "Napier"] {
      tab.type("Find a branch", typed)
      tab.press_in("Find a branch", "enter")
    }

    expect tab.is_visible("Ticked: Karori, Ōtaki") and tab.is_visible("No roll call is open")
    tab.type("Find a branch", "on")
    tick(tab, "Nelson")
    expect tab.texts(css(".choice-name")) == ["Nelson", "Petone"]
    tick(tab, "Petone")
    expect tab.value("Find a branch") == "" and tab.count(css(".choice-name")) == 4

    tab.click("The whole bank")
    tab.click("Start now")
    expect overview(tab)[0] == "Covered: The whole bank"
  })
}

// ## The board and history

test "only covered branches get a card, and anyone else opens no branch" with test_tabs {
  play(() => {
    drill = drill_of_petone()
    tab = drill.planner.open_tab("/board")
    expect overview(tab) == [
      "Covered: Petone",
      "0 3 0 0",
      "0 of 3 accounted for, 0 of 1 branch can open",
      "Petone, Needs 2 more",
    ]

    drill.answer(drill.ann, :can_work)
    drill.answer(drill.bo, :can_work)
    for name in ["bo", "cy"] { move_person(drill.planner, name, drill.nelson) }
    shown: List<Text> = [
      "Covered: Petone",
      "0 1 0 2",
      "2 of 3 accounted for, 0 of 1 branch can open",
      "Petone, Can't open, From other branches",
    ]
    others: List<Text> = ["2 people", "1 missing", "cy", "Missing", "bo", "Safe, can come in"]
    expect overview(tab) == shown and from_other_branches(tab) == others

    end_roll_call(drill.planner, drill.id)
    tab.visit("/history")
    expect tab.texts(css("td.wrap")) == ["Petone"]
    expect tab.texts(css("td.fact"))[2..] == ["2 of 3", "0", "0 of 1"]
    tab.click("Drill")
    expect overview(tab) == shown and from_other_branches(tab) == others
  })
}

test "five people from other branches are named until the planner asks for all, the most urgent first"
    with test_tabs {
  play(() => {
    bank = bank_of_nine()
    drill = bank.start(:ticked([bank.nelson]))
    for name in ["ann", "bo", "cy", "di", "ed"] { drill.answer(signed_in(name), :can_work) }
    drill.answer(drill.fay, :needs_help)
    tab = drill.planner.open_tab("/board")
    expect tab.texts(css(".other-name")) == ["fay", "ann", "bo", "cy", "di"]
    tab.click("Name all 6")
    expect tab.texts(css(".other-name")) == ["fay", "ann", "bo", "cy", "di", "ed"]
    tab.click("Name fewer")
    expect tab.count(css(".other-name")) == 5
  })
}

test "the board and history say that it's the whole bank, or name the branches" with test_tabs {
  play(() => {
    bank = bank_of_seven()
    (planner, is_whole) = (bank.planner, each(true, false))
    drill = bank.start(if is_whole { :whole_bank } else { :ticked([bank.petone, bank.karori]) })
    covered = if is_whole { "The whole bank" } else { "Karori, Petone" }
    tab = planner.open_tab("/board")
    expect tab.is_visible("Covered: {covered}") and not tab.is_visible("From other branches")
    end_roll_call(planner, drill.id)
    tab.visit("/history")
    expect tab.texts(css("td.wrap")) == [covered]
  })
}

// ## Everyone else

const nelson_is_not_asked = "Nelson isn't being asked, so you don't have to answer. Do answer if you need help, or would like to phone colleagues."

test "someone whose branch isn't asked can answer, volunteer and be given calls" with test_tabs {
  play(() => {
    drill = drill_of_petone()
    expect drill.ann.open_tab("/check-in").count(css(".alert")) == 0
    ida = drill.ida.open_tab("/check-in")
    expect ida.is_visible("Drill") and ida.is_visible(nelson_is_not_asked)
    expect drill.board().total.size == 3
    ida.click("I'm safe, and can come to work")
    expect not ida.is_visible(nelson_is_not_asked)
    ida.click("I can make calls")
    expect ida.texts(css(".to-phone strong")) == ["ann", "bo", "cy"]
    ida.type("Anything that the planner should know?", "I'm free all day")
    ida.click("Send note")
    expect drill.person("ida").note == "I'm free all day" and drill.mailed() == "ann bo cy"

    tab = drill.planner.open_tab("/board")
    for page in ["board", "history"] {
      if page == "history" {
        end_roll_call(drill.planner, drill.id)
        tab.visit("/history/{drill.id}")
        expect tab.texts(css("td .link")) == ["ann", "bo", "cy", "ida"]
      }

      expect overview(tab) == [
        "Covered: Petone",
        "0 3 0 1",
        "1 of 4 accounted for, 0 of 1 branch can open",
        "Petone, Needs 2 more, From other branches",
      ]
      expect tab.is_visible("0 can come in, 2 needed") and not tab.screen().contains("jay")
      expect from_other_branches(tab)
        == ["1 person", "Everyone has answered", "ida", "Safe, can come in"]
    }
  })
}

test "a call for help from a branch that isn't asked is seen, and stops the end" with test_tabs {
  play(() => {
    drill = drill_of_petone()
    look = drill.board()
    drill.answer(drill.jay, :needs_help)
    expect drill.end_as_seen(look) fails e and e.code == "changed_elsewhere"
    expect drill.jay.send(Server.check_in.set_can_call(drill.id, true)) fails e
      and e.message == "You can only make calls once you've said that you're safe."

    tab = drill.planner.open_tab("/board")
    expect tab.is_visible("Who needs help") and tab.texts(css(".urgent strong")) == ["jay"]
    tab.click("Help jay")
    tab.click("Say that help is on its way")
    expect drill.jay.open_tab("/check-in").is_visible("A planner says that help is on its way.")
  })
}

test "nothing but an answer brings an employee in" {
  play(() => {
    drill = drill_of_petone()
    id = drill.id
    call = each(
      Server.check_in.set_can_call(id, true),
      Server.check_in.set_can_call(id, false),
      Server.check_in.send_note(id, "Hello"),
    )
    expect drill.ida.send(call) fails e and e.message == "That person isn't in this roll call."
    expect drill.board().total.size == 3
  })
}

test "a planner whose branch isn't asked isn't reminded to answer" with test_tabs {
  play(() => {
    drill = drill_of_petone()
    add_person(drill.planner, "admin", drill.nelson)
    tab = drill.planner.open_tab("/board")
    expect not tab.is_visible("You haven't answered for yourself yet.")
    move_person(drill.planner, "admin", drill.petone)
    wait(2s)
    expect tab.is_visible("You haven't answered for yourself yet.")
  })
}
