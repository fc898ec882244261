import test_tabs { css }
import server/scenarios { TestClient, becomes_true, wait }
import ./follow_up
import ./main { play }
import ./people
import ./state { Name }
import ./scenes/accounts { id_of, joined_at, signed_in }
import ./scenes/banks { bank_with, drill_of_eight, drill_of_five }
import ./scenes/drill { Drill, calls_of, standing_of }
import ./scenes/staff_list { add_branch, add_person, edit_person }

with scenarios

test "a volunteer phones their list, and corrects a mistake" with test_tabs {
  play(() => {
    tab = drill_of_five().ann.open_tab("/check-in")
    tab.click("I'm safe, but can't come in")
    tab.click("I can make calls")
    expect tab.texts(css(".to-phone strong")) == ["bo", "cy", "fay", "gus"]

    tab.click("Call fay")
    expect tab.attribute("+64 21 555 0144", "href") == "tel:+64215550144"
    expect tab.attribute("(04) 555-0145", "href") == "tel:045550145"
    tab.click("Safe, can come in")
    tab.click("Record")
    tab.click("Call gus")
    tab.click("No answer")
    tab.click("Record")
    expect tab.texts(css(".to-phone strong")) == ["bo", "cy"]

    tab.click("Earlier calls (2)")
    expect tab.texts(css(".earlier small"))
      == ["You said: Safe, can come in", "No answer, so it was passed on"]
    tab.click("Take back my report on fay")
    expect tab.texts(css(".to-phone strong")) == ["bo", "cy", "fay"]
  })
}

test "a caller's earlier calls say what became of each" with test_tabs {
  play(() => {
    drill = drill_of_eight()
    drill.volunteer(drill.fay)
    expect calls_of(drill.fay) == ["ann", "bo", "cy", "di", "gus"]
    drill.record(drill.fay, "ann", :can_work)
    drill.record_as_planner("bo", :can_work)
    drill.answer(drill.cy, :can_work)
    drill.record(drill.fay, "di", :no_answer)

    tab = drill.fay.open_tab("/check-in")
    tab.click("Earlier calls (4)")
    expect tab.texts(css(".earlier strong, .earlier small")).chunks(2).map(it => it.join(" | "))
      == [
        "ann | You said: Safe, can come in",
        "bo | Passed to someone else",
        "cy | Answered for themselves",
        "di | No answer, so it was passed on",
      ]
  })
}

test "a number's link dials it, however it's written" with test_tabs {
  play(() => {
    (written, dialed) = each(
      ("+64 (0)21 555 0144", "+64215550144"),
      (" +64(0) 4-555-0144", "+6445550144"),
      ("(0)4 555 0144", "045550144"),
      ("+39 (06) 555 0144", "+39065550144"),  // Italy keeps its zero.
      ("+1 (202) 555.0100", "+12025550100"),
    )

    drill = drill_of_five()
    edit_person(drill.planner, "gus", person => { person.phone = written })
    drill.volunteer(drill.ann)
    tab = drill.ann.open_tab("/check-in")
    tab.click("Call gus")
    expect tab.attribute(css(".dial"), "href") == "tel:{dialed}"
  })
}

test "someone who doesn't pick up goes to another caller, who is told so" with test_tabs {
  play(() => {
    drill = drill_of_five()
    drill.volunteer(drill.ann)
    drill.record(drill.ann, "fay", :no_answer)
    drill.volunteer(drill.bo)
    expect calls_of(drill.ann) == ["cy", "gus"] and calls_of(drill.bo) == ["fay"]
    expect drill.bo.open_tab("/check-in").is_visible("Karori · 1 colleague got no answer")
  })
}

test "a caller who stops, or comes to need help, passes on all of their calls" with test_tabs {
  play(() => {
    drill = drill_of_five()
    drill.volunteer(drill.ann)
    drill.volunteer(drill.bo)
    tab = drill.ann.open_tab("/check-in")
    if each(true, false) {
      tab.click("Stop making calls")
    } else {
      tab.click("Change my answer")
      tab.click("I need help")
      expect not tab.is_visible("I can make calls")
    }

    expect calls_of(drill.ann).is_empty() and calls_of(drill.bo) == ["cy", "fay", "gus"]
  })
}

test "a call that has been opened stays with its caller when another volunteers" {
  play(() => {
    drill = drill_of_five()
    drill.volunteer(drill.ann)
    drill.ann.send(Server.calling.open(drill.id, drill.id_of("cy")))
    drill.volunteer(drill.bo)
    expect calls_of(drill.ann) == ["cy", "gus"] and calls_of(drill.bo) == ["fay"]
    expect drill.ann.send(Server.calling.open(drill.id, drill.id_of("fay"))) fails e
      and e.message == "That call is no longer on your list."
  })
}

test "someone who answers during a call to them keeps their own answer" with test_tabs {
  play(() => {
    drill = drill_of_five()
    drill.volunteer(drill.ann)
    tab = drill.ann.open_tab("/check-in")
    tab.click("Call bo")
    drill.answer(drill.bo, :needs_help)
    expect becomes_true(2s, () => tab.has_text(css("dialog"), "no longer on your list"))
    wait(1s)
    tab.click("Safe, can come in")
    tab.click("Record")
    tab.click("Earlier calls (1)")
    expect tab.is_visible("You said: Safe, can come in. Their own answer stands.")
    expect standing_of(drill.bo).answer == :needs_help
  })
}

test "nobody reports on someone whom they weren't given, or takes back another's report" {
  play(() => {
    drill = drill_of_five()
    drill.volunteer(drill.ann)
    expect drill.record(drill.bo, each("bo", "fay"), :can_work) fails e
      and e.message == "You haven't been asked to phone that person."

    drill.volunteer(drill.bo)
    drill.record(drill.bo, "cy", :needs_help)
    expect drill.ann.send(Server.calling.take_back(drill.id, drill.id_of("cy"))) fails e
      and e.kind is :invalid
    expect standing_of(drill.cy).reported == :needs_help
  })
}

// Fay is a planner too. She gets no answer from Ann, and then settles Bo's call for help on the
// board.
fn settled_by_fay() -> (Drill, TestClient) {
  drill = drill_of_eight()
  drill.planner.send(Server.people.set_role(id_of(drill.planner, "fay"), :planner))
  fay = signed_in("fay")
  drill.volunteer(fay)
  drill.record(fay, "ann", :no_answer)
  drill.volunteer(drill.bo)
  drill.record(drill.bo, "ann", :needs_help, "Trapped")
  Drill { ..drill, planner: fay }.record_as_planner("ann", :cannot_work)
  (drill, fay)
}

test "a planner's second “safe” leaves a call for help settled, and settles no new one"
    with test_tabs {
  play(() => {
    (drill, fay) = settled_by_fay()
    tab = fay.open_tab("/check-in")
    tab.click(css("details summary"))
    tab.click("Update ann")
    tab.click("Safe, can come in")
    tab.click("Record")
    expect drill.person("ann").status is :can_work
      and drill.board().loose_ends.urgent_ids.is_empty()
    expect tab.is_visible("You said: Safe, can come in")

    drill.record(drill.bo, "ann", :needs_help)
    drill.record(fay, "ann", :can_work)
    expect drill.person("ann").status is :needs_help
  })
}

test "taking back a planner's second “safe” brings back the call for help that they had settled" {
  play(() => {
    (drill, fay) = settled_by_fay()
    drill.record(fay, "ann", :can_work)
    expect drill.person("ann").status is :can_work
    if each(true, false) {
      fay.send(Server.calling.take_back(drill.id, drill.id_of("ann")))
    } else {
      drill.planner.send(Server.follow_up.take_back(drill.case_of("ann")))
    }

    expect drill.person("ann").status is :needs_help and drill.person("ann").source == "bo"
  })
}

test "a hidden tab keeps up with the caller's list" with test_tabs {
  play(() => {
    drill = drill_of_five()
    drill.volunteer(drill.ann)
    tab = drill.ann.open_tab("/check-in")
    tab.hide()
    drill.answer(drill.bo, :can_work)
    wait(40s)
    expect tab.title() == "3 calls to make"
  })
}

test "the most silent branch is phoned first, and a tie goes to the first by name" {
  play(() => {
    bank = bank_with(joined: "ida")
    planner = bank.planner
    var covered = List<Text>(), at_aro = List<TestClient>()
    for branch in [Name("Churton"), "Brooklyn", "Aro"] {
      covered.push(add_branch(planner, branch, 1))
      for i in 0..10 {
        (name, branch_id) = (Name("{branch}{i}"), covered[covered.size - 1])
        if branch == "Aro" and i < 6 {
          at_aro.push(joined_at(name, branch_id))
        } else {
          add_person(planner, name, branch_id)
        }
      }
    }

    drill = bank.start(:ticked(covered))
    for employee in at_aro { drill.answer(employee, :can_work) }
    drill.volunteer(drill.ida)
    expect calls_of(drill.ida) == ["Churton0", "Churton1", "Brooklyn0", "Brooklyn1", "Brooklyn2"]
    drill.record(drill.ida, "Brooklyn0", :can_work)
    expect calls_of(drill.ida) == ["Churton0", "Churton1", "Churton2", "Brooklyn1", "Brooklyn2"]
  })
}
