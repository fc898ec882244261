import calls { Edit }
import test_tabs { css }
import server/scenarios { wait }
import ./branches
import ./calling
import ./main { play }
import ./scenes/accounts { signed_in }
import ./scenes/banks { drill_of_five }
import ./scenes/drill { Drill, end_roll_call, start_drill }
import ./scenes/staff_list { remove_person }

with scenarios

test "a past roll call stays as it ended, though the staff and the branches change" with test_tabs {
  play(() => {
    drill = drill_of_five()
    planner = drill.planner
    drill.volunteer(drill.ann)
    drill.record(drill.ann, "fay", :can_work, "At her sister's")
    drill.answer(drill.bo, :needs_help)
    wait(2h)
    drill.end_as_seen(drill.board())

    remove_person(planner, "fay")
    karori = copy planner.send(Server.branches.list())[0]
    larger = branches.Details { name: "Karori Mall", needed: 9 }
    _ = planner.send(Server.branches.update(karori.id, Edit.of(karori.details, larger)))

    tab = planner.open_tab("/history")
    expect tab.texts(css("td.fact")) == ["Drill", "2h", "3 of 5", "1", "1 of 2"]
    tab.click("Drill")
    expect tab.texts(css(".totals dd")) == ["1", "2", "0", "2"]
    expect tab.texts(css(".branch h3, .branch .badge"))
      == ["Karori", "Can open", "Petone", "Needs 1 more"]
    tab.click("fay")
    expect tab.texts(css(".timeline span")) == ["ann phoned: Safe, can come in"]
    expect not tab.is_visible("Record")
  })
}

test "the next roll call starts with no answers, no callers and no right to report" {
  play(() => {
    var drill = drill_of_five()
    drill.volunteer(drill.ann)
    end_roll_call(drill.planner, drill.id)
    expect drill.record(drill.ann, "fay", :can_work) fails e and e.message.contains("has ended")

    drill.id = start_drill(drill.planner)
    expect drill.board().people
      .all(person => person.status is :missing and person.caller_id is none)
    expect drill.ann.send(Server.calling.list()) == calling.CallList {}
    expect drill.record(drill.ann, "fay", :can_work) fails e and e.kind is :forbidden
  })
}

test "an empty history and a wrong link are explained" with test_tabs {
  play(() => {
    tab = signed_in("admin").open_tab("/history")
    expect tab.is_visible("No roll call has ended yet")
    tab.visit("/history/nothing")
    expect tab.is_visible("There's no such roll call.")
  })
}
