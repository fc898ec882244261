import test_tabs { BrowserTab, css }
import server/scenarios { becomes_true, checkpoint, wait }
import ../share/status { Condition }
import ./calling
import ./follow_up
import ./history
import ./main { play }
import ./roll_calls
import ./scenes/accounts { invited }
import ./scenes/banks { drill_of_eight, drill_of_five }
import ./scenes/drill { Drill, calls_of, end_roll_call }
import ./scenes/staff_list { add_person, move_person }

with scenarios

const all_of_petone = "ann bo cy di ed"

test "the calls move on, and a caller gets no more time for those that take their place" {
  play(() => {
    drill = drill_of_eight()
    drill.volunteer(drill.fay)
    expect calls_of(drill.fay) == ["ann", "bo", "cy", "di", "gus"]
    wait(10m)
    if each(true, false) {
      expect drill.save_ticks(drill.ticks_for(all_of_petone)) == 5
      expect calls_of(drill.fay) == ["gus", "hal"]
    } else {
      expect drill.save_ticks(drill.ticks_for("ann bo cy di gus")) == 5
      expect calls_of(drill.fay) == ["ed", "hal"]
    }

    wait(5m - 2s)
    expect drill.person("fay").is_caller
    wait(4s)
    expect not drill.person("fay").is_caller and calls_of(drill.fay).is_empty()
  })
}

test "it brings earlier reports up to date, and is taken back for one person at a time" {
  play(() => {
    drill = drill_of_eight()
    drill.volunteer(drill.fay)
    drill.record(drill.fay, "ann", :cannot_work)
    if each(true, false) {
      _ = drill.save_ticks(drill.ticks_for(all_of_petone), :cannot_work)
    }

    _ = drill.save_ticks(drill.ticks_for(all_of_petone))
    expect drill.board().branches[1].tally.can_work == 5

    drill.planner.send(Server.follow_up.take_back(drill.case_of("bo")))
    expect drill.person("bo").status is :missing and drill.board().branches[1].tally.can_work == 4
  })
}

test "someone's own answer stands, though they're recorded with the rest" {
  play(() => {
    drill = drill_of_five()
    condition = each(Condition.cannot_work, :needs_help)
    drill.answer(drill.bo, condition)
    expect drill.save_ticks(drill.ticks_for("ann bo")) == 2
    expect drill.person("bo").status == condition.status()
    expect drill.timeline_of("bo").last() == "Planner phoned: Safe, can come in"
  })
}

test "it's refused with nobody ticked, with someone who isn't in it, or from an employee" {
  play(() => {
    drill = drill_of_eight()
    (board, ticks) = (drill.board(), drill.ticks_for(all_of_petone))
    expect drill.save_ticks(Map()) fails e and e.message == "Tick at least one person."
    request = Server.branch_call.record(drill.id, ticks, :can_work, "At the assembly point")
    expect drill.ann.send(request) fails e and e.kind is :forbidden

    var with_ida = copy ticks
    with_ida[drill.id_of("ida")] = Tick { was_urgent: false, calls_for_help: 0 }
    expect drill.save_ticks(with_ida) fails e
      and e.message == "That person isn't in this roll call."
    expect drill.board() == board and drill.timeline_of("ann").is_empty()
  })
}

test "what was meant for one drill lands in neither once that has ended" {
  play(() => {
    drill = drill_of_eight()
    ticks = drill.ticks_for(all_of_petone)
    end_roll_call(drill.planner, drill.id)
    _ = drill.planner.send(Server.roll_calls.start(:drill, "", :ticked([drill.petone])))
    expect drill.save_ticks(ticks) fails e and e.message.contains("That roll call has ended")
    expect drill.board().total.missing == 5
    expect drill.planner.send(Server.history.one(drill.id)).board.total.missing == 8
  })
}

type Earlier = nothing | own_safe_answer | call_for_help

test "a call for help that came after its person was ticked stops the save, until it's seen" {
  play(() => {
    drill = drill_of_five()
    drill.volunteer(drill.ann)
    match each(Earlier.all) {
      :nothing => {}
      :own_safe_answer => drill.answer(drill.cy, :can_work)
      :call_for_help => drill.record(drill.ann, "cy", :needs_help)
    }

    ticks = drill.ticks_for("bo cy")
    drill.record(drill.ann, "cy", :needs_help)
    board = drill.board()
    expect drill.save_ticks(ticks) fails e and e.message.starts_with("cy may need help")
    expect drill.board() == board

    expect drill.save_ticks(drill.ticks_for("bo cy")) == 2
    expect drill.board().loose_ends.urgent_ids.is_empty()
  })
}

test "so does an old call for help that's back, because what settled it was taken back" {
  play(() => {
    drill = drill_of_five()
    drill.volunteer(drill.ann)
    drill.record(drill.ann, "cy", :needs_help)
    drill.record_as_planner("cy", :can_work)
    ticks = drill.ticks_for("bo cy")
    drill.planner.send(Server.follow_up.take_back(drill.case_of("cy")))
    expect drill.save_ticks(ticks) fails e and e.message.starts_with("cy may need help")
  })
}

test "a call for help doesn't stop it if its person isn't ticked, or has since said they're safe" {
  play(() => {
    drill = drill_of_five()
    ticks = drill.ticks_for("ann bo")
    drill.answer(drill.cy, :needs_help)
    drill.answer(drill.bo, :needs_help)
    drill.answer(drill.bo, :can_work)
    expect drill.save_ticks(ticks) == 2 and drill.person("cy").status is :needs_help
  })
}

// ## Through the page

fn open_form(drill: Drill) -> BrowserTab {
  tab = drill.planner.open_tab("/board")
  tab.click("Record for several at Petone")
  tab
}

fn choose(tab: BrowserTab, outcome: SafeOutcome) { tab.click(css("input[value={outcome.name}]")) }

fn ticked_names(tab: BrowserTab) -> Text {
  tab.texts(css(".tick strong")).filter(name => tab.is_checked(name)).join(" ")
}

// The verdict and figures on Karori's card, and then those on Petone's.
fn cards(tab: BrowserTab) -> List<Text> {
  tab.texts(css(".branch .badge, .branch > p, .branch > small"))
}

test "a call about the whole branch needs no ticking, and mails nobody" with test_tabs {
  play(() => {
    drill = drill_of_eight()
    wait(1m)
    (since, tab) = (checkpoint(), open_form(drill))
    expect ticked_names(tab) == all_of_petone
    expect tab.texts(css(".outcome")) == ["Safe, can come in", "Safe, can't come in"]
    choose(tab, :can_work)
    tab.type("Note (optional)", "At the assembly point")
    tab.click("Save for 5 of 5")
    expect tab.is_visible("5 people were recorded.") and tab.count(css("dialog")) == 0
    expect cards(tab)[3..] == ["Can open", "5 can come in, 3 needed", "5 counted secondhand"]
    expect tab.texts(css(".totals dd")) == ["0", "3", "0", "5"]
    for name in all_of_petone.words() {
      expect drill.timeline_of(name)
        == ["Planner phoned: Safe, can come in (At the assembly point)"]
    }

    wait(1m)
    expect since.outgoing_calls("MAIL").is_empty()
  })
}

test "someone who is unticked is still missing, and nothing is said of them" with test_tabs {
  play(() => {
    drill = drill_of_eight()
    tab = open_form(drill)
    tab.click("ed")
    choose(tab, :cannot_work)
    tab.click("Save for 4 of 5")
    expect tab.is_visible("4 people were recorded.")
    expect drill.person("ed").status is :missing and drill.timeline_of("ed").is_empty()
    expect cards(tab)[3..]
      == ["Can't open", "0 can come in, 3 needed", "1 missing · 4 can't come in"]
  })
}

test "answers, tries and moves while the form is open don't stop the first press" with test_tabs {
  play(() => {
    drill = drill_of_eight()
    drill.volunteer(drill.fay)
    tab = open_form(drill)
    choose(tab, :can_work)

    // The news comes either before the press, or while the save is on its way.
    is_overtaken = each(true, false)
    if is_overtaken {
      tab.set_network(:late_request(5s))
      tab.click("Save for 5 of 5")
    }

    drill.answer(drill.bo, :can_work)
    drill.record(drill.fay, "cy", :no_answer)
    add_person(drill.planner, "jo", drill.petone)
    move_person(drill.planner, "ed", drill.karori)
    expect drill.person("ann").status is :missing
    wait(6s)
    if not is_overtaken { tab.click("Save for 5 of 5") }

    expect tab.is_visible("5 people were recorded.")
    expect drill.person("jo").status is :missing
    expect drill.board().branches.map(it => "{it.name}: {it.tally.can_work}")
      == ["Karori: 2", "Petone: 4"]
  })
}

test "the form says who has moved or answered, and isn't saved without an outcome or a tick"
    with test_tabs {
  play(() => {
    drill = drill_of_eight()
    tab = open_form(drill)
    drill.answer(drill.bo, :cannot_work)
    move_person(drill.planner, "ed", drill.karori)
    wait(2s)
    expect tab.texts(css(".tick small")) == ["Their own answer stands", "Now at Karori"]

    board = drill.board()
    tab.click("Save for 5 of 5")
    for name in all_of_petone.words() { tab.click(name) }
    choose(tab, :can_work)
    tab.click("Save for 0 of 5")
    expect tab.is_visible("Tick at least one person.") and drill.board() == board
  })
}

test "only covered branches have the button, and only on the open board" with test_tabs {
  play(() => {
    drill = drill_of_eight()
    drill.answer(drill.ida, :can_work)
    tab = drill.planner.open_tab("/board")
    expect tab.texts(css(".branch h3")) == ["Karori", "Petone", "From other branches"]
    expect tab.texts(css(".branch button")) == List.filled(2, "Record for several")
    expect tab.count(css(".other-branches button")) == 0

    end_roll_call(drill.planner, drill.id)
    tab.visit("/history/{drill.id}")
    expect tab.count(css(".branch")) == 3 and tab.count(css(".branch button")) == 0
  })
}

test "a form goes with its drill, and the next drill's starts blank" with test_tabs {
  play(() => {
    drill = drill_of_eight()
    (other_planner, tab) = (invited("pat").0, open_form(drill))
    tab.click("ed")
    choose(tab, :can_work)
    tab.type("Note (optional)", "At the assembly point")
    end_roll_call(other_planner, drill.id)
    _ = other_planner.send(Server.roll_calls.start(:drill, "", :ticked([drill.petone])))
    wait(2s)
    expect tab.count(css("dialog")) == 0 and drill.board().total.missing == 5

    tab.click("Record for several at Petone")
    expect ticked_names(tab) == all_of_petone and tab.value("Note (optional)") == ""
    expect tab.count(css(".outcome :checked")) == 0
  })
}

test "whoever needs help or is in doubt starts unticked, and can be ticked by hand" with test_tabs {
  play(() => {
    drill = drill_of_eight()
    drill.volunteer(drill.fay)
    drill.record(drill.fay, "ann", :needs_help, "Under a desk")
    drill.answer(drill.bo, :can_work)
    drill.record(drill.fay, "bo", :needs_help)
    drill.answer(drill.cy, :needs_help)
    tab = open_form(drill)
    expect ticked_names(tab) == "di ed"
    expect tab.texts(css(".tick .written")) == ["fay: Under a desk"]
    expect tab.is_visible("Not ticked, because of a call for help: ann, bo, cy")

    choose(tab, :can_work)
    if each(true, false) {
      tab.click("Save for 2 of 5")
      expect tab.texts(css(".urgent strong")) == ["ann", "bo", "cy"]
    } else {
      tab.click("ann")
      tab.click("Save for 3 of 5")
      expect tab.texts(css(".urgent strong")) == ["bo", "cy"]
    }
  })
}

test "a call for help while the form is open unticks its person, and the rest is kept"
    with test_tabs {
  play(() => {
    drill = drill_of_eight()
    drill.volunteer(drill.fay)
    tab = open_form(drill)
    tab.click("ed")
    choose(tab, :can_work)
    tab.type("Note (optional)", "Outside")
    if each(true, false) {
      tab.set_network(:late_request(5s))
      tab.click("Save for 4 of 5")
      drill.record(drill.fay, "cy", :needs_help)
      wait(6s)
      expect tab.screen().contains("cy may need help, so nothing was saved.")
    } else {
      drill.record(drill.fay, "cy", :needs_help)
    }

    wait(2s)
    expect ticked_names(tab) == "ann bo di"
    expect tab.is_visible("Not ticked, because of a call for help: cy")
    tab.click("Save for 3 of 5")
    expect tab.is_visible("3 people were recorded.") and drill.person("cy").status is :needs_help
    expect drill.timeline_of("di") == ["Planner phoned: Safe, can come in (Outside)"]
  })
}

test "no tick comes back by itself when a call for help is taken back" with test_tabs {
  play(() => {
    drill = drill_of_eight()
    drill.volunteer(drill.fay)
    drill.record(drill.fay, "ann", :needs_help)
    tab = open_form(drill)
    drill.record(drill.fay, "bo", :needs_help)
    for name in ["ann", "bo"] {
      drill.fay.send(Server.calling.take_back(drill.id, drill.id_of(name)))
    }

    wait(2s)
    expect ticked_names(tab) == "cy di ed"
    tab.click("bo")
    expect ticked_names(tab) == "bo cy di ed"
  })
}

test "a save whose reply is lost is recorded once" with test_tabs {
  play(() => {
    drill = drill_of_five()
    tab = open_form(drill)
    choose(tab, :can_work)
    tab.set_network(:lost_reply(1))
    tab.click("Save for 3 of 3")
    expect becomes_true(10s, () => tab.is_visible("3 people were recorded."))
    expect drill.timeline_of("ann") == ["Planner phoned: Safe, can come in"]
  })
}
