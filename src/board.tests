import calls { ExportCall }
import test_tabs { BrowserTab, css }
import server/scenarios { Reply, TestClient, becomes_true, wait }
import ./calling
import ./check_in
import ./main { play }
import ./scenes/accounts { joined, signed_in }
import ./scenes/banks { bank_of_four, drill_of_eight, drill_of_five }
import ./scenes/drill { Drill, calls_of }
import ./scenes/orders { at_once, in_each_order }
import ./scenes/staff_list { add_branch, move_person }

with scenarios

test "a branch opens on people who are safe and can come in, and on nobody else" {
  play(() => {
    drill = drill_of_five()
    drill.volunteer(drill.ann)
    expect petone(drill) is :waiting
    drill.record(drill.ann, "bo", :can_work)
    expect petone(drill) is :can_open
    drill.answer(drill.bo, :needs_help)
    expect petone(drill) is :waiting
    drill.answer(drill.cy, :cannot_work)
    expect petone(drill) is :cannot_open
    drill.record(drill.ann, "fay", :can_work)
    expect drill.board().branches.map(it => it.readiness) == [:can_open, :cannot_open]
  })
}

test "someone who is moved during a roll call counts at their new branch alone" {
  play(() => {
    drill = drill_of_five()
    drill.answer(drill.ann, :can_work)
    _ = add_branch(drill.planner, "Porirua 10", 1)
    move_person(drill.planner, "ann", add_branch(drill.planner, "Porirua 9", 1))
    expect drill.board().branches.map(it => "{it.name}: {it.tally.can_work} of {it.tally.size}")
      == ["Karori: 0 of 2", "Petone: 0 of 2", "Porirua 9: 1 of 1", "Porirua 10: 0 of 0"]
  })
}

fn petone(drill: Drill) -> Readiness { drill.board().branches[1].readiness }

test "in whatever order they arrive, own answers stand and each missing person has one caller" {
  play(() => {
    drill = drill_of_five()
    changes = five_changes(drill)
    expect_outcome(drill, in_each_order(5, i => changes[i].0.post_call(changes[i].1)))
  })
}

test "when they arrive at once, own answers stand and each missing person has one caller" {
  play(() => {
    drill = drill_of_five()
    changes = five_changes(drill)
    expect_outcome(drill, at_once(5, i => changes[i].0.post_call(changes[i].1)))
  })
}

// Sets the drill up for them, and returns who is to send each.
fn five_changes(drill: Drill) -> List<(TestClient, ExportCall<()>)> {
  drill.volunteer(drill.ann)
  drill.answer(drill.cy, :can_work)
  [
    (drill.ann, Server.calling.record(drill.id, drill.id_of("bo"), :can_work, "")),
    (drill.bo, Server.check_in.answer(drill.id, :needs_help)),
    (drill.cy, Server.check_in.set_can_call(drill.id, true)),
    (drill.ann, Server.calling.record(drill.id, drill.id_of("fay"), :no_answer, "")),
    (drill.ann, Server.check_in.answer(drill.id, :needs_help)),
  ]
}

fn expect_outcome(drill: Drill, replies: [Reply]) {
  expect replies.all(reply => reply.status() == 200)
  expect drill.person("bo").status is :needs_help
  expect calls_of(drill.ann).is_empty() and calls_of(drill.cy) == ["fay", "gus"]
}

test "a call is recorded once, even if the server crashes or its disk fails" {
  set_time_limit(3m)
  play(() => {
    drill = drill_of_five()
    drill.volunteer(drill.ann)
    same_call = drill.ann.with_header("idempotency-key", "first-call")
    no_answer = Server.calling.record(drill.id, drill.id_of("fay"), :no_answer, "")
    _ = simulate(() => same_call.post_call(no_answer))
    same_call.send(no_answer)
    expect drill.person("fay").tries == 1 and drill.person("fay").caller_id is none
  })
}

// ## Through the page

test "a new planner is sent to list the staff, and can then start a roll call" with test_tabs {
  play(() => {
    tab = signed_in("admin").open_tab("/")
    expect tab.is_visible("Begin with your staff list")
    ann = joined("ann")
    tab.reload()
    tab.click("Start an earthquake roll call")
    tab.type("Message to everyone (optional)", "Stay home.")
    tab.click("Start now")
    expect tab.texts(css("h1")) == ["Earthquake roll call"]
    expect ann.open_tab("/").is_visible("Stay home.")
  })
}

test "the board follows the answers, in its totals, its branches and its table" with test_tabs {
  play(() => {
    drill = drill_of_five()
    tab = drill.planner.open_tab("/board")
    expect tab.texts(css(".totals dd")) == ["0", "5", "0", "0"]
    expect tab.texts(css(".branch .badge")) == ["Needs 1 more", "Needs 2 more"]
    expect tab.attribute(css(".totals + .bar .is-missing"), "style") == "width: 100%;"

    drill.volunteer(drill.ann)
    drill.record(drill.ann, "bo", :can_work)
    drill.record(drill.ann, "fay", :needs_help)
    expect becomes_true(2s, () => tab.texts(css(".totals dd")) == ["1", "2", "0", "2"])
    expect tab.attribute(css(".totals + .bar .is-needs_help"), "style") == "width: 20%;"
    drill.record(drill.ann, "gus", :cannot_work)
    expect becomes_true(2s, () => tab.texts(css(".totals dd")) == ["1", "1", "1", "2"])
    expect tab.texts(css(".progress span")) == ["4 of 5 accounted for", "1 of 2 branches can open"]
    expect tab.texts(css(".branch .badge")) == ["Can't open", "Can open"]
    expect tab.texts(css(".branch p")) == ["0 can come in, 1 needed", "2 can come in, 2 needed"]
    expect tab.texts(css(".branch small"))
      == ["1 needs help · 1 can't come in", "1 missing · 1 counted secondhand"]
    expect tab.attribute(css(".totals + .bar .is-can_work"), "style") == "width: 40%;"
    expect tab.attribute(css(".branch:first-child .bar i"), "style") == "inset-inline-start: 50%;"
    expect tab.attribute(css(".branch:first-child .is-cannot_work"), "style") == "width: 50%;"

    tab.click("Everyone")
    expect tab.texts(css("td.fact")).chunks(3).map(row => row.join(" | ")) == [
      "fay | Needs help | ann",
      "cy | Missing | ",
      "gus | Safe, can't come in | ann",
      "ann | Safe, can come in | Own answer",
      "bo | Safe, can come in | ann",
    ]
  })
}

const check_first = "Short without those in doubt. Check on them before opening."

// Ann and Bo say that they can come in, and then she reports that he needs help.
fn drill_with_bo_in_doubt() -> Drill {
  drill = bank_of_four().start()
  drill.volunteer(drill.ann)
  drill.volunteer(drill.bo)
  drill.record(drill.ann, "bo", :needs_help)
  drill
}

fn branch_card(tab: BrowserTab) -> List<Text> {
  wait(2s)
  tab.texts(css(".branch .badge, .branch p"))
}

test "a branch says how many are in doubt, and warns if it would be short without them"
    with test_tabs {
  play(() => {
    drill = drill_with_bo_in_doubt()
    tab = drill.planner.open_tab("/board")
    expect branch_card(tab) == ["Can open", "2 can come in (1 in doubt), 2 needed", check_first]
    expect calls_of(drill.bo) == ["cy"]

    drill.record(drill.bo, "cy", :can_work)
    expect branch_card(tab) == ["Can open", "3 can come in (1 in doubt), 2 needed"]
    drill.answer(drill.bo, :can_work)
    expect branch_card(tab) == ["Can open", "3 can come in, 2 needed"]
  })
}

test "only doubts about those who can come in are counted, even at a branch that's short"
    with test_tabs {
  play(() => {
    drill = drill_with_bo_in_doubt()
    drill.answer(drill.ann, :cannot_work)
    drill.record_as_planner("ann", :needs_help)
    tab = drill.planner.open_tab("/board")
    expect branch_card(tab) == ["Needs 1 more", "1 can come in (1 in doubt), 2 needed", check_first]
    drill.record_as_planner("bo", :can_work)
    expect branch_card(tab) == ["Needs 1 more", "1 can come in, 2 needed"]
  })
}

test "a past roll call shows a branch's doubts too" with test_tabs {
  play(() => {
    drill = drill_with_bo_in_doubt()
    drill.end_as_seen(drill.board())
    expect branch_card(drill.planner.open_tab("/history/{drill.id}"))
      == ["Can open", "2 can come in (1 in doubt), 2 needed", check_first]
  })
}

test "each missing person shows once, in the tree or on the planner's list" with test_tabs {
  play(() => {
    drill = drill_of_five()
    tab = drill.planner.open_tab("/board")
    expect tab.is_visible("Nobody is available to make calls.")
      and tab.is_visible("Yours to phone (5)")

    drill.volunteer(drill.ann)
    drill.record(drill.ann, "fay", :no_answer)
    drill.volunteer(drill.bo)
    wait(2s)
    expect tab.texts(css(".tree-name")) == ["ann", "cy", "gus", "bo", "fay"]
    expect tab.texts(css(".tree-detail"))
      == ["2 calls", "Petone", "Karori", "1 call", "Karori · 1 try"]
    expect tab.is_visible("2 callers have 3 people to phone.")
      and tab.is_visible("Yours to phone (0)")

    tab.click(css(".tree-name", text: "bo"))
    tab.click("Take off calls")
    tab.click("Close")
    expect tab.texts(css(".tree-name")) == ["ann", "cy", "gus"]
    expect tab.texts(css(".planners-call strong")) == ["fay"]
  })
}

test "the planner's list shows eight until they ask for all, and those who were tried come first"
    with test_tabs {
  play(() => {
    drill = drill_of_eight()
    drill.bring_in("ida")
    tab = drill.planner.open_tab("/board")
    expect tab.is_visible("Yours to phone (9)")
    expect yours_to_phone(tab) == "ann bo cy di ed fay gus hal"
    expect tab.texts(css(".planners-call small")).all(it => it.ends_with(" · Not tried yet"))
    tab.click("Show all 9")
    expect yours_to_phone(tab) == "ann bo cy di ed fay gus hal ida"
    tab.click("Show fewer")
    expect yours_to_phone(tab) == "ann bo cy di ed fay gus hal"

    drill.record_as_planner("ida", :no_answer)
    wait(1m)
    drill.record_as_planner("bo", :no_answer)
    wait(2s)
    expect yours_to_phone(tab) == "ida bo ann cy di ed fay gus"
  })
}

fn yours_to_phone(tab: BrowserTab) -> Text { tab.texts(css(".planners-call strong")).join(" ") }
