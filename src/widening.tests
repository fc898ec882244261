import test_tabs { css }
import server/scenarios { kill, start, wait }
import ../share/status { Condition, Status }
import ./board { Person }
import ./main { play }
import ./scenes/accounts { mail_counts }
import ./scenes/drill { calls_of, end_roll_call }
import ./scenes/region { Region, add_branch_to, ask_for_callers_in, bring_into }
import ./scenes/screens { from_other_branches, overview, tick }
import ./scenes/staff_list { add_branch, move_person, remove_person, set_address }

with scenarios

test "adding a branch asks the rest of its staff, and a caller there gets no mail and no more time" {
  play(() => {
    region = Region.in_drill_of_petone()
    drill = region.drill
    drill.volunteer(region.fay)
    wait(10m)
    add_branch_to(region, region.nelson)
    expect region.missing() == "ann bo cy gus" and region.mailed() == "ann bo cy gus"
    expect calls_of(region.fay) == ["ann", "bo", "cy", "gus"]
    board = drill.board()
    expect board.branches.map(it => "{it.name}: {it.readiness.name}")
      == ["Nelson: can_open", "Petone: waiting"]
    expect board.from_other_branches.size == 0

    add_branch_to(region, region.nelson)
    expect drill.board() == board and region.mailed() == "ann bo cy gus"

    // Each look at the mail took 10 seconds.
    wait(5m - 20s - 2s)
    expect drill.person("fay").is_caller
    wait(4s)
    expect not drill.person("fay").is_caller and calls_of(region.fay).is_empty()
  })
}

test "one person is brought in without their branch, and changes to the list follow the coverage" {
  play(() => {
    region = Region.in_drill_of_petone()
    (drill, planner) = (region.drill, region.drill.planner)
    for _ in 0..2 { bring_into(region, "di") }
    expect region.missing() == "ann bo cy di" and region.mailed() == "ann bo cy di"

    move_person(region.drill.planner, "cy", region.nelson)
    move_person(region.drill.planner, "ed", region.petone)
    region.add("hal", region.nelson)
    board = drill.board()
    expect region.missing() == "ann bo cy di ed" and region.mailed() == "ann bo cy di ed"
    expect board.total.missing == 5
      and board.branches.map(it => "{it.name}: {it.tally.missing}") == ["Petone: 3"]
    expect board.people.filter(it => it.is_from_other_branch).map(it => it.name) == ["cy", "di"]
    expect remove_person(planner, "gus") fails e
      and e.message.contains("once the roll call has ended")
    expect set_address(region.drill.planner, "gus", "new") fails e
      and e.message.contains("has an account")
  })
}

test "bringing in someone who has asked for help, or their branch, changes nothing of theirs" {
  play(() => {
    region = Region.in_drill_of_petone()
    region.drill.answer(region.gus, :needs_help)
    gus = region.drill.person("gus")
    bring_into(region, "gus")
    expect region.drill.person("gus") == gus
    add_branch_to(region, region.nelson)
    expect region.drill.person("gus") == Person { ..gus, is_from_other_branch: false }
    expect region.mailed() == "ann bo cy fay"
  })
}

test "a roll call of the whole bank stays one when a branch is added" {
  play(() => {
    region = Region().start(:whole_bank)
    board = region.drill.board()
    add_branch_to(region, region.nelson)
    expect region.drill.board() == board
  })
}

test "an empty branch can be added, and then brings in whoever is put there" {
  play(() => {
    region = Region.in_drill_of_petone()
    otaki = add_branch(region.drill.planner, "Otaki", 1)
    add_branch_to(region, otaki)
    region.add("hal", otaki)
    expect region.missing() == "ann bo cy hal"
  })
}

test "widening is refused for what doesn't exist, and what was meant for an earlier roll call" {
  play(() => {
    region = Region.in_drill_of_petone()
    (planner, id) = (region.drill.planner, region.drill.id)
    expect add_branch_to(region, "gone") fails e and e.message.contains("has been deleted")
    expect planner.send(Server.widening.add_branches(id, [])) fails e
      and e.message == "Tick at least one branch."
    expect planner.send(Server.widening.bring_in(id, "gone")) fails e and e.kind is :not_found

    end_roll_call(planner, id)
    _ = region.start(:ticked([region.petone]))
    expect add_branch_to(region, region.nelson) fails e and e.message.contains("has ended")
    expect bring_into(region, "di") fails e and e.message.contains("has ended")
    expect region.missing() == "ann bo cy"
  })
}

test "an employee can't add a branch or bring in a colleague" {
  play(() => {
    region = Region.in_drill_of_petone()
    drill = region.drill
    call = each(
      Server.widening.add_branches(drill.id, [region.nelson]),
      Server.widening.bring_in(drill.id, drill.id_of("gus")),
    )
    for employee in [drill.ann, region.fay] {
      expect employee.send(call) fails e and e.kind is :forbidden
    }

    expect region.missing() == "ann bo cy"
  })
}

// ## Through the page

test "the planner adds a branch, and is told how many more people that asks" with test_tabs {
  play(() => {
    region = Region.in_drill_of_petone()
    region.drill.answer(region.fay, :can_work)
    tab = region.drill.planner.open_tab("/board")
    tab.click("Add branches")
    expect tab.texts(css(".choice-name")) == ["Karori", "Nelson"]
    tick(tab, "Nelson")
    expect tab.is_visible("1 more person will be asked.")
    tab.click("Add them")
    expect overview(tab) == [
      "Covered: Nelson, Petone",
      "0 4 0 1",
      "1 of 5 accounted for, 1 of 2 branches can open",
      "Nelson, Can open, Petone, Needs 2 more",
    ]
  })
}

test "the planner finds a visitor among those who aren't in it, and asks for callers"
    with test_tabs {
  play(() => {
    region = Region.in_drill_of_petone()
    region.drill.answer(region.fay, :can_work)
    tab = region.drill.planner.open_tab("/board")
    tab.click("Bring in a person")
    tab.type("Find a person", "nel")
    expect tab.texts(css("[role=option]")) == ["gus · Nelson · gus@example.com"]
    tab.type("Find a person", "Di")
    tab.click("di · Karori · di@example.com")
    tab.click("Bring them in")
    expect overview(tab)[3] == "Petone, Needs 2 more, From other branches"
    expect from_other_branches(tab)
      == ["2 people", "1 missing", "di", "Missing", "fay", "Safe, can come in"]
    expect tab.texts(css(".planners-call strong")) == ["ann", "bo", "cy", "di"]

    tab.click("Ask for callers")
    tab.click("Email them")
    expect tab.is_visible("1 person will get an email.") and region.mailed() == "ann bo cy di gus"
  })
}

test "a roll call of the whole bank offers no way to widen it" with test_tabs {
  play(() => {
    tab = Region().start(:whole_bank).drill.planner.open_tab("/board")
    expect not tab.is_visible(each("Add branches", "Bring in a person", "Ask for callers"))
  })
}

// ## Any steps, against a model
type Place = petone | karori | nelson
type Who = ann | bo | cy | di | ed | fay | gus

type Step =
  | ann_answers(Condition)
  | di_answers(Condition)
  | fay_answers(Condition)
  | add_branch(Place)
  | bring_in(Who)
  | move(Who, Place)
  | ask_for_callers
  | restart

type Steps = List<Step> where it.size <= 8

// `status` is none for someone who isn't in the roll call.
data Modeled { place: Place, status: Status? = none, mails: Int = 0 }

test "whatever happens, just those who should be are in it, are mailed and count at a branch" (
  first: Place,
  steps: Steps,
) {
  set_time_limit(10m)
  play(() => {
    bank = Region()
    ids = [bank.petone, bank.karori, bank.nelson]
    region = bank.start(:ticked([ids[Int(first)]]))
    places: [Place] = [:petone, :petone, :petone, :karori, :karori, :nelson, :nelson]
    var people = places.map(place => Modeled { place }), covered = Set<Place>()
    for step in [Step.add_branch(first)] + steps {
      take_step(region, ids, step)
      for i, who in Who.all {
        edit person = people[i]
        follow(edit person, who, step, edit covered)
      }

      expect_same(region, people, covered)
    }
  })
}

fn take_step(region: Region, ids: [Text], step: Step) {
  match step {
    :ann_answers(condition) => region.drill.answer(region.drill.ann, condition)
    :di_answers(condition) => region.drill.answer(region.di, condition)
    :fay_answers(condition) => region.drill.answer(region.fay, condition)
    :add_branch(place) => add_branch_to(region, ids[Int(place)])
    :bring_in(who) => bring_into(region, who.name)
    :move(who, place) => move_person(region.drill.planner, who.name, ids[Int(place)])
    :ask_for_callers => _ = ask_for_callers_in(region)
    :restart => {
      kill()
      start([])
    }
  }
}

fn follow(edit person: Modeled, who: Who, step: Step, edit covered: Set<Place>) {
  match (who, step) {
    (:ann, :ann_answers(said)) | (:di, :di_answers(said)) | (:fay, :fay_answers(said)) =>
      person.status = said.status()
    (_, :add_branch(place)) => _ = covered.add(place)
    (_, :move(moved, place)) if moved == who => person.place = place
    (_, :ask_for_callers) if person.status is none and who is not :ed => person.mails += 1
    else => {}
  }

  if person.status is none and (covered.has(person.place) or step == :bring_in(who)) {
    person.status = :missing
    person.mails += 1
  }
}

fn expect_same(region: Region, people: [Modeled], covered: Set<Place>) {
  expect mail_counts(region.since, Who.all.map(who => who.name)) == people.map(it => it.mails)
  board = region.drill.board()
  for i, who in Who.all {
    expect board.people.first_where(it => it.name == who.name)?.status == people[i].status
  }

  for place in Place.all {
    can_work = people.count(it => it.place == place and it.status == :can_work)
    card = board.branches.first_where(it => it.name.lower_ascii() == place.name)
    expect card?.tally.can_work == if covered.has(place) { some(can_work) } else { none }
  }

  expect board.from_other_branches.size
    == people.count(it => it.status is not none and not covered.has(it.place))
}
