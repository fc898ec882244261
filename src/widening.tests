import test_tabs { css }
import server/scenarios { kill, start, wait }
import ../share/status { Condition, Status }
import ./board { Person }
import ./main { play }
import ./scenes/accounts { mail_counts }
import ./scenes/banks { bank_of_seven, drill_of_petone }
import ./scenes/drill { Drill, calls_of, end_roll_call }
import ./scenes/screens { from_other_branches, overview, tick }
import ./scenes/staff_list { add_branch, add_person, move_person, remove_person, set_address }

with scenarios

test "adding a branch asks the rest of its staff, and a caller there gets no mail and no more time" {
  play(() => {
    drill = drill_of_petone()
    drill.volunteer(drill.ida)
    wait(10m)
    drill.widen_to(drill.nelson)
    expect drill.missing() == "ann bo cy jay" and drill.mailed() == "ann bo cy jay"
    expect calls_of(drill.ida) == ["ann", "bo", "cy", "jay"]
    board = drill.board()
    expect board.branches.map(it => "{it.name}: {it.readiness.name}")
      == ["Nelson: can_open", "Petone: waiting"]
    expect board.from_other_branches.size == 0

    drill.widen_to(drill.nelson)
    expect drill.board() == board and drill.mailed() == "ann bo cy jay"

    // Each look at the mail took 10 seconds.
    wait(5m - 20s - 2s)
    expect drill.person("ida").is_caller
    wait(4s)
    expect not drill.person("ida").is_caller and calls_of(drill.ida).is_empty()
  })
}

test "one person is brought in without their branch, and changes to the list follow the coverage" {
  play(() => {
    drill = drill_of_petone()
    planner = drill.planner
    for _ in 0..2 { drill.bring_in("fay") }
    expect drill.missing() == "ann bo cy fay" and drill.mailed() == "ann bo cy fay"

    move_person(drill.planner, "cy", drill.nelson)
    move_person(drill.planner, "gus", drill.petone)
    add_person(drill.planner, "lee", drill.nelson)
    board = drill.board()
    expect drill.missing() == "ann bo cy fay gus" and drill.mailed() == "ann bo cy fay gus"
    expect board.total.missing == 5
      and board.branches.map(it => "{it.name}: {it.tally.missing}") == ["Petone: 3"]
    expect board.people.filter(it => it.is_from_other_branch).map(it => it.name) == ["cy", "fay"]
    expect remove_person(planner, "jay") fails e
      and e.message.contains("once the roll call has ended")
    expect set_address(drill.planner, "jay", "new") fails e and e.message.contains("has an account")
  })
}

test "bringing in someone who has asked for help, or their branch, changes nothing of theirs" {
  play(() => {
    drill = drill_of_petone()
    drill.answer(drill.jay, :needs_help)
    jay = drill.person("jay")
    drill.bring_in("jay")
    expect drill.person("jay") == jay
    drill.widen_to(drill.nelson)
    expect drill.person("jay") == Person { ..jay, is_from_other_branch: false }
    expect drill.mailed() == "ann bo cy ida"
  })
}

test "a roll call of the whole bank stays one when a branch is added" {
  play(() => {
    drill = bank_of_seven().start(:whole_bank)
    board = drill.board()
    drill.widen_to(drill.nelson)
    expect drill.board() == board
  })
}

test "an empty branch can be added, and then brings in whoever is put there" {
  play(() => {
    drill = drill_of_petone()
    otaki = add_branch(drill.planner, "Otaki", 1)
    drill.widen_to(otaki)
    add_person(drill.planner, "lee", otaki)
    expect drill.missing() == "ann bo cy lee"
  })
}

test "widening is refused for what doesn't exist, and what was meant for an earlier roll call" {
  play(() => {
    drill = drill_of_petone()
    (planner, id) = (drill.planner, drill.id)
    expect drill.widen_to("gone") fails e and e.message.contains("has been deleted")
    expect planner.send(Server.widening.add_branches(id, [])) fails e
      and e.message == "Tick at least one branch."
    expect planner.send(Server.widening.bring_in(id, "gone")) fails e and e.kind is :not_found

    end_roll_call(planner, id)
    _ = drill.start(:ticked([drill.petone]))
    expect drill.widen_to(drill.nelson) fails e and e.message.contains("has ended")
    expect drill.bring_in("fay") fails e and e.message.contains("has ended")
    expect drill.missing() == "ann bo cy"
  })
}

test "an employee can't add a branch or bring in a colleague" {
  play(() => {
    drill = drill_of_petone()
    call = each(
      Server.widening.add_branches(drill.id, [drill.nelson]),
      Server.widening.bring_in(drill.id, drill.id_of("jay")),
    )
    for employee in [drill.ann, drill.ida] {
      expect employee.send(call) fails e and e.kind is :forbidden
    }

    expect drill.missing() == "ann bo cy"
  })
}

// ## Through the page

test "the planner adds a branch, and is told how many more people that asks" with test_tabs {
  play(() => {
    drill = drill_of_petone()
    drill.answer(drill.ida, :can_work)
    tab = drill.planner.open_tab("/board")
    tab.click("Add branches")
    expect tab.texts(css(".choice-name")) == ["Karori", "Nelson"]
    tick(tab, "Nelson")
    expect tab.is_visible("1 more person will be asked.")
    tab.click("Add them")
    expect overview(tab) == [
      "Covered: Nelson, Petone",
      "0 4 0 1",
      "1 of 5 accounted for, 1 of 2 branches can open",
      "Nelson, Can open, Petone, Needs 2 more",
    ]
  })
}

test "the planner finds a visitor among those who aren't in it, and asks for callers"
    with test_tabs {
  play(() => {
    drill = drill_of_petone()
    drill.answer(drill.ida, :can_work)
    tab = drill.planner.open_tab("/board")
    tab.click("Bring in a person")
    tab.type("Find a person", "nel")
    expect tab.texts(css("[role=option]")) == ["jay · Nelson · jay@example.com"]
    tab.type("Find a person", "Fay")
    tab.click("fay · Karori · fay@example.com")
    tab.click("Bring them in")
    expect overview(tab)[3] == "Petone, Needs 2 more, From other branches"
    expect from_other_branches(tab)
      == ["2 people", "1 missing", "fay", "Missing", "ida", "Safe, can come in"]
    expect tab.texts(css(".planners-call strong")) == ["ann", "bo", "cy", "fay"]

    tab.click("Ask for callers")
    tab.click("Email them")
    expect tab.is_visible("1 person will get an email.") and drill.mailed() == "ann bo cy fay jay"
  })
}

test "a roll call of the whole bank offers no way to widen it" with test_tabs {
  play(() => {
    tab = bank_of_seven().start(:whole_bank).planner.open_tab("/board")
    expect not tab.is_visible(each("Add branches", "Bring in a person", "Ask for callers"))
  })
}

// ## Any steps, against a model
type Place = petone | karori | nelson
type Who = ann | bo | cy | fay | gus | ida | jay

type Step =
  | ann_answers(Condition)
  | fay_answers(Condition)
  | ida_answers(Condition)
  | add_branch(Place)
  | bring_in(Who)
  | move(Who, Place)
  | ask_for_callers
  | restart

type Steps = List<Step> where it.size <= 8

// `status` is none for someone who isn't in the roll call.
data Modeled { place: Place, status: Status? = none, mails: Int = 0 }

test "whatever happens, just those who should be are in it, are mailed and count at a branch" (
  first: Place,
  steps: Steps,
) {
  set_time_limit(10m)
  play(() => {
    bank = bank_of_seven()
    ids = [bank.petone, bank.karori, bank.nelson]
    drill = bank.start(:ticked([ids[Int(first)]]))
    places: [Place] = [:petone, :petone, :petone, :karori, :karori, :nelson, :nelson]
    var people = places.map(place => Modeled { place }), covered = Set<Place>()
    for step in [Step.add_branch(first)] + steps {
      take_step(drill, ids, step)
      for i, who in Who.all {
        edit person = people[i]
        follow(edit person, who, step, edit covered)
      }

      expect_same(drill, people, covered)
    }
  })
}

fn take_step(drill: Drill, ids: [Text], step: Step) {
  match step {
    :ann_answers(condition) => drill.answer(drill.ann, condition)
    :fay_answers(condition) => drill.answer(drill.fay, condition)
    :ida_answers(condition) => drill.answer(drill.ida, condition)
    :add_branch(place) => drill.widen_to(ids[Int(place)])
    :bring_in(who) => drill.bring_in(who.name)
    :move(who, place) => move_person(drill.planner, who.name, ids[Int(place)])
    :ask_for_callers => _ = drill.ask_for_callers()
    :restart => {
      kill()
      start([])
    }
  }
}

fn follow(edit person: Modeled, who: Who, step: Step, edit covered: Set<Place>) {
  match (who, step) {
    (:ann, :ann_answers(said)) | (:fay, :fay_answers(said)) | (:ida, :ida_answers(said)) =>
      person.status = said.status()
    (_, :add_branch(place)) => _ = covered.add(place)
    (_, :move(moved, place)) if moved == who => person.place = place
    (_, :ask_for_callers) if person.status is none and who is not :gus => person.mails += 1
    else => {}
  }

  if person.status is none and (covered.has(person.place) or step == :bring_in(who)) {
    person.status = :missing
    person.mails += 1
  }
}

fn expect_same(drill: Drill, people: [Modeled], covered: Set<Place>) {
  expect mail_counts(drill.since, Who.all.map(who => who.name)) == people.map(it => it.mails)
  board = drill.board()
  for i, who in Who.all {
    expect board.people.first_where(it => it.name == who.name)?.status == people[i].status
  }

  for place in Place.all {
    can_work = people.count(it => it.place == place and it.status == :can_work)
    card = board.branches.first_where(it => it.name.lower_ascii() == place.name)
    expect card?.tally.can_work == if covered.has(place) { some(can_work) } else { none }
  }

  expect board.from_other_branches.size
    == people.count(it => it.status is not none and not covered.has(it.place))
}
