import server/scenarios { TestClient, checkpoint, wait }
import ../share/status { Condition }
import ./account { joined_at, signed_in }
import ./branches { add_branch }
import ./drill { Drill, calls_of }
import ./follow_up { case_of, record_as_planner }
import ./history
import ./main { play }
import ./roll_calls { end_roll_call }

with scenarios

pub data Bank { drill: Drill, fay: TestClient, ida: TestClient, petone: Text, karori: Text }

// A drill of Petone, which needs three of ann, bo, cy, di and ed, and of Karori, which needs one of
// fay, gus and hal. Nelson has ida. All have joined.
pub fn Bank.new() -> Bank {
  planner = signed_in("admin")
  (petone, karori) = (add_branch(planner, "Petone", 3), add_branch(planner, "Karori", 1))
  (ann, bo, cy) = (joined_at("ann", petone), joined_at("bo", petone), joined_at("cy", petone))
  for name in ["di", "ed"] { _ = joined_at(name, petone) }
  fay = joined_at("fay", karori)
  for name in ["gus", "hal"] { _ = joined_at(name, karori) }
  ida = joined_at("ida", add_branch(planner, "Nelson", 1))
  id = planner.send(Server.roll_calls.start(:drill, "", :ticked([petone, karori])))
  Bank { drill: Drill { id, planner, ann, bo, cy }, fay, ida, petone, karori }
}

// Ticks these people, as the board has them now.
pub fn ticks_for(drill: Drill, names: Str) -> Map<Text, Tick> {
  people = drill.board().people.filter(person => names.words().list().has(person.name))
  Map.of(people, person => {
    was_urgent = person.status is :needs_help or person.is_in_doubt
    (person.id, Tick { was_urgent, calls_for_help: person.calls_for_help })
  })
}

pub fn save(drill: Drill, ticks: Map<Text, Tick>, outcome: SafeOutcome = :can_work) -> Int {
  drill.planner.send(Server.branch_call.record(drill.id, ticks, outcome, ""))
}

pub fn timeline_of(drill: Drill, name: Str) -> List<Text> {
  file = drill.planner.send(Server.follow_up.file(drill.id, drill.id_of(name)))
  file.timeline.map(line => if line.note == "" { line.text } else { "{line.text} ({line.note})" })
}

const all_of_petone = "ann bo cy di ed"

test "the calls move on, and a caller gets no more time for those that take their place" {
  play(() => {
    Bank { drill, fay, .. } = Bank()
    drill.volunteer(fay)
    expect calls_of(fay) == ["ann", "bo", "cy", "di", "gus"]
    wait(10m)
    if each(true, false) {
      expect save(drill, ticks_for(drill, all_of_petone)) == 5
      expect calls_of(fay) == ["gus", "hal"]
    } else {
      expect save(drill, ticks_for(drill, "ann bo cy di gus")) == 5
      expect calls_of(fay) == ["ed", "hal"]
    }

    wait(5m - 2s)
    expect drill.person("fay").is_caller
    wait(4s)
    expect not drill.person("fay").is_caller and calls_of(fay).is_empty()
  })
}

test "it brings earlier reports up to date, and is taken back for one person at a time" {
  play(() => {
    Bank { drill, fay, .. } = Bank()
    drill.volunteer(fay)
    drill.record(fay, "ann", :cannot_work)
    if each(true, false) {
      _ = save(drill, ticks_for(drill, all_of_petone), :cannot_work)
    }

    _ = save(drill, ticks_for(drill, all_of_petone))
    expect drill.board().branches[1].tally.can_work == 5

    drill.planner.send(Server.follow_up.take_back(case_of(drill, "bo")))
    expect drill.person("bo").status is :missing and drill.board().branches[1].tally.can_work == 4
  })
}

test "someone's own answer stands, though they're recorded with the rest" {
  play(() => {
    drill = Drill()
    condition = each(Condition.cannot_work, :needs_help)
    drill.answer(drill.bo, condition)
    expect save(drill, ticks_for(drill, "ann bo")) == 2
    expect drill.person("bo").status == condition.status()
    expect timeline_of(drill, "bo").last() == "Planner phoned: Safe, can come in"
  })
}

test "it's refused with nobody ticked, with someone who isn't in it, or from an employee" {
  play(() => {
    drill = Bank().drill
    (board, ticks) = (drill.board(), ticks_for(drill, all_of_petone))
    expect save(drill, Map()) fails e and e.message == "Tick at least one person."
    request = Server.branch_call.record(drill.id, ticks, :can_work, "At the assembly point")
    expect drill.ann.send(request) fails e and e.kind is :forbidden

    var with_ida = copy ticks
    with_ida[drill.id_of("ida")] = Tick { was_urgent: false, calls_for_help: 0 }
    expect save(drill, with_ida) fails e and e.message == "That person isn't in this roll call."
    expect drill.board() == board and timeline_of(drill, "ann").is_empty()
  })
}

test "what was meant for one drill lands in neither once that has ended" {
  play(() => {
    Bank { drill, petone, .. } = Bank()
    ticks = ticks_for(drill, all_of_petone)
    end_roll_call(drill.planner, drill.id)
    _ = drill.planner.send(Server.roll_calls.start(:drill, "", :ticked([petone])))
    expect save(drill, ticks) fails e and e.message.contains("That roll call has ended")
    expect drill.board().total.missing == 5
    expect drill.planner.send(Server.history.one(drill.id)).board.total.missing == 8
  })
}

type Earlier = nothing | own_safe_answer | call_for_help

test "a call for help that came after its person was ticked stops the save, until it's seen" {
  play(() => {
    drill = Drill()
    drill.volunteer(drill.ann)
    match each(Earlier.all) {
      :nothing => {}
      :own_safe_answer => drill.answer(drill.cy, :can_work)
      :call_for_help => drill.record(drill.ann, "cy", :needs_help)
    }

    ticks = ticks_for(drill, "bo cy")
    drill.record(drill.ann, "cy", :needs_help)
    board = drill.board()
    expect save(drill, ticks) fails e and e.message.starts_with("cy may need help")
    expect drill.board() == board

    expect save(drill, ticks_for(drill, "bo cy")) == 2
    expect drill.board().loose_ends.urgent_ids.is_empty()
  })
}

test "so does an old call for help that's back, because what settled it was taken back" {
  play(() => {
    drill = Drill()
    drill.volunteer(drill.ann)
    drill.record(drill.ann, "cy", :needs_help)
    record_as_planner(drill, "cy", :can_work)
    ticks = ticks_for(drill, "bo cy")
    drill.planner.send(Server.follow_up.take_back(case_of(drill, "cy")))
    expect save(drill, ticks) fails e and e.message.starts_with("cy may need help")
  })
}

test "a call for help doesn't stop it if its person isn't ticked, or has since said they're safe" {
  play(() => {
    drill = Drill()
    ticks = ticks_for(drill, "ann bo")
    drill.answer(drill.cy, :needs_help)
    drill.answer(drill.bo, :needs_help)
    drill.answer(drill.bo, :can_work)
    expect save(drill, ticks) == 2 and drill.person("cy").status is :needs_help
  })
}
