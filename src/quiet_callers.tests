import tasks
import test_tabs { css }
import server/scenarios { kill, move_clock, set_disk_fault, start, wait }
import ../share/status { Condition, Outcome }
import ./calling
import ./check_in
import ./main { play }
import ./people
import ./scenes/accounts { id_of, signed_in }
import ./scenes/banks { drill_of_eight, drill_of_five }
import ./scenes/drill { Drill, calls_of }
import ./scenes/staff_list { add_person }

with scenarios

test "a caller who is quiet for 15 minutes loses their calls, even across a restart"
    with test_tabs {
  play(() => {
    drill = drill_of_five()
    drill.volunteer(drill.ann)
    wait(10m)
    drill.volunteer(drill.bo)
    kill()
    start([])
    wait(4m)
    expect calls_of(drill.ann) == ["fay", "gus"]
    wait(2m)
    expect calls_of(drill.ann).is_empty() and calls_of(drill.bo) == ["cy", "fay", "gus"]

    tab = drill.ann.open_tab("/check-in")
    expect tab.is_visible("Your calls were passed on, in case you'd lost touch.")
    tab.click("I can make calls")
    expect tab.texts(css(".to-phone strong")) == ["cy"]
  })
}

test "a caller who is working through their list keeps the rest of it" {
  play(() => {
    drill = drill_of_five()
    drill.volunteer(drill.ann)
    wait(10m)
    drill.ann.send(Server.calling.open(drill.id, drill.id_of("bo")))
    wait(10m)
    drill.record(drill.ann, "bo", :can_work)
    wait(10m)
    expect calls_of(drill.ann) == ["cy", "fay", "gus"]
  })
}

test "a caller whose account is disabled loses their calls at once" {
  play(() => {
    drill = drill_of_five()
    drill.volunteer(drill.ann)
    drill.volunteer(drill.bo)
    drill.planner.send(Server.people.set_disabled(id_of(drill.planner, "ann"), true))
    expect calls_of(drill.bo) == ["cy", "fay", "gus"]
  })
}

// ## One more is missing than a caller has room for
const first_five: List<Text> = ["bo", "cy", "di", "fay", "gus"]

// The drill starts at 9:00, when Hal says that he's safe and Ann volunteers.
fn ann_has_five_calls() -> Drill {
  drill = drill_of_eight()
  say_safe(drill, ["hal"])
  drill.volunteer(drill.ann)
  expect calls_of(drill.ann) == first_five and planners_calls(drill) == ["ed"]
  drill
}

// Waits until this long after 9:00.
fn wait_until(drill: Drill, past_nine: Duration) {
  wait(drill.board().roll_call.started_at + past_nine - Clock.now())
}

fn say_safe(drill: Drill, names: [Text]) {
  for name in names { drill.answer(signed_in(name), :can_work) }
}

fn planners_calls(drill: Drill) -> List<Text> {
  drill.board().people
    .filter(it => it.status is :missing and it.caller_id is none)
    .map(it => it.name)
}

// Whether they're off calls, and their timeline says this many times that they went quiet.
fn went_quiet(drill: Drill, name: Str, times: Int = 1) -> Bool {
  not drill.person(name).is_caller
    and drill.timeline_of(name).count(line => line.starts_with("Went quiet")) == times
}

test "a silent caller gets no more time from a new list, until they volunteer again" {
  play(() => {
    drill = ann_has_five_calls()
    wait_until(drill, 14m)
    say_safe(drill, first_five)
    expect calls_of(drill.ann) == ["ed"]
    if each(false, true) {
      wait_until(drill, 14m + 30s)
      kill()
      start([])
    }

    wait_until(drill, 16m)
    expect went_quiet(drill, "ann") and planners_calls(drill) == ["ed"]

    wait_until(drill, 20m)
    drill.ann.send(Server.check_in.set_can_call(drill.id, true))
    wait_until(drill, 34m)
    expect calls_of(drill.ann) == ["ed"]
    wait_until(drill, 36m)
    expect went_quiet(drill, "ann", times: 2)
  })
}

test "whoever takes over from a silent caller has 15 minutes from then" {
  play(() => {
    drill = ann_has_five_calls()
    wait_until(drill, 14m)
    say_safe(drill, first_five)
    drill.bo.send(Server.check_in.set_can_call(drill.id, true))
    wait_until(drill, 14m + 55s)
    expect calls_of(drill.ann) == ["ed"]
    wait_until(drill, 15m + 5s)
    expect calls_of(drill.bo) == ["ed"]
    wait_until(drill, 29m + 30s)
    expect calls_of(drill.bo) == ["ed"]
    wait_until(drill, 31m)
    expect went_quiet(drill, "bo") and planners_calls(drill) == ["ed"]
  })
}

test "time doesn't run while a caller's list is empty" {
  play(() => {
    drill = ann_has_five_calls()
    wait_until(drill, 5m)
    say_safe(drill, first_five + ["ed"])
    wait_until(drill, 40m)
    expect drill.person("ann").is_caller and calls_of(drill.ann).is_empty()
    add_person(drill.planner, "lee", drill.petone)
    wait_until(drill, 54m)
    expect calls_of(drill.ann) == ["lee"]
    wait_until(drill, 56m)
    expect went_quiet(drill, "ann") and planners_calls(drill) == ["lee"]
  })
}

test "an open page, a refusal and someone else's work give a caller no more time" with test_tabs {
  play(() => {
    drill = ann_has_five_calls()
    tab = drill.ann.open_tab("/check-in")
    wait_until(drill, 14m)
    drill.record_as_planner("bo", :can_work)
    expect drill.ann.send(Server.calling.take_back(drill.id, drill.id_of("cy"))) fails e
      and e.kind is :invalid
    wait_until(drill, 16m)
    expect went_quiet(drill, "ann") and planners_calls(drill) == ["cy", "di", "ed", "fay", "gus"]
    expect tab.is_visible("Your calls were passed on, in case you'd lost touch.")
  })
}

test "callers whose time runs out at the same moment are all taken off" {
  play(() => {
    drill = ann_has_five_calls()
    say_safe(drill, ["bo", "cy"])
    for name in calls_of(drill.ann) {
      drill.ann.send(Server.calling.open(drill.id, drill.id_of(name)))
    }

    drill.volunteer(drill.bo)
    drill.volunteer(drill.cy)

    // Both lists began at 9:15, in the change that took ann off.
    wait_until(drill, 29m + 55s)
    expect calls_of(drill.bo) == ["fay", "gus"] and calls_of(drill.cy) == ["di", "ed"]
    wait_until(drill, 30m + 5s)
    expect went_quiet(drill, "bo") and went_quiet(drill, "cy")
    expect planners_calls(drill) == ["di", "ed", "fay", "gus"]
  })
}

test "taking back a report gives a caller another 15 minutes" {
  play(() => {
    drill = ann_has_five_calls()
    wait_until(drill, 1m)
    drill.record(drill.ann, "bo", :can_work)
    wait_until(drill, 14m)
    drill.ann.send(Server.calling.take_back(drill.id, drill.id_of("bo")))
    expect planners_calls(drill) == ["bo"]
    wait_until(drill, 28m)
    expect calls_of(drill.ann) == ["cy", "di", "ed", "fay", "gus"]
    wait_until(drill, 30m)
    expect went_quiet(drill, "ann")
  })
}

test "a note, a new answer or volunteering again gives a caller another 15 minutes" {
  play(() => {
    drill = ann_has_five_calls()
    wait_until(drill, 14m)
    drill.ann.send(
      each(
        Server.check_in.send_note(drill.id, "Still phoning"),
        Server.check_in.answer(drill.id, :cannot_work),
        Server.check_in.set_can_call(drill.id, true),
      )
    )
    wait_until(drill, 28m)
    expect calls_of(drill.ann) == first_five
    wait_until(drill, 30m)
    expect went_quiet(drill, "ann")
  })
}

test "a planner who makes calls gets more time from their check-in page, but not from the board" {
  play(() => {
    drill = ann_has_five_calls()
    drill.planner.send(Server.people.set_role(id_of(drill.planner, "ann"), :planner))
    ann = signed_in("ann")
    wait_until(drill, 14m)
    ann.send(Server.check_in.send_note(drill.id, "Still phoning"))
    wait_until(drill, 28m)
    Drill { ..drill, planner: ann }.record_as_planner("ed", :can_work)
    expect calls_of(ann) == first_five
    wait_until(drill, 30m)
    expect went_quiet(drill, "ann")
  })
}

test "time that ran out while the server was down counts, whatever reaches it first" {
  play(() => {
    drill = ann_has_five_calls()
    late_action = each(
      Server.check_in.send_note(drill.id, "Back again"),
      Server.check_in.answer(drill.id, :cannot_work),
      Server.calling.record(drill.id, drill.id_of("bo"), :can_work, ""),
    )

    kill()
    wait(20m)
    between_tries = each(1ms, 2ms, 3ms, 5ms)
    simulate(only: [], () => {
      _ = tasks.all(
        () => start([]),
        () => {
          while drill.ann.post_call(late_action).end is not :status(200) { wait(between_tries) }
        },
      )

      wait(5s)
      expect went_quiet(drill, "ann")
    })
  })
}

test "time that ran out counts, even if the caller's action gets in ahead of the job" {
  play(() => {
    drill = ann_has_five_calls()
    drill.record(drill.ann, "bo", :can_work)
    late_action = each(
      Server.check_in.send_note(drill.id, "Back again"),
      Server.check_in.answer(drill.id, :cannot_work),
      Server.calling.record(drill.id, drill.id_of("cy"), :can_work, ""),
      Server.calling.take_back(drill.id, drill.id_of("bo")),
    )

    // The job is late if the machine was paused, or if its step couldn't be saved.
    if each(true, false) {
      move_clock(40m)
    } else {
      wait(14m)
      set_disk_fault(:full)
      wait(2m)
      set_disk_fault(:ok)
    }

    drill.ann.send(late_action)
    wait(5s)
    expect went_quiet(drill, "ann") and calls_of(drill.ann).is_empty()
  })
}

test "a caller whose time ran out can't keep their calls by opening one, or volunteering again" {
  play(() => {
    drill = ann_has_five_calls()
    late_action = each(
      Server.calling.open(drill.id, drill.id_of("cy")),
      Server.check_in.set_can_call(drill.id, true),
    )
    move_clock(40m)
    expect drill.ann.send(late_action) fails e and e.kind is :invalid
    wait(5s)
    expect went_quiet(drill, "ann")
    drill.ann.send(Server.check_in.set_can_call(drill.id, true))
    expect calls_of(drill.ann) == first_five
  })
}

// ## Against a model
type Volunteer = ann | bo | cy
type Colleague = di | ed | fay | gus

type Action =
  | answer(Condition)
  | set_can_call(Bool)
  | note(is_blank: Bool)
  | open(Colleague)
  | record(Colleague, Outcome)
  | take_back(Colleague)

type Step =
  | act(Volunteer, Action)
  | planner_records(Colleague)
  | planner_records_all_but(Colleague)
  | planner_adds
  | restart

// Each step says whether five minutes pass before it.
type Steps = List<(Bool, Step)> where it.size <= 12

test "whatever happens, a caller is taken off after 15 silent minutes with calls, and only then" (
  steps: Steps,
) {
  set_time_limit(10m)
  play(() => {
    drill = ann_has_five_calls()
    drill.record(drill.ann, "di", :can_work)
    drill.volunteer(drill.bo)
    drill.volunteer(drill.cy)

    var model = Model {}
    model.follow_lists(drill)
    for i, (is_later, step) in steps {
      if is_later { model.pass_five_minutes(drill) }
      match step {
        :act(who, action) => if is_saved(drill, who, action) { model.silences[who.name] = 0m }
        :planner_records(colleague) => drill.record_as_planner(colleague.name, :can_work)
        :planner_records_all_but(colleague) => {
          others = drill.board().people.map(it => it.name).filter(name => name != colleague.name)
          _ = drill.save_ticks(drill.ticks_for(others.join(" ")))
        }
        :planner_adds => add_person(drill.planner, "new{i}", drill.petone)
        :restart => {
          kill()
          start([])
        }
      }

      model.follow_lists(drill)
    }

    for _ in 0..3 { model.pass_five_minutes(drill) }
  })
}

// How long each caller who has calls has been silent with them, by name.
type Model { silences: Map<Text, Duration> = Map() }

fn Model.follow_lists(edit self, drill: Drill) {
  people = drill.board().people
  busy = people.filter(caller => people.any(it => it.caller_id == caller.id))
  @silences = Map.of(busy, caller => (caller.name, @silences.get(caller.name) else 0m))
}

fn Model.pass_five_minutes(edit self, drill: Drill) {
  callers = drill.board().people.filter(it => it.is_caller)
  move_clock(5m)
  wait(3s)  // for the server to notice
  for caller in callers {
    is_time_up = @silences.get(caller.name) is some(silence) and silence + 5m >= 15m
    expect drill.person(caller.name).is_caller == not is_time_up
  }

  for _, edit silence in @silences { silence += 5m }
  @follow_lists(drill)
}

fn is_saved(drill: Drill, who: Volunteer, action: Action) -> Bool {
  caller = [drill.ann, drill.bo, drill.cy][Int(who)]
  call = match action {
    :answer(condition) => drill.answering(caller, condition)
    :set_can_call(can_call) => Server.check_in.set_can_call(drill.id, can_call)
    :note(is_blank) => Server.check_in.send_note(drill.id, if is_blank { "" } else { "Hello" })
    :open(colleague) => Server.calling.open(drill.id, drill.id_of(colleague.name))
    :record(colleague, outcome) =>
      Server.calling.record(drill.id, drill.id_of(colleague.name), outcome, "")
    :take_back(colleague) => Server.calling.take_back(drill.id, drill.id_of(colleague.name))
  }

  caller.send(call) catch refusal {
    expect refusal.kind is :invalid | :forbidden
    return false
  }

  true
}
