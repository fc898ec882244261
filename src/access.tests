import calls { Edit }
import email { Email }
import server/access_test { Customer }
import server/scenarios { TestClient, anonymous }
import server/two_worlds
import ./branch_call { Tick }
import ./calling
import ./check_in
import ./follow_up
import ./main { play }
import ./people
import ./staff { Details }
import ./staff_import
import ./scenes/accounts { invited, joined, signed_in }
import ./scenes/drill { end_roll_call, seen_case, standing_of, start_drill }
import ./scenes/staff_list { details_for, record_for }

// This fails if a user can see or change what's another's, or use what's only for planners. It
// finds each export by itself.
test "each route keeps users apart" with scenarios {
  set_time_limit(10m)
  access_test.run(play_in_drill, set_up_users, [
    :shared("/_calls/account/join"),
    :shared("/_calls/reset/*"),
    :untested("/_calls/roll_calls/end"),  // It works only once, so ending.tests has the scenes.
  ])
}

fn play_in_drill(scene: fn()) {
  play(() => {
    (first, planner) = (joined("first"), signed_in("admin"))
    end_roll_call(planner, start_drill(planner))
    first.send(Server.check_in.answer(start_drill(planner), :can_work))
    scene()
  })
}

// It lists what employees may use, so that a route that's added later has to refuse them too.
const only_for_planners = """
  /_calls/* except /_calls/account/* /_calls/reset/* /_calls/check_in/* /_calls/calling/*
  /_calls/session /_calls/sign_out
  """

// Two kinds of proof have to be told of each export, so this notices a new one. Before you list it,
// add a query to privacy.stet, or give a mutation in a roll call its `is_open` claim.
test "the proofs know of each export that's for employees, or is about a person in a roll call"
    with scenarios {
  play(() => {
    exports = scenarios.served_routes()
      .filter_map(((_, path)) => path.strip_prefix("/_calls/").map(it => Text(it)))
    for (file, names) in [
      ("account/", "change_password join me sign_in"),
      ("branch_call/", "record"),
      ("calling/", "list open record take_back"),
      ("check_in/", "answer listing send_note set_can_call standing"),
      ("follow_up/", "file record send_help send_round take_back take_off_calls"),
      ("reset/", "send_link set_password"),
      ("widening/", "add_branches bring_in"),
    ] {
      expect exports.filter(it => it.starts_with(file)).sorted().join(" ").replace(file, "")
        == names
    }
  })
}

// This is called for each of two users, on one server.
fn set_up_users(name: Str) -> Customer {
  (user, signed_out, planner) = (joined(name), joined("old-{name}"), signed_in("admin"))
  expect signed_out.post("/_calls/sign_out", "").status() == 204
  (leaver, leaver_id) = invited("left-{name}")
  take_part(user, record_for(planner, name).id, planner, note: "From {name}")
  Customer {
    people: [user],
    staff: [copy planner],  // A planner may see every user's data.
    staff_only: [only_for_planners],
    refused: [(signed_out, "/_calls/account/me")],
    leavers: [(leaver, planner.new_call(Server.people.set_disabled(leaver_id, true)))],
  }
}

// Sends each call of a roll call once, as an example for the test. The user is taken off calls at
// the end, so that they aren't given the next user to phone.
fn take_part(user: TestClient, own_id: Str, planner: TestClient, note: Text) {
  drill = standing_of(user).roll_call.id
  user.send(Server.check_in.answer(drill, :can_work))
  user.send(Server.check_in.send_note(drill, note))
  user.send(Server.check_in.set_can_call(drill, true))

  colleague = user.send(Server.calling.list()).to_phone[0].id
  user.send(Server.calling.open(drill, colleague))
  user.send(Server.calling.record(drill, colleague, :no_answer, note))
  planner.send(Server.follow_up.send_round(seen_case(planner, drill, colleague)))
  user.send(Server.calling.record(drill, colleague, :can_work, note))
  user.send(Server.calling.take_back(drill, colleague))
  user.send(Server.calling.record(drill, colleague, :needs_help, note))

  planner.send(Server.follow_up.record(seen_case(planner, drill, colleague), :can_work, ""))
  planner.send(Server.follow_up.take_back(seen_case(planner, drill, colleague)))
  planner.send(Server.follow_up.send_help(seen_case(planner, drill, colleague)))
  planner.send(Server.follow_up.take_off_calls(seen_case(planner, drill, own_id)))
  _ = planner.send(Server.branch_call.record(drill, only(own_id), :can_work, ""))
}

fn only(id: Text) -> Map<Text, Tick> {
  Map.of([id], it => (it, Tick { was_urgent: false, calls_for_help: 0 }))
}

// ## Secrets
// Each of these plays a scene twice, changing only a secret, and fails if any route then sends an
// outsider something different.

test "an employee can't find out a colleague's email address or phone number" with scenarios {
  set_time_limit(10m)
  two_worlds.run(play, worlds => {
    (planner, bo) = (invited("pat").0, joined("bo"))
    ann = details_for("ann", record_for(planner, "bo").details.branch_id)
    other = Details { ..ann, phone: "021 555 0199", email: Email.read("amy@example.com") }
    _ = worlds.secretly_either(
      owner: planner,
      outsiders: [bo, anonymous()],
      () => planner.post_call(Server.staff.add(ann)),
      () => planner.post_call(Server.staff.add(other)),
    )

    for outsider in [bo, anonymous()] { try_guesses(outsider, record_for(planner, "ann").id, ann) }
  })
}

test "once a call has moved on, its caller can't learn that person's answer, notes or number"
    with scenarios {
  set_time_limit(10m)
  two_worlds.run(play, worlds => {
    (planner, ann, bo) = (invited("pat").0, joined("ann"), joined("bo"))
    (drill, record) = (start_drill(planner), record_for(planner, "ann"))
    bo.send(Server.check_in.answer(drill, :can_work))
    bo.send(Server.check_in.set_can_call(drill, true))
    _ = worlds.secretly_either(
      owner: ann,
      outsiders: [bo],
      () => ann.post_call(Server.check_in.answer(drill, :can_work)),
      () => {
        new_number = Edit.of(record.details, Details { ..record.details, phone: "021 555 0199" })
        _ = planner.send(Server.staff.update(record.id, new_number))
        ann.send(Server.check_in.send_note(drill, "In hospital"))
        ann.post_call(Server.check_in.answer(drill, :needs_help))
      },
    )

    try_guesses(bo, record.id, record.details)
  })
}

// These are the calls that two_worlds can't make up by itself.
fn try_guesses(outsider: TestClient, id: Str, details: Details) {
  expect outsider.send(Server.people.withdraw(id)) fails _
  expect end_roll_call(outsider, id) fails _
  expect outsider.send(Server.branch_call.record(id, only(id), :can_work, "")) fails _
  expect outsider.send(Server.staff.update(id, Edit.of(details, details))) fails _
  expect outsider.send(
    Server.staff_import.paste("Name,Branch,Phone\nann,Branch of bo,021 555 0100")
  ) fails _
}
