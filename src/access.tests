import calls { Edit }
import email { Email }
import server/access_test { Customer }
import server/scenarios { anonymous }
import server/two_worlds
import ./account { joined, signed_in }
import ./main { play }
import ./people { invited }
import ./staff { Details, details_for, record_for }

// This fails if a user can see or change what's another's, or use what's only for planners. It
// finds each export by itself.
test "each route keeps users apart" with scenarios {
  set_time_limit(5m)
  access_test.run(play, set_up_users, [
    :shared("/_calls/account/join"),
    :shared("/_calls/reset/*"),
  ])
}

// This plays a scene twice, changing only a secret, and fails if any route then sends an outsider
// something different.
test "an employee can't find out a colleague's email address or phone number" with scenarios {
  set_time_limit(5m)
  two_worlds.run(play, worlds => {
    (planner, bo) = (signed_in("admin"), joined("bo"))
    ann = details_for("ann", record_for(planner, "bo").details.branch_id)
    other = Details { ..ann, phone: "021 555 0199", email: Email.read("amy@example.com") }
    _ = worlds.secretly_either(
      owner: planner,
      outsiders: [bo, anonymous()],
      () => planner.post_call(Server.staff.add(ann)),
      () => planner.post_call(Server.staff.add(other)),
    )

    guess = Server.staff.update(record_for(planner, "ann").id, Edit.of(ann, ann))
    for outsider in [bo, anonymous()] { expect outsider.send(guess) fails _ }
  })
}

// This is called for each of two users, on one server. If the test can't make an export work, it
// prints a line to add here, and a release waits for that.
fn set_up_users(name: Str) -> Customer {
  (user, signed_out, admin) = (joined(name), joined("old-{name}"), signed_in("admin"))
  expect signed_out.post("/_calls/sign_out", "").status() == 204
  (leaver, leaver_id) = invited("left-{name}")
  Customer {
    people: [user],
    staff: [copy admin],  // A planner may see every user's data.
    staff_only: [
      "/_calls/people/*", "/_calls/branches/*", "/_calls/staff/*", "/_calls/staff_mail/*",
      "/_calls/history/*", "/_calls/staff_import/*", "/_calls/follow_up/*", "/_calls/board/*",
      "/_calls/roll_calls/*",
    ],
    refused: [(signed_out, "/_calls/account/me")],
    leavers: [(leaver, admin.new_call(Server.people.set_disabled(leaver_id, true)))],
  }
}
