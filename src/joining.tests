// Who counts as having joined, and so wouldn't have to be phoned.
import test_tabs { BrowserTab, css }
import server/scenarios { TestClient, anonymous, checkpoint, wait }
import ./account
import ./main { play }
import ./people
import ./reset
import ./roles { Role }
import ./roll_calls
import ./staff { SignIn }
import ./staff_mail
import ./scenes/accounts { id_of, joined_by_code, mail_counts, mailed_code }
import ./scenes/banks { bank_of_four }

with scenarios

test "a disabled account and an invitation have to be phoned, and don't show as joined"
    with test_tabs {
  play(() => {
    planner = bank_of_four().planner
    (board, list) = (planner.open_tab("/board"), planner.open_tab("/staff"))
    expect_joined(board, list, to_phone: 2, ["Joined", "Joined", "Not joined", "Not joined"])

    planner.send(Server.people.set_disabled(id_of(planner, "ann"), true))
    expect_joined(board, list, to_phone: 3, ["Not joined", "Joined", "Not joined", "Not joined"])
    since = checkpoint()
    planner.send(Server.people.invite("cy", "cy@example.com"))
    expect_joined(board, list, to_phone: 3, ["Not joined", "Joined", "Not joined", "Not joined"])

    planner.send(Server.people.set_disabled(id_of(planner, "ann"), false))
    expect_joined(board, list, to_phone: 2, ["Joined", "Joined", "Not joined", "Not joined"])
    anonymous().send(Server.reset.set_password(mailed_code("cy", since), "a-password"))
    expect_joined(board, list, to_phone: 1, ["Joined", "Joined", "Joined", "Not joined"])
  })
}

fn expect_joined(board: BrowserTab, list: BrowserTab, to_phone: Int, statuses: List<Text>) {
  wait(5s)
  expect board.texts(css(".stats dd")) == ["1", "4", "{4 - to_phone}", "{to_phone}"]
  expect list.texts(css("td .status")) == statuses
  expect list.is_visible("4 people listed, {4 - to_phone} with an account")
}

test "a disabled account and an invitation get the alarm, and aren't asked to join" {
  play(() => {
    drill = bank_of_four()
    planner = drill.planner
    planner.send(Server.people.set_disabled(id_of(planner, "ann"), true))
    planner.send(Server.people.invite("cy", "cy@example.com"))
    since = checkpoint()
    expect planner.send(Server.staff_mail.ask_to_join()) == 1
    _ = drill.start()
    expect mail_counts(since, ["ann", "bo", "cy", "di"]) == [1, 1, 1, 2]
  })
}

type Step = join | invite | accept | withdraw | set_disabled(Bool) | set_role(Role)
type Steps = List<Step> where it.size <= 4

test "whatever is done to their account, someone has joined just if they can sign in" (
  steps: Steps,
) {
  set_time_limit(10m)
  play(() => {
    planner = bank_of_four().planner
    for step in steps { take_step(planner, step) }

    signing_in = Server.account.sign_in("cy@example.com", "a-password")
    can_sign_in = anonymous().post_call(signing_in).status() == 200
    expect planner.send(Server.staff.list())[2].sign_in
      == if can_sign_in { SignIn.joined } else { SignIn.not_joined }
    expect planner.send(Server.roll_calls.preparations()).joined_count
      == if can_sign_in { 3 } else { 2 }
  })
}

// Each step is about Cy, and does nothing if his account isn't ready for it.
fn take_step(planner: TestClient, step: Step) {
  cy = planner.send(Server.people.list()).first_where(it => it.email == "cy@example.com") else {
    if step is :join { _ = joined_by_code("cy") }
    if step is :invite { planner.send(Server.people.invite("cy", "cy@example.com")) }
    return
  }

  match step {
    :join | :invite => {}
    :accept => if cy.is_invited and not cy.is_disabled {
      since = checkpoint()
      planner.send(Server.people.invite("cy", "cy@example.com"))
      anonymous().send(Server.reset.set_password(mailed_code("cy", since), "a-password"))
    }
    :withdraw => if cy.is_invited { planner.send(Server.people.withdraw(cy.id)) }
    :set_disabled(is_disabled) => planner.send(Server.people.set_disabled(cy.id, is_disabled))
    :set_role(role) => planner.send(Server.people.set_role(cy.id, role))
  }
}
