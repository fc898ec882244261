// Who counts as having joined, and so wouldn't have to be phoned.
import test_tabs { BrowserTab, css }
import server/scenarios { anonymous, checkpoint, wait }
import ./account { mailed_code }
import ./drill { Drill }
import ./main { play }
import ./people { id_of }
import ./reset
import ./staff_mail

with scenarios

test "a disabled account and an invitation have to be phoned, and don't show as joined"
    with test_tabs {
  play(() => {
    planner = Drill.at_petone().planner
    (board, list) = (planner.open_tab("/board"), planner.open_tab("/staff"))
    expect_joined(board, list, to_phone: 2, ["Joined", "Joined", "Not joined", "Not joined"])

    planner.send(Server.people.set_disabled(id_of(planner, "ann"), true))
    expect_joined(board, list, to_phone: 3, ["Not joined", "Joined", "Not joined", "Not joined"])
    since = checkpoint()
    planner.send(Server.people.invite("cy", "cy@example.com"))
    expect_joined(board, list, to_phone: 3, ["Not joined", "Joined", "Not joined", "Not joined"])

    planner.send(Server.people.set_disabled(id_of(planner, "ann"), false))
    expect_joined(board, list, to_phone: 2, ["Joined", "Joined", "Not joined", "Not joined"])
    anonymous().send(Server.reset.set_password(mailed_code("cy", since), "a-password"))
    expect_joined(board, list, to_phone: 1, ["Joined", "Joined", "Joined", "Not joined"])
  })
}

fn expect_joined(board: BrowserTab, list: BrowserTab, to_phone: Int, statuses: List<Text>) {
  wait(5s)
  expect board.texts(css(".stats dd")) == ["1", "4", "{4 - to_phone}", "{to_phone}"]
  expect list.texts(css("td .status")) == statuses
  expect list.is_visible("4 people listed, {4 - to_phone} with an account")
}

test "a disabled account and an invitation get the alarm, and aren't asked to join" {
  play(() => {
    drill = Drill.at_petone()
    planner = drill.planner
    planner.send(Server.people.set_disabled(id_of(planner, "ann"), true))
    planner.send(Server.people.invite("cy", "cy@example.com"))
    since = checkpoint()
    expect planner.send(Server.staff_mail.ask_to_join()) == 1
    _ = drill.start()
    expect staff_mail.mail_counts(since, ["ann", "bo", "cy", "di"]) == [1, 1, 1, 2]
  })
}
