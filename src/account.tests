// Scenes get their employees from `joined` and `joined_at`, and their planner from `signed_in`.
import test_tabs { BrowserTab, css, open_tab }
import server/scenarios {
  Checkpoint, Reply, TestClient, anonymous, as_user, becomes_true, checkpoint, last_as_reply,
}
import ./branches { add_branch }
import ./main { play }
import ./staff { details_for }

// Puts someone on the staff list, in a branch of their own, and has them join.
pub fn joined(name: Str) -> TestClient {
  joined_at(name, add_branch(signed_in("admin"), "Branch of {name}", 1))
}

pub fn joined_at(name: Str, branch_id: Str) -> TestClient {
  _ = signed_in("admin").send(Server.staff.add(details_for(name, branch_id)))
  joined_by_code(name)
}

// Has someone join whose address is already on the list.
pub fn joined_by_code(name: Str, password: Str = "a-password") -> TestClient {
  since = checkpoint()
  _ = post_join(name, none, password)
  as_user(name).with_login(post_join(name, mailed_code(name, since), password))
}

fn post_join(name: Str, code: Text?, password: Str = "a-password") -> Reply {
  anonymous().post_call(Server.account.join("{name}@example.com", password, code))
}

// Returns the code in the newest mail to them, which starts with that or with a link that ends in
// it.
pub fn mailed_code(name: Str, since: Checkpoint) -> Text {
  expect becomes_true(20s, () => not account_mail_to(name, since).is_empty())
  line = copy last_as_reply(account_mail_to(name, since)).body.lines()[0]
  Text(line.cut('#').1 else line)
}

// This leaves out the mail about roll calls.
fn account_mail_to(name: Str, since: Checkpoint) -> List<scenarios.OutgoingCall> {
  since.outgoing_calls("MAIL {name.lower_ascii()}@example.com")
    .filter(it => not it.body.contains("/check-in"))
}

// The settings in `play` add a planner, who is `signed_in("admin")`.
pub fn signed_in(name: Str) -> TestClient {
  signing_in = Server.account.sign_in("{name}@example.com", "a-password")
  as_user(name).with_login(anonymous().post_call(signing_in))
}

fn join_by_form(tab: BrowserTab, name: Str) {
  tab.click("Create an account")
  tab.type("Email", "{name}@example.com")
  tab.type("Password", "a-password")
  since = checkpoint()
  tab.click("Join")
  tab.type("Code", mailed_code(name, since))
  tab.click("Join")
}

pub fn sign_in_by_form(tab: BrowserTab, name: Str, password: Str) {
  tab.type("Email", "{name}@example.com")
  tab.type("Password", password)
  tab.click("Sign in")
}

test "signing in takes the right password, which its owner can change" with scenarios, test_tabs {
  play(() => {
    (_, tab) = (joined("ann"), open_tab("/"))
    sign_in_by_form(tab, "ann", "a-wrong-one")
    expect tab.is_visible("Those details don't match an account.")
    sign_in_by_form(tab, "ann", "a-password")
    tab.visit("/account")
    tab.type("Current password", "a-password")
    tab.type("New password", "another-password")
    tab.click("Change password")
    expect tab.is_visible("Your password has been changed.")
  })
}

test "nobody joins without the code that was mailed to their address" with scenarios {
  play(() => {
    since = checkpoint()
    _ = post_join("ann", none)
    expect post_join("bo", mailed_code("ann", since)).contains("That code is wrong")
    expect anonymous().send(Server.account.sign_in("bo@example.com", "a-password")) fails _
  })
}

test "only an address on the staff list can join" with scenarios, test_tabs {
  play(() => {
    planner = signed_in("admin")
    listed = details_for("ann", add_branch(planner, "Petone", 1))
    _ = planner.send(Server.staff.add(staff.Details { ..listed, name: "Ann Lee" }))
    office = planner.open_tab("/staff")
    expect office.is_visible("1 person listed, 0 with an account")

    stranger = open_tab("/", browser: "stranger")
    join_by_form(stranger, "mal")
    expect stranger.is_visible("That address isn't on the staff list. Ask your planner to add it.")
    expect anonymous().send(Server.account.sign_in("mal@example.com", "a-password")) fails _

    ann = open_tab("/", browser: "phone")
    join_by_form(ann, "ANN")
    expect ann.is_visible("Ann Lee")
    expect becomes_true(5s, () => office.texts(css("td .status")) == ["Joined"])
    expect office.is_visible("1 person listed, 1 with an account")
  })
}
