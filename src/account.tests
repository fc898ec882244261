import test_tabs { BrowserTab, css, open_tab }
import server/scenarios { anonymous, becomes_true, checkpoint }
import ./main { play }
import ./staff
import ./scenes/accounts { joined, mailed_code, post_join, sign_in_by_form, signed_in }
import ./scenes/staff_list { add_branch, details_for }

fn join_by_form(tab: BrowserTab, name: Str) {
  tab.click("Create an account")
  tab.type("Email", "{name}@example.com")
  tab.type("Password", "a-password")
  since = checkpoint()
  tab.click("Join")
  tab.type("Code", mailed_code(name, since))
  tab.click("Join")
}

test "signing in takes the right password, which its owner can change" with scenarios, test_tabs {
  play(() => {
    (_, tab) = (joined("ann"), open_tab("/"))
    sign_in_by_form(tab, "ann", "a-wrong-one")
    expect tab.is_visible("Those details don't match an account.")
    sign_in_by_form(tab, "ann", "a-password")
    tab.visit("/account")
    tab.type("Current password", "a-password")
    tab.type("New password", "another-password")
    tab.click("Change password")
    expect tab.is_visible("Your password has been changed.")
  })
}

test "nobody joins without the code that was mailed to their address" with scenarios {
  play(() => {
    since = checkpoint()
    _ = post_join("ann", none)
    expect post_join("bo", mailed_code("ann", since)).contains("That code is wrong")
    expect anonymous().send(Server.account.sign_in("bo@example.com", "a-password")) fails _
  })
}

test "only an address on the staff list can join" with scenarios, test_tabs {
  play(() => {
    planner = signed_in("admin")
    listed = details_for("ann", add_branch(planner, "Petone", 1))
    _ = planner.send(Server.staff.add(staff.Details { ..listed, name: "Ann Lee" }))
    office = planner.open_tab("/staff")
    expect office.is_visible("1 person listed, 0 with an account")

    stranger = open_tab("/", browser: "stranger")
    join_by_form(stranger, "mal")
    expect stranger.is_visible("That address isn't on the staff list. Ask your planner to add it.")
    expect anonymous().send(Server.account.sign_in("mal@example.com", "a-password")) fails _

    ann = open_tab("/", browser: "phone")
    join_by_form(ann, "ANN")
    expect ann.is_visible("Ann Lee")
    expect becomes_true(5s, () => office.texts(css("td .status")) == ["Joined"])
    expect office.is_visible("1 person listed, 1 with an account")
  })
}
