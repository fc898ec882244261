import test_tabs { css }
import server/scenarios { TestClient }
import ./branches
import ./main { play }
import ./scenes/accounts { signed_in }
import ./scenes/staff_list { add_branch, details_for, remove_person }

with scenarios

test "a planner adds, edits and removes a person" with test_tabs {
  play(() => {
    planner = signed_in("admin")
    _ = (add_branch(planner, "Karori", 2), add_branch(planner, "Petone", 3))
    tab = planner.open_tab("/staff")
    tab.click("Add a person")
    tab.type("Full name", "Ann Lee")
    tab.type("Works at", "Petone")
    tab.type("Phone number", "ask Bo")
    tab.type("Email address (optional)", "Ann@Example.com")
    tab.click("Add")
    expect tab.is_visible("Enter a phone number, such as +64 21 555 0134.")
    tab.type("Phone number", "021 555 0101")
    tab.click("Add")
    expect tab.texts(css("td.fact")) == ["Ann Lee", "Petone", "021 555 0101", "ann@example.com"]

    tab.click("Edit Ann Lee")
    tab.type("Works at", "Karori")
    tab.click("Save")
    tab.visit("/branches")
    expect tab.texts(css("td.fact")) == ["Karori", "2", "1", "Petone", "3", "0"]
    expect tab.texts(css("td .status")) == ["1 too few listed", "3 too few listed"]

    tab.visit("/staff")
    tab.click("Remove Ann Lee")
    tab.click("Remove")
    expect tab.is_visible("Nobody is on the list yet")
  })
}

test "no two people share an email address, but any number can have none" {
  play(() => {
    planner = signed_in("admin")
    petone = add_branch(planner, "Petone", 3)
    _ = planner.send(Server.staff.add(details_for("ann", petone)))
    expect planner.send(Server.staff.add(details_for("ANN", petone))) fails e
      and e.message == "Someone on the list already has that email address."
    for name in ["bo", "cy"] {
      _ = planner.send(Server.staff.add(Details { ..details_for(name, petone), email: none }))
    }

    expect planner.send(Server.staff.list()).size == 3
  })
}

test "everyone belongs to a branch that exists" {
  play(() => {
    planner = signed_in("admin")
    petone = add_branch(planner, "Petone", 3)
    _ = planner.send(Server.staff.add(details_for("ann", petone)))
    expect delete_first_branch(planner) fails e and e.message == "Move or remove its staff first."

    remove_person(planner, "ann")
    delete_first_branch(planner)
    expect planner.send(Server.staff.add(details_for("bo", petone))) fails e
      and e.message == "That branch has been deleted. Choose another."
  })
}

fn delete_first_branch(planner: TestClient) {
  planner.send(Server.branches.delete(Seen.of(planner.send(Server.branches.list())[0])))
}
