import test_tabs { css }
import server/scenarios
import ./main { play }
import ./scenes/accounts { signed_in }
import ./scenes/banks { drill_of_five }
import ./scenes/staff_list { add_branch, with_look_alikes }

with scenarios

test "a planner adds, edits and deletes branches" with test_tabs {
  play(() => {
    tab = signed_in("admin").open_tab("/branches")
    expect tab.is_visible("No branches yet")
    for (name, needed) in [("Petone", "3"), ("Karori", "2")] {
      tab.click("Add a branch")
      tab.type("Name", name)
      tab.type("People needed to open", needed)
      tab.click("Add")
    }

    expect tab.texts(css("td.fact")) == ["Karori", "2", "0", "Petone", "3", "0"]
    tab.click("Edit Petone")
    tab.type("People needed to open", "0")
    tab.click("Save")
    expect tab.is_visible("Enter a number from 1 to 9,999.")
    tab.type("People needed to open", "4")
    tab.click("Save")
    tab.click("Delete Karori")
    tab.click("Delete")
    expect tab.texts(css("td.fact")) == ["Petone", "4", "0"]
  })
}

test "no two branches share a name, however it's typed" {
  play(() => {
    planner = signed_in("admin")
    _ = add_branch(planner, "Petone", 3)
    expect add_branch(planner, " PETONE ", 1) fails e
      and e.message == "There's already a branch with that name."
  })
}

test "a look-alike that's already saved can get a new number, or a name of its own" {
  var db = with_look_alikes()
  renumbered = Details { name: "Lower  Hutt", needed: 5 }
  expect save(edit db, "twin", renumbered) == renumbered
  expect save(edit db, "twin", Details { name: "Lower Hutt", needed: 5 }) fails e
    and e.message == "There's already a branch with that name."
  expect save(edit db, "twin", Details { name: "Upper  Hutt", needed: 5 }).name == "Upper Hutt"
}

test "a screen that's out of date can't overwrite or delete a branch" {
  play(() => {
    planner = signed_in("admin")
    id = add_branch(planner, "Petone", 3)
    seen = copy planner.send(Server.branches.list())[0]
    _ = planner.send(Server.branches.update(id, Edit.of(seen.details, Details {
      name: "Petone",
      needed: 5,
    })))

    renaming = Edit.of(seen.details, Details { name: "Hutt", needed: 3 })
    expect planner.send(Server.branches.update(id, renaming)) fails e
      and e.code == "changed_elsewhere"
    expect planner.send(Server.branches.delete(Seen.of(seen))) fails e
      and e.code == "changed_elsewhere"
  })
}

test "a branch shows how many people it could do without" with test_tabs {
  play(() => {
    tab = drill_of_five().planner.open_tab("/branches")
    expect tab.texts(css("td .status")) == ["1 to spare", "1 to spare"]
  })
}
