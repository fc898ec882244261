// Branch names and phone numbers that are written with odd spaces.
import calls { Edit }
import test_tabs { css }
import server/scenarios { checkpoint }
import ./account { signed_in }
import ./branches { Details, add_branch }
import ./coverage { tick }
import ./main { play }
import ./staff_import { branches_of, paste_rows }
import ./staff_mail { mail_counts }
import ./board

with scenarios

const name_is_taken = "There's already a branch with that name."

test "stray spaces make one branch, whose people are all missed and get the alarm" with test_tabs {
  play(() => {
    planner = signed_in("admin")
    _ = paste_rows(planner, [
      "Ann|Lower Hutt|2|021 555 0001|ann@example.com",
      "Bo|Lower  Hutt|2|021 555 0002|bo@example.com",
      "Cy|Lower\u{a0}Hutt|2|021\u{a0}555\u{a0}0003|cy@example.com",
    ])

    expect branches_of(planner) == ["Lower Hutt|2|3"]
    (tab, since) = (planner.open_tab("/board"), checkpoint())
    tab.click("Start a drill")
    tab.click("Some branches")
    tab.type("Find a branch", "Lower Hutt")
    tick(tab, "Lower Hutt")
    tab.click("Start now")
    expect planner.send(Server.board.current())?.total.missing == 3
    expect mail_counts(since, ["ann", "bo", "cy"]) == [1, 1, 1]
    tab.click("Call Cy")
    expect tab.attribute(css(".dial"), "href") == "tel:0215550003"
  })
}

test "a name that differs only by its spaces is taken, for a new branch or a renamed one" {
  play(() => {
    planner = signed_in("admin")
    (_, other) = (add_branch(planner, "Lower Hutt", 2), add_branch(planner, "Petone", 2))
    expect add_branch(planner, "Lower  Hutt", 2) fails e and e.message == name_is_taken
    renaming =
      Edit.of(Details { name: "Petone", needed: 2 }, Details { name: "Lower  Hutt", needed: 2 })
    expect planner.send(Server.branches.update(other, renaming)) fails e
      and e.message == name_is_taken
  })
}
