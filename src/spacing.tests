// Branch names and phone numbers that are written with odd spaces.
import calls { Edit }
import test_tabs { css }
import server/scenarios { checkpoint, wait }
import ../share/phone
import ./board
import ./branches { Details }
import ./main { play }
import ./roll_calls
import ./state { Name }
import ./scenes/accounts { mail_counts, signed_in }
import ./scenes/screens { tick }
import ./scenes/staff_list { add_branch, branches_of, paste_rows, record_for }

with scenarios

const name_is_taken = "There's already a branch with that name."

test "stray spaces make one branch, whose people are all missed and get the alarm" with test_tabs {
  play(() => {
    planner = signed_in("admin")
    _ = paste_rows(planner, [
      "Ann|Lower Hutt|2|021 555 0001|ann@example.com",
      "Bo|Lower  Hutt|2|021 555 0002|bo@example.com",
      "Cy|Lower\u{a0}Hutt|2|021\u{a0}555\u{a0}0003|cy@example.com",
    ])

    expect branches_of(planner) == ["Lower Hutt|2|3"]
    (tab, since) = (planner.open_tab("/board"), checkpoint())
    tab.click("Start a drill")
    tab.click("Some branches")
    tab.type("Find a branch", "Lower Hutt")
    tick(tab, "Lower Hutt")
    tab.click("Start now")
    expect planner.send(Server.board.current())?.total.missing == 3
    expect mail_counts(since, ["ann", "bo", "cy"]) == [1, 1, 1]
    tab.click("Call Cy")
    expect tab.attribute(css(".dial"), "href") == "tel:0215550003"
  })
}

test "a name that differs only by its spaces is taken, for a new branch or a renamed one" {
  play(() => {
    planner = signed_in("admin")
    (_, other) = (add_branch(planner, "Lower Hutt", 2), add_branch(planner, "Petone", 2))
    expect add_branch(planner, "Lower  Hutt", 2) fails e and e.message == name_is_taken
    renaming =
      Edit.of(Details { name: "Petone", needed: 2 }, Details { name: "Lower  Hutt", needed: 2 })
    expect planner.send(Server.branches.update(other, renaming)) fails e
      and e.message == name_is_taken
  })
}

// ## Any run of spaces
table Space | text: Str {
  plain     | " "
  no_break  | "\u{a0}"
  narrow    | "\u{202f}"
  figure    | "\u{2007}"
}

type Gap = List<Space> where 1 <= it.size <= 3

fn with_gaps(text: Str, gap: Gap) -> Name {
  Name.of(text.replace(" ", gap.map(it => it.text).join(""))) else panic("it's short")
}

test "however a name is spaced, it's one branch, which each search finds" (
  first: Gap,
  second: Gap,
  typed: Gap,
  is_pasted: Bool,
) with test_tabs {
  set_time_limit(10m)
  play(() => {
    planner = signed_in("admin")
    (name, twin) = (with_gaps("Te Aro North", first), with_gaps(" te aro north ", second))
    if is_pasted {
      _ = paste_rows(planner, ["Ann|{name}|2|555 0001"])
    } else {
      _ = add_branch(planner, name, 2)
    }

    // Without its spaces, it's another name.
    other = Details { name: "TeAro North", needed: 1 }
    other_id = planner.send(Server.branches.add(other))
    _ = paste_rows(planner, [
      "Ann|{twin}||555 0001",
      "Bo|{twin}||555 0002",
      "Cy|{other.name}||555 0003",
    ])
    expect add_branch(planner, twin, 1) fails e and e.message == name_is_taken
    renaming = Edit.of(other, Details { ..other, name: twin })
    expect planner.send(Server.branches.update(other_id, renaming)) fails e
      and e.message == name_is_taken
    expect branches_of(planner).sorted() == ["Te Aro North|2|2", "TeAro North|1|1"]

    _ = planner.send(Server.roll_calls.start(:drill, "", :ticked([other_id])))
    tab = planner.open_tab("/board")
    tab.click("Add branches")
    tab.type("Find a branch", with_gaps("Te Aro N ", typed))
    expect tab.texts(css(".choice-name")) == ["Te Aro North"]
    tab.click("Cancel")
    tab.click("Bring in a person")
    tab.type("Find a person", with_gaps("Te Aro N ", typed))
    expect tab.count(css("[role=option]")) == 2
  })
}

test "the staff table's search takes any space too, and so does a number that's typed in"
    with test_tabs {
  play(() => {
    planner = signed_in("admin")
    _ = paste_rows(planner, ["Ann|Lower Hutt|2|555 0001", "Bo|Petone|2|555 0002"])
    tab = planner.open_tab("/staff")
    tab.type(css("input[type=search]"), each("Lower  Hutt", "Lower\u{a0}Hutt"))
    wait(1s)
    expect tab.is_visible("Ann") and not tab.is_visible("Bo")
    tab.click("Edit Ann")
    tab.type("Phone number", "555\u{a0}0009")
    tab.click("Save")
    expect record_for(planner, "Ann").details.phone == "555\u{a0}0009"
  })
}

test "a phone number is as good with one kind of space as with another" (space: Space, text: Text) {
  for number in [text, " +64 21 555 0003", "0 0 6 4 2 1 5 5 5 0 0 0 3", "555 0134 x12", "1 1 1"] {
    expect phone.is_phone(number.replace(" ", space.text)) == phone.is_phone(number)
  }
}
