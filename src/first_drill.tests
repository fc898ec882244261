// The example in README.md, step by step.
import test_tabs { css }
import server/scenarios
import ./main { play }
import ./scenes/accounts { joined_by_code, signed_in }
import ./scenes/screens { overview }

const rows = """
  Name,Branch,Needed to open,Phone,Email
  Ann Lee,Petone,2,021 555 0101,ann@example.com
  Bo Tan,Petone,,021 555 0102,bo@example.com
  Fay Ng,Karori,1,021 555 0103,
  """

test "a newcomer's first drill goes as README.md says" with scenarios, test_tabs {
  play(() => {
    office = signed_in("admin").open_tab("/")
    office.click("Staff")
    office.click("Paste a spreadsheet")
    office.type("Rows", rows)
    for label in ["Add them", "Board", "Start a drill", "Start now"] { office.click(label) }
    expect office.texts(css(".totals dd")) == ["0", "3", "0", "0"]
    expect office.is_visible("Yours to phone (3)")

    ann = joined_by_code("ann").open_tab("/")
    ann.click("I'm safe, and can come to work")
    ann.click("I can make calls")
    expect ann.texts(css(".to-phone strong")) == ["Bo Tan", "Fay Ng"]
    for label in ["Call Bo Tan", "Safe, can come in", "Record"] { ann.click(label) }

    expect overview(office) == [
      "Covered: The whole bank",
      "0 1 0 2",
      "2 of 3 accounted for, 1 of 2 branches can open",
      "Karori, Needs 1 more, Petone, Can open",
    ]
    expect office.texts(css(".tree-name")) == ["Ann Lee", "Fay Ng"]
  })
}
