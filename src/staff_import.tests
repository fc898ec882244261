import email { Email }
import test_tabs { css }
import server/saved_state
import server/scenarios { TestClient }
import ./branches
import ./main { play }
import ./staff { Details }
import ./state { Branch, Name }
import ./staff
import ./scenes/accounts { signed_in }
import ./scenes/banks { bank_of_nine, drill_of_five }
import ./scenes/drill { calls_of }
import ./scenes/staff_list { add_branch, branches_of, details_for, paste_rows, with_look_alikes }

with scenarios

const sheet = """
  Name,Branch,Needed to open,Phone,Email
  "Lee, Ann",Petone,2,021 555 0101,Ann@example.com
  Bo Tan,petone,,021 555 0102,
  Bo Tan,Karori,1,021 555 0103,
  """

test "a planner pastes a spreadsheet, and pasting it again adds nobody twice" with test_tabs {
  play(() => {
    tab = signed_in("admin").open_tab("/staff")
    for result in ["Added 3 people.", "Added 0 people. 3 were already listed."] {
      tab.click("Paste a spreadsheet")
      tab.type("Rows", sheet)
      tab.click("Add them")
      expect tab.is_visible(result)
    }

    expect tab.texts(css("td.fact")).chunks(4).map(row => row.join("|")) == [
      "Bo Tan|Petone|021 555 0102|",
      "Bo Tan|Karori|021 555 0103|",
      "Lee, Ann|Petone|021 555 0101|ann@example.com",
    ]
    tab.visit("/branches")
    expect tab.texts(css("td.fact")) == ["Karori", "1", "1", "Petone", "2", "2"]
    expect tab.texts(css("td .status")) == ["Needs everyone", "Needs everyone"]
  })
}

test "a wrong row is named, and nothing is saved" {
  play(() => {
    planner = signed_in("admin")
    for (row, reason) in [
      (",Petone,,021 555 0104,", "Give a name of up to 100 characters."),
      ("Cy,Petone,,,", "Give a phone number."),
      ("Cy,Petone,,soon,", "“soon” isn't a phone number."),
      ("Cy,Petone,,021 555 0104,cy", "“cy” isn't an email address."),
      (
        "Cy,Petone,,021 555 0104,ann@example.com",
        "Someone on the list already has that email address.",
      ),
      (
        "Cy,Petoen,,021 555 0104,",
        "Petoen is a new branch, so give its number under “Needed to open”.",
      ),
    ] {
      expect planner.send(Server.staff_import.paste("{sheet}\n{row}")) fails e
        and e.message == "Row 5: {reason} Nobody was added."
    }

    for text in ["", "Cy,Petone,021 555 0104", "Name,Branch,Phone\n\"Cy"] {
      expect planner.send(Server.staff_import.paste(text)) fails e and e.kind is :invalid
    }

    expect planner.send(Server.staff_import.paste(sheet.replace("Email", "E-mail"))) fails e
      and e.message == "Rename or leave out the column “e-mail”."
    expect planner.send(Server.branches.list()).is_empty()
  })
}

test "a paste needs a column of phone numbers, and a branch in each row" {
  play(() => {
    planner = bank_of_nine().planner
    (people, places) = (contacts_of(planner), branches_of(planner))
    no_phones = "Name,Branch,Needed to open,Email\nJo,Otaki,2,jo@example.com"
    expect planner.send(Server.staff_import.paste(no_phones)) fails e
      and e.message == "Begin with a row of headings, which has Name, Branch and Phone."

    no_branch = "Name,Branch,Needed to open,Phone\nJo,Otaki,2,021 555 0010\nKim,,,021 555 0011"
    expect planner.send(Server.staff_import.paste(no_branch)) fails e
      and e.message == "Row 3: Give a branch of up to 100 characters. Nobody was added."
    expect contacts_of(planner) == people and branches_of(planner) == places
  })
}

test "a cell that would be dropped refuses the paste" {
  play(() => {
    planner = signed_in("admin")
    no_heading = "Row 2: “cy@example.com” has no heading. Nobody was added."
    (more_headings, more_cells, reason) = each(
      (",Phone", ",555 0105", "Two columns are headed “phone”. Rename or leave out one."),
      (",", ",cy@example.com", no_heading),
      ("", ",cy@example.com", no_heading),
    )

    rows = "Name,Branch,Needed to open,Phone{more_headings}\nCy,Petone,1,555 0104{more_cells}"
    expect planner.send(Server.staff_import.paste(rows)) fails e and e.message == reason
  })
}

test "a wrong row is named by its number in the spreadsheet, which counts blank rows" {
  play(() => {
    expect signed_in("admin").send(Server.staff_import.paste("{sheet}\n\n\nCy,Petone")) fails e
      and e.message == "Row 7: Give a phone number. Nobody was added."
  })
}

test "rows with tabs are read too, and join the roll call that's open" {
  play(() => {
    drill = drill_of_five()
    drill.volunteer(drill.ann)
    _ = drill.planner.send(
      Server.staff_import.paste("Phone\tName\tBranch\r\n555 0106\tflo\tKarori\r\n\t\t\r\n")
    )
    expect calls_of(drill.ann) == ["bo", "cy", "fay", "gus", "flo"]
  })
}

// ## Namesakes
const namesake = "Another Sam Lee has that phone number and a different email address. Add or edit this person by hand."

const two_sams = """
  Name,Branch,Phone,Email
  Sam Lee,Petone,04 555 0200,sam1@example.com
  Sam Lee,Petone,04 555 0200,sam2@example.com
  """

fn add_sam(planner: TestClient, branch_id: Str, address: Str) {
  sam = Details { ..details_for("Sam Lee", branch_id), phone: "(04) 555-0200" }
  _ = planner.send(Server.staff.add(Details { ..sam, email: Email.read(address) }))
}

test "two rows with one name and number but different addresses have to be added by hand" {
  play(() => {
    planner = signed_in("admin")
    petone = add_branch(planner, "Petone", 2)
    for listed, address in ["sam1@example.com", "sam2@example.com"] {
      expect planner.send(Server.staff_import.paste(two_sams)) fails e
        and e.message == "Row 3: {namesake} Nobody was added."
      expect planner.send(Server.staff.list()).size == listed
      add_sam(planner, petone, address)
    }

    expect planner.send(Server.staff_import.paste(two_sams)) == Summary { already_listed: 2 }
  })
}

test "a listed namesake with no address doesn't stand for two rows that have one each" {
  play(() => {
    planner = signed_in("admin")
    add_sam(planner, add_branch(planner, "Petone", 2), "")
    expect planner.send(Server.staff_import.paste(two_sams)) fails e
      and e.message == "Row 3: {namesake} Nobody was added."
    expect planner.send(Server.staff_import.paste(two_sams.replace("sam2@example.com", "")))
      == Summary { already_listed: 2 }
  })
}

// Each address has its own name, so that no paste is refused for an address that's taken.
data Someone { is_sam: Bool, has_own_phone: Bool, mailbox: Mailbox? }
type Mailbox = first | second | third
type People = List<Someone> where it.size <= 5

fn Someone.details(self, branch_id: Str) -> Details {
  name: Name = if @is_sam { "Sam" } else { "Tui" }
  Details {
    ..details_for(name, branch_id),
    phone: if @has_own_phone { "021 555 0201" } else { "04 555 0200" },
    email: if @mailbox is some(it) { Email.read("{name}.{it.name}@example.com") } else { none },
  }
}

fn Someone.has_address_of(self, other: Someone) -> Bool {
  @is_sam == other.is_sam and @mailbox is not none and @mailbox == other.mailbox
}

fn Someone.has_number_of(self, other: Someone) -> Bool {
  @is_sam == other.is_sam and @has_own_phone == other.has_own_phone
}

// Returns the number of the row that's refused, or else none and who is then on the list.
fn model_paste(listed_before: [Someone], rows: [Someone]) -> (Int?, List<Someone>) {
  var listed = listed_before.map(it => it)
  for i, row in rows {
    if listed.any(it => it.has_address_of(row)) { continue }
    alike = (listed + rows[..i]).filter(it => it.has_number_of(row))
    if row.mailbox is some(own) and alike.any(it => it.mailbox is some(other) and other != own) {
      return (i + 2, [])
    }

    if alike.is_empty() { listed.push(row) }
  }

  (none, listed)
}

test "each row is added, skipped or refused as a plain model says" (by_hand: People, rows: People) {
  set_time_limit(10m)
  play(() => {
    planner = signed_in("admin")
    petone = add_branch(planner, "Petone", 2)
    var listed = List<Someone>(), text = "Name,Branch,Phone,Email"
    for person in by_hand {
      if listed.any(it => it.has_address_of(person)) { continue }
      _ = planner.send(Server.staff.add(person.details(petone)))
      listed.push(person)
    }

    for row in rows {
      Details { name, phone, email, .. } = row.details(petone)
      text.add("\n{name},Petone,{phone},{email.map(it => "{it}") else ""}")
    }

    (refused_row, expected) = model_paste(listed, rows)
    if refused_row is some(number) {
      expect planner.send(Server.staff_import.paste(text)) fails e
        and e.message.starts_with("Row {number}: Another ")
      expect planner.send(Server.staff.list()).size == listed.size
      return
    }

    added = expected.size - listed.size
    expect planner.send(Server.staff_import.paste(text))
      == Summary { added, already_listed: rows.size - added }
    saved = planner.send(Server.staff.list()).map(it => it.record.details)
    expect saved.size == expected.size and expected.all(it => saved.has(it.details(petone)))
  })
}

// ## Ditto marks and new branches
fn contacts_of(planner: TestClient) -> List<Text> {
  planner.send(Server.staff.list()).map(listed => {
    Details { name, phone, email, .. } = listed.record.details
    "{name}|{phone}|{email.map(it => "{it}") else ""}"
  })
}

const ann_row = "Ann|Petone|2|021 555 0001|ann@example.com"

const runs_on = "A cell is a ditto mark, or runs over more than one line. Write it out on one line."

test "ditto marks refuse a paste, which adds everyone once they're gone" {
  play(() => {
    planner = signed_in("admin")
    rows_with = [`Petone|"`, `"|2`, "Petone|"].map(cells => [
      Text(ann_row),
      "Bo|{cells}|021 555 0002|bo@example.com",
      "Cy|{cells}|021 555 0003|cy@example.com",
    ])

    expect paste_rows(planner, rows_with[each(0, 1)]) fails e
      and e.message == "Row 3: {runs_on} Nobody was added."
    expect contacts_of(planner).is_empty() and branches_of(planner).is_empty()

    expect paste_rows(planner, rows_with[2]) == Summary { added: 3 }
    expect contacts_of(planner) == [
      "Ann|021 555 0001|ann@example.com",
      "Bo|021 555 0002|bo@example.com",
      "Cy|021 555 0003|cy@example.com",
    ]
  })
}

test "two ditto marks in one row don't swallow the address between them" {
  play(() => {
    planner = signed_in("admin")
    _ = add_branch(planner, "Petone", 2)
    headings = "Name,Branch,Phone,Needed to open,Email,Other phone"
    row = `Bo,Petone,021 555 0002,",bo@example.com,"`
    expect planner.send(Server.staff_import.paste("{headings}\n{row}")) fails e
      and e.message == "Row 2: {runs_on} Nobody was added."
  })
}

test "rows that disagree on how many a new branch needs are refused" {
  play(() => {
    planner = signed_in("admin")
    other = each("12", "twelve")
    rows: List<Text> = ["Ann|Petone|1|021 555 0001", "Bo|petone|{other}|021 555 0002"]
    expect paste_rows(planner, rows) fails e
      and e.message
        == "Row 3: Petone has both 1 and {other} under “Needed to open”. Nobody was added."
    expect contacts_of(planner).is_empty() and branches_of(planner).is_empty()

    expect paste_rows(planner, [ann_row, "Bo|Petone|2|021 555 0002"]) == Summary { added: 2 }
    expect paste_rows(planner, rows) == Summary { already_listed: 2 }
    expect branches_of(planner) == ["Petone|2|2"]
  })
}

test "a skipped row adds no branch, but gives its number to one that a later row adds" {
  play(() => {
    planner = signed_in("admin")
    _ = paste_rows(planner, [ann_row])
    moved = ann_row.replace("Petone", "Petone Central")
    expect paste_rows(planner, [moved]) == Summary { already_listed: 1 }
    expect branches_of(planner) == ["Petone|2|1"]

    _ = paste_rows(planner, [moved, "Bo|Petone Central||021 555 0002"])
    expect branches_of(planner) == ["Petone|2|1", "Petone Central|2|1"]
  })
}

test "a row can't name look-alike branches, until one is renamed or deleted" {
  var db = with_look_alikes(), named = NamedBranches()
  var tx = saved_state.fake_tx("pat", Moment.epoch(), 0)
  name = each("Lower Hutt", "Lower  Hutt")
  row = copy read_rows("Name,Branch,Phone\nAnn,{name},555 0001")[0]
  expect named.for_row(db, edit tx, row) fails e
    and e.message
      == "Row 2: More than one branch is called Lower Hutt. Rename or delete one first. Nobody was added."

  if each(true, false) {
    db.branches.put("hutt", Branch { name: "Upper Hutt", needed: 2 })
  } else {
    db.branches.remove("hutt")
  }

  expect named.for_row(db, edit tx, row).id == "twin"
}

// ## Cells
table Heading | text: Str {
  phone       | "Phone"
  other_phone | "Other phone"
  email       | "EMAIL"
  blank       | ""
}

// Each row says which of its cells have something in them.
test "every cell is read under its own heading and row, or else the paste is refused" (
  more_headings: List<Heading>,
  filled: List<List<Bool>>,
) {
  headings = ["Name", "Branch", "Phone"] + more_headings.map(it => Text(it.text))
  var text = headings.join("\t"), cells = List<(Int, Text, Text)>()
  for i, row in filled {
    text.add("\n")
    for column, is_filled in row {
      if column > 0 { text.add("\t") }
      if not is_filled { continue }
      text.add("{i}x{column}")
      cells.push((i + 2, (headings.get(column) else "").lower_ascii(), "{i}x{column}"))
    }
  }

  is_clear = cells.all(cell => cell.1 != "")
    and headings.all(it => it == "" or headings.count(other => other == it) == 1)
  if is_clear {
    rows = read_rows(text)
    for (number, heading, cell) in cells {
      expect rows.first_where(it => it.number == number)?.cell(heading) == cell
    }
  } else {
    expect read_rows(text) fails _
  }
}

// `read` is none for a cell that can't be taken as it's written.
table Cell      | written: Str | read: Str? {
  plain         | "a"          | some("a")
  blank         | ""           | some("")
  quoted        | `"a, ""b"""` | some(`a, "b"`)
  ditto         | `"`          | none
  two_lines     | "\"a\nb\""   | none
  with_return   | "\"a\rb\""   | none
  ends_in_break | "\"a\r\n\""  | none
}

type Cells = List<Cell> where it.size <= 4

test "each line is read as a row of its own, or else the first that can't be is named" (
  lines: List<Cells>,
  has_tabs: Bool,
  has_returns: Bool,
) {
  (separator, ending) = (if has_tabs { "\t" } else { "," }, if has_returns { "\r\n" } else { "\n" })
  headings: [Str] = ["name", "branch", "phone", "email"]
  written =
    [headings.join(separator)] + lines.map(line => line.map(it => it.written).join(separator))
  text = written.join(ending)
  if lines.find_where(line => line.any(it => it.read is none)) is some(i) {
    // A ditto mark and a later quote on its own line are refused as a table that can't be read.
    expect read_rows(text) fails e
      and (e.message == "Row {i + 2}: {runs_on} Nobody was added."
        or (has_quote_after_ditto(lines[i]) and e.message.contains("on line {i + 2} ")))
    return
  }

  rows = read_rows(text)
  expect rows.size == lines.count(line => line.any(it => it is not :blank))
  for row in rows {
    for column, heading in headings {
      expect row.cell(heading) == (lines[row.number - 2].get(column) else Cell.blank).read
    }
  }
}

test "each separator is found, and a heading that runs over two lines is named as a row" {
  separator = each(",", ";", "\t", "|")
  text = "\n\"Name\"/Branch/Phone\n\"Lee, Ann\"/Petone/555 0101".replace("/", separator)
  expect read_rows(text).map(row => row.cell("name")) == ["Lee, Ann"]
  expect read_rows(text.replace("Phone", "\"Other\nphone\"")) fails e
    and e.message == "Row 2: {runs_on} Nobody was added."
}

fn has_quote_after_ditto(line: [Cell]) -> Bool {
  at = line.find(:ditto) else return false
  line[at + 1..].any(it => it is not :plain | :blank | :ditto)
}

// ## Branches
// Petone is there already, needs 3, and has person 0.
type Place = petone | aro | karori
data Posting { person: Person, place: Place, needs_twelve: Bool? }
type Person = Int where 0 <= it <= 3
type Postings = List<Posting> where it.size <= 6

fn Posting.needed(self) -> Text {
  @needs_twelve.map(it => if it { "12" } else { "1" }) else ""
}

test "a paste adds just the branches that gain someone, with the one number that their rows give" (
  rows: Postings,
) {
  set_time_limit(10m)
  play(() => {
    planner = signed_in("admin")
    _ = paste_rows(planner, ["P0|petone|3|021 555 0000"])
    written = rows.map(it => "P{it.person}|{it.place.name}|{it.needed()}|021 555 0000")
    var added = List<Posting>()
    for row in rows {
      if row.person != 0 and added.all(it => it.person != row.person) { added.push(row) }
    }

    var expected = List<Text>()
    for place in [Place.aro, :karori] {
      numbers = rows.filter(it => it.place == place).map(it => it.needed())
      if numbers.first() == "" or numbers.any(it => it != "" and it != numbers[0]) {
        expect paste_rows(planner, written) fails e and e.message.contains("“Needed to open”")
        expect branches_of(planner) == ["petone|3|1"]
        return
      }

      size = added.count(it => it.place == place)
      if size > 0 { expected.push("{place.name}|{numbers[0]}|{size}") }
    }

    expect paste_rows(planner, written)
      == Summary { added: added.size, already_listed: rows.size - added.size }
    expect branches_of(planner)
      == expected + ["petone|3|{1 + added.count(it => it.place is :petone)}"]
  })
}
