// Adds many people at once, from rows that were copied out of a spreadsheet.
import calls
import csv
import email { Email }
import unicode
import server/backend { Staff, Tx }
import ../share/phone { Phone }
import ../share/spacing
import ./staff { Details }
import ./state { Branch, Headcount, Name, State }

pub data Summary { added: Int = 0, already_listed: Int = 0 }

// One wrong row refuses them all, so that nobody is left off the list unnoticed.
export mutation paste(planner: Staff, edit db: State, edit tx: Tx, rows: Text) -> Summary {
  // It changes no branch that was there, and adds none without staff.
  claim if succeeds {
    every id: Text {
      if (old db).branches.has(id) {
        db.branches.row(id) == (old db).branches.row(id)
      } else {
        not db.branches.has(id) or db.staff.count_by(it => it.branch, id) > 0
      }
    }
  }

  var known = Known {}
  for details in staff.all_details(db, planner) { known.add(details, is_listed: true) }

  var summary = Summary {}, new_branches = Map<Text, Branch>()
  for row in read_rows(rows) {
    invariant every id: Text {
      if new_branches.has(id) {
        not (old db).branches.has(id)
      } else {
        db.branches.row(id) == (old db).branches.row(id)
      }
    }

    invariant every id, employee in (old db).staff.contents() { db.staff.row(id) == employee }
    invariant db.keeps_listed_accounts(old db)
    invariant db.only_adds_blanks(old db)

    details = row.details(branch_for(edit db, edit tx, edit new_branches, row))
    likeness = known.compare(details)
    if likeness is :namesake {
      fail row.refusal(
        "Another {details.name} has that phone number and a different email address. Add or edit this person by hand."
      )
    }

    known.add(details, is_listed: likeness is :new)
    if likeness is :same {
      summary.already_listed += 1
      continue
    }

    spec before = db
    _ = staff.save_new(planner, edit db, edit tx, details) catch calls.CallError(refusal) {
      fail row.refusal(refusal.message)
    }

    proof state.blanks_add_up(old db, before, db)
    summary.added += 1
  }

  remove_unstaffed(edit db, new_branches)
  db.share_calls(tx.now)
  summary
}

// A new branch may be named only by rows that were skipped.
fn remove_unstaffed(edit db: State, new_branches: Map<Text, Branch>) {
  claim every id: Text {
    is_unstaffed = new_branches.has(id) and db.staff.count_by(it => it.branch, id) == 0
    db.branches.row(id) == if is_unstaffed { none } else { (old db).branches.row(id) }
  }

  for id, _ in new_branches {
    if db.staff.count_by(it => it.branch, id) == 0 { db.branches.remove(id) }
  }
}

// Two people can share a name, so it takes a phone number or an address as well to be the same one.
type Known {
  listed: Set<(Text, Text)> = Set(),  // each listed person's name and address

  // The addresses that go with each name and phone number, on the list or in an earlier row.
  addresses: Map<(Text, Text), Set<Text>> = Map(),
}

// A `namesake` may be a second person who gave the branch's number, or one with a new address.
type Likeness = new | same | namesake

fn Known.compare(self, details: Details) -> Likeness {
  name = unicode.name_key(details.name)
  if details.email is some(address) and @listed.has((name, "{address}")) { return :same }
  others = @addresses.get((name, phone.digits(details.phone))) else return :new
  address = details.email else return :same
  if others.any(other => other != "{address}") { :namesake } else { :same }
}

fn Known.add(edit self, details: Details, is_listed: Bool) {
  name = unicode.name_key(details.name)
  edit others = @addresses.get_or_insert((name, phone.digits(details.phone)), Set())
  address = details.email else return
  others.add("{address}")
  if is_listed { @listed.add((name, "{address}")) }
}

// Returns the id of the row's branch, which is added if the row says how many it needs.
// `new_branches` has those that earlier rows have added, by id.
fn branch_for(edit db: State, edit tx: Tx, edit new_branches: Map<Text, Branch>, row: Row) -> Text {
  name = Name.of(spacing.single_spaced(row.cell("branch")))
    else fail row.refusal("Give a branch of up to 100 characters.")
  typed = row.cell("needed to open")
  ids = db.branches_named(name)
  if ids.size > 1 {
    fail row.refusal("More than one branch is called {name}. Rename or delete one first.")
  }

  if ids.first() is some(id) {
    if new_branches.get(id) is some(added) and typed != "" and typed.to_int() != added.needed {
      fail row.refusal("{added.name} has both {added.needed} and {typed} under “Needed to open”.")
    }

    return id
  }

  needed = Headcount.of(typed.to_int() else 0)
    else fail row.refusal("{name} is a new branch, so give its number under “Needed to open”.")
  id = tx.new_id()
  db.branches.insert(id, Branch { name, needed })
  new_branches[id] = Branch { name, needed }
  id
}

// `number` counts the headings and blank rows, as a spreadsheet does. The cells are by heading.
data Row { number: Int, cells: Map<Text, Text> }

fn read_rows(text: Str) -> List<Row> {
  lines = numbered_lines(text)
  headings = (lines.first()?.1 else []).map(heading => unicode.trim(heading).lower_ascii())
  check_headings(headings)

  var rows = List<Row>()
  for (number, line) in lines[1..] {
    var row = Row { number, cells: Map() }
    for column, untrimmed in line {
      cell = unicode.trim(untrimmed)
      if cell.is_empty() { continue }
      heading = headings.get(column) else ""
      if heading.is_empty() { fail row.refusal("“{cell}” has no heading.") }
      row.cells[heading] = cell
    }

    if not row.cells.is_empty() { rows.push(row) }
  }

  rows
}

// A ditto mark opens a quoted cell, which takes in everything up to the next quote.
fn numbered_lines(text: Str) -> List<(Int, List<Text>)> {
  // A stray quote can spoil the guess, so it's made from the headings without theirs.
  headings = text.lines().first_where(line => not line.is_blank()) else ""
  separator = csv.guess_separator(headings.replace("\"", ""))
  var reader = csv.reader(text, separator), lines = List<(Int, List<Text>)>()
  loop {
    has_row = reader.next() catch problem {
      if problem.kind is :unclosed_quote or problem.line > reader.line {
        fail refusal_of_row(reader.row_number, write_it_out)
      }

      fail calls.invalid("That can't be read as a table: {problem}", field: "rows")
    }

    if not has_row { return lines }
    if reader.row.any(cell => is_run_together(cell, separator)) {
      fail refusal_of_row(reader.row_number, write_it_out)
    }

    lines.push((reader.row_number, reader.row))
  }
}

const write_it_out =
  "A cell is a ditto mark, or runs over more than one line. Write it out on one line."

// What's between two ditto marks on one line begins and ends with the separator.
fn is_run_together(cell: Str, separator: csv.Separator) -> Bool {
  marks = cell.bytes.filter(c => c != ' ')
  cell.has('\n') or cell.has('\r') or (marks.first() == separator and marks.last() == separator)
}

// An unknown column is refused, since to skip "E-mail" would leave everyone unable to sign in.
fn check_headings(headings: [Text]) {
  if not ["name", "branch", "phone"].all(heading => headings.has(heading)) {
    fail calls.invalid(
      "Begin with a row of headings, which has Name, Branch and Phone.",
      field: "rows",
    )
  }

  for heading in headings {
    if heading is not "name" | "branch" | "phone" | "other phone" | "email" | "needed to open"
        | "" {
      fail calls.invalid("Rename or leave out the column “{heading}”.", field: "rows")
    }

    if heading != "" and headings.count(other => other == heading) > 1 {
      fail calls.invalid(
        "Two columns are headed “{heading}”. Rename or leave out one.",
        field: "rows",
      )
    }
  }
}

fn Row.cell(self, heading: Str) -> Text { @cells.get(heading) else "" }

fn Row.refusal(self, reason: Str) -> calls.CallError { refusal_of_row(@number, reason) }

fn refusal_of_row(number: Int, reason: Str) -> calls.CallError {
  calls.invalid("Row {number}: {reason} Nobody was added.", field: "rows")
}

fn Row.details(self, branch_id: Str) -> Details {
  name = Name.of(@cell("name")) else fail @refusal("Give a name of up to 100 characters.")
  main = @phone("phone") else fail @refusal("Give a phone number.")
  Details { name, branch_id, phone: main, other_phone: @phone("other phone"), email: @address() }
}

fn Row.phone(self, heading: Str) -> Phone? {
  typed = @cell(heading)
  if typed.is_empty() { return none }
  number = Phone.of(typed) else fail @refusal("“{typed}” isn't a phone number.")
  number
}

fn Row.address(self) -> Email? {
  typed = @cell("email")
  if typed.is_empty() { return none }
  address = Email.read(typed) else fail @refusal("“{typed}” isn't an email address.")
  address
}
