// Reads the rows of a spreadsheet, and refuses any that would take a guess.
import calls
import csv
import email { Email }
import unicode
import ../share/phone { Phone }
import ../share/spacing
import ./staff { Details }
import ./state { Name }

// ## The table

// `number` counts the headings and blank rows, as a spreadsheet does. The cells are by heading.
pub data Row { number: Int, cells: Map<Text, Text> }

pub fn read_rows(text: Str) -> List<Row> {
  lines = numbered_lines(text)
  headings = (lines.first()?.1 else []).map(heading => unicode.trim(heading).lower_ascii())
  check_headings(headings)

  var rows = List<Row>()
  for (number, line) in lines[1..] {
    var row = Row { number, cells: Map() }
    for column, untrimmed in line {
      cell = unicode.trim(untrimmed)
      if cell.is_empty() { continue }
      heading = headings.get(column) else ""
      if heading.is_empty() { fail row.refusal("“{cell}” has no heading.") }
      row.cells[heading] = cell
    }

    if not row.cells.is_empty() { rows.push(row) }
  }

  rows
}

// An unknown column is refused, since to skip "E-mail" would leave everyone unable to sign in.
fn check_headings(headings: [Text]) {
  if not ["name", "branch", "phone"].all(heading => headings.has(heading)) {
    fail calls.invalid(
      "Begin with a row of headings, which has Name, Branch and Phone.",
      field: "rows",
    )
  }

  for heading in headings {
    if heading is not "name" | "branch" | "phone" | "other phone" | "email" | "needed to open"
        | "" {
      fail calls.invalid("Rename or leave out the column “{heading}”.", field: "rows")
    }

    if heading != "" and headings.count(other => other == heading) > 1 {
      fail calls.invalid(
        "Two columns are headed “{heading}”. Rename or leave out one.",
        field: "rows",
      )
    }
  }
}

// A ditto mark opens a quoted cell, which takes in everything up to the next quote.
fn numbered_lines(text: Str) -> List<(Int, List<Text>)> {
  // A stray quote can spoil the guess, so it's made from the headings without theirs.
  headings = text.lines().first_where(line => not line.is_blank()) else ""
  separator = csv.guess_separator(headings.replace("\"", ""))
  var reader = csv.reader(text, separator), lines = List<(Int, List<Text>)>()
  loop {
    has_row = reader.next() catch problem {
      // `reader.line` is where this row began. Only a quoted cell can carry a row past that, as
      // when a ditto mark on a later line closes it and the rest of that line makes no sense.
      has_run_on = problem.line > reader.line
      if has_run_on or problem.kind is :unclosed_quote {
        fail refusal_of_row(reader.row_number, write_it_out)
      }

      fail calls.invalid("That can't be read as a table: {problem}", field: "rows")
    }

    if not has_row { return lines }
    if reader.row.any(cell => is_run_together(cell, separator)) {
      fail refusal_of_row(reader.row_number, write_it_out)
    }

    lines.push((reader.row_number, reader.row))
  }
}

const write_it_out =
  "A cell is a ditto mark, or runs over more than one line. Write it out on one line."

// What's between two ditto marks on one line begins and ends with the separator.
fn is_run_together(cell: Str, separator: csv.Separator) -> Bool {
  marks = cell.bytes.filter(c => c != ' ')
  cell.has('\n') or cell.has('\r') or (marks.first() == separator and marks.last() == separator)
}

// ## What a row says

pub fn Row.cell(self, heading: Str) -> Text { @cells.get(heading) else "" }

pub fn Row.branch_name(self) -> Name {
  Name.of(spacing.single_spaced(@cell("branch")))
    else fail @refusal("Give a branch of up to 100 characters.")
}

pub fn Row.details(self, branch_id: Str) -> Details {
  claim if succeeds { result.branch_id == branch_id }

  name = Name.of(@cell("name")) else fail @refusal("Give a name of up to 100 characters.")
  main = @phone("phone") else fail @refusal("Give a phone number.")
  Details { name, branch_id, phone: main, other_phone: @phone("other phone"), email: @address() }
}

fn Row.phone(self, heading: Str) -> Phone? {
  typed = @cell(heading)
  if typed.is_empty() { return none }
  number = Phone.of(typed) else fail @refusal("“{typed}” isn't a phone number.")
  number
}

fn Row.address(self) -> Email? {
  typed = @cell("email")
  if typed.is_empty() { return none }
  address = Email.read(typed) else fail @refusal("“{typed}” isn't an email address.")
  address
}

pub fn Row.refusal(self, reason: Str) -> calls.CallError { refusal_of_row(@number, reason) }

fn refusal_of_row(number: Int, reason: Str) -> calls.CallError {
  calls.invalid("Row {number}: {reason} Nobody was added.", field: "rows")
}
