// What has happened to each person in a roll call.
part of state

pub type Happening =
  | answered(Condition)
  | wrote
  | phoned(Outcome)
  | took_back(reporter: Text)
  | went_quiet
  | taken_off_calls
  | help_sent
  | sent_round_again
  | changed_address

// A line in someone's timeline. `by` is a name.
pub data Event { at: Moment, by: Text, what: Happening, note: Note = "" }

// Adds a line to someone's timeline in the open roll call.
pub fn State.log(edit self, edit tx: saved_state.Tx, id: Str, event: Event) {
  roll_call_id = @roll_call?.id else panic("things only happen in an open roll call")
  @timeline.insert((roll_call_id, id, tx.new_id()), Private(id, event))
}

pub fn State.line_count(self, roll_call_id: Str, id: Str) -> Int {
  @timeline.count_under((roll_call_id, id))
}

// Nobody writes this many by hand, but a script could write more than a request can hold.
const max_lines_read = 1_000

// The newest lines of someone's timeline, oldest first.
pub fn State.timeline_of(self, roll_call_id: Str, id: Str) -> List<Private<Event>> {
  // However much has been written, no screen or change has to hold more than this.
  claim result.size <= 1_000
  claim identical(result, newest(@lines_of(roll_call_id, id)))

  rows = @timeline.all().under((roll_call_id, id)).reversed().limit(max_lines_read).to_list()
  spec wanted = @timeline.entries().filter(it => it.0.0 == roll_call_id and it.0.1 == id)
  proof are_last_rows(rows, wanted, rows.size)
  prove rows.size == max_lines_read or every other in wanted {
    any row in rows { row.0 == other.0 }
  }

  prove if rows.size < wanted.size {
    wanted.has(wanted[0]) and every i in 0..rows.size { wanted[0].0 < rows[i].0 }
  }

  rows.map(it => it.1).reversed()
}

// ## Only for the proofs

pub spec fn State.lines_of(self, roll_call_id: Str, id: Str) -> List<Private<Event>> {
  @timeline.entries().filter(it => it.0.0 == roll_call_id and it.0.1 == id).map(it => it.1)
}

spec fn newest(lines: [Private<Event>]) -> [Private<Event>] {
  lines[max(0, lines.size - max_lines_read)..]
}

type Row = ((Text, Text, Text), Private<Event>)

// A walk backward that skips nothing gives the last rows.
proof fn are_last_rows(rows: [Row], all: [Row], count: Int) {
  require 0 <= count <= rows.size
  require rows.strictly_sorted((a, b) => b.0 < a.0), all.strictly_sorted((a, b) => a.0 < b.0)
  require every row in rows {
    any other in all { identical(row, other) }
  }

  require every other in all {
    (any row in rows { row.0 == other.0 }) or every row in rows { other.0 < row.0 }
  }

  claim count <= all.size and every i in 0..count { identical(rows[i], all[all.size - 1 - i]) }

  if count > 0 { are_last_rows(rows, all, count - 1) }
}
