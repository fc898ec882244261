// The rows of a roll call, and the changes to them that several mutations share.
part of state

pub type Note = Text where it.char_count() <= 500, "Keep it to 500 characters."

pub data RollCall {
  id: Text,
  occasion: Occasion,
  message: Note,
  started_at: Moment,
  started_by: Text,
  coverage: Coverage = :whole_bank,
}

// Everyone on the staff list may see all of that.
pub RollCall is Json

// It has its own copy of the branches and the names, since the staff list goes on changing.
pub data PastRollCall {
  roll_call: RollCall,
  ended_at: Moment,
  branches: Map<Text, Branch>,
  roll: Map<Text, Entry>,
}

pub type Happening =
  | answered(Condition)
  | wrote
  | phoned(Outcome)
  | took_back(reporter: Text)
  | went_quiet
  | taken_off_calls
  | help_sent
  | sent_round_again
  | changed_address

// A line in someone's timeline. `by` is a name.
pub data Event { at: Moment, by: Text, what: Happening, note: Note = "" }

pub data AssigneeIndexes { caller: store.Index<Text>, due: store.Due }

pub AssigneeIndexes is store.Indexes<Text, Assignee> {
  fn add_keys(edit self, _id: Text, assignee: Assignee) {
    // So that quiet_callers.watch wakes for every call.
    claim if assignee is :caller(call) { @due.index.has(call.due) }

    :caller(call) = assignee else return
    @caller.add(call.caller_id)
    @due.add(call.due)
  }
}

pub fn State.is_open(self, roll_call_id: Str) -> Bool {
  @roll_call is some(open) and open.id == roll_call_id
}

// Each mutation says which roll call it's for, so that a late answer to a drill can't land in the
// real thing.
pub fn State.check_is_open(self, roll_call_id: Str) {
  claim succeeds == (@roll_call is some(open) and open.id == roll_call_id)

  if @roll_call?.id != roll_call_id {
    fail calls.invalid("That roll call has ended, so this wasn't saved.")
  }
}

pub fn State.entry_in(self, roll_call_id: Str, id: Str) -> Entry {
  @check_is_open(roll_call_id)
  @roll.get(id) else fail calls.not_found("That person isn't in this roll call.")
}

// For someone on the list who isn't in the roll call, this is the entry that they'd come in with.
pub fn State.entry_or_blank(self, id: Str) -> Entry? {
  if @roll.get(id) is some(entry) { return entry }
  employee = try @staff.get(id)
  Entry { name: employee.name, branch_id: employee.branch_id }
}

pub fn State.has_answered(self, id: Str) -> Bool {
  @roll.get(id) is some(entry) and entry.answer is not none
}

// Adds a line to someone's timeline in the open roll call.
pub fn State.log(edit self, edit tx: saved_state.Tx, id: Str, event: Event) {
  roll_call_id = @roll_call?.id else panic("things only happen in an open roll call")
  @timeline.insert((roll_call_id, id, tx.new_id()), Private(id, event))
}

// Nobody writes this many by hand, but a script could write more than a request can hold.
const max_lines_read = 1_000

type Row = ((Text, Text, Text), Private<Event>)

// The newest lines of someone's timeline, oldest first.
pub fn State.timeline_of(self, roll_call_id: Str, id: Str) -> List<Private<Event>> {
  // However much has been written, no screen or change has to hold more than this.
  claim result.size <= 1_000
  claim identical(result, newest(@lines_of(roll_call_id, id)))

  rows = @timeline.all().under((roll_call_id, id)).reversed().limit(max_lines_read).to_list()
  spec wanted = @timeline.entries().filter(it => it.0.0 == roll_call_id and it.0.1 == id)
  proof are_last_rows(rows, wanted, rows.size)
  prove rows.size == max_lines_read or every other in wanted {
    any row in rows { row.0 == other.0 }
  }

  prove if rows.size < wanted.size {
    wanted.has(wanted[0]) and every i in 0..rows.size { wanted[0].0 < rows[i].0 }
  }

  rows.map(it => it.1).reversed()
}

pub spec fn State.lines_of(self, roll_call_id: Str, id: Str) -> List<Private<Event>> {
  @timeline.entries().filter(it => it.0.0 == roll_call_id and it.0.1 == id).map(it => it.1)
}

spec fn newest(lines: [Private<Event>]) -> [Private<Event>] {
  lines[max(0, lines.size - max_lines_read)..]
}

// A walk backward that skips nothing gives the last rows.
proof fn are_last_rows(rows: [Row], all: [Row], count: Int) {
  require 0 <= count <= rows.size
  require rows.strictly_sorted((a, b) => b.0 < a.0), all.strictly_sorted((a, b) => a.0 < b.0)
  require every row in rows {
    any other in all { identical(row, other) }
  }

  require every other in all {
    (any row in rows { row.0 == other.0 }) or every row in rows { other.0 < row.0 }
  }

  claim count <= all.size and every i in 0..count { identical(rows[i], all[all.size - 1 - i]) }

  if count > 0 { are_last_rows(rows, all, count - 1) }
}

pub fn State.line_count(self, roll_call_id: Str, id: Str) -> Int {
  @timeline.count_under((roll_call_id, id))
}

pub fn State.record_call(
  edit self,
  edit tx: saved_state.Tx,
  id: Str,
  by: Reporter,
  outcome: Outcome,
  note: Note,
) {
  at = tx.now
  if outcome.condition is some(condition) {
    _ = @roll.update(id, entry => entry.add_report(Report { condition, at, by }))
  }

  @log(edit tx, id, Event { at, by: by.name, what: :phoned(outcome), note })
}

// The newest report says what the caller learned, and "No answer" reports nothing.
pub spec fn State.is_recorded(self, before: State, id: Str, outcome: Outcome) -> Bool {
  entry = @roll.row(id) else return true
  match outcome {
    :can_work => entry.reports.last()?.condition == :can_work
    :cannot_work => entry.reports.last()?.condition == :cannot_work
    :needs_help => entry.reports.last()?.condition == :needs_help
    :no_answer => entry.reports == before.roll.row(id)?.reports
  }
}

pub fn State.take_back_report(
  edit self,
  edit tx: saved_state.Tx,
  id: Str,
  reporter_id: Str,
  by: Str,
) {
  var entry = @roll.get(id) else fail calls.not_found()
  report = entry.latest_report_by(reporter_id)
    else fail calls.invalid("That report has already been replaced or taken back.")
  entry.take_back_reports_by(reporter_id)
  @roll.put(id, entry)
  @log(edit tx, id, Event { at: tx.now, by, what: :took_back(report.by.name) })
}

// This does nothing to someone who isn't making calls. Follow it with `share_calls`.
pub fn State.take_off_calls(edit self, edit tx: saved_state.Tx, id: Str, reason: Event) {
  entry = @roll.get(id) else return
  if entry.calling is not :yes { return }
  @roll.put(id, Entry { ..entry, calling: :taken_off })
  @log(edit tx, id, reason)
}

pub fn State.is_out_of_time(self, id: Str, now: Moment) -> Bool {
  @due_of(id) is some(due) and due <= now
}

// The job that does this may be late, so each action on the check-in page begins with it too.
pub fn State.take_off_if_quiet(edit self, edit tx: saved_state.Tx, id: Str) {
  if @is_out_of_time(id, tx.now) {
    @take_off_calls(edit tx, id, Event { at: tx.now, by: "", what: :went_quiet })
  }
}

// The ids of the people whom this caller has to phone.
pub fn State.calls_of(self, caller_id: Str) -> List<Text> {
  claim every id: Text { result.has(id) == (@caller_of(id) == caller_id) }

  @assignees.all_with_key(it => it.caller, caller_id).keys()
}

// The id of the caller who has to phone this person, if it isn't left to the planner.
pub fn State.caller_of(self, id: Str) -> Text? {
  if @assignees.get(id) is some(:caller(call)) { call.caller_id } else { none }
}

// When this caller will be taken off as quiet, or none if they have no calls.
pub fn State.due_of(self, caller_id: Str) -> Moment? {
  claim sharing.is_soonest_due(@assignees.all().to_map(), caller_id, result)
  claim if result is some(due) { @has_call_due(caller_id, due) }
  claim every _, assignee in @assignees.contents() {
    if assignee is :caller(call) and call.caller_id == caller_id {
      result is some(due) and due <= call.due
    }
  }

  var soonest: Moment? = none
  ids = @calls_of(caller_id)
  for done, id in ids {
    invariant every i in 0..done {
      @assignees.row(ids[i]) is some(:caller(call)) and soonest is some(due) and due <= call.due
    }

    invariant soonest is none or any i in 0..done {
      @assignees.row(ids[i]) is some(:caller(call)) and call.due == soonest
    }

    if @assignees.get(id) is some(:caller(call)) { soonest = min(call.due, soonest else call.due) }
  }

  soonest
}

spec fn State.has_call_due(self, caller_id: Str, due: Moment) -> Bool {
  any _, assignee in @assignees.contents() {
    assignee is :caller(call) and call.caller_id == caller_id and call.due == due
  }
}

spec fn State.is_newly_given(self, before: State, pair: (Text, Text)) -> Bool {
  (caller_id, id) = pair
  @assignees.row(id) is some(:caller(call))
    and call.caller_id == caller_id
    and before.assignees.row(id) != :caller(call)
}

spec fn State.is_shared_fairly(self) -> Bool {
  fairness.is_fair(@roll.contents(), @assignees.contents())
}

// Every change to the roll ends with this, or with `hear_from`.
pub fn State.share_calls(edit self, now: Moment) {
  claim every id: Text { @is_well_assigned(id) }
  claim @is_shared_fairly()
  claim every id: Text {
    if @assignees.row(id) is some(:caller(call)) {
      call.due == ((old self).due_of(call.caller_id) else sharing.due_after(now))
    }
  }

  claim every id: Text {
    if @assignees.row(id) is some(:caller(call)) and call.due != sharing.due_after(now) {
      (old self).has_call_due(call.caller_id, call.due)
    }
  }

  // Whoever is given a call goes on record as asked, and nobody else does.
  claim every pair: (Text, Text) {
    @asked.row(pair)
      == if @is_newly_given(old self, pair) { some(now) } else { old @asked.row(pair) }
  }

  current = @assignees.all().to_map()
  roll = @roll.all().to_map()
  branch_names = Map.of(@branches.all().to_list(), ((id, branch)) => (id, Text(branch.name)))
  shared = sharing.share_out(roll, branch_names, current, now)
  for id, _ in current {
    invariant every other: Text {
      @assignees.row(other)
        == if shared.has(other) or _rest.has(other) { current.get(other) } else { none }
    }

    if not shared.has(id) { @assignees.remove(id) }
  }

  for id, assignee in shared {
    invariant every other: Text {
      @assignees.row(other) == if _rest.has(other) { current.get(other) } else { shared.get(other) }
    }

    invariant every pair: (Text, Text) {
      @asked.row(pair)
        == if @is_newly_given(old self, pair) { some(now) } else { old @asked.row(pair) }
    }

    if current.get(id) != assignee {
      @assignees.put(id, assignee)
      if assignee is :caller(call) { @asked.put((call.caller_id, id), now) }
    }
  }

  proof fairness.stays_fair(
    SpecMap.of(roll),
    SpecMap.of(shared),
    @roll.contents(),
    @assignees.contents(),
  )
}

// Whatever someone saves on their check-in page shows that they're still there. So this shares out
// the calls, and gives them the full time for theirs.
pub fn State.hear_from(edit self, id: Str, now: Moment) {
  claim @is_shared_fairly()
  claim every _, assignee in @assignees.contents() {
    if assignee is :caller(call) and call.caller_id == id { call.due == sharing.due_after(now) }
  }

  @share_calls(now)
  spec shared = @assignees.contents()
  @set_due(id, sharing.due_after(now))
  proof fairness.stays_fair(@roll.contents(), shared, @roll.contents(), @assignees.contents())
}

// Its caller may now be on the phone, so it won't be moved to even out the lists.
pub fn State.open_call(edit self, id: Str) {
  proved require @is_shared_fairly()
  claim @is_shared_fairly()

  some(:caller(call)) = @assignees.get(id) else return
  @assignees.put(id, :caller(sharing.Call { ..call, is_opened: true }))
  proof fairness.stays_fair(
    @roll.contents(),
    (old self).assignees.contents(),
    @roll.contents(),
    @assignees.contents(),
  )
}

fn State.set_due(edit self, caller_id: Str, due: Moment) {
  claim every id: Text {
    if old @assignees.row(id) is some(:caller(call)) and call.caller_id == caller_id {
      @assignees.row(id) == :caller(sharing.Call { ..call, due })
    } else {
      @assignees.row(id) == old @assignees.row(id)
    }
  }

  for id in @calls_of(caller_id) {
    if @assignees.get(id) is some(:caller(call)) {
      @assignees.put(id, :caller(sharing.Call { ..call, due }))
    }
  }
}

// Whether the open roll call asks everyone at this branch.
pub fn State.covers(self, branch_id: Str) -> Bool {
  @roll_call is some(open) and open.coverage.has(branch_id)
}

// Whoever was in the roll call still is, and the only others are those at a covered branch.
pub spec fn State.adds_only_covered(self, before: State) -> Bool {
  every id: Text {
    @roll.has(id) == (before.roll.has(id) or (@staff.row(id) is some(it) and @covers(it.branch_id)))
  }
}

// Each entry is as it was, or else is new and has nothing known.
pub spec fn State.only_adds_blanks(self, before: State) -> Bool {
  (every id, entry in before.roll.contents() { identical(@roll.row(id), some(entry)) })
    and every id, entry in @roll.contents() {
      before.roll.has(id) or identical(entry, blank(entry))
    }
}

pub proof fn blanks_add_up(first: State, second: State, third: State) {
  require second.only_adds_blanks(first), third.only_adds_blanks(second)
  claim third.only_adds_blanks(first)
}

// Brings the open roll call up to date with someone who has been added to the list, or edited.
pub fn State.enroll(edit self, id: Str, employee: Employee) {
  if @roll_call is none { return }
  Employee { name, branch_id, .. } = employee
  if not @roll.has(id) and not @covers(branch_id) { return }
  known = @roll.get(id) else Entry { name, branch_id }
  @roll.put(id, Entry { ..known, name, branch_id })
}

// Brings in everyone at a covered branch who isn't in the roll call yet, and returns their ids.
pub fn State.enroll_covered(edit self) -> List<Text> {
  claim every id: Text { result.has(id) == (old self).is_left_out(id) }
  claim every id: Text {
    @roll.row(id) == if result.has(id) { (old self).entry_or_blank(id) } else { old @roll.row(id) }
  }

  var added = List<Text>()
  everyone = @staff.all().to_map()
  for id, employee in everyone {
    invariant every other: Text {
      added.has(other) == ((old self).is_left_out(other) and not _rest.has(other))
    }

    invariant every other: Text {
      @roll.row(other)
        == if added.has(other) { (old self).entry_or_blank(other) } else { old @roll.row(other) }
    }

    if @roll.has(id) or not @covers(employee.branch_id) { continue }
    @roll.insert(id, Entry { name: employee.name, branch_id: employee.branch_id })
    added.push(id)
  }

  added
}
