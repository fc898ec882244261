// What's known of one person in a roll call, and whose word counts:
//
// 1. Their own *answer* counts, whatever anyone else says.
// 2. Until they answer, a *report* by someone else does, and a *help report* comes first. That's
//    one that says that they need help. It *stands* until it's replaced or taken back, or a
//    planner *settles* it by recording "safe" on the board.
// 3. If none stands, the newest report counts. With no report at all, they're *missing*.
//
// Someone who answered "safe" and has a standing help report is *in doubt*. A *call for help* is
// any answer or report that says that they need it.
import server/store
import ../share/status { Condition, Status }

pub data Answer { condition: Condition, at: Moment }
pub data Report { condition: Condition, at: Moment, by: Reporter }

// `id` is an account's. Only a planner can report on the board. On their own check-in page they
// report as any colleague does.
pub data Reporter { id: Text, name: Text, is_on_board: Bool }

pub Reporter is store.Row { is_on_board as "is_planner" }

// Whether someone has offered to make calls. `taken_off` is for an offer that they didn't end
// themselves.
pub type Calling = no | yes | taken_off

pub data Entry {
  name: Text,
  branch_id: Text,
  answer: Answer? = none,
  reports: List<Report> = [],  // those since that answer that haven't been replaced, oldest first
  tried_by: List<Text> = [],   // the callers who got no answer
  calling: Calling = :no,
  is_help_coming: Bool = false,
  was_waiting_since: Moment? = none,  // `waiting_since`, before the latest answer or report
  calls_for_help: Int = 0,            // how many there have been, even if they've since gone
  saved_times_asked: Int = 0,         // Read it by `times_asked`.
}

pub Entry is store.Row { saved_times_asked as "own_calls_for_help" }

// ## Whose word counts

pub fn Entry.status(self) -> Status {
  claim if @answer is some(own) { result == own.condition.status() }
  claim (result is :missing) == (@answer is none and @reports.is_empty())
  claim (result is :needs_help) == @needs_help()
  claim (result is :can_work) == @can_come_in()

  if @answer is some(answer) { return answer.condition.status() }
  if @leading_report() is some(report) { report.condition.status() } else { :missing }
}

// The report that counts. A planner on the board has seen those before theirs. Colleagues can't see
// each other's, so among the rest "needs help" comes first, and then the newest.
pub fn Entry.leading_report(self) -> Report? {
  claim (result is none) == @reports.is_empty()
  claim (result?.condition == :needs_help) == @has_help_report()
  claim @has_help_report() or result == @reports.last()

  decisive = @reports.last_where(report => report.by.is_on_board or report.condition is :needs_help)
  if decisive?.condition == :needs_help { decisive } else { @reports.last() }
}

pub fn Entry.is_missing(self) -> Bool {
  claim result == (@status() is :missing)

  @answer is none and @reports.is_empty()
}

pub fn Entry.is_available_caller(self) -> Bool {
  claim result
    == (@calling is :yes and @answer is not none and @status() is :can_work | :cannot_work)

  @calling is :yes and @answer is some(answer) and answer.condition is not :needs_help
}

// ## The planner's list for help

// Whether they're on that list.
pub fn Entry.is_urgent(self) -> Bool {
  claim result == (@needs_help() or @has_help_report())

  @status() is :needs_help or @is_in_doubt()
}

pub fn Entry.is_in_doubt(self) -> Bool {
  @status() is not :needs_help and @leading_report()?.condition == :needs_help
}

// When they came onto it.
pub fn Entry.waiting_since(self) -> Moment? {
  claim (result is not none) == @is_urgent()

  if not @is_urgent() { return none }
  if @was_waiting_since is some(at) { return at }
  if @answer is some(own) and own.condition is :needs_help { own.at } else { @leading_report()?.at }
}

// Whether a help report stands that someone other than this reporter made.
pub fn Entry.has_help_report_besides(self, reporter_id: Str) -> Bool {
  claim result
    == any i in 0..@reports.size { @help_report_stands(i) and @reports[i].by.id != reporter_id }

  for report in reverse @reports {
    if report.condition is :needs_help {
      if report.by.id != reporter_id { return true }
    } else if report.by.is_on_board {
      return false
    }
  }

  false
}

// ## Answers

pub fn Entry.give_answer(edit self, answer: Answer, can_call: Bool) {
  claim @status() == answer.condition.status()
  claim @is_available_caller() == (can_call and answer.condition is not :needs_help)
  claim @waits_in_turn(old self, answer.at)

  new_calls = if answer.condition is :needs_help { 1 } else { 0 }
  @calls_for_help += new_calls
  @saved_times_asked = @times_asked() + new_calls
  @was_waiting_since = @waiting_since()
  @answer = answer
  @reports.clear()
  @calling = if can_call and answer.condition is not :needs_help { :yes } else { :no }
  @is_help_coming = false
}

// How often they've answered "I need help". Their last answer may be from a release that didn't
// count.
pub fn Entry.times_asked(self) -> Int {
  max(@saved_times_asked, if @answer?.condition == :needs_help { 1 } else { 0 })
}

// ## Reports

pub fn Entry.add_report(edit self, report: Report) {
  // It's added last, and replaces no other reporter's.
  claim @reports.last() == report
  claim every kept in @reports { kept == report or (old @reports).has(kept) }
  claim @reports_besides(report.by.id) == (old self).reports_besides(report.by.id)

  // It never overrides the person's own answer. Without one, it counts if it says that they need
  // help, or is made on the board.
  claim @answer == old @answer and if @answer is not none { @status() == old @status() }
  claim if @answer is none and (report.condition is :needs_help or report.by.is_on_board) {
    @status() == report.condition.status()
  }

  // A call for help is never ignored, and doesn't send them to the back of the list.
  claim if report.condition is :needs_help { @is_urgent() }
  claim @waits_in_turn(old self, report.at)

  // A colleague neither hides another's help report, nor brings back one that was settled.
  claim if not report.by.is_on_board {
    @has_help_report_besides(report.by.id) == (old self).has_help_report_besides(report.by.id)
  }

  @was_waiting_since = @waiting_since()
  @reports.retain(earlier => not report.replaces(earlier))
  proof keeps_others((old self).reports, report)
  prove if (old self).has_help_report_besides(report.by.id) {
    @has_help_report_besides(report.by.id)
  }

  @reports.push(report)
  if report.condition is :needs_help {
    @is_help_coming = false
    @calls_for_help += 1
  }
}

// A reporter's new report replaces their earlier one, but only the board can unsettle what was
// settled there. So a planner can have two: a "safe" on the board, and a later one as a colleague.
fn Report.replaces(self, earlier: Report) -> Bool {
  earlier.by.id == @by.id and (@by.is_on_board or not earlier.settles())
}

// Whether it settles the help reports before it.
fn Report.settles(self) -> Bool { @by.is_on_board and @condition is not :needs_help }

// If they have two, both go.
pub fn Entry.take_back_reports_by(edit self, reporter_id: Str) {
  claim @reports == (old self).reports_besides(reporter_id)
  claim @reports_besides(reporter_id) == (old self).reports_besides(reporter_id)

  // Nobody else's help report goes with them.
  claim if (old self).has_help_report_besides(reporter_id) {
    @has_help_report_besides(reporter_id) and @is_urgent()
  }

  claim if old @is_urgent() { @waits_in_turn(old self, none) }

  @was_waiting_since = @waiting_since()
  @reports.retain(report => report.by.id != reporter_id)
}

pub fn Entry.latest_report_by(self, reporter_id: Str) -> Report? {
  @reports.last_where(report => report.by.id == reporter_id)
}

pub fn Entry.reports_besides(self, reporter_id: Str) -> List<Report> {
  @reports.filter(report => report.by.id != reporter_id)
}

// "No answer" isn't a report, so it leaves them missing.
pub fn Entry.add_try(edit self, caller_id: Str) {
  if not @tried_by.has(caller_id) { @tried_by.push(caller_id) }
}

// ## Only for the proofs
// These say the same rules in another way, so that the code above can be checked against them.

// They said so themselves, or they haven't answered and a help report stands.
pub spec fn Entry.needs_help(self) -> Bool {
  if @answer is some(own) { own.condition is :needs_help } else { @has_help_report() }
}

// They said so themselves, or else the newest report does, and no help report stands.
pub spec fn Entry.can_come_in(self) -> Bool {
  if @answer is some(own) { return own.condition is :can_work }
  not @has_help_report() and @reports.last()?.condition == :can_work
}

// Only one that stands counts.
pub spec fn Entry.has_help_report(self) -> Bool {
  any i in 0..@reports.size { @help_report_stands(i) }
}

// This report says "needs help", and no "safe" has since been recorded on the board.
spec fn Entry.help_report_stands(self, at: Int) -> Bool {
  @reports[at].condition is :needs_help and every later in at..@reports.size {
    not @reports[later].by.is_on_board or @reports[later].condition is :needs_help
  }
}

// Whoever stays on the list for help keeps their place. A newcomer waits from `joined_at`.
spec fn Entry.waits_in_turn(self, before: Entry, joined_at: Moment?) -> Bool {
  not @is_urgent()
    or @waiting_since() == if before.is_urgent() { before.waiting_since() } else { joined_at }
}

// Dropping the reports that a new one replaces leaves every other reporter's.
proof fn keeps_others(reports: [Report], report: Report) {
  claim identical(
    reports.filter(it => not report.replaces(it)).filter(it => it.by.id != report.by.id),
    reports.filter(it => it.by.id != report.by.id),
  )

  if reports.size > 0 { keeps_others(reports[..reports.size - 1], report) }
}
