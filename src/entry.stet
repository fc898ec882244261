// What's known of one person in a roll call, and whose word counts.
import ../share/status { Condition, Status }

// What someone said of themselves.
pub data Answer { condition: Condition, at: Moment }

// `id` is an account's.
pub data Reporter { id: Text, name: Text, is_planner: Bool }

// What someone else learned of them.
pub data Report { condition: Condition, at: Moment, by: Reporter }

// A planner's "safe" from the board outlasts what they report from their check-in page, where they
// count as a colleague. It keeps its place, so it settles just the calls for help that it did.
fn Report.replaces(self, earlier: Report) -> Bool {
  earlier.by.id == @by.id
    and (@by.is_planner or not earlier.by.is_planner or earlier.condition is :needs_help)
}

// Whether someone has offered to make calls. `taken_off` is for an offer that they didn't end
// themselves.
pub type Calling = no | yes | taken_off

pub data Entry {
  name: Text,
  branch_id: Text,
  answer: Answer? = none,
  reports: List<Report> = [],  // those since that answer that haven't been replaced, oldest first
  tried_by: List<Text> = [],   // the callers who got no answer
  calling: Calling = :no,
  is_help_coming: Bool = false,
  was_waiting_since: Moment? = none,  // `waiting_since`, before the latest answer or report
  calls_for_help: Int = 0,  // how many answers and reports have said so, even if they've since gone
  own_calls_for_help: Int = 0,  // how many of those were answers. Read it by `times_asked`.
}

pub fn Entry.status(self) -> Status {
  claim if @answer is some(own) { result == own.condition.status() }
  claim (result is :missing) == (@answer is none and @reports.is_empty())
  claim (result is :needs_help) == @needs_help()
  claim (result is :can_work) == @can_come_in()

  if @answer is some(answer) { return answer.condition.status() }
  if @leading_report() is some(report) { report.condition.status() } else { :missing }
}

// They said so themselves, or they haven't answered and a report of it stands.
pub spec fn Entry.needs_help(self) -> Bool {
  if @answer is some(own) { own.condition is :needs_help } else { @has_call_for_help() }
}

// They said so themselves, or else the newest report does, and no call for help stands.
pub spec fn Entry.can_come_in(self) -> Bool {
  if @answer is some(own) { return own.condition is :can_work }
  not @has_call_for_help() and @reports.last()?.condition == :can_work
}

pub spec fn Entry.has_call_for_help(self) -> Bool {
  any i in 0..@reports.size { @is_call_for_help(i) }
}

// This report says "needs help", and no planner has since found otherwise.
spec fn Entry.is_call_for_help(self, at: Int) -> Bool {
  @reports[at].condition is :needs_help and every later in at..@reports.size {
    not @reports[later].by.is_planner or @reports[later].condition is :needs_help
  }
}

// The report that counts. A planner's settles those before it, which they have seen. Colleagues
// can't see each other's, so among the rest a call for help comes first, and then the newest.
pub fn Entry.leading_report(self) -> Report? {
  claim (result is none) == @reports.is_empty()
  claim (result?.condition == :needs_help) == @has_call_for_help()
  claim @has_call_for_help() or result == @reports.last()

  decisive = @reports.last_where(report => report.by.is_planner or report.condition is :needs_help)
  if decisive?.condition == :needs_help { decisive } else { @reports.last() }
}

// Whether a call for help stands that someone other than this reporter made.
pub fn Entry.has_call_for_help_besides(self, reporter_id: Str) -> Bool {
  claim result
    == any i in 0..@reports.size { @is_call_for_help(i) and @reports[i].by.id != reporter_id }

  for report in reverse @reports {
    if report.condition is :needs_help {
      if report.by.id != reporter_id { return true }
    } else if report.by.is_planner {
      return false
    }
  }

  false
}

pub fn Entry.is_missing(self) -> Bool {
  claim result == (@status() is :missing)

  @answer is none and @reports.is_empty()
}

pub fn Entry.is_available_caller(self) -> Bool {
  claim result
    == (@calling is :yes and @answer is not none and @status() is :can_work | :cannot_work)

  @calling is :yes and @answer is some(answer) and answer.condition is not :needs_help
}

// They said that they were safe, and someone has since heard that they need help.
pub fn Entry.is_in_doubt(self) -> Bool {
  @status() is not :needs_help and @leading_report()?.condition == :needs_help
}

pub fn Entry.is_urgent(self) -> Bool {
  claim result == (@needs_help() or @has_call_for_help())

  @status() is :needs_help or @is_in_doubt()
}

// How often they've answered "I need help". One that stands may be from a release that didn't
// count.
pub fn Entry.times_asked(self) -> Int {
  max(@own_calls_for_help, if @answer?.condition == :needs_help { 1 } else { 0 })
}

// When they came onto the planner's list for help, if they're on it.
pub fn Entry.waiting_since(self) -> Moment? {
  claim (result is not none) == @is_urgent()

  if not @is_urgent() { return none }
  if @was_waiting_since is some(at) { return at }
  if @answer is some(own) and own.condition is :needs_help { own.at } else { @leading_report()?.at }
}

// Whoever stays on that list keeps their place, and whoever joins it waits from `joined_at`.
spec fn Entry.waits_in_turn(self, before: Entry, joined_at: Moment?) -> Bool {
  not @is_urgent()
    or @waiting_since() == if before.is_urgent() { before.waiting_since() } else { joined_at }
}

pub fn Entry.give_answer(edit self, answer: Answer, can_call: Bool) {
  claim @status() == answer.condition.status()
  claim @is_available_caller() == (can_call and answer.condition is not :needs_help)
  claim @waits_in_turn(old self, answer.at)

  new_calls = if answer.condition is :needs_help { 1 } else { 0 }
  @calls_for_help += new_calls
  @own_calls_for_help = @times_asked() + new_calls
  @was_waiting_since = @waiting_since()
  @answer = answer
  @reports.clear()
  @calling = if can_call and answer.condition is not :needs_help { :yes } else { :no }
  @is_help_coming = false
}

pub fn Entry.add_report(edit self, report: Report) {
  // It replaces no other reporter's.
  claim @reports_besides(report.by.id) == (old self).reports_besides(report.by.id)
  claim @reports.last() == report
  claim every kept in @reports { kept == report or (old @reports).has(kept) }

  // A report never overrides the person's own answer.
  claim @answer == old @answer
  claim if @answer is not none { @status() == old @status() }

  // Without one, a call for help always counts, and so does what a planner has learned.
  claim if @answer is none and (report.condition is :needs_help or report.by.is_planner) {
    @status() == report.condition.status()
  }

  // A call for help is never ignored, even when it can't count.
  claim if report.condition is :needs_help { @status() is :needs_help or @is_in_doubt() }

  // A colleague's first report can't hide another's call for help.
  claim if old @status() is :needs_help
      and not report.by.is_planner
      and old @report_by(report.by.id) is none {
    @status() is :needs_help
  }

  // Nor can a later one, even if the person had said that they were safe.
  claim if (old self).has_call_for_help_besides(report.by.id) and not report.by.is_planner {
    @has_call_for_help_besides(report.by.id) and @is_urgent()
  }

  // Nor does a colleague's report bring back one that was settled.
  claim if not (old self).has_call_for_help_besides(report.by.id) and not report.by.is_planner {
    not @has_call_for_help_besides(report.by.id)
  }

  // A second call for help doesn't send them to the back of the planner's list.
  claim @waits_in_turn(old self, report.at)

  @was_waiting_since = @waiting_since()
  @reports.retain(earlier => not report.replaces(earlier))
  proof keeps_others((old self).reports, report)
  prove if (old self).has_call_for_help_besides(report.by.id) {
    @has_call_for_help_besides(report.by.id)
  }

  @reports.push(report)
  if report.condition is :needs_help {
    @is_help_coming = false
    @calls_for_help += 1
  }
}

proof fn keeps_others(reports: [Report], report: Report) {
  claim identical(
    reports.filter(it => not report.replaces(it)).filter(it => it.by.id != report.by.id),
    reports.filter(it => it.by.id != report.by.id),
  )

  if reports.size > 0 { keeps_others(reports[..reports.size - 1], report) }
}

pub fn Entry.take_back_report(edit self, reporter_id: Str) {
  claim @reports == (old self).reports_besides(reporter_id)
  claim @reports_besides(reporter_id) == (old self).reports_besides(reporter_id)

  // Nobody else's call for help goes with it.
  claim if (old self).has_call_for_help_besides(reporter_id) {
    @has_call_for_help_besides(reporter_id) and @is_urgent()
  }

  claim if old @is_urgent() { @waits_in_turn(old self, none) }

  @was_waiting_since = @waiting_since()
  @reports.retain(report => report.by.id != reporter_id)
}

pub fn Entry.report_by(self, reporter_id: Str) -> Report? {
  @reports.last_where(report => report.by.id == reporter_id)
}

pub fn Entry.reports_besides(self, reporter_id: Str) -> List<Report> {
  @reports.filter(report => report.by.id != reporter_id)
}

pub fn Entry.add_try(edit self, caller_id: Str) {
  if not @tried_by.has(caller_id) { @tried_by.push(caller_id) }
}
