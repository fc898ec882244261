// Recording how a call went, and taking a report back. entry.stet says which report counts.
part of state

pub fn State.record_call(
  edit self,
  edit tx: saved_state.Tx,
  id: Str,
  by: Reporter,
  outcome: Outcome,
  note: Note,
) {
  at = tx.now
  if outcome.condition is some(condition) {
    _ = @roll.update(id, entry => entry.add_report(Report { condition, at, by }))
  }

  @log(edit tx, id, Event { at, by: by.name, what: :phoned(outcome), note })
}

pub fn State.take_back_report(
  edit self,
  edit tx: saved_state.Tx,
  id: Str,
  reporter_id: Str,
  by: Str,
) {
  var entry = @roll.get(id) else fail calls.not_found()
  report = entry.latest_report_by(reporter_id)
    else fail calls.invalid("That report has already been replaced or taken back.")
  entry.take_back_reports_by(reporter_id)
  @roll.put(id, entry)
  @log(edit tx, id, Event { at: tx.now, by, what: :took_back(report.by.name) })
}

// The newest report says what the caller learned, and "No answer" reports nothing.
pub spec fn State.is_recorded(self, before: State, id: Str, outcome: Outcome) -> Bool {
  entry = @roll.row(id) else return true
  match outcome {
    :can_work => entry.reports.last()?.condition == :can_work
    :cannot_work => entry.reports.last()?.condition == :cannot_work
    :needs_help => entry.reports.last()?.condition == :needs_help
    :no_answer => entry.reports == before.roll.row(id)?.reports
  }
}
