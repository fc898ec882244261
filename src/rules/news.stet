// The rules on answers and reports: who may give them, and that none goes unnoticed.
part of state

fn whose_word_rules(before: State, after: State, edit tx: saved_state.Tx) {
  State { roll, .. } = after
  (is_planner, own_id) = (roles.is_planner(tx.role), before.employee_of(tx.user_id))

  var kept = tx.keeps_rule(
    "only you can answer or volunteer for yourself",
    roll.all_changes(before.roll, (id, old_entry, new_entry) => {
      entry = new_entry else return true
      has_volunteered = entry.calling is :yes and old_entry?.calling != :yes
      own_id == id or (entry.answer == old_entry?.answer and not has_volunteered)
    }),
  )
  proved require kept

  kept = tx.keeps_rule(
    "only a planner or someone's caller reports on them",
    roll.all_changes(before.roll, (id, old_entry, entry) => {
      is_planner
        or old_entry?.reports == entry?.reports
        or (own_id is some(own) and (own == id or before.asked.has((own, id))))
    }),
  )
  proved require kept

  kept = tx.keeps_rule(
    "no colleague hides another's call for help",
    roll.all_changes(before.roll, (id, old_entry, entry) => {
      is_planner
        or own_id == id
        or old_entry?.has_help_report_besides(tx.user_id) != true
        or entry?.is_urgent() == true
    }),
  )
  proved require kept

  // A person's own answer clears the reports on them.
  kept = tx.keeps_rule(
    "only a planner changes someone else's report",
    roll.all_changes(before.roll, (id, old_entry, new_entry) => {
      entry = new_entry else return true
      has_answered = own_id == id and entry.answer?.at == tx.now and entry.reports.is_empty()
      is_planner
        or has_answered
        or old_entry?.reports == entry.reports
        or old_entry?.reports_besides(tx.user_id) == entry.reports_besides(tx.user_id)
    }),
  )
  proved require kept

  kept = tx.keeps_rule(
    "nobody reports as someone else",
    roll.all_changes(before.roll, (_, old_entry, new_entry) => {
      entry = new_entry else return true
      old_entry?.reports == entry.reports or entry.reports.all(report => {
        (old_entry is some(earlier) and earlier.reports.has(report))
          or (report.by.id == tx.user_id and (is_planner or not report.by.is_on_board))
      })
    }),
  )
  proved require kept
}

// These are how a decision is known to be out of date.
fn noticing_rules(before: State, after: State, edit tx: saved_state.Tx) {
  State { roll_call, roll, .. } = after

  // The rules above let a planner off, so without this an edit to the staff list could wipe out a
  // call for help.
  var kept = tx.keeps_rule(
    "news of someone is in their timeline",
    roll.all_changes(before.roll, (id, old_entry, new_entry) => {
      entry = new_entry else return true
      earlier = old_entry else blank(entry)
      (earlier.answer == entry.answer and earlier.reports == entry.reports)
        or (roll_call is some(open)
          and after.line_count(open.id, id) > before.line_count(open.id, id))
    }),
  )
  proved require kept

  // A roll call only ends if the planner has seen these counts as they are.
  kept = tx.keeps_rule(
    "each call for help is counted",
    roll.all_changes(before.roll, (_, old_entry, new_entry) => {
      entry = new_entry else return true
      earlier = old_entry else blank(entry)
      is_new = has_just_asked(earlier, entry)
        or entry.reports.any(it => it.condition is :needs_help and not earlier.reports.has(it))
      keeps_count(earlier.calls_for_help, entry.calls_for_help, must_rise: is_new)
    }),
  )
  proved require kept

  // So a page that has this count as it is knows of their latest "I need help".
  kept = tx.keeps_rule(
    "each answer that asks for help is counted",
    roll.all_changes(before.roll, (_, old_entry, new_entry) => {
      entry = new_entry else return true
      earlier = old_entry else blank(entry)
      is_new = has_just_asked(earlier, entry)
      keeps_count(earlier.times_asked(), entry.times_asked(), must_rise: is_new)
    }),
  )
  proved require kept
}

fn has_just_asked(earlier: Entry, entry: Entry) -> Bool {
  entry.answer != earlier.answer and entry.answer?.condition == :needs_help
}

fn keeps_count(earlier: Int, count: Int, must_rise: Bool) -> Bool {
  if must_rise { count > earlier } else { count >= earlier }
}
