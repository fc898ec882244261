// The rules on whom a caller has been given and has tried, and on how long they have. That
// every call is shared out, and fairly, is in rules.stet.
part of state

fn call_rules(before: State, after: State, edit tx: saved_state.Tx) {
  State { roll_call, roll, assignees, asked, .. } = after
  (is_planner, own_id) = (roles.is_planner(tx.role), before.employee_of(tx.user_id))

  var kept = tx.keeps_rule(
    "a caller adds only their own try, and clears none",
    roll.all_changes(before.roll, (_, old_entry, entry) => {
      (earlier, tried_by) = (old_entry?.tried_by else [], entry?.tried_by else [])
      is_planner
        or tried_by == earlier
        or (own_id is some(own) and not earlier.has(own) and tried_by == earlier + [own])
    }),
  )
  proved require kept

  asked_were_given = asked.all_changes(before.asked, ((caller_id, id), _, at) => {
    if at is none { roll_call is none } else { after.caller_of(id) == caller_id }
  })

  given_are_asked = assignees.all_changes(before.assignees, (id, _, _) => {
    caller_id = after.caller_of(id) else return true
    before.caller_of(id) == caller_id or asked.has((caller_id, id))
  })

  kept = tx.keeps_rule(
    "those on record as asked are those who were given the call",
    asked_were_given and given_are_asked,
  )
  proved require kept
}

fn deadline_rules(before: State, after: State, edit tx: saved_state.Tx) {
  State { roll, assignees, timeline, .. } = after
  (is_planner, own_id) = (roles.is_planner(tx.role), before.employee_of(tx.user_id))
  fresh_due = tx.now + 15m

  var kept = tx.keeps_rule(
    "only an action or a first call starts a caller's time",
    assignees.all_changes(before.assignees, (_, _, assignee) => {
      some(:caller(call)) = assignee else return true
      due = before.due_of(call.caller_id) else fresh_due
      call.due == due or (own_id == call.caller_id and call.due == fresh_due)
    }),
  )
  proved require kept

  // The job that takes a caller off may be late, so this doesn't count on it.
  kept = tx.keeps_rule(
    "a caller whose time is up gets no more",
    assignees.all_changes(before.assignees, (_, _, assignee) => {
      some(:caller(call)) = assignee else return true
      due = before.due_of(call.caller_id) else return true
      due > tx.now or call.due == due
    }),
  )
  proved require kept

  // This can't tell a planner's check-in from their work on the board, which isn't an action.
  has_acted = tx.user_id != ""
    and not is_planner
    and not (roll.all_changes(before.roll, (_, _, _) => false)
      and assignees.all_changes(before.assignees, (_, _, _) => false)
      and timeline.all_changes(before.timeline, (_, _, _) => false))
  is_short_of_time = own_id is some(own) and after.due_of(own) is some(due) and due < fresh_due
  kept = tx.keeps_rule(
    "each action gives a caller their full time",
    not (has_acted and is_short_of_time),
  )
  proved require kept

  kept = tx.keeps_rule(
    "only a planner takes off a caller who isn't overdue",
    roll.all_changes(before.roll, (id, old_entry, entry) => {
      is_taken_off = old_entry?.calling == :yes and entry?.calling != :yes and own_id != id
      is_planner or not is_taken_off or (before.due_of(id) is some(due) and due <= tx.now)
    }),
  )
  proved require kept
}
