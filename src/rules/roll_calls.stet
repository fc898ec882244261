// The rules on starting, widening and ending a roll call, on who is in it, and on its record.
part of state

fn roll_call_rules(before: State, after: State, edit tx: saved_state.Tx) {
  State { roll_call, roll, past, .. } = after
  is_same_roll_call = roll_call == before.roll_call

  var kept = tx.keeps_rule(
    "only a planner starts, widens or ends a roll call",
    roles.is_planner(tx.role) or is_same_roll_call,
  )
  proved require kept

  kept = tx.keeps_rule(
    "a roll call is new, and the last one has ended",
    match (before.roll_call, roll_call) {
      (none, some(started)) => not past.has(started.id)
      (some(ended), none) => past.get(ended.id)?.roll_call == ended
      (some(earlier), some(open)) => open == RollCall { ..earlier, coverage: open.coverage }
      (none, none) => true
    },
  )
  proved require kept

  kept = tx.keeps_rule(
    "no branch is taken out of a roll call",
    match (before.roll_call?.coverage, roll_call?.coverage) {
      (some(:ticked(earlier)), some(:ticked(ids))) =>
        is_same_roll_call or earlier.all(id => ids.has(id))
      (some(:whole_bank), some(:ticked(_))) => false
      else => true
    },
  )
  proved require kept

  kept = tx.keeps_rule(
    "a roll call starts with nothing known",
    before.roll_call is not none or roll.all_changes(before.roll, (_, _, new_entry) => {
      entry = new_entry else return true
      entry == blank(entry)
    }),
  )
  proved require kept
}

fn coming_in_rules(before: State, after: State, edit tx: saved_state.Tx) {
  State { staff, roll_call, roll, .. } = after
  (is_planner, own_id) = (roles.is_planner(tx.role), before.employee_of(tx.user_id))

  var kept = tx.keeps_rule(
    "nobody drops out of a roll call",
    roll_call is none
      or (roll.all_changes(before.roll, (_, _, entry) => entry is not none)
        and staff.all_changes(before.staff, (_, _, employee) => employee is not none)),
  )
  proved require kept

  kept = tx.keeps_rule(
    "only their own answer or a planner brings someone in",
    roll.all_changes(before.roll, (id, old_entry, new_entry) => {
      (none, some(entry)) = (old_entry, new_entry) else return true
      (own_id == id and entry.answer is not none) or (is_planner and entry == blank(entry))
    }),
  )
  proved require kept

  brings_nobody_in = roll_call is none
    or (roll_call == before.roll_call
      and roll.all_changes(before.roll, (_, old_entry, _) => old_entry is not none))
  kept = tx.keeps_rule(
    "bringing people in changes nothing of those who were in",
    brings_nobody_in or roll.all_changes(before.roll, (_, old_entry, entry) => {
      old_entry is none or old_entry == entry
    }),
  )
  proved require kept
}

fn record_rules(before: State, after: State, edit tx: saved_state.Tx) {
  State { roll_call, timeline, past, .. } = after

  only_open_is_written = timeline.all_changes(before.timeline, ((id, _, _), _, line) => {
    line is none or (before.is_open(id) and after.is_open(id))
  })

  only_ended_is_filed = past.all_changes(before.past, (id, _, filed) => {
    filed is none
      or (before.is_open(id) and roll_call is none and filed?.roll == before.roll.all().to_map())
  })

  var kept = tx.keeps_rule(
    "only the open roll call is added to the record",
    only_open_is_written and only_ended_is_filed,
  )
  proved require kept

  kept = tx.keeps_rule(
    "the record is never rewritten",
    past.all_old_rows(before.past, _ => false)
      and timeline.all_old_rows(before.timeline, _ => false),
  )
  proved require kept
}
