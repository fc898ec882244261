// The rules on email addresses. Whoever has an account at someone's address is taken for them.
part of state

fn address_rules(before: State, after: State, edit tx: saved_state.Tx) {
  State { accounts, staff, .. } = after

  var kept = tx.keeps_rule(
    "an account keeps its address",
    accounts.all_changes(before.accounts, (_, old_account, account) => {
      old_account is none or account is none or old_account?.email == account?.email
    }),
  )
  proved require kept

  tx.guard_rule(
    "only a planner's account passes to someone",
    staff.all_changes(before.staff, (_, old_employee, employee) => {
      address = employee?.email else return true
      old_employee?.email == address
        or after.accounts_at(address).all(it => roles.is_planners_account(tx.members, it))
    }),
  )

  // An invitation can be withdrawn, but that leaves the list alone.
  kept = tx.keeps_rule(
    "the list closes no listed person's account",
    staff.all_changes(before.staff, (_, _, _) => false)
      or accounts.all_changes(before.accounts, (id, _, account) => {
        account is not none or before.employee_of(id) is none
      }),
  )
  proved require kept
}

fn address_rules_in_roll_call(before: State, after: State, edit tx: saved_state.Tx) {
  State { staff, timeline, .. } = after

  var kept = tx.keeps_rule(
    "an answer stays with the account that gave it",
    staff.all_changes(before.staff, (id, old_employee, employee) => {
      old_employee is none
        or employee is none
        or old_employee?.email == employee?.email
        or not before.has_answered(id)
    }),
  )
  proved require kept

  kept = tx.keeps_rule(
    "nobody in a roll call is parted from their account",
    before.roll_call is none or staff.all_changes(before.staff, (_, old_employee, employee) => {
      address = old_employee?.email else return true
      employee?.email == address or before.accounts_at(address).is_empty()
    }),
  )
  proved require kept

  // Whoever has the new address has to join, so even a planner's account doesn't pass.
  kept = tx.keeps_rule(
    "no account takes over someone in a roll call",
    before.roll_call is none or staff.all_changes(before.staff, (_, old_employee, employee) => {
      (some(earlier), some(address)) = (old_employee, employee?.email) else return true
      earlier.email == address or after.accounts_at(address).is_empty()
    }),
  )
  proved require kept

  kept = tx.keeps_rule(
    "a change of address is in their timeline",
    before.roll_call is none or staff.all_changes(before.staff, (id, old_employee, employee) => {
      old_employee is none
        or old_employee?.email == employee?.email
        or not timeline.all_changes(before.timeline, ((_, about, _), _, _) => about != id)
    }),
  )
  proved require kept
}
