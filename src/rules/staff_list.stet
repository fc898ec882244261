// The rules on who keeps the accounts, the branches and the staff list.
part of state

fn staff_list_rules(before: State, after: State, edit tx: saved_state.Tx) {
  State { accounts, branches, staff, phones, .. } = after
  is_planner = roles.is_planner(tx.role)

  tx.guard_rule(
    "only a planner sets up someone else's account",
    is_planner or accounts.all_changes(before.accounts, (id, _, _) => id == tx.user_id),
  )

  kept = tx.keeps_rule(
    "only a planner changes the branches or the staff",
    branches.all_changes(before.branches, (_, _, _) => is_planner)
      and staff.all_changes(before.staff, (_, _, _) => is_planner)
      and phones.all_changes(before.phones, (_, _, _) => is_planner),
  )
  proved require kept

  tx.guard_rule(
    "no branch is given another's name",
    branches.all_changes(before.branches, (_, old_branch, branch) => {
      name = branch?.name else return true
      old_branch?.name == name or after.branches_named(name).size == 1
    }),
  )
}
