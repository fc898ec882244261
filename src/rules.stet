// The rules that every change has to follow, whichever mutation, job or sign-up made it. If one is
// broken, nothing is saved. state.tests breaks each on purpose.
part of state

pub State is saved_state.Stored {
  keeps_members = true
  keeps_jobs = true
  staff_role = Role.planner.rank()

  fn rules(before: State, after: State, edit tx: saved_state.Tx) {
    // A new table won't compile until it's listed here.
    State { accounts, branches, staff, phones } = after
    is_planner = roles.is_planner(tx.role)

    only_own_account = accounts.all_changes(before.accounts, (id, _, _) => id == tx.user_id)
    tx.guard_rule("only a planner sets up someone else's account", is_planner or only_own_account)

    list_is_planners = branches.all_changes(before.branches, (_, _, _) => is_planner)
      and staff.all_changes(before.staff, (_, _, _) => is_planner)
      and phones.all_changes(before.phones, (_, _, _) => is_planner)
    kept_list = tx.keeps_rule("only a planner changes the branches or the staff", list_is_planners)
    proved require kept_list
  }

  // These are true of the rows themselves, so a new release also tests them as it starts.
  fn invariants(before: State, after: State, edit checks: saved_state.Checks) {
    State { branches, staff, .. } = after

    has_branch = staff.all_new_values(before.staff, it => it.branch_id, id => branches.has(id))
      and branches.all_changes(before.branches, (id, _, _) => {
        branches.has(id) or staff.count_by(it => it.branch, id) == 0
      })

    kept_branches = checks.keeps_rule("everyone belongs to a branch", has_branch)
    proved require kept_branches
  }
}
