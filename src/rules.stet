// The rules that every change has to follow, whichever mutation, job or sign-up made it. If one is
// broken, nothing is saved. Each subject has a file in rules/, and state.tests breaks on purpose
// each rule that has a name.
//
// `keeps_rule` checks a rule as a change is saved, and the `proved require kept` after it proves
// that no change can break it. A `guard_rule` is only checked.
part of state

pub State is saved_state.Stored {
  keeps_members = true
  keeps_jobs = true
  staff_role = Role.planner.rank()

  fn rules(before: State, after: State, edit tx: saved_state.Tx) {
    // A new table won't compile until it's listed here, so decide which rules it needs.
    State {
      accounts: _,
      branches: _,
      staff: _,
      phones: _,
      roll_call: _,
      roll,
      assignees,
      asked: _,
      timeline: _,
      past: _,
    } = after

    // rules/staff_list.stet
    staff_list_rules(before, after, edit tx)

    // rules/roll_calls.stet
    roll_call_rules(before, after, edit tx)
    coming_in_rules(before, after, edit tx)
    record_rules(before, after, edit tx)

    // rules/news.stet
    whose_word_rules(before, after, edit tx)
    noticing_rules(before, after, edit tx)

    // rules/callers.stet
    call_rules(before, after, edit tx)
    deadline_rules(before, after, edit tx)

    // rules/addresses.stet
    address_rules(before, after, edit tx)
    address_rules_in_roll_call(before, after, edit tx)

    // The calls stay fairly shared. To check that too would go through the whole roll again. It's
    // here since a function needs a `proved require` of its own to pass on those of its helpers.
    if not tx.skips_proof {
      proved require after.is_shared_fairly()
        or (identical(roll, before.roll) and identical(assignees, before.assignees))
    }
  }

  // These are true of the rows themselves, so a new release also tests them as it starts.
  fn invariants(before: State, after: State, edit checks: saved_state.Checks) {
    State { branches, staff, roll_call, roll, assignees, .. } = after

    var kept = checks.keeps_rule(
      "everyone belongs to a branch",
      staff.all_new_values(before.staff, it => it.branch_id, id => branches.has(id))
        and branches.all_changes(before.branches, (id, _, _) => {
          branches.has(id) or staff.count_by(it => it.branch, id) == 0
        }),
    )
    proved require kept

    kept = checks.keeps_rule(
      "nothing is left over for the next roll call",
      before.has_leftovers() or not after.has_leftovers(),
    )
    proved require kept

    // Once someone is in it, another rule keeps them there.
    kept = checks.keeps_rule(
      "the open roll call has everyone at a covered branch",
      if roll_call?.coverage == before.roll_call?.coverage {
        staff.all_changes(before.staff, (id, _, _) => not after.is_left_out(id))
      } else {
        staff.all().keys().all(id => not after.is_left_out(id))
      },
    )
    proved require kept

    // The board picks out a branch's people by their entries.
    entries_match = roll.all_changes(before.roll, (id, old_entry, entry) => {
      old_entry?.branch_id == entry?.branch_id or after.is_at_own_branch(id)
    })

    staff_match =
      roll_call is none or staff.all_changes(before.staff, (id, _, _) => after.is_at_own_branch(id))
    kept =
      checks.keeps_rule("everyone is counted at their own branch", entries_match and staff_match)
    proved require kept

    // A change to someone's entry bears on their own call, and on those that they have to make.
    kept = checks.keeps_rule(
      "each missing person has one available caller or the planner",
      assignees.all_changes(before.assignees, (id, _, _) => after.is_well_assigned(id))
        and roll.all_changes(before.roll, (id, _, _) => {
          after.is_well_assigned(id)
            and after.calls_of(id).all(other => after.is_well_assigned(other))
        }),
    )
    proved require kept
  }
}

// The same person, with nothing known of them.
fn blank(entry: Entry) -> Entry { Entry { name: entry.name, branch_id: entry.branch_id } }

// The table has one row for each person, so nobody can be assigned twice.
fn State.is_well_assigned(self, id: Str) -> Bool {
  is_missing = @roll.get(id) is some(person) and person.is_missing()
  match @assignees.get(id) {
    none => not is_missing
    some(:planner) => is_missing
    some(:caller(call)) =>
      is_missing and @roll.get(call.caller_id) is some(caller) and caller.is_available_caller()
  }
}

// They work at a covered branch, and aren't in the roll call.
fn State.is_left_out(self, id: Str) -> Bool {
  (some(open), some(employee)) = (@roll_call, @staff.get(id)) else return false
  if open.coverage is :ticked(ids) and not ids.has(employee.branch_id) { return false }
  not @roll.has(id)
}

fn State.has_leftovers(self) -> Bool {
  @roll_call is none and (@roll.size() > 0 or @assignees.size() > 0 or @asked.size() > 0)
}

fn State.is_at_own_branch(self, id: Str) -> Bool {
  entry = @roll.get(id) else return true
  @staff.get(id)?.branch_id == entry.branch_id
}
