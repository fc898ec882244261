// The rules that every change has to follow, whichever mutation, job or sign-up made it. If one is
// broken, nothing is saved. state.tests breaks on purpose each one that has a name.
part of state

pub State is saved_state.Stored {
  keeps_members = true
  keeps_jobs = true
  staff_role = Role.planner.rank()

  fn rules(before: State, after: State, edit tx: saved_state.Tx) {
    // A new table won't compile until it's listed here.
    State { accounts, branches, staff, phones, roll_call, roll, assignees, asked, timeline, past } =
      after

    is_planner = roles.is_planner(tx.role)

    // ## Accounts and the staff list
    only_own_account = accounts.all_changes(before.accounts, (id, _, _) => id == tx.user_id)
    tx.guard_rule("only a planner sets up someone else's account", is_planner or only_own_account)

    // Its address says which employee an account can answer for.
    same_address = accounts.all_changes(before.accounts, (_, old_account, account) => {
      old_account is none or account is none or old_account?.email == account?.email
    })

    kept_address = tx.keeps_rule("an account keeps its address", same_address)
    proved require kept_address

    list_is_planners = branches.all_changes(before.branches, (_, _, _) => is_planner)
      and staff.all_changes(before.staff, (_, _, _) => is_planner)
      and phones.all_changes(before.phones, (_, _, _) => is_planner)
    kept_list = tx.keeps_rule("only a planner changes the branches or the staff", list_is_planners)
    proved require kept_list

    names_are_free = branches.all_changes(before.branches, (_, old_branch, branch) => {
      name = branch?.name else return true
      old_branch?.name == name or after.branches_named(name).size == 1
    })

    tx.guard_rule("no branch is given another's name", names_are_free)

    // Whoever has an account at someone's address is taken for them.
    no_account_passes = staff.all_changes(before.staff, (_, old_employee, employee) => {
      address = employee?.email else return true
      old_employee?.email == address
        or after.accounts_at(address).all(it => roles.is_planners_account(tx.members, it))
    })

    tx.guard_rule("only a planner's account passes to someone", no_account_passes)

    // An invitation can be withdrawn, but that leaves the list alone.
    only_leftovers_close = staff.all_changes(before.staff, (_, _, _) => false)
      or accounts.all_changes(before.accounts, (id, _, account) => {
        account is not none or before.employee_of(id) is none
      })

    kept_open = tx.keeps_rule("the list closes no listed person's account", only_leftovers_close)
    proved require kept_open

    // ## Starting, widening and ending a roll call
    is_same_roll_call = roll_call == before.roll_call
    kept_start = tx.keeps_rule(
      "only a planner starts, widens or ends a roll call",
      is_planner or is_same_roll_call,
    )
    proved require kept_start

    one_at_a_time = match (before.roll_call, roll_call) {
      (none, some(started)) => not past.has(started.id)
      (some(ended), none) => past.get(ended.id)?.roll_call == ended
      (some(earlier), some(open)) => open == RollCall { ..earlier, coverage: open.coverage }
      (none, none) => true
    }

    kept_turns = tx.keeps_rule("a roll call is new, and the last one has ended", one_at_a_time)
    proved require kept_turns

    only_widens = match (before.roll_call?.coverage, roll_call?.coverage) {
      (some(:ticked(earlier)), some(:ticked(ids))) =>
        is_same_roll_call or earlier.all(id => ids.has(id))
      (some(:whole_bank), some(:ticked(_))) => false
      else => true
    }

    kept_wide = tx.keeps_rule("no branch is taken out of a roll call", only_widens)
    proved require kept_wide

    only_open_is_written = timeline.all_changes(before.timeline, ((id, _, _), _, line) => {
      line is none or (before.is_open(id) and after.is_open(id))
    })

    only_ended_is_filed = past.all_changes(before.past, (id, _, filed) => {
      filed is none
        or (before.is_open(id) and roll_call is none and filed?.roll == before.roll.all().to_map())
    })

    kept_apart = tx.keeps_rule(
      "only the open roll call is added to the record",
      only_open_is_written and only_ended_is_filed,
    )
    proved require kept_apart

    starts_blank = before.roll_call is not none
      or roll.all_changes(before.roll, (_, _, new_entry) => {
        entry = new_entry else return true
        entry == blank(entry)
      })

    kept_blank = tx.keeps_rule("a roll call starts with nothing known", starts_blank)
    proved require kept_blank

    nobody_dropped = roll_call is none
      or (roll.all_changes(before.roll, (_, _, entry) => entry is not none)
        and staff.all_changes(before.staff, (_, _, employee) => employee is not none))
    kept_roll = tx.keeps_rule("nobody drops out of a roll call", nobody_dropped)
    proved require kept_roll

    // ## Coming into a roll call
    own_id = before.employee_of(tx.user_id)
    entries_are_chosen = roll.all_changes(before.roll, (id, old_entry, new_entry) => {
      (none, some(entry)) = (old_entry, new_entry) else return true
      (own_id == id and entry.answer is not none) or (is_planner and entry == blank(entry))
    })

    kept_entries =
      tx.keeps_rule("only their own answer or a planner brings someone in", entries_are_chosen)
    proved require kept_entries

    brings_nobody_in = roll_call is none
      or (is_same_roll_call
        and roll.all_changes(before.roll, (_, old_entry, _) => old_entry is not none))
    known_stays = brings_nobody_in
      or roll.all_changes(
        before.roll,
        (_, old_entry, entry) => old_entry is none or old_entry == entry,
      )
    kept_known =
      tx.keeps_rule("bringing people in changes nothing of those who were in", known_stays)
    proved require kept_known

    // ## Whose word counts
    answers_are_own = roll.all_changes(before.roll, (id, old_entry, new_entry) => {
      entry = new_entry else return true
      has_volunteered = entry.calling is :yes and old_entry?.calling != :yes
      own_id == id or (entry.answer == old_entry?.answer and not has_volunteered)
    })

    kept_answers = tx.keeps_rule("only you can answer or volunteer for yourself", answers_are_own)
    proved require kept_answers

    reports_are_asked_for = roll.all_changes(before.roll, (id, old_entry, entry) => {
      is_planner
        or old_entry?.reports == entry?.reports
        or (own_id is some(own) and (own == id or before.asked.has((own, id))))
    })

    kept_reports =
      tx.keeps_rule("only a planner or someone's caller reports on them", reports_are_asked_for)
    proved require kept_reports

    help_stays_seen = roll.all_changes(before.roll, (id, old_entry, entry) => {
      is_planner
        or own_id == id
        or old_entry?.has_help_report_besides(tx.user_id) != true
        or entry?.is_urgent() == true
    })

    kept_help = tx.keeps_rule("no colleague hides another's call for help", help_stays_seen)
    proved require kept_help

    // A person's own answer clears the reports on them.
    others_reports_stay = roll.all_changes(before.roll, (id, old_entry, new_entry) => {
      entry = new_entry else return true
      has_answered = own_id == id and entry.answer?.at == tx.now and entry.reports.is_empty()
      is_planner
        or has_answered
        or old_entry?.reports == entry.reports
        or old_entry?.reports_besides(tx.user_id) == entry.reports_besides(tx.user_id)
    })

    kept_others = tx.keeps_rule("only a planner changes someone else's report", others_reports_stay)
    proved require kept_others

    reports_are_signed = roll.all_changes(before.roll, (_, old_entry, new_entry) => {
      entry = new_entry else return true
      old_entry?.reports == entry.reports or entry.reports.all(report => {
        (old_entry is some(earlier) and earlier.reports.has(report))
          or (report.by.id == tx.user_id and (is_planner or not report.by.is_on_board))
      })
    })

    kept_signed = tx.keeps_rule("nobody reports as someone else", reports_are_signed)
    proved require kept_signed

    // The rules above let a planner off, so without this an edit to the staff list could wipe out a
    // call for help. It's also how a planner's decision is known to be out of date.
    news_is_logged = roll.all_changes(before.roll, (id, old_entry, new_entry) => {
      entry = new_entry else return true
      earlier = old_entry else blank(entry)
      (earlier.answer == entry.answer and earlier.reports == entry.reports)
        or (roll_call is some(open)
          and after.line_count(open.id, id) > before.line_count(open.id, id))
    })

    kept_news = tx.keeps_rule("news of someone is in their timeline", news_is_logged)
    proved require kept_news

    // A roll call only ends if the planner has seen these counts as they are.
    help_is_counted = roll.all_changes(before.roll, (_, old_entry, new_entry) => {
      entry = new_entry else return true
      earlier = old_entry else blank(entry)
      has_asked = entry.answer != earlier.answer and entry.answer?.condition == :needs_help
      is_reported =
        entry.reports.any(it => it.condition is :needs_help and not earlier.reports.has(it))
      entry.calls_for_help > earlier.calls_for_help
        or (entry.calls_for_help == earlier.calls_for_help and not has_asked and not is_reported)
    })

    kept_count = tx.keeps_rule("each call for help is counted", help_is_counted)
    proved require kept_count

    // So a page that has this count as it is knows of their latest "I need help".
    asking_is_counted = roll.all_changes(before.roll, (_, old_entry, new_entry) => {
      entry = new_entry else return true
      earlier = old_entry else blank(entry)
      has_asked = entry.answer != earlier.answer and entry.answer?.condition == :needs_help
      entry.times_asked() > earlier.times_asked()
        or (entry.times_asked() == earlier.times_asked() and not has_asked)
    })

    kept_asking = tx.keeps_rule("each answer that asks for help is counted", asking_is_counted)
    proved require kept_asking

    // ## Who phones whom
    tries_stay = roll.all_changes(before.roll, (_, old_entry, entry) => {
      (earlier, tried_by) = (old_entry?.tried_by else [], entry?.tried_by else [])
      is_planner
        or tried_by == earlier
        or (own_id is some(own) and not earlier.has(own) and tried_by == earlier + [own])
    })

    kept_tries = tx.keeps_rule("a caller adds only their own try, and clears none", tries_stay)
    proved require kept_tries

    asked_were_given = asked.all_changes(before.asked, ((caller_id, id), _, at) => {
      if at is none { roll_call is none } else { after.caller_of(id) == caller_id }
    })

    given_are_asked = assignees.all_changes(before.assignees, (id, _, _) => {
      caller_id = after.caller_of(id) else return true
      before.caller_of(id) == caller_id or asked.has((caller_id, id))
    })

    kept_asked = tx.keeps_rule(
      "those on record as asked are those who were given the call",
      asked_were_given and given_are_asked,
    )
    proved require kept_asked

    // This one is proved without being checked too, which would go through the whole roll again.
    if not tx.skips_proof {
      proved require after.is_shared_fairly()
        or (identical(roll, before.roll) and identical(assignees, before.assignees))
    }

    // ## A caller's time
    fresh_due = tx.now + 15m
    time_runs_on = assignees.all_changes(before.assignees, (_, _, assignee) => {
      some(:caller(call)) = assignee else return true
      due = before.due_of(call.caller_id) else fresh_due
      call.due == due or (own_id == call.caller_id and call.due == fresh_due)
    })

    kept_time = tx.keeps_rule("only an action or a first call starts a caller's time", time_runs_on)
    proved require kept_time

    // The job that takes a caller off may be late, so this doesn't count on it.
    time_stays_up = assignees.all_changes(before.assignees, (_, _, assignee) => {
      some(:caller(call)) = assignee else return true
      due = before.due_of(call.caller_id) else return true
      due > tx.now or call.due == due
    })

    kept_up = tx.keeps_rule("a caller whose time is up gets no more", time_stays_up)
    proved require kept_up

    // This can't tell a planner's check-in from their work on the board, which isn't an action.
    has_acted = tx.user_id != ""
      and not is_planner
      and not (roll.all_changes(before.roll, (_, _, _) => false)
        and assignees.all_changes(before.assignees, (_, _, _) => false)
        and timeline.all_changes(before.timeline, (_, _, _) => false))
    is_short_of_time = own_id is some(own) and after.due_of(own) is some(due) and due < fresh_due
    kept_actions = tx.keeps_rule(
      "each action gives a caller their full time",
      not (has_acted and is_short_of_time),
    )
    proved require kept_actions

    stay_until_due = roll.all_changes(before.roll, (id, old_entry, entry) => {
      is_taken_off = old_entry?.calling == :yes and entry?.calling != :yes and own_id != id
      is_planner or not is_taken_off or (before.due_of(id) is some(due) and due <= tx.now)
    })

    kept_callers =
      tx.keeps_rule("only a planner takes off a caller who isn't overdue", stay_until_due)
    proved require kept_callers

    // ## Addresses in a roll call
    addresses_stay = staff.all_changes(before.staff, (id, old_employee, employee) => {
      old_employee is none
        or employee is none
        or old_employee?.email == employee?.email
        or not before.has_answered(id)
    })

    kept_addresses = tx.keeps_rule("an answer stays with the account that gave it", addresses_stay)
    proved require kept_addresses

    joined_stay = before.roll_call is none
      or staff.all_changes(before.staff, (_, old_employee, employee) => {
        address = old_employee?.email else return true
        employee?.email == address or before.accounts_at(address).is_empty()
      })

    kept_joined = tx.keeps_rule("nobody in a roll call is parted from their account", joined_stay)
    proved require kept_joined

    // Whoever has the new address has to join, so even a planner's account doesn't pass.
    none_taken_over = before.roll_call is none
      or staff.all_changes(before.staff, (_, old_employee, employee) => {
        (some(earlier), some(address)) = (old_employee, employee?.email) else return true
        earlier.email == address or after.accounts_at(address).is_empty()
      })

    kept_own = tx.keeps_rule("no account takes over someone in a roll call", none_taken_over)
    proved require kept_own

    changes_are_logged = before.roll_call is none
      or staff.all_changes(before.staff, (id, old_employee, employee) => {
        old_employee is none
          or old_employee?.email == employee?.email
          or not timeline.all_changes(before.timeline, ((_, about, _), _, _) => about != id)
      })

    kept_changes = tx.keeps_rule("a change of address is in their timeline", changes_are_logged)
    proved require kept_changes

    // ## What stays as it is
    past_is_fixed = past.all_old_rows(before.past, _ => false)
      and timeline.all_old_rows(before.timeline, _ => false)
    kept_past = tx.keeps_rule("the record is never rewritten", past_is_fixed)
    proved require kept_past
  }

  // These are true of the rows themselves, so a new release also tests them as it starts.
  fn invariants(before: State, after: State, edit checks: saved_state.Checks) {
    State { branches, staff, roll_call, roll, assignees, .. } = after

    has_branch = staff.all_new_values(before.staff, it => it.branch_id, id => branches.has(id))
      and branches.all_changes(before.branches, (id, _, _) => {
        branches.has(id) or staff.count_by(it => it.branch, id) == 0
      })

    kept_branches = checks.keeps_rule("everyone belongs to a branch", has_branch)
    proved require kept_branches

    kept_cleared = checks.keeps_rule(
      "nothing is left over for the next roll call",
      before.has_leftovers() or not after.has_leftovers(),
    )
    proved require kept_cleared

    // Once someone is in it, another rule keeps them there.
    all_enrolled = if roll_call?.coverage == before.roll_call?.coverage {
      staff.all_changes(before.staff, (id, _, _) => not after.is_left_out(id))
    } else {
      staff.all().keys().all(id => not after.is_left_out(id))
    }

    kept_enrolled =
      checks.keeps_rule("the open roll call has everyone at a covered branch", all_enrolled)
    proved require kept_enrolled

    // The board picks out a branch's people by their entries.
    entries_match = roll.all_changes(before.roll, (id, old_entry, entry) => {
      old_entry?.branch_id == entry?.branch_id or after.is_at_own_branch(id)
    })

    staff_match =
      roll_call is none or staff.all_changes(before.staff, (id, _, _) => after.is_at_own_branch(id))
    kept_places =
      checks.keeps_rule("everyone is counted at their own branch", entries_match and staff_match)
    proved require kept_places

    // A change to someone's entry bears on their own call, and on those that they have to make.
    all_assigned = assignees.all_changes(before.assignees, (id, _, _) => after.is_well_assigned(id))
      and roll.all_changes(before.roll, (id, _, _) => {
        after.is_well_assigned(id)
          and after.calls_of(id).all(other => after.is_well_assigned(other))
      })

    kept_assigned =
      checks.keeps_rule("each missing person has one available caller or the planner", all_assigned)
    proved require kept_assigned
  }
}

// The same person, with nothing known of them.
fn blank(entry: Entry) -> Entry { Entry { name: entry.name, branch_id: entry.branch_id } }

// The table has one row for each person, so nobody can be assigned twice.
fn State.is_well_assigned(self, id: Str) -> Bool {
  is_missing = @roll.get(id) is some(person) and person.is_missing()
  match @assignees.get(id) {
    none => not is_missing
    some(:planner) => is_missing
    some(:caller(call)) =>
      is_missing and @roll.get(call.caller_id) is some(caller) and caller.is_available_caller()
  }
}

// They work at a covered branch, and aren't in the roll call.
fn State.is_left_out(self, id: Str) -> Bool {
  (some(open), some(employee)) = (@roll_call, @staff.get(id)) else return false
  if open.coverage is :ticked(ids) and not ids.has(employee.branch_id) { return false }
  not @roll.has(id)
}

fn State.has_leftovers(self) -> Bool {
  @roll_call is none and (@roll.size() > 0 or @assignees.size() > 0 or @asked.size() > 0)
}

fn State.is_at_own_branch(self, id: Str) -> Bool {
  entry = @roll.get(id) else return true
  @staff.get(id)?.branch_id == entry.branch_id
}
