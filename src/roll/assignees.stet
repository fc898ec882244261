// Who has to phone whom, as it's saved. sharing.stet decides it.
part of state

pub data AssigneeIndexes { caller: store.Index<Text>, due: store.Due }

pub AssigneeIndexes is store.Indexes<Text, Assignee> {
  fn add_keys(edit self, _id: Text, assignee: Assignee) {
    // So that quiet_callers.watch wakes for every call.
    claim if assignee is :caller(call) { @due.index.has(call.due) }

    :caller(call) = assignee else return
    @caller.add(call.caller_id)
    @due.add(call.due)
  }
}

// The ids of the people whom this caller has to phone.
pub fn State.calls_of(self, caller_id: Str) -> List<Text> {
  claim every id: Text { result.has(id) == (@caller_of(id) == caller_id) }

  @assignees.all_with_key(it => it.caller, caller_id).keys()
}

// The id of the caller who has to phone this person, if it isn't left to the planner.
pub fn State.caller_of(self, id: Str) -> Text? {
  if @assignees.get(id) is some(:caller(call)) { call.caller_id } else { none }
}

// Every change to the roll ends with this, or with `hear_from`.
pub fn State.share_calls(edit self, now: Moment) {
  claim every id: Text { @is_well_assigned(id) }
  claim @is_shared_fairly()
  claim every id: Text {
    if @assignees.row(id) is some(:caller(call)) {
      call.due == ((old self).due_of(call.caller_id) else sharing.due_after(now))
    }
  }

  claim every id: Text {
    if @assignees.row(id) is some(:caller(call)) and call.due != sharing.due_after(now) {
      (old self).has_call_due(call.caller_id, call.due)
    }
  }

  // Whoever is given a call goes on record as asked, and nobody else does.
  claim every pair: (Text, Text) {
    @asked.row(pair)
      == if @is_newly_given(old self, pair) { some(now) } else { old @asked.row(pair) }
  }

  current = @assignees.all().to_map()
  roll = @roll.all().to_map()
  branch_names = Map.of(@branches.all().to_list(), ((id, branch)) => (id, Text(branch.name)))
  shared = sharing.share_out(roll, branch_names, current, now)
  for id, _ in current {
    invariant every other: Text {
      @assignees.row(other)
        == if shared.has(other) or _rest.has(other) { current.get(other) } else { none }
    }

    if not shared.has(id) { @assignees.remove(id) }
  }

  for id, assignee in shared {
    invariant every other: Text {
      @assignees.row(other) == if _rest.has(other) { current.get(other) } else { shared.get(other) }
    }

    invariant every pair: (Text, Text) {
      @asked.row(pair)
        == if @is_newly_given(old self, pair) { some(now) } else { old @asked.row(pair) }
    }

    if current.get(id) != assignee {
      @assignees.put(id, assignee)
      if assignee is :caller(call) { @asked.put((call.caller_id, id), now) }
    }
  }

  proof fairness.stays_fair(
    SpecMap.of(roll),
    SpecMap.of(shared),
    @roll.contents(),
    @assignees.contents(),
  )
}

// Its caller may now be on the phone, so it won't be moved to even out the lists.
pub fn State.open_call(edit self, id: Str) {
  proved require @is_shared_fairly()
  claim @is_shared_fairly()

  some(:caller(call)) = @assignees.get(id) else return
  @assignees.put(id, :caller(sharing.Call { ..call, is_opened: true }))
  proof fairness.stays_fair(
    @roll.contents(),
    (old self).assignees.contents(),
    @roll.contents(),
    @assignees.contents(),
  )
}

// ## Only for the proofs

spec fn State.is_newly_given(self, before: State, pair: (Text, Text)) -> Bool {
  (caller_id, id) = pair
  @assignees.row(id) is some(:caller(call))
    and call.caller_id == caller_id
    and before.assignees.row(id) != :caller(call)
}

spec fn State.is_shared_fairly(self) -> Bool {
  fairness.is_fair(@roll.contents(), @assignees.contents())
}
