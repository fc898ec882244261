// How long each caller has before they count as quiet, and taking them off calls.
part of state

// When this caller will be taken off as quiet, or none if they have no calls.
pub fn State.due_of(self, caller_id: Str) -> Moment? {
  claim sharing.is_soonest_due(@assignees.all().to_map(), caller_id, result)
  claim if result is some(due) { @has_call_due(caller_id, due) }
  claim every _, assignee in @assignees.contents() {
    if assignee is :caller(call) and call.caller_id == caller_id {
      result is some(due) and due <= call.due
    }
  }

  var soonest: Moment? = none
  ids = @calls_of(caller_id)
  for done, id in ids {
    invariant every i in 0..done {
      @assignees.row(ids[i]) is some(:caller(call)) and soonest is some(due) and due <= call.due
    }

    invariant soonest is none or any i in 0..done {
      @assignees.row(ids[i]) is some(:caller(call)) and call.due == soonest
    }

    if @assignees.get(id) is some(:caller(call)) { soonest = min(call.due, soonest else call.due) }
  }

  soonest
}

pub fn State.is_out_of_time(self, id: Str, now: Moment) -> Bool {
  @due_of(id) is some(due) and due <= now
}

// Whatever someone saves on their check-in page shows that they're still there. So this shares out
// the calls, and gives them the full time for theirs.
pub fn State.hear_from(edit self, id: Str, now: Moment) {
  claim @is_shared_fairly()
  claim every _, assignee in @assignees.contents() {
    if assignee is :caller(call) and call.caller_id == id { call.due == sharing.due_after(now) }
  }

  @share_calls(now)
  spec shared = @assignees.contents()
  @set_due(id, sharing.due_after(now))
  proof fairness.stays_fair(@roll.contents(), shared, @roll.contents(), @assignees.contents())
}

fn State.set_due(edit self, caller_id: Str, due: Moment) {
  claim every id: Text {
    if old @assignees.row(id) is some(:caller(call)) and call.caller_id == caller_id {
      @assignees.row(id) == :caller(sharing.Call { ..call, due })
    } else {
      @assignees.row(id) == old @assignees.row(id)
    }
  }

  for id in @calls_of(caller_id) {
    if @assignees.get(id) is some(:caller(call)) {
      @assignees.put(id, :caller(sharing.Call { ..call, due }))
    }
  }
}

// The job that does this may be late, so each action on the check-in page begins with it too.
pub fn State.take_off_if_quiet(edit self, edit tx: saved_state.Tx, id: Str) {
  if @is_out_of_time(id, tx.now) {
    @take_off_calls(edit tx, id, Event { at: tx.now, by: "", what: :went_quiet })
  }
}

// This does nothing to someone who isn't making calls. Follow it with `share_calls`.
pub fn State.take_off_calls(edit self, edit tx: saved_state.Tx, id: Str, reason: Event) {
  entry = @roll.get(id) else return
  if entry.calling is not :yes { return }
  @roll.put(id, Entry { ..entry, calling: :taken_off })
  @log(edit tx, id, reason)
}

// ## Only for the proofs

spec fn State.has_call_due(self, caller_id: Str, due: Moment) -> Bool {
  any _, assignee in @assignees.contents() {
    assignee is :caller(call) and call.caller_id == caller_id and call.due == due
  }
}
