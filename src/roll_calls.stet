// Starting a roll call, and ending it.
import calls { Seen }
import server/backend { Staff, Tx }
import server/http { Request }
import ../share/coverage { Coverage }
import ../share/occasion { Occasion }
import ./account
import ./entry { Entry }
import ./staff_mail
import ./state { database, Note, PastRollCall, RollCall, State }

pub data Preparations { branch_count: Int, staff_count: Int, joined_count: Int }

export query preparations(_: Staff, request: Request) -> Preparations {
  everyone = database.members()
  database.read(request, db => Preparations {
    branch_count: db.branches.size(),
    staff_count: db.staff.size(),
    joined_count: db.staff.all().values().count(employee => db.has_joined(everyone, employee)),
  })
}

export mutation start(
  planner: Staff,
  edit db: State,
  edit tx: Tx,
  occasion: Occasion,
  message: Note,
  coverage: Coverage = :whole_bank,
) -> Text {
  claim if succeeds {
    db.roll_call?.coverage == coverage and db.adds_only_covered(old db)
  }

  if db.roll_call is some(open) {
    fail calls.invalid("{open.started_by} has already started a roll call. End that one first.")
  }

  if db.staff.size() == 0 {
    fail calls.invalid("Put some people on the staff list first.")
  }

  if coverage is :ticked(branch_ids) {
    check_branches_exist(db, branch_ids)
    if branch_ids.all(branch_id => db.staff.count_by(it => it.branch, branch_id) == 0) {
      fail calls.invalid("Tick at least one branch that has staff.")
    }
  }

  id = tx.new_id()
  if db.past.has(id) { panic("a new id isn't in use") }
  started_by = account.name_of(db, planner.id)
  db.roll_call = RollCall { id, occasion, message, started_at: tx.now, started_by, coverage }
  for employee_id in db.enroll_covered() { staff_mail.alert(edit tx, employee_id) }
  db.share_calls(tx.now)
  id
}

pub fn check_branches_exist(db: State, branch_ids: [Text]) {
  if not branch_ids.all(id => db.branches.has(id)) {
    fail calls.invalid("One of those branches has been deleted. Choose again.")
  }
}

// Who needs help, or may, which a planner has to have seen before they end a roll call. It leaves
// out who is missing, or a stream of good news could keep a drill from being ended. A call for
// help may leave the list as it was, so those are counted too.
pub data LooseEnds { roll_call_id: Text, urgent_ids: List<Text>, calls_for_help: Int }

pub fn LooseEnds.new(roll_call_id: Str, roll: Map<Text, Entry>) -> LooseEnds {
  claim every id, entry in roll {
    if entry.is_urgent() { result.urgent_ids.has(id) }
  }

  var urgent_ids = List<Text>()
  for id, entry in roll {
    if entry.is_urgent() { urgent_ids.push(id) }
  }

  LooseEnds { roll_call_id, urgent_ids, calls_for_help: roll.values().sum(it => it.calls_for_help) }
}

// `told_missing` is how many the planner's question said were missing.
export mutation end(
  _: Staff,
  edit db: State,
  edit tx: Tx,
  seen: Seen<LooseEnds>,
  told_missing: Int,
) {
  claim (old db).is_open(seen.value.roll_call_id) or identical(db, old db)

  // It never ends with someone needing help whom the planner's screen didn't list.
  claim every id, entry in (old db).roll.contents() {
    if entry.is_urgent() and not db.roll.has(id) { seen.value.urgent_ids.has(id) }
  }

  // Nor over a call for help that came since. A rule says that each adds to its person's count.
  claim if db.roll_call != (old db).roll_call {
    seen.value.calls_for_help == (old db).roll.all().to_map().values().sum(it => it.calls_for_help)
  }

  // Nor with more people missing than the planner was told.
  claim if db.roll_call != (old db).roll_call {
    (old db).roll.all().to_map().values().count(it => it.status() is :missing) <= told_missing
  }

  roll_call = db.roll_call else return
  db.check_is_open(seen.value.roll_call_id)
  roll = db.roll.all().to_map()
  seen.check_unchanged(LooseEnds(roll_call.id, roll))
  if roll.values().count(entry => entry.is_missing()) > told_missing {
    fail calls.invalid(
      "More people are missing than you were told, so the roll call is still open."
    )
  }

  branches = db.branches.all().to_map()
  db.past.insert(roll_call.id, PastRollCall { roll_call, ended_at: tx.now, branches, roll })
  db.roll_call = none
  db.roll.clear()
  db.assignees.clear()
  db.asked.clear()
  staff_mail.cancel_roll_call_mail(edit tx)
}
