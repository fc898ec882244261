// The roll calls that have ended.
import calls
import fields
import time
import server/backend { Staff }
import ../share/occasion { Occasion }
import ./board { Board }
import ./state { PastRollCall, State }
import ./tally { Tally }

pub data Summary {
  id: Text,
  occasion: Occasion,
  covered: Text,
  started_at: Moment,
  length: time.Milliseconds,
  size: Int,
  missing: Int,
  needed_help: Int,
  branch_count: Int,
  open_count: Int,
}

pub Summary is fields.Fields

pub data PastBoard { board: Board, ended_at: Moment }

export query list(_: Staff, db: State) -> List<Summary> {
  db.past.all().reversed().map(row => summarize(row.value()))
}

export query one(planner: Staff, db: State, id: Text) -> PastBoard {
  claim if succeeds {
    db.past.row(id) is some(filed)
      and result.board.roll_call == filed.roll_call
      and board.is_board_of(result.board, filed.branches, filed.roll.values())
  }

  past = db.past.get(id) else fail calls.not_found("There's no such roll call.")
  PastBoard {
    board: board.draw_up(db, planner, past.roll_call, past.branches, past.roll),
    ended_at: past.ended_at,
  }
}

fn summarize(past: PastRollCall) -> Summary {
  entries = past.roll.values()
  total = Tally(entries)
  branches = board.tally_branches(past.branches, past.roll_call.coverage, entries)
  Summary {
    id: past.roll_call.id,
    occasion: past.roll_call.occasion,
    covered: past.roll_call.coverage.describe(branches.map(branch => branch.name)),
    started_at: past.roll_call.started_at,
    length: past.ended_at - past.roll_call.started_at,
    size: total.size,
    missing: total.missing,
    needed_help: total.needs_help,
    branch_count: branches.size,
    open_count: branches.count(branch => branch.readiness is :can_open),
  }
}
