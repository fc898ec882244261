// Each account has one role, which is saved as its rank (`user.role`). The library calls its higher
// ranks staff, so an export that takes `Staff` in place of `User` is for planners alone.
import server/members { Members }

pub type Role = employee | planner

// The gap is for roles that are added later, since a saved rank can't change its meaning.
pub table Role.rank(self) -> Int {
  :employee => 0
  :planner  => 5
}

pub fn is_planner(rank: Int) -> Bool { rank >= Role.planner.rank() }

pub fn with_rank(rank: Int) -> Role {
  if is_planner(rank) { :planner } else { :employee }
}

// A planner stays one until they're demoted or disabled.
pub fn is_planners_account(everyone: Members, id: Str) -> Bool {
  everyone.get(id) is some(member) and is_planner(member.role) and not member.disabled
}
