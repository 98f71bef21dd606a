// Each account has one role, which is saved as its rank (`user.role`). An export that takes `Staff`
// in place of `User` refuses anyone whose rank is below a review lead's.
import calls

pub type Role = engineer | lead | admin

// Ranks are saved with the accounts, so none may change. The gap leaves room for another role.
pub table Role.rank(self) -> Int {
  :engineer => 0
  :lead     => 1
  :admin    => 5
}

// The rules and the code share these ranks, so no rule would notice an engineer with a lead's.
claim Role.engineer.rank() == 0 and 0 < Role.lead.rank() < Role.admin.rank()

pub fn with_rank(rank: Int) -> Role {
  Role.all.filter(role => role.rank() <= rank).max_by(role => role.rank()) else :engineer
}

pub fn check_at_least(rank: Int, least: Role) {
  if rank < least.rank() { fail calls.forbidden("You aren't allowed to do that.") }
}
