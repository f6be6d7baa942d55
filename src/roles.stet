// Each account has one role, which is saved as its rank (`user.role`). An export that takes `Staff`
// in place of `User` refuses anyone whose rank is below a supervisor's.
import calls

pub type Role = worker | supervisor | admin

// Accounts are saved with these numbers, so none can change its meaning.
pub table Role.rank(self) -> Int {
  :worker     => 0
  :supervisor => 1
  :admin      => 5
}

// The rules and the code both go by these ranks, so only this claim would notice a slip in them.
claim Role.worker.rank() < Role.supervisor.rank() < Role.admin.rank()

pub fn with_rank(rank: Int) -> Role {
  Role.all.filter(role => role.rank() <= rank).max_by(role => role.rank()) else :worker
}

pub fn check_at_least(rank: Int, least: Role) {
  if rank < least.rank() { fail calls.forbidden("You aren't allowed to do that.") }
}
