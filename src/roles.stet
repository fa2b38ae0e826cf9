// Each account has one role, which is saved as its rank (`user.role`). An export that takes `Staff`
// in place of `User` is for butchers, owners included. That name is Stet's.
import calls

// An owner can do all that a butcher can.
pub type Role = customer | butcher | owner

// Ranks are saved with the accounts, so these numbers can't change.
pub table Role.rank(self) -> Int {
  :customer => 0
  :butcher  => 1
  :owner    => 5
}

pub fn with_rank(rank: Int) -> Role {
  Role.all.filter(role => role.rank() <= rank).max_by(role => role.rank()) else :customer
}

pub fn check_at_least(rank: Int, least: Role) {
  if rank < least.rank() { fail calls.forbidden("You aren't allowed to do that.") }
}
