// Each account has one role, which is saved as its rank (`user.role`). An export that takes `Staff`
// in place of `User` refuses anyone whose rank is below an assistant's.
import calls

pub type Role = student | assistant | instructor

// These numbers are in saved accounts, so they can't change.
pub table Role.rank(self) -> Int {
  :student    => 0
  :assistant  => 1
  :instructor => 5
}

pub fn with_rank(rank: Int) -> Role {
  Role.all.filter(role => role.rank() <= rank).max_by(role => role.rank()) else :student
}

pub fn check_at_least(rank: Int, least: Role) {
  if rank < least.rank() { fail calls.forbidden("You aren't allowed to do that.") }
}
