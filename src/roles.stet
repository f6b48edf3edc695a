// Each account has one role, which is saved as its rank (`user.role`). An export that takes `Staff`
// in place of `User` is for managers and coaches. Runners and alumni are both members.

pub type Role = member | manager | coach

// Accounts are saved with these ranks, so they can't change.
pub table Role.rank(self) -> Int {
  :member  => 0
  :manager => 1
  :coach   => 5
}

pub fn with_rank(rank: Int) -> Role {
  Role.all.filter(role => role.rank() <= rank).max_by(role => role.rank()) else :member
}
