// Each account has one role, which is saved as its rank (`user.role`). Whoever joins by themselves
// is a newcomer until a landlord lets them in.

pub type Role = newcomer | regular | landlord

// The gap is for later roles, since a saved rank can't change its meaning.
pub table Role.rank(self) -> Int {
  :newcomer => 0
  :regular  => 1
  :landlord => 5
}

pub fn with_rank(rank: Int) -> Role {
  Role.all.filter(role => role.rank() <= rank).max_by(role => role.rank()) else :newcomer
}
