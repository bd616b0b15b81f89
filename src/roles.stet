// Each account has one role, which is saved as its rank (`user.role`). Everyone who joins by
// themselves starts as a newcomer. An export that takes `Staff` is only for a secretary.

pub type Role = newcomer | driver | secretary

// The gap is for roles that are added later, since a saved rank can't change its meaning.
pub table Role.rank(self) -> Int {
  :newcomer  => 0
  :driver    => 1
  :secretary => 5
}

pub fn with_rank(rank: Int) -> Role {
  Role.all.filter(role => role.rank() <= rank).max_by(role => role.rank()) else :newcomer
}
