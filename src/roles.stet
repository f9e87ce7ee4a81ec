// Each account has one role, which is saved as its rank (`user.role`).

pub type Role = canvasser | manager

// The gap is for roles that are added later, since a saved rank can't change its meaning.
pub table Role.rank(self) -> Int {
  :canvasser => 0
  :manager   => 5
}

pub fn with_rank(rank: Int) -> Role {
  if rank >= Role.manager.rank() { :manager } else { :canvasser }
}

// Every rule for managers goes by rank, so a canvasser's mustn't be enough to pass for one.
claim Role.canvasser.rank() < Role.manager.rank()
