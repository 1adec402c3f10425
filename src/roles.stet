// Each account has one role, which is saved as its rank (`user.role`). A higher rank doesn't
// include a lower one, since only a manager may edit a list. src/access.stet says what each may do.

pub type Role = manager | dispatcher | supervisor

// The gap is for roles that are added later, since a saved rank can't change its meaning.
pub table Role.rank(self) -> Int {
  :manager    => 0
  :dispatcher => 1
  :supervisor => 5
}

pub fn with_rank(rank: Int) -> Role {
  if rank >= Role.supervisor.rank() { return :supervisor }
  if rank >= Role.dispatcher.rank() { :dispatcher } else { :manager }
}

claim every role: Role { with_rank(role.rank()) == role }
