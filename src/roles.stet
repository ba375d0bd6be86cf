// Each account has one role, which is saved as its rank. A higher role doesn't include a lower one,
// so access.stet says what each may do.

// Everyone who joins by themselves waits for an admin to give them another role.
pub type Role = waiting | technician | engineer | admin

// The gaps are for roles that are added later, since a saved rank can't change its meaning.
pub table Role.rank(self) -> Int {
  :waiting    => 0
  :technician => 2
  :engineer   => 4
  :admin      => 8
}

pub table with_rank(rank: Int) -> Role {
  2    => :technician
  4    => :engineer
  8    => :admin
  else => :waiting
}

claim every role: Role { with_rank(role.rank()) == role }
