// Each account has one role, which is saved as its rank (`user.role`). A higher rank doesn't
// include a lower one's work, so see access.stet for what each may do.

pub type Role = resident | librarian | skipper | admin

// A saved rank can't change its meaning.
pub table Role.rank(self) -> Int {
  :resident  => 0
  :librarian => 1
  :skipper   => 2
  :admin     => 5
}

pub fn with_rank(rank: Int) -> Role {
  Role.all.filter(role => role.rank() <= rank).max_by(role => role.rank()) else :resident
}

// The rules and the exports both go by `with_rank`. Someone who joins by themselves has rank 0.
claim every role: Role { with_rank(role.rank()) == role }
claim with_rank(0) is :resident
