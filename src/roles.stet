// Each account has one role, which is saved as its rank (`user.role`). Whoever joins by themselves
// is a buyer. An export that takes `Staff` in place of `User` refuses anyone but a coordinator.

pub type Role = buyer | maker | coordinator

// The gap is for roles that are added later, since a saved rank can't change its meaning.
pub table Role.rank(self) -> Int {
  :buyer       => 0
  :maker       => 1
  :coordinator => 5
}

pub table with_rank(rank: Int) -> Role {
  5..   => :coordinator
  1..=4 => :maker
  else  => :buyer
}
