// Each account has one role, which is saved as its rank (`user.role`). An export that takes `Staff`
// in place of `User` is for keepers only.

pub type Role = drummer | keeper

// The gap is for roles that are added later, since a saved rank can't change its meaning.
pub table Role.rank(self) -> Int {
  :drummer => 0
  :keeper  => 5
}

pub fn is_keeper(rank: Int) -> Bool { rank >= Role.keeper.rank() }

// The rules ask `is_keeper` just as the mutations do, so they'd all hold if it let everyone in.
pub proof fn only_keepers_are_keepers(role: Role) {
  claim is_keeper(role.rank()) == (role is :keeper)
}

pub fn with_rank(rank: Int) -> Role {
  if is_keeper(rank) { :keeper } else { :drummer }
}
