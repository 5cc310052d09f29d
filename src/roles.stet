// Each account has one role, which is saved as its rank (`user.role`). An export that takes `Staff`
// in place of `User` is only for a guest master.

pub table Role | label: Str {
  guest        | "guest"
  monk         | "monk"
  guest_master | "guest master"
}

// The gap is for roles that are added later, since a saved rank can't change its meaning.
pub table Role.rank(self) -> Int {
  :guest        => 0
  :monk         => 1
  :guest_master => 5
}

pub fn with_rank(rank: Int) -> Role {
  Role.all.filter(role => role.rank() <= rank).max_by(role => role.rank()) else :guest
}
