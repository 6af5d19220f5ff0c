// Each account has one role, which is saved as its rank (`user.role`). A role can do all that the
// lower ones can, so researchers may volunteer for each other's studies.
pub type Role = volunteer | researcher | admin

// The gap is for roles that are added later, since a saved rank can't change its meaning.
pub table Role.rank(self) -> Int {
  :volunteer  => 0
  :researcher => 1
  :admin      => 5
}

pub fn with_rank(rank: Int) -> Role {
  Role.all.filter(role => role.rank() <= rank).max_by(role => role.rank()) else :volunteer
}
