// Each account has one role, which is saved as its rank (`user.role`). An export that takes `Staff`
// in place of `User` refuses anyone whose rank is below a teacher's.
import calls

pub type Role = student | teacher | head

// The gap is for roles that are added later, since a saved rank can't change its meaning.
pub table Role.rank(self) -> Int {
  :student => 0
  :teacher => 1
  :head    => 5
}

pub fn with_rank(rank: Int) -> Role {
  Role.all.filter(role => role.rank() <= rank).max_by(role => role.rank()) else :student
}

pub fn check_is_head(rank: Int) {
  if rank < Role.head.rank() {
    fail calls.forbidden("Only a department head can give out roles.")
  }
}
