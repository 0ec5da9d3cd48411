// Each account has one role, which is saved as its rank (`user.role`). An export that takes `Staff`
// in place of `User` is only for administrators.

// The gap is for roles that are added later, since a saved rank can't change its meaning.
pub table Role  | rank: Int | title: Str {
  professor     | 0         | "Professor"
  administrator | 5         | "Administrator"
}

pub fn with_rank(rank: Int) -> Role {
  if rank >= Role.administrator.rank { :administrator } else { :professor }
}
