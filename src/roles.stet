// Each account has one role, which is saved as its rank (`user.role`). Assessors and the training
// lead are the staff, and an export that takes `Staff` in place of `User` refuses anyone else.

pub table Role | label: Str {
  trainee      | "Trainee"
  assessor     | "Assessor"
  lead         | "Training lead"
}

// The gap is for roles that are added later, since a saved rank can't change its meaning.
pub table Role.rank(self) -> Int {
  :trainee  => 0
  :assessor => 1
  :lead     => 5
}

pub fn with_rank(rank: Int) -> Role {
  Role.all.filter(role => role.rank() <= rank).max_by(role => role.rank()) else :trainee
}

pub fn is_staff(rank: Int) -> Bool {
  claim result == (rank >= 1)

  rank >= Role.assessor.rank()
}

pub fn is_lead(rank: Int) -> Bool {
  claim result == (rank >= 5)

  rank >= Role.lead.rank()
}
