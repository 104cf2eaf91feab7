// Each account has one role, which is saved as its rank (`user.role`). A higher rank doesn't
// include a lower one's work: a manager can't sign for an editor. src/access.stet says who does
// what.

// The gaps are for roles that are added later, since a saved rank can't change its meaning.
pub table Role  | rank: Int | label: Str {
  freelancer    | 0         | "Freelance converter"
  converter     | 10        | "In-house converter"
  editor        | 20        | "Editor"
  accessibility | 30        | "Accessibility reviewer"
  manager       | 50        | "Production manager"
}

// A rank that isn't known gets the least access.
pub fn with_rank(rank: Int) -> Role {
  claim result is :freelancer or result.rank == rank
  claim every role: Role {
    if role.rank == rank { result == role }
  }

  Role.all.first_where(role => role.rank == rank) else :freelancer
}
