// Each account has one role, which is saved as its rank (`user.role`). An export that takes `Staff`
// in place of `User` refuses anyone but a landlord.
pub type Role = tenant | landlord

// The gap is for roles that are added later, since a saved rank can't change its meaning.
pub table Role.rank(self) -> Int {
  :tenant   => 0
  :landlord => 5
}

pub fn with_rank(rank: Int) -> Role {
  if rank >= Role.landlord.rank() { :landlord } else { :tenant }
}

// The claims about access compare ranks, so they'd say nothing if a tenant had a landlord's.
claim every role: Role { with_rank(role.rank()) == role }
