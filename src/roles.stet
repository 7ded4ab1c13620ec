// Each account has one role, which is saved as its rank (`user.role`). An export that takes `Staff`
// in place of `User` is only for organizers.
//
// Being the answerer isn't a role, since an organizer could then hand it out.
pub type Role = member | organizer

// The gap is for later roles, since a saved rank can't change its meaning.
pub table Role.rank(self) -> Int {
  :member    => 0
  :organizer => 5
}

pub fn with_rank(rank: Int) -> Role {
  if rank >= Role.organizer.rank() { :organizer } else { :member }
}
