// Each account has one role, which is saved as its rank (`user.role`). An export that takes `Staff`
// in place of `User` refuses anyone whose rank is below a manager's.

pub type Role = responder | manager | admin

// Accounts are saved with these numbers, so they can't be changed.
pub table Role.rank(self) -> Int {
  :responder => 0
  :manager   => 1
  :admin     => 5
}

pub table Role.lowest_inviter(self) -> Role {
  :responder         => :manager
  :manager or :admin => :admin
}

pub fn with_rank(rank: Int) -> Role {
  Role.all.filter(role => role.rank() <= rank).max_by(role => role.rank()) else :responder
}
