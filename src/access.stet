// Who may do what. Everyone who is signed in may read all but the accounts.
import error
import json { Json }

// `rank` is what the accounts library saves as a member's role, so don't change one. A higher rank
// doesn't include the lower ones: the admin manages accounts, and can't approve anything.
pub table Role | rank: Int {
  mason        | 0
  caretaker    | 1
  surveyor     | 2
  engineer     | 3
  admin        | 4
}

pub Role is Json

pub fn role_of(rank: Int) -> Role {
  Role.all.first_where(role => role.rank == rank) else panic("every member has a Role's rank")
}

pub type Action = record_walls | alter_structural | set_limits | plan | approve

pub fn may(rank: Int, action: Action) -> Bool {
  claim if action is :approve | :set_limits | :alter_structural {
    result == (rank == Role.engineer.rank)
  }

  match action {
    :record_walls => rank == Role.caretaker.rank or rank == Role.engineer.rank
    :plan => rank == Role.surveyor.rank or rank == Role.engineer.rank
    :alter_structural | :set_limits | :approve => rank == Role.engineer.rank
  }
}

pub fn permit(rank: Int, action: Action) {
  if not may(rank, action) {
    fail error.forbidden("your role can't do that", code: "wrong_role")
  }
}
