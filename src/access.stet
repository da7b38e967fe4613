// Who may see and do what. Queries and mutations get their rows from these functions, and don't
// test the user themselves. An export that takes `Staff` is only for dispatchers and admins.
import ./roles { Role }

pub fn may_dispatch(rank: Int) -> Bool { rank >= Role.dispatcher.rank() }
