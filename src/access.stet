// Who may see and do what. Queries and mutations get their rows from these functions, and don't
// test the user themselves. An export that takes `Staff` is only for dispatchers and admins.
import server/backend { User }
import ./roles { Role }
import ./state { State }

// What someone is here to do, which decides the screens that they get.
pub type Position = newcomer | driver | receiver | dispatcher

fn may_dispatch(rank: Int) -> Bool { rank >= Role.dispatcher.rank() }

pub fn position(db: State, user: User) -> Position {
  if may_dispatch(user.role) { return :dispatcher }
  match db.jobs.get(user.id) {
    some(:driver) => :driver
    some(:receiver(_)) => :receiver
    none => :newcomer
  }
}
