// Who may see and do what. Queries and mutations get their rows from these functions, and don't
// test the user themselves. An export that takes `Staff` is only for dispatchers and admins.
import calls
import server/backend { Tx, User }
import ./roles { Role }
import ./state { State }

// What someone is here to do, which decides the screens that they get.
pub type Position = newcomer | driver | receiver | dispatcher

fn may_dispatch(rank: Int) -> Bool { rank >= Role.dispatcher.rank() }

pub fn position(db: State, user: User) -> Position {
  if may_dispatch(user.role) { return :dispatcher }
  match db.jobs.get(user.id) {
    some(:driver) => :driver
    some(:receiver(_)) => :receiver
    none => :newcomer
  }
}

// Who is asking. Only this module can make one, so an export can't ask as someone else.
pub check Caller { id: Text, is_dispatcher: Bool }

pub fn writer(tx: Tx) -> Caller {
  Caller { id: tx.user_id, is_dispatcher: may_dispatch(tx.role) }
}

// The id of the store that the caller receives for.
pub fn own_store(db: State, caller: Caller) -> Text {
  db.store_of(caller.id) else fail calls.forbidden("That's only for a store's own receiver.")
}

// A receiver may have been moved to another store since their screen was drawn.
pub fn check_own_store(db: State, caller: Caller, store_id: Str) {
  if own_store(db, caller) != store_id {
    fail calls.forbidden("That's only for a store's own receiver.")
  }
}
