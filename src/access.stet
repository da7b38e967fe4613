// Who may see and do what. Queries and mutations get their rows from these functions, and don't
// test the user themselves. An export that takes `Staff` is only for dispatchers and admins.
import calls
import server/backend { Staff, Tx, User }
import server/private_rows { Private }
import ./roles { Role }
import ./run { Run }
import ./state { State }

// What someone is here to do, which decides the screens that they get.
pub type Position = newcomer | driver | receiver | dispatcher

fn may_dispatch(rank: Int) -> Bool { rank >= Role.dispatcher.rank() }

pub fn position(db: State, user: User) -> Position {
  if may_dispatch(user.role) { return :dispatcher }
  match db.jobs.get(user.id) {
    some(:driver) => :driver
    some(:receiver(_)) => :receiver
    none => :newcomer
  }
}

// Who is asking. Only this module can make one, so an export can't ask as someone else.
pub check Caller { id: Text, is_dispatcher: Bool }

pub fn dispatcher(staff: Staff) -> Caller { Caller { id: staff.id, is_dispatcher: true } }

pub fn writer(tx: Tx) -> Caller {
  Caller { id: tx.user_id, is_dispatcher: may_dispatch(tx.role) }
}

// ## Stores

// The id of the store that the caller receives for.
pub fn own_store(db: State, caller: Caller) -> Text {
  db.store_of(caller.id) else fail calls.forbidden("That's only for a store's own receiver.")
}

// A receiver may have been moved to another store since their screen was drawn.
pub fn check_own_store(db: State, caller: Caller, store_id: Str) {
  if own_store(db, caller) != store_id {
    fail calls.forbidden("That's only for a store's own receiver.")
  }
}

// ## Runs

// Returns none unless the caller may see the whole run.
pub fn read_run(db: State, caller: Caller, stored: Private<Run>) -> Run? {
  claim if result is some(found) {
    caller.is_dispatcher
      or (found.schedule.driver_id == caller.id and db.jobs.row(caller.id) == some(:driver))
  }

  run = try stored.read(private_rows.read_as(stored.owner))
  if caller.is_dispatcher or drives(db, caller, run) { run } else { none }
}

fn drives(db: State, caller: Caller, run: Run) -> Bool {
  run.schedule.driver_id == caller.id and db.is_driver(caller.id)
}

// The answer is the same whether a run is someone else's or doesn't exist.
pub fn whole_run(db: State, caller: Caller, id: Str) -> Run {
  if db.runs.get(id) is some(stored) and read_run(db, caller, stored) is some(run) { return run }
  fail calls.not_found("That run doesn't exist, or isn't yours.")
}

// A run that can still be changed.
pub fn open_run(db: State, caller: Caller, id: Str) -> Run {
  run = whole_run(db, caller, id)
  if run.is_called_off { fail calls.invalid("That run has been called off.") }
  if run.has_ended() { fail calls.invalid("That run has finished.") }
  run
}

pub fn run_to_drive(db: State, caller: Caller, id: Str) -> Run {
  run = open_run(db, caller, id)
  if not drives(db, caller, run) { fail calls.forbidden("Only a run's own driver can do that.") }
  run
}
