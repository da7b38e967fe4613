// Who may see and do what. Queries and mutations get their rows from these functions, and don't
// test the user themselves. An export that takes `Staff` is only for dispatchers and admins.
import calls
import server/backend { Staff, Tx, User }
import server/private_rows { Private }
import ../share/supermarket { Store }
import ./outlook { EarlierTrip, StopOutlook }
import ./projection { Minute }
import ./roles { Role }
import ./run { Run }
import ./state { State }
import ./trips { Endings }

// What someone is here to do, which decides the screens that they get.
pub type Position = newcomer | driver | receiver | dispatcher

fn may_dispatch(rank: Int) -> Bool { rank >= Role.dispatcher.rank() }

pub fn position(db: State, user: User) -> Position {
  if may_dispatch(user.role) { return :dispatcher }
  match db.jobs.get(user.id) {
    some(:driver) => :driver
    some(:receiver(_)) => :receiver
    none => :newcomer
  }
}

// Who is asking. Only this module can make one, so an export can't ask as someone else.
pub check Caller { id: Text, is_dispatcher: Bool }

pub fn viewer(user: User) -> Caller {
  Caller { id: user.id, is_dispatcher: may_dispatch(user.role) }
}

pub fn dispatcher(staff: Staff) -> Caller { Caller { id: staff.id, is_dispatcher: true } }

pub fn writer(tx: Tx) -> Caller {
  Caller { id: tx.user_id, is_dispatcher: may_dispatch(tx.role) }
}

// ## Stores

pub fn find_store(db: State, id: Str) -> Store {
  db.stores.get(id) else fail calls.not_found("That store has been removed.")
}

// The id of the store that the caller receives for.
pub fn own_store(db: State, caller: Caller) -> Text {
  db.store_of(caller.id) else fail calls.forbidden("That's only for a store's own receiver.")
}

// A receiver may have been moved to another store since their screen was drawn.
pub fn check_own_store(db: State, caller: Caller, store_id: Str) {
  if own_store(db, caller) != store_id {
    fail calls.forbidden("That's only for a store's own receiver.")
  }
}

// ## Runs

// Returns none unless the caller may see the whole run.
pub fn read_run(db: State, caller: Caller, stored: Private<Run>) -> Run? {
  claim if result is some(found) {
    caller.is_dispatcher
      or (found.schedule.driver_id == caller.id and db.jobs.row(caller.id) == some(:driver))
  }

  claim if caller.is_dispatcher { result is not none }

  run = try stored.read(private_rows.read_as(stored.owner))
  if caller.is_dispatcher or drives(db, caller, run) { run } else { none }
}

fn drives(db: State, caller: Caller, run: Run) -> Bool {
  run.schedule.driver_id == caller.id and db.is_driver(caller.id)
}

// The answer is the same whether a run is someone else's or doesn't exist.
pub fn whole_run(db: State, caller: Caller, id: Str) -> Run {
  if db.runs.get(id) is some(stored) and read_run(db, caller, stored) is some(run) { return run }
  fail calls.not_found("That run doesn't exist, or isn't yours.")
}

// A run that can still be changed.
pub fn open_run(db: State, caller: Caller, id: Str) -> Run {
  run = whole_run(db, caller, id)
  if run.is_called_off { fail calls.invalid("That run has been called off.") }
  if run.has_ended() { fail calls.invalid("That run has finished.") }
  run
}

// Those of the runs with these ids that the caller drives, by id.
pub fn own_runs(db: State, caller: Caller, ids: [Text]) -> List<(Text, Run)> {
  if not db.is_driver(caller.id) { fail calls.forbidden("That's only for drivers.") }
  ids.filter_map(id => {
    run = try read_run(db, caller, try db.runs.get(id))
    some((copy id, run))
  })
}

pub fn run_to_drive(db: State, caller: Caller, id: Str) -> Run {
  run = open_run(db, caller, id)
  if not drives(db, caller, run) { fail calls.forbidden("Only a run's own driver can do that.") }
  run
}

// ## A receiver's part of a run

// This says nothing of which other stores are on the run. `stops_before` counts those that the
// truck has yet to leave.
pub data OwnStop {
  foreseen: StopOutlook,
  truck: Text,
  driver_id: Text,
  earlier: EarlierTrip?,
  has_started: Bool,
  has_driver_left: Bool,
  stops_before: Int,
  other_misses: Int,
  overdue: Int,
  is_run_quiet: Bool,
}

// Returns none unless the caller's store is on the run.
pub fn read_own_stop(
  db: State,
  caller: Caller,
  run_id: Str,
  edit known: Endings,
  now: Minute,
) -> OwnStop? {
  proved require known.are_true(db, now)
  claim known.are_true(db, now)
  claim if result is some(own) { db.store_of(caller.id) == own.foreseen.stop.store_id }

  // A receiver gets the same outlook for their stop as a dispatcher does.
  claim if result is some(own) and db.saved_run(run_id) is some(saved) {
    trips.true_outlook(db, run_id, saved, now).stops.has(own.foreseen)
  }

  claim if result is some(own) and db.saved_run(run_id) is some(saved) {
    own.is_run_quiet == outlook.has_gone_quiet(saved, trips.true_earlier_trip(db, saved, now), now)
      and own.has_driver_left == saved.has_left_for(own.foreseen.stop.store_id)
  }

  claim (result is not none)
    == (db.store_of(caller.id) is some(own_id)
      and db.saved_run(run_id) is some(saved)
      and saved.calls_at(own_id))

  (store_id, stored) = (try db.store_of(caller.id), try db.runs.get(run_id))
  run = try stored.read(private_rows.read_as(stored.owner))
  if not run.schedule.stops.any(stop => stop.store_id == store_id) { return none }

  whole = trips.outlook_of(db, run_id, run, edit known, now)
  stops = whole.stops
  place = try stops.find_where(it => it.stop.store_id == store_id)
  OwnStop {
    foreseen: stops[place],
    truck: run.schedule.truck,
    driver_id: run.schedule.driver_id,
    earlier: whole.earlier,
    has_started: run.has_started(),
    has_driver_left: run.has_left_for(store_id),
    stops_before: stops[..place].count(it => it.status.is_ahead),
    other_misses: stops.count(it => it.status is :will_miss and it.stop.store_id != store_id),
    overdue: whole.overdue,
    is_run_quiet: whole.is_quiet,
  }
}

pub fn stop_to_answer(
  db: State,
  caller: Caller,
  run_id: Str,
  store_id: Str,
  now: Minute,
) -> OwnStop {
  check_own_store(db, caller, store_id)
  var known = Endings()
  own = read_own_stop(db, caller, run_id, edit known, now)
    else fail calls.not_found("Your store isn't on that run.")
  if own.foreseen.status is :called_off { fail calls.invalid("That run has been called off.") }
  if not own.foreseen.status.is_ahead {
    fail calls.invalid("The truck has already left your store.")
  }

  own
}
