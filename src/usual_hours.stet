// Saves a change to a store, and has its planned stops follow any new hours.
import zone { Zone }
import server/private_rows
import ../share/supermarket { Store }
import ./planning { remove_lapsed_answers }
import ./run { NewHours }
import ./scheduling
import ./state { State }
import ./stores

// The caller may be a receiver, and the runs anyone's, so this gives out nothing of them.
pub fn save_store(edit db: State, depot: Zone, store_id: Str, store: Store) {
  change = NewHours { store_id, was: stores.find(db, store_id).hours, usual: store.hours }
  db.stores.put(store_id, store)
  if change.usual.is_same_as(change.was) { return }

  for id in db.runs_calling_at(store_id) {
    stored = db.runs.get(id) else panic("a run is never deleted")
    run = stored.read(private_rows.read_as(stored.owner)) else panic("its owner can read it")
    if not run.can_change_stop_at(store_id) { continue }
    schedule = scheduling.with_new_hours(run.schedule, change, depot)
    if schedule == run.schedule { continue }
    remove_lapsed_answers(edit db.answers, id, run, schedule)
    db.save_run(id, run.with_schedule(schedule))
  }
}
