// Saves a change to a store, and adjusts its planned stops to any new hours.
import zone { Zone }
import server/private_rows
import ../share/supermarket { Store }
import ./access
import ./offers
import ./run { NewHours, Run, Schedule }
import ./scheduling
import ./state { State }

pub fn save_store(edit db: State, depot: Zone, store_id: Str, store: Store) {
  change = NewHours { store_id, was: access.find_store(db, store_id).hours, usual: store.hours }
  db.stores.put(store_id, store)
  if not change.usual.is_same_as(change.was) { adjust_every_run(edit db, depot, change) }
}

fn adjust_every_run(edit db: State, depot: Zone, change: NewHours) {
  claim has_same_people_and_stores(old db, db)
  claim every id: Text { is_run_adjusted(old db, db, id, change) }

  ids = db.runs_calling_at(change.store_id)
  for done, id in ids {
    invariant every other: Text {
      if ids[..done].has(other) {
        is_run_adjusted(old db, db, other, change)
      } else {
        is_untouched(old db, db, other)
      }
    }

    adjust_run(edit db, depot, id, change)
  }
}

// The caller may be a receiver, and the run anyone's, so this gives out nothing of it.
pub fn adjust_run(edit db: State, depot: Zone, id: Str, change: NewHours) {
  claim has_same_people_and_stores(old db, db) and is_run_adjusted(old db, db, id, change)
  claim every other: Text { other == id or is_untouched(old db, db, other) }

  stored = db.runs.get(id) else panic("a run is never deleted")
  run = stored.read(private_rows.read_as(stored.owner)) else panic("its owner can read it")
  if not run.can_change_stop_at(change.store_id) { return }
  schedule = scheduling.with_new_hours(run.schedule, change, depot)
  if schedule == run.schedule { return }
  prove every i, stop in run.schedule.stops {
    stop.store_id == change.store_id
      or (schedule.stops[i] == stop and schedule.has_opening_of(stop))
  }

  offers.remove_lapsed_answers(edit db.answers, id, run, schedule)
  db.save_run(id, Run { ..run, schedule })
}

// ## What adjusting has to do

spec fn has_same_people_and_stores(before: State, after: State) -> Bool {
  identical(after.names, before.names)
    and identical(after.jobs, before.jobs)
    and identical(after.stores, before.stores)
}

spec fn is_untouched(before: State, after: State, id: Str) -> Bool {
  after.runs.row(id) == before.runs.row(id) and every store_id: Text {
    after.answers.row((id, store_id)) == before.answers.row((id, store_id))
  }
}

spec fn is_run_adjusted(before: State, after: State, id: Str, change: NewHours) -> Bool {
  was = before.saved_run(id) else return is_untouched(before, after, id)
  if not was.can_change_stop_at(change.store_id) { return is_untouched(before, after, id) }
  now = after.saved_run(id) else return false
  stops = now.schedule.stops
  now == Run { ..was, schedule: Schedule { ..was.schedule, stops } }
    and stops.size == was.schedule.stops.size
    and every i, made in stops {
      scheduling.is_stop_adjusted(made, was.schedule.stops[i], change)
    }
    and every stop in was.schedule.stops {
      if was.loses_stop(stop, now.schedule) { after.answers.row((id, stop.store_id)) is none }
    }
    and every store_id: Text {
      after.answers.row((id, store_id)) == before.answers.row((id, store_id))
        or (after.answers.row((id, store_id)) is none
          and store_id == change.store_id
          and any stop in was.schedule.stops {
            stop.store_id == store_id and was.loses_stop(stop, now.schedule)
          })
    }
}
