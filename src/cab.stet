// What a driver sees and does.
import calls { Seen }
import json { Json }
import server/backend { Now, ServerZone, Tx, User }
import ../share/holdups
import ../share/plan { PlannedStop }
import ./access
import ./depot_time { minute_of }
import ./outlook { EarlierTrip }
import ./projection { Minute }
import ./run { CheckIn, Run, Opening }
import ./run_view { RunView, Time, show_run, time_at }
import ./state { State }
import ./trips { Endings }

// This keeps a driver from starting tomorrow's run by mistake, which couldn't be undone.
const max_minutes_early = 120

pub type MinutesAgo = Int where 0 <= it <= 240, "A check-in can be up to four hours old."
pub type Holdup = Int where 0 <= it <= 720, "A hold-up can be up to twelve hours."

pub data NextStop { planned: PlannedStop, opening: Opening, offer: Minute? }

// A page that was loaded before this field was renamed still sends its old name.
pub NextStop is Json { opening as "window" }

// What a driver takes a check-in to mean. If it's out of date, the check-in is refused, so that a
// second press can't skip a stop, and nobody drives off to a stop that has just changed.
pub data Departure { run_id: Text, check_ins: Int, next: NextStop? }

fn next_departure(db: State, run_id: Str, run: Run) -> Departure {
  check_ins = run.check_ins.size
  next = run.schedule.stops.get(check_ins).map(stop => NextStop {
    planned: stop.as_planned(),
    opening: stop.opening,
    offer: db.offered_until(run_id, stop.store_id),
  })

  Departure { run_id, check_ins, next }
}

// Any change to the next stop or its offer gives another Departure, and a change to the rest of the
// plan doesn't.
pub proof fn a_departure_tells_just_the_next_stop(
  earlier: State,
  was: Run,
  db: State,
  run: Run,
  id: Str,
) {
  spec next = run.schedule.stops.get(run.check_ins.size)
  claim (next_departure(earlier, id, was) == next_departure(db, id, run))
    == (was.check_ins.size == run.check_ins.size
      and was.schedule.stops.get(was.check_ins.size) == next
      and if next is some(stop) {
        earlier.offered_until(id, stop.store_id) == db.offered_until(id, stop.store_id)
      })
}

pub data CabRun { run: RunView, departure: Departure, is_too_early: Bool }
pub data Cab { now: Time, runs: List<CabRun> }

// A run that's under way comes first, then those to come, and then those that have ended.
export query my_runs(user: User, db: State, now: Now, depot: ServerZone) -> Cab {
  today = depot.to_local(now).date
  ids = db.current_runs(today) + db.later_held_up_runs(today)
  var own = access.own_runs(db, access.viewer(user), ids)
  own.sort_by(((_, run)) => (run.has_ended(), not run.has_started(), run.schedule.departs))
  minute = minute_of(now)
  var known = Endings()
  runs = own.map(((id, run)) => CabRun {
    run: show_run(db, depot, id, run, edit known, minute),
    departure: next_departure(db, id, run),
    is_too_early: is_too_early(run, minute),
  })

  Cab { now: time_at(depot, minute), runs }
}

export mutation check_in(
  edit db: State,
  edit tx: Tx,
  seen: Seen<Departure>,
  minutes_ago: MinutesAgo,
  is_delivered: Bool,
) {
  claim if succeeds {
    (old db).saved_run(seen.value.run_id) is some(was)
      and seen.value == next_departure(old db, seen.value.run_id, was)
  }

  id = seen.value.run_id
  var run = access.run_to_drive(db, access.writer(tx), id)
  seen.check_unchanged(
    next_departure(db, id, run),
    message: "This run has just changed. Look at it again before you check in.",
  )

  left_at = minute_of(tx.now) - minutes_ago
  if finished_earlier_trip(db, run, minute_of(tx.now)) is some(trip)
      and left_at < trip.ending.leaves {
    fail calls.invalid("That's earlier than the last check-in on the truck's earlier trip.")
  }

  check_time(run, left_at)
  run.check_ins.push(CheckIn { left_at, is_delivered })
  run.holdup = 0
  db.save_run(id, run)
}

// Refuses a follower's driver until the run before has finished.
fn finished_earlier_trip(db: State, run: Run, now: Minute) -> EarlierTrip? {
  claim if succeeds { result == trips.true_earlier_trip(db, run, now) }
  claim if succeeds {
    trips.tells_finish_before(db, run, result) and result?.ending.has_finished != false
  }

  trip = try trips.earlier_trip_of_one(db, run, now)
  if not trip.ending.has_finished {
    fail calls.invalid("You can't do that until the truck's earlier trip has finished.")
  }

  trip
}

fn check_time(run: Run, left_at: Minute) {
  if run.check_ins.last() is some(latest) and left_at < latest.left_at {
    fail calls.invalid("That's earlier than your last check-in.")
  }

  if is_too_early(run, left_at) {
    fail calls.invalid("You can't start a run more than two hours before it's planned.")
  }
}

fn is_too_early(run: Run, left_at: Minute) -> Bool {
  left_at < run.schedule.departs - max_minutes_early
}

// On the road, `minutes` is the whole hold-up since the check-in that `check_ins` counts up to. At
// the depot, it counts from the planned departure, now or a follower's ready time, whichever is
// latest.
export mutation report_holdup(
  edit db: State,
  edit tx: Tx,
  id: Text,
  check_ins: Int,
  minutes: Holdup,
) {
  spec now = minute_of((old tx).now)
  claim if succeeds {
    (old db).saved_run(id) is some(was)
      and db.saved_run(id) is some(saved)
      and if minutes == 0 or saved.check_ins.size > 0 {
        saved.holdup == minutes
      } else {
        saved.schedule.departs + saved.holdup
          == max(
            max(saved.schedule.departs, now),
            trips.true_earlier_trip(old db, was, now)?.ready else now,
          ) + minutes
      }
  }

  // Once it's their turn, a driver is never stuck with a report, and only a new one can be too
  // early.
  claim if (old db).saved_run(id) is some(was)
      and was.schedule.driver_id == (old tx).user_id
      and (old db).is_driver((old tx).user_id)
      and not was.has_ended()
      and was.check_ins.size == check_ins {
    succeeds
      == (trips.true_earlier_trip(old db, was, now)?.ending.has_finished != false
        and (was.holdup > 0 or was.schedule.departs - now <= 120))
  }

  run = access.run_to_drive(db, access.writer(tx), id)
  if check_ins != run.check_ins.size {
    fail calls.invalid("You've checked in since then, so that hold-up is already counted.")
  }

  minute = minute_of(tx.now)
  ready = finished_earlier_trip(db, run, minute)?.ready else minute
  if not holdups.may_report(run.holdup, is_too_early(run, minute)) {
    fail calls.invalid("That run isn't due out for over two hours.")
  }

  db.save_run(id, run.with_holdup(minutes, max(minute, ready)))
}
