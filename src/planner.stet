// What the form for a plan reads while a dispatcher fills it in.
import time { Date, TimeOfDay }
import server/backend { Now, ServerZone, Staff }
import ../share/plan { max_stops, Plan, PlannedStop }
import ./access
import ./account
import ./depot_time { minute_of }
import ./links
import ./outlook
import ./planning { max_days_ahead }
import ./run { Run }
import ./run_view { NamedRun, StopView, show_stop }
import ./scheduling { revised, schedule_of }
import ./state { State }

pub data Driver { key id: Text, name: Text }

export query drivers(_: Staff, db: State) -> List<Driver> {
  ids = db.jobs.all().keys().filter(id => db.is_driver(id))
  ids
    .map(id => Driver { id, name: account.name_of(db, id) })
    .sorted_by(driver => driver.name.lower_ascii())
}

export query today(_: Staff, _db: State, now: Now, depot: ServerZone) -> Date {
  depot.to_local(now).date
}

// The runs that the form offers for one on `day` to follow, and the one that it has already
// `chosen`. `id` is the run's own, unless it's new.
export query runs_to_follow(
  staff: Staff,
  db: State,
  depot: ServerZone,
  id: Text?,
  day: Date?,
  chosen: Text,
) -> List<NamedRun> {
  var ids = List<Text>()
  if day is some(last) {
    ids = db.runs.all_by(it => it.day).from(last.plus_days(-1) else last).through(last).keys()
  }

  if db.runs.has(chosen) and not ids.has(chosen) { ids.push(chosen) }
  var offered = ids.filter_map(other_id => {
    run = access.whole_run(db, access.dispatcher(staff), other_id)
    if other_id != chosen and (id == other_id or run.is_called_off) { return none }
    some(
      (run.schedule.departs, NamedRun { id: other_id, name: links.run_name(run.schedule, depot) })
    )
  })

  offered.sort_by(((departs, _)) => -departs)
  offered.map(((_, run)) => copy run)
}

// The parts of a plan that its times depend on.
pub data Sketch { day: Date, departs: TimeOfDay, stops: List<PlannedStop> }

// The outlook that a new run would have, or else the run `id` if its plan were changed. It's empty
// for a sketch that's missing or makes no sense, as one may while it's being typed.
export query preview(
  staff: Staff,
  db: State,
  now: Now,
  depot: ServerZone,
  id: Text?,
  sketch: Sketch?,
) -> List<StopView> {
  Sketch { day, departs, stops } = sketch else return []
  is_far_off = time.days_between(depot.to_local(now).date, day).abs() > max_days_ahead
  if is_far_off or stops.size > max_stops or stops.any(it => not db.stores.has(it.store_id)) {
    return []
  }

  (plan, run_id) = (Plan { truck: "Any truck", driver_id: "", day, departs, stops }, id else "")
  saved = id.map(it => access.whole_run(db, access.dispatcher(staff), it))
    else Run { schedule: schedule_of(plan, depot) }
  schedule = revised(saved, db.offers_for(run_id, saved), plan, depot)
  if not saved.is_continued_by(schedule) { return [] }

  run = saved.with_schedule(schedule)
  offers = schedule.stops.map(stop => {
    if saved.schedule.has_slot_of(stop) { db.offered_until(run_id, stop.store_id) } else { none }
  })

  minute = minute_of(now)
  foreseen_stops = outlook.of_stops(run, none, offers, minute)
  is_quiet = outlook.is_quiet(run, none, foreseen_stops, minute)
  foreseen_stops.map(foreseen => {
    has_driver_left = run.has_left_for(foreseen.stop.store_id)
    shown = show_stop(db, depot, run_id, foreseen, has_driver_left, is_quiet, minute)
    if saved.schedule.has_slot_of(foreseen.stop) {
      shown
    } else {
      StopView { ..shown, reply: :unanswered }
    }
  })
}
