// What the form for a plan reads while a dispatcher fills it in.
import time { Date, TimeOfDay }
import zone { Zone }
import server/backend { Now, ServerZone, Staff }
import ../share/plan { Link, max_stops, Plan, PlannedStop }
import ./access { Caller }
import ./account
import ./depot_time { minute_of }
import ./links
import ./outlook { Ending, Verdict }
import ./planning { max_days_ahead }
import ./projection { Minute }
import ./run { Run }
import ./run_view { NamedRun, StopView, Time, Turnaround, show_stop, show_turnaround, time_at }
import ./scheduling { revised, schedule_of }
import ./state { State }
import ./trips

pub data Driver { key id: Text, name: Text }

export query drivers(_: Staff, db: State) -> List<Driver> {
  ids = db.jobs.all().keys().filter(id => db.is_driver(id))
  ids
    .map(id => Driver { id, name: account.name_of(db, id) })
    .sorted_by(driver => driver.name.lower_ascii())
}

export query today(_: Staff, _db: State, now: Now, depot: ServerZone) -> Date {
  depot.to_local(now).date
}

// The runs that the form offers for one on `day` to follow, and the one that it has already
// `chosen`. `id` is the run's own, unless it's new.
export query runs_to_follow(
  staff: Staff,
  db: State,
  depot: ServerZone,
  id: Text?,
  day: Date?,
  chosen: Text,
) -> List<NamedRun> {
  var ids = List<Text>()
  if day is some(last) {
    ids = db.runs.all_by(it => it.day).from(last.plus_days(-1) else last).through(last).keys()
  }

  if db.runs.has(chosen) and not ids.has(chosen) { ids.push(chosen) }
  var offered = ids.filter_map(other_id => {
    run = access.whole_run(db, access.dispatcher(staff), other_id)
    if other_id != chosen and (id == other_id or run.is_called_off) { return none }
    some(
      (run.schedule.departs, NamedRun { id: other_id, name: links.run_name(run.schedule, depot) })
    )
  })

  offered.sort_by(((departs, _)) => -departs)
  offered.map(((_, run)) => copy run)
}

// The parts of a plan that its times depend on.
pub data Sketch { day: Date, departs: TimeOfDay, stops: List<PlannedStop>, follows: Link? }

// `delay` is how long after its planned departure a follower would be ready.
pub data Inherited { turnaround: Turnaround, departs: Time, delay: Int }

pub data Miss { key store: Text, minutes: Int }

// `delay` is how long after its planned departure it would be expected out.
pub data LaterTrip {
  key id: Text,
  name: Text,
  departs: Time,
  delay: Int,
  verdict: Verdict,
  misses: List<Miss>,
}

// `refusal` says why the plan would break a link, and then there are no times.
pub data Preview {
  stops: List<StopView> = [],
  inherited: Inherited? = none,
  later_trips: List<LaterTrip> = [],
  refusal: Text? = none,
}

// The outlook that a new run would have, or else the run `id` if its plan were changed. It's empty
// for a sketch that's missing or makes no sense, as one may while it's being typed.
export query preview(
  staff: Staff,
  db: State,
  now: Now,
  depot: ServerZone,
  id: Text?,
  sketch: Sketch?,
) -> Preview {
  Sketch { day, departs, stops, follows } = sketch else return Preview {}
  is_far_off = time.days_between(depot.to_local(now).date, day).abs() > max_days_ahead
  if is_far_off or stops.size > max_stops or stops.any(it => not db.stores.has(it.store_id)) {
    return Preview {}
  }

  (caller, run_id) = (access.dispatcher(staff), id else "")
  plan = Plan { truck: "Any truck", driver_id: "", day, departs, stops, follows }
  saved = id.map(it => access.whole_run(db, caller, it))
    else Run { schedule: schedule_of(plan, depot) }
  schedule = revised(saved, db.offers_for(run_id, saved), plan, depot)
  if not saved.is_continued_by(schedule) { return Preview {} }
  links.check(db, caller, depot, run_id, schedule) catch e { return Preview { refusal: e.message } }

  run = saved.with_schedule(schedule)
  offers = schedule.stops.map(stop => {
    if saved.schedule.has_slot_of(stop) { db.offered_until(run_id, stop.store_id) } else { none }
  })

  minute = minute_of(now)
  whole = outlook.of_run(run, trips.earlier_trip_of_one(db, run, minute), offers, minute)
  shown_stops = whole.stops.map(foreseen => {
    has_driver_left = run.has_left_for(foreseen.stop.store_id)
    shown = show_stop(db, depot, run_id, foreseen, has_driver_left, whole.is_quiet, minute)
    if saved.schedule.has_slot_of(foreseen.stop) {
      shown
    } else {
      StopView { ..shown, reply: :unanswered }
    }
  })

  Preview {
    stops: shown_stops,
    inherited: whole.earlier.map(trip => Inherited {
      turnaround: show_turnaround(depot, trip),
      departs: time_at(depot, whole.departs),
      delay: max(0, trip.ready - schedule.departs),
    }),
    later_trips: if schedule.stops.is_empty() {
      []
    } else {
      later_trips(db, caller, depot, run_id, whole.ending(), minute)
    },
  }
}

// The trips after the run `id`, as they'd be if it ended like this.
fn later_trips(
  db: State,
  caller: Caller,
  depot: Zone,
  id: Str,
  first_ending: Ending,
  now: Minute,
) -> List<LaterTrip> {
  var later = List<LaterTrip>(), ending = first_ending, next = db.follower_of(id)
  while next is some(later_id) {
    run = access.whole_run(db, caller, later_id)
    earlier = run.awaited_link().map(link => ending.followed_by(link))
    foreseen = outlook.of_run(run, earlier, db.offers_for(later_id, run), now)
    later.push(LaterTrip {
      id: later_id,
      name: links.run_name(run.schedule, depot),
      departs: time_at(depot, foreseen.departs),
      delay: max(0, foreseen.departs - run.schedule.departs),
      verdict: foreseen.verdict,
      misses: foreseen.stops
        .filter(it => it.status is :will_miss)
        .map(it => Miss { store: db.store_name(it.stop.store_id), minutes: it.missed_by }),
    })

    ending = foreseen.ending()
    next = db.follower_of(later_id)
  }

  later
}
