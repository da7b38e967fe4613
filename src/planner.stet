// What the form for a plan reads while a dispatcher fills it in.
import time { Date, TimeOfDay }
import zone { Zone }
import server/backend { Now, ServerZone, Staff }
import ../share/plan { Link, max_stops, Plan, PlannedStop }
import ./access { Caller }
import ./account
import ./depot_time { minute_of }
import ./links
import ./outlook { Ending, Outlook, Verdict }
import ./planning { max_days_ahead }
import ./projection { Minute }
import ./run { Run }
import ./run_view {
  NamedRun, Reply, StopView, Time, Turnaround, show_stop, show_turnaround, time_at,
}
import ./scheduling { revised, schedule_of }
import ./state { State }
import ./trips

pub data Driver { key id: Text, name: Text }

export query drivers(_: Staff, db: State) -> List<Driver> {
  ids = db.jobs.all().keys().filter(id => db.is_driver(id))
  ids
    .map(id => Driver { id, name: account.name_of(db, id) })
    .sorted_by(driver => driver.name.lower_ascii())
}

export query today(_: Staff, _db: State, now: Now, depot: ServerZone) -> Date {
  depot.to_local(now).date
}

// The runs that the form offers for one on `day` to follow, and the one that it has already
// `chosen`. `id` is the run's own, unless it's new.
export query runs_to_follow(
  staff: Staff,
  db: State,
  depot: ServerZone,
  id: Text?,
  day: Date?,
  chosen: Text,
) -> List<NamedRun> {
  var ids = List<Text>()
  if day is some(last) {
    ids = db.runs.all_by(it => it.day).from(last.plus_days(-1) else last).through(last).keys()
  }

  if db.runs.has(chosen) and not ids.has(chosen) { ids.push(chosen) }
  var offered = ids.filter_map(other_id => {
    run = access.whole_run(db, access.dispatcher(staff), other_id)
    if other_id != chosen and (id == other_id or run.is_called_off) { return none }
    some(
      (run.schedule.departs, NamedRun { id: other_id, name: links.run_name(run.schedule, depot) })
    )
  })

  offered.sort_by(((departs, _)) => -departs)
  offered.map(((_, run)) => copy run)
}

// The parts of a plan that its times depend on.
pub data Sketch { day: Date, departs: TimeOfDay, stops: List<PlannedStop>, follows: Link? }

// `delay` is how long after its planned departure a follower would be ready.
pub data Inherited { turnaround: Turnaround, departs: Time, delay: Int }

pub data Miss { key store: Text, minutes: Int }

// `delay` is how long after its planned departure it would be expected out.
pub data LaterTrip {
  key id: Text,
  name: Text,
  departs: Time,
  delay: Int,
  verdict: Verdict,
  misses: List<Miss>,
}

// `refusal` says why the plan would break a link, and then there are no times.
pub data Preview {
  stops: List<StopView> = [],
  inherited: Inherited? = none,
  later_trips: List<LaterTrip> = [],
  refusal: Text? = none,
}

// The outlook that a new run would have, or else the run `id` if its plan were changed. It's empty
// for a sketch that's missing or makes no sense, as one may while it's being typed.
export query preview(
  staff: Staff,
  db: State,
  now: Now,
  depot: ServerZone,
  id: Text?,
  sketch: Sketch?,
) -> Preview {
  plan = sketch?.as_plan(db, depot.to_local(now).date) else return Preview {}
  (caller, minute) = (access.dispatcher(staff), minute_of(now))
  proposal = match id {
    some(saved_id) => changed_run(db, caller, depot, saved_id, plan) else return Preview {}
    none => new_run(db, depot, plan)
  }

  links.check(db, caller, depot, id else unsaved_id, proposal.run.schedule) catch e {
    return Preview { refusal: e.message }
  }

  foreseen = proposal.outlook(db, minute)
  Preview {
    stops: proposal.show_stops(db, depot, foreseen, minute),
    inherited: foreseen.earlier.map(trip => Inherited {
      turnaround: show_turnaround(depot, trip),
      departs: time_at(depot, foreseen.departs),
      delay: max(0, trip.ready - proposal.run.schedule.departs),
    }),
    later_trips: match id {
      some(saved_id) if not plan.stops.is_empty() =>
        later_trips(db, caller, depot, saved_id, foreseen.ending(), minute)
      _ => []
    },
  }
}

// No saved run has this id, so none follows it.
const unsaved_id = ""

// Returns none if the sketch makes no sense. Every plan names a truck and a driver, but no time
// depends on them, and no preview shows them.
fn Sketch.as_plan(self, db: State, today: Date) -> Plan? {
  Sketch { day, departs, stops, follows } = self
  is_far_off = time.days_between(today, day).abs() > max_days_ahead
  if is_far_off or stops.size > max_stops or stops.any(it => not db.stores.has(it.store_id)) {
    return none
  }

  Plan { truck: "Not shown", driver_id: "", day, departs, stops, follows }
}

// A run as it would be if a plan were saved, with the reply that each of its stops would have.
data Proposal { run: Run, replies: List<Reply> }

fn new_run(db: State, depot: Zone, plan: Plan) -> Proposal {
  replies = plan.stops.map(stop => run_view.no_reply(db, stop.store_id))
  Proposal { run: Run { schedule: schedule_of(plan, depot) }, replies }
}

// Returns none if the plan changes what the driver has already set out to do.
fn changed_run(db: State, caller: Caller, depot: Zone, id: Str, plan: Plan) -> Proposal? {
  saved = access.whole_run(db, caller, id)
  schedule = revised(saved, db.offers_for(id, saved), plan, depot)
  if not saved.is_continued_by(schedule) { return none }

  replies = schedule.stops.map(stop => {
    keeps_answer = saved.schedule.has_opening_of(stop)
    if keeps_answer { run_view.reply_of(db, depot, id, stop.store_id) } else { :unanswered }
  })

  Proposal { run: saved.with_schedule(schedule), replies }
}

fn Proposal.outlook(self, db: State, now: Minute) -> Outlook {
  offers =
    @replies.map(reply => if reply is :offered(_, until) { some(until.minute) } else { none })
  outlook.of_run(@run, trips.earlier_trip_of_one(db, @run, now), offers, now)
}

fn Proposal.show_stops(
  self,
  db: State,
  depot: Zone,
  foreseen: Outlook,
  now: Minute,
) -> List<StopView> {
  List.filled_by(foreseen.stops.size, i => {
    has_driver_left = @run.has_left_for(foreseen.stops[i].stop.store_id)
    show_stop(db, depot, foreseen.stops[i], @replies[i], has_driver_left, foreseen.is_quiet, now)
  })
}

// The trips after the run `id`, as they'd be if it ended like this.
fn later_trips(
  db: State,
  caller: Caller,
  depot: Zone,
  id: Str,
  first_ending: Ending,
  now: Minute,
) -> List<LaterTrip> {
  var later = List<LaterTrip>(), ending = first_ending, next = db.follower_of(id)
  while next is some(later_id) {
    run = access.whole_run(db, caller, later_id)
    earlier = run.awaited_link().map(link => ending.followed_by(link))
    foreseen = outlook.of_run(run, earlier, db.offers_for(later_id, run), now)
    later.push(LaterTrip {
      id: later_id,
      name: links.run_name(run.schedule, depot),
      departs: time_at(depot, foreseen.departs),
      delay: max(0, foreseen.departs - run.schedule.departs),
      verdict: foreseen.verdict,
      misses: foreseen.stops
        .filter(it => it.status is :will_miss)
        .map(it => Miss { store: db.store_name(it.stop.store_id), minutes: it.missed_by }),
    })

    ending = foreseen.ending()
    next = db.follower_of(later_id)
  }

  later
}
