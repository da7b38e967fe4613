// A run's outlook as the screens show it, with names in place of ids and times on the depot's
// clock.
import time { Date }
import zone { Zone }
import ../share/hours { Hours, clock_text }
import ./access
import ./account
import ./depot_time
import ./offers
import ./outlook { EarlierTrip, Status, StopOutlook, Verdict }
import ./projection { Minute }
import ./run { Run }
import ./state { State }
import ./trips { Endings }

pub data Time { minute: Minute, clock: Text }

pub fn time_at(depot: Zone, minute: Minute) -> Time {
  Time { minute, clock: clock_text(depot_time.local(depot, minute).time) }
}

// What a store has said about staying open. `by` is its receiver's name.
pub type Reply = no_receiver | unanswered | declined(by: Text) | offered(by: Text, until: Time)

// `closes` is without any offer, and `planned` is the arrival that the plan expected.
pub data StopView {
  key store_id: Text,
  name: Text,
  phone: Text,
  directions: Text,
  driving: Int,
  hours: Hours,
  opens: Time,
  closes: Time,
  planned: Time,
  arrives: Time,
  wait: Int,
  leaves: Time,
  status: Status,
  missed_by: Int,
  is_past_saving: Bool,
  reply: Reply,
  has_driver_left: Bool,
  is_run_quiet: Bool,
  is_unconfirmed: Bool,
}

pub spec fn StopView.shows(self, foreseen: StopOutlook) -> Bool {
  (stop, expected) = (foreseen.stop, foreseen.expected)
  @store_id == stop.store_id
    and (@opens.minute, @closes.minute) == (stop.opening.opens, stop.opening.closes)
    and (@arrives.minute, @leaves.minute) == (expected.arrives, expected.leaves)
    and @wait == expected.starts - expected.arrives
    and (@status, @missed_by) == (foreseen.status, foreseen.missed_by)
}

pub spec fn StopView.shows_quiet(self, is_quiet: Bool) -> Bool {
  is_on_its_way = @has_driver_left and @status.is_ahead
  @is_run_quiet == is_quiet
    and @is_unconfirmed == (is_quiet and is_on_its_way and @status is not :will_miss)
}

// What a follower that hasn't left is waiting for.
pub data Turnaround { due_back: Time, ready: Time, is_on_earlier_trip: Bool }

pub fn show_turnaround(depot: Zone, trip: EarlierTrip) -> Turnaround {
  Turnaround {
    due_back: time_at(depot, trip.due_back),
    ready: time_at(depot, trip.ready),
    is_on_earlier_trip: not trip.ending.has_finished,
  }
}

pub data NamedRun { key id: Text, name: Text }

// `driver` is none if they're no longer a driver, and the run needs another.
pub data RunView {
  key id: Text,
  truck: Text,
  driver: Text?,
  day: Date,
  planned_departure: Time,
  departs: Time,
  turnaround: Turnaround?,
  check_ins: Int,
  holdup: Int,  // as it's saved, so it's only the minutes lost once the truck has left
  overdue: Int,
  verdict: Verdict,
  stops: List<StopView>,

  // These are about other runs, so only the dispatchers' queries fill them in.
  follows: NamedRun? = none,
  has_later_trip_at_risk: Bool = false,
}

pub fn show_run(
  db: State,
  depot: Zone,
  id: Str,
  run: Run,
  edit known: Endings,
  now: Minute,
) -> RunView {
  proved require known.are_true(db, now)
  claim known.are_true(db, now)

  spec whole = trips.true_outlook(db, id, run, now)
  claim if succeeds {
    result.verdict == whole.verdict
      and result.stops.size == whole.stops.size
      and every i, shown in result.stops { shown.shows(whole.stops[i]) }
  }

  spec earlier = trips.true_earlier_trip(db, run, now)
  spec has_gone_quiet = outlook.has_gone_quiet(run, earlier, now)
  claim if succeeds and has_gone_quiet { result.verdict is :at_risk | :no_word }
  claim if succeeds {
    every shown in result.stops {
      shown.shows_quiet(has_gone_quiet)
        and shown.has_driver_left == run.has_left_for(shown.store_id)
    }
  }

  claim if succeeds and run.check_ins.size == 0 {
    result.departs.minute
      == max(max(run.schedule.departs + run.holdup, now), earlier?.ready else now)
  }

  claim if succeeds {
    result.turnaround.map(it => (it.due_back.minute, it.ready.minute))
      == earlier.map(it => (it.due_back, it.ready))
  }

  (schedule, foreseen) = (run.schedule, trips.outlook_of(db, id, run, edit known, now))
  has_driver = run.has_ended() or db.is_driver(schedule.driver_id)
  RunView {
    id,
    truck: schedule.truck,
    driver: if has_driver { account.name_of(db, schedule.driver_id) } else { none },
    day: schedule.day,
    planned_departure: time_at(depot, schedule.departs),
    departs: time_at(depot, foreseen.departs),
    turnaround: foreseen.earlier.map(trip => show_turnaround(depot, trip)),
    check_ins: run.check_ins.size,
    holdup: run.holdup,
    overdue: foreseen.overdue,
    verdict: foreseen.verdict,
    stops: foreseen.stops.map(it => {
      reply = reply_of(db, depot, id, it.stop.store_id)
      show_stop(db, depot, it, reply, run.has_left_for(it.stop.store_id), foreseen.is_quiet, now)
    }),
  }
}

pub fn show_stop(
  db: State,
  depot: Zone,
  foreseen: StopOutlook,
  take reply: Reply,
  has_driver_left: Bool,
  is_run_quiet: Bool,
  now: Minute,
) -> StopView {
  claim if succeeds { result.shows(foreseen) }
  claim if succeeds {
    result.shows_quiet(is_run_quiet) and result.has_driver_left == has_driver_left
  }

  StopOutlook { stop, planned, expected, status, missed_by, .. } = foreseen
  store = access.find_store(db, stop.store_id)
  StopView {
    store_id: stop.store_id,
    name: store.name,
    phone: store.phone,
    directions: store.directions,
    driving: stop.driving,
    hours: stop.hours,
    opens: time_at(depot, stop.opening.opens),
    closes: time_at(depot, stop.opening.closes),
    planned: time_at(depot, planned.arrives),
    arrives: time_at(depot, expected.arrives),
    wait: expected.wait(),
    leaves: time_at(depot, expected.leaves),
    status,
    missed_by,
    is_past_saving: offers.is_past_saving(foreseen, now),
    reply,
    has_driver_left,
    is_run_quiet,
    is_unconfirmed: is_run_quiet and has_driver_left and status is :in_time | :kept_open,
  }
}

pub fn no_reply(db: State, store_id: Str) -> Reply {
  if db.has_receiver(store_id) { :unanswered } else { :no_receiver }
}

pub fn reply_of(db: State, depot: Zone, run_id: Str, store_id: Str) -> Reply {
  answer = db.answers.get((run_id, store_id)) else return no_reply(db, store_id)
  name = account.name_of(db, answer.receiver_id)
  if answer.open_until is some(until) {
    :offered(name, time_at(depot, until))
  } else {
    :declined(name)
  }
}
