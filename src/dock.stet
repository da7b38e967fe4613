// What a store's receiver sees and does.
import calls { Edit }
import time { Date, TimeOfDay }
import zone { Zone }
import server/backend { Now, ServerZone, Tx, User }
import ../share/hours { Hours }
import ./access { OwnStop }
import ./account
import ./depot_time { minute_of }
import ./offers { Terms }
import ./outlook { StopOutlook }
import ./projection { Minute }
import ./run_view { StopView, Time, reply_of, show_stop, time_at }
import ./state { State }
import ./trips { Endings }
import ./usual_hours

// Where the truck is. A receiver learns nothing more of an earlier trip than this.
pub type Whereabouts = earlier_trip | driving_back | depot | set_out

// `day` is that of the planned arrival, which on a night run isn't the day that the truck sets out.
pub data Delivery {
  key run_id: Text,
  truck: Text,
  driver: Text,
  day: Date,
  stop: StopView,
  whereabouts: Whereabouts,
  stops_before: Int,
  other_misses: Int,
  overdue: Int,
  terms: Terms,
  suggestions: List<TimeOfDay>,
}

pub data Dock { store_id: Text, name: Text, hours: Hours, now: Time, deliveries: List<Delivery> }

export query my_store(user: User, db: State, now: Now, depot: ServerZone) -> Dock {
  (caller, minute) = (access.viewer(user), minute_of(now))
  store_id = access.own_store(db, caller)
  var known = Endings()
  var deliveries = db.current_runs(depot.to_local(now).date).filter_map(run_id => {
    access.read_own_stop(db, caller, run_id, edit known, minute)
      .map(own => show_delivery(db, depot, run_id, own, minute))
  })

  deliveries.sort_by(delivery => delivery.stop.arrives.minute)
  store = access.find_store(db, store_id)
  Dock { store_id, name: store.name, hours: store.hours, now: time_at(depot, minute), deliveries }
}

fn show_delivery(db: State, depot: Zone, run_id: Str, own: OwnStop, now: Minute) -> Delivery {
  claim if succeeds {
    result.stop.shows(own.foreseen)
      and result.stop.shows_quiet(own.is_run_quiet)
      and result.stop.has_driver_left == own.has_driver_left
  }

  OwnStop { foreseen, truck, stops_before, other_misses, overdue, .. } = own
  reply = reply_of(db, depot, run_id, foreseen.stop.store_id)
  Delivery {
    run_id,
    truck,
    driver: account.name_of(db, own.driver_id),
    day: depot_time.local(depot, foreseen.planned.arrives).date,
    stop: show_stop(db, depot, foreseen, reply, own.has_driver_left, own.is_run_quiet, now),
    whereabouts: whereabouts(own, now),
    stops_before,
    other_misses,
    overdue,
    terms: offers.terms_of(db, run_id, own),
    suggestions: suggested_offers(depot, foreseen, now),
  }
}

fn whereabouts(own: OwnStop, now: Minute) -> Whereabouts {
  match own.earlier {
    some(trip) if not trip.ending.has_finished => :earlier_trip
    some(trip) if now < trip.due_back => :driving_back
    _ => if own.has_started { :set_out } else { :depot }
  }
}

// The first round time that would be late enough, and two that leave room for more delay.
fn suggested_offers(depot: Zone, foreseen: StopOutlook, now: Minute) -> List<TimeOfDay> {
  first = max(max(foreseen.expected.arrives, now), foreseen.closes + 1).ceil_div(5) * 5
  closes = foreseen.stop.opening.closes
  var suggestions = List<TimeOfDay>()
  for until in first..=closes + offers.max_extra_minutes by 15 {
    // In an hour that the clocks repeat, an offer would be taken to mean an hour earlier.
    clock = depot_time.local(depot, until).time
    if depot_time.next_time(depot, clock, closes) == until { suggestions.push(clock) }
    if suggestions.size == 3 { break }
  }

  suggestions
}

export mutation set_hours(
  edit db: State,
  edit tx: Tx,
  depot: ServerZone,
  store_id: Text,
  change: Edit<Hours>,
) -> Hours {
  access.check_own_store(db, access.writer(tx), store_id)
  var store = access.find_store(db, store_id)
  store.hours = change.over(store.hours)
  usual_hours.save_store(edit db, depot, store_id, store)
  store.hours
}
