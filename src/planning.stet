// Planning a run, changing its plan and calling it off, which are all for dispatchers.
import calls { Edit, Seen }
import time { Date }
import server/backend { ServerZone, Staff, Tx }
import ../share/plan { max_stops, Plan }
import ./access
import ./links
import ./offers
import ./run { Run, Schedule }
import ./scheduling { plan_of, revised, schedule_of }
import ./state { State }
import ./stores

pub const max_days_ahead = 366

export query saved_plan(staff: Staff, db: State, depot: ServerZone, id: Text) -> Plan {
  plan_of(access.whole_run(db, access.dispatcher(staff), id).schedule, depot)
}

export mutation create(
  _: Staff,
  edit db: State,
  edit tx: Tx,
  depot: ServerZone,
  plan: Plan,
) -> Text {
  check_day(plan.day, depot.to_local(tx.now).date)
  schedule = schedule_of(plan, depot)
  check_schedule(db, schedule, none)
  id = tx.new_id()
  links.check(db, access.writer(tx), depot, id, schedule)
  spec follows = schedule.follows
  db.add_run(id, Run { schedule })

  // The new run is the only follower of the run before.
  prove if follows is some(link) {
    every other_id: Text {
      if db.saved_run(other_id) is some(other) and other.follows(link.run_id) { other_id == id }
    }
  }

  id
}

export mutation update(
  _: Staff,
  edit db: State,
  edit tx: Tx,
  depot: ServerZone,
  id: Text,
  change: Edit<Plan>,
) -> Plan {
  run = access.open_run(db, access.writer(tx), id)
  plan = change.over(plan_of(run.schedule, depot))
  if plan.day != run.schedule.day { check_day(plan.day, depot.to_local(tx.now).date) }
  schedule = revised(run, db.offers_for(id, run), plan, depot)
  if not run.is_continued_by(schedule) {
    fail calls.invalid(
      "The driver has set out, so you can only change the stops that they haven't left for yet."
    )
  }

  if run.has_started() and schedule.follows != run.schedule.follows {
    fail calls.invalid("The driver has set out, so you can't change what this run follows.")
  }

  check_schedule(db, schedule, run.schedule)
  links.check(db, access.writer(tx), depot, id, schedule)
  offers.remove_lapsed_answers(edit db.answers, id, run, schedule)
  db.save_run(id, run.with_schedule(schedule))
  plan_of(schedule, depot)
}

export mutation call_off(
  _: Staff,
  edit db: State,
  edit tx: Tx,
  depot: ServerZone,
  id: Text,
  seen: Seen<Plan>,
) {
  run = access.open_run(db, access.writer(tx), id)
  seen.check_unchanged(plan_of(run.schedule, depot))
  links.check_unfollowed(db, access.writer(tx), depot, id)
  db.save_run(id, Run { ..run, is_called_off: true })
}

fn check_day(day: Date, today: Date) {
  if day < today { fail calls.invalid("That day has already passed.") }
  if time.days_between(today, day) > max_days_ahead {
    fail calls.invalid("Choose a day within the next year.")
  }
}

fn check_schedule(db: State, schedule: Schedule, saved: Schedule?) {
  claim if succeeds {
    every planned in schedule.stops {
      saved?.has_planned(planned, schedule.day) == true
        or (db.stores.row(planned.store_id) is some(found) and found.hours.covers(planned.hours))
    }
  }

  claim if succeeds {
    db.is_driver(schedule.driver_id) and 1 <= schedule.stops.size <= max_stops
  }

  claim if succeeds {
    every planned in schedule.stops {
      schedule.stops.count(other => other.store_id == planned.store_id) <= 1
    }
  }

  if not db.is_driver(schedule.driver_id) { fail calls.invalid("Choose someone who is a driver.") }
  if not (1 <= schedule.stops.size <= max_stops) {
    fail calls.invalid("A run needs from 1 to {max_stops} stops.")
  }

  for stop in schedule.stops {
    store = access.find_store(db, stop.store_id)
    if schedule.stops.count(other => other.store_id == stop.store_id) > 1 {
      fail calls.invalid("{store.name} is on this run twice.")
    }

    // A stop that wasn't adjusted to its store's new hours may keep those that it has.
    if saved?.has_planned(stop, schedule.day) != true {
      stores.check_within_hours(store, stop.hours)
    }
  }
}
