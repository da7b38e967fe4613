// Turns a plan's clock times into a schedule's points in time, and back.
import zone { Zone }
import ../share/plan { Plan, PlannedStop }
import ./depot_time
import ./projection { Minute, project }
import ./run { NewHours, Run, Schedule, Stop }

pub fn schedule_of(plan: Plan, depot: Zone) -> Schedule {
  claim result.stops.size == plan.stops.size
  claim every i, made in result.stops {
    made.store_id == plan.stops[i].store_id
      and depot_time.is_opening(depot, plan.stops[i].hours, made.opening)
  }

  lay_out(plan, depot, depot_time.minute_at(depot, plan.day, plan.departs), Settled {})
}

// The schedule for a run whose plan is changed. `offers` has the offer for each of its saved stops.
pub fn revised(run: Run, offers: [Minute?], plan: Plan, depot: Zone) -> Schedule {
  require offers.size == run.schedule.stops.size

  // A dispatcher who leaves alone what the driver has set out to do isn't refused for changing it.
  claim if plan_of(run.schedule, depot) returns shown {
    if (plan.day, plan.departs) == (shown.day, shown.departs)
        and every i in 0..min(run.check_ins.size, shown.stops.size) {
          plan.stops.get(i) == shown.stops[i]
        } {
      run.is_continued_by(result)
    }
  }

  // The same day, departure and stops move no opening, in a save or in the form's preview.
  claim if plan_of(run.schedule, depot) returns shown {
    if (plan.day, plan.departs) == (shown.day, shown.departs) and plan.stops == shown.stops {
      result == Schedule {
        ..run.schedule,
        truck: plan.truck,
        driver_id: plan.driver_id,
        follows: plan.follows,
      }
    }
  }

  // An opening is never made up, or moved to another store or to other hours.
  claim result.stops.size == plan.stops.size
  claim every i, made in result.stops {
    (made.store_id, made.hours) == (plan.stops[i].store_id, plan.stops[i].hours)
      and (run.schedule.has_opening_of(made)
        or depot_time.is_opening(depot, made.hours, made.opening))
  }

  (saved, shown_plan) = (run.schedule, plan_of(run.schedule, depot))
  typed = depot_time.minute_at(depot, plan.day, plan.departs)

  // The time that was shown may not convert back, if TZ has changed since. And any time that the
  // clocks skip is the same moment as their jump.
  keeps_departure =
    plan.day == saved.day and (plan.departs == shown_plan.departs or typed == saved.departs)

  // After new hours, a stop may not be in its nearest opening. Choosing afresh would then hide a
  // miss and lapse an offer.
  if keeps_departure and plan.stops == shown_plan.stops {
    return Schedule { ..saved, truck: plan.truck, driver_id: plan.driver_id, follows: plan.follows }
  }

  departs = if keeps_departure { saved.departs } else { typed }
  lay_out(plan, depot, departs, Settled { stops: saved.stops, fixed: run.check_ins.size, offers })
}

// Only a stop that gets new hours is given an opening afresh, however far that moves the later
// ones.
pub fn with_new_hours(saved: Schedule, change: NewHours, depot: Zone) -> Schedule {
  claim result == Schedule { ..saved, stops: result.stops }
    and result.stops.size == saved.stops.size
  claim every i, made in result.stops { is_stop_adjusted(made, saved.stops[i], change) }
  claim every i, made in result.stops {
    made == saved.stops[i] or depot_time.is_opening(depot, made.hours, made.opening)
  }

  timings = project(saved.departs, saved.stops.map(it => it.leg()), saved.departs)
  stops = List.filled_by(saved.stops.size, i => {
    stop = saved.stops[i]
    if stop.store_id != change.store_id { return stop }
    hours = stop.hours.adjusted(change.was, change.usual)
    if hours == stop.hours { return stop }
    stop.with_hours(hours, depot, timings[i].arrives)
  })

  Schedule { ..saved, stops }
}

pub spec fn is_stop_adjusted(made: Stop, was: Stop, change: NewHours) -> Bool {
  hours = was.hours.adjusted(change.was, change.usual)
  if was.store_id != change.store_id or hours == was.hours { return made == was }
  (made.store_id, made.driving, made.unloading, made.hours)
    == (was.store_id, was.driving, was.unloading, hours)
}

// A run's saved stops, with the offer for each. The driver has left for the first `fixed` of them.
data Settled { stops: [Stop] = [], fixed: Int = 0, offers: [Minute?] = [] }

fn lay_out(plan: Plan, depot: Zone, departs: Minute, settled: Settled) -> Schedule {
  claim (result.day, result.departs, result.stops.size) == (plan.day, departs, plan.stops.size)
  claim every i, made in result.stops { is_made_from(made, plan.stops[i], i, depot, settled) }

  var stops = List<Stop>(), left = departs
  for position, planned in plan.stops {
    stop = settled.kept_stop(position, planned, left) else Stop(planned, depot, left)
    left = max(left + stop.driving, stop.opening.opens) + stop.unloading
    stops.push(stop)
  }

  Plan { truck, driver_id, day, follows, .. } = plan
  Schedule { truck, driver_id, day, departs, stops, follows }
}

// Returns none if the stop's opening is to be chosen afresh. It's kept if the driver has left for
// the stop, or if the truck would come in time for the store's offer.
fn Settled.kept_stop(self, position: Int, planned: PlannedStop, left: Minute) -> Stop? {
  if position < @fixed and @stops.get(position) is some(same) and same.as_planned() == planned {
    return same
  }

  was_at =
    try @stops.find_where(it => it.store_id == planned.store_id and it.hours == planned.hours)
  (stop, until) = (@stops[was_at], try @offers[was_at])
  is_in_time = stop.opening.opens <= left + planned.driving <= until
  if is_in_time { stop.with_times(planned.driving, planned.unloading) } else { none }
}

spec fn is_made_from(
  made: Stop,
  planned: PlannedStop,
  position: Int,
  depot: Zone,
  settled: Settled,
) -> Bool {
  is_kept = any was in settled.stops {
    (was.store_id, was.hours, was.opening) == (made.store_id, made.hours, made.opening)
  }

  made.as_planned() == planned
    and (is_kept or depot_time.is_opening(depot, made.hours, made.opening))
    and if position < settled.fixed and settled.stops.get(position) is some(was) {
      was.as_planned() != planned or made == was
    }
}

pub fn plan_of(schedule: Schedule, depot: Zone) -> Plan {
  Plan {
    truck: schedule.truck,
    driver_id: schedule.driver_id,
    day: schedule.day,
    departs: depot_time.local(depot, schedule.departs).time,
    stops: schedule.stops.map(stop => stop.as_planned()),
    follows: schedule.follows,
  }
}
