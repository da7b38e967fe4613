// Turns a plan's clock times into a schedule's points in time, and back.
import zone { Zone }
import ../share/plan { Plan, PlannedStop }
import ./depot_time
import ./projection { Minute }
import ./run { Run, Schedule, Stop }

pub fn schedule_of(plan: Plan, depot: Zone) -> Schedule {
  claim result.stops.size == plan.stops.size
  claim every i, made in result.stops {
    made.store_id == plan.stops[i].store_id
      and depot_time.is_opening(depot, plan.stops[i].hours, made.window)
  }

  departs = depot_time.minute_at(depot, plan.day, plan.departs)
  var stops = List<Stop>(), left = departs
  for planned in plan.stops {
    stop = Stop(planned, depot, left)
    left = max(left + stop.driving, stop.window.opens) + stop.unloading
    stops.push(stop)
  }

  Schedule { truck: plan.truck, driver_id: plan.driver_id, day: plan.day, departs, stops }
}

// The schedule for a run whose plan is changed. `offers` has the offer for each of its saved stops.
pub fn revised(run: Run, offers: [Minute?], plan: Plan, depot: Zone) -> Schedule {
  require offers.size == run.schedule.stops.size

  // A dispatcher who leaves alone what the driver has set out to do isn't told that they changed
  // it.
  claim if plan_of(run.schedule, depot) returns shown {
    if (plan.day, plan.departs) == (shown.day, shown.departs)
        and every i in 0..min(run.check_ins.size, shown.stops.size) {
          plan.stops.get(i) == shown.stops[i]
        } {
      run.is_continued_by(result)
    }
  }

  schedule_of(plan, depot)
}

pub fn plan_of(schedule: Schedule, depot: Zone) -> Plan {
  Plan {
    truck: schedule.truck,
    driver_id: schedule.driver_id,
    day: schedule.day,
    departs: depot_time.local(depot, schedule.departs).time,
    stops: schedule.stops.map(stop => {
      Stop { store_id, driving, unloading, hours, .. } = stop
      PlannedStop { store_id, driving, unloading, hours }
    }),
  }
}
