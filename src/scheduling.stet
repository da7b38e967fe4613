// Turns a plan's clock times into a schedule's points in time, and back.
import zone { Zone }
import ../share/plan { Plan, PlannedStop }
import ./depot_time
import ./run { Schedule, Stop }

pub fn schedule_of(plan: Plan, depot: Zone) -> Schedule {
  departs = depot_time.minute_at(depot, plan.day, plan.departs)
  var stops = List<Stop>(), left = departs
  for planned in plan.stops {
    PlannedStop { store_id, driving, unloading, hours } = planned
    window = depot_time.nearest_window(depot, hours, left + driving)
    left = max(left + driving, window.opens) + unloading
    stops.push(Stop { store_id, driving, unloading, hours, window })
  }

  Schedule { truck: plan.truck, driver_id: plan.driver_id, day: plan.day, departs, stops }
}

pub fn plan_of(schedule: Schedule, depot: Zone) -> Plan {
  Plan {
    truck: schedule.truck,
    driver_id: schedule.driver_id,
    day: schedule.day,
    departs: depot_time.local(depot, schedule.departs).time,
    stops: schedule.stops.map(stop => {
      Stop { store_id, driving, unloading, hours, .. } = stop
      PlannedStop { store_id, driving, unloading, hours }
    }),
  }
}
