// The depot that scenes about a next trip start from. A is the usual run, and B follows it, with a
// drive back of 30 minutes and reloading of 20. Dan drives both, in Truck 7.
//
//   Stop       Drive  Arrives  Hours        Unloads  Leaves
//   The depot                                        12:30
//   Harbor     20     12:50    06:00–15:00  15       13:05
//   Elm Park   25     13:30    06:00–13:45  10       13:40
import server/scenarios { TestClient }
import ../share/hours { between, clock }
import ../share/plan { Link, Plan, PlannedStop }
import ./depot { Depot, add_store, hired }

// Eli receives for Elm Park. The runs and stores are given by their ids.
pub data TwoTrips { depot: Depot, eli: TestClient, harbor: Text, elm: Text, a: Text, b: Text }

pub fn TwoTrips.new() -> TwoTrips {
  depot = Depot()
  harbor = add_store(depot.admin, "Harbor", "06:00", "15:00")
  elm = add_store(depot.admin, "Elm Park", "06:00", "13:45")
  (eli, a) = (hired(depot.admin, "Eli", :receiver, elm), depot.plan_run())
  var trips = TwoTrips { depot, eli, harbor, elm, a, b: "" }
  trips.b = depot.create(trips.plan_b())
  trips
}

pub fn link_to(run_id: Str, driving: Int = 30, reloading: Int = 20) -> Link {
  Link { run_id, driving, reloading }
}

pub fn TwoTrips.plan_b(self) -> Plan {
  Plan {
    ..@depot.usual_plan(),
    departs: clock("12:30"),
    stops: [
      PlannedStop {
        store_id: @harbor,
        driving: 20,
        unloading: 15,
        hours: between("06:00", "15:00"),
      },
      PlannedStop { store_id: @elm, driving: 25, unloading: 10, hours: between("06:00", "13:45") },
    ],
    follows: link_to(@a),
  }
}

// C follows B, and only goes to Harbor.
pub fn TwoTrips.plan_c(self) -> Plan {
  var plan = Plan { ..@plan_b(), departs: clock("14:15"), follows: link_to(@b, 20, 10) }
  plan.stops.truncate(1)
  plan
}
