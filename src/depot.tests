// The depot that most scenes start from. A scene begins at 09:00 on Monday, March 1, and the usual
// run is planned like this:
//
//   Stop       Drive  Arrives  Hours        Waits  Unloads  Leaves
//   The depot                                               09:00
//   Mill Lane  30     09:30    06:00–12:00         20       09:50
//   Quayside   20     10:10    10:30–12:00  20     15       10:45
//   Kingsway   25     11:10    06:00–11:15         10       11:20
import calls { Edit }
import time { Date }
import server/scenarios { TestClient, wait }
import ../share/hours { between, clock }
import ../share/plan { Plan, PlannedStop }
import ./account { signed_in }
import ./jobs { hired }
import ./people { id_of }
import ./planning
import ./run_view { RunView }
import ./stores { add_store }
import ./board

pub const monday = Date { year: 2027, month: 3, day: 1 }

pub fn wait_until(time_of_day: Str) { wait(monday.at(clock(time_of_day)) - Clock.now()) }

// Dan is a driver, and Kim receives for Kingsway. The stores are given by their ids.
pub data Depot {
  admin: TestClient,
  dan: TestClient,
  kim: TestClient,
  mill: Text,
  quay: Text,
  kingsway: Text,
}

pub fn Depot.new() -> Depot {
  admin = signed_in("admin")
  mill = add_store(admin, "Mill Lane", "06:00", "12:00")
  quay = add_store(admin, "Quayside", "10:30", "12:00")
  kingsway = add_store(admin, "Kingsway", "06:00", "11:15")
  (dan, kim) = (hired(admin, "Dan", :driver), hired(admin, "Kim", :receiver, kingsway))
  Depot { admin, dan, kim, mill, quay, kingsway }
}

pub fn Depot.usual_plan(self) -> Plan {
  Plan {
    truck: "Truck 7",
    driver_id: id_of(@admin, "Dan"),
    day: monday,
    departs: clock("09:00"),
    stops: @usual_stops(),
  }
}

pub fn Depot.usual_stops(self) -> List<PlannedStop> {
  [
    PlannedStop { store_id: @mill, driving: 30, unloading: 20, hours: between("06:00", "12:00") },
    PlannedStop { store_id: @quay, driving: 20, unloading: 15, hours: between("10:30", "12:00") },
    PlannedStop {
      store_id: @kingsway,
      driving: 25,
      unloading: 10,
      hours: between("06:00", "11:15"),
    },
  ]
}

// Returns the run's id.
pub fn Depot.plan_run(self) -> Text { @admin.send(Server.planning.create(@usual_plan())) }

pub fn Depot.shown_run(self, id: Str) -> RunView { @admin.send(Server.board.one_run(id)).run }

pub fn Depot.replan(self, id: Str, make_edit: fn(edit Plan)) {
  saved = @admin.send(Server.planning.saved_plan(id))
  var plan = copy saved
  make_edit(edit plan)
  _ = @admin.send(Server.planning.update(id, Edit.of(saved, plan)))
}

pub fn Depot.call_off(self, id: Str) {
  @admin.send(
    Server.planning.call_off(id, calls.Seen.of(@admin.send(Server.planning.saved_plan(id))))
  )
}
