// The depot that most scenes start from, and the helpers that they share. A scene begins at 09:00
// on Monday, March 1, and the usual run is planned like this:
//
//   Stop       Drive  Arrives  Hours        Waits  Unloads  Leaves
//   The depot                                               09:00
//   Mill Lane  30     09:30    06:00–12:00         20       09:50
//   Quayside   20     10:10    10:30–12:00  20     15       10:45
//   Kingsway   25     11:10    06:00–11:15         10       11:20
import calls { Edit, ExportCall, Seen }
import time { Date }
import server/scenarios { TestClient, wait }
import ../share/hours { Hours, between, clock }
import ../share/plan { Plan, PlannedStop }
import ../share/supermarket { Store }
import ./account { joined, signed_in }
import ./board
import ./cab { Departure, NextStop }
import ./depot_time { minute_of }
import ./dock
import ./jobs { JobChoice, JobKind }
import ./offers { Terms }
import ./people { id_of }
import ./planning
import ./projection { Minute }
import ./run { Opening }
import ./run_view { RunView }
import ./stores

pub const monday = Date { year: 2027, month: 3, day: 1 }
pub const tuesday = Date { ..monday, day: 2 }

pub fn at(time: Str) -> Minute { minute_of(monday.at(clock(time))) }

// A scene begins a moment into 09:00, so there's no wait for the minute that it already is.
pub fn wait_until(time: Str) {
  if at(time) != minute_of(Clock.now()) { wait(monday.at(clock(time)) - Clock.now()) }
}

// Dan is a driver, and Kim receives for Kingsway. The stores are given by their ids.
pub data Depot {
  admin: TestClient,
  dan: TestClient,
  kim: TestClient,
  mill: Text,
  quay: Text,
  kingsway: Text,
}

pub fn Depot.new() -> Depot {
  admin = signed_in("admin")
  mill = add_store(admin, "Mill Lane", "06:00", "12:00")
  quay = add_store(admin, "Quayside", "10:30", "12:00")
  kingsway = add_store(admin, "Kingsway", "06:00", "11:15")
  (dan, kim) = (hired(admin, "Dan", :driver), hired(admin, "Kim", :receiver, kingsway))
  Depot { admin, dan, kim, mill, quay, kingsway }
}

// ## People and stores

pub fn give_job(dispatcher: TestClient, name: Str, job: JobChoice) {
  id = id_of(dispatcher, name)
  listed =
    dispatcher.send(Server.people.list()).first_where(it => it.id == id) else panic("not listed")
  _ = dispatcher.send(Server.jobs.assign(id, Edit.of(listed.job, job)))
}

// Returns someone who has joined and been given this job.
pub fn hired(
  dispatcher: TestClient,
  name: Str,
  kind: JobKind,
  store_id: Text? = none,
) -> TestClient {
  person = joined(name)
  give_job(dispatcher, name, JobChoice { kind, store_id })
  person
}

// Returns the new store's id.
pub fn add_store(dispatcher: TestClient, name: Str, opens: Str, closes: Str) -> Text {
  dispatcher.send(Server.stores.add(Store { name, hours: between(opens, closes) }))
}

pub fn saved_store(depot: Depot, id: Str) -> Store {
  depot.admin.send(Server.stores.list()).first_where(it => it.id == id)?.store
    else panic("it isn't listed")
}

// A dispatcher's call to change a store's hours.
pub fn shortening(depot: Depot, id: Str, opens: Str, closes: Str) -> ExportCall<Store> {
  saved = saved_store(depot, id)
  Server.stores.update(id, Edit.of(saved, Store { ..saved, hours: between(opens, closes) }))
}

pub fn shorten(depot: Depot, id: Str, opens: Str, closes: Str) {
  _ = depot.admin.send(shortening(depot, id, opens, closes))
}

// ## Planning runs

pub fn Depot.usual_plan(self) -> Plan {
  Plan {
    truck: "Truck 7",
    driver_id: id_of(@admin, "Dan"),
    day: monday,
    departs: clock("09:00"),
    stops: @usual_stops(),
  }
}

pub fn Depot.usual_stops(self) -> List<PlannedStop> {
  [
    PlannedStop { store_id: @mill, driving: 30, unloading: 20, hours: between("06:00", "12:00") },
    PlannedStop { store_id: @quay, driving: 20, unloading: 15, hours: between("10:30", "12:00") },
    PlannedStop {
      store_id: @kingsway,
      driving: 25,
      unloading: 10,
      hours: between("06:00", "11:15"),
    },
  ]
}

// Dan takes Truck 7 to this store alone.
pub fn Depot.one_stop_plan(
  self,
  store_id: Str,
  hours: Hours,
  day: Date = monday,
  departs: Str = "09:00",
  driving: Int = 25,
  unloading: Int = 10,
) -> Plan {
  stops = [PlannedStop { store_id, driving, unloading, hours }]
  Plan { ..@usual_plan(), day, departs: clock(departs), stops }
}

// Returns the new run's id.
pub fn Depot.create(self, plan: Plan) -> Text { @admin.send(Server.planning.create(plan)) }

// Returns the id of a new run with the usual plan.
pub fn Depot.plan_run(self) -> Text { @create(@usual_plan()) }

pub fn Depot.saved_plan(self, id: Str) -> Plan { @admin.send(Server.planning.saved_plan(id)) }

pub fn Depot.replan(self, id: Str, make_edit: fn(edit Plan)) {
  saved = @saved_plan(id)
  var plan = copy saved
  make_edit(edit plan)
  _ = @admin.send(Server.planning.update(id, Edit.of(saved, plan)))
}

pub fn Depot.call_off(self, id: Str) {
  @admin.send(Server.planning.call_off(id, Seen.of(@saved_plan(id))))
}

// ## What a dispatcher sees

pub fn Depot.shown_run(self, id: Str) -> RunView { @admin.send(Server.board.one_run(id)).run }

pub fn todays_runs(depot: Depot) -> List<RunView> {
  depot.admin.send(Server.board.of_day(none)).runs
}

// When the truck is expected out, and then at each stop.
pub fn expected_times(run: RunView) -> List<Text> {
  ([run.departs] + run.stops.map(it => it.arrives)).map(it => it.clock)
}

// The hours of every stop on these runs.
pub fn hours_on(depot: Depot, ids: [Text]) -> List<Text> {
  ids.flat_map(id => depot.shown_run(id).stops.map(it => it.hours.text()))
}

// ## Drivers

// What Dan should see on the usual run once he has made `check_ins`. It's spelled out, and not
// asked of the server, so a check-in that carries it is only saved if the server agrees.
pub fn Depot.usual_departure(
  self,
  run_id: Str,
  check_ins: Int,
  next_offer: Minute? = none,
) -> Departure {
  next = @usual_stops().get(check_ins).map(planned => {
    (opens, closes) = (monday.at(planned.hours.opens), monday.at(planned.hours.closes))
    opening = Opening { opens: minute_of(opens), closes: minute_of(closes) }
    NextStop { planned, opening, offer: next_offer }
  })

  Departure { run_id, check_ins, next }
}

// What a driver sees now, on any run of theirs.
pub fn shown_departure(driver: TestClient, run_id: Str) -> Departure {
  driver.send(Server.cab.my_runs()).runs.first_where(it => it.run.id == run_id)?.departure
    else panic("it isn't theirs")
}

// The check-in of a driver who has `seen` this.
pub fn leaving(seen: Departure, minutes_ago: Int = 0) -> ExportCall<()> {
  Server.cab.check_in(Seen.of(seen), minutes_ago, true)
}

// Dan makes his next check-ins on the usual run, one at each of these times.
pub fn Depot.drive(self, run_id: Str, times: [Str]) {
  made = shown_departure(@dan, run_id).check_ins
  for i, time in times {
    wait_until(time)
    @dan.send(leaving(@usual_departure(run_id, made + i)))
  }
}

// ## Receivers

// The terms for Kingsway on the usual run.
pub fn kims_terms(
  depot: Depot,
  run_id: Str,
  offered: Str? = none,
  is_binding: Bool = false,
) -> Seen<Terms> {
  offered_until = offered.map(it => at(it))
  Seen.of(Terms {
    run_id,
    store_id: depot.kingsway,
    closes: at("11:15"),
    offered_until,
    is_binding,
  })
}

pub fn offer(seen: Seen<Terms>, until: Str) -> ExportCall<()> {
  Server.offers.stay_open(seen, clock(until))
}

// The receiver makes an offer for their store's first delivery.
pub fn stay_until(receiver: TestClient, until: Str) {
  receiver.send(offer(Seen.of(receiver.send(Server.dock.my_store()).deliveries[0].terms), until))
}

// A receiver's call to change their store's hours.
pub fn receiving(receiver: TestClient, opens: Str, closes: Str) -> ExportCall<Hours> {
  shown = receiver.send(Server.dock.my_store())
  Server.dock.set_hours(shown.store_id, Edit.of(shown.hours, between(opens, closes)))
}

pub fn set_own_hours(receiver: TestClient, opens: Str, closes: Str) {
  _ = receiver.send(receiving(receiver, opens, closes))
}
