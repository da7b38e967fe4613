import calls { Edit, Seen }
import server/access_test { Customer }
import server/scenarios { TestClient, anonymous }
import server/two_worlds
import ../share/hours { between, clock }
import ../share/plan { Plan, PlannedStop }
import ./account { joined, signed_in }
import ./cab
import ./depot { Depot, monday }
import ./dock
import ./jobs { hired }
import ./main { play }
import ./offers { offer }
import ./people { id_of, invited }
import ./planning
import ./stores { add_store }

// This fails if a user can see or change what's another's, or use what's only for dispatchers. It
// finds each export by itself.
test "each route keeps users apart" with scenarios {
  set_time_limit(5m)
  access_test.run(play, set_up_users, [:shared("/_calls/account/join"), :shared("/_calls/reset/*")])
}

// Each of these tests plays a scene twice, changing only a secret, and fails if any route then
// sends an outsider something different.
test "only staff can tell what a member's email address is" with scenarios {
  set_time_limit(5m)
  two_worlds.run(play, worlds => {
    (admin, (bo, _)) = (signed_in("admin"), invited("bo"))
    _ = worlds.secretly_either(
      owner: admin,
      outsiders: [bo, anonymous()],
      () => admin.post_call(Server.people.invite("Ann", "ann@example.com", :member)),
      () => admin.post_call(Server.people.invite("Ann", "amy@example.com", :member)),
    )
  })
}

test "a receiver, another driver or a newcomer can't tell which other stores a run goes to"
    with scenarios {
  set_time_limit(5m)
  two_worlds.run(play, worlds => {
    depot = Depot()
    (admin, usual) = (depot.admin, depot.usual_plan())
    var other = copy usual
    other.stops[0].store_id = add_store(admin, "Elm Park", "06:00", "12:00")
    _ = worlds.secretly_either(
      owner: admin,
      outsiders: [copy depot.kim, hired(admin, "Eve", :driver), joined("mal")],
      () => admin.post_call(Server.planning.create(usual)),
      () => admin.post_call(Server.planning.create(other)),
    )
  })
}

// What a lower role may use comes after `except`, so that a route that's added later is refused
// too.
const only_for_admins = """
  /_calls/people/* except /_calls/people/list /_calls/people/invite /_calls/people/withdraw
  /_calls/people/set_disabled
  """

// This is called twice on one server, and each time makes a driver and a receiver who share a run.
fn set_up_users(name: Str) -> Customer {
  (signed_out, admin) = (joined("old-{name}"), signed_in("admin"))
  expect signed_out.post("/_calls/sign_out", "").status() == 204
  ((clerk, _), (leaver, leaver_id)) =
    (invited("clerk-{name}", :dispatcher), invited("left-{name}", :dispatcher))
  Customer {
    people: set_up_run(admin, name),
    staff: [copy admin, copy clerk],  // They may see every user's data.
    staff_only: ["board", "jobs", "people", "planner", "planning", "stores"].map(
      it => "/_calls/{it}/*"
    ),
    refused: [(signed_out, "/_calls/account/me"), (clerk, only_for_admins)],
    leavers: [(leaver, admin.new_call(Server.people.set_disabled(leaver_id, true)))],
  }
}

// The test can't make up a time of day, so this sends each call that needs one.
fn set_up_run(admin: TestClient, name: Str) -> List<TestClient> {
  (store_id, hours) =
    (add_store(admin, "{name} market", "06:00", "12:00"), between("06:00", "12:00"))
  (driver, receiver) =
    (hired(admin, name, :driver), hired(admin, "dock-{name}", :receiver, store_id))
  stop = PlannedStop { store_id, driving: 30, unloading: 20, hours }
  plan = Plan {
    truck: "{name} truck",
    driver_id: id_of(admin, name),
    day: monday,
    departs: clock("09:00"),
    stops: [stop],
  }

  run_id = admin.send(Server.planning.create(plan))
  driver.send(Server.cab.report_holdup(run_id, 0, 10))
  _ = receiver.send(Server.dock.set_hours(store_id, Edit.of(hours, hours)))
  receiver.send(offer(Seen.of(receiver.send(Server.dock.my_store()).deliveries[0].terms), "12:30"))
  [driver, receiver]
}
