import calls { Edit, Seen }
import server/access_test { Customer }
import server/scenarios { TestClient, anonymous, checkpoint }
import server/two_worlds
import ../share/hours { between, clock }
import ../share/plan { Plan, PlannedStop }
import ./account { joined, mailed_code, signed_in }
import ./cab
import ./depot {
  Depot, add_store, at, hired, kims_terms, leaving, monday, offer, set_own_hours, shown_departure,
  stay_until,
}
import ./dock
import ./jobs { JobChoice }
import ./main { play }
import ./offers { Terms }
import ./people { id_of, invited }
import ./planner { Sketch }
import ./planning
import ./reset
import ./two_trips { link_to }

// This fails if a user can see or change what's another's, or use what's only for dispatchers. It
// finds each export by itself.
test "each route keeps users apart" with scenarios {
  set_time_limit(5m)
  access_test.run(play_with_crews, set_up_users, [
    :shared("/_calls/account/join"), :shared("/_calls/reset/*"),
  ])
}

// Each of these tests plays a scene twice, changing only a secret, and fails if any route then
// sends an outsider something different.
test "only staff can tell what a member's email address is" with scenarios {
  set_time_limit(5m)
  two_worlds.run(play, worlds => {
    (depot, (bo, _)) = (Depot(), invited("bo"))
    (admin, run_id) = (depot.admin, depot.plan_run())
    outsiders = [bo, anonymous()]
    _ = worlds.secretly_either(
      owner: admin,
      outsiders: outsiders,
      () => admin.post_call(Server.people.invite("Ann", "ann@example.com", :member)),
      () => admin.post_call(Server.people.invite("Ann", "amy@example.com", :member)),
    )

    try_writes(depot, run_id, outsiders, [depot.usual_plan()])
  })
}

test "a receiver, another driver or a newcomer can't tell which other stores a run goes to"
    with scenarios {
  set_time_limit(5m)
  two_worlds.run(play, worlds => {
    depot = Depot()
    (admin, usual) = (depot.admin, depot.usual_plan())
    var other = copy usual
    other.stops[0].store_id = add_store(admin, "Elm Park", "06:00", "12:00")
    outsiders = [copy depot.kim, hired(admin, "Eve", :driver), joined("mal")]
    created = worlds.secretly_either(
      owner: admin,
      outsiders: outsiders,
      () => admin.post_call(Server.planning.create(usual)),
      () => admin.post_call(Server.planning.create(other)),
    )

    run_id = created.text_at("")
    try_writes(depot, run_id, outsiders, [usual, other])
    expect depot.kim.send(Server.dock.my_store()).deliveries[0].terms.offered_until == at("11:30")
    set_own_hours(depot.kim, "06:00", "10:00")
    try_a_mailed_code(admin, outsiders)
  })
}

test "a link doesn't tell a follower's receiver or driver which stores the run before goes to"
    with scenarios {
  set_time_limit(5m)
  two_worlds.run(play, worlds => {
    depot = Depot()
    (admin, eve) = (depot.admin, hired(depot.admin, "Eve", :driver))
    var usual = depot.usual_plan()
    usual.stops.truncate(2)
    var other = copy usual
    other.stops[1].store_id = add_store(admin, "Elm Park", "10:30", "12:00")
    outsiders = [copy depot.kim, copy eve, joined("mal")]
    created = worlds.secretly_either(
      owner: admin,
      outsiders: outsiders,
      () => admin.post_call(Server.planning.create(usual)),
      () => admin.post_call(Server.planning.create(other)),
    )

    follower = Plan {
      ..depot.one_stop_plan(depot.kingsway, between("06:00", "11:15"), departs: "10:00"),
      driver_id: id_of(admin, "Eve"),
      follows: link_to(created.text_at("")),
    }

    run_id = admin.send(Server.planning.create(follower))
    try_writes(depot, run_id, outsiders, [usual, other])
    for call in [leaving(shown_departure(eve, run_id)), Server.cab.report_holdup(run_id, 0, 10)] {
      for outsider in outsiders { expect outsider.post_call(call).status() != 200 }
    }

    // two_worlds only counts a call as tried once it has worked.
    unlinked = admin.send(Server.planning.create(Plan { ..follower, follows: none }))
    eve.send(Server.cab.report_holdup(unlinked, 0, 10))
    eve.send(leaving(shown_departure(eve, unlinked)))
    try_a_mailed_code(admin, outsiders)
  })
}

// two_worlds can't make up a mailed code.
fn try_a_mailed_code(admin: TestClient, outsiders: [TestClient]) {
  since = checkpoint()
  admin.send(Server.people.invite("Ivy", "ivy@example.com", :member))
  accepting = Server.reset.set_password(mailed_code("ivy", since), "a-password")
  for outsider in outsiders { _ = outsider.post_call(accepting) }
}

// two_worlds can't make up these calls' arguments. So each outsider sends them, with each guess at
// the run's plan, and it compares their replies.
fn try_writes(depot: Depot, run_id: Str, outsiders: [TestClient], guesses: [Plan]) {
  for outsider in outsiders {
    for plan in guesses {
      _ = outsider.post_call(Server.planning.create(plan))
      _ = outsider.post_call(Server.planning.update(run_id, Edit.of(plan, plan)))
      _ = outsider.post_call(Server.planning.call_off(run_id, Seen.of(plan)))
      Plan { day, departs, stops, .. } = plan
      sketch = Sketch { day, departs, stops, follows: link_to(run_id) }
      _ = outsider.post_call(Server.planner.preview(none, sketch))
      _ = outsider.post_call(Server.planner.preview(run_id, Sketch { ..sketch, follows: none }))

      for stop in plan.stops {
        terms = Terms { ..kims_terms(depot, run_id).value, store_id: stop.store_id }
        for until in ["11:00", "11:30"] { _ = outsider.post_call(offer(Seen.of(terms), until)) }
        moved = Edit.of(
          JobChoice { kind: :driver },
          JobChoice { kind: :receiver, store_id: stop.store_id },
        )
        _ = outsider.post_call(Server.jobs.assign(plan.driver_id, moved))
      }
    }
  }
}

// What a lower role may use comes after `except`, so that a route that's added later is refused
// too.
const only_for_admins = """
  /_calls/people/* except /_calls/people/list /_calls/people/invite /_calls/people/withdraw
  /_calls/people/set_disabled
  """

// Hiring someone only works once, so the test has people try it just before the set-up does. For
// drivers and receivers to be among them, they have to be hired before the set-up begins.
fn play_with_crews(scene: fn()) {
  play(() => {
    admin = signed_in("admin")
    for name in access_test.names {
      store_id = add_store(admin, "{name} market", "06:00", "12:00")
      _ = hired(admin, name, :driver)
      _ = hired(admin, "dock-{name}", :receiver, store_id)
    }

    scene()
  })
}

// This is called twice on one server, and each time gives a driver and a receiver a run to share.
fn set_up_users(name: Str) -> Customer {
  (signed_out, admin) = (joined("old-{name}"), signed_in("admin"))
  expect signed_out.post("/_calls/sign_out", "").status() == 204
  ((clerk, _), (leaver, leaver_id)) =
    (invited("clerk-{name}", :dispatcher), invited("left-{name}", :dispatcher))
  Customer {
    people: set_up_run(admin, name),
    staff: [copy admin, copy clerk],  // They may see every user's data.
    staff_only: ["board", "jobs", "people", "planner", "planning", "stores"].map(
      it => "/_calls/{it}/*"
    ),
    refused: [(signed_out, "/_calls/account/me"), (clerk, only_for_admins)],
    leavers: [(leaver, admin.new_call(Server.people.set_disabled(leaver_id, true)))],
  }
}

// The test can't make up a time of day, so this sends each call that needs one.
fn set_up_run(admin: TestClient, name: Str) -> List<TestClient> {
  (driver, receiver) = (signed_in(name), signed_in("dock-{name}"))
  (store_id, hours) = (receiver.send(Server.dock.my_store()).store_id, between("06:00", "12:00"))
  stop = PlannedStop { store_id, driving: 30, unloading: 20, hours }
  plan = Plan {
    truck: "{name} truck",
    driver_id: id_of(admin, name),
    day: monday,
    departs: clock("09:00"),
    stops: [stop],
  }

  run_id = admin.send(Server.planning.create(plan))
  _ = admin.send(Server.planning.update(run_id, Edit.of(plan, plan)))
  driver.send(Server.cab.report_holdup(run_id, 0, 10))
  _ = receiver.send(Server.dock.set_hours(store_id, Edit.of(hours, hours)))
  stay_until(receiver, "12:30")
  next_trip = Plan { ..plan, departs: clock("10:30"), follows: link_to(run_id) }
  next_id = admin.send(Server.planning.create(next_trip))
  _ = admin.send(Server.planning.update(next_id, Edit.of(next_trip, next_trip)))
  _ = add_store(admin, "{name} annex", "06:00", "12:00")
  _ = hired(admin, "relief-{name}", :receiver, store_id)
  [driver, receiver]
}
