// Which day's opening a stop has after a change. src/two_trips.tests describes the runs A and B.
import calls { Seen }
import test_tabs { css }
import server/scenarios { TestClient }
import ../share/hours { between, clock }
import ./depot { Depot, add_store, at, hired, offer, set_own_hours, stay_until, tuesday }
import ./dock
import ./main { play }
import ./run_view { StopView }
import ./two_trips { TwoTrips }

with scenarios

fn hire_quinn(trips: TwoTrips) -> TestClient {
  hired(trips.depot.admin, "Quinn", :receiver, trips.depot.quay)
}

// When the truck is expected at a run's last stop, how long it waits, and by how much it misses.
fn last_call(trips: TwoTrips, id: Str) -> (Int, Int, Int) {
  StopView { arrives, wait, missed_by, .. } =
    trips.depot.shown_run(id).stops.last() else panic("a run has a stop")
  (arrives.minute, wait, missed_by)
}

// What a run's page says of the run, and of its last stop.
fn last_outlook(depot: Depot, id: Str) -> List<Text> {
  depot.admin.open_tab("/runs/{id}").texts(css(".verdict, tbody tr:last-child td:last-child"))
}

// ## New hours

test "shorter hours leave an evening stop on its day, where an offer can save it" {
  play(() => {
    trips = TwoTrips()
    (depot, kim) = (trips.depot, trips.depot.kim)
    set_own_hours(kim, "06:00", "22:00")
    c = depot.create(
      depot.one_stop_plan(depot.kingsway, between("06:00", "22:00"), departs: "20:35")
    )
    set_own_hours(kim, "06:00", "11:15")
    expect last_call(trips, c) == (at("21:00"), 0, 9 * 60 + 45)
    expect depot.shown_run(c).verdict is :at_risk

    delivery = kim.send(Server.dock.my_store()).deliveries.first_where(it => it.run_id == c)
      else panic("it isn't listed")
    kim.send(offer(Seen.of(delivery.terms), "21:00"))
    expect depot.shown_run(c).verdict is :saved
  })
}

test "a stop that gets new hours while another store has made it late stays on its day" {
  play(() => {
    trips = TwoTrips()
    (depot, quinn) = (trips.depot, hire_quinn(trips))
    set_own_hours(quinn, "20:00", "23:00")
    set_own_hours(depot.kim, "06:00", "11:00")
    expect last_call(trips, trips.a) == (at("20:40"), 0, 9 * 60 + 40)

    set_own_hours(quinn, "10:30", "12:00")
    expect last_call(trips, trips.a) == (at("11:10"), 0, 10)
    (a, b) = (depot.shown_run(trips.a), depot.shown_run(trips.b))
    expect (a.verdict, b.verdict, b.departs.minute) == (:at_risk, :on_track, at("12:30"))
  })
}

test "a stop that waits overnight goes on waiting, until its store is open when it comes" {
  play(() => {
    trips = TwoTrips()
    depot = trips.depot
    c = depot.create(
      depot.one_stop_plan(depot.kingsway, between("06:00", "11:15"), departs: "20:35")
    )
    expect last_call(trips, c) == (at("21:00"), 9 * 60, 0)
    set_own_hours(depot.kim, "06:00", "14:00")
    expect last_call(trips, c) == (at("21:00"), 9 * 60, 0)
    set_own_hours(depot.kim, "06:00", "22:00")
    expect last_call(trips, c) == (at("21:00"), 0, 0)
    expect depot.shown_run(c).stops[0].closes.minute == at("22:00")
  })
}

test "an evening stop at a store that was always open is left to wait overnight" with test_tabs {
  play(() => {
    TwoTrips { depot, a, .. } = TwoTrips()
    set_own_hours(depot.kim, "00:00", "00:00")
    all_day = between("00:00", "00:00")
    c = depot.create(depot.one_stop_plan(depot.kingsway, all_day, departs: "20:35"))
    set_own_hours(depot.kim, "06:00", "11:15")
    expect last_outlook(depot, c) == ["On track", "Waits 9 h"]
    expect last_outlook(depot, a) == ["On track", "5 min to spare"]
  })
}

// ## Saving a plan

// 08:00 is ten hours after Monday's opening ends, and ten before Tuesday's begins.
test "a truck that's planned very early is taken as late for the day before" with test_tabs {
  play(() => {
    depot = TwoTrips().depot
    (shop, hours) =
      (add_store(depot.admin, "Late Shop", "18:00", "22:00"), between("18:00", "22:00"))
    outlooks = ["07:39", "07:40"].map(departs => {
      plan = depot.one_stop_plan(shop, hours, day: tuesday, departs: departs, driving: 20)
      last_outlook(depot, depot.create(plan))
    })

    expect outlooks == [["At risk", "Misses by 9 h 59 min"], ["On track", "Waits 10 h"]]
  })
}

// Kim has offered until 12:00, and Quayside's new hours bring A to Kingsway at 20:40, which is
// nearer to Tuesday's opening than to Monday's.
fn make_a_late(trips: TwoTrips, quinn: TestClient) {
  stay_until(trips.depot.kim, "12:00")
  set_own_hours(quinn, "20:00", "23:00")
}

test "a plan's form agrees with the board, and a new truck or driver hides no miss" with test_tabs {
  play(() => {
    trips = TwoTrips()
    (depot, quinn, _) = (trips.depot, hire_quinn(trips), hired(trips.depot.admin, "Eve", :driver))
    make_a_late(trips, quinn)
    tab = depot.admin.open_tab("/board")
    for (field, typed) in [("Truck", "Truck 7"), ("Truck", "Truck 8"), ("Driver", "Eve")] {
      tab.visit("/runs/{trips.a}/plan")
      expect tab.texts(css(".arrival > *"))[4..] == ["20:40", "Misses by 8 h 40 min"]
      expect tab.has_text(css(".later-trips"), "Expected out at 21:40")
      tab.type(field, typed)
      tab.click("Save the plan")
      expect tab.address() == "/runs/{trips.a}"

      tab.visit("/board")
      expect tab.texts(css(".outcome"))[2] == "Misses by 8 h 40 min"
      expect tab.is_visible("Expected out at 21:40.")
      a = depot.shown_run(trips.a)
      expect a.verdict is :at_risk
        and a.stops[2].reply is :offered(_, until)
        and until.minute == at("12:00")
    }

    a = depot.shown_run(trips.a)
    expect a.truck == "Truck 8" and a.driver == "Eve"
    set_own_hours(quinn, "10:30", "12:00")
    expect last_call(trips, trips.a) == (at("11:10"), 0, 0)
  })
}

test "renaming a truck keeps an offer, while a new departure or stop chooses openings afresh" {
  change = each("truck", "departure", "unloading")
  play(() => {
    trips = TwoTrips()
    make_a_late(trips, hire_quinn(trips))
    trips.depot.replan(trips.a, plan => match change {
      "truck" => plan.truck = "Truck 8"
      "departure" => plan.departs = clock("09:01")
      else => plan.stops[0].unloading = 21
    })

    kingsway = trips.depot.shown_run(trips.a).stops[2]
    expect (kingsway.reply is :offered(_, _), kingsway.wait, kingsway.missed_by)
      == if change == "truck" { (true, 0, 8 * 60 + 40) } else { (false, 9 * 60 + 20, 0) }
  })
}
