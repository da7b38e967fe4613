// What a driver can report from their screen. src/two_trips.tests describes the runs A and B.
import test_tabs { css }
import server/scenarios
import ../share/plan { Plan }
import ./jobs { hired }
import ./main { play }
import ./people { id_of }
import ./two_trips { TwoTrips }

with scenarios, test_tabs

test "a breakdown of six hours puts a run at risk, and one at the depot can last twelve" {
  play(() => {
    trips = TwoTrips()
    (depot, eve) = (trips.depot, hired(trips.depot.admin, "Eve", :driver))
    id = trips.create(Plan {
      ..depot.usual_plan(),
      driver_id: id_of(depot.admin, "Eve"),
      stops: [copy trips.plan_b().stops[0]],
    })

    road = eve.open_tab("/cab")
    road.click("I'm leaving the depot")
    road.click("Check in")
    road.type("Held up on the road?", "By 6 h")
    expect road.texts(css(".figure, .outcome")) == ["Harbor, 15:20", "Misses by 20 min"]
    expect depot.shown_run(id).verdict is :at_risk

    yard = depot.dan.open_tab("/cab")
    yard.type("Held up at the depot?", "12 h from now")
    yard.click("Report the hold-up")
    expect yard.is_visible("Expected out at 21:00")
    expect depot.shown_run(trips.a).departs.clock == "21:00"
  })
}
