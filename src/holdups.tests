// What a driver can report from their screen. src/two_trips.tests describes the runs A and B.
import test_tabs { BrowserTab, css }
import server/scenarios
import ../share/plan { Plan }
import ./cab { Holdup, MinutesAgo }
import ./depot { Depot }
import ./jobs { hired }
import ./main { play }
import ./people { id_of }
import ./two_trips { TwoTrips }

with scenarios, test_tabs

test "a breakdown of six hours puts a run at risk, and one at the depot can last twelve" {
  play(() => {
    trips = TwoTrips()
    (depot, eve) = (trips.depot, hired(trips.depot.admin, "Eve", :driver))
    id = trips.create(Plan {
      ..depot.usual_plan(),
      driver_id: id_of(depot.admin, "Eve"),
      stops: [copy trips.plan_b().stops[0]],
    })

    road = eve.open_tab("/cab")
    road.click("I'm leaving the depot")
    road.click("Check in")
    road.type("Held up on the road?", "By 6 h")
    expect road.texts(css(".figure, .outcome")) == ["Harbor, 15:20", "Misses by 20 min"]
    expect depot.shown_run(id).verdict is :at_risk

    yard = depot.dan.open_tab("/cab")
    yard.type("Held up at the depot?", "12 h from now")
    yard.click("Report the hold-up")
    expect yard.is_visible("Expected out at 21:00")
    expect depot.shown_run(trips.a).departs.clock == "21:00"
  })
}

// Tries each choice in a list, and returns how many minutes each stands for.
fn minutes_offered(tab: BrowserTab, label: Str, options: Str) -> List<Int> {
  tab.texts(css(options)).filter_map(choice => {
    tab.type(label, choice)
    tab.value(label).to_int()
  })
}

test "a driver's lists go as far as the server allows, and a hold-up's never skips an hour" {
  play(() => {
    depot = Depot()
    _ = depot.plan_run()
    tab = depot.dan.open_tab("/cab")
    at_depot = minutes_offered(tab, "Held up at the depot?", "option")
    tab.click("I'm leaving the depot")
    ago = minutes_offered(tab, "When did you leave?", "dialog option").max() else 0
    expect MinutesAgo.of(ago) is not none and MinutesAgo.of(ago + 1) is none

    tab.type("When did you leave?", "Just now")
    tab.click("Check in")
    for offered in [at_depot, minutes_offered(tab, "Held up on the road?", "option")] {
      longest = offered.max() else 0
      expect Holdup.of(longest) is not none and Holdup.of(longest + 1) is none
      for hours in 1..=longest / 60 { expect offered.has(hours * 60) }
    }
  })
}
