// What the screens show when a store's hours change. src/two_trips.tests describes A and B.
import calls { Edit }
import test_tabs { css }
import server/scenarios { becomes_true }
import ../share/plan { Plan }
import ./depot { hours_on, set_own_hours }
import ./main { play }
import ./planning
import ./two_trips { TwoTrips }

with scenarios, test_tabs

test "shorter hours put a run at risk on screens that are already open, until they're put back" {
  play(() => {
    depot = TwoTrips().depot
    (dock, board, cab) =
      (depot.kim.open_tab("/dock"), depot.admin.open_tab("/board"), depot.dan.open_tab("/cab"))
    dock.click("Change usual hours")
    dock.type("Dock closes", "10:00")
    dock.click("Save")
    expect dock.is_visible("You're open 06:00–10:00. Unloading should end at 11:20.")
    expect dock.is_visible("You could save this run by staying open 70 min longer.")
    expect becomes_true(5s, () => board.texts(css(".verdict")) == ["At risk", "On track"])
    for tab in [board, cab] {
      expect becomes_true(5s, () => tab.is_visible("Kingsway could save this run"))
      expect tab.is_visible("Misses by 70 min")
    }

    dock.click("Change usual hours")
    dock.type("Dock closes", "11:15")
    dock.click("Save")
    expect becomes_true(5s, () => board.texts(css(".verdict")) == ["On track", "On track"])
    expect board.texts(css(".outcome"))[2] == "5 min to spare" and dock.is_visible("5 min to spare")
  })
}

test "both forms for a store's hours say that planned deliveries will follow" {
  play(() => {
    depot = TwoTrips().depot
    (dock, office) = (depot.kim.open_tab("/dock"), depot.admin.open_tab("/stores"))
    dock.click("Change usual hours")
    office.click("Edit Kingsway")
    for tab in [dock, office] {
      expect tab.has_text(css("dialog .alert"), "Planned deliveries will follow new hours")
    }
  })
}

test "a plan's form that's already open shows the new hours, and saving it doesn't undo them" {
  (closes, has_begun) = (each("10:00", "12:00"), each(false, true))
  play(() => {
    trips = TwoTrips()
    (depot, expected) = (trips.depot, ["06:00–12:00", "10:30–12:00", "06:00–{closes}"])
    tab = depot.admin.open_tab("/runs/{trips.a}/plan")
    if has_begun { tab.type("Truck", "Truck 8") }
    set_own_hours(depot.kim, "06:00", closes)
    expect becomes_true(5s, () => tab.value("Kingsway closes") == closes)
    if not has_begun { tab.type("Truck", "Truck 8") }

    // Someone who had begun typing is stopped once, to look at what has changed.
    if has_begun { tab.click("Save the plan") }
    tab.click("Save the plan")
    expect depot.shown_run(trips.a).truck == "Truck 8" and hours_on(depot, [trips.a]) == expected

    before = [trips.a, trips.b].map(id => depot.saved_plan(id))
    tab.visit("/stores")
    tab.click("Edit Kingsway")
    tab.type("Dock phone", "0123 456")
    tab.click("Save")
    expect tab.is_visible("0123 456")
    expect [trips.a, trips.b].map(id => depot.saved_plan(id)) == before
  })
}

test "a plan that's saved from before the new hours is refused as out of date" {
  closes = each("10:00", "12:00")
  play(() => {
    trips = TwoTrips()
    (depot, stale) = (trips.depot, trips.depot.usual_plan())
    set_own_hours(depot.kim, "06:00", closes)
    change = Edit.of(stale, Plan { ..stale, truck: "Truck 8" })
    expect depot.admin.send(Server.planning.update(trips.a, change)) fails e
      and e.code == "changed_elsewhere"
    expect hours_on(depot, [trips.a])[2] == "06:00–{closes}"
  })
}
