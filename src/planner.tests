import test_tabs { BrowserTab, css }
import server/scenarios { wait }
import ./cab
import ./depot { Depot, kims_terms, offer, set_own_hours, tuesday }
import ./main { play }
import ./offers
import ./run_view { Reply }
import ./two_trips { TwoTrips }

with scenarios

pub fn add_stop(tab: BrowserTab, name: Str, driving: Int, unloading: Int) {
  tab.type("Add a stop", name[..4])
  tab.press("enter")
  tab.type("Drive (min) to {name}", "{driving}")
  tab.type("Unload (min) at {name}", "{unloading}")
}

pub fn shown_plan(depot: Depot, tab: BrowserTab) -> Plan {
  address = tab.address()
  depot.saved_plan(address.strip_prefix("/runs/") else panic("it wasn't saved"))
}

test "a dispatcher plans a run, and sees its times as they type" with test_tabs {
  play(() => {
    depot = Depot()
    tab = depot.admin.open_tab("/board")
    tab.click("Plan a run")
    tab.type("Leaves the depot", "09:00")
    add_stop(tab, "Mill Lane", 30, 20)
    add_stop(tab, "Quayside", 20, 15)
    add_stop(tab, "Kingsway", 25, 10)
    expect tab.texts(css(".arrival > *"))
      == ["09:30", "2 h 30 min to spare", "10:10", "Waits 20 min", "11:10", "5 min to spare"]

    expect tab.texts(css("option")) == ["Choose a driver", "Dan"]
    tab.type("Truck", "Truck 7")
    tab.type("Driver", "Dan")
    tab.type("Kingsway closes", "12:00")
    tab.click("Put it on the board")
    expect tab.is_visible(
      "Kingsway receives 06:00–11:15, and only its own receiver can extend that."
    )
    tab.type("Kingsway closes", "11:15")
    tab.click("Put it on the board")
    expect shown_plan(depot, tab) == depot.usual_plan()

    // What was saved doesn't come back as a draft.
    tab.back()
    expect tab.value("Truck") == "" and not tab.is_visible("Drop Kingsway")
  })
}

test "a plan that's half typed outlasts a visit to another screen, or a reload" with test_tabs {
  (screen, is_reloaded) = (each("new", "again", "plan"), each(false, true))
  play(() => {
    depot = Depot()
    id = depot.plan_run()
    depot.replan(id, plan => plan.stops.truncate(2))
    tab = depot.admin.open_tab(if screen == "new" { "/plan" } else { "/runs/{id}/{screen}" })
    tab.type("Truck", "Truck 9")
    add_stop(tab, "Kingsway", 47, 12)
    if is_reloaded {
      tab.reload()
    } else {
      tab.click("Stores")
      tab.back()
    }

    expect tab.is_visible("Drop Kingsway")
    expect (tab.value("Truck"), tab.value("Drive (min) to Kingsway")) == ("Truck 9", "47")

    tab.click("Cancel")
    tab.back()
    expect tab.is_visible("Add a stop") and not tab.is_visible("Drop Kingsway")
  })
}

test "a run can be planned again for the next day" with test_tabs {
  play(() => {
    depot = Depot()
    tab = depot.admin.open_tab("/runs/{depot.plan_run()}")
    tab.click("Plan again")
    tab.click("Put it on the board")
    expect shown_plan(depot, tab) == Plan { ..depot.usual_plan(), day: tuesday }
  })
}

test "planning a run again copies its hours, even if a store has since changed its own"
    with test_tabs {
  closes = each("14:00", "10:00")
  play(() => {
    TwoTrips { depot, a, .. } = TwoTrips()
    depot.drive(a, ["09:00", "09:50", "10:45", "11:20"])
    set_own_hours(depot.kim, "06:00", closes)
    tab = depot.admin.open_tab("/runs/{a}")
    tab.click("Plan again")
    tab.type("Leaves the depot", "09:40")
    tab.click("Put it on the board")
    if closes == "10:00" {
      expect tab.is_visible(
        "Kingsway receives 06:00–10:00, and only its own receiver can extend that."
      )
      expect tab.address() == "/runs/{a}/again"
    } else {
      expect shown_plan(depot, tab).day == tuesday
      expect tab.texts(css("tbody tr:last-child td"))
        == ["Kingsway", "06:00–11:15", "11:30", "11:30", "on schedule", "11:40", "Misses by 15 min"]
    }
  })
}

test "a dispatcher saves a late run by moving a stop that the driver hasn't left for"
    with test_tabs {
  play(() => {
    depot = Depot()
    id = depot.plan_run()
    depot.drive(id, ["09:35"])
    tab = depot.admin.open_tab("/runs/{id}")
    tab.click("Change the plan")
    expect tab.is_disabled("Leaves the depot") and not tab.is_visible("Drop Mill Lane")
    expect tab.is_visible("Misses by 10 min")

    tab.press_in("Move Kingsway", "space")
    for key in ["up", "space"] { tab.press(key) }
    expect tab.texts(css(".arrival strong")) == ["10:05", "10:50", "11:20"]
    tab.click("Save the plan")
    expect tab.texts(css(".verdict, .name strong"))
      == ["On track", "Mill Lane", "Kingsway", "Quayside"]
  })
}

test "the preview counts an offer only if it would outlast the change" with test_tabs {
  play(() => {
    depot = Depot()
    id = depot.plan_run()
    depot.kim.send(offer(kims_terms(depot, id), "11:30"))
    tab = depot.admin.open_tab("/runs/{id}/plan")
    tab.type("Leaves the depot", "09:35")
    expect tab.is_visible("Kept open until 11:30")
    tab.type("Kingsway closes", "11:00")
    expect tab.is_visible("Misses by 25 min")
  })
}

fn previewed_replies(depot: Depot, id: Text?, sketch: Sketch) -> List<Reply> {
  depot.admin.send(Server.planner.preview(id, sketch)).stops.map(it => copy it.reply)
}

test "the preview has a store's answer only for a saved stop that keeps its opening" {
  play(() => {
    depot = Depot()
    (id, Plan { day, departs, stops, .. }) = (depot.plan_run(), depot.usual_plan())
    depot.kim.send(Server.offers.decline(kims_terms(depot, id)))
    sketch = Sketch { day, departs, stops, follows: none }
    expect previewed_replies(depot, id, sketch) == [:no_receiver, :no_receiver, :declined("Kim")]
    expect previewed_replies(depot, id, Sketch { ..sketch, day: tuesday })
      == [:unanswered, :unanswered, :unanswered]
    expect previewed_replies(depot, none, sketch) == [:no_receiver, :no_receiver, :unanswered]
  })
}

test "the preview and the driver both see what's left of a hold-up when the departure moves"
    with test_tabs {
  play(() => {
    depot = Depot()
    id = depot.plan_run()
    depot.dan.send(Server.cab.report_holdup(id, 0, 30))
    tab = depot.admin.open_tab("/runs/{id}/plan")
    tab.type("Leaves the depot", "09:12")
    expect tab.texts(css(".arrival strong")) == ["10:00", "10:40", "11:20"]
    tab.click("Save the plan")
    expect depot.shown_run(id).holdup == 18
    expect depot.dan.open_tab("/cab").is_visible("Expected out at 09:30")
  })
}

test "a stop can't be dropped from a form that was open when the driver left for it"
    with test_tabs {
  play(() => {
    depot = Depot()
    id = depot.plan_run()
    tab = depot.admin.open_tab("/runs/{id}/plan")
    tab.click("Drop Mill Lane")
    depot.drive(id, ["09:00"])
    wait(3s)
    tab.click("Save the plan")
    expect tab.has_text(css("form"), "you can only change the stops that they haven't left for yet")
  })
}
