// Who may drive a run, and the driver's screen as a whole. src/check_in.tests and src/holdups.tests
// have the rules for check-ins and for hold-ups.
import test_tabs { BrowserTab, css }
import server/scenarios { anonymous, wait }
import ../share/hours { clock }
import ./depot { Depot, give_job, hired, leaving, shown_departure }
import ./jobs { JobChoice }
import ./main { play }
import ./people { id_of }

with scenarios

test "only a run's own driver can check in or report a hold-up" {
  play(() => {
    depot = Depot()
    (id, eve) = (depot.plan_run(), hired(depot.admin, "Eve", :driver))
    for call in [leaving(depot.usual_departure(id, 0)), Server.cab.report_holdup(id, 0, 10)] {
      expect anonymous().send(call) fails e and e.kind is :signed_out
      expect eve.send(call) fails e and e.kind is :not_found
      expect depot.kim.send(call) fails e and e.kind is :not_found
      expect depot.admin.send(call) fails e and e.message == "Only a run's own driver can do that."
    }
  })
}

test "a driver can't check in once the run or their job has been taken from them" {
  play(() => {
    depot = Depot()
    (id, eve) = (depot.plan_run(), hired(depot.admin, "Eve", :driver))
    depot.replan(id, plan => { plan.driver_id = id_of(depot.admin, "Eve") })
    expect depot.dan.send(leaving(depot.usual_departure(id, 0))) fails e and e.kind is :not_found
    eve.send(leaving(depot.usual_departure(id, 0)))
    give_job(depot.admin, "Eve", JobChoice { kind: :unassigned })
    expect eve.send(leaving(depot.usual_departure(id, 1))) fails e and e.kind is :not_found
  })
}

test "the next stop's opening is sent under the name that pages already know" {
  play(() => {
    depot = Depot()
    id = depot.plan_run()
    expect depot.dan.post_call(Server.cab.my_runs()).contains(`"window":`)
    expect leaving(depot.usual_departure(id, 0)).body.contains(`"window":`)
  })
}

// ## Through the page

test "a driver takes a run from the depot to its last stop" with test_tabs {
  play(() => {
    depot = Depot()
    _ = depot.plan_run()
    wait(25m)
    tab = depot.dan.open_tab("/")
    tab.click("I'm leaving the depot")
    tab.type("When did you leave?", "10 min ago")
    tab.click("Check in")
    expect tab.texts(css(".figure, .when"))
      == ["Mill Lane, 09:45", "Left 09:15", "09:45", "10:25", "11:10"]

    tab.type("Held up on the road?", "By 20 min")
    expect tab.texts(css(".when")) == ["Left 09:15", "10:05", "10:45", "11:25"]
    expect tab.is_visible("Kingsway could save this run")

    // A check-in takes the place of the hold-up.
    tab.click("I'm leaving Mill Lane")
    tab.click("I couldn't deliver here")
    tab.click("Check in")
    expect tab.texts(css(".when")) == ["Left 09:15", "Left 09:25", "09:45", "11:10"]

    for place in ["Quayside", "Kingsway"] {
      tab.click("I'm leaving {place}")
      tab.click("Check in")
    }

    expect tab.texts(css(".progress, .verdict, .outcome"))
      == ["Mar 1 · 2 of 3 delivered", "Finished", "Not delivered", "Delivered", "Delivered"]
  })
}

test "a driver sees only their own runs, and can't start tomorrow's" with test_tabs {
  play(() => {
    depot = Depot()
    id = depot.plan_run()
    depot.replan(id, plan => { plan.day.day = 2 })
    for call in [leaving(shown_departure(depot.dan, id)), Server.cab.report_holdup(id, 0, 10)] {
      expect depot.dan.send(call) fails e and e.message.contains("two hours")
    }

    tab = depot.dan.open_tab("/cab")
    expect tab.is_visible("Truck 7") and not tab.is_visible("I'm leaving the depot")
    expect hired(depot.admin, "Eve", :driver).open_tab("/cab").is_visible("Nothing to drive")
  })
}

test "the run that's under way comes first, even if another is due out sooner" with test_tabs {
  play(() => {
    depot = Depot()
    (_, later) = (depot.plan_run(), depot.plan_run())
    depot.replan(later, plan => { plan.departs = clock("09:10") })
    depot.dan.send(leaving(depot.usual_departure(later, 0)))
    expect depot.dan.open_tab("/cab").texts(css(".progress"))
      == ["Mar 1 · Left for Mill Lane, 10 min ahead", "Mar 1 · Due out at 09:00, on schedule"]
  })
}

// Tries each choice in a list, and returns how many minutes each stands for.
fn minutes_offered(tab: BrowserTab, label: Str, options: Str) -> List<Int> {
  tab.texts(css(options)).filter_map(choice => {
    tab.type(label, choice)
    tab.value(label).to_int()
  })
}

test "a driver's lists go as far as the server allows, and a hold-up's never skips an hour"
    with test_tabs {
  play(() => {
    depot = Depot()
    _ = depot.plan_run()
    tab = depot.dan.open_tab("/cab")
    at_depot = minutes_offered(tab, "Held up at the depot?", "option")
    tab.click("I'm leaving the depot")
    ago = minutes_offered(tab, "When did you leave?", "dialog option").max() else 0
    expect MinutesAgo.of(ago) is not none and MinutesAgo.of(ago + 1) is none

    tab.type("When did you leave?", "Just now")
    tab.click("Check in")
    for offered in [at_depot, minutes_offered(tab, "Held up on the road?", "option")] {
      longest = offered.max() else 0
      expect Holdup.of(longest) is not none and Holdup.of(longest + 1) is none
      for hours in 1..=longest / 60 { expect offered.has(hours * 60) }
    }
  })
}
