// The form for a plan, when its run follows another or has a follower.
import test_tabs { css }
import server/scenarios { wait }
import ../share/plan { Plan }
import ./board
import ./main { play }
import ./planner { add_stop, shown_plan }
import ./planning
import ./two_trips { TwoTrips, leaving_next, link_to }

with scenarios, test_tabs

test "a run's page offers to plan its next trip, with the same truck and driver" {
  play(() => {
    trips = TwoTrips()
    tab = trips.depot.admin.open_tab("/runs/{trips.b}")
    tab.click("Plan its next trip")
    expect tab.value("The run before") == "Truck 7 at 12:30 on March 1"
    tab.type("Leaves the depot", "14:15")
    add_stop(tab, "Harbor", 20, 15)
    for (driving, reloading, refusal) in [
      ("0", "10", "Enter 1 to 720 minutes."),
      ("721", "10", "Enter 1 to 720 minutes."),
      ("20", "-1", "Enter 0 to 240 minutes."),
      ("20", "241", "Enter 0 to 240 minutes."),
    ] {
      tab.type("Drive back to the depot (min)", driving)
      tab.type("Reloading (min)", reloading)
      tab.click("Put it on the board")
      expect tab.is_visible(refusal)
    }

    tab.type("Reloading (min)", "10")
    tab.click("Put it on the board")
    expect shown_plan(trips.depot, tab) == trips.plan_c()
  })
}

test "it doesn't offer to for a run that has a follower, or is called off" {
  play(() => {
    trips = TwoTrips()
    TwoTrips { depot, a, b, .. } = trips
    expect not depot.admin.open_tab("/runs/{a}").is_visible("Plan its next trip")
    depot.call_off(b)
    expect [a, b].map(id => depot.admin.send(Server.board.one_run(id)).can_plan_next_trip)
      == [true, false]
  })
}

test "it offers to for yesterday's run, but not an older one" {
  (age, is_offered) = each((24h, true), (48h, false))
  play(() => {
    trips = TwoTrips()
    wait(age)
    expect trips.depot.admin.send(Server.board.one_run(trips.b)).can_plan_next_trip == is_offered
  })
}

test "a dispatcher removes a link in the form, and adds one" {
  play(() => {
    trips = TwoTrips()
    trips.depot.call_off(trips.create(Plan { ..trips.plan_c(), follows: none }))
    tab = trips.depot.admin.open_tab("/runs/{trips.b}/plan")
    tab.click("This run follows another")
    tab.click("Save the plan")
    expect shown_plan(trips.depot, tab) == Plan { ..trips.plan_b(), follows: none }

    tab.click("Change the plan")
    tab.click("This run follows another")
    tab.type("The run before", "Truck")
    expect tab.texts(css("[role=option]")) == ["Truck 7 at 09:00 on March 1"]
    tab.click(css("[role=option]"))
    tab.type("Drive back to the depot (min)", "45")
    tab.type("Reloading (min)", "0")
    tab.click("Save the plan")
    expect shown_plan(trips.depot, tab).follows == link_to(trips.a, 45, 0)
  })
}

test "the form says why a link is refused, and locks it once the follower has left" {
  play(() => {
    trips = TwoTrips()
    tab = trips.depot.admin.open_tab("/runs/{trips.b}/plan")
    tab.type("Day", "2027-03-03")
    tab.click("Save the plan")
    expect tab.has_text(css("form"), "this run has to leave later, on that day or the next.")
    expect tab.value("The run before") == "Truck 7 at 09:00 on March 1"
    tab.click("Cancel")
    tab.close()

    trips.drive_a(["09:00", "09:50", "10:45", "11:30"])
    trips.depot.dan.send(leaving_next(trips.depot.dan, trips.b))
    later = trips.depot.admin.open_tab("/runs/{trips.b}/plan")
    for field in [
      "This run follows another",
      "The run before",
      "Drive back to the depot (min)",
      "Reloading (min)",
    ] {
      expect later.is_disabled(field)
    }

    later.click("Drop Elm Park")
    later.click("Save the plan")
    expect shown_plan(trips.depot, later).follows == link_to(trips.a)
  })
}
