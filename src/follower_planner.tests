// The form for a plan, when its run follows another or has a follower.
import test_tabs { css }
import server/scenarios { wait }
import ../share/plan { Plan }
import ./board
import ./depot { leaving, shown_departure, stay_until }
import ./main { play }
import ./planner { add_stop, shown_plan }
import ./two_trips { TwoTrips, link_to }

with scenarios, test_tabs

test "a run's page offers to plan its next trip, with the same truck and driver" {
  play(() => {
    trips = TwoTrips()
    tab = trips.depot.admin.open_tab("/runs/{trips.b}")
    tab.click("Plan its next trip")
    expect tab.value("The run before") == "Truck 7 at 12:30 on March 1"
    tab.type("Leaves the depot", "14:15")
    add_stop(tab, "Harbor", 20, 15)
    for (driving, reloading, refusal) in [
      ("0", "10", "Enter 1 to 720 minutes."),
      ("721", "10", "Enter 1 to 720 minutes."),
      ("20", "-1", "Enter 0 to 240 minutes."),
      ("20", "241", "Enter 0 to 240 minutes."),
    ] {
      tab.type("Drive back (min)", driving)
      tab.type("Reloading (min)", reloading)
      tab.click("Put it on the board")
      expect tab.is_visible(refusal)
    }

    tab.type("Reloading (min)", "10")
    tab.click("Put it on the board")
    expect shown_plan(trips.depot, tab) == trips.plan_c()
  })
}

test "it doesn't offer to for a run that has a follower, or is called off" {
  play(() => {
    trips = TwoTrips()
    TwoTrips { depot, a, b, .. } = trips
    expect not depot.admin.open_tab("/runs/{a}").is_visible("Plan its next trip")
    depot.call_off(b)
    expect [a, b].map(id => depot.admin.send(Server.board.one_run(id)).can_plan_next_trip)
      == [true, false]
  })
}

test "it offers to for yesterday's run, but not an older one" {
  (age, is_offered) = each((24h, true), (48h, false))
  play(() => {
    trips = TwoTrips()
    wait(age)
    expect trips.depot.admin.send(Server.board.one_run(trips.b)).can_plan_next_trip == is_offered
  })
}

test "a dispatcher removes a link in the form, and adds one" {
  play(() => {
    trips = TwoTrips()
    trips.depot.call_off(trips.depot.create(Plan { ..trips.plan_c(), follows: none }))
    tab = trips.depot.admin.open_tab("/runs/{trips.b}/plan")
    tab.click("This run follows another")
    tab.click("Save the plan")
    expect shown_plan(trips.depot, tab) == Plan { ..trips.plan_b(), follows: none }

    tab.click("Change the plan")
    tab.click("This run follows another")
    tab.type("The run before", "Truck")
    expect tab.texts(css("[role=option]")) == ["Truck 7 at 09:00 on March 1"]
    tab.click(css("[role=option]"))
    tab.type("Drive back (min)", "45")
    tab.type("Reloading (min)", "0")
    tab.click("Save the plan")
    expect shown_plan(trips.depot, tab).follows == link_to(trips.a, 45, 0)
  })
}

test "the form says why a link is refused, and locks it once the follower has left" {
  play(() => {
    trips = TwoTrips()
    tab = trips.depot.admin.open_tab("/runs/{trips.b}/plan")
    tab.type("Day", "2027-03-03")
    reason = "this run has to leave later, on that day or the next."
    expect tab.has_text(css(".alert.warning"), reason) and tab.count(css(".arrival strong")) == 0
    tab.click("Save the plan")
    expect tab.screen().split_text(reason).list().size == 3
    expect tab.value("The run before") == "Truck 7 at 09:00 on March 1"
    tab.click("Cancel")
    tab.close()

    trips.depot.drive(trips.a, ["09:00", "09:50", "10:45", "11:30"])
    trips.depot.dan.send(leaving(shown_departure(trips.depot.dan, trips.b)))
    later = trips.depot.admin.open_tab("/runs/{trips.b}/plan")
    for field in [
      "This run follows another",
      "The run before",
      "Drive back (min)",
      "Reloading (min)",
    ] {
      expect later.is_disabled(field)
    }

    later.click("Drop Elm Park")
    later.click("Save the plan")
    expect shown_plan(trips.depot, later).follows == link_to(trips.a)
  })
}

test "while typing a plan, a dispatcher sees the delay that it inherits" {
  play(() => {
    trips = TwoTrips()
    trips.depot.drive(trips.a, ["10:00"])
    tab = trips.depot.admin.open_tab("/runs/{trips.b}/plan")
    expect tab.texts(css(".inherited > *, .arrival strong")) == [
      "It inherits 20 min of delay.",
      "Truck due back at 12:30 and ready at 12:50. Expected out at 12:50.",
      "13:10",
      "13:50",
    ]

    tab.type("Drive back (min)", "5")
    expect tab.texts(css(".inherited > *, .arrival strong")) == [
      "It inherits no delay.",
      "Truck due back at 12:05 and ready at 12:25. Expected out at 12:30.",
      "12:50",
      "13:30",
    ]

    // A link that's half typed isn't taken for no link.
    tab.type("Reloading (min)", "")
    expect tab.count(css(".inherited, .arrival strong")) == 0
    tab.click("This run follows another")
    expect tab.texts(css(".inherited, .arrival strong")) == ["12:50", "13:30"]
  })
}

test "a new plan's preview inherits from every earlier trip, and lasts through a reload" {
  play(() => {
    trips = TwoTrips()
    trips.depot.drive(trips.a, ["10:30"])
    tab = trips.depot.admin.open_tab("/runs/{trips.b}/next")
    tab.type("Leaves the depot", "14:15")
    tab.type("Drive back (min)", "20")
    tab.type("Reloading (min)", "10")
    expect tab.is_visible("It inherits 45 min of delay.")
    add_stop(tab, "Harbor", 20, 15)
    tab.reload()
    expect tab.texts(css(".arrival > *")) == ["15:20", "Misses by 20 min"]
  })
}

test "a dispatcher sees what a change would do to each later trip, before saving it" {
  play(() => {
    trips = TwoTrips()
    c = trips.depot.create(trips.plan_c())
    trips.depot.drive(trips.a, ["10:30"])
    tab = trips.depot.admin.open_tab("/runs/{trips.a}/plan")
    expect tab.texts(css(".later-trips :is(small, .badge)")) == [
      "Expected out at 13:20, 50 min behind · Elm Park misses by 35 min",
      "At risk",
      "Expected out at 15:00, 45 min behind · Harbor misses by 20 min",
      "At risk",
    ]

    tab.click("Drop Kingsway")
    expect tab.texts(css(".later-trips :is(small, .badge)")) == [
      "Expected out at 12:45, 15 min behind",
      "On track",
      "Expected out at 14:25, 10 min behind",
      "On track",
    ]
    expect trips.depot.shown_run(c).departs.clock == "15:00"
    tab.click("Save the plan")
    expect trips.depot.shown_run(c).departs.clock == "14:25"
  })
}

test "a later trip's preview counts its offers, and there's none while the plan has no stops" {
  play(() => {
    trips = TwoTrips()
    stay_until(trips.eli, "14:00")
    tab = trips.depot.admin.open_tab("/runs/{trips.a}/plan")
    tab.type("Leaves the depot", "10:00")
    expect tab.texts(css(".later-trips .badge")) == ["Saved"]
    for name in ["Mill Lane", "Quayside", "Kingsway"] { tab.click("Drop {name}") }
    expect tab.count(css(".later-trips")) == 0
    add_stop(tab, "Harbor", 20, 15)
    expect tab.texts(css(".later-trips .badge")) == ["On track"]
  })
}
