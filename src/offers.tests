import calls
import tasks
import server/scenarios { wait }
import ../share/hours { between }
import ./depot { Depot, at, hired, kims_terms, leaving, offer }
import ./dock
import ./main { play }

with scenarios

test "only a store's own receiver can answer for it" {
  play(() => {
    depot = Depot()
    (seen, mia) =
      (kims_terms(depot, depot.plan_run()), hired(depot.admin, "Mia", :receiver, depot.mill))
    for call in [offer(seen, "11:30"), Server.offers.decline(seen), Server.offers.withdraw(seen)] {
      for other in [copy mia, copy depot.dan, copy depot.admin] {
        expect other.send(call) fails e and e.message == "That's only for a store's own receiver."
      }
    }

    depot.kim.send(offer(seen, "11:30"))
  })
}

test "an offer can be shortened or withdrawn while the driver is on the way to the stop before" {
  play(() => {
    depot = Depot()
    id = depot.plan_run()
    depot.kim.send(offer(kims_terms(depot, id), "11:45"))
    depot.drive(id, ["09:00", "09:00"])
    depot.kim.send(offer(kims_terms(depot, id, "11:45"), "11:30"))
    depot.kim.send(Server.offers.withdraw(kims_terms(depot, id, "11:30")))
  })
}

test "once the driver has left for a store, its offer can only get longer" {
  play(() => {
    depot = Depot()
    id = depot.plan_run()
    depot.drive(id, ["09:00", "09:00", "09:00"])
    expect depot.kim.send(offer(kims_terms(depot, id), "11:30")) fails e
      and e.code == "changed_elsewhere"
    depot.kim.send(offer(kims_terms(depot, id, is_binding: true), "11:30"))

    seen = kims_terms(depot, id, "11:30", is_binding: true)
    for call in [offer(seen, "11:29"), Server.offers.decline(seen), Server.offers.withdraw(seen)] {
      expect depot.kim.send(call) fails e and e.message.contains("has already left for your store")
    }

    depot.kim.send(offer(seen, "11:31"))
    depot.dan.send(leaving(depot.usual_departure(id, 3)))
    expect depot.kim.send(offer(seen, "11:45")) fails e
      and e.message == "The truck has already left your store."
  })
}

test "if a withdrawal races the driver's check-in, just one of them succeeds" {
  play(() => {
    depot = Depot()
    id = depot.plan_run()
    depot.kim.send(offer(kims_terms(depot, id), "11:30"))
    depot.drive(id, ["09:00", "09:00"])
    racers = [
      (copy depot.kim, Server.offers.withdraw(kims_terms(depot, id, "11:30"))),
      (copy depot.dan, leaving(depot.usual_departure(id, 2, next_offer: at("11:30")))),
    ]
    replies = simulate(only: [], () => tasks.map_index(2, i => racers[i].0.post_call(racers[i].1)))
    expect replies.count(reply => reply.status() == 200) == 1
  })
}

test "an offer has to be for after closing time, and for a time and a run that are still to come" {
  play(() => {
    depot = Depot()
    id = depot.plan_run()
    for until in ["11:15", "11:00", "23:16"] {
      expect depot.kim.send(offer(kims_terms(depot, id), until)) fails e
        and e.message.contains("after your dock closes")
    }

    wait(3h)
    expect depot.kim.send(offer(kims_terms(depot, id), "11:59")) fails e
      and e.message == "That time has already passed."
    depot.kim.send(offer(kims_terms(depot, id), "12:00"))
    depot.kim.send(offer(kims_terms(depot, id, "12:00"), "23:15"))
    expect depot.kim.send(Server.dock.my_store()).deliveries[0].suggestions.is_empty()

    depot.call_off(id)
    expect depot.kim.send(offer(kims_terms(depot, id), "13:00")) fails e
      and e.message == "That run has been called off."
  })
}

test "an offer lasts if its stop is moved, and lapses if that's dropped or given other hours" {
  play(() => {
    depot = Depot()
    (id, usual) = (depot.plan_run(), depot.usual_plan())

    // Each offer is only accepted if the terms that it names are the ones that are saved.
    depot.kim.send(offer(kims_terms(depot, id), "11:30"))
    depot.replan(id, plan => plan.stops.reverse())
    depot.kim.send(offer(kims_terms(depot, id, "11:30"), "11:35"))

    depot.replan(id, plan => { _ = plan.stops.remove(0) })
    expect depot.kim.send(offer(kims_terms(depot, id), "11:30")) fails e and e.kind is :not_found
    depot.replan(id, plan => { plan = usual })
    depot.kim.send(offer(kims_terms(depot, id), "11:30"))

    depot.replan(id, plan => { plan.stops[2].hours = between("07:00", "11:15") })
    depot.kim.send(offer(kims_terms(depot, id), "11:30"))
  })
}
