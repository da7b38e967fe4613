import test_tabs { css }
import server/scenarios { becomes_true, wait }
import ../share/hours { between }
import ./cab
import ./depot {
  Depot, at, hired, kims_terms, leaving, offer, shown_departure, stay_until, wait_until,
}
import ./main { play }
import ./two_trips { TwoTrips }

with scenarios, test_tabs

test "a receiver saves a run with an offer, and puts it at risk again by withdrawing" {
  play(() => {
    depot = Depot()
    depot.drive(depot.plan_run(), ["09:37"])
    (tab, office) = (depot.kim.open_tab("/"), depot.admin.open_tab("/board"))
    expect tab.texts(css(".progress, .badge, .expected p, .answer p")) == [
      "Mar 1 · Dan · 2 stops before yours",
      "Misses by 12 min",
      "11:27",
      "Planned for 11:10, and 17 min behind.",
      "You're open 06:00–11:15. Unloading should end at 11:37.",
      "You could save this run by staying open 12 min longer.",
    ]
    expect not tab.received_text().contains("Quayside")

    tab.click("Offer to stay open")
    expect tab.texts(css(".segmented button")) == ["11:30", "11:45", "12:00"]
    tab.click("11:45")
    tab.click("Make the offer")
    expect tab.is_visible("Your offer saves this run.") and tab.is_visible("Kept open until 11:45")
    expect becomes_true(5s, () => office.is_visible("Saved"))

    tab.click("Withdraw the offer")
    expect becomes_true(5s, () => office.is_visible("At risk"))
    tab.click("We can't stay")
    expect becomes_true(5s, () => office.is_visible("Kingsway can't stay open"))
  })
}

test "when two stores are needed, each sees what the other's offer leaves" {
  play(() => {
    depot = Depot()
    quinn = hired(depot.admin, "Quinn", :receiver, depot.quay)
    id = depot.plan_run()
    depot.drive(id, ["11:00"])
    (kingsway, quay) = (depot.kim.open_tab("/dock"), quinn.open_tab("/dock"))
    expect quay.is_visible("This run needs 10 min more from you, and more time from 1 other store.")

    depot.kim.send(offer(kims_terms(depot, id), "13:00"))
    wait(3s)
    expect kingsway.is_visible("Your offer saves your delivery. The run still needs 1 other store.")
    expect quay.is_visible("You could save this run by staying open 10 min longer.")
  })
}

test "a store isn't said to be able to save a run that's too late for any offer" {
  play(() => {
    depot = Depot()
    id = depot.plan_run()
    depot.replan(id, plan => plan.stops.remove_range(0, 2))
    wait(15h)
    expect depot.kim.send(offer(kims_terms(depot, id), "00:25")) fails e
      and e.message.contains("by up to twelve hours")
    expect depot.kim.open_tab("/dock").texts(css(".answer p"))
      == ["It's too late to save this delivery, since an offer can't be for over twelve hours."]
    expect depot.admin.open_tab("/board").texts(css(".headline, .rescue li")) == [
      "It's too late for Kingsway to stay open",
      "Kingsway closes at 11:15, and can't offer more than twelve hours after that.",
    ]
  })
}

// The longest offer is until 23:15. A truck that has set out is expected at 11:25, and one that
// hasn't, 25 minutes from now.
test "the screens ask a store to save a run just when its longest offer would" {
  (has_set_out, now) =
    (each(false, true), each("11:00", "12:00", "22:50", "22:51", "23:15", "23:16"))
  play(() => {
    depot = Depot()
    id = depot.plan_run()
    depot.replan(id, plan => plan.stops.remove_range(0, 2))
    wait_until("11:00")
    if has_set_out { depot.dan.send(leaving(shown_departure(depot.dan, id))) }
    wait_until(now)

    tabs = [depot.kim.open_tab("/dock"), depot.dan.open_tab("/cab"), depot.admin.open_tab("/board")]
    is_asked = tabs.map(tab => tab.screen().contains("could save this run"))
    _ = depot.kim.post_call(offer(kims_terms(depot, id, is_binding: has_set_out), "23:15"))
    verdict = depot.shown_run(id).verdict
    expect is_asked == List.filled(3, verdict is not :at_risk)

    // A run that's still at the depot is quiet by now, and so is one that was due in at 11:25.
    is_quiet = not has_set_out or now != "11:00"
    expect verdict is :at_risk or verdict == if is_quiet { :no_word } else { :saved }
  })
}

test "a withdrawal that arrives just after the driver has left is refused, with the reason" {
  play(() => {
    depot = Depot()
    id = depot.plan_run()
    depot.drive(id, ["09:00", "09:00"])
    depot.kim.send(offer(kims_terms(depot, id), "11:30"))
    tab = depot.kim.open_tab("/dock")
    expect tab.texts(css(".progress")) == ["Mar 1 · Dan · 1 stop before yours"]
    tab.set_network(:late_request(2s))
    tab.click("Withdraw the offer")
    depot.dan.send(leaving(depot.usual_departure(id, 2, next_offer: at("11:30"))))
    wait(10s)
    expect tab.has_text(css("body"), "your offer can't be withdrawn or shortened")
    expect tab.has_text(
      css(".answer"),
      "Kim has offered until 11:30. The driver has left for your store",
    )
    expect not tab.is_visible("Withdraw the offer")

    depot.dan.send(leaving(depot.usual_departure(id, 3)))
    expect becomes_true(
      10s,
      () => tab.is_visible("No trucks are due") and tab.is_visible("Delivered"),
    )
  })
}

test "a delivery that's dropped leaves its receiver's screen without a word" {
  play(() => {
    TwoTrips { depot, a, .. } = TwoTrips()
    depot.drive(a, ["09:40"])
    stay_until(depot.kim, "12:00")
    tab = depot.kim.open_tab("/dock")
    depot.replan(a, plan => plan.stops.truncate(2))
    expect becomes_true(5s, () => tab.is_visible("No trucks are due"))
    expect tab.count(css("main :is(article, li)")) == 0

    board = depot.admin.open_tab("/board")
    expect board.texts(css(".verdict")) == ["On track", "On track"]
    expect board.has_text(css("main"), "Truck due back at 11:35 and ready at 11:55.")
  })
}

test "a time before closing is explained, and what was typed stays" {
  play(() => {
    depot = Depot()
    _ = depot.plan_run()
    tab = depot.kim.open_tab("/dock")
    tab.click("Offer to stay open")
    expect tab.value("Stay open until") == "11:20"
    tab.type("Stay open until", "11:00")
    tab.click("Make the offer")
    expect tab.is_visible("Choose a time after your dock closes, by up to twelve hours.")
    expect tab.value("Stay open until") == "11:00"
  })
}

test "a receiver changes their usual hours, and planned deliveries are adjusted" {
  play(() => {
    depot = Depot()
    _ = depot.plan_run()
    depot.replan(depot.plan_run(), plan => plan.stops.reverse())
    tab = depot.kim.open_tab("/dock")
    expect tab.texts(css(".figure")) == ["09:25", "11:10"]
    tab.click("Change usual hours")
    tab.type("Dock closes", "14:00")
    tab.click("Save")
    expect tab.has_text(css("hgroup"), "Usually receives 06:00–14:00")
    expect tab.is_visible("You're open 06:00–14:00. Unloading should end at 11:20.")
  })
}

test "a dock that's open around the clock isn't missed when a delay runs past midnight" {
  play(() => {
    (depot, all_day) = (Depot(), between("00:00", "00:00"))
    _ = depot.kim.send(
      Server.dock.set_hours(depot.kingsway, Edit.of(between("06:00", "11:15"), all_day))
    )
    id = depot.plan_run()
    depot.drive(id, ["23:00"])
    depot.replan(id, plan => { plan.stops[2].hours = all_day })
    tab = depot.kim.open_tab("/dock")
    expect tab.texts(css(".badge, .figure")) == ["Always open", "00:50"]
    expect not tab.is_visible("Offer to stay open")
    terms = depot.kim.send(Server.dock.my_store()).deliveries[0].terms
    expect depot.kim.send(offer(calls.Seen.of(terms), "01:00")) fails e
      and e.message.contains("always open")
  })
}

test "drivers and receivers see runs from yesterday to a week ahead, and older ones that are open" {
  play(() => {
    depot = Depot()
    for (day, is_called_off) in [(1, false), (2, true), (3, true), (11, false), (12, false)] {
      id = depot.plan_run()
      depot.replan(id, plan => { plan.day.day = day })
      if is_called_off { depot.call_off(id) }
    }

    wait(72h)
    expect depot.kim.send(Server.dock.my_store()).deliveries.map(it => it.day.day).sorted()
      == [1, 3, 11]
    expect depot.dan.send(Server.cab.my_runs()).runs.map(it => it.run.day.day).sorted()
      == [1, 3, 11]
  })
}
