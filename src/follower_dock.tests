// What a receiver is told about a run that follows another.
import test_tabs { css }
import server/scenarios
import ./depot { leaving, shown_departure, wait_until }
import ./main { play }
import ./two_trips { TwoTrips }

with scenarios, test_tabs

// What Eli reads in these parts of the screen.
fn elis_texts(trips: TwoTrips, parts: Str) -> List<Text> {
  tab = trips.eli.open_tab("/dock")
  texts = tab.texts(css(parts))
  for secret in ["Mill Lane", "Quayside", "Kingsway", "Harbor", trips.a] {
    expect not tab.received_text().contains(secret)
  }

  tab.close()
  texts
}

test "a receiver is told that the truck is on an earlier trip, until that has finished" {
  play(() => {
    trips = TwoTrips()
    expect elis_texts(trips, ".progress") == ["Mar 1 · Dan · The truck is on an earlier trip"]
    trips.depot.drive(trips.a, ["10:00", "10:50", "11:25"])
    expect elis_texts(trips, ".progress, .figure, .answer strong") == [
      "Mar 1 · Dan · The truck is on an earlier trip",
      "13:50",
      "You could save this run by staying open 5 min longer.",
    ]

    trips.depot.drive(trips.a, ["12:00"])
    expect elis_texts(trips, ".progress") == ["Mar 1 · Dan · On its way back to the depot"]
    wait_until("12:30")
    expect elis_texts(trips, ".progress") == ["Mar 1 · Dan · Still at the depot"]
    trips.depot.dan.send(leaving(shown_departure(trips.depot.dan, trips.b)))
    expect elis_texts(trips, ".progress") == ["Mar 1 · Dan · 1 stop before yours"]
  })
}

test "a receiver is told that there's no word from the driver on the earlier trip" {
  play(() => {
    trips = TwoTrips()
    trips.depot.drive(trips.a, ["09:00", "09:50", "10:45"])
    wait_until("11:36")
    expect elis_texts(trips, ".progress, .badge, p.quiet, .answer p") == [
      "Mar 1 · Dan · The truck is on an earlier trip",
      "No word",
      "There's no word from the driver.",
      "The truck may come later than expected.",
    ]
  })
}
