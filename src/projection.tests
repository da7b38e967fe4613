// A truck that sets out at 0 reaches the second dock at 70, and waits 20 minutes for it to open.
const three_docks = [
  Leg { driving: 30, opens: 0, unloading: 20 },
  Leg { driving: 20, opens: 90, unloading: 10 },
  Leg { driving: 15, opens: 0, unloading: 10 },
]

fn arrivals(start: Minute, now: Minute = 0) -> List<Minute> {
  project(start, three_docks, now).map(timing => timing.arrives)
}

test "an early truck waits for the dock to open" {
  expect project(0, three_docks, 0)[1] == Timing { arrives: 70, starts: 90, leaves: 100 }
}

test "a wait absorbs as much delay as it lasts, and the rest is carried on" {
  expect arrivals(0) == [30, 70, 115]
  expect arrivals(20) == [50, 90, 115]
  expect arrivals(35) == [65, 105, 130]
}

test "a truck that's overdue to leave a dock delays the stops after it" {
  expect arrivals(0, now: 80) == [30, 100, 125]
}

expect project(0, [], 0).is_empty()
expect [599, 600, 601].map(arrives => minutes_missed(arrives, 600)) == [0, 0, 1]
