// How a truck's delay carries through its stops. This knows nothing of stores, people or clocks.

// A point in time, in whole minutes since 1970.
pub type Minute = Int

// The drive to a dock, and the unloading there. Both are in minutes.
pub data Leg { driving: Int, opens: Minute, unloading: Int }

// A truck's time at one dock. It waits from when it `arrives` until unloading `starts`.
pub data Timing { arrives: Minute, starts: Minute, leaves: Minute }

pub fn Timing.wait(self) -> Int { @starts - @arrives }

// Returns the timing of each leg for a truck that sets out at `start`. Its driver hasn't checked
// in from any of these docks, so it can't leave one before `now`.
pub fn project(start: Minute, legs: [Leg], now: Minute) -> List<Timing> {
  claim is_projection(result, start, legs, now)

  var timings = List<Timing>(), left = start
  for leg in legs {
    arrives = left + leg.driving
    starts = max(arrives, leg.opens)
    left = max(starts + leg.unloading, now)
    timings.push(Timing { arrives, starts, leaves: left })
  }

  timings
}

spec fn is_projection(timings: [Timing], start: Minute, legs: [Leg], now: Minute) -> Bool {
  timings.size == legs.size and every i in 0..legs.size {
    timings[i].arrives == (if i == 0 { start } else { timings[i - 1].leaves }) + legs[i].driving
      and timings[i].starts == max(timings[i].arrives, legs[i].opens)
      and timings[i].leaves == max(timings[i].starts + legs[i].unloading, now)
  }
}

// How long a truck spends at a dock without unloading.
spec fn idle_time(timing: Timing, leg: Leg) -> Int {
  timing.leaves - timing.arrives - leg.unloading
}

spec fn idle_before(timings: [Timing], legs: [Leg], stop: Int) -> Int {
  if stop <= 0 or stop > timings.size or stop > legs.size { return 0 }
  idle_before(timings, legs, stop - 1) + idle_time(timings[stop - 1], legs[stop - 1])
}

// A truck that sets out late reaches each stop late by that delay, less all the time that it would
// have stood waiting at earlier docks. So a delay never grows, and never makes a truck early.
pub proof fn waits_absorb_delay(
  on_time: [Timing],
  late: [Timing],
  start: Minute,
  late_start: Minute,
  legs: [Leg],
  now: Minute,
  stop: Int,
) {
  require is_projection(on_time, start, legs, now) and is_projection(late, late_start, legs, now)
  require start <= late_start and 0 <= stop < legs.size
  claim late[stop].arrives - on_time[stop].arrives
    == max(0, late_start - start - idle_before(on_time, legs, stop))
  claim 0 <= late[stop].arrives - on_time[stop].arrives <= late_start - start

  if stop > 0 {
    waits_absorb_delay(on_time, late, start, late_start, legs, now, stop - 1)
  }
}

// By how many minutes a truck misses a dock's hours, which is 0 if it's in time.
pub fn minutes_missed(arrives: Minute, closes: Minute) -> Int {
  // Staying open that much longer is enough, and a store is never asked for more than it takes.
  claim result >= 0 and arrives <= closes + result
  claim result == 0 or arrives > closes + result - 1

  max(0, arrives - closes)
}
