// A run as it's saved: one truck's trip from the depot to its stores.
import time { Date }
import zone { Zone }
import server/store
import ../share/holdups
import ../share/hours { Hours }
import ../share/plan { DrivingTime, Link, PlannedStop, TruckName }
import ../share/supermarket { UnloadingTime }
import ./depot_time
import ./projection { Leg, Minute }

// A stop's hours on one day, as points in time.
pub data Opening { opens: Minute, closes: Minute }

pub fn Opening.contains(self, minute: Minute) -> Bool { @opens <= minute <= @closes }

// Openings that only touch don't overlap.
pub fn Opening.overlaps(self, other: Opening) -> Bool {
  @opens < other.closes and other.opens < @closes
}

// This is only positive for a minute that's outside the opening.
pub fn Opening.distance_from(self, minute: Minute) -> Int { max(@opens - minute, minute - @closes) }

// `opening` is when the stop's `hours` fall on this run. The rules judge the hours and the sums use
// the opening, so other modules can't set either, and get both from `new` or `with_hours`.
pub type Stop {
  pub readonly store_id: Text,
  pub readonly driving: DrivingTime,
  pub readonly unloading: UnloadingTime,
  pub readonly hours: Hours,
  pub readonly opening: Opening,
}

pub Stop is store.Row { opening as "window" }

// The truck is planned to leave for this stop at `left`.
pub fn Stop.new(planned: PlannedStop, depot: Zone, left: Minute) -> Stop {
  claim depot_time.is_opening(depot, result.hours, result.opening)

  PlannedStop { store_id, driving, unloading, hours } = planned
  opening = depot_time.nearest_opening(depot, hours, left + driving)
  Stop { store_id, driving, unloading, hours, opening }
}

// The truck is planned to reach this stop at `arrives`.
pub fn Stop.with_hours(self, hours: Hours, depot: Zone, arrives: Minute) -> Stop {
  claim depot_time.is_opening(depot, result.hours, result.opening)

  Stop { ..self, hours, opening: depot_time.opening_replacing(depot, hours, arrives, @opening) }
}

pub fn Stop.with_times(self, driving: DrivingTime, unloading: UnloadingTime) -> Stop {
  Stop { ..self, driving, unloading }
}

pub fn Stop.as_planned(self) -> PlannedStop {
  PlannedStop { store_id: @store_id, driving: @driving, unloading: @unloading, hours: @hours }
}

// A store's usual hours, before and after they're changed.
pub data NewHours { store_id: Text, was: Hours, usual: Hours }

// The part of a run that the dispatcher decides. No store has two stops.
pub data Schedule {
  truck: TruckName,
  driver_id: Text,
  day: Date,
  departs: Minute,
  stops: List<Stop>,
  follows: Link? = none,
}

pub data CheckIn { left_at: Minute, is_delivered: Bool }

pub data Run {
  schedule: Schedule,

  // The first is from the depot. So the check-in at each position is the one for leaving *for* the
  // stop at that position, and the next is the one for leaving it.
  check_ins: List<CheckIn> = [],

  // The driver's report of a hold-up, or 0 if none stands. Read it with `minutes_lost` on the road,
  // and with `held_until` at the depot, where it's counted from the planned departure.
  holdup: Int = 0,
  is_called_off: Bool = false,
}

pub fn Stop.leg(self) -> Leg {
  Leg { driving: @driving, opens: @opening.opens, unloading: @unloading }
}

// ## Hold-ups

pub fn Run.has_standing_report(self) -> Bool { holdups.has_standing_report(@holdup) }

// The minutes that the driver says they've lost since their last check-in.
pub fn Run.minutes_lost(self) -> Int {
  proved require @has_started()

  @holdup
}

// When the driver says that they can leave the depot, or else the planned departure.
pub fn Run.held_until(self) -> Minute {
  proved require not @has_started()

  @schedule.departs + @holdup
}

// A report replaces the last, and one of no minutes clears it. At the depot, the minutes count from
// `from` if that's after the planned departure.
pub fn Run.with_holdup(self, minutes: Int, from: Minute) -> Run {
  already_late = if minutes == 0 or @has_started() { 0 } else { max(0, from - @schedule.departs) }
  Run { ..self, holdup: already_late + minutes }
}

// A truck that's held up at the depot still can't leave until the time that its driver gave.
pub fn Run.with_schedule(self, schedule: Schedule) -> Run {
  moved_by = schedule.departs - @schedule.departs
  holdup = if @holdup == 0 or moved_by == 0 { @holdup } else { max(0, @holdup - moved_by) }
  Run { ..self, schedule, holdup }
}

// ## Questions about a run
// The rules and the mutations share these, so only their claims would notice a mistake.

pub spec fn Run.calls_at(self, store_id: Str) -> Bool {
  any stop in @schedule.stops { stop.store_id == store_id }
}

pub fn Run.has_started(self) -> Bool { not @check_ins.is_empty() }

pub fn Run.has_ended(self) -> Bool {
  // Unless it's called off, a run goes on until the driver has left the depot and every stop.
  claim result
    == (@is_called_off
      or every place in 0..=@schedule.stops.size { @check_ins.get(place) is not none })

  @is_called_off or @check_ins.size > @schedule.stops.size
}

// A follower that's called off no longer counts as one.
pub fn Run.link(self) -> Link? {
  if @is_called_off { none } else { @schedule.follows }
}

pub fn Run.is_yet_to_leave(self) -> Bool { @check_ins.is_empty() and not @is_called_off }

// Once a follower has left, the run before makes no difference to it.
pub fn Run.awaited_link(self) -> Link? {
  claim result == if @check_ins.size > 0 or @is_called_off { none } else { @schedule.follows }

  if @is_yet_to_leave() { @schedule.follows } else { none }
}

pub spec fn Run.follows(self, run_id: Str) -> Bool {
  not @is_called_off and @schedule.follows is some(link) and link.run_id == run_id
}

// The stops that the driver has left for, including those that they've left behind.
pub fn Run.fixed_stops(self) -> [Stop] {
  @schedule.stops[..min(@check_ins.size, @schedule.stops.size)]
}

pub fn Run.has_left_for(self, store_id: Str) -> Bool {
  claim result == any i in 0..@schedule.stops.size {
    @schedule.stops[i].store_id == store_id and i < @check_ins.size
  }

  @fixed_stops().any(stop => stop.store_id == store_id)
}

pub fn Run.can_change_stop_at(self, store_id: Str) -> Bool {
  claim result
    == (not @is_called_off
      and @check_ins.size <= @schedule.stops.size
      and every i, stop in @schedule.stops { stop.store_id != store_id or i >= @check_ins.size })

  not @has_ended() and not @has_left_for(store_id)
}

// Whether a new schedule drops a stop that's still to come, or changes its hours.
pub fn Run.loses_stop(self, stop: Stop, next: Schedule) -> Bool {
  spec is_fixed = any i, own in @schedule.stops {
    own.store_id == stop.store_id and i < @check_ins.size
  }

  spec is_gone = every other in next.stops {
    other.store_id != stop.store_id or other.hours != stop.hours or other.opening != stop.opening
  }

  claim result == (is_gone and not is_fixed)

  not @has_left_for(stop.store_id) and not next.has_opening_of(stop)
}

// Whether this schedule calls at the same store as `stop`, with the same hours and opening.
pub fn Schedule.has_opening_of(self, stop: Stop) -> Bool {
  claim result == any kept in @stops {
    (kept.store_id, kept.hours, kept.opening) == (stop.store_id, stop.hours, stop.opening)
  }

  @stops.any(
    own => own.store_id == stop.store_id and own.hours == stop.hours and own.opening == stop.opening
  )
}

// Whether this schedule already has `stop`, for a run on `day`. A dock that's always open has the
// same opening on every day, so there the opening can't tell.
pub fn Schedule.has_planned(self, stop: Stop, day: Date) -> Bool {
  spec is_always_open = (stop.hours.opens.hour, stop.hours.opens.minute)
    == (stop.hours.closes.hour, stop.hours.closes.minute)
  claim result == (@has_opening_of(stop) and if is_always_open { day == @day })

  @has_opening_of(stop) and (day == @day or not stop.hours.is_all_day())
}

// Whether a new schedule leaves alone all that the driver has already set out to do.
pub fn Run.is_continued_by(self, next: Schedule) -> Bool {
  spec keeps_start = next.day == @schedule.day and next.departs == @schedule.departs
  spec keeps_stops = every i in 0..min(@check_ins.size, @schedule.stops.size) {
    next.stops.get(i) == @schedule.stops[i]
  }

  claim result == (@check_ins.size == 0 or (keeps_start and keeps_stops))

  if not @has_started() { return true }
  fixed = @fixed_stops()
  next.day == @schedule.day
    and next.departs == @schedule.departs
    and next.stops.size >= fixed.size
    and next.stops[..fixed.size] == fixed
}
