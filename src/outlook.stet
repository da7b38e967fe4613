// A run's outlook: when its truck is expected at each stop, and which stores' hours it will miss.
import ../share/plan { Link }
import ./projection { Minute, Timing, minutes_missed, project }
import ./run { CheckIn, Run, Schedule, Stop }

pub table Status | is_ahead: Bool {
  in_time        | true
  kept_open      | true  // It's only in time because of the store's offer.
  will_miss      | true
  delivered      | false
  not_delivered  | false
  called_off     | false
}

// `closes` counts any offer, and `missed_by` is 0 unless the stop will be missed.
pub data StopOutlook {
  stop: Stop,
  planned: Timing,
  expected: Timing,
  closes: Minute,
  status: Status,
  missed_by: Int,
}

// The board lists runs in this order.
pub type Verdict = at_risk | no_word | saved | on_track | finished | called_off

// All that a run passes on to its follower, which says nothing of its stores. `leaves` is when the
// truck left its last stop, or is expected to.
pub data Ending { leaves: Minute, has_finished: Bool, is_quiet: Bool }

// The run before a follower that hasn't left.
pub data EarlierTrip { ending: Ending, due_back: Minute, ready: Minute }

pub fn Ending.followed_by(self, link: Link) -> EarlierTrip {
  claim result.ending == self and result.due_back == @leaves + link.driving
  claim result.ready == @leaves + link.driving + link.reloading

  due_back = @leaves + link.driving
  EarlierTrip { ending: self, due_back, ready: due_back + link.reloading }
}

pub spec fn Ending.tells_finish_of(self, run: Run) -> Bool {
  match run.check_ins.get(run.schedule.stops.size) {
    some(last) if not run.is_called_off => @has_finished and @leaves == last.left_at
    _ => not @has_finished
  }
}

// `departs` is when the truck left the depot, or else the soonest that it's expected to. Nobody
// knows where a quiet run's truck is, so nobody is reassured about it.
pub type Outlook {
  pub readonly earlier: EarlierTrip?,
  pub readonly departs: Minute,
  pub readonly stops: List<StopOutlook>,
  pub readonly overdue: Int,
  pub readonly is_quiet: Bool,
  pub readonly verdict: Verdict,
}

const max_minutes_overdue = 15

// `offers` has the time that each stop's store has offered to stay open until, if it has. For a run
// as it's saved, `trips.outlook_of` finds those, and the earlier trip.
pub fn of_run(run: Run, earlier: EarlierTrip?, offers: [Minute?], now: Minute) -> Outlook {
  require offers.size == run.schedule.stops.size
  claim result.earlier == earlier and is_outlook(result.stops, run, earlier, offers, now)
  claim result.is_quiet == has_gone_quiet(run, earlier, now)

  // A run is never shown as safe while one of its stops will be missed.
  claim if not run.has_ended() {
    (result.verdict is :at_risk) == any stop in result.stops { stop.status is :will_miss }
  }

  claim if not run.has_ended() and result.verdict is not :at_risk {
    (result.verdict is :no_word) == result.is_quiet
  }

  claim if not run.has_ended() and result.verdict is not :at_risk | :no_word {
    (result.verdict is :saved) == any stop in result.stops { stop.status is :kept_open }
  }

  claim (result.verdict is :called_off) == run.is_called_off
  claim (result.verdict is :finished) == (run.has_ended() and not run.is_called_off)

  stops = of_stops(run, earlier, offers, now)
  overdue = minutes_overdue(run, earlier, stops, now)
  is_quiet =
    overdue > max_minutes_overdue or (run.is_yet_to_leave() and earlier?.ending.is_quiet == true)
  verdict = verdict_on(run, stops, is_quiet)
  Outlook { earlier, departs: leaves_depot(run, earlier, now), stops, overdue, is_quiet, verdict }
}

pub fn Outlook.ending(self) -> Ending {
  last = @stops.last() else panic("a saved run has a stop")
  Ending { leaves: last.expected.leaves, has_finished: @verdict is :finished, is_quiet: @is_quiet }
}

// No offer moves an arrival, so this needs none.
pub fn ending_of(run: Run, earlier: EarlierTrip?, now: Minute) -> Ending {
  claim result.tells_finish_of(run)
  claim result.is_quiet == has_gone_quiet(run, earlier, now)

  of_run(run, earlier, List.filled(run.schedule.stops.size, none), now).ending()
}

fn of_stops(run: Run, earlier: EarlierTrip?, offers: [Minute?], now: Minute) -> List<StopOutlook> {
  require offers.size == run.schedule.stops.size
  claim result.size == offers.size
  claim is_outlook(result, run, earlier, offers, now)

  stops = run.schedule.stops
  planned = project(run.schedule.departs, stops.map(it => it.leg()), run.schedule.departs)
  expected = past_timings(run) + timings_ahead(run, earlier, now)
  List.filled_by(
    stops.size,
    i => judge(stops[i], planned[i], expected[i], offers[i], outcome(run, i)),
  )
}

fn stops_behind(run: Run) -> Int { (run.check_ins.size - 1).clamp(0, run.schedule.stops.size) }

// Only the times of leaving are known. The rest are estimates, which are just for drawing.
fn past_timings(run: Run) -> List<Timing> {
  List.filled_by(stops_behind(run), i => {
    (stop, leaves) = (run.schedule.stops[i], run.check_ins[i + 1].left_at)
    arrives = min(run.check_ins[i].left_at + stop.driving, leaves)
    Timing { arrives, starts: stop.opening.opens.clamp(arrives, leaves), leaves }
  })
}

fn timings_ahead(run: Run, earlier: EarlierTrip?, now: Minute) -> List<Timing> {
  legs = run.schedule.stops[stops_behind(run)..].map(it => it.leg())
  start = match run.check_ins.last() {
    some(latest) => latest.left_at + run.minutes_lost()
    none => leaves_depot(run, earlier, now)
  }

  project(start, legs, now)
}

fn leaves_depot(run: Run, earlier: EarlierTrip?, now: Minute) -> Minute {
  run.check_ins.first()?.left_at else max(due_out(run, earlier), now)
}

fn due_out(run: Run, earlier: EarlierTrip?) -> Minute {
  proved require not run.has_started()

  max(run.held_until(), earlier?.ready else run.held_until())
}

// What became of a stop, or none if it's still ahead.
fn outcome(run: Run, position: Int) -> Status? {
  match run.check_ins.get(position + 1) {
    some(check_in) => if check_in.is_delivered { :delivered } else { :not_delivered }
    none => if run.is_called_off { :called_off } else { none }
  }
}

fn judge(
  stop: Stop,
  planned: Timing,
  expected: Timing,
  offer: Minute?,
  settled: Status?,
) -> StopOutlook {
  // A stop that's ahead is flagged just when the truck would find its dock shut. It's then missed
  // by the minutes from the store's last word to the arrival.
  spec is_shut =
    expected.arrives > stop.opening.closes and (offer is none or expected.arrives > (offer else 0))
  claim if settled is none { (result.status is :will_miss) == is_shut }
  claim if settled is none and is_shut {
    max(stop.opening.closes, offer else stop.opening.closes) + result.missed_by == expected.arrives
  } else {
    result.missed_by == 0
  }

  closes = max(stop.opening.closes, offer else stop.opening.closes)
  missed_by = if settled is none { minutes_missed(expected.arrives, closes) } else { 0 }
  status = settled else prospect(missed_by > 0, expected.arrives > stop.opening.closes)
  StopOutlook { stop, planned, expected, closes, status, missed_by }
}

table prospect(is_missed: Bool, is_after_hours: Bool) -> Status {
  true  | _     => :will_miss
  false | true  => :kept_open
  false | false => :in_time
}

fn verdict_on(run: Run, stops: [StopOutlook], is_quiet: Bool) -> Verdict {
  if run.is_called_off { return :called_off }
  if run.has_ended() { return :finished }
  if stops.any(it => it.status is :will_miss) { return :at_risk }
  if is_quiet { return :no_word }
  if stops.any(it => it.status is :kept_open) { :saved } else { :on_track }
}

// How long ago the driver should have checked in. The outlook is less sure the longer that is.
fn minutes_overdue(run: Run, earlier: EarlierTrip?, stops: [StopOutlook], now: Minute) -> Int {
  next = stops.first_where(it => it.status.is_ahead) else return 0
  due = if run.has_started() {
    next.expected.starts + next.stop.unloading
  } else {
    due_out(run, earlier)
  }

  max(0, now - due)
}

// ## What an outlook has to say
// These follow NOTES.md, and call none of the code above.

pub spec fn is_outlook(
  shown: [StopOutlook],
  run: Run,
  earlier: EarlierTrip?,
  offers: [Minute?],
  now: Minute,
) -> Bool {
  shown.size == run.schedule.stops.size and offers.size == shown.size and every i in 0..shown.size {
    shown[i].stop == run.schedule.stops[i]
      and if i + 1 < run.check_ins.size {
        is_left_behind(shown[i], run.check_ins[i + 1])
      } else if run.is_called_off {
        shown[i].status is :called_off and shown[i].missed_by == 0
      } else {
        is_timed_from(shown[i], sets_out(shown, run, earlier, i, now), now)
          and is_judged(shown[i], offers[i])
      }
  }
}

spec fn is_left_behind(shown: StopOutlook, check_in: CheckIn) -> Bool {
  shown.expected.leaves == check_in.left_at
    and shown.missed_by == 0
    and if check_in.is_delivered {
      shown.status is :delivered
    } else {
      shown.status is :not_delivered
    }
}

// When the drive to a stop that's still ahead begins. A hold-up counts as a later start.
spec fn sets_out(
  shown: [StopOutlook],
  run: Run,
  earlier: EarlierTrip?,
  position: Int,
  now: Minute,
) -> Int {
  if position >= run.check_ins.size and 0 < position <= shown.size {
    return shown[position - 1].expected.leaves
  }

  match run.check_ins.last() {
    some(latest) => latest.left_at + run.holdup
    none => max(max(run.schedule.departs + run.holdup, now), earlier?.ready else now)
  }
}

spec fn is_timed_from(shown: StopOutlook, start: Int, now: Minute) -> Bool {
  (stop, timing) = (shown.stop, shown.expected)
  timing.arrives == start + stop.driving
    and timing.starts == max(timing.arrives, stop.opening.opens)
    and timing.leaves == max(timing.starts + stop.unloading, now)
}

spec fn is_judged(shown: StopOutlook, offer: Minute?) -> Bool {
  (arrives, usual_close) = (shown.expected.arrives, shown.stop.opening.closes)
  shown.closes == max(usual_close, offer else usual_close)
    and shown.missed_by == max(0, arrives - shown.closes)
    and match shown.status {
      :in_time => arrives <= usual_close
      :kept_open => usual_close < arrives <= shown.closes
      :will_miss => shown.closes < arrives
      else => false
    }
}

// Whether a run's next check-in is more than 15 minutes overdue, or it's waiting for a quiet run.
pub spec fn has_gone_quiet(run: Run, earlier: EarlierTrip?, now: Minute) -> Bool {
  if run.is_called_off { return false }
  if run.check_ins.size == 0 and earlier is some(trip) {
    if trip.ending.is_quiet { return true }
    if now <= trip.ready + 15 { return false }
  }

  stop = run.schedule.stops.get(max(0, run.check_ins.size - 1)) else return false
  due = match run.check_ins.last() {
    some(latest) =>
      max(latest.left_at + run.holdup + stop.driving, stop.opening.opens) + stop.unloading
    none => run.schedule.departs + run.holdup
  }

  now > due + 15
}

// A run is quiet just when its check-in is that late, whatever the stores have offered. So nobody
// is told that it's on track or saved.
pub proof fn silence_reassures_nobody(
  run: Run,
  earlier: EarlierTrip?,
  offers: [Minute?],
  now: Minute,
) {
  require offers.size == run.schedule.stops.size
  claim if of_run(run, earlier, offers, now) returns shown {
    shown.is_quiet == has_gone_quiet(run, earlier, now)
      and if has_gone_quiet(run, earlier, now) { shown.verdict is :at_risk | :no_word }
  }
}

// A driver at the depot who says that they need more minutes gets them all, even if the plan is
// then changed.
pub proof fn no_truck_is_expected_out_early(
  run: Run,
  earlier: EarlierTrip?,
  minutes: Int,
  reported_at: Minute,
  next: Schedule,
  now: Minute,
) {
  require run.check_ins.size == 0 and minutes > 0
  claim if run.with_holdup(minutes, reported_at) returns held {
    leaves_depot(held, earlier, now) >= reported_at + minutes
      and if held.with_schedule(next) returns moved {
        leaves_depot(moved, earlier, now) >= reported_at + minutes
      }
  }
}

// Whatever any store offers, the truck is expected at every stop at the same time.
pub proof fn offers_move_no_arrival(
  run: Run,
  earlier: EarlierTrip?,
  offers: [Minute?],
  other_offers: [Minute?],
  now: Minute,
  stop: Int,
) {
  require offers.size == other_offers.size == run.schedule.stops.size and 0 <= stop < offers.size
  claim if of_stops(run, earlier, offers, now) returns shown
      and of_stops(run, earlier, other_offers, now) returns other {
    if shown[stop].status.is_ahead { other[stop].expected == shown[stop].expected }
  }

  if stop > 0 {
    offers_move_no_arrival(run, earlier, offers, other_offers, now, stop - 1)
  }
}

// A store that stays open for the minutes that it's asked for isn't missed, whatever the others
// answer. With a minute less, it still is.
pub proof fn what_is_asked_is_just_enough(
  run: Run,
  earlier: EarlierTrip?,
  offers: [Minute?],
  answers: [Minute?],
  now: Minute,
  stop: Int,
) {
  require offers.size == answers.size == run.schedule.stops.size and 0 <= stop < offers.size
  claim if of_stops(run, earlier, offers, now) returns asked
      and of_stops(run, earlier, answers, now) returns answered {
    if asked[stop].status is :will_miss {
      (answered[stop].status is :kept_open)
        == (answers[stop] is some(until) and until >= asked[stop].closes + asked[stop].missed_by)
    } else if answers[stop] == offers[stop] {
      answered[stop].status == asked[stop].status
    }
  }

  // The truck comes at the same time either way, so only this store's own answer matters.
  offers_move_no_arrival(run, earlier, offers, answers, now, stop)
}

// A run's follower goes by the same time for its last stop as its own screens show, whatever its
// stores have offered.
pub proof fn a_run_ends_as_shown(run: Run, earlier: EarlierTrip?, offers: [Minute?], now: Minute) {
  require offers.size == run.schedule.stops.size > 0 and not run.is_called_off
  claim if of_run(run, earlier, offers, now) returns shown
      and ending_of(run, earlier, now) returns ending {
    ending.leaves == shown.stops[offers.size - 1].expected.leaves and ending == shown.ending()
  }

  offers_move_no_arrival(run, earlier, offers, List.filled(offers.size, none), now, offers.size - 1)
}

// No store is told to expect a truck that's still on its earlier trip, driving back or being
// loaded.
pub proof fn no_truck_is_in_two_places(
  run: Run,
  before: Ending,
  link: Link,
  offers: [Minute?],
  now: Minute,
  stop: Int,
) {
  require run.is_yet_to_leave()
    and offers.size == run.schedule.stops.size
    and 0 <= stop < offers.size
  claim if before.followed_by(link) returns trip
      and of_stops(run, trip, offers, now) returns shown {
    shown[stop].expected.arrives > before.leaves + link.driving + link.reloading
  }

  if stop > 0 {
    no_truck_is_in_two_places(run, before, link, offers, now, stop - 1)
  }
}
