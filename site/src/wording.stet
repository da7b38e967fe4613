// The words and colors for an outlook. They're the same on every screen, except for a quiet run.
import ../../src/outlook { Status, Verdict }
import ../../src/run_view { RunView, StopView, Time }

pub fn minutes_text(minutes: Int) -> Text {
  if minutes < 120 { return "{minutes} min" }
  if minutes % 60 == 0 { "{minutes / 60} h" } else { "{minutes / 60} h {minutes % 60} min" }
}

pub fn other_stores_text(count: Int) -> Text { count.with_noun("other store", "other stores") }

// How a stop's arrival compares with the plan. One that's in doubt isn't called on schedule or
// ahead.
pub fn delay_text(stop: StopView, place: Place) -> Text? {
  minutes = stop.arrives.minute - stop.planned.minute
  if is_in_doubt(stop, place) and minutes <= 0 { return none }
  if minutes == 0 { return "on schedule" }
  "{minutes_text(minutes.abs())} {if minutes > 0 { "behind" } else { "ahead" }}"
}

pub table verdict_label(verdict: Verdict) -> Str {
  :at_risk    => "At risk"
  :no_word    => "No word"
  :saved      => "Saved"
  :on_track   => "On track"
  :finished   => "Finished"
  :called_off => "Called off"
}

pub table verdict_tone(verdict: Verdict) -> Literal {
  :at_risk                 => "danger"
  :no_word                 => "quiet"
  :saved                   => "warning"
  :on_track                => "success"
  :finished or :called_off => "muted"
}

pub fn stop_tone(stop: StopView) -> Literal {
  if stop.is_unconfirmed { "quiet" } else { status_tone(stop.status) }
}

table status_tone(status: Status) -> Literal {
  :will_miss or :not_delivered => "danger"
  :kept_open                   => "warning"
  :in_time                     => "success"
  :delivered or :called_off    => "muted"
}

pub fn is_ahead(stop: StopView) -> Bool { stop.status is :in_time | :kept_open | :will_miss }

pub fn offered_until(stop: StopView) -> Time? {
  if stop.reply is :offered(_, until) { until } else { none }
}

pub fn status_text(stop: StopView) -> Text {
  if stop.is_unconfirmed { return not_confirmed }
  closes = offered_until(stop) else stop.closes
  match stop.status {
    :in_time if stop.hours.is_all_day() => "Always open"
    :in_time if stop.wait > 0 => "Waits {minutes_text(stop.wait)}"
    :in_time => "{minutes_text(closes.minute - stop.arrives.minute)} to spare"
    :kept_open => "Kept open until {closes.clock}"
    :will_miss => "Misses by {minutes_text(stop.missed_by)}"
    :delivered => "Delivered"
    :not_delivered => "Not delivered"
    :called_off => "Called off"
  }
}

// When the truck is expected, or when it left.
pub fn time_text(stop: StopView) -> Text {
  match stop.status {
    :in_time | :kept_open | :will_miss => stop.arrives.clock
    :delivered | :not_delivered => "Left {stop.leaves.clock}"
    :called_off => "–"
  }
}

pub fn reply_text(stop: StopView) -> Text {
  match stop.reply {
    :no_receiver => "It has no receiver to ask"
    :unanswered => "No answer yet"
    :declined(name) => "{name} can't stay"
    :offered(name, until) => "{name} has offered until {until.clock}"
  }
}

// Where the truck is, and how its next arrival compares with the plan.
pub fn progress_text(run: RunView) -> Text {
  next = run.stops.first_where(it => is_ahead(it))
    else return "{run.stops.count(it => it.status is :delivered)} of {run.stops.size} delivered"

  position = if run.check_ins == 0 {
    "Due out at {run.planned_departure.clock}"
  } else {
    "Left for {next.name}"
  }

  delay = delay_text(next, :run_heading) else return position
  "{position}, {delay}"
}

// ## Quiet runs
// The screens differ here on purpose, as rules 29 to 31 of NOTES.md say. A dispatcher or a driver
// sees the run's verdict beside its stops. A receiver doesn't, so their one stop has to say it all.

// Where a stop is described.
pub type Place = run_heading | stop_table | receivers_card

fn is_in_doubt(stop: StopView, place: Place) -> Bool {
  stop.is_run_quiet and match place {
    :run_heading | :receivers_card => true  // These speak for the whole run.
    :stop_table => stop.has_driver_left
  }
}

// Every screen says this of the stop that the driver has left for, unless it will be missed.
const not_confirmed = "Not confirmed"

// "Not confirmed" takes the place of the words that would have counted a store's offer.
pub fn unconfirmed_offer_text(stop: StopView) -> Text? {
  if not stop.is_unconfirmed { return none }
  offered_until(stop).map(until => "Offered until {until.clock}")
}

// A dispatcher or a driver reads this in place of "Saved by" those stores.
pub fn quiet_rescue_text(stores: Str) -> Text {
  "{stores} offered to stay open, but there's no word from the driver"
}

// The words and the tone. A later stop says "No word", where others see its minutes to spare.
pub fn receivers_badge(stop: StopView) -> (Text, Literal) {
  if stop.is_run_quiet and not stop.is_unconfirmed and stop.status is :in_time {
    (verdict_label(:no_word), verdict_tone(:no_word))
  } else {
    (status_text(stop), stop_tone(stop))
  }
}

// Every receiver who's still waiting reads this.
pub const quiet_notice = "There's no word from the driver."

// A receiver reads this in place of being told that their delivery is in time or saved.
pub fn quiet_outlook_text(other_misses: Int) -> Text {
  if other_misses == 0 { return "The truck may come later than expected." }
  "The truck may come later than expected, and the run needs more time from {other_stores_text(other_misses)}."
}
