// The words and colors for an outlook, which are the same on every screen.
import ../../src/outlook { Status, Verdict }
import ../../src/run_view { RunView, StopView, Time }

pub fn minutes_text(minutes: Int) -> Text {
  if minutes < 120 { return "{minutes} min" }
  if minutes % 60 == 0 { "{minutes / 60} h" } else { "{minutes / 60} h {minutes % 60} min" }
}

// How a stop's arrival compares with the plan. One that's in doubt isn't called on schedule or
// ahead.
pub fn delay_text(stop: StopView, is_in_doubt: Bool) -> Text? {
  minutes = stop.arrives.minute - stop.planned.minute
  if is_in_doubt and minutes <= 0 { return none }
  if minutes == 0 { return "on schedule" }
  "{minutes_text(minutes.abs())} {if minutes > 0 { "behind" } else { "ahead" }}"
}

pub table verdict_label(verdict: Verdict) -> Str {
  :at_risk    => "At risk"
  :no_word    => "No word"
  :saved      => "Saved"
  :on_track   => "On track"
  :finished   => "Finished"
  :called_off => "Called off"
}

pub table verdict_tone(verdict: Verdict) -> Literal {
  :at_risk                 => "danger"
  :no_word                 => "quiet"
  :saved                   => "warning"
  :on_track                => "success"
  :finished or :called_off => "muted"
}

pub fn stop_tone(stop: StopView) -> Literal {
  if stop.is_unconfirmed { "quiet" } else { status_tone(stop.status) }
}

table status_tone(status: Status) -> Literal {
  :will_miss or :not_delivered => "danger"
  :kept_open                   => "warning"
  :in_time                     => "success"
  :delivered or :called_off    => "muted"
}

pub fn is_ahead(stop: StopView) -> Bool { stop.status is :in_time | :kept_open | :will_miss }

pub fn offered_until(stop: StopView) -> Time? {
  if stop.reply is :offered(_, until) { until } else { none }
}

pub fn status_text(stop: StopView) -> Text {
  if stop.is_unconfirmed { return "Not confirmed" }
  closes = offered_until(stop) else stop.closes
  match stop.status {
    :in_time if stop.hours.is_all_day() => "Always open"
    :in_time if stop.wait > 0 => "Waits {minutes_text(stop.wait)}"
    :in_time => "{minutes_text(closes.minute - stop.arrives.minute)} to spare"
    :kept_open => "Kept open until {closes.clock}"
    :will_miss => "Misses by {minutes_text(stop.missed_by)}"
    :delivered => "Delivered"
    :not_delivered => "Not delivered"
    :called_off => "Called off"
  }
}

// When the truck is expected, or when it left.
pub fn time_text(stop: StopView) -> Text {
  match stop.status {
    :in_time | :kept_open | :will_miss => stop.arrives.clock
    :delivered | :not_delivered => "Left {stop.leaves.clock}"
    :called_off => "–"
  }
}

pub fn reply_text(stop: StopView) -> Text {
  match stop.reply {
    :no_receiver => "It has no receiver to ask"
    :unanswered => "No answer yet"
    :declined(name) => "{name} can't stay"
    :offered(name, until) => "{name} has offered until {until.clock}"
  }
}

// Where the truck is, and how its next arrival compares with the plan.
pub fn progress_text(run: RunView) -> Text {
  next = run.stops.first_where(it => is_ahead(it))
    else return "{run.stops.count(it => it.status is :delivered)} of {run.stops.size} delivered"

  place = if run.check_ins == 0 {
    "Due out at {run.planned_departure.clock}"
  } else {
    "Left for {next.name}"
  }

  delay = delay_text(next, next.is_run_quiet) else return place
  "{place}, {delay}"
}
