// The hours when a dock receives goods, as a clock on the wall shows them.
import time { TimeOfDay }

const minutes_a_day = 24 * 60

// Hours that close before they open run past midnight, and equal times mean around the clock.
pub data Hours { opens: TimeOfDay, closes: TimeOfDay }

fn minute_of_day(clock: TimeOfDay) -> Int { clock.hour * 60 + clock.minute }

// How long it is from one time until the clock next shows the other.
fn minutes_between(earlier: TimeOfDay, later: TimeOfDay) -> Int {
  (minute_of_day(later) - minute_of_day(earlier)).floor_mod(minutes_a_day)
}

pub fn Hours.is_all_day(self) -> Bool { minute_of_day(@opens) == minute_of_day(@closes) }

pub fn Hours.ends_next_day(self) -> Bool { minute_of_day(@closes) <= minute_of_day(@opens) }

fn Hours.length(self) -> Int {
  if @is_all_day() { minutes_a_day } else { minutes_between(@opens, @closes) }
}

pub spec fn Hours.is_open_at(self, minute: Int) -> Bool {
  (from, to) = (@opens.hour * 60 + @opens.minute, @closes.hour * 60 + @closes.minute)
  if from < to { from <= minute < to } else { minute >= from or minute < to }
}

// Whether `other` is all or part of these hours. If it isn't, it extends them.
pub fn Hours.covers(self, other: Hours) -> Bool {
  claim result == every minute in 0..minutes_a_day {
    if other.is_open_at(minute) { @is_open_at(minute) }
  }

  is_within = @is_all_day() or minutes_between(@opens, other.opens) + other.length() <= @length()

  // Hours that don't fit either open while these are shut, or are still open when these close.
  spec first = minute_of_day(other.opens)
  spec extra = if @is_open_at(first) { minute_of_day(@closes) } else { first }
  prove is_within or (other.is_open_at(extra) and not @is_open_at(extra))
  is_within
}

// A dock that's always open can be written with any time twice, so `==` can't tell.
pub fn Hours.is_same_as(self, other: Hours) -> Bool {
  claim result
    == every minute in 0..minutes_a_day { @is_open_at(minute) == other.is_open_at(minute) }

  @covers(other) and other.covers(self)
}

// What a stop's hours become when its store's usual hours change from `was` to `usual`.
pub fn Hours.adjusted(self, was: Hours, usual: Hours) -> Hours {
  // No truck is sent to a dock for a time when it's shut.
  claim usual.covers(result)

  claim if @is_same_as(was) { result == usual } else if usual.covers(self) { result == self }
  claim result == usual or result.is_all_shared_by(self, usual)
  claim every part: Hours {
    if not @is_same_as(was) and part.is_all_shared_by(self, usual) { result.is_same_as(part) }
  }

  if @is_same_as(was) { return usual }
  if usual.covers(self) { return self }
  if @covers(usual) { return usual }
  match (usual.includes(@opens), @includes(usual.opens)) {
    (true, false) => Hours { opens: @opens, closes: usual.closes }
    (false, true) => Hours { opens: usual.opens, closes: @closes }
    (false, false) => {
      // They share no part, so not even the first minute of one.
      prove every part: Hours {
        first = minute_of_day(part.opens)
        part.is_open_at(first) and not (@is_open_at(first) and usual.is_open_at(first))
      }

      usual
    }
    (true, true) => {
      // They share two parts. Hours that had both would also have one's closing time.
      spec times = [@opens, usual.opens, @closes, usual.closes].map(minute_of_day)
      prove every part: Hours {
        any minute in times {
          part.is_open_at(minute) != (@is_open_at(minute) and usual.is_open_at(minute))
        }
      }

      usual
    }
  }
}

// Closing time isn't included, so hours that only touch have no part in common.
fn Hours.includes(self, clock: TimeOfDay) -> Bool { minutes_between(@opens, clock) < @length() }

// Hours are one unbroken stretch, so none are like this if the two share no part, or two.
spec fn Hours.is_all_shared_by(self, one: Hours, other: Hours) -> Bool {
  every minute in 0..minutes_a_day {
    @is_open_at(minute) == (one.is_open_at(minute) and other.is_open_at(minute))
  }
}

pub fn clock_text(clock: TimeOfDay) -> Text {
  "{clock.hour.zero_pad(2)}:{clock.minute.zero_pad(2)}"
}

pub fn Hours.text(self) -> Text {
  if @is_all_day() { "24 hours" } else { "{clock_text(@opens)}–{clock_text(@closes)}" }
}
