// Which run a dispatcher may have another follow.
import calls
import time
import zone { Zone }
import ../share/hours { clock_text }
import ./access { Caller }
import ./depot_time
import ./run { Schedule }
import ./run_view { NamedRun }
import ./state { State }

// A truck goes out several times a day, so its name alone doesn't say which run is meant.
pub fn run_name(schedule: Schedule, depot: Zone) -> Text {
  (day, departs) = (schedule.day, depot_time.local(depot, schedule.departs).time)
  "{schedule.truck} at {clock_text(departs)} on {time.month_names[day.month - 1]} {day.day}"
}

pub fn named(db: State, caller: Caller, depot: Zone, id: Str) -> NamedRun {
  NamedRun { id, name: run_name(access.whole_run(db, caller, id).schedule, depot) }
}

// Refuses a schedule for the run `id` that doesn't fit the run that it follows, or its follower.
pub fn check(db: State, caller: Caller, depot: Zone, id: Str, schedule: Schedule) {
  claim if succeeds and schedule.follows is some(link) {
    link.run_id != id
      and db.saved_run(link.run_id) is some(before)
      and not before.is_called_off
      and are_in_order(before.schedule, schedule)
      and every other_id: Text {
        if db.saved_run(other_id) is some(other) and other.follows(link.run_id) { other_id == id }
      }
  }

  claim if succeeds {
    every later_id: Text {
      if db.saved_run(later_id) is some(later) and later.follows(id) {
        are_in_order(schedule, later.schedule)
      }
    }
  }

  if schedule.follows is some(link) {
    if link.run_id == id { fail calls.invalid("A run can't follow itself.") }
    before = access.whole_run(db, caller, link.run_id)
    name = run_name(before.schedule, depot)
    if before.is_called_off {
      fail calls.invalid("{name} is called off, so it can't be followed.")
    }

    if not are_in_order(before.schedule, schedule) {
      fail calls.invalid("To follow {name}, this run has to leave later, on that day or the next.")
    }

    if db.followers_of(link.run_id).first_where(it => it != id) is some(other_id) {
      other = named(db, caller, depot, other_id).name
      fail calls.invalid("{name} is already followed by {other}.")
    }
  }

  for later_id in db.followers_of(id) {
    later = access.whole_run(db, caller, later_id).schedule
    if not are_in_order(schedule, later) {
      fail calls.invalid(
        "{run_name(later, depot)} follows this run, so this one has to leave earlier, on that day or the day before."
      )
    }
  }
}

fn are_in_order(earlier: Schedule, later: Schedule) -> Bool {
  earlier.departs < later.departs and 0 <= time.days_between(earlier.day, later.day) <= 1
}

// If a run were called off, nobody could tell where its follower's truck is.
pub fn check_unfollowed(db: State, caller: Caller, depot: Zone, id: Str) {
  if db.follower_of(id) is some(later_id) {
    name = named(db, caller, depot, later_id).name
    fail calls.invalid("{name} follows this run. Remove its link or call it off first.")
  }
}
