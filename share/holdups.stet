// What both the server and a driver's screen need to know of a hold-up. `holdup` is a run's, which
// src/run.stet describes.

pub fn has_standing_report(holdup: Int) -> Bool { holdup > 0 }

// Whether a driver who isn't waiting for an earlier trip may make, replace or clear a report. Only
// a new one can be too early.
pub fn may_report(holdup: Int, is_too_early: Bool) -> Bool {
  has_standing_report(holdup) or not is_too_early
}
