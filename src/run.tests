// Returns a stop with any window at all, which only a test can have.
pub fn stop_with(planned: PlannedStop, window: Window) -> Stop {
  PlannedStop { store_id, driving, unloading, hours } = planned
  Stop { store_id, driving, unloading, hours, window }
}
