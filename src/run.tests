// Returns a stop with any opening at all, which only a test can have.
pub fn stop_with(planned: PlannedStop, opening: Opening) -> Stop {
  PlannedStop { store_id, driving, unloading, hours } = planned
  Stop { store_id, driving, unloading, hours, opening }
}
