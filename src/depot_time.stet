// Converts between points in time and what the depot's clocks show.
import ./projection { Minute }

const ms_a_minute = 60_000

pub fn minute_of(moment: Moment) -> Minute { moment.ms().floor_div(ms_a_minute) }
