// A run as a dispatcher types it in. A form shows the message that follows each `where`.
import time { Date, TimeOfDay }
import ./hours { Hours }
import ./supermarket { UnloadingTime }

pub const max_stops = 30

pub type TruckName = Text
  where not it.is_blank() and it.char_count() <= 30, "Name the truck in up to 30 characters."

pub type DrivingTime = Int where 1 <= it <= 720, "Enter 1 to 720 minutes."

// `driving` is from the stop before, or from the depot.
pub data PlannedStop {
  key store_id: Text,
  driving: DrivingTime,
  unloading: UnloadingTime,
  hours: Hours,
}

pub type ReloadingTime = Int where 0 <= it <= 240, "Enter 0 to 240 minutes."

// Ties a run to the one that it follows. `driving` is from that run's last stop to the depot.
pub data Link { run_id: Text, driving: DrivingTime, reloading: ReloadingTime }

pub data Plan {
  truck: TruckName,
  driver_id: Text,
  day: Date,
  departs: TimeOfDay,
  stops: List<PlannedStop>,
  follows: Link? = none,
}
