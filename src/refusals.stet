// The two ways in which input is refused: a whole run, or one of its logs.
import formats/outline { Outline }

pub data Refusal { message: Text }

// Why the log at this position on the command line was refused. `vehicles` has all that its sound
// `vehicle` lines name, and is empty if it doesn't begin with one.
pub data BadLog { position: Int, message: Text, vehicles: List<Text> }

// The refused log names this vehicle. With none, there's no telling whose log it is.
pub spec fn BadLog.is_about(self, vehicle: Text?) -> Bool {
  if vehicle is some(name) { @vehicles.has(name) } else { @vehicles.size == 0 }
}

pub spec fn blames(bad_logs: [BadLog], vehicle: Text?) -> Bool {
  any bad in bad_logs { bad.is_about(vehicle) }
}

// The vehicle has to be held back, or else the whole run refused.
pub spec fn stops(bad_logs: [BadLog], vehicle: Text) -> Bool {
  blames(bad_logs, vehicle) or blames(bad_logs, none)
}

pub spec fn stops_all(bad_logs: [BadLog], outline: Outline) -> Bool {
  every vehicle: Text {
    if outline.vehicles.has(vehicle) { stops(bad_logs, vehicle) }
  }
}
