// What it means for a run that some of its input is refused.
import formats/outline { Outline, Vehicles }
import ./messages { complain }

// An option, a setting or a file can't be used. This ends the run, unless the file is one of the
// logs of `preview` or `send`. Then it becomes a BadLog, and the other logs are still read.
pub data Refusal { message: Text }

// A log that was refused. `position` is its place among the logs on the command line.
pub data BadLog { position: Int, message: Text, owner: Owner }

// Whose log it is. That's unknown if it doesn't begin with a sound `vehicle` line, or if that line
// changed during the run.
pub type Owner = known(Vehicles) | unknown

pub spec fn BadLog.names(self, vehicle: Text) -> Bool {
  @owner is :known(vehicles) and vehicles.has(vehicle)
}

// If its owner is known, that is every vehicle that the outline has, and no other.
pub spec fn BadLog.agrees_with(self, outline: Outline) -> Bool {
  if @owner is :known(vehicles) { vehicles == outline.vehicles }
}

// Reports every bad log, and returns the vehicles to hold back, in order of name. It refuses the
// whole run if that isn't allowed, or if there's no telling whom to hold back.
pub fn hold_back_or_refuse(bad_logs: [BadLog], may_hold_back: Bool) -> List<Text> {
  claim fails == any bad in bad_logs { not may_hold_back or bad.owner is :unknown }
  claim if succeeds {
    every vehicle: Text {
      result.has(vehicle) == any bad in bad_logs { bad.names(vehicle) }
    }
  }

  claim if succeeds and result.size > 0 { name_held_back(result) called }

  for bad in bad_logs.sorted_by(bad => bad.position) { complain(bad.message) }

  var named = Set<Text>()
  for at, bad in bad_logs {
    invariant every vehicle: Text {
      named.has(vehicle) == any earlier in bad_logs[..at] { earlier.names(vehicle) }
    }

    match bad.owner {
      :known(vehicles) if may_hold_back => named.extend(vehicles)
      else => fail Refusal {
        message: "{bad_logs.size.with_noun("log was", "logs were")} refused, so nothing is mailed",
      }
    }
  }

  held_back = named.keys().sorted()
  if not held_back.is_empty() { name_held_back(held_back) }
  held_back
}

fn name_held_back(vehicles: [Text]) { complain("held back: {vehicles.join(", ")}") }
