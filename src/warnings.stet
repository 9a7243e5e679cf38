// Warns of the vehicles that may only look healthy because something went unseen.
//
// Each of the three kinds has a `warn_of_…` that picks the vehicles, a `name_…` that prints one
// line, and a `was_named_…` that tells a claim who was in those lines.
import smtp { Address }
import formats/definitions { Signal }
import formats/trip_log { FrameId }
import ./messages { complain }
import ./scanning { Scan, is_true_scan }
import ./trip { drops_out_until, is_checked }

// Prints one kind after another. The vehicles that are held back have no scan here.
pub fn warn_of_all(
  signals: [Signal],
  mechanics: Map<Text, Address>,
  held_back: [Text],
  scans: [Scan],
  since: Moment?,
) {
  proved require every scan in scans { is_true_scan(scan, signals) }

  warn_of_unchecked(signals, scans)
  warn_of_dropped_out(signals, scans, since)
  if since is some(start) { warn_of_silent(mechanics, held_back, scans, start) }
}

pub spec fn was_named_unchecked(signal: Signal, vehicle: Str) -> Bool {
  any name_unchecked(named, vehicles, _) returned _ { named == signal and vehicles.has(vehicle) }
}

// A mistyped frame id, or a vehicle that is sampled too seldom, would otherwise look healthy.
fn warn_of_unchecked(signals: [Signal], scans: [Scan]) {
  proved require every scan in scans { is_true_scan(scan, signals) }
  claim every scan in scans {
    every signal in signals {
      is_checked(signal, scan.records) or was_named_unchecked(signal, scan.vehicle)
    }
  }

  // There are no false warnings.
  claim before name_unchecked(signal, vehicles, _) {
    vehicles.size > 0 and every vehicle in vehicles {
      any scan in scans {
        scan.vehicle == vehicle and not is_checked(signal, scan.records)
      }
    }
  }

  var frames = Set<FrameId>()
  for scan in scans { frames.extend(scan.frames) }

  for at, signal in signals {
    invariant every scan in scans {
      every earlier in 0..at {
        scan.visibility[earlier].is_checked or was_named_unchecked(signals[earlier], scan.vehicle)
      }
    }

    vehicles =
      scans.filter_map(scan => if scan.visibility[at].is_checked { none } else { scan.vehicle })
    if not vehicles.is_empty() { name_unchecked(signal, vehicles, frames.has(signal.frame)) }
  }
}

fn name_unchecked(signal: Signal, vehicles: [Str], is_frame_logged: Bool) {
  claim complain.calls.size == 1

  ending: Text = if is_frame_logged {
    " on {vehicles.sorted().join(", ")}"
  } else {
    ", since no log has its frame"
  }

  complain("warning: signal {signal.name} wasn't checked{ending}")
}

// The signal dropped out on the vehicle, and the dropout didn't end before any start time.
spec fn has_dropped_out(signal: Signal, scan: Scan, since: Moment?) -> Bool {
  any end: Moment {
    drops_out_until(end, signal, scan.records) and if since is some(start) { start <= end }
  }
}

pub spec fn has_dropout_on(vehicle: Str, signal: Signal, scans: [Scan], since: Moment?) -> Bool {
  any scan in scans {
    scan.vehicle == vehicle and has_dropped_out(signal, scan, since)
  }
}

pub spec fn was_named_dropped_out(signal: Signal, vehicle: Str) -> Bool {
  any name_dropped_out(named, vehicles) returned _ { named == signal and vehicles.has(vehicle) }
}

// Unavailable readings can hide a fault, or cut it into pieces that are each too short.
fn warn_of_dropped_out(signals: [Signal], scans: [Scan], since: Moment?) {
  proved require every scan in scans { is_true_scan(scan, signals) }
  claim every signal in signals {
    every vehicle: Text {
      was_named_dropped_out(signal, vehicle) == has_dropout_on(vehicle, signal, scans, since)
    }
  }

  claim before name_dropped_out(signal, vehicles) { signals.has(signal) and vehicles.size > 0 }

  for at, signal in signals {
    invariant every other: Signal {
      every vehicle: Text {
        was_named_dropped_out(other, vehicle)
          == (signals[..at].has(other) and has_dropout_on(vehicle, other, scans, since))
      }
    }

    vehicles = scans.filter_map(scan => if is_recent(scan.visibility[at].last_dropout, since) {
      scan.vehicle
    } else {
      none
    })

    if not vehicles.is_empty() { name_dropped_out(signal, vehicles) }
  }
}

fn name_dropped_out(signal: Signal, vehicles: [Str]) {
  claim complain.calls.size == 1

  complain("warning: signal {signal.name} dropped out on {vehicles.sorted().join(", ")}")
}

pub spec fn has_record_since(since: Moment, vehicle: Str, scans: [Scan]) -> Bool {
  any scan in scans {
    scan.vehicle == vehicle and scan.last_record is some(at) and since <= at
  }
}

pub spec fn was_named_silent(vehicle: Text) -> Bool {
  any name_silent(vehicles, _) returned _ { vehicles.has(vehicle) }
}

// A mistyped start time, a clock that was reset or a vehicle that is no longer downloaded would
// otherwise look healthy. So this is about the whole fleet, even vehicles with no scan.
fn warn_of_silent(mechanics: Map<Text, Address>, held_back: [Text], scans: [Scan], since: Moment) {
  claim every vehicle: Text {
    was_named_silent(vehicle)
      == (mechanics.has(vehicle)
        and not held_back.has(vehicle)
        and not has_record_since(since, vehicle, scans))
  }

  claim before name_silent(named, start) {
    not name_silent called and named.size > 0 and start == since
  }

  var heard = Set<Text>()
  for at, scan in scans {
    invariant every vehicle: Text {
      heard.has(vehicle) == has_record_since(since, vehicle, scans[..at])
    }

    if is_recent(scan.last_record, since) { _ = heard.add(scan.vehicle) }
  }

  silent = Set.of(mechanics.keys()).difference(Set.of(held_back)).difference(heard).keys()
  if not silent.is_empty() { name_silent(silent, since) }
}

fn name_silent(vehicles: [Text], since: Moment) {
  claim complain.calls.size == 1

  complain("warning: no records since {since} from {vehicles.sorted().join(", ")}")
}

// Whether something happened, and not before the start time if there is one.
fn is_recent(last: Moment?, since: Moment?) -> Bool {
  at = last else return false
  start = since else return true
  at >= start
}
