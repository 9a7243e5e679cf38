// Goes through all the logs, and works out what each mechanic has to be told.
import cli
import smtp { Address }
import faults/finding { Finding }
import formats/definitions { Signal }
import formats/lines { Problem }
import formats/outline { Period, including }
import formats/trip_log { FrameId, Overview, Parser }
import mailing/summary { Summary, is_listed, is_routed, summarize }
import ./inputs { LogFile, Refused }
import ./merger { Merger }
import ./messages { complain }

// What one vehicle's logs show. `checked` has an item for each signal.
data Scan { vehicle: Text, findings: List<Finding>, frames: List<FrameId>, checked: List<Bool> }

// Why the log at this position on the command line was refused.
data Refusal { position: Int, message: Text }

// Fails if any log is refused, so that the run can be repeated without mailing anyone twice. The
// other logs are still read, so that one run names all the bad ones.
pub fn run(signals: [Signal], mechanics: Map<Text, Address>, files: [cli.File]) -> List<Summary> {
  var logs = List<LogFile>(), refusals = List<Refusal>()
  for position, file in files {
    log = inputs.skim_log(file, position) catch refused {
      refusals.push(Refusal { position, message: refused.message })
      continue
    }

    logs.push(log)
  }

  // This is the order in which records with equal timestamps are taken.
  logs.sort_by(log => (log.outline.period?.latest else Moment.epoch(), log.file.text()))

  var scans = List<Scan>()
  for vehicle, own_logs in logs.group_by(log => log.outline.vehicle) {
    scans.push(scan_vehicle(vehicle, own_logs, signals, mechanics, edit refusals))
  }

  if not refusals.is_empty() {
    for refusal in refusals.sorted_by(refusal => refusal.position) { complain(refusal.message) }
    fail Refused {
      message: "{refusals.size.with_noun("log was", "logs were")} refused, so nothing is mailed",
    }
  }

  warn_of_unchecked(signals, scans)
  summarize(scans.flat_map(scan => scan.findings), mechanics)
}

fn scan_vehicle(
  vehicle: Str,
  logs: [LogFile],
  signals: [Signal],
  mechanics: Map<Text, Address>,
  edit refusals: List<Refusal>,
) -> Scan {
  var merger = Merger(signals, do_overlap(logs)), frames = List<FrameId>()
  for log in logs {
    overview = read_log(log, mechanics, edit merger) catch refused {
      refusals.push(Refusal { position: log.position, message: refused.message })
      continue
    }

    frames.extend(overview.frames)
  }

  trip = merger.finish()
  checked = signals.map(signal => trip.has_checked(signal))
  Scan { vehicle, findings: trip.findings(vehicle), frames, checked }
}

// A log may begin at the very time that the one before it ends.
fn do_overlap(logs: [LogFile]) -> Bool {
  periods = logs.filter_map(log => log.outline.period)
  for at in 1..periods.size {
    if periods[at].earliest < periods[at - 1].latest { return true }
  }

  false
}

fn read_log(log: LogFile, mechanics: Map<Text, Address>, edit merger: Merger) -> Overview {
  // The logs were put in order by their outlines, so one that no longer matches its own is refused.
  changed = Problem { line_number: none, message: "the log changed while it was being read" }
  var parser = Parser(), seen: Period? = none
  inputs.reread_lines(log, line => {
    record = parser.read_line(line) else return
    period = log.outline.period else fail changed
    if not (period.earliest <= record.at <= period.latest) { fail changed }
    seen = including(seen, record.at)
    merger.add(record)
  })

  overview = inputs.finish_log(log.file, parser)
  if overview.vehicle != log.outline.vehicle or seen != log.outline.period {
    fail inputs.refusal(log.file, changed)
  }

  if not mechanics.has(overview.vehicle) {
    fail Refused {
      message: "{log.file.text()}: vehicle {overview.vehicle} isn't in the fleet file",
    }
  }

  overview
}

// A mistyped frame id, or a vehicle that is sampled too seldom, would otherwise look healthy.
fn warn_of_unchecked(signals: [Signal], scans: [Scan]) {
  var frames = Set<FrameId>()
  for scan in scans { frames.extend(scan.frames) }

  for at, signal in signals {
    vehicles = scans.filter_map(scan => if scan.checked[at] { none } else { scan.vehicle })
    if not vehicles.is_empty() { warn(signal, vehicles, frames.has(signal.frame)) }
  }
}

fn warn(signal: Signal, vehicles: [Str], is_frame_logged: Bool) {
  ending: Text = if is_frame_logged {
    " on {vehicles.sorted().join(", ")}"
  } else {
    ", since no log has its frame"
  }

  complain("warning: signal {signal.name} wasn't checked{ending}")
}
