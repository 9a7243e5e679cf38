// Goes through all the logs, and works out what each mechanic has to be told.
import cli
import smtp { Address }
import faults/finding { Finding }
import formats/definitions { Signal }
import formats/trip_log { FrameId, Parser }
import mailing/summary { Summary, summarize }
import ./inputs { Refused }
import ./messages { complain }
import ./trip { Trip }

data Scan { findings: List<Finding>, frames: List<FrameId> }

// Fails if any log is refused, so that the run can be repeated without mailing anyone twice. The
// other logs are still read, so that one run names all the bad ones.
pub fn run(signals: [Signal], mechanics: Map<Text, Address>, logs: [cli.File]) -> List<Summary> {
  claim if succeeds { scan_log never failed and scan_log.calls.size == logs.size }

  var findings = List<Finding>(), frames = Set<FrameId>(), refused_count = 0
  for log in logs {
    scan = scan_log(log, signals, mechanics) catch refused {
      complain(refused.message)
      refused_count += 1
      continue
    }

    findings.extend(scan.findings)
    frames.extend(scan.frames)
  }

  if refused_count > 0 {
    fail Refused {
      message: "{refused_count.with_noun("log was", "logs were")} refused, so nothing is mailed",
    }
  }

  warn_of_unseen(signals, frames)
  summarize(findings, mechanics)
}

fn scan_log(log: cli.File, signals: [Signal], mechanics: Map<Text, Address>) -> Scan {
  claim if succeeds { inputs.read_lines returned _ }
  claim if succeeds {
    every finding in result.findings { mechanics.has(finding.vehicle) }
  }

  var parser = Parser(), trip = Trip(signals)
  inputs.read_lines(log, line => {
    invariant trip.records == parser.records and trip.signals == signals

    if parser.read_line(line) is some(record) { trip.add(record) }
  })

  overview = inputs.finish_log(log, parser)
  if not mechanics.has(overview.vehicle) {
    fail Refused { message: "{log.text()}: vehicle {overview.vehicle} isn't in the fleet file" }
  }

  Scan { findings: trip.findings(overview.vehicle), frames: overview.frames }
}

// A mistyped frame id would otherwise look just like a healthy fleet.
fn warn_of_unseen(signals: [Signal], frames: Set<FrameId>) {
  for signal in signals {
    if signal.limits.size > 0 and not frames.has(signal.frame) {
      complain("warning: signal {signal.name} wasn't checked, since no log has its frame")
    }
  }
}
