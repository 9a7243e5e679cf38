// Goes through all the logs, and works out what each mechanic has to be told.
import cli
import io
import smtp { Address }
import faults/finding { Finding }
import formats/definitions { Signal }
import formats/trip_log { FrameId, Overview, Parser }
import mailing/summary { Summary, is_listed, is_routed, summarize }
import ./inputs { Refused }
import ./messages { complain }
import ./trip { Trip, is_finding_of }

data Scan { findings: List<Finding>, frames: List<FrameId> }

// The finding is a real fault in this log, under the vehicle that the log names.
spec fn is_in_log(finding: Finding, signals: [Signal], log: Overview) -> Bool {
  opaque
  finding.vehicle == log.vehicle and is_finding_of(finding, signals, log.records)
}

// Every fault of the logs that have been read is among these findings.
spec fn misses_none(findings: [Finding], signals: [Signal]) -> Bool {
  every inputs.finish_log(_, _) returned log {
    every finding: Finding {
      if is_in_log(finding, signals, log) { findings.has(finding) }
    }
  }
}

// Each of these findings is a fault of a log that has been read.
spec fn invents_none(findings: [Finding], signals: [Signal]) -> Bool {
  every finding in findings {
    any inputs.finish_log(_, _) returned log { is_in_log(finding, signals, log) }
  }
}

// Fails if any log is refused, so that the run can be repeated without mailing anyone twice. The
// other logs are still read, so that one run names all the bad ones.
pub fn run(signals: [Signal], mechanics: Map<Text, Address>, logs: [cli.File]) -> List<Summary> {
  claim before scan_log(log, _, _) { logs.get(scan_log.calls.size) == log }
  claim if succeeds { scan_log never failed and scan_log.calls.size == logs.size }
  claim if fails { scan_log failed _ }

  // Every fault of every log goes to the mechanic of that log's vehicle, and nothing else does.
  claim if succeeds { is_routed(result, mechanics) }
  claim if succeeds {
    every summary in result { invents_none(summary.findings, signals) }
  }

  claim if succeeds {
    every inputs.finish_log(_, _) returned log {
      every finding: Finding {
        if is_in_log(finding, signals, log) { is_listed(finding, result) }
      }
    }
  }

  var findings = List<Finding>(), frames = Set<FrameId>(), refused_count = 0
  for log in logs {
    invariant refused_count >= 0 and invents_none(findings, signals)
    invariant if refused_count == 0 { misses_none(findings, signals) }

    scan = scan_log(log, signals, mechanics) catch refused {
      complain(refused.message)
      refused_count += 1
      continue
    }

    findings.extend(scan.findings)
    frames.extend(scan.frames)
  }

  if refused_count > 0 {
    fail Refused {
      message: "{refused_count.with_noun("log was", "logs were")} refused, so nothing is mailed",
    }
  }

  warn_of_unseen(signals, frames)
  summarize(findings, mechanics)
}

fn scan_log(log: cli.File, signals: [Signal], mechanics: Map<Text, Address>) -> Scan {
  // The log is read to its end by one parser, and no problem with it is passed over.
  claim if succeeds {
    inputs.read_lines(log) returned _ and io.Reader.each_line returned _
  }

  claim if succeeds { Parser.read_line never failed and Trip.add never failed }
  claim if succeeds { Parser.new.calls.size == 1 and inputs.finish_log returned _ }

  claim if succeeds {
    misses_none(result.findings, signals) and invents_none(result.findings, signals)
  }

  claim if fails {
    inputs.read_lines failed _
      or inputs.finish_log failed _
      or any inputs.finish_log(_, _) returned overview { not mechanics.has(overview.vehicle) }
  }

  claim if succeeds {
    every finding in result.findings { mechanics.has(finding.vehicle) }
  }

  var parser = Parser(), trip = Trip(signals)
  inputs.read_lines(log, line => {
    invariant trip.records == parser.records and trip.signals == signals

    if parser.read_line(line) is some(record) { trip.add(record) }
  })

  overview = inputs.finish_log(log, parser)
  if not mechanics.has(overview.vehicle) {
    fail Refused { message: "{log.text()}: vehicle {overview.vehicle} isn't in the fleet file" }
  }

  Scan { findings: trip.findings(overview.vehicle), frames: overview.frames }
}

// A mistyped frame id would otherwise look just like a healthy fleet.
fn warn_of_unseen(signals: [Signal], frames: Set<FrameId>) {
  for signal in signals {
    if signal.limits.size > 0 and not frames.has(signal.frame) {
      complain("warning: signal {signal.name} wasn't checked, since no log has its frame")
    }
  }
}
