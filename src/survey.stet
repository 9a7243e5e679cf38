// Goes through all the logs, and works out what each mechanic has to be told.
import cli
import io
import smtp { Address }
import faults/finding { Finding }
import formats/definitions { Signal }
import formats/lines { Problem }
import formats/outline { Period, including, is_period_of }
import formats/trip_log { FrameId, Overview, Parser, Record }
import mailing/summary { Summary, is_listed, is_routed, summarize }
import ./inputs { LogFile, Refused }
import ./merger { Merger, is_merge_of }
import ./messages { complain }
import ./trip { is_checked, is_finding_of }

// What one vehicle's logs show. `checked` has an item for each signal.
data Scan {
  vehicle: Text,
  findings: List<Finding>,
  frames: List<FrameId>,
  checked: List<Bool>,
  records: ProofOnly<List<Record>>,
}

// Why the log at this position on the command line was refused.
data Refusal { position: Int, message: Text }

// The finding is a real fault of the vehicle that was scanned.
spec fn is_in_scan(finding: Finding, signals: [Signal], scan: Scan) -> Bool {
  opaque
  finding.vehicle == scan.vehicle and is_finding_of(finding, signals, scan.records)
}

spec fn lists_just_faults(summaries: [Summary], signals: [Signal], scans: [Scan]) -> Bool {
  every finding: Finding {
    is_listed(finding, summaries) == any scan in scans { is_in_scan(finding, signals, scan) }
  }
}

spec fn is_true_scan(scan: Scan, signals: [Signal]) -> Bool {
  (every finding: Finding {
    scan.findings.has(finding) == is_in_scan(finding, signals, scan)
  })
    and scan.checked.size == signals.size
    and every at, signal in signals { scan.checked[at] == is_checked(signal, scan.records) }
}

spec fn logs_skimmed() -> [LogFile] { inputs.skim_log.calls.filter_map(call => call.result) }
spec fn scans_made() -> [Scan] { scan_vehicle.calls.filter_map(call => call.result) }

// `own` has just the vehicle's logs, in order of their latest timestamps, and then of their names.
spec fn are_logs_of(vehicle: Str, own: [LogFile], all: [LogFile]) -> Bool {
  opaque
  is_permutation(own, all.filter(log => log.outline.vehicle == vehicle))
    and every later in 0..own.size {
      every earlier in 0..later {
        if own[earlier].outline.period is some(a) and own[later].outline.period is some(b) {
          a.latest < b.latest
            or (a.latest == b.latest and own[earlier].file.text() <= own[later].file.text())
        }
      }
    }
}

spec fn was_warned_of(signal: Signal, vehicle: Str) -> Bool {
  any warn(warned, vehicles, _) returned _ { warned == signal and vehicles.has(vehicle) }
}

// Fails if any log is refused, so that the run can be repeated without mailing anyone twice. The
// other logs are still read, so that one run names all the bad ones.
pub fn run(signals: [Signal], mechanics: Map<Text, Address>, files: [cli.File]) -> List<Summary> {
  claim before inputs.skim_log(file, _) { files.get(inputs.skim_log.calls.size) == file }
  claim if succeeds {
    inputs.skim_log never failed and inputs.skim_log.calls.size == files.size
  }

  claim if succeeds { read_log never failed }
  claim if fails { inputs.skim_log failed _ or read_log failed _ }

  // Each vehicle that has a log is scanned once, with all its logs and no others.
  claim before scan_vehicle(vehicle, own_logs, defined, _, _) {
    are_logs_of(vehicle, own_logs, logs_skimmed())
      and defined == signals
      and every scan in scans_made() { scan.vehicle != vehicle }
  }

  claim if succeeds {
    every log in logs_skimmed() {
      any scan in scans_made() { scan.vehicle == log.outline.vehicle }
    }
  }

  // Every fault of every vehicle goes to its mechanic, and nothing else does.
  claim if succeeds { is_routed(result, mechanics) }
  claim if succeeds { lists_just_faults(result, signals, scans_made()) }

  // No vehicle looks healthy just because a signal couldn't be checked on it.
  claim if succeeds {
    every scan in scans_made() {
      every signal in signals {
        is_checked(signal, scan.records) or was_warned_of(signal, scan.vehicle)
      }
    }
  }

  var refusals = List<Refusal>()
  logs = skim_logs(files, edit refusals)
  scans = scan_fleet(logs, signals, mechanics, edit refusals)
  if not refusals.is_empty() {
    for refusal in refusals.sorted_by(refusal => refusal.position) { complain(refusal.message) }
    fail Refused {
      message: "{refusals.size.with_noun("log was", "logs were")} refused, so nothing is mailed",
    }
  }

  warn_of_unchecked(signals, scans)
  summarize_scans(scans, proof_only(signals), mechanics)
}

fn summarize_scans(
  scans: [Scan],
  signals: ProofOnly<List<Signal>>,
  mechanics: Map<Text, Address>,
) -> List<Summary> {
  proved require every scan in scans { is_true_scan(scan, signals) and mechanics.has(scan.vehicle) }
  claim is_routed(result, mechanics) and lists_just_faults(result, signals, scans)

  findings = scans.flat_map(scan => scan.findings)
  prove every finding: Finding {
    findings.has(finding) == any scan in scans { is_in_scan(finding, signals, scan) }
  }

  summarize(findings, mechanics)
}

fn skim_logs(files: [cli.File], edit refusals: List<Refusal>) -> List<LogFile> {
  claim before inputs.skim_log(file, _) { files.get(inputs.skim_log.calls.size) == file }
  claim inputs.skim_log.calls.size == files.size and result == logs_skimmed()
  claim refusals.is_empty() == ((old refusals).is_empty() and inputs.skim_log never failed)

  var logs = List<LogFile>()
  for position, file in files {
    invariant inputs.skim_log.calls.size == position and logs == logs_skimmed()
    invariant refusals.is_empty() == ((old refusals).is_empty() and inputs.skim_log never failed)

    log = inputs.skim_log(file, position) catch refused {
      refusals.push(Refusal { position, message: refused.message })
      continue
    }

    logs.push(log)
  }

  logs
}

fn scan_fleet(
  logs: [LogFile],
  signals: [Signal],
  mechanics: Map<Text, Address>,
  edit refusals: List<Refusal>,
) -> List<Scan> {
  claim before scan_vehicle(vehicle, own_logs, defined, _, _) {
    are_logs_of(vehicle, own_logs, logs)
      and defined == signals
      and every scan in scans_made() { scan.vehicle != vehicle }
  }

  claim every log in logs {
    any scan in result { scan.vehicle == log.outline.vehicle }
  }

  claim result == scans_made() and every scan in result { is_true_scan(scan, signals) }
  claim refusals.is_empty() == ((old refusals).is_empty() and read_log never failed)
  claim if refusals.is_empty() {
    every scan in result { mechanics.has(scan.vehicle) }
  }

  logs_of = by_vehicle(logs)
  var scans = List<Scan>()
  for vehicle, own_logs in logs_of {
    invariant refusals.is_empty() == ((old refusals).is_empty() and read_log never failed)
    invariant every scan in scans { not _rest.has(scan.vehicle) }
    invariant every log in logs {
      _rest.has(log.outline.vehicle) or any scan in scans { scan.vehicle == log.outline.vehicle }
    }

    invariant scans == scans_made()
    invariant every scan in scans { is_true_scan(scan, signals) }
    invariant if refusals.is_empty() {
      every scan in scans { mechanics.has(scan.vehicle) }
    }

    scans.push(scan_vehicle(vehicle, own_logs, signals, mechanics, edit refusals))
  }

  scans
}

// Each vehicle's logs are in the order in which records with equal timestamps are taken.
fn by_vehicle(logs: [LogFile]) -> Map<Text, List<LogFile>> {
  claim every log in logs { result.has(log.outline.vehicle) }
  claim every vehicle, own in result { are_logs_of(vehicle, own, logs) }
  claim every vehicle, own in result { own.size > 0 and own[0].outline.vehicle == vehicle }

  // A log with no records could go anywhere.
  logs
    .sorted_by(log => (log.outline.period?.latest else Moment.epoch(), log.file.text()))
    .group_by(log => log.outline.vehicle)
}

// The records of the logs that have been read, one log after another.
spec fn records_read() -> [Record] {
  read_log.calls.flat_map(call => if call.result is some(overview) { overview.records } else { [] })
}

spec fn is_within(record: Record, log: LogFile) -> Bool {
  log.outline.period is some(period) and period.earliest <= record.at <= period.latest
}

// Each log ends by the time that any later one begins.
spec fn are_apart(logs: [LogFile]) -> Bool {
  every later in 0..logs.size {
    every earlier in 0..later {
      if logs[earlier].outline.period is some(a) and logs[later].outline.period is some(b) {
        a.latest <= b.earliest
      }
    }
  }
}

fn scan_vehicle(
  vehicle: Str,
  logs: [LogFile],
  signals: [Signal],
  mechanics: Map<Text, Address>,
  edit refusals: List<Refusal>,
) -> Scan {
  // Each log is read once, in order, and is refused only for a problem of its own.
  claim before read_log(log, _, _) { logs.get(read_log.calls.size) == log }
  claim read_log.calls.size == logs.size
  claim refusals.size >= old refusals.size
    and (refusals.size == old refusals.size) == read_log never failed

  // The vehicle is judged on all the records of those logs together, and on nothing else.
  claim if read_log never failed { is_merge_of(result.records, records_read(), signals) }
  claim result.vehicle == vehicle and is_true_scan(result, signals)
  claim if read_log never failed {
    every log in logs { mechanics.has(log.outline.vehicle) }
  }

  var merger = Merger(signals, do_overlap(logs)), frames = List<FrameId>()
  for at, log in logs {
    invariant merger.signals == signals and (merger.is_holding or are_apart(logs))
    invariant read_log.calls.size == at
    invariant if read_log never failed {
      every earlier in 0..at { mechanics.has(logs[earlier].outline.vehicle) }
    }

    invariant refusals.size >= old refusals.size
      and (refusals.size == old refusals.size) == read_log never failed
    invariant if read_log never failed { merger.records == records_read() }
    invariant every record in merger.records {
      any earlier in 0..at { is_within(record, logs[earlier]) }
    }

    overview = read_log(log, mechanics, edit merger) catch refused {
      refusals.push(Refusal { position: log.position, message: refused.message })
      continue
    }

    frames.extend(overview.frames)
  }

  trip = merger.finish()
  checked = signals.map(signal => trip.has_checked(signal))
  Scan { vehicle, findings: trip.findings(vehicle), frames, checked, records: trip.records }
}

// A log may begin at the very time that the one before it ends.
fn do_overlap(logs: [LogFile]) -> Bool {
  claim result == not are_apart(logs)

  var previous: Period? = none
  for at, log in logs {
    invariant are_apart(logs[..at])
    invariant previous is none or any earlier in 0..at { logs[earlier].outline.period == previous }
    invariant every earlier in 0..at {
      if logs[earlier].outline.period is some(a) { previous is some(b) and a.latest <= b.latest }
    }

    period = log.outline.period else continue
    if previous is some(before) and period.earliest < before.latest { return true }
    previous = period
  }

  false
}

fn read_log(log: LogFile, mechanics: Map<Text, Address>, edit merger: Merger) -> Overview {
  proved require merger.is_holding or every record in merger.records {
    if log.outline.period is some(period) { record.at <= period.earliest }
  }

  // The log is read to its end by one parser, and no problem with it is passed over.
  claim if succeeds { inputs.reread_lines(log) returned _ }
  claim if succeeds and log.content is :on_disk(_) { io.Reader.each_line returned _ }
  claim if succeeds { Parser.read_line never failed and Merger.add never failed }
  claim if succeeds {
    Parser.new.calls.size == 1 and inputs.finish_log returned result
  }

  claim if succeeds { merger.records == old merger.records + result.records }

  // It's the log that its outline says it is, and its vehicle is in the fleet.
  claim if succeeds {
    result.vehicle == log.outline.vehicle
      and mechanics.has(result.vehicle)
      and is_period_of(log.outline.period, result.records)
  }

  claim if fails {
    inputs.reread_lines failed _
      or inputs.finish_log failed _
      or any inputs.finish_log(_, _) returned overview {
        not mechanics.has(overview.vehicle)
          or overview.vehicle != log.outline.vehicle
          or not is_period_of(log.outline.period, overview.records)
      }
  }

  claim merger.signals == old merger.signals and merger.is_holding == old merger.is_holding
  claim every record in merger.records {
    (old merger.records).has(record) or is_within(record, log)
  }

  // The logs were put in order by their outlines, so one that no longer matches its own is refused.
  changed = Problem { line_number: none, message: "the log changed while it was being read" }
  var parser = Parser(), seen: Period? = none
  inputs.reread_lines(log, line => {
    invariant merger.records == old merger.records + parser.records
    invariant merger.signals == old merger.signals and merger.is_holding == old merger.is_holding
    invariant is_period_of(seen, parser.records)
      and every record in parser.records { is_within(record, log) }

    record = parser.read_line(line) else return
    period = log.outline.period else fail changed
    if not (period.earliest <= record.at <= period.latest) { fail changed }
    seen = including(seen, record.at)
    merger.add(record)
  })

  overview = inputs.finish_log(log.file, parser)
  if overview.vehicle != log.outline.vehicle or seen != log.outline.period {
    fail inputs.refusal(log.file, changed)
  }

  if not mechanics.has(overview.vehicle) {
    fail Refused {
      message: "{log.file.text()}: vehicle {overview.vehicle} isn't in the fleet file",
    }
  }

  overview
}

// A mistyped frame id, or a vehicle that is sampled too seldom, would otherwise look healthy.
fn warn_of_unchecked(signals: [Signal], scans: [Scan]) {
  proved require every scan in scans { is_true_scan(scan, signals) }
  claim every scan in scans {
    every signal in signals {
      is_checked(signal, scan.records) or was_warned_of(signal, scan.vehicle)
    }
  }

  // There are no false warnings.
  claim before warn(signal, vehicles, _) {
    vehicles.size > 0 and every vehicle in vehicles {
      any scan in scans {
        scan.vehicle == vehicle and not is_checked(signal, scan.records)
      }
    }
  }

  var frames = Set<FrameId>()
  for scan in scans { frames.extend(scan.frames) }

  for at, signal in signals {
    invariant every scan in scans {
      every earlier in 0..at {
        scan.checked[earlier] or was_warned_of(signals[earlier], scan.vehicle)
      }
    }

    vehicles = scans.filter_map(scan => if scan.checked[at] { none } else { scan.vehicle })
    if not vehicles.is_empty() { warn(signal, vehicles, frames.has(signal.frame)) }
  }
}

fn warn(signal: Signal, vehicles: [Str], is_frame_logged: Bool) {
  claim complain.calls.size == 1

  ending: Text = if is_frame_logged {
    " on {vehicles.sorted().join(", ")}"
  } else {
    ", since no log has its frame"
  }

  complain("warning: signal {signal.name} wasn't checked{ending}")
}
