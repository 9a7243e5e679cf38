// Goes through all the logs, and works out what each mechanic has to be told.
import cli
import smtp { Address }
import faults/finding { Finding }
import formats/definitions { Signal }
import mailing/summary { Summary, is_listed, is_routed, summarize }
import ./inputs { LogFile, Refusal, Refused }
import ./messages { complain }
import ./scanning { Scan, is_in_scan, is_true_scan, read_log, scan_vehicle }
import ./trip { is_checked }
import ./warnings { warn_of_unchecked, was_warned_of }

// `held_back` has the vehicles that were left out because a log of theirs was refused.
pub data Survey { summaries: List<Summary>, held_back: List<Text> }

spec fn lists_just_faults(summaries: [Summary], signals: [Signal], scans: [Scan]) -> Bool {
  every finding: Finding {
    is_listed(finding, summaries) == any scan in scans { is_in_scan(finding, signals, scan) }
  }
}

spec fn logs_skimmed() -> [LogFile] { inputs.skim_log.calls.filter_map(call => call.result) }

spec fn scans_made() -> [Scan] { scan_vehicle.calls.filter_map(call => call.result) }

// `own` has just the vehicle's logs, in order of their latest timestamps, and then of their names.
spec fn are_logs_of(vehicle: Str, own: [LogFile], all: [LogFile]) -> Bool {
  opaque
  is_permutation(own, all.filter(log => log.outline.vehicle == vehicle))
    and every later in 0..own.size {
      every earlier in 0..later {
        if own[earlier].outline.period is some(a) and own[later].outline.period is some(b) {
          a.latest < b.latest
            or (a.latest == b.latest and own[earlier].file.text() <= own[later].file.text())
        }
      }
    }
}

// Fails if any log is refused, so that the run can be repeated without mailing anyone twice. The
// other logs are still read, so that one run names all the bad ones. With `may_hold_back`, it only
// fails for a log whose vehicle isn't known.
pub fn run(
  signals: [Signal],
  mechanics: Map<Text, Address>,
  files: [cli.File],
  may_hold_back: Bool,
) -> Survey {
  claim before inputs.skim_log(file, _) { files.get(inputs.skim_log.calls.size) == file }
  claim if succeeds { inputs.skim_log.calls.size == files.size }
  claim if succeeds and not may_hold_back {
    inputs.skim_log never failed and read_log never failed and result.held_back.size == 0
  }

  claim if fails { inputs.skim_log failed _ or read_log failed _ }

  // Each vehicle that has a log is scanned once, with all its logs and no others.
  claim before scan_vehicle(vehicle, own_logs, defined, _, _) {
    are_logs_of(vehicle, own_logs, logs_skimmed())
      and defined == signals
      and every scan in scans_made() { scan.vehicle != vehicle }
  }

  claim if succeeds {
    every log in logs_skimmed() {
      any scan in scans_made() { scan.vehicle == log.outline.vehicle }
    }
  }

  // Every fault of every vehicle that isn't held back goes to its mechanic, and nothing else does.
  claim if succeeds { is_routed(result.summaries, mechanics) }
  claim if succeeds {
    lists_just_faults(
      result.summaries,
      signals,
      scans_made().filter(scan => not result.held_back.has(scan.vehicle)),
    )
  }

  // No vehicle looks healthy just because a signal couldn't be checked on it.
  claim if succeeds {
    every scan in scans_made() {
      every signal in signals {
        result.held_back.has(scan.vehicle)
          or is_checked(signal, scan.records)
          or was_warned_of(signal, scan.vehicle)
      }
    }
  }

  var refusals = List<Refusal>()
  logs = skim_logs(files, edit refusals)
  var scans = scan_fleet(logs, signals, mechanics, edit refusals)
  for refusal in refusals.sorted_by(refusal => refusal.position) { complain(refusal.message) }
  if refusals.any(refusal => not may_hold_back or refusal.vehicle is none) {
    fail Refused {
      message: "{refusals.size.with_noun("log was", "logs were")} refused, so nothing is mailed",
    }
  }

  held = Set.of(refusals.filter_map(refusal => refusal.vehicle))
  held_back = held.keys().sorted()
  if not held_back.is_empty() { name_held_back(held_back) }

  scans.retain(scan => not held.has(scan.vehicle))
  warn_of_unchecked(signals, scans)
  Survey { summaries: summarize_scans(scans, proof_only(signals), mechanics), held_back }
}

fn name_held_back(vehicles: [Text]) { complain("held back: {vehicles.join(", ")}") }

fn summarize_scans(
  scans: [Scan],
  signals: ProofOnly<List<Signal>>,
  mechanics: Map<Text, Address>,
) -> List<Summary> {
  proved require every scan in scans { is_true_scan(scan, signals) and mechanics.has(scan.vehicle) }

  claim is_routed(result, mechanics) and lists_just_faults(result, signals, scans)

  summarize(scans.flat_map(scan => scan.findings), mechanics)
}

fn skim_logs(files: [cli.File], edit refusals: List<Refusal>) -> List<LogFile> {
  claim before inputs.skim_log(file, _) { files.get(inputs.skim_log.calls.size) == file }
  claim inputs.skim_log.calls.size == files.size and result == logs_skimmed()
  claim refusals.is_empty() == ((old refusals).is_empty() and inputs.skim_log never failed)

  var logs = List<LogFile>()
  for position, file in files {
    log = inputs.skim_log(file, position) catch refusal {
      refusals.push(refusal)
      continue
    }

    logs.push(log)
  }

  logs
}

fn scan_fleet(
  logs: [LogFile],
  signals: [Signal],
  mechanics: Map<Text, Address>,
  edit refusals: List<Refusal>,
) -> List<Scan> {
  claim before scan_vehicle(vehicle, own_logs, defined, _, _) {
    are_logs_of(vehicle, own_logs, logs)
      and defined == signals
      and every scan in scans_made() { scan.vehicle != vehicle }
  }

  claim every log in logs {
    any scan in result { scan.vehicle == log.outline.vehicle }
  }

  claim result == scans_made() and every scan in result { is_true_scan(scan, signals) }
  claim refusals.is_empty() == ((old refusals).is_empty() and read_log never failed)
  claim if refusals.is_empty() {
    every scan in result { mechanics.has(scan.vehicle) }
  }

  logs_of = by_vehicle(logs)
  var scans = List<Scan>()
  for vehicle, own_logs in logs_of {
    invariant refusals.is_empty() == ((old refusals).is_empty() and read_log never failed)
    invariant every scan in scans { not _rest.has(scan.vehicle) }
    invariant every log in logs {
      _rest.has(log.outline.vehicle) or any scan in scans { scan.vehicle == log.outline.vehicle }
    }

    invariant scans == scans_made()
    invariant every scan in scans { is_true_scan(scan, signals) }
    invariant if refusals.is_empty() {
      every scan in scans { mechanics.has(scan.vehicle) }
    }

    scans.push(scan_vehicle(vehicle, own_logs, signals, mechanics, edit refusals))
  }

  scans
}

// Each vehicle's logs are in the order in which records with equal timestamps are taken.
fn by_vehicle(logs: [LogFile]) -> Map<Text, List<LogFile>> {
  claim every log in logs { result.has(log.outline.vehicle) }
  claim every vehicle, own in result { are_logs_of(vehicle, own, logs) }
  claim every vehicle, own in result { own.size > 0 and own[0].outline.vehicle == vehicle }

  // A log with no records could go anywhere.
  logs
    .sorted_by(log => (log.outline.period?.latest else Moment.epoch(), log.file.text()))
    .group_by(log => log.outline.vehicle)
}
