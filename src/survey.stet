// Goes through all the logs, and works out what each mechanic has to be told.
import cli
import smtp { Address }
import faults/finding { Finding }
import formats/definitions { Signal }
import mailing/summary { Summary, is_listed, is_routed, summarize }
import ./inputs { LogFile }
import ./refusals { BadLog, hold_back_or_refuse }
import ./scanning {
  Scan, failed_reading, is_accounted_for, is_in_scan, is_true_scan, read_log, scan_vehicle,
}
import ./trip { is_checked }
import ./warnings {
  has_dropout_on, has_record_since, warn_of_all, was_named_dropped_out, was_named_silent,
  was_named_unchecked,
}

// `held_back` has the vehicles that were left out because a refused log names them.
pub data Survey { summaries: List<Summary>, held_back: List<Text> }

spec fn lists_just_faults(summaries: [Summary], signals: [Signal], scans: [Scan]) -> Bool {
  every finding: Finding {
    is_listed(finding, summaries) == any scan in scans { is_in_scan(finding, signals, scan) }
  }
}

spec fn logs_skimmed() -> [LogFile] { inputs.skim_log.calls.filter_map(call => call.result) }

spec fn scans_made() -> [Scan] { scan_vehicle.calls.filter_map(call => call.result) }

spec fn scans_kept(held_back: [Text]) -> [Scan] {
  scans_made().filter(scan => not held_back.has(scan.vehicle))
}

// The log was found to be bad when it was skimmed.
spec fn failed_skimming(bad: BadLog) -> Bool {
  any inputs.skim_log(_, _) failed failure { failure == bad }
}

spec fn was_refused(bad: BadLog) -> Bool { failed_skimming(bad) or failed_reading(bad) }

// `own` has just the vehicle's logs, in order of their latest timestamps, and then of their names.
spec fn are_logs_of(vehicle: Str, own: [LogFile], all: [LogFile]) -> Bool {
  opaque
  is_permutation(own, all.filter(log => log.outline.vehicle() == vehicle))
    and every later in 0..own.size {
      every earlier in 0..later {
        if own[earlier].outline.period is some(a) and own[later].outline.period is some(b) {
          a.latest < b.latest
            or (a.latest == b.latest and own[earlier].file.text() <= own[later].file.text())
        }
      }
    }
}

// Fails if any log is refused, so that the run can be repeated without mailing anyone twice. The
// other logs are still read, so that one run names all the bad ones. With `may_hold_back`, it only
// fails for a log whose vehicle isn't known. `since` is only for the warnings.
pub fn run(
  signals: [Signal],
  mechanics: Map<Text, Address>,
  files: [cli.File],
  may_hold_back: Bool,
  since: Moment?,
) -> Survey {
  claim before inputs.skim_log(file, _) { files.get(inputs.skim_log.calls.size) == file }
  claim if succeeds { inputs.skim_log.calls.size == files.size }
  claim if succeeds and not may_hold_back {
    inputs.skim_log never failed and read_log never failed and result.held_back.size == 0
  }

  claim if fails { inputs.skim_log failed _ or read_log failed _ }
  claim if may_hold_back {
    fails == any bad: BadLog { was_refused(bad) and bad.owner is :unknown }
  }

  // Just the vehicles that a refused log names are held back, and they are named.
  claim if succeeds {
    every vehicle: Text {
      result.held_back.has(vehicle) == any bad: BadLog { was_refused(bad) and bad.names(vehicle) }
    }
  }

  claim if succeeds and result.held_back.size > 0 {
    refusals.name_held_back(result.held_back) called
  }

  // No fault is mailed for a vehicle that a refused log names.
  claim if succeeds {
    every read_log(log, _, _) failed _ {
      every finding: Finding {
        if is_listed(finding, result.summaries) { not log.outline.vehicles.has(finding.vehicle) }
      }
    }
  }

  // Each vehicle that has a log is scanned once, with all its logs and no others.
  claim before scan_vehicle(vehicle, own_logs, defined, _, _) {
    are_logs_of(vehicle, own_logs, logs_skimmed())
      and defined == signals
      and every scan in scans_made() { scan.vehicle != vehicle }
  }

  claim if succeeds {
    every log in logs_skimmed() {
      any scan in scans_made() { scan.vehicle == log.outline.vehicle() }
    }
  }

  // Every fault of every vehicle that isn't held back goes to its mechanic, and nothing else does.
  claim if succeeds { is_routed(result.summaries, mechanics) }
  claim if succeeds {
    lists_just_faults(result.summaries, signals, scans_kept(result.held_back))
  }

  // No vehicle looks healthy just because a signal couldn't be checked on it.
  claim if succeeds {
    every scan in scans_made() {
      every signal in signals {
        result.held_back.has(scan.vehicle)
          or is_checked(signal, scan.records)
          or was_named_unchecked(signal, scan.vehicle)
      }
    }
  }

  // A signal's dropouts are named on just the vehicles that had one, and aren't held back.
  claim if succeeds {
    every signal in signals {
      every vehicle: Text {
        was_named_dropped_out(signal, vehicle)
          == has_dropout_on(vehicle, signal, scans_kept(result.held_back), since)
      }
    }
  }

  // With a start time, just the fleet's vehicles that have no record since then are named for that.
  claim if succeeds {
    every vehicle: Text {
      was_named_silent(vehicle)
        == (since is some(start)
          and mechanics.has(vehicle)
          and not result.held_back.has(vehicle)
          and not has_record_since(start, vehicle, scans_kept(result.held_back)))
    }
  }

  var bad_logs = List<BadLog>()
  logs = skim_logs(files, edit bad_logs)
  var scans = scan_fleet(logs, signals, mechanics, edit bad_logs)
  held_back = hold_back_or_refuse(bad_logs, may_hold_back)
  leave_out(held_back, edit scans)
  warn_of_all(signals, mechanics, held_back, scans, since)
  Survey { summaries: summarize_scans(scans, proof_only(signals), mechanics), held_back }
}

fn leave_out(vehicles: [Text], edit scans: List<Scan>) {
  claim scans == (old scans).filter(scan => not vehicles.has(scan.vehicle))

  left_out = Set.of(vehicles)
  scans.retain(scan => not left_out.has(scan.vehicle))
}

fn summarize_scans(
  scans: [Scan],
  signals: ProofOnly<List<Signal>>,
  mechanics: Map<Text, Address>,
) -> List<Summary> {
  proved require every scan in scans { is_true_scan(scan, signals) and mechanics.has(scan.vehicle) }

  claim is_routed(result, mechanics) and lists_just_faults(result, signals, scans)

  summarize(scans.flat_map(scan => scan.findings), mechanics)
}

fn skim_logs(files: [cli.File], edit bad_logs: List<BadLog>) -> List<LogFile> {
  claim before inputs.skim_log(file, _) { files.get(inputs.skim_log.calls.size) == file }
  claim inputs.skim_log.calls.size == files.size and result == logs_skimmed()
  claim every bad: BadLog {
    bad_logs.has(bad) == ((old bad_logs).has(bad) or failed_skimming(bad))
  }

  var logs = List<LogFile>()
  for position, file in files {
    log = inputs.skim_log(file, position) catch bad {
      bad_logs.push(bad)
      continue
    }

    logs.push(log)
  }

  logs
}

fn scan_fleet(
  logs: [LogFile],
  signals: [Signal],
  mechanics: Map<Text, Address>,
  edit bad_logs: List<BadLog>,
) -> List<Scan> {
  claim before scan_vehicle(vehicle, own_logs, defined, _, _) {
    are_logs_of(vehicle, own_logs, logs)
      and defined == signals
      and every scan in scans_made() { scan.vehicle != vehicle }
  }

  claim every log in logs {
    any scan in result { scan.vehicle == log.outline.vehicle() }
  }

  claim result == scans_made() and every scan in result { is_true_scan(scan, signals) }
  claim every bad: BadLog {
    bad_logs.has(bad) == ((old bad_logs).has(bad) or failed_reading(bad))
  }

  claim every read_log(log, _, _) failed bad { bad.agrees_with(log.outline) }
  claim every scan in result { is_accounted_for(scan.vehicle, mechanics, bad_logs) }

  logs_of = by_vehicle(logs)
  var scans = List<Scan>()
  for vehicle, own_logs in logs_of {
    invariant every scan in scans { not _rest.has(scan.vehicle) }
    invariant scans == scans_made()

    scans.push(scan_vehicle(vehicle, own_logs, signals, mechanics, edit bad_logs))
  }

  scans
}

// Each vehicle's logs are in the order in which records with equal timestamps are taken.
fn by_vehicle(logs: [LogFile]) -> Map<Text, List<LogFile>> {
  claim every log in logs { result.has(log.outline.vehicle()) }
  claim every vehicle, own in result { are_logs_of(vehicle, own, logs) }
  claim every vehicle, own in result { own.size > 0 and own[0].outline.vehicle() == vehicle }

  // A log with no records could go anywhere.
  logs
    .sorted_by(log => (log.outline.period?.latest else Moment.epoch(), log.file.text()))
    .group_by(log => log.outline.vehicle())
}
