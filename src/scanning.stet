// Reads all of one vehicle's logs, and judges it on their records together.
import io
import smtp { Address }
import faults/finding { Finding }
import formats/definitions { Signal }
import formats/lines { Problem }
import formats/outline { Period, including, is_period_of }
import formats/trip_log { FrameId, Overview, Parser, Record }
import ./inputs { LogFile }
import ./merger { Merger, is_merge_of }
import ./refusals { BadLog, Owner, Refusal }
import ./trip { Visibility, is_finding_of }

// What one vehicle's logs show.
pub data Scan {
  vehicle: Text,
  findings: List<Finding>,
  frames: List<FrameId>,
  last_record: Moment?,  // Of any frame, even one that no signal uses.

  // There's one for each signal, in the order of the definition file. They don't name their
  // signals, since a large fleet has millions of them.
  visibility: List<Visibility>,

  records: ProofOnly<List<Record>>,
}

// The finding is a real fault of the vehicle that was scanned.
pub spec fn is_in_scan(finding: Finding, signals: [Signal], scan: Scan) -> Bool {
  opaque
  finding.vehicle == scan.vehicle and is_finding_of(finding, signals, scan.records)
}

pub spec fn is_true_scan(scan: Scan, signals: [Signal]) -> Bool {
  (every finding: Finding {
    scan.findings.has(finding) == is_in_scan(finding, signals, scan)
  })
    and scan.visibility.size == signals.size
    and every at, signal in signals { scan.visibility[at].is_true_of(signal, scan.records) }
}

// The records of the logs that have been read, one log after another.
spec fn records_read() -> [Record] {
  read_log.calls.flat_map(call => if call.result is some(overview) { overview.records } else { [] })
}

spec fn is_last_of(last: Moment?, records: [Record]) -> Bool {
  at = last else return records.size == 0
  (every record in records { record.at <= at }) and any record in records { record.at == at }
}

spec fn is_within(record: Record, log: LogFile) -> Bool {
  log.outline.period is some(period) and period.earliest <= record.at <= period.latest
}

// Each log ends by the time that any later one begins.
spec fn are_apart(logs: [LogFile]) -> Bool {
  every later in 0..logs.size {
    every earlier in 0..later {
      if logs[earlier].outline.period is some(a) and logs[later].outline.period is some(b) {
        a.latest <= b.earliest
      }
    }
  }
}

// The log was found to be bad when it was read in full.
pub spec fn failed_reading(bad: BadLog) -> Bool {
  any read_log(_, _, _) failed failure { failure == bad }
}

// The vehicle is in the fleet, or else a bad log holds it back or refuses the run.
pub spec fn is_accounted_for(
  vehicle: Text,
  mechanics: Map<Text, Address>,
  bad_logs: [BadLog],
) -> Bool {
  mechanics.has(vehicle) or any bad in bad_logs { bad.names(vehicle) or bad.owner is :unknown }
}

pub fn scan_vehicle(
  vehicle: Str,
  logs: [LogFile],
  signals: [Signal],
  mechanics: Map<Text, Address>,
  edit bad_logs: List<BadLog>,
) -> Scan {
  // Each log is read once, in order, and is refused only for a problem of its own.
  claim before read_log(log, _, _) { logs.get(read_log.calls.size) == log }
  claim read_log.calls.size == logs.size
  claim every bad: BadLog {
    bad_logs.has(bad) == ((old bad_logs).has(bad) or failed_reading(bad))
  }

  claim every read_log(log, _, _) failed bad { bad.agrees_with(log.outline) }

  // The vehicle is judged on all the records of those logs together, and on nothing else.
  claim if read_log never failed { is_merge_of(result.records, records_read(), signals) }
  claim if read_log never failed { is_last_of(result.last_record, records_read()) }
  claim result.vehicle == vehicle and is_true_scan(result, signals)
  claim every log in logs { is_accounted_for(log.outline.vehicle(), mechanics, bad_logs) }

  var merger = Merger(signals, do_overlap(logs)), frames = List<FrameId>()
  for at, log in logs {
    invariant if read_log never failed { merger.records == records_read() }
    invariant if read_log never failed {
      every earlier in 0..at {
        if logs[earlier].outline.period is some(period) {
          any record in merger.records { record.at == period.latest }
        }
      }
    }

    invariant every record in merger.records {
      any earlier in 0..at { is_within(record, logs[earlier]) }
    }

    overview = read_log(log, mechanics, edit merger) catch bad {
      bad_logs.push(bad)
      continue
    }

    frames.extend(overview.frames)
  }

  trip = merger.finish()
  Scan {
    vehicle,
    findings: trip.findings(vehicle),
    frames,
    last_record: logs.filter_map(log => log.outline.period?.latest).max(),
    visibility: signals.map(signal => trip.visibility_of(signal)),
    records: trip.records,
  }
}

// A log may begin at the very time that the one before it ends.
fn do_overlap(logs: [LogFile]) -> Bool {
  claim result == not are_apart(logs)

  var previous: Period? = none
  for at, log in logs {
    invariant every earlier in 0..at {
      if logs[earlier].outline.period is some(a) { previous is some(b) and a.latest <= b.latest }
    }

    period = log.outline.period else continue
    if previous is some(before) and period.earliest < before.latest { return true }
    previous = period
  }

  false
}

pub fn read_log(log: LogFile, mechanics: Map<Text, Address>, edit merger: Merger) -> Overview {
  proved require merger.is_holding or every record in merger.records {
    if log.outline.period is some(period) { record.at <= period.earliest }
  }

  // The log is read to its end by one parser, and no problem with it is passed over.
  claim if succeeds { inputs.reread_lines(log) returned _ }
  claim if succeeds and log.content is :on_disk(_) { io.Reader.each_line returned _ }
  claim if succeeds { Parser.read_line never failed and Merger.add never failed }

  claim if succeeds {
    Parser.new.calls.size == 1 and inputs.finish_log returned result
  }

  claim if succeeds { merger.records == old merger.records + result.records }

  // It's the log that its outline says it is, and its vehicle is in the fleet.
  claim if succeeds {
    result.vehicle == log.outline.vehicle()
      and mechanics.has(result.vehicle)
      and is_period_of(log.outline.period, result.records)
  }

  claim if fails {
    inputs.reread_lines failed _
      or inputs.finish_log failed _
      or any inputs.finish_log(_, _) returned overview {
        not mechanics.has(overview.vehicle)
          or overview.vehicle != log.outline.vehicle()
          or not is_period_of(log.outline.period, overview.records)
      }
  }

  claim if fails BadLog(bad) { bad.agrees_with(log.outline) }
  claim merger.signals == old merger.signals and merger.is_holding == old merger.is_holding
  claim every record in merger.records {
    (old merger.records).has(record) or is_within(record, log)
  }

  // The logs were put in order by their outlines, so one that no longer matches its own is refused.
  changed = Problem { line_number: none, message: "the log changed while it was being read" }
  var parser = Parser(), seen: Period? = none
  {
    inputs.reread_lines(log, line => {
      invariant merger.records == old merger.records + parser.records
      invariant is_period_of(seen, parser.records)
        and every record in parser.records { is_within(record, log) }

      record = parser.read_line(line) else return
      period = log.outline.period else fail changed
      if not (period.earliest <= record.at <= period.latest) { fail changed }
      seen = including(seen, record.at)
      merger.add(record)
    })

    overview = inputs.finish_log(log.file, parser)
    if overview.vehicle != log.outline.vehicle() or seen != log.outline.period {
      fail inputs.refusal_of(log.file, changed)
    }

    if not mechanics.has(overview.vehicle) {
      fail Refusal {
        message: "{log.file.text()}: vehicle {overview.vehicle} isn't in the fleet file",
      }
    }

    overview
  } catch refusal {
    is_same_vehicle = parser.vehicle == log.outline.vehicle()
    owner: Owner = if is_same_vehicle { :known(log.outline.vehicles) } else { :unknown }
    fail BadLog { position: log.position, message: refusal.message, owner }
  }
}
