// Runs the records of one vehicle through every signal's decoder and fault limits.
import decoding/layout { max_payload_bytes }
import faults/detector { Detector, Sample, can_check, is_fault_of }
import faults/dropout { Monitor, Report, has_dropout_ending }
import faults/finding { Finding }
import formats/definitions { Signal }
import formats/trip_log { FrameId, Record }

// A signal has one sample for each record of its frame, unless the reading isn't available.
pub spec fn samples_of(signal: Signal, records: [Record]) -> [Sample] {
  claim every sample in result {
    any record in records { record.frame == signal.frame and record.at == sample.at }
  }

  record = records.last() else return []
  earlier = samples_of(signal, records[..records.size - 1])
  if record.frame == signal.frame and signal.decoder.decode(record.payload) is some(:value(value)) {
    earlier + [Sample { at: record.at, value }]
  } else {
    earlier
  }
}

// A signal has one report for each record of its frame.
pub spec fn reports_of(signal: Signal, records: [Record]) -> [Report] {
  claim every report in result {
    any record in records { record.frame == signal.frame and record.at == report.at }
  }

  record = records.last() else return []
  earlier = reports_of(signal, records[..records.size - 1])
  if record.frame != signal.frame { return earlier }
  is_available = signal.decoder.decode(record.payload) is some(:value(_))
  earlier + [Report { at: record.at, is_available }]
}

// The finding names this signal and one of its limits, and the records have that very fault.
spec fn is_fault_of_signal(finding: Finding, signal: Signal, records: [Record]) -> Bool {
  opaque
  finding.signal == signal.name
    and finding.unit == signal.unit
    and signal.limits.has(finding.limit)
    and signal.gap is some(gap)
    and is_fault_of(finding.fault, finding.limit, gap, samples_of(signal, records))
}

// The finding is a real fault of one of these signals.
pub spec fn is_finding_of(finding: Finding, signals: [Signal], records: [Record]) -> Bool {
  any signal in signals { is_fault_of_signal(finding, signal, records) }
}

data Watch { signal: Signal, detectors: List<Detector>, monitor: Monitor? }

// There's a detector for each limit, and each has had all of the signal's samples. If there's any
// limit, a monitor has had all of its reports.
spec fn Watch.has_seen(self, records: [Record]) -> Bool {
  @detectors.size == @signal.limits.size
    and (every at, detector in @detectors {
      detector.limit == @signal.limits[at]
        and detector.gap == @signal.gap
        and detector.samples == samples_of(@signal, records)
    })
    and @monitor?.gap == @signal.gap
    and if @monitor is some(monitor) { monitor.reports == reports_of(@signal, records) }
}

fn Watch.new(signal: Signal) -> Watch {
  gap = signal.gap else return Watch { signal, detectors: [], monitor: none }
  Watch {
    signal,
    detectors: signal.limits.map(limit => Detector(limit, gap)),
    monitor: Monitor(gap),
  }
}

pub type Trip {
  by_frame: Map<FrameId, List<Watch>>,
  pub readonly signals: ProofOnly<List<Signal>>,
  pub readonly records: ProofOnly<List<Record>> = proof_only([]),
}
  // Every signal is watched under its own frame, and nothing else is.
  claim every signal in @signals {
    @by_frame.get(signal.frame) is some(watches) and any watch in watches { watch.signal == signal }
  }
  claim every frame, watches in @by_frame {
    every watch in watches {
      watch.signal.frame == frame and @signals.has(watch.signal) and watch.has_seen(@records)
    }
  }

pub fn Trip.new(signals: [Signal]) -> Trip {
  claim result.signals == signals and result.records.size == 0

  watches = signals.map(signal => Watch(signal))
  Trip { by_frame: watches.group_by(watch => watch.signal.frame), signals: proof_only(signals) }
}

pub spec fn is_too_short(record: Record, signals: [Signal]) -> Bool {
  any signal in signals {
    signal.frame == record.frame and signal.decoder.layout.bytes_needed() > record.payload.size
  }
}

// Fails if the record is too short for any signal of its frame, even one with no fault limits.
pub fn Trip.check_size(self, record: Record) {
  claim fails == is_too_short(record, @signals)

  // Most payloads are full, and then every signal fits.
  if record.payload.size == max_payload_bytes { return }
  watches = @by_frame.get(record.frame) else return
  for watch in watches { watch.signal.check_size(record) }
}

pub fn Trip.add(edit self, record: Record) {
  proved require record.may_follow(@records) and not is_too_short(record, @signals)
  claim @records == old @records + [record] and @signals == old @signals

  if edit @by_frame.get(record.frame) is some(watches) {
    for edit watch in watches { watch.add(record, @records) }
  }

  @records = proof_only(@records + [record])
}

fn Watch.add(edit self, record: Record, earlier: ProofOnly<List<Record>>) {
  proved require @has_seen(earlier) and record.frame == @signal.frame and record.may_follow(earlier)
  proved require @signal.decoder.layout.bytes_needed() <= record.payload.size
  claim @signal == old @signal and @has_seen(earlier + [record])

  reading = @signal.decoder.decode(record.payload) else panic("its size was checked")
  if edit @monitor is some(monitor) {
    monitor.add(Report { at: record.at, is_available: reading is :value(_) })
  }

  :value(value) = reading else return
  for edit detector in @detectors { detector.add(Sample { at: record.at, value }) }
}

// A signal with no limits has nothing to check.
pub spec fn is_checked(signal: Signal, records: [Record]) -> Bool {
  if signal.gap is some(gap) { can_check(gap, samples_of(signal, records)) }
}

// A signal with no limits never drops out.
pub spec fn drops_out_until(end: Moment, signal: Signal, records: [Record]) -> Bool {
  opaque
  signal.gap is some(gap) and has_dropout_ending(end, gap, reports_of(signal, records))
}

spec fn is_last_dropout(last: Moment?, signal: Signal, records: [Record]) -> Bool {
  (if last is some(end) { drops_out_until(end, signal, records) }) and every end: Moment {
    if drops_out_until(end, signal, records) { last is some(latest) and end <= latest }
  }
}

// How well one signal could be seen on a vehicle, which is what the warnings are about.
pub data Visibility {
  is_checked: Bool,
  last_dropout: Moment?,  // When the latest one ended.
}

pub spec fn Visibility.is_true_of(self, signal: Signal, records: [Record]) -> Bool {
  @is_checked == is_checked(signal, records) and is_last_dropout(@last_dropout, signal, records)
}

pub fn Trip.visibility_of(self, signal: Signal) -> Visibility {
  proved require @signals.has(signal)
  claim result.is_true_of(signal, @records)

  watches = @by_frame.get(signal.frame) else panic("every signal is watched")
  watch = watches.first_where(watch => watch.signal == signal) else panic("every signal is watched")

  // A signal's detectors all have the same gap and samples, so the first speaks for the rest.
  Visibility {
    is_checked: watch.detectors.is_empty() or watch.detectors[0].has_checked,
    last_dropout: watch.monitor?.last_dropout,
  }
}

pub fn Trip.findings(self, vehicle: Str) -> List<Finding> {
  // No false alarms, and no fault is missed.
  claim every finding: Finding {
    result.has(finding)
      == (finding.vehicle == vehicle and is_finding_of(finding, @signals, @records))
  }

  var findings = List<Finding>()
  for _, watches in @by_frame {
    invariant every finding in findings {
      finding.vehicle == vehicle and is_finding_of(finding, @signals, @records)
    }

    invariant every finding: Finding {
      every signal in @signals {
        if finding.vehicle == vehicle and is_fault_of_signal(finding, signal, @records) {
          _rest.has(signal.frame) or findings.has(finding)
        }
      }
    }

    findings.append(findings_of_frame(watches, vehicle, @records))
  }

  findings
}

fn findings_of_frame(
  watches: [Watch],
  vehicle: Str,
  records: ProofOnly<List<Record>>,
) -> List<Finding> {
  proved require every watch in watches { watch.has_seen(records) }
  claim every finding: Finding {
    result.has(finding)
      == (finding.vehicle == vehicle
        and any watch in watches { is_fault_of_signal(finding, watch.signal, records) })
  }

  watches.flat_map(watch => watch.findings(vehicle, records))
}

fn Watch.findings(self, vehicle: Str, records: ProofOnly<List<Record>>) -> List<Finding> {
  proved require @has_seen(records)
  claim every finding: Finding {
    result.has(finding)
      == (finding.vehicle == vehicle and is_fault_of_signal(finding, @signal, records))
  }

  @detectors.flat_map(detector => findings_of_limit(detector, @signal, vehicle))
}

fn findings_of_limit(detector: Detector, signal: Signal, vehicle: Str) -> List<Finding> {
  claim every finding: Finding {
    result.has(finding)
      == (finding.vehicle == vehicle
        and finding.signal == signal.name
        and finding.unit == signal.unit
        and finding.limit == detector.limit
        and is_fault_of(finding.fault, detector.limit, detector.gap, detector.samples))
  }

  detector.faults_so_far().map(fault => Finding {
    vehicle,
    signal: signal.name,
    unit: signal.unit,
    limit: detector.limit,
    fault,
  })
}
