// Runs the records of one trip through every signal's decoder and fault limits.
import faults/detector { Detector, Sample }
import faults/finding { Finding }
import formats/definitions { Signal }
import formats/trip_log { FrameId, Record }

data Watch { signal: Signal, detectors: List<Detector> }

pub type Trip { by_frame: Map<FrameId, List<Watch>> }

pub fn Trip.new(signals: [Signal]) -> Trip {
  watches =
    signals.map(signal => Watch { signal, detectors: signal.limits.map(limit => Detector(limit)) })
  Trip { by_frame: watches.group_by(watch => watch.signal.frame) }
}

// Fails if the record is too short for any signal of its frame, even one with no fault limits.
pub fn Trip.add(edit self, record: Record) {
  edit watches = @by_frame.get(record.frame) else return
  for edit watch in watches {
    sample = Sample { at: record.at, value: watch.signal.value_in(record) }
    for edit detector in watch.detectors { detector.add(sample) }
  }
}

pub fn Trip.findings(self, vehicle: Str) -> List<Finding> {
  var findings = List<Finding>()
  for _, watches in @by_frame {
    for Watch { signal, detectors } in watches {
      for detector in detectors {
        for fault in detector.faults_so_far() {
          findings.push(Finding {
            vehicle,
            signal: signal.name,
            unit: signal.unit,
            limit: detector.limit,
            fault,
          })
        }
      }
    }
  }

  findings
}
