// Finds the sustained faults of one limit, in samples that arrive one at a time.
pub module

import decoding/value { Value }
import ./limit { Limit }

pub data Sample { at: Moment, value: Value }

// `first` and `last` are the times of samples that were out of range. The peak is the value that
// was furthest out of range, or the earlier of two that were equally far.
pub data Fault { first: Moment, last: Moment, peak: Value }

pub type Detector {
  pub readonly limit: Limit,
  open: Fault? = none,  // The stretch that the latest sample is in, however short it is so far.
  faults: List<Fault> = [],
}

pub fn Detector.new(limit: Limit) -> Detector { Detector { limit } }

// The samples have to be added in order of time.
pub fn Detector.add(edit self, sample: Sample) {
  Sample { at, value } = sample
  condition = @limit.condition
  is_out_of_range = condition.is_met_by(value)
  if @open is some(stretch) {
    if is_out_of_range and at - stretch.last <= @limit.max_gap {
      is_peak = condition.excess(value) > condition.excess(stretch.peak)
      @open = Fault {
        first: stretch.first,
        last: at,
        peak: if is_peak { value } else { stretch.peak },
      }

      return
    }

    if is_sustained(stretch, @limit) { @faults.push(stretch) }
  }

  @open = if is_out_of_range { Fault { first: at, last: at, peak: value } } else { none }
}

// Returns the faults in order of time. One that is still going on ends at the latest sample.
pub fn Detector.faults_so_far(self) -> List<Fault> {
  if @open is some(stretch) and is_sustained(stretch, @limit) {
    @faults + [stretch]
  } else {
    @faults
  }
}

fn is_sustained(stretch: Fault, limit: Limit) -> Bool {
  stretch.last - stretch.first > limit.duration
}
