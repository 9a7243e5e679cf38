// Finds the sustained faults of one limit, in samples that arrive one at a time. `gap` is the
// longest time between two samples that doesn't end a fault.
pub module

import decoding/value { Value }
import ./limit { Limit }

pub data Sample { at: Moment, value: Value }

// `first` and `last` are the times of samples that were out of range. The peak is the value that
// was furthest out of range, or the earlier of two that were equally far.
pub data Fault { first: Moment, last: Moment, peak: Value }

// Time may stand still, but never goes back.
pub spec fn are_in_order(samples: [Sample]) -> Bool {
  every later in 0..samples.size {
    every earlier in 0..later { samples[earlier].at <= samples[later].at }
  }
}

// The samples from index `from` up to, but not including, `to`.
spec data Span { from: Int, to: Int }

// Every sample of the span is out of range, and there's no gap in it.
spec fn is_unbroken(limit: Limit, gap: Duration, samples: [Sample], span: Span) -> Bool {
  0 <= span.from < span.to <= samples.size
    and (every i in span.from..span.to { limit.condition.is_met_by(samples[i].value) })
    and (every i in span.from + 1..span.to { samples[i].at - samples[i - 1].at <= gap })
}

// A stretch that has the sample before this index would go on to this one.
spec fn is_joined(limit: Limit, gap: Duration, samples: [Sample], index: Int) -> Bool {
  0 < index < samples.size
    and limit.condition.is_met_by(samples[index - 1].value)
    and limit.condition.is_met_by(samples[index].value)
    and samples[index].at - samples[index - 1].at <= gap
}

// A fault is an unbroken span that can't be extended either way, and outlasts the duration.
spec fn is_fault(limit: Limit, gap: Duration, samples: [Sample], span: Span) -> Bool {
  is_unbroken(limit, gap, samples, span)
    and not is_joined(limit, gap, samples, span.from)
    and not is_joined(limit, gap, samples, span.to)
    and samples[span.to - 1].at - samples[span.from].at > limit.duration
}

spec fn describes(fault: Fault, limit: Limit, samples: [Sample], span: Span) -> Bool {
  0 <= span.from < span.to <= samples.size
    and fault.first == samples[span.from].at
    and fault.last == samples[span.to - 1].at
    and any i in span.from..span.to {
      is_peak_at(limit, samples, span, i) and samples[i].value == fault.peak
    }
}

// No sample of the span is further out of range than this one, and no earlier one is as far.
spec fn is_peak_at(limit: Limit, samples: [Sample], span: Span, index: Int) -> Bool {
  require 0 <= span.from <= index < span.to <= samples.size

  excess = limit.condition.excess(samples[index].value)
  (every i in span.from..index { limit.condition.excess(samples[i].value) < excess })
    and (every i in index..span.to { limit.condition.excess(samples[i].value) <= excess })
}

// The fault is one that the samples really have, with its real times and peak.
pub spec fn is_fault_of(fault: Fault, limit: Limit, gap: Duration, samples: [Sample]) -> Bool {
  any span: Span {
    is_fault(limit, gap, samples, span) and describes(fault, limit, samples, span)
  }
}

// `faults` describes `spans`, which are all the faults that end before index `end`, once each.
spec fn lists_faults(
  faults: [Fault],
  spans: [Span],
  limit: Limit,
  gap: Duration,
  samples: [Sample],
  end: Int,
) -> Bool {
  faults.size == spans.size
    and (every k in 0..spans.size {
      is_fault(limit, gap, samples, spans[k]) and spans[k].to < end
    })
    and (every k in 0..spans.size { describes(faults[k], limit, samples, spans[k]) })
    and (every k in 1..spans.size { spans[k - 1].to < spans[k].to })
    and every span: Span {
      if is_fault(limit, gap, samples, span) and span.to < end { spans.has(span) }
    }
}

// Nobody is told that a value was out of range at a time when a sample shows that it wasn't.
pub proof fn fault_hides_no_good_sample(
  fault: Fault,
  limit: Limit,
  gap: Duration,
  samples: [Sample],
) {
  require are_in_order(samples) and is_fault_of(fault, limit, gap, samples)
  claim fault.last - fault.first > limit.duration
  claim limit.condition.is_met_by(fault.peak)
  claim every sample in samples {
    if fault.first < sample.at < fault.last { limit.condition.is_met_by(sample.value) }
  }
}

// One limit's faults don't overlap, and each begins at its own time. So listing equal faults once
// never merges two of one vehicle.
pub proof fn faults_do_not_overlap(
  limit: Limit,
  gap: Duration,
  samples: [Sample],
  early: Span,
  late: Span,
) {
  require are_in_order(samples)
  require is_fault(limit, gap, samples, early) and is_fault(limit, gap, samples, late)
  require early.from <= late.from and early != late
  claim samples[early.to - 1].at <= samples[late.from].at
  claim if limit.duration >= 0s { samples[early.from].at < samples[late.from].at }
}

// Two successive samples are close enough to be in one fault, and aren't at the same time.
pub spec fn can_check(gap: Duration, samples: [Sample]) -> Bool {
  any i in 1..samples.size { 0s < samples[i].at - samples[i - 1].at <= gap }
}

// Samples that can't check a limit never have a fault, however far out of range they are.
pub proof fn fault_needs_checking(fault: Fault, limit: Limit, gap: Duration, samples: [Sample]) {
  require are_in_order(samples) and limit.duration >= 0s and is_fault_of(fault, limit, gap, samples)
  claim can_check(gap, samples)

  prove every span: Span {
    if is_fault(limit, gap, samples, span) { can_check(gap, samples) }
  } by {
    lasting_span_can_check(limit, gap, samples, span)
  }
}

proof fn lasting_span_can_check(limit: Limit, gap: Duration, samples: [Sample], span: Span) {
  require is_unbroken(limit, gap, samples, span) and samples[span.from].at < samples[span.to - 1].at
  claim can_check(gap, samples)
  decreases span.to

  if samples[span.to - 1].at <= samples[span.to - 2].at {
    lasting_span_can_check(limit, gap, samples, Span { from: span.from, to: span.to - 1 })
  }
}

pub type Detector {
  pub readonly limit: Limit,
  pub readonly gap: Duration,
  open: Fault? = none,  // The stretch that the latest sample is in, however short it is so far.
  faults: List<Fault> = [],
  latest: Moment? = none,
  pub readonly has_checked: Bool = false,

  // Every sample that was added, and where `open` and `faults` are among them.
  pub readonly samples: ProofOnly<List<Sample>> = proof_only([]),
  open_span: ProofOnly<Span> = proof_only(Span { from: 0, to: 0 }),
  spans: ProofOnly<List<Span>> = proof_only([]),
}
  claim are_in_order(@samples)
  claim @latest == @samples.last()?.at and @has_checked == can_check(@gap, @samples)
  claim lists_faults(@faults, @spans, @limit, @gap, @samples, @samples.size)
  claim match @open {
    some(stretch) => @open_span.to == @samples.size
      and is_unbroken(@limit, @gap, @samples, @open_span)
      and not is_joined(@limit, @gap, @samples, @open_span.from)
      and describes(stretch, @limit, @samples, @open_span)
    none => @samples.size == 0 or not @limit.condition.is_met_by(@samples[@samples.size - 1].value)
  }

pub fn Detector.new(limit: Limit, gap: Duration) -> Detector {
  claim result.limit == limit and result.gap == gap and result.samples.size == 0

  Detector { limit, gap }
}

pub fn Detector.add(edit self, sample: Sample) {
  proved require every earlier in @samples { earlier.at <= sample.at }
  claim @samples == old @samples + [sample] and @limit == old @limit and @gap == old @gap

  Sample { at, value } = sample
  condition = @limit.condition
  is_out_of_range = condition.is_met_by(value)
  @samples = proof_only(@samples + [sample])
  if @latest is some(previous) and 0s < at - previous <= @gap { @has_checked = true }
  @latest = at

  if @open is some(stretch) {
    if is_out_of_range and at - stretch.last <= @gap {
      is_peak = condition.excess(value) > condition.excess(stretch.peak)
      @open = Fault { ..stretch, last: at, peak: if is_peak { value } else { stretch.peak } }
      @open_span = proof_only(Span { from: @open_span.from, to: @samples.size })
      return
    }

    if is_sustained(stretch, @limit) {
      @faults.push(stretch)
      @spans = proof_only(@spans + [@open_span])
    }
  }

  @open = if is_out_of_range { Fault { first: at, last: at, peak: value } } else { none }
  @open_span = proof_only(Span { from: @samples.size - 1, to: @samples.size })
}

// Returns the faults in order of time. One that is still going on ends at the latest sample.
pub fn Detector.faults_so_far(self) -> List<Fault> {
  claim lists_faults(result, @spans_so_far(), @limit, @gap, @samples, @samples.size + 1)
  claim every fault: Fault {
    result.has(fault) == is_fault_of(fault, @limit, @gap, @samples)
  }

  if @open is some(stretch) and is_sustained(stretch, @limit) { return @faults + [stretch] }
  @faults
}

spec fn Detector.spans_so_far(self) -> [Span] {
  is_ongoing = @open is not none and is_fault(@limit, @gap, @samples, @open_span)
  if is_ongoing { @spans + [@open_span] } else { @spans }
}

fn is_sustained(stretch: Fault, limit: Limit) -> Bool {
  stretch.last - stretch.first > limit.duration
}
