// Compares a fault with any number of earlier ones, without going through them all.
pub module

// A fault's times, and how far out of range its peak is.
pub data Extent { first: Moment, last: Moment, excess: i128 }

spec fn spans(outer: Extent, inner: Extent) -> Bool {
  outer.first <= inner.first and inner.last <= outer.last
}

// Answers questions about times alone, by a binary search.
type Timeline {
  outermost: List<Extent>,  // No earlier one spans any of these, so both their times rise.
  extents: ProofOnly<List<Extent>>,
}
  claim are_outermost(@outermost, @extents)

spec fn are_outermost(outermost: [Extent], extents: [Extent]) -> Bool {
  (every outer in outermost { extents.has(outer) })
    and (every extent in extents {
      any outer in outermost { spans(outer, extent) }
    })
    and every later in 0..outermost.size {
      every earlier in 0..later {
        outermost[earlier].first <= outermost[later].first
          and outermost[earlier].last < outermost[later].last
      }
    }
}

fn Timeline.new(extents: [Extent]) -> Timeline {
  claim result.extents == extents

  ordered = extents.sorted_by(extent => extent.first)
  var outermost = List<Extent>()
  for at, extent in ordered {
    invariant are_outermost(outermost, ordered[..at])

    if outermost.last() is some(outer) and extent.last <= outer.last { continue }
    outermost.push(extent)
  }

  Timeline { outermost, extents: proof_only(extents) }
}

fn Timeline.spans(self, fault: Extent) -> Bool {
  claim result == any extent in @extents { spans(extent, fault) }

  begun = @outermost.partition_point(outer => outer.first <= fault.first)
  begun > 0 and fault.last <= @outermost[begun - 1].last
}

fn Timeline.overlaps(self, fault: Extent) -> Bool {
  claim result == any extent in @extents { extent.first < fault.last and fault.first < extent.last }

  begun = @outermost.partition_point(outer => outer.first < fault.last)
  begun > 0 and fault.first < @outermost[begun - 1].last
}

// A tree of extents, split into a milder and a worse half until their peaks are alike. At each
// level, a fault's peak falls within one half at most, and the other is settled by its timeline.
pub type Coverage {
  timeline: Timeline,
  mildest: i128,
  worst: i128,
  halves: List<Coverage>,
  pub readonly extents: ProofOnly<List<Extent>>,
}
  claim @timeline.extents == @extents
  claim every extent in @extents { @mildest <= extent.excess <= @worst }
  claim @mildest == @worst
    or (@halves.size == 2 and @extents == @halves[0].extents + @halves[1].extents)

pub fn Coverage.new(extents: [Extent]) -> Coverage {
  require extents.size > 0
  claim is_permutation(result.extents, extents)

  build(extents.sorted_by(extent => extent.excess))
}

fn build(extents: [Extent]) -> Coverage {
  proved require extents.size > 0 and extents.sorted((a, b) => a.excess < b.excess)
  claim result.extents == extents

  (mildest, worst) = (extents[0].excess, extents[extents.size - 1].excess)
  middle = extents.size / 2
  halves: List<Coverage> = if mildest == worst {
    []
  } else {
    [build(extents[..middle]), build(extents[middle..])]
  }

  Coverage { timeline: Timeline(extents), mildest, worst, halves, extents: proof_only(extents) }
}

// A single extent begins no later, ends no earlier, and is at least as far out of range.
pub fn Coverage.covers(self, fault: Extent) -> Bool {
  claim result == any extent in @extents {
    extent.first <= fault.first and fault.last <= extent.last and fault.excess <= extent.excess
  }

  if @worst < fault.excess or not @timeline.spans(fault) { return false }
  fault.excess <= @mildest or @halves[1].covers(fault) or @halves[0].covers(fault)
}

// Some extent has more than an instant in common with the fault.
pub fn Coverage.overlaps(self, fault: Extent) -> Bool {
  claim result == any extent in @extents { extent.first < fault.last and fault.first < extent.last }

  @timeline.overlaps(fault)
}
