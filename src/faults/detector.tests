import ./limit { Condition }

fn units(count: Int) -> Value { Value { units: count } }
fn second(count: Int) -> Moment { Moment.epoch() + count * 1s }

fn fault(first: Int, last: Int, peak: Int) -> Fault {
  Fault { first: second(first), last: second(last), peak: units(peak) }
}

fn detect(limit: Limit, gap: Duration, samples: [Sample]) -> List<Fault> {
  var detector = Detector(limit, gap)
  for sample in samples { detector.add(sample) }
  detector.faults_so_far()
}

// Each reading is a second and a value. A fault lasts over 3 s, with gaps of at most 2 s.
fn faults_of(condition: Condition, readings: [(Int, Int)]) -> List<Fault> {
  samples = readings.map(((at, value)) => Sample { at: second(at), value: units(value) })
  detect(Limit { condition, duration: 3s }, 2s, samples)
}

const hot = Condition.above(units(100))

test "a fault runs from its first bad sample to its last, and has the peak" {
  expect faults_of(hot, [(0, 90), (1, 101), (3, 120), (5, 110), (6, 90)]) == [fault(1, 5, 120)]
}

test "a stretch has to last longer than the duration" {
  expect faults_of(hot, [(0, 101), (2, 101), (3, 101), (4, 90)]).is_empty()
  expect faults_of(hot, [(0, 500)]).is_empty()
  expect faults_of(hot, []).is_empty()
}

test "one sample at the bound ends a stretch" {
  expect faults_of(hot, [(0, 101), (2, 101), (3, 100), (4, 101), (6, 101)]).is_empty()
}

test "a gap ends a fault, and the next has to last its own duration" {
  expect faults_of(hot, [(0, 101), (2, 102), (4, 103), (7, 200), (9, 200)]) == [fault(0, 4, 103)]
  expect faults_of(hot, [(0, 101), (2, 102), (4, 103), (7, 200), (9, 200), (11, 150)])
    == [fault(0, 4, 103), fault(7, 11, 200)]
}

test "the peak of a low fault is its lowest value" {
  expect faults_of(:below(units(0)), [(0, -1), (2, -9), (4, -3)]) == [fault(0, 4, -9)]
}

test "a value that swings from one side of a range to the other stays out of range" {
  band = Condition.outside(units(10), units(20))
  expect faults_of(band, [(0, 25), (2, 1), (4, 28)]) == [fault(0, 4, 1)]
}

test "of two values that are equally far out of range, the earlier is the peak" {
  band = Condition.outside(units(10), units(20))
  expect faults_of(band, [(0, 25), (2, 5), (4, 21)]) == [fault(0, 4, 25)]
  expect faults_of(band, [(0, 21), (2, 5), (4, 25)]) == [fault(0, 4, 5)]
}

// Tries every slice of the samples against the spec's words, with 2 to 4 as the range.
fn detect_slowly(limit: Limit, gap: Duration, samples: [Sample]) -> List<Fault> {
  var faults = List<Fault>()
  for from in 0..samples.size {
    for to in from + 1..=samples.size {
      stretch = samples[from..to]
      if not is_unbroken(gap, stretch) { continue }
      if from > 0 and is_unbroken(gap, samples[from - 1..to]) { continue }
      if to < samples.size and is_unbroken(gap, samples[from..to + 1]) { continue }
      (first, last) = (samples[from].at, samples[to - 1].at)
      peak = stretch.sorted_by(sample => -(Int(sample.value.units) - 3).abs())[0].value
      if last - first > limit.duration { faults.push(Fault { first, last, peak }) }
    }
  }

  faults
}

fn is_unbroken(gap: Duration, stretch: [Sample]) -> Bool {
  for at, sample in stretch {
    if 2 <= sample.value.units <= 4 { return false }
    if at > 0 and sample.at - stretch[at - 1].at > gap { return false }
  }

  true
}

type Seconds = Int where 0 <= it <= 4
type Level = Int where 0 <= it <= 7

test "it agrees with trying every slice" (
  steps: List<(Seconds, Level)>,
  duration: Seconds,
  gap: Seconds,
) {
  var samples = List<Sample>(), now = 0
  for (pause, level) in steps {
    now += pause
    samples.push(Sample { at: second(now), value: units(level) })
  }

  limit = Limit { condition: :outside(units(2), units(4)), duration: duration * 1s }
  expect detect(limit, gap * 1s, samples) == detect_slowly(limit, gap * 1s, samples)
}
