// Notices when a sensor has no reading for longer than its gap, though its frame keeps arriving.
pub module

// What one record of a signal's frame shows of the sensor.
pub data Report { at: Moment, is_available: Bool }

// Every report between these two is unavailable, and no step on the way is longer than the gap.
spec fn is_blind(gap: Duration, reports: [Report], from: Int, to: Int) -> Bool {
  0 <= from < to < reports.size
    and (every i in from + 1..to { not reports[i].is_available })
    and (every i in from + 1..to + 1 { reports[i].at - reports[i - 1].at <= gap })
}

spec fn is_dropout(gap: Duration, reports: [Report], from: Int, to: Int) -> Bool {
  is_blind(gap, reports, from, to) and reports[to].at - reports[from].at > gap
}

// A dropout's later report is at this time.
pub spec fn has_dropout_ending(end: Moment, gap: Duration, reports: [Report]) -> Bool {
  any to in 0..reports.size {
    reports[to].at == end and any from in 0..to { is_dropout(gap, reports, from, to) }
  }
}

// A sensor that always has a reading is never blamed, however seldom its frame arrives.
pub proof fn working_sensor_never_drops_out(end: Moment, gap: Duration, reports: [Report]) {
  require every report in reports { report.is_available }
  claim not has_dropout_ending(end, gap, reports)
}

// While its frame keeps arriving, a sensor that hasn't dropped out was never unseen for longer than
// the gap.
pub proof fn no_dropout_means_seen(gap: Duration, reports: [Report], seen: Int, now: Int) {
  require 0 <= seen < now < reports.size
  require every i in 1..reports.size { reports[i].at - reports[i - 1].at <= gap }
  require not has_dropout_ending(reports[now].at, gap, reports)
  claim reports[now].at - reports[seen].at <= gap
    or any i in seen + 1..now { reports[i].is_available }

  prove not is_dropout(gap, reports, seen, now)
}

// `last_seen` is when the sensor last had a reading, or when its frame began to arrive again.
data Stretch { last_seen: Moment, end: Moment }

// An index among the reports. A proof's lists have no limit on their size, so an index needs a spec
// type: a bare `ProofOnly<Int>` has 64 bits, and couldn't be proved to hold it.
spec data Position { index: Int }

pub type Monitor {
  pub readonly gap: Duration,
  stretch: Stretch? = none,
  pub readonly last_dropout: Moment? = none,  // When the latest one ended.

  // Every report that was added, and where `stretch` begins among them.
  pub readonly reports: ProofOnly<List<Report>> = proof_only([]),
  start: ProofOnly<Position> = proof_only(Position { index: 0 }),
}
  claim every later in 0..@reports.size {
    every earlier in 0..later { @reports[earlier].at <= @reports[later].at }
  }
  claim if @last_dropout is some(last) { has_dropout_ending(last, @gap, @reports) }
  claim every end: Moment {
    if has_dropout_ending(end, @gap, @reports) { @last_dropout is some(last) and end <= last }
  }
  claim match @stretch {
    some(stretch) => is_open_from(@gap, @reports, @start.index)
      and stretch.last_seen == @reports[@start.index].at
      and stretch.end == @reports[@reports.size - 1].at
    none => @reports.size == 0
  }

// A dropout that ends at the next report could begin at this index, and no earlier.
spec fn is_open_from(gap: Duration, reports: [Report], start: Int) -> Bool {
  0 <= start < reports.size
    and (every i in start + 1..reports.size {
      not reports[i].is_available and reports[i].at - reports[i - 1].at <= gap
    })
    and (start == 0
      or reports[start].is_available
      or reports[start].at - reports[start - 1].at > gap)
}

pub fn Monitor.new(gap: Duration) -> Monitor {
  claim result.gap == gap and result.reports.size == 0

  Monitor { gap }
}

pub fn Monitor.add(edit self, report: Report) {
  proved require every earlier in @reports { earlier.at <= report.at }
  claim @reports == old @reports + [report] and @gap == old @gap

  Report { at, is_available } = report
  @reports = proof_only(@reports + [report])
  if @stretch is some(stretch) and at - stretch.end <= @gap {
    if at - stretch.last_seen > @gap { @last_dropout = at }
    if not is_available {
      @stretch = Stretch { ..stretch, end: at }
      return
    }
  }

  @stretch = Stretch { last_seen: at, end: at }
  @start = proof_only(Position { index: @reports.size - 1 })
}
