// Notices when a sensor has no reading for longer than its gap, though its frame keeps arriving.
pub module

// What one record of a signal's frame shows of the sensor.
pub data Report { at: Moment, is_available: Bool }

// `last_seen` is when the sensor last had a reading, or when its frame began to arrive again.
data Stretch { last_seen: Moment, end: Moment }

pub type Monitor {
  pub readonly gap: Duration,
  stretch: Stretch? = none,
  pub readonly last_dropout: Moment? = none,  // When the latest one ended.
}

pub fn Monitor.new(gap: Duration) -> Monitor { Monitor { gap } }

// Reports have to be added in order of time.
pub fn Monitor.add(edit self, report: Report) {
  Report { at, is_available } = report
  var last_seen = at
  if @stretch is some(stretch) and at - stretch.end <= @gap {
    if at - stretch.last_seen > @gap { @last_dropout = at }
    if not is_available { last_seen = stretch.last_seen }
  }

  @stretch = Stretch { last_seen, end: at }
}
