// Skims a trip log for what it takes to put it in order among others. That's much quicker than
// parsing it, and whatever is wrong with its records is left for the parser to find.
pub module

import time
import ./lines { Problem }
import ./trip_log { Parser, Record, empty_log, vehicle_named_by }

pub data Period { earliest: Moment, latest: Moment } where earliest <= latest

// What a log's sound `vehicle` lines name, in order. There are several if logs were joined.
pub type Vehicles = List<Text> where it.size > 0

// A log with no records has no period.
pub data Outline { vehicles: Vehicles, period: Period? }

// The vehicle whose log this is.
pub fn Outline.vehicle(self) -> Str { @vehicles[0] }

// The period is just long enough for these records.
pub spec fn is_period_of(period: Period?, records: [Record]) -> Bool {
  Period { earliest, latest } = period else return records.size == 0
  (every record in records { earliest <= record.at <= latest })
    and (any record in records { record.at == earliest })
    and (any record in records { record.at == latest })
}

pub fn including(period: Period?, at: Moment) -> Period {
  so_far = period else return Period { earliest: at, latest: at }
  Period { earliest: min(so_far.earliest, at), latest: max(so_far.latest, at) }
}

pub type Skimmer {
  heading: Parser = Parser(),
  pub readonly vehicles: List<Text> = [],  // There are none until the log has begun with one.
  period: Period? = none,
}

pub fn Skimmer.new() -> Skimmer { Skimmer {} }

pub fn Skimmer.read_line(edit self, line: [u8]) fails Problem {
  if @vehicles.is_empty() {
    _ = @heading.read_line(line)
    if @heading.vehicle is some(first) { @vehicles.push(first) }
  } else if line.words().first() is some(word) and time.parse(word) is some(at) {
    @period = including(@period, at)
  } else if vehicle_named_by(line) is some(other) {
    @vehicles.push(other)
  }
}

pub fn Skimmer.finish(self) -> Outline fails Problem {
  Outline { vehicles: Vehicles.of(@vehicles) else fail empty_log(), period: @period }
}

fn skim(text: Str) -> Outline fails Problem {
  var skimmer = Skimmer()
  for line in text.lines() { skimmer.read_line(line) }
  skimmer.finish()
}

test "a period runs from the earliest record to the latest, wherever they are" {
  records = "1970-01-01T00:00:09Z 1\n# 1970-01-02T00:00:00Z\n\t1970-01-01T01:00:02+01:00\t2 00\n"
  period = Period { earliest: Moment.epoch() + 2s, latest: Moment.epoch() + 9s }
  expect skim("# trip\nvehicle T1\n{records}") == Outline { vehicles: ["T1"], period }
  expect skim("vehicle T1") == Outline { vehicles: ["T1"], period: none }
}

test "an outline has each vehicle that the log names, and needs one" {
  expect skim("vehicle T2\nx\nvehicle T1").vehicles == ["T2", "T1"]
  expect skim("# trip") fails Problem { message: "the log is empty", .. }
}
