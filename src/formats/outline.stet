// Skims a trip log for what it takes to put it in order among others. That's much quicker than
// parsing it, and whatever is wrong with its records is left for the parser to find.
pub module

import time
import ./lines { Problem }
import ./trip_log { Parser, Record, vehicle_named_by }

pub data Period { earliest: Moment, latest: Moment } where earliest <= latest

// `others` has the vehicles of any later `vehicle` lines, as in logs that were joined. A log with
// no records has no period.
pub data Outline { vehicle: Text, others: List<Text> = [], period: Period? }

pub spec fn Outline.names(self, vehicle: Text) -> Bool {
  vehicle == @vehicle or @others.has(vehicle)
}

pub fn Outline.vehicles(self) -> List<Text> {
  claim every vehicle: Text { result.has(vehicle) == @names(vehicle) }

  [@vehicle] + @others
}

// The period is just long enough for these records.
pub spec fn is_period_of(period: Period?, records: [Record]) -> Bool {
  Period { earliest, latest } = period else return records.size == 0
  (every record in records { earliest <= record.at <= latest })
    and (any record in records { record.at == earliest })
    and (any record in records { record.at == latest })
}

pub fn including(period: Period?, at: Moment) -> Period {
  so_far = period else return Period { earliest: at, latest: at }
  Period { earliest: min(so_far.earliest, at), latest: max(so_far.latest, at) }
}

pub type Skimmer { heading: Parser = Parser(), others: List<Text> = [], period: Period? = none }

pub fn Skimmer.new() -> Skimmer { Skimmer {} }

pub fn Skimmer.read_line(edit self, line: [u8]) fails Problem {
  if @heading.vehicle is none {
    _ = @heading.read_line(line)
  } else if line.words().first() is some(word) and time.parse(word) is some(at) {
    @period = including(@period, at)
  } else if vehicle_named_by(line) is some(other) {
    @others.push(other)
  }
}

// Returns the vehicles that the log has named so far. There are none unless it began with one.
pub fn Skimmer.vehicles(self) -> List<Text> {
  outline = @finish() catch _ { return [] }
  outline.vehicles()
}

pub fn Skimmer.finish(self) -> Outline fails Problem {
  Outline { vehicle: @heading.finish().vehicle, others: @others, period: @period }
}

fn skim(text: Str) -> Outline fails Problem {
  var skimmer = Skimmer()
  for line in text.lines() { skimmer.read_line(line) }
  skimmer.finish()
}

test "a period runs from the earliest record to the latest, wherever they are" {
  records = "1970-01-01T00:00:09Z 1\n# 1970-01-02T00:00:00Z\n\t1970-01-01T01:00:02+01:00\t2 00\n"
  period = Period { earliest: Moment.epoch() + 2s, latest: Moment.epoch() + 9s }
  expect skim("# trip\nvehicle T1\n{records}") == Outline { vehicle: "T1", period }
  expect skim("vehicle T1") == Outline { vehicle: "T1", period: none }
}
