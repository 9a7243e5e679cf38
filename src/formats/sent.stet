// Reads and writes the lines of a sent file, which has one for each fault that was mailed.
//
//     T1 ann@example.com oil 2027-01-05T08:00:00.000Z 2027-01-05T08:00:30.000Z 0.5 below 1 for 25s
pub module

import time
import decoding/value { Value }
import faults/detector { Fault }
import faults/limit { Limit }
import ./definitions { number_rule, parse_limit }
import ./fleet { parse_address }
import ./lines { Line, Problem }

// What a line and a fault have to share in order to match.
pub data Topic { vehicle: Text, mechanic: Text, signal: Text, limit: Limit }

pub data Entry { topic: Topic, fault: Fault }

// Returns none for a blank line or a comment.
pub fn parse_line(written: [u8], number: Int) -> Entry? fails Problem {
  line = try lines.read_line(written, number)
  [vehicle, address, signal, first, last, peak, _, ..] = line.words else fail line.problem(
    "expected a vehicle, a mechanic, a signal, two times, a peak and a limit"
  )
  mechanic = parse_address(address) else fail line.problem("`{address}` isn't an email address")
  fault = Fault {
    first: parse_time(line, first),
    last: parse_time(line, last),
    peak: Value.parse(peak) else fail line.problem("a peak has to be {number_rule}"),
  }

  if fault.last <= fault.first { fail line.problem("the last time has to be after the first") }
  limit = parse_limit(line, line.words[6..])
  Entry { topic: Topic { vehicle, mechanic: mechanic.as_str(), signal, limit }, fault }
}

fn parse_time(line: Line, word: Str) -> Moment fails Problem {
  time.parse(word) else fail line.problem("expected a timestamp such as 2027-01-05T08:00:00Z")
}

// The line has no ending.
pub fn Entry.line(self) -> Text {
  Topic { vehicle, mechanic, signal, limit } = @topic
  Fault { first, last, peak } = @fault
  duration = time.format_duration(limit.duration)
  "{vehicle} {mechanic} {signal} {first} {last} {peak} {limit.condition} for {duration}"
}
