// Reads a trip log a line at a time, so that a log needn't fit in memory.
//
//     vehicle TRUCK-12
//     2027-01-05T08:00:00.250Z 18FEEE00 8CFF0000
pub module

import time
import decoding/layout { Payload, max_payload_bytes }
import ./lines { Problem, check_ending, is_ignored }

pub type FrameId = u32

pub data Record { line_number: Int, at: Moment, frame: FrameId, payload: Payload }

// What is known of a log once all of it has been read.
pub data Overview { vehicle: Text, frames: List<FrameId>, records: ProofOnly<List<Record>> }

// The record is no older than any of these that has its frame.
pub spec fn Record.may_follow(self, earlier: [Record]) -> Bool {
  every record in earlier {
    if record.frame == @frame { record.at <= @at }
  }
}

pub type Parser {
  line_number: Int = 0,
  pub readonly vehicle: Text? = none,

  // Only each frame's own records have to be in order, since a logger that listens to several buses
  // may interleave them loosely.
  latest: Map<FrameId, Moment> = Map(),

  pub readonly records: ProofOnly<List<Record>> = proof_only([]),  // All that were returned.
}
  claim every record in @records { @latest.get(record.frame) is some(at) and record.at <= at }
  claim every frame, at in @latest {
    any record in @records { record.frame == frame and record.at == at }
  }

pub fn Parser.new() -> Parser {
  claim result.records.size == 0 and result.vehicle is none

  Parser {}
}

// Returns the line's record, or none for a line that has no record.
pub fn Parser.read_line(edit self, line: [u8]) -> Record? fails Problem {
  claim @records
    == if succeeds and result is some(record) { old @records + [record] } else { old @records }
  claim if succeeds and result is some(record) { record.may_follow(old @records) }

  // Once the vehicle is named it never changes, and every line that says something is a record.
  claim if old @vehicle is not none { @vehicle == old @vehicle }
  claim if succeeds {
    (result is none) == (is_ignored(line) or old @vehicle is none)
  }

  // A record that is in order is never refused.
  claim if fails and old @vehicle is not none {
    every Parser.parse_record returned record { not record.may_follow(old @records) }
  }

  @line_number += 1
  check_ending(line, @line_number)
  if is_ignored(line) { return none }
  if @vehicle is none {
    @vehicle = parse_vehicle(line) else fail @problem("a log has to begin with `vehicle NAME`")
    return none
  }

  record = @parse_record(line)
  edit latest = @latest.get_or_insert(record.frame, record.at)
  if record.at < latest {
    fail @problem("this record is older than the last one of its frame")
  }

  latest = record.at
  @records = proof_only(@records + [record])
  record
}

pub fn Parser.finish(self) -> Overview fails Problem {
  claim fails == (@vehicle is none)
  claim if succeeds { @vehicle == result.vehicle and result.records == @records }

  vehicle = @vehicle else fail empty_log()
  Overview { vehicle, frames: @latest.keys(), records: @records }
}

internal fn empty_log() -> Problem { Problem { line_number: none, message: "the log is empty" } }

fn Parser.problem(self, message: Str) -> Problem { Problem { line_number: @line_number, message } }

fn Parser.parse_record(self, line: [u8]) -> Record fails Problem {
  var words = line.words()
  (some(timestamp), some(id), bytes, none) = (
    words.next(),
    words.next(),
    words.next(),
    words.next(),
  ) else fail @problem("expected a timestamp, a frame id and a payload")
  at = time.parse(timestamp) else fail @problem("expected a timestamp such as 2027-01-05T08:00:00Z")
  frame = parse_frame_id(id.strip_prefix("0x") else id)
    else fail @problem("a frame id is a hex number of up to 32 bits")
  payload = parse_payload(bytes else [])
    else fail @problem("a payload is up to 8 bytes, with two hex digits for each")
  Record { line_number: @line_number, at, frame, payload }
}

// Returns the vehicle of a line that a log could begin with. Joining logs leaves the byte-order
// mark of each later one in place.
internal fn vehicle_named_by(line: [u8]) -> Text? {
  var parser = Parser()
  _ = parser.read_line(line.strip_prefix("\u{FEFF}") else line) catch _ { return none }
  parser.vehicle
}

fn parse_vehicle(line: [u8]) -> Text? {
  var words = (try line.utf8()).words()
  (some("vehicle"), some(name), none) = (words.next(), words.next(), words.next()) else return none
  name
}

internal fn parse_frame_id(digits: [u8]) -> FrameId? { u32.of(try digits.parse_digits(16)) }

fn parse_payload(digits: [u8]) -> Payload? {
  if digits.size % 2 == 1 or digits.size > 2 * max_payload_bytes { return none }
  var payload = Payload { bytes: [0; 8], size: digits.size / 2 }
  for at in 0..payload.size {
    high = try digits[2 * at].to_digit(16)
    low = try digits[2 * at + 1].to_digit(16)
    payload.bytes[at] = u8(high * 16 + low)
  }

  payload
}
