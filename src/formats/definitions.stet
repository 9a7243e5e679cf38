// Reads a definition file. README.md describes the format.
pub module

import time
import decoding/decoder { BitRange, Decoder, Reading }
import decoding/layout { ByteOrder, Layout, Length, Numbering, StartBit }
import decoding/value { Value }
import faults/limit { Condition, Limit }
import ./lines { Line, Problem }
import ./trip_log { FrameId, Record }

// A signal with no limits isn't judged, so it has no gap, even if its definition gives one.
pub data Signal {
  name: Text,
  frame: FrameId,
  decoder: Decoder,
  unit: Text?,
  gap: Duration?,  // The longest time between two samples that doesn't end a fault.
  limits: List<Limit>,
} where (gap is none) == limits.is_empty()

// Decodes the signal from a record of its frame, and fails if the record is too short for it.
pub fn Signal.reading_in(self, record: Record) -> Reading fails Problem {
  claim fails == (@decoder.layout.bytes_needed() > record.payload.size)
  claim if succeeds { @decoder.decode(record.payload) == result }

  @check_size(record)
  @decoder.decode(record.payload) else panic("its size was checked")
}

// Fails if the signal's bits run past the record's payload.
pub fn Signal.check_size(self, record: Record) fails Problem {
  claim fails == (@decoder.layout.bytes_needed() > record.payload.size)

  if @decoder.layout.bytes_needed() <= record.payload.size { return }
  needed = @decoder.layout.bytes_needed().with_noun("byte", "bytes")
  sizes = "it needs {needed}, and this record has {record.payload.size}"
  fail Problem {
    line_number: record.line_number,
    message: "signal {@name} runs past the payload: {sizes}",
  }
}

// A `signal` line and the lines below it.
data Block {
  name: Text,
  heading: Line,
  properties: Map<Property, Line> = Map(),
  faults: List<Line> = [],
  unavailable: List<Line> = [],
}

table Property | expected: Str {
  frame        | "a hex id that begins with 0x"
  start        | "a bit number from 0 to 63"
  length       | "a number of bits from 1 to 64"
  order        | "`little` or `big`"
  signed       | "`yes` or `no`"
  factor       | number_rule
  offset       | number_rule
  unit         | "one word"
  gap          | duration_rule
}

internal const number_rule = "a number from -5e19 to 5e19, with up to 18 decimal places"
const duration_rule = "a duration such as 500ms, 30s or 2m"

pub fn parse(text: Str) -> List<Signal> fails Problem {
  all_lines = lines.split(text)
  first = all_lines.first() else fail no_signals()
  numbering = parse_numbering(first)
    else fail first.problem("the file has to begin with `numbering lsb0` or `numbering msb0`")
  blocks = gather_blocks(all_lines[1..])
  if blocks.is_empty() { fail no_signals() }
  blocks.map(block => block.signal(numbering))
}

fn no_signals() -> Problem {
  Problem { line_number: none, message: "no signal is defined" }
}

fn parse_numbering(line: Line) -> Numbering? {
  ["numbering", name] = line.words else return none
  Numbering.from_name(name)
}

fn gather_blocks(body: [Line]) -> List<Block> fails Problem {
  var blocks = List<Block>(), names = Set<Text>()
  for line in body {
    keyword = line.words[0]
    if keyword == "signal" or blocks.is_empty() {
      ["signal", name] = line.words else fail line.problem("expected `signal NAME`")
      if not names.add(name) { fail line.problem("signal {name} is already defined") }
      blocks.push(Block { name, heading: line })
      continue
    }

    edit block = blocks[blocks.size - 1]
    if keyword == "fault" {
      block.faults.push(line)
      continue
    }

    if keyword == "unavailable" {
      block.unavailable.push(line)
      continue
    }

    property = Property.from_name(keyword) else fail line.problem("unknown word `{keyword}`")
    if block.properties.has(property) { fail line.problem("`{keyword}` is already set") }
    block.properties[property] = line
  }

  blocks
}

fn Block.signal(self, numbering: Numbering) -> Signal fails Problem {
  frame = @required(:frame, word => trip_log.parse_frame_id(try word.strip_prefix("0x")))
  layout = Layout {
    numbering,
    start: @required(:start, word => StartBit.of(try word.to_int())),
    length: @required(:length, word => Length.of(try word.to_int())),
    order: @required(:order, word => ByteOrder.from_name(word)),
    is_signed: @required(:signed, parse_yes_or_no),
  }

  factor = @required(:factor, word => Value.parse(word))
  offset = @required(:offset, word => Value.parse(word))
  unavailable = @unavailable.map(line => parse_unavailable(line, layout.length))
  decoder = Decoder(layout, factor, offset, unavailable) catch reason {
    needed = layout.bytes_needed()
    fail @problem(match reason {
      :past_payload => "runs past the payload: it needs {needed} bytes, and a record has at most 8"
      :too_large => "can have values outside -5e19 to 5e19"
    })
  }

  unit = @optional(:unit, word => Text(word))
  gap = @gap()
  Signal { name: @name, frame, decoder, unit, gap, limits: @limits() }
}

fn parse_unavailable(line: Line, length: Length) -> BitRange fails Problem {
  (low, high) = match line.words {
    [_, only] => (only[..], only[..])
    [_, from, "to", to] => (from[..], to[..])
    else => fail line.problem("expected `unavailable N` or `unavailable LOW to HIGH`")
  }

  range = BitRange { low: parse_bits(line, low, length), high: parse_bits(line, high, length) }
  if range.low > range.high { fail line.problem("the low bound is above the high one") }
  range
}

fn parse_bits(line: Line, word: Str, length: Length) -> u64 fails Problem {
  largest = u64.max_value() >> (64 - length)
  number = if word.strip_prefix("0x") is some(hex) {
    hex.bytes.parse_digits_u64(16)
  } else {
    word.to_u64()
  }

  if number is some(bits) and bits <= largest { return bits }
  fail line.problem(
    "`unavailable` needs whole numbers from 0 to {largest}, in decimal or in hex with 0x"
  )
}

fn Block.gap(self) -> Duration? fails Problem {
  gap = @optional(:gap, parse_duration)
  if @faults.is_empty() { return none }
  if gap is none { fail @problem("has a fault limit, so it needs a `gap` line") }
  gap
}

fn Block.limits(self) -> List<Limit> fails Problem {
  var limits = List<Limit>()
  for line in @faults {
    limit = parse_limit(line, line.words[1..])
    if limits.has(limit) { fail line.problem("this fault limit is already set") }
    limits.push(limit)
  }

  limits
}

// Reads the words at the end of a line, such as `above 105 for 25s`.
internal fn parse_limit(line: Line, words: [Text]) -> Limit fails Problem {
  condition: Condition = match words {
    ["above", high, "for", _] => :above(parse_bound(line, high))
    ["below", low, "for", _] => :below(parse_bound(line, low))
    ["outside", low, "to", high, "for", _] =>
      :outside(parse_bound(line, low), parse_bound(line, high))
    else => fail line.problem(
      "expected `above HIGH`, `below LOW` or `outside LOW to HIGH`, and then `for DURATION`"
    )
  }

  if condition is :outside(low, high) and low.units > high.units {
    fail line.problem("the low bound is above the high one")
  }

  duration =
    parse_duration(words[words.size - 1]) else fail line.problem("`for` needs {duration_rule}")
  Limit { condition, duration }
}

fn parse_bound(line: Line, word: Str) -> Value fails Problem {
  Value.parse(word) else fail line.problem("a bound has to be {number_rule}")
}

fn parse_duration(word: Str) -> Duration? {
  duration = try time.parse_duration(word)
  if duration >= 0s { duration } else { none }
}

table parse_yes_or_no(word: Str) -> Bool? {
  "yes" => true
  "no"  => false
  else  => none
}

fn Block.optional<T: Owned>(self, property: Property, parse_word: fn(Str) -> T?) -> T?
    fails Problem {
  line = try @properties.get(property)
  if line.words is [_, word] and parse_word(word) is some(parsed) { return parsed }
  fail line.problem("`{property.name}` needs {property.expected}")
}

fn Block.required<T: Owned>(self, property: Property, parse_word: fn(Str) -> T?) -> T
    fails Problem {
  @optional(property, parse_word) else fail @problem("has no `{property.name}` line")
}

fn Block.problem(self, complaint: Str) -> Problem { @heading.problem("signal {@name} {complaint}") }
