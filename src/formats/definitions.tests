const sample = """
  numbering lsb0
  signal oil
    frame 0x1A
    start 7
    length 12
    order big
    signed yes
    factor 0.5
    offset -40
    unit kPa
    gap 500ms
    fault below 150 for 5s
    fault outside -1.5 to 700 for 1m30s
  """

fn number(text: Str) -> Value { Value.parse(text) else panic("that's a number") }

fn complaint(text: Str) -> Text {
  _ = parse(text) catch problem { return "{problem.line_number else 0}: {problem.message}" }
  "accepted"
}

// Returns what is said about the sample once `from` has been replaced in it.
fn edited(from: Str, to: Str) -> Text { complaint(sample.replace(from, to)) }

test "every property reaches the signal" {
  layout = Layout { numbering: :lsb0, start: 7, length: 12, order: :big, is_signed: true }
  expect parse(sample) == [
    Signal {
      name: "oil",
      frame: 0x1A,
      decoder: Decoder(layout, number("0.5"), number("-40")),
      unit: "kPa",
      gap: 500ms,
      limits: [
        Limit { condition: :below(number("150")), duration: 5s },
        Limit { condition: :outside(number("-1.5"), number("700")), duration: 90s },
      ],
    },
  ]
}

test "the file has to name its numbering" {
  expect parse(sample.replace("lsb0", "msb0"))[0].decoder.layout.numbering == :msb0
  expect edited("numbering lsb0", "")
    == "2: the file has to begin with `numbering lsb0` or `numbering msb0`"
}

test "a signal that runs past eight bytes is rejected" {
  expect edited("start 7", "start 51") == "accepted"
  expect edited("start 7", "start 50")
    == "2: signal oil runs past the payload: it needs 9 bytes, and a record has at most 8"
}

test "nothing that affects a value has a default" {
  name = each("frame", "start", "length", "order", "signed", "factor", "offset")
  expect edited(name, "#") == "2: signal oil has no `{name}` line"
}

test "only a signal with fault limits needs a gap" {
  expect edited("gap", "#") == "2: signal oil has a fault limit, so it needs a `gap` line"
  expect complaint(sample.replace("gap", "#").replace("fault", "#")) == "accepted"
}

test "a gap is checked even without fault limits, but isn't kept" {
  unjudged = sample.replace("fault", "#")
  expect parse(unjudged)[0].gap is none
  expect complaint(unjudged.replace("500ms", "500")) == "11: `gap` needs {duration_rule}"
}

test "a wrong property is reported with its line" {
  expect edited("0x1A", "26") == "3: `frame` needs a hex id that begins with 0x"
  expect edited("start 7", "start 64") == "4: `start` needs a bit number from 0 to 63"
  expect edited("length 12", "length 0") == "5: `length` needs a number of bits from 1 to 64"
  expect edited("big", "big endian") == "6: `order` needs `little` or `big`"
  expect edited("yes", "true") == "7: `signed` needs `yes` or `no`"
  expect edited("0.5", "0,5") == "8: `factor` needs {number_rule}"
  expect edited("0.5", "1e19") == "2: signal oil can have values outside -5e19 to 5e19"
  expect edited("500ms", "500") == "11: `gap` needs {duration_rule}"
  expect edited("unit", "units") == "10: unknown word `units`"
  expect edited("unit kPa", "start 0") == "10: `start` is already set"
}

test "a wrong fault limit is reported with its line" {
  expect edited("below", "under").starts_with("12: expected `above HIGH`")
  expect edited("150", "low") == "12: a bound has to be {number_rule}"
  expect edited("5s", "-5s") == "12: `for` needs {duration_rule}"
  expect edited("700", "-2") == "13: the low bound is above the high one"
  expect complaint(sample + "\nfault below 150.0 for 5s") == "14: this fault limit is already set"
}

test "a signal may have any number of unavailable numbers and ranges" {
  text = sample + "\nunavailable 0\nunavailable 0xfFb to 4095\nunavailable 0 to 0x0"
  expect parse(text)[0].decoder.unavailable.map(range => (range.low, range.high))
    == [(0, 0), (4091, 4095), (0, 0)]

  widest = sample.replace("length 12", "length 64")
    + "\nunavailable 18446744073709551615 to 0xFFFFFFFFFFFFFFFF"
  expect parse(widest)[0].decoder.unavailable[0].low == u64.max_value()
  expect complaint(widest + "F").starts_with("14: `unavailable` needs")
}

test "a wrong unavailable line is reported with its line" {
  numbers = each("-1", "4096", "0x1000", "0 to 4096", "-1 to 1", "1.5", "FF", "0x", "0x-1")
  expect complaint(sample + "\nunavailable {numbers}")
    == "14: `unavailable` needs whole numbers from 0 to 4095, in decimal or in hex with 0x"
  expect complaint(sample + "\nunavailable 2 to 1") == "14: the low bound is above the high one"
  expect complaint(sample + "\nunavailable {each("", "1 2", "1 to", "1 - 2")}")
    == "14: expected `unavailable N` or `unavailable LOW to HIGH`"
}

test "a file needs signals, each with its own name" {
  expect complaint(each("", "numbering lsb0")) == "0: no signal is defined"
  expect edited("signal oil", "") == "3: expected `signal NAME`"
  expect complaint(sample + "\nsignal oil") == "14: signal oil is already defined"
}

test "a damaged file is read or refused, and never panics" (position: u16, new_byte: u8?) {
  var bytes = copy sample.bytes
  index = Int(position) % bytes.size
  if new_byte is some(byte) { bytes[index] = byte } else { bytes.truncate(index) }
  _ = complaint(bytes.utf8_lossy())
}
