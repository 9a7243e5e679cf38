// Exact decimal numbers. With floats, 3 * 0.1 would be above a limit of 0.3, and a 64-bit signal
// would lose its low bits.
pub module

import decimal

pub const places = 18

// This is 5e19, which is more than any raw value, and leaves room to subtract two values.
pub const max_units: i128 = 50_000_000_000_000_000_000_000_000_000_000_000_000

pub type Units = i128 where -max_units <= it <= max_units

// A count of the 18th decimal place.
pub data Value { units: Units }

// Reads a number such as -40, 0.125 or 1e-7. Returns none if it isn't one, or can't be held
// exactly.
pub fn Value.parse(text: Str) -> Value? {
  written = try decimal.split(text)
  (digits, exponent) = written.significant()
  if digits.is_empty() { return Value { units: 0 } }
  if exponent + places < 0 { return none }

  var units = i128.parse(digits) catch _ { return none }
  for _ in 0..exponent + places { units = try units.checked_mul(10) }
  Value { units: try Units.of(if written.is_negative { -units } else { units }) }
}

pub Value is Shown {
  fn text(self) -> Text { decimal.text(@units, places).without_trailing_zeros() }
}

pub fn Value.with_unit(self, unit: Text?) -> Text {
  if unit is some(name) { "{self} {name}" } else { "{self}" }
}

fn reprinted(text: Str) -> Text? { Value.parse(text).map(value => "{value}") }

test "a number is kept exactly" {
  expect reprinted("-40") == "-40"
  expect reprinted("100.50") == "100.5"
  expect reprinted("-0.0") == "0"
  expect reprinted("3.0517578125E-005") == "0.000030517578125"
  expect reprinted("1e-18") == "0.000000000000000001"
  expect reprinted("-5e19") == "-50000000000000000000"
}

test "a number that can't be kept exactly is refused" {
  expect Value.parse(each("", "x", "1,5", "nan", "1e-19", "5.1e19", "1e999999999")) is none
}

test "a value reads back as it prints" (value: Value) { expect Value.parse("{value}") == value }
