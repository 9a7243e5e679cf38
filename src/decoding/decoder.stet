// Turns a payload into a signal's value, which is raw * factor + offset unless it's not available.
pub module

import ./layout { Layout, Payload, max_payload_bytes }
import ./value { Units, Value, max_units }

// `past_payload` is for a layout that no payload is long enough for, and `too_large` for a scaling
// under which some raw value wouldn't fit in a Value.
pub type Unusable = past_payload | too_large

// Some numbers that a signal's bits may have when they are read as unsigned, both ends included.
pub data BitRange { low: u64, high: u64 }

pub type Reading = value(Value) | unavailable

pub type Decoder {
  pub readonly layout: Layout,
  pub readonly factor: Value,
  pub readonly offset: Value,
  pub readonly unavailable: List<BitRange>,
}
  claim @layout.bytes_needed() <= max_payload_bytes
  claim fits(@layout.min_raw(), @factor, @offset) and fits(@layout.max_raw(), @factor, @offset)

spec fn fits(raw: i128, factor: Value, offset: Value) -> Bool {
  -max_units <= raw * factor.units + offset.units <= max_units
}

pub fn Decoder.new(
  layout: Layout,
  factor: Value,
  offset: Value,
  unavailable: [BitRange] = [],
) -> Decoder fails Unusable {
  claim (fails :past_payload) == (layout.bytes_needed() > max_payload_bytes)
  claim if fails :too_large {
    not fits(layout.min_raw(), factor, offset) or not fits(layout.max_raw(), factor, offset)
  }

  claim if succeeds {
    result.layout == layout
      and result.factor == factor
      and result.offset == offset
      and result.unavailable == unavailable
  }

  if layout.bytes_needed() > max_payload_bytes { fail Unusable.past_payload }

  // Every other value lies between these two.
  if scale(layout.min_raw(), factor, offset) is none { fail Unusable.too_large }
  if scale(layout.max_raw(), factor, offset) is none { fail Unusable.too_large }

  Decoder { layout, factor, offset, unavailable }
}

// Returns none if the signal's bits run past this payload.
pub fn Decoder.decode(self, payload: Payload) -> Reading? {
  claim never panics
  claim (result is none) == (@layout.read(payload) is none)
  claim if result is some(:value(value)) {
    @layout.read(payload) is some(raw) and value.units == raw * @factor.units + @offset.units
  }

  // An unavailable reading is never taken for a value, nor a value for one.
  claim if @layout.read_bits(payload) is some(bits) {
    (result is some(:unavailable)) == any range in @unavailable { range.low <= bits <= range.high }
  }

  for range in @unavailable {
    if range.low <= (try @layout.read_bits(payload)) <= range.high { return :unavailable }
  }

  raw = try @layout.read(payload)
  proof product_is_between(@layout.min_raw(), raw, @layout.max_raw(), @factor.units)
  :value(Value { units: raw * @factor.units + @offset.units })
}

fn scale(raw: i128, factor: Value, offset: Value) -> Units? {
  claim (result is not none) == fits(raw, factor, offset)

  product = try raw.checked_mul(factor.units)
  Units.of(try product.checked_add(offset.units))
}

proof fn product_is_between(low: i128, raw: i128, high: i128, factor: i128) {
  require low <= raw <= high
  claim low * factor <= raw * factor <= high * factor
    or high * factor <= raw * factor <= low * factor
}
