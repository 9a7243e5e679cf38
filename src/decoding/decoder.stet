// Turns a payload into a signal's value: raw * factor + offset.
pub module

import ./layout { Layout, Payload, max_payload_bytes }
import ./value { Units, Value, max_units }

// `past_payload` is for a layout that no payload is long enough for, and `too_large` for a scaling
// under which some raw value wouldn't fit in a Value.
pub type Unusable = past_payload | too_large

pub type Decoder {
  pub readonly layout: Layout,
  pub readonly factor: Value,
  pub readonly offset: Value,
}
  claim @layout.bytes_needed() <= max_payload_bytes
  claim fits(@layout.min_raw(), @factor, @offset) and fits(@layout.max_raw(), @factor, @offset)

spec fn fits(raw: i128, factor: Value, offset: Value) -> Bool {
  -max_units <= raw * factor.units + offset.units <= max_units
}

pub fn Decoder.new(layout: Layout, factor: Value, offset: Value) -> Decoder fails Unusable {
  claim (fails :past_payload) == (layout.bytes_needed() > max_payload_bytes)
  claim if fails :too_large {
    not fits(layout.min_raw(), factor, offset) or not fits(layout.max_raw(), factor, offset)
  }

  claim if succeeds {
    result.layout == layout and result.factor == factor and result.offset == offset
  }

  if layout.bytes_needed() > max_payload_bytes { fail Unusable.past_payload }

  // Every other value lies between these two.
  if scale(layout.min_raw(), factor, offset) is none { fail Unusable.too_large }
  if scale(layout.max_raw(), factor, offset) is none { fail Unusable.too_large }

  Decoder { layout, factor, offset }
}

// Returns none if the signal's bits run past this payload.
pub fn Decoder.decode(self, payload: Payload) -> Value? {
  claim never panics
  claim match @layout.read(payload) {
    some(raw) => result is some(value) and value.units == raw * @factor.units + @offset.units
    none => result is none
  }

  raw = try @layout.read(payload)
  proof product_is_between(@layout.min_raw(), raw, @layout.max_raw(), @factor.units)
  Value { units: raw * @factor.units + @offset.units }
}

fn scale(raw: i128, factor: Value, offset: Value) -> Units? {
  claim (result is not none) == fits(raw, factor, offset)

  product = try raw.checked_mul(factor.units)
  Units.of(try product.checked_add(offset.units))
}

proof fn product_is_between(low: i128, raw: i128, high: i128, factor: i128) {
  require low <= raw <= high
  claim low * factor <= raw * factor <= high * factor
    or high * factor <= raw * factor <= low * factor
}
