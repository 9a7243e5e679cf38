import ./layout { Length }

fn number(text: Str) -> Value { Value.parse(text) else panic("that's a number") }
fn reading(text: Str) -> Reading { :value(number(text)) }

fn first_bits(length: Length, is_signed: Bool = false) -> Layout {
  Layout { numbering: :lsb0, start: 0, length, order: :little, is_signed }
}

fn filled(byte: u8) -> Payload { Payload { bytes: [byte; 8], size: 8 } }

test "a raw value is multiplied by the factor, and then the offset is added" {
  expect Decoder(first_bits(8), number("0.5"), number("-40")).decode(filled(201)) == reading("60.5")
  expect Decoder(first_bits(8, true), number("-2"), number("1")).decode(filled(255)) == reading("3")
}

test "scaling doesn't round" {
  expect Decoder(first_bits(8), number("0.1"), number("0")).decode(filled(3)) == reading("0.3")
  expect Decoder(first_bits(64), number("1"), number("0")).decode(filled(255))
    == reading("18446744073709551615")
}

test "a layout that runs past eight bytes is rejected" {
  expect Decoder(
    Layout { ..first_bits(8), start: 57 },
    number("1"),
    number("0"),
  ) fails :past_payload
  expect Decoder(
    Layout { ..first_bits(64), order: :big },
    number("1"),
    number("0"),
  ) fails :past_payload
}

test "a scaling whose values wouldn't fit is rejected" {
  expect Decoder(first_bits(64), number(each("3", "-3", "5e19")), number("0")) fails :too_large
}

test "a short payload has no value" {
  decoder = Decoder(first_bits(9), number("1"), number("0"))
  expect decoder.decode(Payload { ..filled(1), size: 1 }) is none
}

test "a reading isn't available if its bits, read as unsigned, are in any of the ranges" {
  ranges = [BitRange { low: 0x80, high: 0x82 }, BitRange { low: 0, high: 0 }]
  decoder = Decoder(first_bits(8, true), number("2"), number("1"), ranges)
  expect decoder.decode(filled(each(0, 0x80, 0x81, 0x82))) == :unavailable
  expect decoder.decode(filled(0x7F)) == reading("255")
  expect decoder.decode(filled(0x83)) == reading("-249")
  expect decoder.decode(Payload { ..filled(0), size: 0 }) is none
}
