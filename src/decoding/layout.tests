fn payload(bytes: [u8]) -> Payload {
  // The unused bytes are all ones, so that reading one would show.
  var padded: [u8; 8] = [0xFF; 8]
  for at, byte in bytes { padded[at] = byte }
  Payload { bytes: padded, size: bytes.size }
}

fn unsigned(order: ByteOrder, start: StartBit, length: Length) -> Layout {
  Layout { numbering: :lsb0, start, length, order, is_signed: false }
}

fn signed(order: ByteOrder, start: StartBit, length: Length) -> Layout {
  Layout { ..unsigned(order, start, length), is_signed: true }
}

test "a little-endian signal starts at its least significant bit" {
  expect unsigned(:little, 0, 16).read(payload([0x12, 0x34])) == 0x3412
  expect unsigned(:little, 4, 8).read(payload([0x12, 0x34])) == 0x41
}

test "a big-endian signal starts at its most significant bit" {
  expect unsigned(:big, 7, 16).read(payload([0x12, 0x34])) == 0x1234
  expect unsigned(:big, 3, 8).read(payload([0x12, 0x34])) == 0x23

  // After bit 0 comes bit 15, the top of the next byte.
  expect unsigned(:big, 0, 2).read(payload([0x00, 0x80])) == 1
}

test "msb0 numbers each byte from its top bit" {
  bytes = payload([0x12, 0x34])
  expect Layout { ..unsigned(:big, 0, 16), numbering: :msb0 }.read(bytes) == 0x1234
  expect Layout { ..unsigned(:big, 4, 8), numbering: :msb0 }.read(bytes) == 0x23
  expect Layout { ..unsigned(:little, 7, 16), numbering: :msb0 }.read(bytes) == 0x3412
}

test "the sign comes from the signal's own length" {
  expect signed(:little, 0, 12).read(payload([0x00, 0x08])) == -2048
  expect signed(:little, 0, 12).read(payload([0xFF, 0xF7])) == 2047
  expect signed(:big, 5, 1).read(payload([0x20])) == -1
}

test "a signal may have all 64 bits" {
  top_bit = payload([0x80, 0, 0, 0, 0, 0, 0, 0])
  expect unsigned(:big, 7, 64).read(top_bit) == 9_223_372_036_854_775_808
  expect signed(:big, 7, 64).read(top_bit) == -9_223_372_036_854_775_808
  expect unsigned(:little, 0, 64).read(top_bit) == 128
}

test "bits past the payload are rejected" {
  expect unsigned(:little, 1, 16).read(payload([1, 2])) is none
  expect unsigned(:big, 0, 16).read(payload([1, 2])) is none
  expect unsigned(:big, 56, 2).read(payload([1, 2, 3, 4, 5, 6, 7, 8])) is none
  expect unsigned(:little, 0, 1).read(payload([])) is none
}

// Walks the signal a bit at a time, and adds up what each bit is worth.
fn read_slowly(layout: Layout, bytes: [u8]) -> i128? {
  var byte = layout.start / 8, total = i128(0)
  var bit = if layout.numbering is :lsb0 { layout.start % 8 } else { 7 - layout.start % 8 }
  for step in 0..layout.length {
    power = if layout.order is :little { step } else { layout.length - 1 - step }
    is_sign = layout.is_signed and power == layout.length - 1
    if ((try bytes.get(byte)) >> bit) % 2 == 1 {
      total += if is_sign { -(i128(1) << power) } else { i128(1) << power }
    }

    bit += if layout.order is :little { 1 } else { -1 }
    if bit is -1 | 8 {
      bit = bit.floor_mod(8)
      byte += 1
    }
  }

  total
}

test "every start bit, length and payload size agrees with a walk along the bits" {
  bytes: [u8; 8] = [0x9D, 0x36, 0xE1, 0x4B, 0x72, 0xC8, 0x0F, 0xA5]
  numbering = each(Numbering.all)
  order = each(ByteOrder.all)
  is_signed = each(false, true)
  size = each(0..=8)
  for start in 0..64 {
    for length in 1..=64 {
      layout = Layout { numbering, start, length, order, is_signed }
      expect layout.read(payload(bytes[..size])) == read_slowly(layout, bytes[..size])
    }
  }
}

test "any payload agrees with a walk along the bits" (layout: Layout, given: Payload) {
  expect layout.read(given) == read_slowly(layout, given.bytes[..given.size])
}
