// Says where a signal's bits are in a payload, and reads them as a whole number.
pub module

pub const max_payload_bytes = 8

// The bytes of one record. Only the first `size` of them came from the log.
pub data Payload { bytes: [u8; 8], size: PayloadSize }
pub type PayloadSize = Int where 0 <= it <= max_payload_bytes

// In both numberings, byte 0 has bits 0 to 7, byte 1 has bits 8 to 15, and so on. Within a byte,
// `lsb0` counts from the least significant bit, as a DBC file does, and `msb0` from the most.
pub type Numbering = lsb0 | msb0

// The start bit is a little-endian signal's least significant bit, and a big-endian signal's most.
pub type ByteOrder = little | big

pub type StartBit = Int where 0 <= it <= 63
pub type Length = Int where 1 <= it <= 64

pub data Layout {
  numbering: Numbering,
  start: StartBit,
  length: Length,
  order: ByteOrder,
  is_signed: Bool,
}

// A bit of the payload. Here `bit` is always 0 for its byte's least significant bit.
spec data Place { byte: Int, bit: Int }

// Returns the place that is `steps` bits along the signal from its start bit. A little-endian
// signal runs up each byte, a big-endian one runs down it, and both then go on into the next byte.
spec fn Layout.place_after(self, steps: Int) -> Place {
  claim 0 <= result.bit <= 7
  claim if steps >= 0 {
    result.byte * 8 + (if @order is :little { result.bit } else { 7 - result.bit })
      == @bits_before() + steps
  }

  if steps <= 0 {
    bit = if @numbering is :lsb0 { @start % 8 } else { 7 - @start % 8 }
    return Place { byte: @start / 8, bit }
  }

  Place { byte, bit } = @place_after(steps - 1)
  match @order {
    :little => if bit < 7 { Place { byte, bit: bit + 1 } } else { Place { byte: byte + 1, bit: 0 } }
    :big => if bit > 0 { Place { byte, bit: bit - 1 } } else { Place { byte: byte + 1, bit: 7 } }
  }
}

// Returns the place of the bit that is worth 2 to this power in the raw value.
spec fn Layout.place_of(self, power: Int) -> Place {
  @place_after(if @order is :little { power } else { @length - 1 - power })
}

spec fn is_set(bytes: [u8; 8], place: Place) -> Bool {
  0 <= place.byte < 8 and has_bit(bytes[place.byte], place.bit)
}

// Counts the bits that come before the signal, when the payload is read as one number in the
// signal's byte order: from the low end of a little-endian one, or the high end of a big-endian
// one.
fn Layout.bits_before(self) -> StartBit {
  match (@order, @numbering) {
    (:little, :lsb0) | (:big, :msb0) => @start
    (:little, :msb0) | (:big, :lsb0) => @start / 8 * 8 + (7 - @start % 8)
  }
}

// Returns the size of the shortest payload that has all of the signal's bits.
pub fn Layout.bytes_needed(self) -> Int {
  claim result == @place_after(@length - 1).byte + 1

  (@bits_before() + @length + 7) / 8
}

pub fn Layout.min_raw(self) -> i128 {
  if @is_signed { -(i128(1) << (@length - 1)) } else { 0 }
}

pub fn Layout.max_raw(self) -> i128 {
  (i128(1) << (if @is_signed { @length - 1 } else { @length })) - 1
}

// Returns the signal's raw value, or none if its bits run past the payload.
pub fn Layout.read(self, payload: Payload) -> i128? {
  claim (result is none) == (@place_after(@length - 1).byte >= payload.size)

  // Nothing is read from beyond the payload.
  claim if result is not none {
    every power in 0..@length { @place_of(power).byte < payload.size }
  }

  // The value's low bits, in two's complement, are the ones that the layout names. Only one number
  // in the range has those bits, so these two claims settle the sign too.
  claim if result is some(raw) {
    every power in 0..@length {
      has_bit(u64.wrap(raw), power) == is_set(payload.bytes, @place_of(power))
    }
  }

  claim if result is some(raw) {
    half = i128(1) << (@length - 1)
    if @is_signed { -half <= raw < half } else { 0 <= raw < 2 * half }
  }

  claim if result is some(raw) { @min_raw() <= raw <= @max_raw() }

  bits = try @read_bits(payload)
  if @is_signed { sign_extend(bits, @length) } else { i128(bits) }
}

// Returns the signal's bits as an unsigned number, or none if they run past the payload.
pub fn Layout.read_bits(self, payload: Payload) -> u64? {
  claim (result is none) == (@place_after(@length - 1).byte >= payload.size)
  claim if result is some(bits) { @length == 64 or (bits >> @length) == 0 }
  claim if result is some(bits) {
    every power in 0..@length {
      has_bit(bits, power) == is_set(payload.bytes, @place_of(power))
    }
  }

  if @bytes_needed() > payload.size { return none }
  match @order {
    :little => field(little_endian_word(payload.bytes), @bits_before(), @length)
    :big => field(big_endian_word(payload.bytes), 64 - @bits_before() - @length, @length)
  }
}

fn little_endian_word(bytes: [u8; 8]) -> u64 {
  claim every at in 0..64 { has_bit(result, at) == has_bit(bytes[at / 8], at % 8) }

  bytes.le64(0) else panic("there are eight bytes")
}

fn big_endian_word(bytes: [u8; 8]) -> u64 {
  claim every at in 0..64 { has_bit(result, at) == has_bit(bytes[7 - at / 8], at % 8) }

  bytes.be64(0) else panic("there are eight bytes")
}

// Returns `length` bits of the word, from bit `lowest` up.
fn field(word: u64, lowest: StartBit, length: Length) -> u64 {
  require lowest + length <= 64
  claim length == 64 or (result >> length) == 0
  claim every power in 0..64 {
    if power < length { has_bit(result, power) == has_bit(word, lowest + power) }
  }

  (word >> lowest) & (u64.max_value() >> (64 - length))
}

fn sign_extend(bits: u64, length: Length) -> i128 {
  require length == 64 or (bits >> length) == 0
  claim -(i128(1) << (length - 1)) <= result < (i128(1) << (length - 1))
  claim every power in 0..64 {
    if power < length { has_bit(u64.wrap(result), power) == has_bit(bits, power) }
  }

  if (bits >> (length - 1)) == 0 { i128(bits) } else { i128(bits) - (i128(1) << length) }
}
