// Says where a signal's bits are in a payload, and reads them as a whole number.
pub module

pub const max_payload_bytes = 8

// The bytes of one record. Only the first `size` of them came from the log.
pub data Payload { bytes: [u8; 8], size: PayloadSize }
pub type PayloadSize = Int where 0 <= it <= max_payload_bytes

// In both numberings, byte 0 has bits 0 to 7, byte 1 has bits 8 to 15, and so on. Within a byte,
// `lsb0` counts from the least significant bit, as a DBC file does, and `msb0` from the most.
pub type Numbering = lsb0 | msb0

// The start bit is a little-endian signal's least significant bit, and a big-endian signal's most.
pub type ByteOrder = little | big

pub type StartBit = Int where 0 <= it <= 63
pub type Length = Int where 1 <= it <= 64

pub data Layout {
  numbering: Numbering,
  start: StartBit,
  length: Length,
  order: ByteOrder,
  is_signed: Bool,
}

// Counts the bits that come before the signal, when the payload is read as one number in the
// signal's byte order: from the low end of a little-endian one, or the high end of a big-endian
// one.
fn Layout.bits_before(self) -> StartBit {
  match (@order, @numbering) {
    (:little, :lsb0) | (:big, :msb0) => @start
    (:little, :msb0) | (:big, :lsb0) => @start / 8 * 8 + (7 - @start % 8)
  }
}

// Returns the size of the shortest payload that has all of the signal's bits.
pub fn Layout.bytes_needed(self) -> Int { (@bits_before() + @length + 7) / 8 }

pub fn Layout.min_raw(self) -> i128 {
  if @is_signed { -(i128(1) << (@length - 1)) } else { 0 }
}

pub fn Layout.max_raw(self) -> i128 {
  (i128(1) << (if @is_signed { @length - 1 } else { @length })) - 1
}

// Returns the signal's raw value, or none if its bits run past the payload.
pub fn Layout.read(self, payload: Payload) -> i128? {
  if @bytes_needed() > payload.size { return none }
  bits = match @order {
    :little => low_end_field(payload.bytes, @bits_before(), @length)
    :big => high_end_field(payload.bytes, @bits_before(), @length)
  }

  if @is_signed { sign_extend(bits, @length) } else { i128(bits) }
}

fn low_end_field(bytes: [u8; 8], skipped: StartBit, length: Length) -> u64 {
  require skipped + length <= 64

  word = bytes.le64(0) else panic("there are eight bytes")
  (word <<% (64 - skipped - length)) >> (64 - length)
}

fn high_end_field(bytes: [u8; 8], skipped: StartBit, length: Length) -> u64 {
  require skipped + length <= 64

  word = bytes.be64(0) else panic("there are eight bytes")
  (word <<% skipped) >> (64 - length)
}

fn sign_extend(bits: u64, length: Length) -> i128 {
  if (bits >> (length - 1)) == 0 { i128(bits) } else { i128(bits) - (i128(1) << length) }
}
