// Writes an entry in signed 16-bit digits, since those are what the vector kernel multiplies.
// An entry that fits in an i16 is its own only digit.

import ./accumulator { Range }

pub const digit_bits = 16

// The digit in place p counts 2^(16 p).
pub type Place = Int where 0 <= it <= 3

// A limit on some digits' absolute values.
pub type Magnitude = Int where 0 <= it <= 32_768

pub inline fn digit(entry: Int, place: Place) -> i16 {
  // A digit of 2^15 or more is read as negative, so it carries one into the next place.
  carries = 0x8000_8000_8000 >> (digit_bits * (3 - place))
  i16.wrap((entry +% carries) >> (digit_bits * place))
}

// Returns a limit on the digits in this place. It's zero if the range never needs the place.
pub fn magnitude(range: Range, place: Place) -> Magnitude {
  // Past the range of an i16, the digit wraps, and so could be any.
  Int(min(max(rest(range.low, place).abs(), rest(range.high, place).abs()), 32_768))
}

// Returns what's left of an entry once the digits below this place are taken off.
fn rest(entry: Int, place: Place) -> i128 {
  match place {
    0 => entry
    1 => (i128(entry) + 0x8000) >> 16
    2 => (i128(entry) + 0x8000_8000) >> 32
    3 => (i128(entry) + 0x8000_8000_8000) >> 48
  }
}

// An entry of up to 26 bits can also be cut in two halves, which are narrow enough to be added.
pub type HalfBits = Int where 8 <= it <= 13

// Returns the halves of an entry with these two digits. The low half is signed, like a digit.
pub inline fn halves(first: i16, second: i16, bits: HalfBits) -> (i16, i16) {
  spare = digit_bits - bits
  low = (first <<% spare) >> spare
  (low, (second <<% spare) +% (first >> bits) -% (low >> 15))
}

pub spec fn can_halve(entry: Int, bits: HalfBits) -> Bool { entry.abs() <= 1 << (2 * bits - 1) }

// Returns the fewest bits for halves that are each at most 2^(bits - 1), or none if it's too many.
pub fn half_bits(range: Range) -> HalfBits? {
  claim if result is some(bits) { can_halve(range.low, bits) and can_halve(range.high, bits) }

  for bits in 8..=13 {
    limit = 1 << (2 * bits - 1)
    if -limit <= range.low and range.high <= limit { return bits }
  }

  none
}

// They do so modulo 2^64, which is enough for a sum that's known to fit in 64 bits.
pub proof fn digits_add_up(entry: Int) {
  require Int.min_value() <= entry <= Int.max_value()

  spec total = digit(entry, 0)
    + digit(entry, 1) * (1 << 16)
    + digit(entry, 2) * (1 << 32)
    + digit(entry, 3) * (1 << 48)

  claim total == entry or total == entry - (1 << 64)
}

// The halves add up to the entry, and keep to the limit that the passes over them rely on.
pub proof fn halves_add_up(entry: Int, bits: HalfBits) {
  require can_halve(entry, bits)

  spec cut = halves(digit(entry, 0), digit(entry, 1), bits)
  claim cut.0 + cut.1 * (1 << bits) == entry
  claim Int(cut.0).abs() <= 1 << (bits - 1) and Int(cut.1).abs() <= 1 << (bits - 1)
}
