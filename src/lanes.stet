// A 32-bit lane holds two words or four bytes, with the first in its lowest bits. The compiler
// turns each of these sums of products into one instruction.

pub inline fn pair(even: i16, odd: i16) -> i32 { i32(u16.wrap(even)) | (i32(odd) <<% 16) }
pub inline fn even(lane: i32) -> i16 { i16.wrap(lane) }
pub inline fn odd(lane: i32) -> i16 { i16.wrap(lane >> 16) }

// Reads a vector of lanes as one of words.
pub inline fn word(lanes: [i32; 16], n: Size) -> i16 { i16.wrap(lanes[n / 2] >> (16 * (n % 2))) }

pub inline fn quad(a: u8, b: u8, c: u8, d: u8) -> i32 {
  i32(a) | (i32(b) << 8) | (i32(c) << 16) | (i32(d) <<% 24)
}

pub type Quarter = Int where 0 <= it <= 3

pub inline fn unsigned_byte(lane: i32, n: Quarter) -> u8 { u8.wrap(lane >> (8 * n)) }
pub inline fn signed_byte(lane: i32, n: Quarter) -> i8 { i8.wrap(lane >> (8 * n)) }

// This wraps only if all four words are -32768.
pub inline fn dot_words(x: i32, y: i32) -> i32 { i32(even(x)) * even(y) +% i32(odd(x)) * odd(y) }

// Multiplies x's words by the high bytes of y's.
pub inline fn dot_high_bytes(x: i32, y: i32) -> i32 {
  i32(even(x)) * (even(y) >> 8) + i32(odd(x)) * (odd(y) >> 8)
}

pub inline fn dot_bytes(signed: i32, unsigned: i32) -> i32 {
  i32(signed_byte(signed, 0)) * unsigned_byte(unsigned, 0)
    + i32(signed_byte(signed, 1)) * unsigned_byte(unsigned, 1)
    + i32(signed_byte(signed, 2)) * unsigned_byte(unsigned, 2)
    + i32(signed_byte(signed, 3)) * unsigned_byte(unsigned, 3)
}

// Returns a sum of products of words, given its low 32 bits and the sum for the high bytes alone.
// That second sum is within 2^23 of a 256th of the total, which is enough to fix its upper half.
pub inline fn split_total(whole: i32, high: i32) -> Int {
  upper = (high +% (1 << 23) -% i32(u32.wrap(whole) >> 8)) >> 24
  Int(u32.wrap(whole)) | (Int(upper) <<% 32)
}

// Takes the absolute values of the sums for the low bytes and the high bytes.
pub spec fn are_split_sums_safe(low: Int, high: Int) -> Bool {
  low <= (1 << 31) - 256 and high <= 1 << 30
}

pub proof fn split_total_is_exact(low: i32, high: i32) {
  require are_split_sums_safe(Int(low).abs(), Int(high).abs())

  spec total = Int(low) + 256 * Int(high)
  claim split_total(i32.wrap(total), high) == total
}

// A perfect shuffle of a square's items. It rotates the bits of an item's position by one, so doing
// it once for each bit of a row's number swaps the rows and the columns.
pub inline fn riffle<T: Plain, n>(square: [[T; n]; n]) -> [[T; n]; n] {
  var shuffled = square
  for row in 0..n {
    for k in 0..n {
      shuffled[row][k] = square[(row + k % 2 * n) / 2][(row % 2 * n + k) / 2]
    }
  }

  shuffled
}
