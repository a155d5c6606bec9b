// A 32-bit lane holds two words or four bytes, with the first in its lowest bits. The compiler
// turns each of these sums of products into one instruction.

pub inline fn pair(first: i16, second: i16) -> i32 {
  claim even(result) == first and odd(result) == second

  i32(u16.wrap(first)) | (i32(second) <<% 16)
}

pub inline fn even(lane: i32) -> i16 { i16.wrap(lane) }
pub inline fn odd(lane: i32) -> i16 { i16.wrap(lane >> 16) }

// Reads a vector of lanes as one of words.
pub inline fn word(lanes: [i32; 16], n: Size) -> i16 { i16.wrap(lanes[n / 2] >> (16 * (n % 2))) }

pub inline fn quad(a: u8, b: u8, c: u8, d: u8) -> i32 {
  claim unsigned_byte(result, 0) == a and unsigned_byte(result, 1) == b
  claim unsigned_byte(result, 2) == c and unsigned_byte(result, 3) == d

  i32(a) | (i32(b) << 8) | (i32(c) << 16) | (i32(d) <<% 24)
}

// The top bit of each byte.
pub const top_bits = i32.wrap(0x8080_8080)

pub type Quarter = Int where 0 <= it <= 3

pub inline fn unsigned_byte(lane: i32, n: Quarter) -> u8 { u8.wrap(lane >> (8 * n)) }
pub inline fn signed_byte(lane: i32, n: Quarter) -> i8 { i8.wrap(lane >> (8 * n)) }

pub spec fn exact_dot_words(x: i32, y: i32) -> Int { even(x) * even(y) + odd(x) * odd(y) }

// This wraps only if all four words are -32768.
pub inline fn dot_words(x: i32, y: i32) -> i32 { i32(even(x)) * even(y) +% i32(odd(x)) * odd(y) }

// Multiplies x's words by the high bytes of y's.
pub inline fn dot_high_bytes(x: i32, y: i32) -> i32 {
  i32(even(x)) * (even(y) >> 8) + i32(odd(x)) * (odd(y) >> 8)
}

pub inline fn dot_bytes(signed: i32, unsigned: i32) -> i32 {
  i32(signed_byte(signed, 0)) * unsigned_byte(unsigned, 0)
    + i32(signed_byte(signed, 1)) * unsigned_byte(unsigned, 1)
    + i32(signed_byte(signed, 2)) * unsigned_byte(unsigned, 2)
    + i32(signed_byte(signed, 3)) * unsigned_byte(unsigned, 3)
}

// Returns a sum of products of words, given its low 32 bits and the sum for the high bytes alone.
// That second sum is within 2^23 of a 256th of the total, which is enough to fix its upper half.
pub inline fn split_total(whole: i32, high: i32) -> Int {
  upper = (high +% (1 << 23) -% i32(u32.wrap(whole) >> 8)) >> 24
  Int(u32.wrap(whole)) | (Int(upper) <<% 32)
}

// Takes the absolute values of the sums for the low bytes and the high bytes.
pub spec fn are_split_sums_safe(low: Int, high: Int) -> Bool {
  low <= (1 << 31) - 256 and high <= 1 << 30
}

pub proof fn split_total_is_exact(low: i32, high: i32) {
  require are_split_sums_safe(Int(low).abs(), Int(high).abs())

  spec total = Int(low) + 256 * Int(high)
  claim split_total(i32.wrap(total), high) == total
}

// A word times a byte leaves room for this many steps, whichever operand is split.
pub const split_run = 128

// The two lanes stand for `total`, which this many steps have added up.
pub spec fn is_split_sum(whole: i32, high: i32, total: Int, steps: Int) -> Bool {
  opaque

  whole == i32.wrap(total)
    and Int(high).abs() <= steps * 2 * 32_768 * 128
    and (total - 256 * high).abs() <= steps * 2 * 32_768 * 255
}

pub proof fn split_sum_starts() { claim is_split_sum(0, 0, 0, 0) }

pub proof fn split_sum_grows(whole: i32, high: i32, total: Int, steps: Int, x: i32, y: i32) {
  require is_split_sum(whole, high, total, steps), steps < split_run
  claim is_split_sum(
    whole +% dot_words(x, y),
    high +% dot_high_bytes(x, y),
    total + exact_dot_words(x, y),
    steps + 1,
  )

  word_splits(even(x), even(y))
}

proof fn word_splits(x: Int, y: Int) {
  require -32_768 <= x <= 32_767, -32_768 <= y <= 32_767
  claim (x * (y >> 8)).abs() <= 32_768 * 128
  claim (x * y - 256 * (x * (y >> 8))).abs() <= 32_768 * 255
}

pub proof fn split_sum_is_exact(whole: i32, high: i32, total: Int, steps: Int) {
  require is_split_sum(whole, high, total, steps), steps <= split_run
  claim split_total(whole, high) == total

  split_total_is_exact(i32(total - 256 * high), high)
}

pub inline fn copy_lanes(from: [i32; 16], edit to: [i32; 16]) {
  claim to == from

  for k in 0..16 { to[k] = from[k] }
}

// Writes a whole vector, or as much of it as there's room for.
pub inline fn store_lanes<n>(lanes: [Int; n], edit entries: [Int]) {
  claim every k in 0..entries.size {
    entries[k] == if k < n { lanes[k] } else { (old entries)[k] }
  }

  if entries.size >= n {
    for k in 0..n { entries[k] = lanes[k] }
  } else {
    for k in 0..n {
      if k < entries.size { entries[k] = lanes[k] }
    }
  }
}

// A perfect shuffle of a square's items. It rotates the bits of an item's position by one, so doing
// it once for each bit of a row's number swaps the rows and the columns.
inline fn riffle<T: Plain, n>(square: [[T; n]; n]) -> [[T; n]; n] {
  claim every row in 0..n {
    every k in 0..n {
      identical(result[row][k], square[(row + k % 2 * n) / 2][(row % 2 * n + k) / 2])
    }
  }

  var shuffled = square
  for row in 0..n {
    for k in 0..n {
      shuffled[row][k] = square[(row + k % 2 * n) / 2][(row % 2 * n + k) / 2]
    }
  }

  shuffled
}

pub inline fn transpose_16(square: [[i32; 16]; 16]) -> [[i32; 16]; 16] {
  claim every row in 0..16 {
    every k in 0..16 { result[row][k] == square[k][row] }
  }

  riffle(riffle(riffle(riffle(square))))
}

pub inline fn transpose_8(square: [[Int; 8]; 8]) -> [[Int; 8]; 8] {
  claim every row in 0..8 {
    every k in 0..8 { result[row][k] == square[k][row] }
  }

  riffle(riffle(riffle(square)))
}

pub proof fn lane_is_its_parts(lane: i32) {
  claim lane == pair(even(lane), odd(lane))
  claim lane == quad(
    unsigned_byte(lane, 0),
    unsigned_byte(lane, 1),
    unsigned_byte(lane, 2),
    unsigned_byte(lane, 3),
  )
}
