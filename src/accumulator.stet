// Chooses how wide a sum has to be, from the ranges of the numbers that go into it.

import ./proofs/corners { corners_fit, corners_of, product_is_between_corners }

// Both ends are included.
pub data Range { low: Int, high: Int } where low <= high

pub table Accumulator | low: Int               | high: Int {
  bits32              | -0x8000_0000           | 0x7fff_ffff
  bits64              | -0x8000_0000_0000_0000 | 0x7fff_ffff_ffff_ffff
}

pub spec fn Range.has(self, n: Int) -> Bool { @low <= n <= @high }

// Padding is zeros, whatever the range.
internal spec fn Range.has_or_pads(self, n: Int) -> Bool { @has(n) or n == 0 }

internal fn Range.is_zero(self) -> Bool { @low == 0 and @high == 0 }

// Returns the narrowest range that holds both.
internal fn Range.joined(self, other: Range) -> Range {
  Range { low: min(@low, other.low), high: max(@high, other.high) }
}

pub spec fn Accumulator.holds(self, sum: Int) -> Bool {
  match self {
    :bits32 => i32.min_value() <= sum <= i32.max_value()
    :bits64 => Int.min_value() <= sum <= Int.max_value()
  }
}

// Whether it holds the product of any two matrices that are filled with an end of their ranges.
pub spec fn Accumulator.holds_extremes(self, left: Range, right: Range, depth: Int) -> Bool {
  opaque

  @holds(depth * (left.low * right.low))
    and @holds(depth * (left.low * right.high))
    and @holds(depth * (left.high * right.low))
    and @holds(depth * (left.high * right.high))
}

// What a scaled product takes from each of its operands' entries. A plain product takes nothing.
pub data ZeroPoints { left: Int = 0, right: Int = 0 }

// 64 bits hold the product of any two matrices that are filled with an end of their ranges, once
// the zero points are taken off.
pub spec fn holds_centered(left: Range, right: Range, depth: Int, zeros: ZeroPoints) -> Bool {
  opaque

  claim if zeros.left == 0 and zeros.right == 0 {
    result == Accumulator.bits64.holds_extremes(left, right, depth)
  }

  (p, q, wide) = (zeros.left, zeros.right, Accumulator.bits64)
  wide.holds(depth * ((left.low - p) * (right.low - q)))
    and wide.holds(depth * ((left.low - p) * (right.high - q)))
    and wide.holds(depth * ((left.high - p) * (right.low - q)))
    and wide.holds(depth * ((left.high - p) * (right.high - q)))
}

// Returns the narrowest accumulator for sums of `depth` products, or none if there isn't one.
pub fn choose(left: Range, right: Range, depth: Size) -> Accumulator? {
  claim (result is not none) == Accumulator.bits64.holds_extremes(left, right, depth)
  claim (result == :bits32) == Accumulator.bits32.holds_extremes(left, right, depth)
  claim never panics

  if Accumulator.bits32.is_enough(left, right, depth) { return :bits32 }
  if Accumulator.bits64.is_enough(left, right, depth) { return :bits64 }
  none
}

fn Accumulator.is_enough(self, left: Range, right: Range, depth: Size) -> Bool {
  @can_repeat(left.low, right.low, depth)
    and @can_repeat(left.low, right.high, depth)
    and @can_repeat(left.high, right.low, depth)
    and @can_repeat(left.high, right.high, depth)
}

fn Accumulator.can_repeat(self, x: Int, y: Int, depth: Size) -> Bool {
  claim result == @holds(depth * (x * y))

  (i128(x) * y).checked_mul(depth) is some(sum) and @low <= sum <= @high
}

// Says whether no sum could overflow 64 bits, once the zero points are taken from entries in these
// ranges.
pub fn fits_centered(left: Range, right: Range, depth: Size, zeros: ZeroPoints) -> Bool {
  claim result == holds_centered(left, right, depth, zeros)

  (p, q) = (i128(zeros.left), i128(zeros.right))
  can_repeat_centered(left.low - p, right.low - q, depth)
    and can_repeat_centered(left.low - p, right.high - q, depth)
    and can_repeat_centered(left.high - p, right.low - q, depth)
    and can_repeat_centered(left.high - p, right.high - q, depth)
}

// The depth comes first, since x y alone can overflow an i128 even if the depth is zero.
fn can_repeat_centered(x: i128, y: i128, depth: Size) -> Bool {
  claim result == Accumulator.bits64.holds(depth * (x * y))

  (depth * x).checked_mul(y) is some(sum) and Int.min_value() <= sum <= Int.max_value()
}

// No sum overflows the chosen accumulator, even partway through, and in whatever order it's added.
pub proof fn no_sum_overflows(left: Range, right: Range, depth: Size, terms: [(Int, Int)]) {
  require terms.size <= depth
  require every term in terms { left.has(term.0) and right.has(term.1) }
  claim if choose(left, right, depth) is some(chosen) {
    chosen.holds(terms.sum(term => term.0 * term.1))
  }

  ends = corners_of(left, right, ZeroPoints {})
  (least, most) = (min(0, ends.least), max(0, ends.most))

  // Each term lies between the ranges' corners, and so the sum between `depth` times those.
  prove every term in terms { least <= term.0 * term.1 <= most } by {
    product_is_between_corners(left, right, ZeroPoints {}, term.0, term.1)
  }

  prove depth * least <= terms.sum(term => term.0 * term.1) <= depth * most
  if choose(left, right, depth) is some(chosen) {
    // The accumulator was chosen to hold both of those.
    corners_fit(chosen, left, right, depth)
  }
}

pub proof fn shorter_sums_fit(chosen: Accumulator, a: Range, b: Range, depth: Size, shorter: Size) {
  require chosen.holds_extremes(a, b, depth), shorter <= depth
  claim chosen.holds_extremes(a, b, shorter)
}
