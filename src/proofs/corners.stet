// Why the ends of two ranges are enough to judge every product of their entries. None of this is
// compiled.

import ../accumulator { Accumulator, Range, ZeroPoints, holds_centered }

pub spec data Corners { least: Int, most: Int }

// The least and the greatest of the four products of the ranges' ends, less the zero points.
pub spec fn corners_of(a: Range, b: Range, zeros: ZeroPoints) -> Corners {
  opaque

  (p, q) = (zeros.left, zeros.right)
  (w, x) = ((a.low - p) * (b.low - q), (a.low - p) * (b.high - q))
  (y, z) = ((a.high - p) * (b.low - q), (a.high - p) * (b.high - q))
  Corners { least: min(min(w, x), min(y, z)), most: max(max(w, x), max(y, z)) }
}

pub proof fn product_is_between_corners(a: Range, b: Range, zeros: ZeroPoints, x: Int, y: Int) {
  spec ends = corners_of(a, b, zeros)

  require a.has(x), b.has(y)

  claim ends.least <= (x - zeros.left) * (y - zeros.right) <= ends.most
}

pub proof fn corners_fit(chosen: Accumulator, a: Range, b: Range, depth: Int) {
  spec ends = corners_of(a, b, ZeroPoints {})

  require chosen.holds_extremes(a, b, depth)

  claim chosen.holds(depth * ends.least) and chosen.holds(depth * ends.most)
}

pub proof fn centered_corners_fit(a: Range, b: Range, depth: Int, zeros: ZeroPoints) {
  spec ends = corners_of(a, b, zeros)

  require holds_centered(a, b, depth, zeros)

  claim Accumulator.bits64.holds(depth * ends.least) and Accumulator.bits64.holds(depth * ends.most)
}

// So ranges that are looser than the actual ones are safe to accept a request by.
pub proof fn narrower_ranges_fit(
  wide: (Range, Range),
  narrow: (Range, Range),
  depth: Size,
  zeros: ZeroPoints,
) {
  require wide.0.has(narrow.0.low), wide.0.has(narrow.0.high)
  require wide.1.has(narrow.1.low), wide.1.has(narrow.1.high)
  claim if holds_centered(wide.0, wide.1, depth, zeros) {
    holds_centered(narrow.0, narrow.1, depth, zeros)
  }

  // Each corner of the narrow ranges lies inside the wide ones.
  if holds_centered(wide.0, wide.1, depth, zeros) {
    repeated_product_fits(wide.0, wide.1, depth, zeros, narrow.0.low, narrow.1.low)
    repeated_product_fits(wide.0, wide.1, depth, zeros, narrow.0.low, narrow.1.high)
    repeated_product_fits(wide.0, wide.1, depth, zeros, narrow.0.high, narrow.1.low)
    repeated_product_fits(wide.0, wide.1, depth, zeros, narrow.0.high, narrow.1.high)
  }
}

proof fn repeated_product_fits(a: Range, b: Range, depth: Size, zeros: ZeroPoints, x: Int, y: Int) {
  require holds_centered(a, b, depth, zeros), a.has(x), b.has(y)
  claim Accumulator.bits64.holds(depth * ((x - zeros.left) * (y - zeros.right)))

  product_is_between_corners(a, b, zeros, x, y)
  centered_corners_fit(a, b, depth, zeros)
}
