// What the claims mean by a product. None of this is compiled, and its arithmetic is exact.

import ./accumulator { Accumulator, Range, ZeroPoints }
import ./grid { Grid }
import ./proofs/corners { corners_fit, corners_of, product_is_between_corners }

// The innermost of the three loops, as far as this depth.
pub spec fn partial_sum(left: Grid, right: Grid, row: Int, column: Int, depth: Int) -> Int {
  claim result == range_list(0, depth).sum(k => left.at(row, k) * right.at(k, column))

  if depth <= 0 { return 0 }
  partial_sum(left, right, row, column, depth - 1)
    + left.at(row, depth - 1) * right.at(depth - 1, column)
}

// No sum overflows, even partway.
pub spec fn holds_sums(accumulator: Accumulator, left: Grid, right: Grid) -> Bool {
  every row in 0..left.rows {
    every column in 0..right.columns {
      every depth in 0..left.columns + 1 {
        accumulator.holds(partial_sum(left, right, row, column, depth))
      }
    }
  }
}

// Most of the code transposes one operand first, and multiplies row i of one by row j of the other.
pub spec fn dot(xs: Grid, ys: Grid, i: Int, j: Int, depth: Int) -> Int {
  if depth <= 0 { return 0 }
  dot(xs, ys, i, j, depth - 1) + xs.at(i, depth - 1) * ys.at(j, depth - 1)
}

pub spec fn holds_dots(accumulator: Accumulator, xs: Grid, ys: Grid) -> Bool {
  every i in 0..xs.rows {
    every j in 0..ys.rows {
      every depth in 0..xs.columns + 1 { accumulator.holds(dot(xs, ys, i, j, depth)) }
    }
  }
}

// Counts through the dot products in row-major order.
pub spec fn nth_dot(xs: Grid, ys: Grid, n: Int) -> Int {
  opaque

  if ys.rows <= 0 { 0 } else { dot(xs, ys, n / ys.rows, n % ys.rows, xs.columns) }
}

// The entries are those dot products, from number `first` on.
pub spec fn are_dots(entries: [Int], xs: Grid, ys: Grid, first: Int) -> Bool {
  every n in 0..entries.size { entries[n] == nth_dot(xs, ys, first + n) }
}

pub proof fn dots_of_a_row(xs: Grid, ys: Grid, i: Int) {
  require i >= 0
  claim every n in i * ys.rows..i * ys.rows + ys.rows {
    nth_dot(xs, ys, n) == dot(xs, ys, i, n - i * ys.rows, xs.columns)
  }

  claim every n in i * ys.rows..i * ys.rows + ys.rows { n % ys.rows == n - i * ys.rows }
}

pub proof fn dots_are_sums(left: Grid, right: Grid, turned: Grid) {
  require turned.is_transpose_of(right), left.columns == right.rows
  claim every i in 0..left.rows {
    every j in 0..right.columns {
      every depth in 0..left.columns + 1 {
        dot(left, turned, i, j, depth) == partial_sum(left, right, i, j, depth)
      }
    }
  }
}

pub proof fn dots_are_symmetric(xs: Grid, ys: Grid) {
  claim every i in 0..xs.rows {
    every j in 0..ys.rows {
      every depth in 0..xs.columns + 1 { dot(xs, ys, i, j, depth) == dot(ys, xs, j, i, depth) }
    }
  }
}

// An accumulator that's wide enough for the ranges is wide enough for the matrices.
pub proof fn sums_fit(accumulator: Accumulator, left: Grid, right: Grid, a: Range, b: Range) {
  require left.columns == right.rows, 0 <= right.rows <= 1 << 56
  require left.is_within(a), right.is_within(b), accumulator.holds_extremes(a, b, right.rows)
  claim holds_sums(accumulator, left, right)

  prove every row in 0..left.rows {
    every column in 0..right.columns {
      every depth in 0..left.columns + 1 {
        accumulator.holds(partial_sum(left, right, row, column, depth))
      }
    }
  } by {
    ends = corners_of(a, b, ZeroPoints {})
    (least, most) = (min(0, ends.least), max(0, ends.most))
    prove every k in 0..depth { least <= left.at(row, k) * right.at(k, column) <= most } by {
      product_is_between_corners(a, b, ZeroPoints {}, left.at(row, k), right.at(k, column))
    }

    sum_bounds(range_list(0, depth), k => left.at(row, k) * right.at(k, column), least, most)
    prove right.rows * least <= least * depth and most * depth <= right.rows * most
    corners_fit(accumulator, a, b, right.rows)
  }
}

pub proof fn copies_have_the_same_dots(xs: Grid, ys: Grid, copied: Grid) {
  require copied.rows == ys.rows,
    copied.columns == ys.columns == xs.columns,
    copied.is_part_of(ys, 0, 0)
  claim every i in 0..xs.rows {
    every j in 0..ys.rows {
      every depth in 0..xs.columns + 1 { dot(xs, copied, i, j, depth) == dot(xs, ys, i, j, depth) }
    }
  }
}

pub proof fn wrapped_step_is_exact(sum: i32, x: Int, y: Int) {
  require Accumulator.bits32.holds(sum + x * y)
  claim sum +% i32.wrap(x) *% i32.wrap(y) == sum + x * y
}

pub proof fn padding_adds_nothing(xs: Grid, ys: Grid, i: Int, j: Int, from: Int, to: Int) {
  require xs.columns <= from <= to
  decreases to - from
  claim dot(xs, ys, i, j, to) == dot(xs, ys, i, j, from)

  if to > from { padding_adds_nothing(xs, ys, i, j, from, to - 1) }
}

// What every route needs to know of a request that was admitted with ranges a and b, and why the
// dot products that it computes are then the three loops' sums.
pub proof fn admitted(
  accumulator: Accumulator,
  left: Grid,
  right: Grid,
  turned: Grid,
  a: Range,
  b: Range,
) {
  require left.columns == right.rows, 0 <= right.rows <= 1 << 56, turned.is_transpose_of(right)
  require left.is_within(a), right.is_within(b), accumulator.holds_extremes(a, b, right.rows)
  claim holds_dots(accumulator, left, turned) and holds_dots(:bits64, left, turned)
  claim turned.is_within(b)
  claim every i in 0..left.rows {
    every j in 0..right.columns {
      dot(left, turned, i, j, left.columns)
        == dot(turned, left, j, i, left.columns)
        == range_list(0, left.columns).sum(k => left.at(i, k) * right.at(k, j))
    }
  }

  sums_fit(accumulator, left, right, a, b)
  dots_are_sums(left, right, turned)
}
