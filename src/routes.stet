// Sends a plain product that has been admitted down one of the routes.

import ./accumulator { Accumulator }
import ./cost { Route }
import ./direct
import ./direct_parts
import ./entry { Entry }
import ./format { left_format, right_format }
import ./layout { Layout }
import ./matrix { Matrix }
import ./operand { Kept }
import ./product { admitted, dots_are_symmetric, holds_dots }
import ./request { Summary }
import ./schedule
import ./small
import ./vector
import ./view { View }

// The cost estimate picks the route if none is given.
pub inline fn multiply<A: Entry, B: Entry>(
  left: View<A>,
  a: Summary,
  right: View<B>,
  b: Summary,
  chosen: Accumulator,
  route: Route?,
) -> Matrix {
  proved require a.covers(left.grid()) and b.covers(right.grid()) and a.columns == b.rows
  proved require chosen.holds_extremes(a.range, b.range, b.rows)
  claim result.is_product(left.grid(), right.grid())

  proof admitted(chosen, left.grid(), right.grid(), right.transposed().grid(), a.range, b.range)
  match route else cost.route(a, b, chosen, direct.method_for(left.layout, right.layout)) {
    :direct => direct_parts.multiply(left, a, right, b, chosen)
    :packed if small.suits(a, b) => small.multiply(left, right, chosen)
    :packed => schedule.multiply(left, a, right.transposed(), b)
  }
}

// Says whether `multiply` would choose the general kernel.
pub fn takes_blocks(
  left: Layout,
  a: Summary,
  right: Layout,
  b: Summary,
  chosen: Accumulator,
) -> Bool {
  cost.route(a, b, chosen, direct.method_for(left, right)) is :packed and not small.suits(a, b)
}

// Here and below, the right operand is transposed.
pub fn multiply_kept_left<T: Entry>(left: Kept, a: Summary, right: View<T>, b: Summary) -> Matrix {
  spec ys = right.grid()

  proved require a.rows == left.rows and a.columns == left.depth and a.range == left.bounds
  proved require b.rows == a.columns == ys.columns
    and b.columns == ys.rows
    and ys.is_within(b.range)
  proved require holds_dots(:bits64, left.grid, ys) and left.format == left_format(a.range)
  claim result.has_dots(left.grid, ys)

  if b.columns == 1 and vector.multiply(left, right, right_format(b.range)) is some(entries) {
    return Matrix { rows: entries.size, columns: 1, entries }
  }

  schedule.multiply(left, a, right, b)
}

pub fn multiply_kept_right<T: Entry>(left: View<T>, a: Summary, right: Kept, b: Summary) -> Matrix {
  proved require b.columns == right.rows and b.rows == right.depth and b.range == right.bounds
  proved require a.covers(left.grid()) and a.columns == b.rows
  proved require holds_dots(:bits64, left.grid(), right.grid)
    and right.format == right_format(b.range)
  claim result.has_dots(left.grid(), right.grid)

  proof dots_are_symmetric(left.grid(), right.grid)

  if a.rows == 1 and vector.multiply(right, left, left_format(a.range)) is some(entries) {
    return Matrix { rows: 1, columns: entries.size, entries }
  }

  schedule.multiply(left, a, right, b)
}
