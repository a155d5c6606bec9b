// Sends a plain product that has been admitted down one of the routes.

import ./cost { Route }
import ./direct
import ./direct_schedule
import ./entry { Entry }
import ./format { left_format, right_format }
import ./kept { Kept }
import ./layout { Layout }
import ./matrix { Matrix }
import ./product { admitted, dots_are_symmetric, holds_dots }
import ./request { Admission, Summary }
import ./schedule
import ./small
import ./vector
import ./view { View }

// The cost estimate picks the route if none is given.
pub inline fn multiply<A: Entry, B: Entry>(
  left: View<A>,
  right: View<B>,
  admission: Admission,
  route: Route?,
) -> Matrix {
  proved require admission.covers(left.grid(), right.grid())
  claim result.is_product(left.grid(), right.grid())

  (a, b, chosen) = (admission.left, admission.right, admission.accumulator)
  proof admitted(chosen, left.grid(), right.grid(), right.transposed().grid(), a.range, b.range)
  match route else cheaper_route(left.layout, right.layout, admission) {
    :direct => direct_schedule.multiply(left, right, admission)
    :packed if small.suits(a, b) => small.multiply(left, right, chosen)
    :packed => schedule.multiply(left, a, right.transposed(), b)
  }
}

// Says whether `multiply` would choose the general kernel.
pub fn takes_blocks(left: Layout, right: Layout, admission: Admission) -> Bool {
  cheaper_route(left, right, admission) is :packed
    and not small.suits(admission.left, admission.right)
}

inline fn cheaper_route(left: Layout, right: Layout, admission: Admission) -> Route {
  cost.route(admission.left, admission.right, admission.accumulator, direct.method_for(left, right))
}

// Here and below, the right operand is transposed.
pub fn multiply_kept_left<T: Entry>(left: Kept, a: Summary, right: View<T>, b: Summary) -> Matrix {
  spec ys = right.grid()

  proved require a.rows == left.rows and a.columns == left.depth and a.range == left.packed_range
  proved require b.covers_transpose_of(ys) and a.columns == b.rows
  proved require holds_dots(:bits64, left.grid, ys) and left.side is :left
  claim result.has_dots(left.grid, ys)

  if b.columns == 1 and vector.multiply(left, right, right_format(b.range)) is some(entries) {
    return Matrix { rows: entries.size, columns: 1, entries }
  }

  schedule.multiply(left, a, right, b)
}

pub fn multiply_kept_right<T: Entry>(left: View<T>, a: Summary, right: Kept, b: Summary) -> Matrix {
  proved require b.columns == right.rows and b.rows == right.depth and b.range == right.packed_range
  proved require a.covers(left.grid()) and a.columns == b.rows
  proved require holds_dots(:bits64, left.grid(), right.grid) and right.side is :right
  claim result.has_dots(left.grid(), right.grid)

  proof dots_are_symmetric(left.grid(), right.grid)

  if a.rows == 1 and vector.multiply(right, left, left_format(a.range)) is some(entries) {
    return Matrix { rows: 1, columns: entries.size, entries }
  }

  schedule.multiply(left, a, right, b)
}
