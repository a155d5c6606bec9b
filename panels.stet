// Exact products of integer matrices, which are repacked into narrow panels when that pays.

pub module

import ./src/accumulator
import ./src/cost
import ./src/direct
import ./src/entry
import ./src/grid
import ./src/keeping
import ./src/kept { Kept, keep }
import ./src/layout
import ./src/matrix
import ./src/memory { is_large }
import ./src/request { actual, admit, refusal_for }
import ./src/piece { views_of }
import ./src/product { admitted }
import ./src/routes
import ./src/scaled_request { admit_scaled, scaled_refusal_for }
import ./src/scaled_schedule { by_views, by_strips, scaled_admitted, suits_strips, whole }
import ./src/scaling
import ./src/schedule
import ./src/view

pub type BreakEven = cost.BreakEven

// The types that a matrix can hold: i8, u8, i16, u16, i32, u32 and Int.
pub trait Entry = entry.Entry

pub type View<T: Entry> = view.View<T>
pub type Layout = layout.Layout
pub type Range = accumulator.Range
pub type Summary = request.Summary
pub type Matrix<T: Entry = Int> = matrix.Matrix<T>
pub type Accumulator = accumulator.Accumulator
pub type Route = cost.Route
pub type Plan = cost.Plan
pub type BadView = view.BadView
pub type Refusal = request.Refusal
pub type BadReplacement = kept.BadReplacement
pub type Scaling = scaling.Scaling
pub type Scale = scaling.Scale
pub type Setting<T: Plain> = scaling.Setting<T>
pub type ScaledRefusal = scaled_request.ScaledRefusal

// The numbers of a matrix, which is what the claims speak of.
pub type Grid = grid.Grid

// Returns the exact product, or refuses if the operands' ranges could overflow 64 bits. A cost
// estimate picks the route unless you name one, which changes only how long the call takes.
pub fn multiply<A: Entry, B: Entry>(left: View<A>, right: View<B>, route: Route? = none) -> Matrix
    fails Refusal {
  spec refusal = refusal_for(actual(left), actual(right))

  claim if fails reason { refusal == reason } else { refusal is none }
  claim if succeeds { result.is_product(left.grid(), right.grid()) }

  routes.multiply(left, right, admit(left, right, is_turned: false), route)
}

// Says what `multiply` would do, and whether to keep an operand packed. It scans both operands,
// unless the product is empty.
pub fn plan<A: Entry, B: Entry>(left: View<A>, right: View<B>) -> Plan fails Refusal {
  spec refusal = refusal_for(actual(left), actual(right))

  claim if fails reason { refusal == reason } else { refusal is none }
  claim if succeeds {
    accumulator.choose(left.grid().range(), right.grid().range(), right.rows())
      == result.accumulator
  }

  admission = admit(left, right, is_turned: false)
  method = direct.method_for(left.layout, right.layout)
  estimate = cost.plan(admission.left, admission.right, admission.accumulator, method)
  if not admission.has_terms() { return Plan { ..estimate, accumulator: :bits32 } }

  (left_range, right_range) = (left.range(), right.range())
  narrowest =
    accumulator.choose(left_range, right_range, admission.depth()) else fail :could_overflow
  (left_break_even, right_break_even) =
    keeping.break_evens(left, left_range, right, right_range, estimate)
  Plan { ..estimate, accumulator: narrowest, left_break_even, right_break_even }
}

// A matrix that's ready to be the left operand of many products. It owns a copy of its entries.
pub type PackedLeft { kept: Kept }
  claim @kept.side is :left

// The same, for the right operand. Its panels are those of its transpose.
pub type PackedRight { kept: Kept, unturned: ProofOnly<Grid> }
  claim @kept.side is :right and @kept.grid.is_transpose_of(@unturned)

// The matrix that it holds.
pub spec fn PackedLeft.grid(self) -> Grid { @kept.grid }
pub spec fn PackedRight.grid(self) -> Grid { @unturned }

// Its shape and its actual range, which `summary` returns.
pub spec fn PackedLeft.actual(self) -> Summary {
  Summary { rows: @kept.rows, columns: @kept.depth, range: @grid().range() }
}

pub spec fn PackedRight.actual(self) -> Summary {
  Summary { rows: @kept.depth, columns: @kept.rows, range: @grid().range() }
}

pub fn pack_left<T: Entry>(left: View<T>) -> PackedLeft {
  claim result.grid() == left.grid() and result.actual() == actual(left)

  PackedLeft { kept: keep(left, :left) }
}

pub fn pack_right<T: Entry>(right: View<T>) -> PackedRight {
  claim result.grid() == right.grid() and result.actual() == actual(right)

  proof grid.transpose_has_the_same_range(right.grid(), right.transposed().grid())
  PackedRight { kept: keep(right.transposed(), :right), unturned: proof_only(right.grid()) }
}

// Copies a 1 × depth view over a row, in place. If its entries need wider panels than the operand
// has, all of it is packed again.
pub fn PackedLeft.replace_row<T: Entry>(edit self, row: Int, entries: View<T>)
    fails BadReplacement {
  spec has_row = 0 <= row < (old self).grid().rows
  spec has_shape = entries.rows() == 1 and entries.columns() == (old self).grid().columns

  claim succeeds == (has_row and has_shape)
  claim if succeeds { @grid().replaces_row((old self).grid(), row, entries.grid()) }
  claim if fails reason {
    (reason == :wrong_shape) == has_row and identical(self, old self)
  }

  @kept.replace_row(row, entries)
}

// The same, for a column and a depth × 1 view.
pub fn PackedRight.replace_column<T: Entry>(edit self, column: Int, entries: View<T>)
    fails BadReplacement {
  spec has_column = 0 <= column < (old self).grid().columns
  spec has_shape = entries.rows() == (old self).grid().rows and entries.columns() == 1

  claim succeeds == (has_column and has_shape)
  claim if succeeds {
    @grid().replaces_column((old self).grid(), column, entries.grid())
  }

  claim if fails reason {
    (reason == :wrong_shape) == has_column and identical(self, old self)
  }

  @kept.replace_row(column, entries.transposed())
  @unturned = proof_only(@kept.grid.transposed())
}

// Makes it as small and as fast as if its entries had just been packed, which it may not be once
// wide ones have been replaced. This may read every entry, and pack them all again.
pub fn PackedLeft.shrink_to_fit(edit self) {
  claim @grid() == (old self).grid() and @actual() == (old self).actual()
  claim @kept.packed_range == @grid().range()

  @kept.shrink_to_fit()
}

pub fn PackedRight.shrink_to_fit(edit self) {
  claim @grid() == (old self).grid() and @actual() == (old self).actual()
  claim @kept.packed_range == @grid().range()

  proof grid.transpose_has_the_same_range(@grid(), @kept.grid)
  @kept.shrink_to_fit()
}

// This and the next two give the answer or the refusal that `multiply` would.
pub fn multiply_packed_left<T: Entry>(left: PackedLeft, right: View<T>) -> Matrix fails Refusal {
  spec refusal = refusal_for(left.actual(), actual(right))

  claim if fails reason { refusal == reason } else { refusal is none }
  claim if succeeds { result.is_product(left.grid(), right.grid()) }

  turned = right.transposed()
  proof grid.transpose_has_the_same_range(right.grid(), turned.grid())
  b = admit(left.kept, turned, is_turned: true).right
  proof admitted(
    :bits64,
    left.grid(),
    right.grid(),
    turned.grid(),
    left.grid().range(),
    right.grid().range(),
  )
  routes.multiply_kept_left(left.kept, left.loose_summary(), turned, b)
}

pub fn multiply_packed_right<T: Entry>(left: View<T>, right: PackedRight) -> Matrix fails Refusal {
  spec refusal = refusal_for(actual(left), right.actual())

  claim if fails reason { refusal == reason } else { refusal is none }
  claim if succeeds { result.is_product(left.grid(), right.grid()) }

  proof grid.transpose_has_the_same_range(right.grid(), right.kept.grid)
  a = admit(left, right.kept, is_turned: true).left
  proof admitted(
    :bits64,
    left.grid(),
    right.grid(),
    right.kept.grid,
    left.grid().range(),
    right.grid().range(),
  )
  routes.multiply_kept_right(left, a, right.kept, right.loose_summary())
}

pub fn multiply_packed(left: PackedLeft, right: PackedRight) -> Matrix fails Refusal {
  spec refusal = refusal_for(left.actual(), right.actual())

  claim if fails reason { refusal == reason } else { refusal is none }
  claim if succeeds { result.is_product(left.grid(), right.grid()) }

  proof grid.transpose_has_the_same_range(right.grid(), right.kept.grid)
  _ = admit(left.kept, right.kept, is_turned: true)
  proof admitted(
    :bits64,
    left.grid(),
    right.grid(),
    right.kept.grid,
    left.grid().range(),
    right.grid().range(),
  )
  schedule.multiply(left.kept, left.loose_summary(), right.kept, right.loose_summary())
}

pub fn PackedLeft.rows(self) -> Size { @kept.rows }
pub fn PackedLeft.columns(self) -> Size { @kept.depth }
pub fn PackedRight.rows(self) -> Size { @kept.depth }
pub fn PackedRight.columns(self) -> Size { @kept.rows }

// Returns the matrix's shape and range. After a replacement, that may read every entry.
pub fn PackedLeft.summary(self) -> Summary {
  claim result == @actual()

  Summary { rows: @kept.rows, columns: @kept.depth, range: @kept.range() }
}

pub fn PackedRight.summary(self) -> Summary {
  claim result == @actual()

  Summary { rows: @kept.depth, columns: @kept.rows, range: @kept.range() }
}

// The kernel goes by the range that the panels were packed for, even if the actual one is narrower.
fn PackedLeft.loose_summary(self) -> Summary {
  Summary { rows: @kept.rows, columns: @kept.depth, range: @kept.packed_range }
}

fn PackedRight.loose_summary(self) -> Summary {
  Summary { rows: @kept.depth, columns: @kept.rows, range: @kept.packed_range }
}

// Returns the product with its zero points, bias and scale applied, as entries of type O. Each is
// worked out exactly, rounded once, and clamped.
pub fn multiply_scaled<O: Entry>(
  left: View<any Entry>,
  right: View<any Entry>,
  settings: Scaling,
) -> Matrix<O> fails ScaledRefusal {
  spec refusal = scaled_refusal_for<O>(actual(left), actual(right), settings)

  claim if fails reason { refusal == reason } else { refusal is none }
  claim if succeeds {
    result.is_scaled_product(left.grid(), right.grid(), settings)
  }

  turned = right.transposed()
  proof grid.transpose_has_the_same_range(right.grid(), turned.grid())
  admission = admit_scaled<O>(left, turned, settings)
  (a, b) = (admission.left, admission.right)
  proof scaled_admitted<O>(left.grid(), right.grid(), turned.grid(), settings)
  if not is_large(a.rows, b.columns) {
    whole<O>(routes.multiply(left, right, admission, none), left, turned, settings)
  } else if routes.takes_blocks(left.layout, right.layout, admission)
      and suits_strips(left, a, turned, b) {
    by_strips<O>(left, a, turned, b, settings)
  } else {
    by_views<O>(views_of(left, right, admission), left, turned, settings)
  }
}

// This and the next two give the answer or the refusal that `multiply_scaled` would.
pub fn multiply_scaled_packed_left<O: Entry>(
  left: PackedLeft,
  right: View<any Entry>,
  settings: Scaling,
) -> Matrix<O> fails ScaledRefusal {
  spec refusal = scaled_refusal_for<O>(left.actual(), actual(right), settings)

  claim if fails reason { refusal == reason } else { refusal is none }
  claim if succeeds {
    result.is_scaled_product(left.grid(), right.grid(), settings)
  }

  turned = right.transposed()
  proof grid.transpose_has_the_same_range(right.grid(), turned.grid())
  b = admit_scaled<O>(left.kept, turned, settings).right
  a = left.loose_summary()
  proof scaled_admitted<O>(left.grid(), right.grid(), turned.grid(), settings)
  if suits_strips(left.kept, a, turned, b) {
    return by_strips<O>(left.kept, a, turned, b, settings)
  }

  whole<O>(routes.multiply_kept_left(left.kept, a, turned, b), left.kept, turned, settings)
}

pub fn multiply_scaled_packed_right<O: Entry>(
  left: View<any Entry>,
  right: PackedRight,
  settings: Scaling,
) -> Matrix<O> fails ScaledRefusal {
  spec refusal = scaled_refusal_for<O>(actual(left), right.actual(), settings)

  claim if fails reason { refusal == reason } else { refusal is none }
  claim if succeeds {
    result.is_scaled_product(left.grid(), right.grid(), settings)
  }

  proof grid.transpose_has_the_same_range(right.grid(), right.kept.grid)
  a = admit_scaled<O>(left, right.kept, settings).left
  b = right.loose_summary()
  proof scaled_admitted<O>(left.grid(), right.grid(), right.kept.grid, settings)
  if suits_strips(left, a, right.kept, b) { return by_strips<O>(left, a, right.kept, b, settings) }
  whole<O>(routes.multiply_kept_right(left, a, right.kept, b), left, right.kept, settings)
}

pub fn multiply_scaled_packed<O: Entry>(
  left: PackedLeft,
  right: PackedRight,
  settings: Scaling,
) -> Matrix<O> fails ScaledRefusal {
  spec refusal = scaled_refusal_for<O>(left.actual(), right.actual(), settings)

  claim if fails reason { refusal == reason } else { refusal is none }
  claim if succeeds {
    result.is_scaled_product(left.grid(), right.grid(), settings)
  }

  proof grid.transpose_has_the_same_range(right.grid(), right.kept.grid)
  _ = admit_scaled<O>(left.kept, right.kept, settings)
  (a, b) = (left.loose_summary(), right.loose_summary())
  proof scaled_admitted<O>(left.grid(), right.grid(), right.kept.grid, settings)
  if suits_strips(left.kept, a, right.kept, b) {
    return by_strips<O>(left.kept, a, right.kept, b, settings)
  }

  whole<O>(schedule.multiply(left.kept, a, right.kept, b), left.kept, right.kept, settings)
}
