// Decides whether a product can be computed. Every one, plain or scaled, passes through `admit`.

import ./accumulator { Accumulator, Range, ZeroPoints, fits_centered, holds_centered }
import ./entry { Entry }
import ./grid { Grid }
import ./operand { Operand }
import ./proofs/corners { narrower_ranges_fit }
import ./view { View }

pub data Shape { rows: Size, columns: Size }

pub fn Shape.transposed(self) -> Shape { Shape { rows: @columns, columns: @rows } }

// All that's needed of an operand to accept or refuse it.
pub data Summary { rows: Size, columns: Size, range: Range }

// The summary that has the view's actual range.
pub spec fn actual<T: Entry>(view: View<T>) -> Summary {
  Summary { rows: view.rows(), columns: view.columns(), range: view.grid().range() }
}

pub fn summary_of(shape: Shape, range: Range) -> Summary {
  Summary { rows: shape.rows, columns: shape.columns, range }
}

// It has the grid's shape, and its range holds every entry.
pub spec fn Summary.covers(self, grid: Grid) -> Bool {
  @rows == grid.rows and @columns == grid.columns and grid.is_within(@range)
}

pub spec fn Summary.covers_transpose_of(self, grid: Grid) -> Bool {
  @rows == grid.columns and @columns == grid.rows and grid.is_within(@range)
}

pub type Refusal = shapes_differ | too_large | could_overflow

Refusal is Shown {
  fn text(self) -> Text {
    match self {
      :shapes_differ => "the left matrix needs as many columns as the right one has rows"
      :too_large => "the product has more entries than a list can hold"
      :could_overflow => "entries in these ranges could overflow a 64-bit sum"
    }
  }
}

// Why a product of such operands has to be refused, if it does.
pub spec fn refusal_for(left: Summary, right: Summary) -> Refusal? {
  if left.columns != right.rows { return :shapes_differ }
  if left.rows * right.columns > 1 << 48 { return :too_large }
  if not Accumulator.bits64.holds_extremes(left.range, right.range, right.rows) {
    return :could_overflow
  }

  none
}

// A request that was accepted. Its ranges may be wider than the operands' actual ones, and its
// accumulator is for their plain product.
pub type Admission {
  pub readonly left: Summary,
  pub readonly right: Summary,
  pub readonly accumulator: Accumulator,
}
  claim @left.columns == @right.rows
  claim @accumulator.holds_extremes(@left.range, @right.range, @right.rows)

pub spec fn Admission.covers(self, left: Grid, right: Grid) -> Bool {
  @left.covers(left) and @right.covers(right)
}

pub fn Admission.rows(self) -> Size { @left.rows }
pub fn Admission.depth(self) -> Size { @left.columns }
pub fn Admission.columns(self) -> Size { @right.columns }

// Says whether the product has anything to add up, in which case neither operand is empty.
pub fn Admission.has_terms(self) -> Bool { @rows() > 0 and @depth() > 0 and @columns() > 0 }

// Returns the admission for a product of parts of the same operands.
pub fn Admission.for_parts(self, rows: Size, depth: Size, columns: Size) -> Admission {
  proved require depth <= @depth()

  // Fewer terms from the same ranges need no wider accumulator.
  proof accumulator.shorter_sums_fit(@accumulator, @left.range, @right.range, @depth(), depth)
  Admission {
    left: Summary { rows, columns: depth, range: @left.range },
    right: Summary { rows: depth, columns, range: @right.range },
    accumulator: @accumulator,
  }
}

// `is_turned` says that the right operand is given as its transpose, which is how the kernel reads
// it. A plain product of views doesn't turn it, since that can change how long sliding windows take
// to scan. Either way, the admission is for the operands as they stand in the product.
pub inline fn admit(
  left: any Operand,
  right: any Operand,
  is_turned: Bool,
  zeros: ZeroPoints = ZeroPoints {},
) -> Admission fails Refusal {
  spec xs = left.entries()
  spec ys = right.entries()
  spec a = summary_of(left.shape(), xs.range())
  spec b =
    summary_of(if is_turned { right.shape().transposed() } else { right.shape() }, ys.range())
  spec refusal = refusal_for(a, b)
  spec can_center = a.rows == 0 or b.columns == 0 or holds_centered(a.range, b.range, b.rows, zeros)

  claim succeeds == (refusal is none and can_center)
  claim if fails reason { reason == (refusal else :could_overflow) }
  claim if succeeds {
    result.left.covers(xs)
      and if is_turned { result.right.covers_transpose_of(ys) } else { result.right.covers(ys) }
  }

  left_shape = left.shape()
  right_shape = if is_turned { right.shape().transposed() } else { right.shape() }
  check_shapes(left_shape, right_shape)
  if left_shape.rows == 0 or right_shape.columns == 0 {
    return admit_empty(left_shape, right_shape)
  }

  // Loose ranges are enough to accept a request, and often take no scan. Only the actual ones can
  // refuse it.
  loose = (left.loose_range(), right.loose_range())
  proof narrower_ranges_fit(loose, (a.range, b.range), b.rows, ZeroPoints {})
  proof narrower_ranges_fit(loose, (a.range, b.range), b.rows, zeros)
  admit_ranges(summary_of(left_shape, loose.0), summary_of(right_shape, loose.1), zeros)
    else admit_ranges(
      summary_of(left_shape, left.actual_range()),
      summary_of(right_shape, right.actual_range()),
      zeros,
    )
    else fail :could_overflow
}

// This comes before any scan, since a view whose rows overlap can be far larger than its storage.
pub inline fn check_shapes(left: Shape, right: Shape) fails Refusal {
  if left.columns != right.rows { fail :shapes_differ }
  if i128(left.rows) * right.columns > Size.max_items() { fail :too_large }
}

// An empty product has no sums, so it's accepted with neither operand read. One of them is empty,
// and the other may hold anything.
fn admit_empty(left: Shape, right: Shape) -> Admission {
  proved require left.columns == right.rows and (left.rows == 0 or right.columns == 0)
  claim Accumulator.bits64.holds_extremes(result.left.range, result.right.range, right.rows)

  Admission {
    left: summary_of(left, widest_range(left.rows)),
    right: summary_of(right, widest_range(right.columns)),
    accumulator: :bits32,
  }
}

// Returns a range that holds any operand with this many rows.
fn widest_range(rows: Size) -> Range {
  if rows == 0 {
    Range { low: 0, high: 0 }
  } else {
    Range { low: Int.min_value(), high: Int.max_value() }
  }
}

// Returns none if a sum could overflow, with or without the zero points.
inline fn admit_ranges(left: Summary, right: Summary, zeros: ZeroPoints) -> Admission? {
  spec depth = right.rows

  proved require left.columns == depth
  claim (result is not none)
    == (Accumulator.bits64.holds_extremes(left.range, right.range, depth)
      and holds_centered(left.range, right.range, depth, zeros))
  claim if result is some(admission) { admission.left == left and admission.right == right }

  has_zeros = zeros.left != 0 or zeros.right != 0
  if has_zeros and not fits_centered(left.range, right.range, right.rows, zeros) { return none }

  chosen = try accumulator.choose(left.range, right.range, right.rows)
  Admission { left, right, accumulator: chosen }
}
