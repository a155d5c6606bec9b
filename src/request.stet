// Decides whether a product can be computed. Every product passes through `admit`.

import ./accumulator { Accumulator, Range, narrower_ranges_fit }
import ./entry { Entry }
import ./factor { Factor }
import ./grid { Grid }
import ./view { View }

// All that's needed of an operand to accept or refuse it.
pub data Summary { rows: Size, columns: Size, range: Range }

// The summary that has the view's actual range.
pub spec fn actual<T: Entry>(view: View<T>) -> Summary {
  Summary { rows: view.rows(), columns: view.columns(), range: view.grid().range() }
}

// The numbers of rows and of columns.
pub type Shape = (Size, Size)

fn Summary.shape(self) -> Shape { (@rows, @columns) }
fn shape_of<T: Entry>(operand: View<T>) -> Shape { (operand.rows(), operand.columns()) }

// It has the grid's shape, and its range holds every entry.
pub spec fn Summary.covers(self, grid: Grid) -> Bool {
  @rows == grid.rows and @columns == grid.columns and grid.is_within(@range)
}

pub type Refusal = shapes_differ | too_large | could_overflow

Refusal is Shown {
  fn text(self) -> Text {
    match self {
      :shapes_differ => "the left matrix needs as many columns as the right one has rows"
      :too_large => "the product has more entries than a list can hold"
      :could_overflow => "entries in these ranges could overflow a 64-bit sum"
    }
  }
}

// Why a product of such operands has to be refused, if it does.
pub spec fn refusal_for(left: Summary, right: Summary) -> Refusal? {
  if left.columns != right.rows { return :shapes_differ }
  if left.rows * right.columns > 1 << 48 { return :too_large }
  if not Accumulator.bits64.holds_extremes(left.range, right.range, right.rows) {
    return :could_overflow
  }

  none
}

pub fn admit(left: Summary, right: Summary) -> Accumulator fails Refusal {
  spec chosen = accumulator.choose(left.range, right.range, right.rows)

  claim succeeds
    == (left.columns == right.rows and left.rows * right.columns <= 1 << 48 and chosen is not none)
  claim if succeeds { chosen == result }
  claim if fails reason { refusal_for(left, right) == reason }
  claim if succeeds { refusal_for(left, right) is none }
  claim if succeeds { result.holds_extremes(left.range, right.range, right.rows) }

  check_shapes(left.shape(), right.shape())
  accumulator.choose(left.range, right.range, left.columns) else fail :could_overflow
}

// This comes before any scan, since a view whose rows overlap can be far larger than its storage.
pub inline fn check_shapes(left: Shape, right: Shape) fails Refusal {
  (rows, depth) = left
  (right_depth, columns) = right
  if depth != right_depth { fail :shapes_differ }
  if i128(rows) * columns > Size.max_items() { fail :too_large }
}

// An empty product has no sums, so it's accepted with neither operand read. One of them is empty,
// and the other may hold anything.
pub fn admit_empty(rows: Size, depth: Size, columns: Size) -> (Summary, Summary, Accumulator) {
  proved require rows == 0 or columns == 0
  claim result.2.holds_extremes(result.0.range, result.1.range, depth)
  claim Accumulator.bits64.holds_extremes(result.0.range, result.1.range, depth)

  a = Summary { rows, columns: depth, range: widest_range(rows) }
  b = Summary { rows: depth, columns, range: widest_range(columns) }
  (a, b, :bits32)
}

// Returns a range that holds any operand with this many rows.
fn widest_range(rows: Size) -> Range {
  if rows == 0 {
    Range { low: 0, high: 0 }
  } else {
    Range { low: Int.min_value(), high: Int.max_value() }
  }
}

// Loose bounds on the entries are enough to accept a request, and often take no scan. Only the
// actual ranges can refuse one.
pub fn admit_views<A: Entry, B: Entry>(
  left: View<A>,
  right: View<B>,
) -> (Summary, Summary, Accumulator) fails Refusal {
  spec refusal = refusal_for(actual(left), actual(right))

  claim if fails reason { refusal == reason } else { refusal is none }
  claim if succeeds {
    result.0.covers(left.grid())
      and result.1.covers(right.grid())
      and result.2.holds_extremes(result.0.range, result.1.range, right.rows())
  }

  check_shapes(shape_of(left), shape_of(right))
  if left.rows() == 0 or right.columns() == 0 {
    return admit_empty(left.rows(), left.columns(), right.columns())
  }

  var a = summary_of(left, left.bounds()), b = summary_of(right, right.bounds())
  proof narrower_ranges_fit(
    :bits64,
    (a.range, b.range),
    (left.grid().range(), right.grid().range()),
    b.rows,
  )
  chosen = admit(a, b) catch :could_overflow {
    (a, b) = (summary_of(left, left.range()), summary_of(right, right.range()))
    admit(a, b)
  }

  (a, b, chosen)
}

// Like `admit_views`, where an operand is kept. It takes the right one transposed.
pub fn admit_kept(left: any Factor, right: any Factor) -> (Summary, Summary) fails Refusal {
  spec xs = left.entries()
  spec ys = right.entries()
  spec refusal = refusal_for(
    Summary { rows: left.shape().0, columns: left.shape().1, range: xs.range() },
    Summary { rows: right.shape().1, columns: right.shape().0, range: ys.range() },
  )

  claim if fails reason { refusal == reason } else { refusal is none }
  claim if succeeds {
    (a, b) = result
    a.covers(xs) and b.rows == ys.columns and b.columns == ys.rows and ys.is_within(b.range)
  }

  (rows, depth) = left.shape()
  (columns, right_depth) = right.shape()
  check_shapes((rows, depth), (right_depth, columns))
  if rows == 0 or columns == 0 {
    (a, b, _) = admit_empty(rows, depth, columns)
    return (a, b)
  }

  var a = Summary { rows, columns: depth, range: left.loose_range() }
  var b = Summary { rows: depth, columns, range: right.loose_range() }
  proof narrower_ranges_fit(:bits64, (a.range, b.range), (xs.range(), ys.range()), b.rows)
  _ = admit(a, b) catch :could_overflow {
    (a.range, b.range) = (left.actual_range(), right.actual_range())
    admit(a, b)
  }

  (a, b)
}

pub fn summary_of<T: Entry>(operand: View<T>, range: Range) -> Summary {
  Summary { rows: operand.rows(), columns: operand.columns(), range }
}
