// Gives the direct path a large product a stretch of its depth or a batch of its columns at a time,
// so that what it copies stays small.

part proofs/direct_schedule

import ./direct
import ./entry { Entry }
import ./flat { column_of, position_is, row_of }
import ./grid { Grid }
import ./matrix { Matrix }
import ./memory { direct_length, min_direct_length }
import ./product { admitted, partial_sum }
import ./request { Admission }
import ./view { View }

pub inline fn multiply<A: Entry, B: Entry>(
  left: View<A>,
  right: View<B>,
  admission: Admission,
) -> Matrix {
  proved require admission.covers(left.grid(), right.grid())
  claim result.is_product(left.grid(), right.grid())

  (rows, depth, columns) = (admission.rows(), admission.depth(), admission.columns())

  // A tiny product can't afford the rest, and an empty one may have any depth.
  thin = min(rows, columns)
  if thin == 0 or max(depth, columns) <= min_direct_length {
    return at_once(left, right, admission)
  }

  length = direct_length(thin)
  is_deep = depth > length and direct.copies_thin(left.layout, right.layout)
  stretch = if is_deep { length } else { depth }

  // A product is held twice if it's added up from stretches, or computed as its transpose. So is a
  // batch, which saves nothing unless there are more than two.
  method = direct.method_for(left.layout, right.layout)
  if columns > max(rows, 2 * length) and (is_deep or method.transposes(rows, columns)) {
    return by_batches(left, right, admission, length, stretch)
  }

  by_stretches(left, right, admission, stretch)
}

// Puts together the products for each batch of the columns.
fn by_batches<A: Entry, B: Entry>(
  left: View<A>,
  right: View<B>,
  admission: Admission,
  width: Size,
  length: Size,
) -> Matrix {
  proved require admission.covers(left.grid(), right.grid()) and width > 0
  claim result.is_product(left.grid(), right.grid())

  (rows, depth, columns) = (admission.rows(), admission.depth(), admission.columns())
  var out = List.filled(rows * columns, 0)
  for first in 0..columns by width {
    // The earlier batches' columns are finished.
    invariant has_sums(out, left.grid(), right.grid(), columns: first, depth: depth)

    count = min(columns - first, width)
    ys = right.part(0, first, depth, count)
    sums = by_stretches(left, ys, admission.for_parts(rows, depth, count), length)
    spec before = out
    matrix.place(sums.entries, rows, count, columns, first, edit out)
    proof batch_is_placed(left.grid(), right.grid(), ys.grid(), first, width, sums, before, out)
  }

  proof sums_make_the_product(out, left.grid(), right.grid())
  Matrix { rows, columns, entries: out }
}

// Adds up the products for each stretch of the depth.
fn by_stretches<A: Entry, B: Entry>(
  left: View<A>,
  right: View<B>,
  admission: Admission,
  length: Size,
) -> Matrix {
  proved require admission.covers(left.grid(), right.grid())
  claim result.is_product(left.grid(), right.grid())

  (rows, depth, columns) = (admission.rows(), admission.depth(), admission.columns())
  if depth <= length { return at_once(left, right, admission) }

  var out = List.filled(rows * columns, 0)
  for first in 0..depth by length {
    invariant has_sums(out, left.grid(), right.grid(), columns: columns, depth: first)

    count = min(depth - first, length)
    (xs, ys) = (left.part(0, first, rows, count), right.part(first, 0, count, columns))
    sums = at_once(xs, ys, admission.for_parts(rows, count, columns))
    spec before = out
    add(sums.entries, edit out)
    proof stretch_is_added(
      left.grid(),
      right.grid(),
      xs.grid(),
      ys.grid(),
      first,
      length,
      sums,
      before,
      out,
    )
  }

  proof sums_make_the_product(out, left.grid(), right.grid())
  Matrix { rows, columns, entries: out }
}

fn add(sums: [Int], edit totals: [Int]) {
  proved require sums.size == totals.size
  claim every n in 0..totals.size { totals[n] == (old totals)[n] + sums[n] }

  for n in 0..totals.size { totals[n] += sums[n] }
}

inline fn at_once<A: Entry, B: Entry>(
  left: View<A>,
  right: View<B>,
  admission: Admission,
) -> Matrix {
  proved require admission.covers(left.grid(), right.grid())
  claim result.is_product(left.grid(), right.grid())

  proof admitted(
    admission.accumulator,
    left.grid(),
    right.grid(),
    right.transposed().grid(),
    admission.left.range,
    admission.right.range,
  )
  direct.multiply(left, right, admission.accumulator)
}
