// Gives the direct path a large product a part at a time, so that what it copies stays small.

part proofs/direct_parts

import ./accumulator { Accumulator, Range }
import ./direct
import ./entry { Entry }
import ./flat { column_of, position_is, row_of }
import ./grid { Grid }
import ./matrix { Matrix }
import ./product { admitted, partial_sum }
import ./request { Summary }
import ./view { View }

// A copy has up to this many entries, unless that would make a part shorter than the least.
const max_copied = 1 << 19
const min_length = 512

pub inline fn multiply<A: Entry, B: Entry>(
  left: View<A>,
  a: Summary,
  right: View<B>,
  b: Summary,
  chosen: Accumulator,
) -> Matrix {
  proved require are_admitted(left.grid(), a, right.grid(), b, chosen)
  claim result.is_product(left.grid(), right.grid())

  // A tiny product can't afford the rest, and an empty one may have any depth.
  thin = min(a.rows, b.columns)
  if thin == 0 or max(a.columns, b.columns) <= min_length {
    return at_once(left, a, right, b, chosen)
  }

  length = max(max_copied / thin, min_length)
  is_deep = a.columns > length and direct.copies_thin(left.layout, right.layout)
  depth = if is_deep { length } else { a.columns }

  // A product is held twice if it's added up from stretches, or computed as its transpose. So is a
  // batch, which saves nothing unless there are more than two.
  method = direct.method_for(left.layout, right.layout)
  if b.columns > max(a.rows, 2 * length) and (is_deep or method.transposes(a.rows, b.columns)) {
    return by_batches(left, a, right, b, chosen, length, depth)
  }

  by_stretches(left, a, right, b, chosen, depth)
}

// Puts together the products for each batch of the columns.
fn by_batches<A: Entry, B: Entry>(
  left: View<A>,
  a: Summary,
  right: View<B>,
  b: Summary,
  chosen: Accumulator,
  width: Size,
  length: Size,
) -> Matrix {
  proved require are_admitted(left.grid(), a, right.grid(), b, chosen) and width > 0
  claim result.is_product(left.grid(), right.grid())

  var out = List.filled(a.rows * b.columns, 0)
  for first in 0..b.columns by width {
    // The earlier batches' columns are finished.
    invariant has_sums(out, left.grid(), right.grid(), columns: first, depth: a.columns)

    columns = min(b.columns - first, width)
    ys = right.part(0, first, b.rows, columns)
    sums = by_stretches(left, a, ys, Summary { ..b, columns }, chosen, length)
    spec before = out
    matrix.place(sums.entries, a.rows, columns, b.columns, first, edit out)
    proof batch_is_placed(left.grid(), right.grid(), ys.grid(), first, width, sums, before, out)
  }

  proof sums_make_the_product(out, left.grid(), right.grid())
  Matrix { rows: a.rows, columns: b.columns, entries: out }
}

// Adds up the products for each stretch of the depth.
fn by_stretches<A: Entry, B: Entry>(
  left: View<A>,
  a: Summary,
  right: View<B>,
  b: Summary,
  chosen: Accumulator,
  length: Size,
) -> Matrix {
  proved require are_admitted(left.grid(), a, right.grid(), b, chosen)
  claim result.is_product(left.grid(), right.grid())

  if a.columns <= length { return at_once(left, a, right, b, chosen) }

  var out = List.filled(a.rows * b.columns, 0)
  for first in 0..a.columns by length {
    invariant has_sums(out, left.grid(), right.grid(), columns: b.columns, depth: first)

    depth = min(a.columns - first, length)
    proof shorter_sums_fit(chosen, a.range, b.range, b.rows, depth)
    (xs, ys) = (left.part(0, first, a.rows, depth), right.part(first, 0, depth, b.columns))
    sums = at_once(xs, Summary { ..a, columns: depth }, ys, Summary { ..b, rows: depth }, chosen)
    spec before = out
    add(sums.entries, edit out)
    proof stretch_is_added(
      left.grid(),
      right.grid(),
      xs.grid(),
      ys.grid(),
      first,
      length,
      sums,
      before,
      out,
    )
  }

  proof sums_make_the_product(out, left.grid(), right.grid())
  Matrix { rows: a.rows, columns: b.columns, entries: out }
}

fn add(sums: [Int], edit totals: [Int]) {
  proved require sums.size == totals.size
  claim every n in 0..totals.size { totals[n] == (old totals)[n] + sums[n] }

  for n in 0..totals.size { totals[n] += sums[n] }
}

inline fn at_once<A: Entry, B: Entry>(
  left: View<A>,
  a: Summary,
  right: View<B>,
  b: Summary,
  chosen: Accumulator,
) -> Matrix {
  proved require are_admitted(left.grid(), a, right.grid(), b, chosen)
  claim result.is_product(left.grid(), right.grid())

  proof admitted(chosen, left.grid(), right.grid(), right.transposed().grid(), a.range, b.range)
  direct.multiply(left, right, chosen)
}
