// Gives the direct path a large product a part at a time, so that what it copies stays small.

part proofs/direct_parts

import ./accumulator { Accumulator }
import ./direct
import ./entry { Entry }
import ./flat { column_of, position_adds_up, position_is, positions_of_row, row_of }
import ./grid { Grid }
import ./matrix { Matrix }
import ./product { admitted, partial_sum }
import ./request { Summary }
import ./view { View }

// A copy has up to this many entries, unless that would make a part shorter than the least.
const max_copied = 1 << 19
const min_length = 512

pub inline fn multiply<A: Entry, B: Entry>(
  left: View<A>,
  a: Summary,
  right: View<B>,
  b: Summary,
  chosen: Accumulator,
) -> Matrix {
  proved require are_admitted(left.grid(), a, right.grid(), b, chosen)
  claim result.is_product(left.grid(), right.grid())

  if a.columns > min_length and direct.copies_thin(left.layout, right.layout) {
    length = part_length(min(a.rows, b.columns))
    if length < a.columns { return by_stretches(left, a, right, b, chosen, length) }
  }

  at_once(left, a, right, b, chosen)
}

// Returns how long a part can be, if this many of its rows are copied.
fn part_length(rows: Size) -> Size {
  claim result > 0

  max(max_copied / max(rows, 1), min_length)
}

// Adds up the products for each stretch of the depth.
fn by_stretches<A: Entry, B: Entry>(
  left: View<A>,
  a: Summary,
  right: View<B>,
  b: Summary,
  chosen: Accumulator,
  length: Size,
) -> Matrix {
  proved require are_admitted(left.grid(), a, right.grid(), b, chosen) and length > 0
  claim result.is_product(left.grid(), right.grid())

  var out = List.filled(a.rows * b.columns, 0)
  for first in 0..a.columns by length {
    depth = min(a.columns - first, length)
    (xs, ys) = (left.part(0, first, a.rows, depth), right.part(first, 0, depth, b.columns))
    sums = at_once(xs, Summary { ..a, columns: depth }, ys, Summary { ..b, rows: depth }, chosen)
    add(sums.entries, edit out)
  }

  Matrix { rows: a.rows, columns: b.columns, entries: out }
}

fn add(sums: [Int], edit totals: [Int]) {
  proved require sums.size == totals.size
  claim every n in 0..totals.size { totals[n] == (old totals)[n] + sums[n] }

  for n in 0..totals.size { totals[n] += sums[n] }
}

inline fn at_once<A: Entry, B: Entry>(
  left: View<A>,
  a: Summary,
  right: View<B>,
  b: Summary,
  chosen: Accumulator,
) -> Matrix {
  proved require are_admitted(left.grid(), a, right.grid(), b, chosen)
  claim result.is_product(left.grid(), right.grid())

  proof admitted(chosen, left.grid(), right.grid(), right.transposed().grid(), a.range, b.range)
  direct.multiply(left, right, chosen)
}
