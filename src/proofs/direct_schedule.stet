// Why the products of a request's stretches and batches make up its own.

part of direct_schedule

// The product's first few columns are added up as far as this depth. Either may be past the end.
spec fn has_sums(out: [Int], left: Grid, right: Grid, columns: Int, depth: Int) -> Bool {
  out.size == left.rows * right.columns and every n in 0..out.size {
    (i, j) = (row_of(n, right.columns), column_of(n, right.columns))
    j >= columns or out[n] == partial_sum(left, right, i, j, min(depth, left.columns))
  }
}

proof fn sums_make_the_product(out: [Int], left: Grid, right: Grid) {
  require has_sums(out, left, right, right.columns, left.columns)
  claim every i in 0..left.rows {
    every j in 0..right.columns {
      out[i * right.columns + j]
        == range_list(0, left.columns).sum(k => left.at(i, k) * right.at(k, j))
    }
  } by {
    position_is(i, j, right.columns)
  }
}

// `xs` and `ys` are the operands' stretches from `first` on.
proof fn stretch_is_added(
  left: Grid,
  right: Grid,
  xs: Grid,
  ys: Grid,
  first: Int,
  length: Int,
  sums: Matrix,
  before: [Int],
  out: [Int],
) {
  require xs.is_part_of(left, 0, first), ys.is_part_of(right, first, 0), sums.is_product(xs, ys)
  require xs.rows == left.rows, ys.columns == right.columns, first >= 0
  require 0 <= xs.columns == ys.rows, ys.rows == min(left.columns - first, length)
  require has_sums(before, left, right, right.columns, first), out.size == before.size
  require every n in 0..out.size { out[n] == before[n] + sums.entries[n] }
  claim has_sums(out, left, right, right.columns, first + length)

  prove every n in 0..out.size {
    (i, j) = (row_of(n, right.columns), column_of(n, right.columns))
    out[n] == partial_sum(left, right, i, j, first + xs.columns)
  } by {
    (i, j) = (row_of(n, right.columns), column_of(n, right.columns))
    sum_goes_on(left, right, xs, ys, first, i, j, xs.columns)
  }
}

proof fn sum_goes_on(
  left: Grid,
  right: Grid,
  xs: Grid,
  ys: Grid,
  first: Int,
  i: Int,
  j: Int,
  depth: Int,
) {
  require xs.is_part_of(left, 0, first), ys.is_part_of(right, first, 0), first >= 0
  require 0 <= i < xs.rows, 0 <= j < ys.columns, 0 <= depth <= xs.columns == ys.rows
  decreases depth
  claim partial_sum(left, right, i, j, first + depth)
    == partial_sum(left, right, i, j, first) + partial_sum(xs, ys, i, j, depth)

  if depth > 0 { sum_goes_on(left, right, xs, ys, first, i, j, depth - 1) }
}

// `ys` is the right operand's batch from column `first` on.
proof fn batch_is_placed(
  left: Grid,
  right: Grid,
  ys: Grid,
  first: Int,
  width: Int,
  sums: Matrix,
  before: [Int],
  out: [Int],
) {
  require ys.is_part_of(right, 0, first), ys.rows == left.columns >= 0, sums.is_product(left, ys)
  require ys.columns == min(right.columns - first, width) > 0, first >= 0
  require has_sums(before, left, right, first, left.columns)
  require matrix.is_placed(sums.entries, left.rows, ys.columns, right.columns, first, before, out)
  claim has_sums(out, left, right, first + width, left.columns)

  prove every n in 0..out.size {
    (i, j) = (row_of(n, right.columns), column_of(n, right.columns))
    j >= first + width or out[n] == partial_sum(left, right, i, j, left.columns)
  } by {
    (i, j) = (row_of(n, right.columns), column_of(n, right.columns))
    if first <= j < first + width {
      prove out[n] == partial_sum(left, ys, i, j - first, left.columns)
    }
  }
}
