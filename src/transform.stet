// The direct path for a right operand of up to 8 by 8, such as a transform of points or colors.
// That operand stays in registers, and a vector holds one or more whole rows of the product.

import ./accumulator { Accumulator }
import ./entry { Entry }
import ./grid { Grid }
import ./lanes { store_lanes }
import ./matrix { Matrix, is_in_row_major_order }
import ./product { are_dots, dot, dots_of_a_row, holds_dots, nth_dot }
import ./view { View }

pub const max_side = 8

// A core takes this many rows at a time.
const band_rows = 1 << 14

// With fewer rows than this, it doesn't pay to work out how to group them.
const min_grouped_rows = 128

spec fn can_multiply<A: Entry, B: Entry>(
  left: View<A>,
  right: View<B>,
  accumulator: Accumulator,
) -> Bool {
  left.rows() > 0
    and left.columns() == right.rows()
    and 0 < right.rows() <= max_side
    and 0 < right.columns() <= max_side
    and holds_dots(accumulator, left.grid(), right.transposed().grid())
}

pub fn multiply<A: Entry, B: Entry>(
  left: View<A>,
  right: View<B>,
  accumulator: Accumulator,
) -> Matrix {
  spec xs = left.grid()
  spec ys = right.transposed().grid()

  proved require can_multiply(left, right, accumulator)
  claim result.has_dots(xs, ys)

  (rows, columns) = (left.rows(), right.columns())
  var out = List.filled(rows * columns, 0)
  if rows < min_grouped_rows {
    transform_rest(left, 0, rows, right, edit out)
    proof is_in_row_major_order(out, xs, ys)
    return Matrix { rows, columns, entries: out }
  }

  can_group = groups_rows(left, accumulator)
  out.parallel_chunks(band_rows * columns, (start, edit band) => {
    invariant every n in 0..min(start, out.size) { out[n] == nth_dot(xs, ys, n) }

    (top, height) = (start / columns, band.size / columns)
    prove top * columns == start
    prove height * columns == band.size and top + height <= rows
    done = if can_group { transform_groups(left, top, right, edit band) } else { 0 }
    transform_rest(left, top + done, height - done, right, edit band[done * columns..])
  })

  proof is_in_row_major_order(out, xs, ys)
  Matrix { rows, columns, entries: out }
}

// Says whether several rows are computed at a time, which is much faster.
pub inline fn groups_rows<T: Entry>(left: View<T>, accumulator: Accumulator) -> Bool {
  left.rows() >= min_grouped_rows
    and accumulator is :bits32
    and T.greatest <= u16.max_value()
    and left.layout.column_stride == 1
    and left.layout.row_stride > 0
}

// Computes as many rows at a time as fit in 16 lanes of 32 bits, for as long as there's room to
// read and write whole vectors. It returns the number of rows that it has done.
simd fn transform_groups<A: Entry, B: Entry>(
  left: View<A>,
  top: Size,
  right: View<B>,
  edit out: [Int],
) -> Size {
  spec xs = left.grid()
  spec ys = right.transposed().grid()

  proved require can_multiply(left, right, :bits32)
  proved require left.layout.column_stride == 1 and left.layout.row_stride > 0
  proved require top * right.columns() + out.size <= left.rows() * right.columns()
  claim result * right.columns() <= out.size
  claim every n in 0..result * right.columns() {
    out[n] == nth_dot(xs, ys, top * right.columns() + n)
  }

  (storage, down) = (left.storage, left.layout.row_stride)
  (depth, columns) = (right.rows(), right.columns())
  group = min(16 / columns, (16 - depth) / down + 1)
  terms = terms_for(right, group, down)

  var from = left.layout.index(top, 0), to: Size = 0
  spec var done = 0
  while 0 <= from <= storage.size - 16 and to <= out.size - 16 {
    invariant done >= 0 and to == done * columns and to <= out.size

    sums = sum_group(left, from, terms, proof_only(top + done), proof_only(group), proof_only(ys))
    for j in 0..16 { out[to + j] = sums[j] }
    (from, to) = (from + group * down, to + group * columns)
    spec done += group
  }

  to / columns
}

// A lane is an entry of the product. Its term k is one of the 16 entries that were loaded, times
// a weight.
type Term { sources: [u8; 16], weights: [i32; 16] }

spec fn Term.is_for(self, ys: Grid, k: Int, lanes: Int, down: Int) -> Bool {
  0 <= lanes <= 16 and ys.rows > 0 and every lane in 0..lanes {
    @sources[lane] == lane / ys.rows * down + k
      and @weights[lane] == i32.wrap(ys.at(lane % ys.rows, k))
  }
}

inline fn terms_for<T: Entry>(right: View<T>, group: Int, down: Int) -> List<Term> {
  proved require right.columns() > 0 and 0 <= group * right.columns() <= 16
  claim result.size == right.rows()
  claim every k, term in result {
    term.is_for(right.transposed().grid(), k, group * right.columns(), down)
  }

  columns = right.columns()
  var terms = List.filled(right.rows(), Term { sources: [0; 16], weights: [0; 16] })
  for k, edit term in terms {
    for lane in 0..group * columns {
      term.sources[lane] = u8(lane / columns * down + k)
      term.weights[lane] = i32.wrap(right.at(k, lane % columns).int())
    }
  }

  terms
}

// Returns the product's entries for `group` rows from `top` on. The other lanes may hold anything.
inline fn sum_group<T: Entry>(
  left: View<T>,
  from: Int,
  terms: [Term],
  top: ProofOnly<Int>,
  group: ProofOnly<Int>,
  ys: ProofOnly<Grid>,
) -> [i32; 16] {
  spec xs = left.grid()
  spec down = left.layout.row_stride

  proved require holds_dots(:bits32, xs, ys) and terms.size == xs.columns and ys.rows > 0
  proved require left.layout.column_stride == 1 and from == left.layout.position(top, 0)
  proved require 0 <= top and top + group <= xs.rows and 0 <= group * ys.rows <= 16
  proved require down > 0 and (group - 1) * down + terms.size <= 16
  proved require every k, term in terms { term.is_for(ys, k, group * ys.rows, down) }
  claim every j in 0..group * ys.rows { result[j] == nth_dot(xs, ys, top * ys.rows + j) }

  var entries = [T.zero; 16], sums = [i32(0); 16]
  for i in 0..16 { entries[i] = left.storage[from + i] }
  for k, term in terms {
    invariant every j in 0..group * ys.rows {
      sums[j] == dot(xs, ys, top + j / ys.rows, j % ys.rows, k)
    }

    for j in 0..16 {
      invariant every m in 0..group * ys.rows {
        sums[m] == dot(xs, ys, top + m / ys.rows, m % ys.rows, if m < j { k + 1 } else { k })
      }

      x = entries[Int(term.sources[j] & 15)].int()
      proof if j < group * ys.rows {
        (row, column) = (j / ys.rows, j % ys.rows)
        prove 0 <= row < group
        prove 0 <= row * down + k < 16
        prove x == xs.at(top + row, k)
        prove dot(xs, ys, top + row, column, k + 1) == sums[j] + x * ys.at(column, k)
        product.wrapped_step_is_exact(sums[j], x, ys.at(column, k))
      }

      sums[j] = sums[j] +% i32.wrap(x) *% term.weights[j]
    }
  }

  prove every j in 0..group * ys.rows { sums[j] == nth_dot(xs, ys, top * ys.rows + j) } by {
    dots_of_a_row(xs, ys, top + j / ys.rows)
  }

  sums
}

inline fn transform_rest<A: Entry, B: Entry>(
  left: View<A>,
  top: Size,
  rows: Size,
  right: View<B>,
  edit out: [Int],
) {
  proved require can_multiply(left, right, :bits64)
  proved require top + rows <= left.rows() and out.size == rows * right.columns()
  claim are_dots(out, left.grid(), right.transposed().grid(), top * right.columns())

  if rows == 0 { return }
  if max(right.rows(), right.columns()) <= 4 {
    transform_rows<A, B, 4>(left, top, rows, right, edit out)
  } else {
    transform_rows<A, B, max_side>(left, top, rows, right, edit out)
  }
}

// The sums don't wrap, except in lanes past the product's columns.
simd fn transform_rows<A: Entry, B: Entry, n>(
  left: View<A>,
  top: Size,
  rows: Size,
  right: View<B>,
  edit out: [Int],
) {
  spec xs = left.grid()
  spec ys = right.transposed().grid()

  proved require can_multiply(left, right, :bits64) and max(right.rows(), right.columns()) <= n
  proved require top + rows <= left.rows() and out.size == rows * right.columns()
  claim are_dots(out, xs, ys, top * right.columns())

  (storage, down, columns) = (left.storage, left.layout.row_stride, right.columns())

  // Past the depth the weights are zeros, and they multiply the row's last entry again.
  var weights = [[B.zero; n]; n], offsets = [0; n]
  for k in 0..n {
    invariant every m in 0..n {
      every j in 0..columns {
        weights[m][j].value() == if m < k { ys.at(j, m) } else { 0 }
      }
    }

    if k < right.rows() { weights[k] = load_row<B, n>(right, k) }
    offsets[k] = min(k, right.rows() - 1) * left.layout.column_stride
  }

  var from = left.layout.index(top, 0)
  for row in 0..rows {
    invariant row == rows or from == left.layout.position(top + row, 0)
    invariant every m in 0..row * columns { out[m] == nth_dot(xs, ys, top * columns + m) }

    var sums = [0; n]
    for k in 0..n {
      invariant every j in 0..columns { sums[j] == dot(xs, ys, top + row, j, min(k, xs.columns)) }

      x = storage[from + offsets[k]].int()
      prove if k < xs.columns { x == xs.at(top + row, k) }
      for j in 0..n {
        invariant every m in 0..columns {
          sums[m] == dot(xs, ys, top + row, m, min(if m < j { k + 1 } else { k }, xs.columns))
        }

        prove if j < columns {
          dot(xs, ys, top + row, j, min(k + 1, xs.columns)) == sums[j] + x * weights[k][j].value()
        }

        sums[j] = sums[j] +% x *% weights[k][j].int()
      }
    }

    proof dots_of_a_row(xs, ys, top + row)

    // The lanes past the row's end land in the rows that follow, which then overwrite them.
    store_lanes(sums, edit out[row * columns..])

    // Only the step past the last row can wrap, and that position is never read.
    from = from +% down
  }
}

// The lanes past the row's end may hold anything.
inline fn load_row<T: Entry, n>(view: View<T>, row: Size) -> [T; n] {
  proved require row < view.rows() and 0 < view.columns() <= n
  claim every k in 0..view.columns() { result[k].value() == view.grid().at(row, k) }

  (start, across) = (view.layout.index(row, 0), view.layout.column_stride)
  var entries = [T.zero; n]
  if across == 1 and start <= view.storage.size - n {
    for k in 0..n { entries[k] = view.storage[start + k] }
  } else {
    for k in 0..n {
      entries[k] = view.storage[start + min(k, view.columns() - 1) * across]
    }
  }

  entries
}
