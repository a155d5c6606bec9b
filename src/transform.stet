// The direct path for a right operand of up to 8 by 8, such as a transform of points or colors.
// That operand stays in registers, and a vector holds one or more whole rows of the product.

import ./accumulator { Accumulator }
import ./entry { Entry }
import ./matrix { Matrix }
import ./view { View }

pub const max_side = 8

// A core takes this many rows at a time.
const band_rows = 1 << 14

// With fewer rows than this, it doesn't pay to work out how to group them.
const min_grouped_rows = 128

// No dimension may be zero.
pub fn multiply<A: Entry, B: Entry>(
  left: View<A>,
  right: View<B>,
  accumulator: Accumulator,
) -> Matrix {
  (rows, columns) = (left.rows(), right.columns())
  var out = List.filled(rows * columns, 0)
  if rows < min_grouped_rows {
    transform_rest(left, 0, rows, right, edit out)
    return Matrix { rows, columns, entries: out }
  }

  can_group = accumulator is :bits32
    and A.greatest <= u16.max_value()
    and left.layout.column_stride == 1
    and left.layout.row_stride > 0
  out.parallel_chunks(band_rows * columns, (start, edit band) => {
    (top, height) = (start / columns, band.size / columns)
    done = if can_group { transform_groups(left, top, right, edit band) } else { 0 }
    transform_rest(left, top + done, height - done, right, edit band[done * columns..])
  })

  Matrix { rows, columns, entries: out }
}

// Computes as many rows at a time as fit in 16 lanes of 32 bits, for as long as there's room to
// read and write whole vectors. It returns the number of rows that it has done.
simd fn transform_groups<A: Entry, B: Entry>(
  left: View<A>,
  top: Size,
  right: View<B>,
  edit out: [Int],
) -> Size {
  (storage, down) = (left.storage, left.layout.row_stride)
  (depth, columns) = (right.rows(), right.columns())
  group = min(16 / columns, (16 - depth) / down + 1)

  // A lane is an entry of the product. Its term k is one of the 16 entries that were loaded, times
  // a weight.
  var terms = List.filled(depth, Term { sources: [0; 16], weights: [0; 16] })
  for k, edit term in terms {
    for lane in 0..group * columns {
      term.sources[lane] = u8(lane / columns * down + k)
      term.weights[lane] = i32.wrap(right.at(k, lane % columns).int())
    }
  }

  var from = left.layout.index(top, 0), to: Size = 0
  while 0 <= from <= storage.size - 16 and to <= out.size - 16 {
    var xs = [A.zero; 16], sums = [i32(0); 16]
    for i in 0..16 { xs[i] = storage[from + i] }
    for term in terms {
      for j in 0..16 {
        sums[j] = sums[j] +% i32.wrap(xs[Int(term.sources[j] & 15)].int()) *% term.weights[j]
      }
    }

    for j in 0..16 { out[to + j] = sums[j] }
    (from, to) = (from + group * down, to + group * columns)
  }

  to / columns
}

type Term { sources: [u8; 16], weights: [i32; 16] }

inline fn transform_rest<A: Entry, B: Entry>(
  left: View<A>,
  top: Size,
  rows: Size,
  right: View<B>,
  edit out: [Int],
) {
  if rows == 0 { return }
  if max(right.rows(), right.columns()) <= 4 {
    transform_rows<A, B, 4>(left, top, rows, right, edit out)
  } else {
    transform_rows<A, B, max_side>(left, top, rows, right, edit out)
  }
}

// The sums don't wrap, as `no_sum_overflows` shows, except in lanes past the product's columns.
simd fn transform_rows<A: Entry, B: Entry, n>(
  left: View<A>,
  top: Size,
  rows: Size,
  right: View<B>,
  edit out: [Int],
) {
  (storage, down, columns) = (left.storage, left.layout.row_stride, right.columns())

  // Past the depth the weights are zeros, and they multiply the row's last entry again.
  var weights = [[B.zero; n]; n], offsets = [0; n]
  for k in 0..n {
    if k < right.rows() { weights[k] = load_row<B, n>(right, k) }
    offsets[k] = min(k, right.rows() - 1) * left.layout.column_stride
  }

  var from = left.layout.index(top, 0)
  for row in 0..rows {
    var sums = [0; n]
    for k in 0..n {
      x = storage[from + offsets[k]].int()
      for j in 0..n { sums[j] = sums[j] +% x *% weights[k][j].int() }
    }

    // The lanes past the row's end land in the rows that follow, which then overwrite them.
    edit entries = out[row * columns..]
    if entries.size >= n {
      for j in 0..n { entries[j] = sums[j] }
    } else {
      for j in 0..n {
        if j < entries.size { entries[j] = sums[j] }
      }
    }

    // Only the step past the last row can wrap, and that position is never read.
    from = from +% down
  }
}

// The lanes past the row's end may hold anything.
inline fn load_row<T: Entry, n>(view: View<T>, row: Size) -> [T; n] {
  (start, across) = (view.layout.index(row, 0), view.layout.column_stride)
  var entries = [T.zero; n]
  if across == 1 and start <= view.storage.size - n {
    for k in 0..n { entries[k] = view.storage[start + k] }
  } else {
    for k in 0..n {
      entries[k] = view.storage[start + min(k, view.columns() - 1) * across]
    }
  }

  entries
}
