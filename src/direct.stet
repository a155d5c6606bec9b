// The direct path, which multiplies views where they lie. It suits thin and tiny products, which
// use each entry too seldom to repay packing it.

import ./accumulator { Accumulator }
import ./entry { Entry }
import ./layout { Layout }
import ./matrix { Matrix }
import ./transform
import ./view { View }

// A run of entries that's shorter than this isn't worth starting a vector loop for.
const min_vector_run = 16

// A sweep keeps this many sums at a time, which fit in the first-level cache.
const sweep_width = 512

// A core takes about this many multiply-adds at a time.
const share = 1 << 17

// `transform` is for a tiny right operand. The others say how the wider operand is read: along its
// rows, down its columns, or an entry at a time.
pub type Method = transform | dots | sweeps | scalar

pub fn method_for(left: Layout, right: Layout) -> Method {
  if right.columns == 1 and left.row_stride == 1 and left.rows >= min_vector_run { return :sweeps }
  if max(right.rows, right.columns) <= transform.max_side { return :transform }

  wide = if left.rows <= right.columns { right.transposed() } else { left }
  if wide.column_stride == 1 and wide.columns >= min_vector_run { return :dots }
  if wide.row_stride == 1 and wide.rows >= min_vector_run { return :sweeps }
  :scalar
}

// The arithmetic wraps only to keep guards out of the vector loops. `no_sum_overflows` shows that
// every sum fits the accumulator that was chosen.
trait Sum: Addable {
  plus_product(self, x: Int, y: Int) -> Self uses nothing
  total(self) -> Int uses nothing
}

i32 is Sum {
  fn plus_product(self, x: Int, y: Int) -> i32 { self +% i32.wrap(x) *% i32.wrap(y) }
  fn total(self) -> Int { self }
}

Int is Sum {
  fn plus_product(self, x: Int, y: Int) -> Int { self +% x *% y }
  fn total(self) -> Int { self }
}

pub fn multiply<A: Entry, B: Entry>(
  left: View<A>,
  right: View<B>,
  accumulator: Accumulator,
) -> Matrix {
  require left.columns() == right.rows()

  if left.rows() == 0 or right.columns() == 0 or left.columns() == 0 {
    return matrix.zeros(left.rows(), right.columns())
  }

  method = method_for(left.layout, right.layout)
  if method is :transform { return transform.multiply(left, right, accumulator) }
  if left.rows() <= right.columns() {
    return thin_by_wide(left, right.transposed(), method, accumulator)
  }

  matrix.transpose(thin_by_wide(right.transposed(), left, method, accumulator))
}

// The result's entry (i, j) is the dot product of thin's row i and wide's row j.
fn thin_by_wide<A: Entry, B: Entry>(
  thin: View<A>,
  wide: View<B>,
  method: Method,
  accumulator: Accumulator,
) -> Matrix {
  (columns, depth) = (wide.rows(), wide.columns())
  is_contiguous = thin.layout.column_stride == 1
  gathered = if is_contiguous or method is not :dots { List<A>() } else { thin.list() }

  var out = List.filled(thin.rows() * columns, 0)
  chunk = (share / depth + 1).round_up(if method is :sweeps { sweep_width } else { 4 })
  out.parallel_chunks(chunk, (start, edit entries) => {
    var done = 0
    while done < entries.size {
      (i, first) = ((start + done) / columns, (start + done) % columns)
      edit run = entries[done..min(done + columns - first, entries.size)]
      if method is :dots {
        xs = if is_contiguous {
          thin.storage[thin.layout.index(i, 0)..]
        } else {
          gathered[i * depth..]
        }

        match accumulator {
          :bits32 => by_dots<i32, A, B>(xs[..depth], wide, first, edit run)
          :bits64 => by_dots<Int, A, B>(xs[..depth], wide, first, edit run)
        }
      } else if method is :sweeps {
        match accumulator {
          :bits32 => by_sweeps<i32, A, B>(thin, i, wide, first, edit run)
          :bits64 => by_sweeps<Int, A, B>(thin, i, wide, first, edit run)
        }
      } else {
        by_entries(thin, i, wide, first, edit run)
      }

      done += run.size
    }
  })

  Matrix { rows: thin.rows(), columns, entries: out }
}

// Takes wide's rows from `first` on, four at a time, which share each load of `xs`.
simd fn by_dots<S: Sum, A: Entry, B: Entry>(xs: [A], wide: View<B>, first: Size, edit out: [Int]) {
  grouped = out.size / 4 * 4
  for j in 0..grouped by 4 {
    (p, q) = (row_of(wide, first + j)[..xs.size], row_of(wide, first + j + 1)[..xs.size])
    (r, s) = (row_of(wide, first + j + 2)[..xs.size], row_of(wide, first + j + 3)[..xs.size])
    var a: S = 0, b: S = 0, c: S = 0, d: S = 0
    for k in 0..xs.size {
      x = xs[k].int()
      (a, b) = (a.plus_product(x, p[k].int()), b.plus_product(x, q[k].int()))
      (c, d) = (c.plus_product(x, r[k].int()), d.plus_product(x, s[k].int()))
    }

    (out[j], out[j + 1], out[j + 2], out[j + 3]) = (a.total(), b.total(), c.total(), d.total())
  }

  for j in grouped..out.size {
    ys = row_of(wide, first + j)[..xs.size]
    var sum: S = 0
    for k in 0..xs.size { sum = sum.plus_product(xs[k].int(), ys[k].int()) }
    out[j] = sum.total()
  }
}

inline fn row_of<T: Entry>(view: View<T>, row: Size) -> [T] {
  view.storage[view.layout.index(row, 0)..]
}

// Builds part of the result's row i by adding up multiples of wide's columns, four at a time.
simd fn by_sweeps<S: Sum, A: Entry, B: Entry>(
  thin: View<A>,
  i: Size,
  wide: View<B>,
  first: Size,
  edit out: [Int],
) {
  var scratch = List<S>.filled(min(sweep_width, out.size), 0)
  for start in 0..out.size by sweep_width {
    edit totals = out[start..min(start + sweep_width, out.size)]
    edit sums = scratch[..totals.size]
    sums.fill(0)
    (n, grouped) = (sums.size, thin.columns() / 4 * 4)
    for k in 0..grouped by 4 {
      (a, p) = (thin.at(i, k).int(), column_of(wide, first + start, k)[..n])
      (b, q) = (thin.at(i, k + 1).int(), column_of(wide, first + start, k + 1)[..n])
      (c, r) = (thin.at(i, k + 2).int(), column_of(wide, first + start, k + 2)[..n])
      (d, s) = (thin.at(i, k + 3).int(), column_of(wide, first + start, k + 3)[..n])
      for j in 0..n {
        half = sums[j].plus_product(a, p[j].int()).plus_product(b, q[j].int())
        sums[j] = half.plus_product(c, r[j].int()).plus_product(d, s[j].int())
      }
    }

    for k in grouped..thin.columns() {
      (a, p) = (thin.at(i, k).int(), column_of(wide, first + start, k)[..n])
      for j in 0..n { sums[j] = sums[j].plus_product(a, p[j].int()) }
    }

    for j in 0..sums.size { totals[j] = sums[j].total() }
  }
}

inline fn column_of<T: Entry>(view: View<T>, top: Size, column: Size) -> [T] {
  view.storage[view.layout.index(top, column)..]
}

fn by_entries<A: Entry, B: Entry>(
  thin: View<A>,
  i: Size,
  wide: View<B>,
  first: Size,
  edit out: [Int],
) {
  for j in 0..out.size {
    var sum = 0, x_at = thin.layout.index(i, 0), y_at = wide.layout.index(first + j, 0)
    for _ in 0..thin.columns() {
      sum += thin.storage[x_at].int() * wide.storage[y_at].int()

      // Only the step past a row's end can wrap, and that position is never read.
      x_at = x_at +% thin.layout.column_stride
      y_at = y_at +% wide.layout.column_stride
    }

    out[j] = sum
  }
}
