// The direct path, which multiplies views where they lie. It suits thin and tiny products, which
// use each entry too seldom to repay packing it.

import ./accumulator { Accumulator }
import ./entry { Entry }
import ./layout { Layout }
import ./matrix { Matrix }
import ./view { View }

// A run of entries that's shorter than this isn't worth starting a vector loop for.
const min_vector_run = 16

// A sweep keeps this many sums at a time, which fit in the first-level cache.
const sweep_width = 2048

// How the wider operand is read: along its rows, down its columns, or an entry at a time.
pub type Method = dots | sweeps | scalar

// Takes the layouts that `multiply_rows` would be given.
pub fn method_for(left: Layout, right: Layout) -> Method {
  wide = if left.rows <= right.rows { right } else { left }
  if wide.column_stride == 1 and wide.columns >= min_vector_run { return :dots }
  if wide.row_stride == 1 and wide.rows >= min_vector_run { return :sweeps }
  :scalar
}

// The arithmetic wraps only to keep guards out of the vector loops. `no_sum_overflows` shows that
// every sum fits the accumulator that was chosen.
trait Sum: Addable {
  plus_product(self, x: Int, y: Int) -> Self uses nothing
  total(self) -> Int uses nothing
}

i32 is Sum {
  fn plus_product(self, x: Int, y: Int) -> i32 { self +% i32.wrap(x) *% i32.wrap(y) }
  fn total(self) -> Int { self }
}

Int is Sum {
  fn plus_product(self, x: Int, y: Int) -> Int { self +% x *% y }
  fn total(self) -> Int { self }
}

// The result's entry (i, j) is the dot product of left's row i and right's row j.
pub fn multiply_rows<A: Entry, B: Entry>(
  left: View<A>,
  right: View<B>,
  accumulator: Accumulator,
) -> Matrix {
  require left.columns() == right.columns()

  if left.rows() == 0 or right.rows() == 0 or left.columns() == 0 {
    return matrix.zeros(left.rows(), right.rows())
  }

  if left.rows() <= right.rows() { return thin_by_wide(left, right, accumulator) }
  matrix.transpose(thin_by_wide(right, left, accumulator))
}

fn thin_by_wide<A: Entry, B: Entry>(
  thin: View<A>,
  wide: View<B>,
  accumulator: Accumulator,
) -> Matrix {
  var out = List.filled(thin.rows() * wide.rows(), 0)
  match (method_for(thin.layout, wide.layout), accumulator) {
    (:dots, :bits32) => by_dots<i32, A, B>(thin, wide, edit out)
    (:dots, :bits64) => by_dots<Int, A, B>(thin, wide, edit out)
    (:sweeps, :bits32) => by_sweeps<i32, A, B>(thin, wide, edit out)
    (:sweeps, :bits64) => by_sweeps<Int, A, B>(thin, wide, edit out)
    (:scalar, _) => by_entries(thin, wide, edit out)
  }

  Matrix { rows: thin.rows(), columns: wide.rows(), entries: out }
}

simd fn by_dots<S: Sum, A: Entry, B: Entry>(thin: View<A>, wide: View<B>, edit out: [Int]) {
  depth = thin.columns()
  is_contiguous = thin.layout.column_stride == 1
  gathered = if is_contiguous { List<A>() } else { thin.list() }

  for j in 0..wide.rows() {
    ys = wide.storage[wide.layout.index(j, 0)..][..depth]
    for i in 0..thin.rows() {
      xs = if is_contiguous {
        thin.storage[thin.layout.index(i, 0)..]
      } else {
        gathered[i * depth..]
      }

      out[i * wide.rows() + j] = dot<S, A, B>(xs[..depth], ys)
    }
  }
}

inline fn dot<S: Sum, A: Entry, B: Entry>(xs: [A], ys: [B]) -> Int {
  require xs.size == ys.size

  var sum: S = 0
  for k in 0..xs.size { sum = sum.plus_product(xs[k].int(), ys[k].int()) }
  sum.total()
}

// Builds each row of the result by adding up multiples of wide's columns.
simd fn by_sweeps<S: Sum, A: Entry, B: Entry>(thin: View<A>, wide: View<B>, edit out: [Int]) {
  var scratch = List<S>.filled(min(sweep_width, wide.rows()), 0)
  for first in 0..wide.rows() by sweep_width {
    edit sums = scratch[..min(sweep_width, wide.rows() - first)]
    for i in 0..thin.rows() {
      sums.fill(0)
      for k in 0..thin.columns() {
        x = thin.at(i, k)
        ys = wide.storage[wide.layout.index(first, k)..][..sums.size]
        for j in 0..sums.size { sums[j] = sums[j].plus_product(x.int(), ys[j].int()) }
      }

      edit totals = out[i * wide.rows() + first..][..sums.size]
      for j in 0..sums.size { totals[j] = sums[j].total() }
    }
  }
}

fn by_entries<A: Entry, B: Entry>(thin: View<A>, wide: View<B>, edit out: [Int]) {
  for j in 0..wide.rows() {
    for i in 0..thin.rows() {
      var sum = 0, x_at = thin.layout.index(i, 0), y_at = wide.layout.index(j, 0)
      for _ in 0..thin.columns() {
        sum += thin.storage[x_at].int() * wide.storage[y_at].int()

        // Only the step past a row's end can wrap, and that position is never read.
        x_at = x_at +% thin.layout.column_stride
        y_at = y_at +% wide.layout.column_stride
      }

      out[i * wide.rows() + j] = sum
    }
  }
}
