// The direct path, which multiplies views where they lie. It suits thin and tiny products, which
// use each entry too seldom to repay packing it.

import ./accumulator { Accumulator }
import ./entry { Entry }
import ./layout { Layout }
import ./matrix { Matrix }
import ./transform
import ./view { View }

// A run of entries that's shorter than this isn't worth starting a vector loop for.
const min_vector_run = 16

// A sweep keeps up to this many sums, which fit in the first-level cache. Work isn't shared out in
// pieces narrower than the least, since short runs of the storage are slow to read.
const max_sweep = 2048
const min_sweep = 512

// A core takes about this many multiply-adds at a time.
const share = 1 << 17

// `transform` is for a tiny right operand. The others say how the wider operand is read: along its
// rows, down its columns, or an entry at a time.
pub type Method = transform | dots | sweeps | scalar

pub fn method_for(left: Layout, right: Layout) -> Method {
  if right.columns == 1 and left.row_stride == 1 and left.rows >= min_vector_run { return :sweeps }
  if max(right.rows, right.columns) <= transform.max_side { return :transform }

  wide = if left.rows <= right.columns { right.transposed() } else { left }
  if wide.column_stride == 1 and wide.columns >= min_vector_run { return :dots }
  if wide.row_stride == 1 and wide.rows >= min_vector_run { return :sweeps }
  :scalar
}

// The arithmetic wraps only to keep guards out of the vector loops. `no_sum_overflows` shows that
// every sum fits the accumulator that was chosen.
trait Sum: Addable {
  plus_product(self, x: Int, y: Int) -> Self uses nothing
  total(self) -> Int uses nothing
}

i32 is Sum {
  fn plus_product(self, x: Int, y: Int) -> i32 { self +% i32.wrap(x) *% i32.wrap(y) }
  fn total(self) -> Int { self }
}

Int is Sum {
  fn plus_product(self, x: Int, y: Int) -> Int { self +% x *% y }
  fn total(self) -> Int { self }
}

pub fn multiply<A: Entry, B: Entry>(
  left: View<A>,
  right: View<B>,
  accumulator: Accumulator,
) -> Matrix {
  require left.columns() == right.rows()

  if left.rows() == 0 or right.columns() == 0 or left.columns() == 0 {
    return matrix.zeros(left.rows(), right.columns())
  }

  method = method_for(left.layout, right.layout)
  if method is :transform { return transform.multiply(left, right, accumulator) }
  if left.rows() <= right.columns() {
    thin_by_wide(left, right.transposed(), method, accumulator, is_left_thin: true)
  } else {
    thin_by_wide(right.transposed(), left, method, accumulator, is_left_thin: false)
  }
}

// Each entry of the product is the dot product of a row of `thin` and a row of `wide`.
fn thin_by_wide<A: Entry, B: Entry>(
  thin: View<A>,
  wide: View<B>,
  method: Method,
  accumulator: Accumulator,
  is_left_thin: Bool,
) -> Matrix {
  if method is :dots {
    product = along_rows(thin, wide, accumulator)
    if is_left_thin { matrix.transpose(product) } else { product }
  } else {
    product = across_rows(thin, wide, method, accumulator)
    if is_left_thin { product } else { matrix.transpose(product) }
  }
}

// The result has a row for each of wide's, so that each of those is read only once.
fn along_rows<A: Entry, B: Entry>(
  thin: View<A>,
  wide: View<B>,
  accumulator: Accumulator,
) -> Matrix {
  gathered = if thin.layout.column_stride == 1 { List<A>() } else { thin.list() }
  xs = if gathered.is_empty() { thin } else { dense(gathered, thin.rows(), thin.columns()) }

  var out = List.filled(wide.rows() * thin.rows(), 0)
  band_rows = (share / thin.rows() / thin.columns() + 1).round_up(4)
  out.parallel_chunks(band_rows * thin.rows(), (start, edit band) => {
    match accumulator {
      :bits32 => by_dots<i32, A, B>(xs, wide, start / thin.rows(), edit band)
      :bits64 => by_dots<Int, A, B>(xs, wide, start / thin.rows(), edit band)
    }
  })

  Matrix { rows: wide.rows(), columns: thin.rows(), entries: out }
}

// The result has a row for each of thin's. A core may start or stop partway along one.
fn across_rows<A: Entry, B: Entry>(
  thin: View<A>,
  wide: View<B>,
  method: Method,
  accumulator: Accumulator,
) -> Matrix {
  columns = wide.rows()
  var out = List.filled(thin.rows() * columns, 0)
  chunk = (share / thin.columns() + 1).round_up(if method is :sweeps { min_sweep } else { 1 })
  out.parallel_chunks(chunk, (start, edit entries) => {
    var i = start / columns, first = start % columns, done = 0
    while done < entries.size {
      edit run = entries[done..min(done + min(columns - first, max_sweep), entries.size)]
      match (method, accumulator) {
        (:sweeps, :bits32) => by_sweeps<i32, A, B>(thin, i, wide, first, edit run)
        (:sweeps, :bits64) => by_sweeps<Int, A, B>(thin, i, wide, first, edit run)
        else => by_entries(thin, i, wide, first, edit run)
      }

      (first, done) = (first + run.size, done + run.size)
      if first == columns { (i, first) = (i + 1, 0) }
    }
  })

  Matrix { rows: thin.rows(), columns, entries: out }
}

// Takes wide's rows from `first` on, four at a time, which share each load from `thin`.
simd fn by_dots<S: Sum, A: Entry, B: Entry>(
  thin: View<A>,
  wide: View<B>,
  first: Size,
  edit out: [Int],
) {
  (n, depth) = (thin.rows(), thin.columns())
  (rows, grouped) = (out.size / n, out.size / n / 4 * 4)
  for j in 0..grouped by 4 {
    (p, q) = (row_of(wide, first + j)[..depth], row_of(wide, first + j + 1)[..depth])
    (r, s) = (row_of(wide, first + j + 2)[..depth], row_of(wide, first + j + 3)[..depth])
    for i in 0..n {
      xs = row_of(thin, i)[..depth]
      var a: S = 0, b: S = 0, c: S = 0, d: S = 0
      for k in 0..depth {
        x = xs[k].int()
        (a, b) = (a.plus_product(x, p[k].int()), b.plus_product(x, q[k].int()))
        (c, d) = (c.plus_product(x, r[k].int()), d.plus_product(x, s[k].int()))
      }

      at = j * n + i
      (out[at], out[at + n]) = (a.total(), b.total())
      (out[at + 2 * n], out[at + 3 * n]) = (c.total(), d.total())
    }
  }

  for j in grouped..rows {
    ys = row_of(wide, first + j)[..depth]
    for i in 0..n {
      xs = row_of(thin, i)[..depth]
      var sum: S = 0
      for k in 0..depth { sum = sum.plus_product(xs[k].int(), ys[k].int()) }
      out[j * n + i] = sum.total()
    }
  }
}

fn dense<T: Entry>(entries: [T], rows: Size, columns: Size) -> View<T> {
  View.row_major(entries, rows, columns) catch _ { panic("a copy has exactly its view's entries") }
}

inline fn row_of<T: Entry>(view: View<T>, row: Size) -> [T] {
  view.storage[view.layout.index(row, 0)..]
}

// Builds part of the result's row i by adding up multiples of wide's columns, four at a time.
simd fn by_sweeps<S: Sum, A: Entry, B: Entry>(
  thin: View<A>,
  i: Size,
  wide: View<B>,
  first: Size,
  edit out: [Int],
) {
  var sums = List<S>.filled(out.size, 0)
  grouped = thin.columns() / 4 * 4
  for k in 0..grouped by 4 {
    (a, p) = (thin.at(i, k), column_of(wide, first, k)[..sums.size])
    (b, q) = (thin.at(i, k + 1), column_of(wide, first, k + 1)[..sums.size])
    (c, r) = (thin.at(i, k + 2), column_of(wide, first, k + 2)[..sums.size])
    (d, s) = (thin.at(i, k + 3), column_of(wide, first, k + 3)[..sums.size])
    for j in 0..sums.size {
      half = sums[j].plus_product(a.int(), p[j].int()).plus_product(b.int(), q[j].int())
      sums[j] = half.plus_product(c.int(), r[j].int()).plus_product(d.int(), s[j].int())
    }
  }

  for k in grouped..thin.columns() {
    (a, p) = (thin.at(i, k), column_of(wide, first, k)[..sums.size])
    for j in 0..sums.size { sums[j] = sums[j].plus_product(a.int(), p[j].int()) }
  }

  for j in 0..out.size { out[j] = sums[j].total() }
}

inline fn column_of<T: Entry>(view: View<T>, top: Size, column: Size) -> [T] {
  view.storage[view.layout.index(top, column)..]
}

fn by_entries<A: Entry, B: Entry>(
  thin: View<A>,
  i: Size,
  wide: View<B>,
  first: Size,
  edit out: [Int],
) {
  for j in 0..out.size {
    var sum = 0, x_at = thin.layout.index(i, 0), y_at = wide.layout.index(first + j, 0)
    for _ in 0..thin.columns() {
      sum += thin.storage[x_at].int() * wide.storage[y_at].int()

      // Only the step past a row's end can wrap, and that position is never read.
      x_at = x_at +% thin.layout.column_stride
      y_at = y_at +% wide.layout.column_stride
    }

    out[j] = sum
  }
}
