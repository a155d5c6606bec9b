// The direct path, which multiplies views where they lie. It suits thin and tiny products, which
// use each entry too seldom to repay packing it.

import ./accumulator { Accumulator }
import ./entry { Entry }
import ./flat
import ./layout { Layout }
import ./matrix { Matrix, is_in_row_major_order }
import ./product { are_dots, dot, dots_are_symmetric, dots_of_a_row, holds_dots, nth_dot }
import ./transform
import ./view { View }

// A run of entries that's shorter than this isn't worth starting a vector loop for.
const min_vector_run = 16

// A sweep keeps up to this many sums, which fit in the first-level cache. Work isn't shared out in
// chunks narrower than the least, since short runs of the storage are slow to read.
const max_sweep = 2048
const min_sweep = 512

// A core takes about this many multiply-adds at a time.
const share = 1 << 17

// `transform` is for a tiny right operand. The others say how the wider operand is read: along its
// rows, down its columns, or an entry at a time.
pub type Method = transform | dots | sweeps | scalar

pub fn method_for(left: Layout, right: Layout) -> Method {
  if right.columns == 1 and left.row_stride == 1 and left.rows >= min_vector_run { return :sweeps }
  if max(right.rows, right.columns) <= transform.max_side { return :transform }

  wide = if left.rows <= right.columns { right.transposed() } else { left }
  if wide.column_stride == 1 and wide.columns >= min_vector_run { return :dots }
  if wide.row_stride == 1 and wide.rows >= min_vector_run { return :sweeps }
  :scalar
}

// Says whether a product of this shape is computed as its transpose, which then has to be copied.
pub fn Method.transposes(self, rows: Size, columns: Size) -> Bool {
  min(rows, columns) > 1 and match self {
    :transform => false
    :dots => rows <= columns
    :sweeps | :scalar => rows > columns
  }
}

// Says whether the thinner operand is copied, to put the entries of each dot product side by side.
pub fn copies_thin(left: Layout, right: Layout) -> Bool {
  stride = if left.rows <= right.columns { left.column_stride } else { right.row_stride }
  stride != 1 and method_for(left, right) is :dots
}

// The arithmetic wraps only to keep guards out of the vector loops.
trait Sum: Addable {
  const accumulator: Accumulator

  plus_product(self, x: Int, y: Int) -> Self uses nothing
    claim if Self.accumulator.holds(@total() + x * y) { result.total() == @total() + x * y }

  total(self) -> Int uses nothing
}

i32 is Sum {
  accumulator = :bits32
  fn plus_product(self, x: Int, y: Int) -> i32 { self +% i32.wrap(x) *% i32.wrap(y) }
  fn total(self) -> Int { self }
}

Int is Sum {
  accumulator = :bits64
  fn plus_product(self, x: Int, y: Int) -> Int { self +% x *% y }
  fn total(self) -> Int { self }
}

pub fn multiply<A: Entry, B: Entry>(
  left: View<A>,
  right: View<B>,
  accumulator: Accumulator,
) -> Matrix {
  require left.columns() == right.rows()
  proved require holds_dots(accumulator, left.grid(), right.transposed().grid())
  claim result.has_dots(left.grid(), right.transposed().grid())

  proof dots_are_symmetric(left.grid(), right.transposed().grid())

  if left.rows() == 0 or right.columns() == 0 or left.columns() == 0 {
    return matrix.zeros(left.rows(), right.columns())
  }

  method = method_for(left.layout, right.layout)
  if method is :transform { return transform.multiply(left, right, accumulator) }
  if left.rows() <= right.columns() {
    thin_by_wide(left, right.transposed(), method, accumulator, is_left_thin: true)
  } else {
    thin_by_wide(right.transposed(), left, method, accumulator, is_left_thin: false)
  }
}

spec fn Method.can_read(self, wide: Layout) -> Bool {
  match self {
    :dots => wide.column_stride == 1
    :sweeps => wide.row_stride == 1
    :transform | :scalar => true
  }
}

spec fn can_multiply<A: Entry, B: Entry>(
  thin: View<A>,
  wide: View<B>,
  accumulator: Accumulator,
) -> Bool {
  thin.rows() > 0
    and wide.rows() > 0
    and thin.columns() == wide.columns() > 0
    and holds_dots(accumulator, thin.grid(), wide.grid())
}

// Each entry of the product is the dot product of a row of `thin` and a row of `wide`.
fn thin_by_wide<A: Entry, B: Entry>(
  thin: View<A>,
  wide: View<B>,
  method: Method,
  accumulator: Accumulator,
  is_left_thin: Bool,
) -> Matrix {
  proved require can_multiply(thin, wide, accumulator) and method.can_read(wide.layout)
  claim if is_left_thin {
    result.has_dots(thin.grid(), wide.grid())
  } else {
    result.has_dots(wide.grid(), thin.grid())
  }

  proof dots_are_symmetric(thin.grid(), wide.grid())
  if method is :dots {
    product = along_rows(thin, wide, accumulator)
    if is_left_thin { matrix.transpose(product) } else { product }
  } else {
    product = across_rows(thin, wide, method, accumulator)
    if is_left_thin { product } else { matrix.transpose(product) }
  }
}

// The result has a row for each of wide's, so that each of those is read only once.
fn along_rows<A: Entry, B: Entry>(
  thin: View<A>,
  wide: View<B>,
  accumulator: Accumulator,
) -> Matrix {
  proved require can_multiply(thin, wide, accumulator) and wide.layout.column_stride == 1
  claim result.has_dots(wide.grid(), thin.grid())

  gathered = if thin.layout.column_stride == 1 { List<A>() } else { thin.list() }
  xs = if gathered.is_empty() { thin } else { dense(gathered, thin.rows(), thin.columns()) }
  proof product.copies_have_the_same_dots(wide.grid(), thin.grid(), xs.grid())
  proof dots_are_symmetric(thin.grid(), wide.grid())
  prove holds_dots(accumulator, wide.grid(), xs.grid())

  var out = List.filled(wide.rows() * thin.rows(), 0)
  band_rows = (share / thin.rows() / thin.columns() + 1).round_up(4)
  out.parallel_chunks(band_rows * thin.rows(), (start, edit band) => {
    invariant every n in 0..min(start, out.size) { out[n] == nth_dot(wide.grid(), xs.grid(), n) }

    proof flat.chunk_has_whole_rows(start, band.size, band_rows, wide.rows(), thin.rows())
    match accumulator {
      :bits32 => by_dots<i32, A, B>(xs, wide, start / thin.rows(), edit band)
      :bits64 => by_dots<Int, A, B>(xs, wide, start / thin.rows(), edit band)
    }
  })

  proof is_in_row_major_order(out, wide.grid(), xs.grid())
  Matrix { rows: wide.rows(), columns: thin.rows(), entries: out }
}

// The result has a row for each of thin's. A core may start or stop partway along one.
fn across_rows<A: Entry, B: Entry>(
  thin: View<A>,
  wide: View<B>,
  method: Method,
  accumulator: Accumulator,
) -> Matrix {
  proved require can_multiply(thin, wide, accumulator) and method.can_read(wide.layout)
  claim result.has_dots(thin.grid(), wide.grid())

  columns = wide.rows()
  var out = List.filled(thin.rows() * columns, 0)
  chunk = (share / thin.columns() + 1).round_up(if method is :sweeps { min_sweep } else { 1 })
  out.parallel_chunks(chunk, (start, edit entries) => {
    invariant every n in 0..min(start, out.size) { out[n] == nth_dot(thin.grid(), wide.grid(), n) }

    by_runs(thin, wide, method, accumulator, start, edit entries)
  })

  proof is_in_row_major_order(out, thin.grid(), wide.grid())
  Matrix { rows: thin.rows(), columns, entries: out }
}

// Computes the result's entries from number `start` on, in runs that each stay in one row.
inline fn by_runs<A: Entry, B: Entry>(
  thin: View<A>,
  wide: View<B>,
  method: Method,
  accumulator: Accumulator,
  start: Size,
  edit entries: [Int],
) {
  proved require can_multiply(thin, wide, accumulator) and method.can_read(wide.layout)
  proved require start + entries.size <= thin.rows() * wide.rows()
  claim are_dots(entries, thin.grid(), wide.grid(), start)

  columns = wide.rows()
  var i = start / columns, first = start % columns, done = 0
  while done < entries.size {
    invariant i >= 0 and 0 <= first < columns and i * columns + first == start + done

    // The entries so far are right.
    invariant every n in 0..done { entries[n] == nth_dot(thin.grid(), wide.grid(), start + n) }

    proof dots_of_a_row(thin.grid(), wide.grid(), i)
    edit run = entries[done..min(done + min(columns - first, max_sweep), entries.size)]
    match (method, accumulator) {
      (:sweeps, :bits32) => by_sweeps<i32, A, B>(thin, i, wide, first, edit run)
      (:sweeps, :bits64) => by_sweeps<Int, A, B>(thin, i, wide, first, edit run)
      else => by_entries(thin, i, wide, first, edit run)
    }

    (first, done) = (first + run.size, done + run.size)
    if first == columns { (i, first) = (i + 1, 0) }
  }
}

// Takes wide's rows from `first` on, four at a time, which share each load from `thin`.
simd fn by_dots<S: Sum, A: Entry, B: Entry>(
  thin: View<A>,
  wide: View<B>,
  first: Size,
  edit out: [Int],
) {
  spec left = wide.grid()
  spec right = thin.grid()

  proved require can_multiply(wide, thin, S.accumulator)
  proved require thin.layout.column_stride == 1 and wide.layout.column_stride == 1
  proved require out.size % thin.rows() == 0 and first + out.size / thin.rows() <= wide.rows()
  claim are_dots(out, left, right, first * thin.rows())

  (n, depth) = (thin.rows(), thin.columns())
  (rows, grouped) = (out.size / n, out.size / n / 4 * 4)
  for j in 0..grouped by 4 {
    invariant j * n <= out.size
      and every m in 0..j * n { out[m] == nth_dot(left, right, first * n + m) }

    // This says where each of the four rows goes in `out`.
    proof {
      dots_of_a_row(left, right, first + j)
      dots_of_a_row(left, right, first + j + 1)
      dots_of_a_row(left, right, first + j + 2)
      dots_of_a_row(left, right, first + j + 3)
    }

    (p, q) = (row_slice(wide, first + j), row_slice(wide, first + j + 1))
    (r, s) = (row_slice(wide, first + j + 2), row_slice(wide, first + j + 3))
    for i in 0..n {
      invariant every m in 0..j * n + i { out[m] == nth_dot(left, right, first * n + m) }
      invariant every m in j * n + n..j * n + n + i {
        out[m] == nth_dot(left, right, first * n + m)
      }

      invariant every m in j * n + 2 * n..j * n + 2 * n + i {
        out[m] == nth_dot(left, right, first * n + m)
      }

      invariant every m in j * n + 3 * n..j * n + 3 * n + i {
        out[m] == nth_dot(left, right, first * n + m)
      }

      xs = row_slice(thin, i)
      var a: S = 0, b: S = 0, c: S = 0, d: S = 0
      for k in 0..depth {
        invariant a.total() == dot(left, right, first + j, i, k)
          and b.total() == dot(left, right, first + j + 1, i, k)
        invariant c.total() == dot(left, right, first + j + 2, i, k)
          and d.total() == dot(left, right, first + j + 3, i, k)

        x = xs[k].int()
        (a, b) = (a.plus_product(x, p[k].int()), b.plus_product(x, q[k].int()))
        (c, d) = (c.plus_product(x, r[k].int()), d.plus_product(x, s[k].int()))
      }

      at = j * n + i
      (out[at], out[at + n]) = (a.total(), b.total())
      (out[at + 2 * n], out[at + 3 * n]) = (c.total(), d.total())
    }
  }

  for j in grouped..rows {
    invariant j * n <= out.size
      and every m in 0..j * n { out[m] == nth_dot(left, right, first * n + m) }

    proof dots_of_a_row(left, right, first + j)
    ys = row_slice(wide, first + j)
    for i in 0..n {
      invariant every m in 0..j * n + i { out[m] == nth_dot(left, right, first * n + m) }

      xs = row_slice(thin, i)
      var sum: S = 0
      for k in 0..depth {
        invariant sum.total() == dot(left, right, first + j, i, k)

        sum = sum.plus_product(xs[k].int(), ys[k].int())
      }

      out[j * n + i] = sum.total()
    }
  }
}

fn dense<T: Entry>(entries: [T], rows: Size, columns: Size) -> View<T> {
  View.row_major(entries, rows, columns) catch _ { panic("a copy has exactly its view's entries") }
}

inline fn row_slice<T: Entry>(view: View<T>, row: Size) -> [T] {
  proved require view.layout.column_stride == 1 and row < view.rows()
  claim result.size == view.columns()
  claim every k in 0..result.size { result[k].value() == view.grid().at(row, k) }

  view.storage[view.layout.index(row, 0)..][..view.columns()]
}

// Builds part of the result's row i by adding up multiples of wide's columns, four at a time.
simd fn by_sweeps<S: Sum, A: Entry, B: Entry>(
  thin: View<A>,
  i: Size,
  wide: View<B>,
  first: Size,
  edit out: [Int],
) {
  spec left = thin.grid()
  spec right = wide.grid()

  proved require can_multiply(thin, wide, S.accumulator) and wide.layout.row_stride == 1
  proved require i < thin.rows() and first + out.size <= wide.rows()
  claim every j in 0..out.size { out[j] == dot(left, right, i, first + j, left.columns) }

  var sums = List<S>.filled(out.size, 0)
  grouped = thin.columns() / 4 * 4
  for k in 0..grouped by 4 {
    invariant k % 4 == 0

    (a, p) = (thin.at(i, k), column_slice(wide, first, k, sums.size))
    (b, q) = (thin.at(i, k + 1), column_slice(wide, first, k + 1, sums.size))
    (c, r) = (thin.at(i, k + 2), column_slice(wide, first, k + 2, sums.size))
    (d, s) = (thin.at(i, k + 3), column_slice(wide, first, k + 3, sums.size))
    for j in 0..sums.size {
      invariant every m in 0..sums.size {
        sums[m].total() == dot(left, right, i, first + m, if m < j { k + 4 } else { k })
      }

      // Each of the four steps ends on a partial sum, which is known to fit.
      proof {
        spec row = first + j
        prove dot(left, right, i, row, k + 1)
          == dot(left, right, i, row, k) + a.value() * p[j].value()
        prove dot(left, right, i, row, k + 2)
          == dot(left, right, i, row, k + 1) + b.value() * q[j].value()
        prove dot(left, right, i, row, k + 3)
          == dot(left, right, i, row, k + 2) + c.value() * r[j].value()
        prove dot(left, right, i, row, k + 4)
          == dot(left, right, i, row, k + 3) + d.value() * s[j].value()
      }

      half = sums[j].plus_product(a.int(), p[j].int()).plus_product(b.int(), q[j].int())
      sums[j] = half.plus_product(c.int(), r[j].int()).plus_product(d.int(), s[j].int())
    }
  }

  for k in grouped..thin.columns() {
    invariant every j in 0..sums.size { sums[j].total() == dot(left, right, i, first + j, k) }

    (a, p) = (thin.at(i, k), column_slice(wide, first, k, sums.size))
    for j in 0..sums.size { sums[j] = sums[j].plus_product(a.int(), p[j].int()) }
  }

  for j in 0..out.size { out[j] = sums[j].total() }
}

inline fn column_slice<T: Entry>(view: View<T>, top: Size, column: Size, count: Size) -> [T] {
  proved require view.layout.row_stride == 1
    and top + count <= view.rows()
    and column < view.columns()
  claim result.size == count
  claim every j in 0..count { result[j].value() == view.grid().at(top + j, column) }

  view.storage[view.layout.index(top, column)..][..count]
}

fn by_entries<A: Entry, B: Entry>(
  thin: View<A>,
  i: Size,
  wide: View<B>,
  first: Size,
  edit out: [Int],
) {
  spec left = thin.grid()
  spec right = wide.grid()

  proved require thin.columns() == wide.columns()
    and i < thin.rows()
    and first + out.size <= wide.rows()
  claim every j in 0..out.size { out[j] == dot(left, right, i, first + j, left.columns) }

  for j in 0..out.size {
    var sum = 0, x_at = thin.layout.index(i, 0), y_at = wide.layout.index(first + j, 0)
    for k in 0..thin.columns() {
      invariant sum == dot(left, right, i, first + j, k)
      invariant k == left.columns or x_at == thin.layout.position(i, k)
      invariant k == left.columns or y_at == wide.layout.position(first + j, k)

      sum += thin.storage[x_at].int() * wide.storage[y_at].int()

      // Only the step past a row's end can wrap, and that position is never read.
      x_at = x_at +% thin.layout.column_stride
      y_at = y_at +% wide.layout.column_stride
    }

    out[j] = sum
  }
}
