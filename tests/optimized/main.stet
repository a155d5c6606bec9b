// Compares large products with three plain loops. Ordinary tests run vector code a lane at a time,
// and parallel loops in order, so only this program tries the real instructions and threads.

import panels { Entry, Layout, Range, View }
import parallel
import random { Rng }

// These cross the edges of a tile, a block, a band, a run and a sweep. They reach each direct
// method, the small and single-vector kernels, and each way to share a product among the cores.
const shapes: List<(Size, Size, Size)> = [
  (3, 5, 2),
  (17, 33, 15),
  (1, 70, 2100),
  (2100, 70, 3),
  (6, 4099, 20),
  (261, 301, 275),
  (4, 4, 4),
  (8, 8, 8),
  (16, 16, 16),
  (32, 32, 32),
  (1100, 23, 27),
  (17_000, 3, 3),
  (300, 7, 6),
  (147, 2115, 1),
  (1, 2115, 147),
  (140, 2051, 8),
  (12, 1100, 200),
  (70, 4500, 17),
  (37, 9, 7105),
  (330, 3, 801),
]

fn main() {
  check_type(-128, 127, entry => i8(entry))
  check_type(0, 255, entry => u8(entry))
  check_type(-32_768, 32_767, entry => i16(entry))
  check_type(0, 65_535, entry => u16(entry))
  check_type(-(1 << 25), 1 << 25, entry => i32(entry))
  check_type(0, 1 << 25, entry => u32(entry))

  // These are the widest entries that are cut in halves of 12 bits, and then ones too wide for any.
  check_type(-(1 << 23), 1 << 23, entry => i32(entry))
  check_ranges(
    Range { low: -(1 << 27), high: 1 << 27 },
    Range { low: -(1 << 20), high: 9 },
    entry => i32(entry),
  )

  // Two products of -32768 and -32768 are the one pair that a vector multiply-add can't hold.
  check_type(-32_768, -32_768, entry => i16(entry))

  // Each of an Int's four digits is in use, on either side.
  wide = Range { low: -(1 << 48), high: 1 << 48 }
  narrow = Range { low: -7, high: 7 }
  check_ranges(wide, narrow, entry => entry)
  check_ranges(narrow, wide, entry => entry)

  // Operands of different types have their own copies of the direct path.
  (signed, unsigned) = (Range { low: -128, high: 127 }, Range { low: 0, high: 255 })
  check_pair(signed, unsigned, entry => i8(entry), entry => u8(entry))
  check_pair(unsigned, Range { low: -128, high: 255 }, entry => u8(entry), entry => i16(entry))

  check_filters(64, 200, 500_000, [(0, 255, -1_632_000), (63, 499_999, 192_200)])
  check_filters(37, 27, 100_003, [(0, 1, -864), (36, 100_002, 17_496)])

  // Kept bytes take a vector by a kernel of its own up to the first depth, and not at the second.
  check_long_vector(4_194_304, -136_902_082_560)
  check_long_vector(4_194_305, -136_902_115_200)

  check_stretches_and_batches()
}

fn check_long_vector(depth: Size, sum: Int) {
  (xs, ys) = (List.filled(depth, i8(-128)), List.filled(depth, u8(255)))
  (row, column) = (View.row_major(xs, 1, depth), View.row_major(ys, depth, 1))
  is_right = panels.multiply(row, column).entries == [sum]
    and panels.multiply_packed_left(panels.pack_left(row), column).entries == [sum]
    and panels.multiply_packed_right(row, panels.pack_right(column)).entries == [sum]
  if not is_right { panic("a wrong dot product at a depth of {depth}") }
}

// The direct route takes this in stretches and batches of 512, and the last of each has just one.
fn check_stretches_and_batches() {
  (rows, depth, columns) = (1024, 513, 1025)
  xs = List.filled_by(rows * depth, n => i8((n % rows + n / rows) % 5))
  ys = List.filled_by(depth * columns, n => u8((n % depth + 2 * (n / depth)) % 7))
  (left, right) = (View.column_major(xs, rows, depth), View.column_major(ys, depth, columns))
  product = panels.multiply(left, right, :direct)
  samples = [product.at(0, 0), product.at(1, 511), product.at(1, 512), product.at(1023, 1024)]
  if samples != [3061, 3070, 3085, 3093] or product != panels.multiply(left, right, :packed) {
    panic("a wrong product in stretches and batches")
  }
}

// A few filters meet many patches. Each sample is a row, a column and the entry that's there.
fn check_filters(rows: Size, depth: Size, columns: Size, samples: [(Int, Int, Int)]) {
  xs = List.filled_by(rows * depth, n => i8(n / depth - 32))
  ys = List.filled_by(depth * columns, n => u8(n / depth % 256))
  (left, right) = (View.row_major(xs, rows, depth), View.column_major(ys, depth, columns))
  expected = List.filled_by(rows * columns, n => depth * (n / columns - 32) * (n % columns % 256))
  (kept_left, kept_right) = (panels.pack_left(left), panels.pack_right(right))
  is_right = samples.all(((i, j, entry)) => expected[i * columns + j] == entry)
    and panels.multiply(left, right).entries == expected
    and panels.multiply_packed_left(kept_left, right).entries == expected
    and panels.multiply_packed_right(left, kept_right).entries == expected
    and panels.multiply_packed(kept_left, kept_right).entries == expected
  if not is_right { panic("a wrong product of {rows} filters") }
}

fn check_type<T: Entry>(low: Int, high: Int, convert: pure fn(Int) -> T) {
  check_ranges(Range { low, high }, Range { low, high }, convert)
}

fn check_ranges<T: Entry>(left: Range, right: Range, convert: pure fn(Int) -> T) {
  check_pair(left, right, convert, convert)
}

fn check_pair<A: Entry, B: Entry>(
  left: Range,
  right: Range,
  to_left: fn(Int) -> A,
  to_right: fn(Int) -> B,
) {
  var rng = random.new(1)
  for (rows, depth, columns) in shapes {
    xs = List.filled_by(2 * rows * depth, _ => to_left(draw(edit rng, left)))
    ys = List.filled_by(2 * depth * columns, _ => to_right(draw(edit rng, right)))
    rights = layouts(depth, columns).map(layout => View.strided(ys, layout))
    for layout in layouts(rows, depth) { check_products(View.strided(xs, layout), rights) }
  }
}

// Half of the entries are at an end of the range, where an overflow would show.
fn draw(edit rng: Rng, range: Range) -> Int {
  match rng.below(4) {
    0 => range.low
    1 => range.high
    else => rng.between(range.low, range.high)
  }
}

fn layouts(rows: Size, columns: Size) -> List<Layout> {
  [
    Layout { rows, columns, row_stride: columns, column_stride: 1 },
    Layout { rows, columns, row_stride: 1, column_stride: rows, offset: rows * columns },
    Layout { rows, columns, row_stride: 2 * columns, column_stride: -2, offset: 2 * columns - 1 },
    Layout { rows, columns, row_stride: 2 * columns, column_stride: 2 },
  ]
}

// Several threads use the one packed operand at the same time.
fn check_products<A: Entry, B: Entry>(left: View<A>, rights: [View<B>]) {
  kept = panels.pack_left(left)
  verdicts = parallel.map(rights, right => {
    (expected, other) = (plain_product(left, right), panels.pack_right(right))
    panels.multiply(left, right, :direct).entries == expected
      and panels.multiply(left, right, :packed).entries == expected
      and panels.multiply_packed_left(kept, right).entries == expected
      and panels.multiply_packed_right(left, other).entries == expected
      and panels.multiply_packed(kept, other).entries == expected
  })

  if verdicts.find(false) is some(wrong) {
    panic("a wrong product of {left.layout} in {left.range()} and {rights[wrong].layout}")
  }
}

fn plain_product<A: Entry, B: Entry>(left: View<A>, right: View<B>) -> List<Int> {
  var entries = List<Int>()
  for i in 0..left.rows() {
    for j in 0..right.columns() {
      var sum = 0
      for k in 0..left.columns() { sum += left.at(i, k).int() * right.at(k, j).int() }
      entries.push(sum)
    }
  }

  entries
}
