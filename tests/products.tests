import panels { Entry, Layout, Matrix, View, multiply }
import random { Rng }
import ./support/model {
  Arrangement, ModestWidth, Stored, filled, plain_product, sample, store, store_ints,
}
import ./support/windows { windows }

type Extent = Int where 0 <= it <= 40
type Bits = Int where 0 <= it <= 57

// Computes the product in each way that a caller can.
fn expect_product<A: Entry, B: Entry>(left: View<A>, right: View<B>, expected: Matrix) {
  expect multiply(left, right) == expected
  for route in panels.Route.all { expect multiply(left, right, route) == expected }

  (packed_left, packed_right) = (panels.pack_left(left), panels.pack_right(right))
  expect panels.multiply_packed_left(packed_left, right) == expected
  expect panels.multiply_packed_right(left, packed_right) == expected
  expect panels.multiply_packed(packed_left, packed_right) == expected
}

fn expect_plain(left: Matrix, right: Matrix, arrangement: Arrangement = :by_rows) {
  (a, b) = (store_ints(left, arrangement), store_ints(right, arrangement))
  expect_product(a.view(), b.view(), plain_product(left, right))
}

test "a product worked by hand, which is then an operand" {
  entries: [i8; 6] = [1, 2, 3, 4, 5, -6]
  view = View.row_major(entries, 2, 3)
  square = Matrix { rows: 2, columns: 2, entries: [14, -4, -4, 77] }
  expect_product(view, view.transposed(), square)
  expect multiply(square.view(), view).at(1, 2) == -474
}

test "a matrix may own narrow entries, and lends them as they are" {
  bytes = Matrix<u8> { rows: 1, columns: 2, entries: [3, 255] }
  view: View<u8> = bytes.view()
  expect bytes.at(0, 1) == u8(255)
  expect_product(view, view.transposed(), filled(1, 1, 65_034))
}

test "any shapes, layouts and ranges give the plain result" (
  rows: Extent,
  depth: Extent,
  columns: Extent,
  layouts: (Arrangement, Arrangement),
  bits: Bits,
  seed: u32,
) {
  var rng = random.new(seed)
  other_bits = rng.between(0, 57 - bits)
  left = sample(edit rng, rows, depth, -(1 << bits), (1 << bits) - 1)
  right = sample(edit rng, depth, columns, -(1 << other_bits), 1 << other_bits)
  (a, b) = (store_ints(left, layouts.0), store_ints(right, layouts.1))
  expect_product(a.view(), b.view(), plain_product(left, right))
}

// Multiplies a type's whole range by bytes, on either side.
fn expect_whole_range<T: Entry>(
  low: Int,
  high: Int,
  arrangement: Arrangement,
  convert: fn(Int) -> T,
) {
  var rng = random.new(1)
  typed = sample(edit rng, 19, 35, low, high)
  bytes = sample(edit rng, 35, 19, -128, 127)
  a = store(typed, arrangement, convert(99), convert)
  b = store(bytes, arrangement, i8(99), entry => i8(entry))
  expect_product(a.view(), b.view(), plain_product(typed, bytes))
  expect_product(b.view(), a.view(), plain_product(bytes, typed))
}

test "each type of entry keeps its sign and its whole range" {
  arrangement = each(Arrangement.all)
  expect_whole_range(-128, 127, arrangement, entry => i8(entry))
  expect_whole_range(0, 255, arrangement, entry => u8(entry))
  expect_whole_range(-32_768, 32_767, arrangement, entry => i16(entry))
  expect_whole_range(0, 65_535, arrangement, entry => u16(entry))
  expect_whole_range(-(1 << 31), (1 << 31) - 1, arrangement, entry => i32(entry))
  expect_whole_range(0, (1 << 32) - 1, arrangement, entry => u32(entry))
}

test "sums on both sides of the 32-bit limits are exact" {
  left = filled(2, each(31, 32, 33), 1 << 13)
  right = filled(left.columns, 17, each(1 << 13, -(1 << 13)))
  expect_plain(left, right, each(:by_rows, :by_columns))
}

test "sums that reach the 64-bit limits are exact" {
  expect_plain(filled(1, 1, each(Int.min_value(), Int.max_value())), filled(1, 17, 1))
  expect_plain(filled(2, 32, 1 << 29), filled(32, 17, -(1 << 29)))
  expect_plain(filled(17, 49, 73), filled(49, 2, Int.max_value() / (49 * 73)))
}

test "a thin product may be longer than one sweep" {
  var rng = random.new(2)
  expect_plain(sample(edit rng, 2, 3, -9, 9), sample(edit rng, 3, 2100, -9, 9))
}

test "a zero stride repeats a row" {
  row = List.filled_by(20, i => i + 1)
  repeated = View.strided(row, Layout { rows: 18, columns: 20, row_stride: 0, column_stride: 1 })
  expect_product(repeated, repeated.transposed(), filled(18, 18, 2870))
}

test "an empty operand may have any strides, and costs nothing however long it is" {
  nothing = List<i8>()
  wild = Layout { rows: 3, columns: 0, row_stride: Int.max_value(), column_stride: 1, offset: -7 }
  short = View.strided(nothing, wild)
  long = View.strided(nothing, Layout { ..wild, rows: 1 << 56 })
  expect_product(short, short.transposed(), filled(3, 3, 0))
  expect_product(long.transposed(), long, filled(0, 0, 0))
  expect_product(long, View.row_major(nothing, 0, 0), filled(1 << 56, 0, 0))
}

test "lanes are emptied before they fill, when every product is the largest" {
  (x, y) = each(
    (-32_768, -32_768),
    (-32_768, 32_767),
    (32_767, 32_767),
    (4096, 4096),
    (-32_768, 255),
    (3, 5),
  )
  expect_plain(filled(each(1, 5), 2055, x), filled(2055, 5, y))
}

test "entries on either side of each digit's limit are exact" {
  edge = 1 << each(15, 16, 31, 32, 47, 48)
  entries: List<Int> = [edge - 1, edge, edge + 1, -edge - 1, -edge, 1 - edge, edge - 0x8000]
  most = Int.max_value() / (edge + 1)
  expect_plain(
    Matrix { rows: 7, columns: 1, entries },
    Matrix { rows: 1, columns: 3, entries: [most, -most, 1] },
  )
}

test "a product may span several bands of panels, with a ragged edge on every side" {
  var rng = random.new(3)
  expect_plain(sample(edit rng, 131, 19, -9, 9), sample(edit rng, 19, 133, -9, 9))
}

test "a product that's slow to clear is computed in pieces meanwhile" {
  var rng = random.new(3)
  expect_plain(sample(edit rng, 200, 2, -9, 9), sample(edit rng, 2, 170, -9, 9))
}

test "a packed operand outlives its storage, and serves partners of any range" {
  var rng = random.new(4)
  kept = sample(edit rng, 18, 18, -3000, 3000)
  var stored = store_ints(kept, each(Arrangement.all))
  (as_left, as_right) = (panels.pack_left(stored.view()), panels.pack_right(stored.view()))
  stored.storage.fill(7)
  expect stored.view().at(0, 0) == 7

  for bits in [0, 40, 7, 15, 20, 0] {
    other = sample(edit rng, 18, 18, -(1 << bits), 1 << bits)
    expect panels.multiply_packed_left(as_left, other.view()) == plain_product(kept, other)
    expect panels.multiply_packed_right(other.view(), as_right) == plain_product(other, kept)
    expect panels.multiply_packed_left(as_left, filled(18, 1, 1 << 60).view()) fails :could_overflow
  }
}

test "a product may span several slabs, whether it's shared by rows, by columns or by depth" {
  var rng = random.new(5)
  (rows, depth, columns) =
    each((130, 1030, 2), (2, 1030, 130), (3, 17_500, 2), (65, 2050, 1), (1, 2050, 65))
  left = sample(edit rng, rows, depth, -300, 300)
  expect_plain(left, sample(edit rng, depth, columns, -300, 300))
}

test "bytes of either sign multiply each other, and wider entries, across slabs" {
  var rng = random.new(6)
  (rows, depth, columns) = each((9, 70, 33), (40, 37, 8), (17, 2051, 2), (1, 3075, 3))
  (left_low, right_low) = (each(-128, 0), each(-128, 0))
  (left_span, right_span) = each((255, 255), (255, 256), (256, 255))
  left = sample(edit rng, rows, depth, left_low, left_low + left_span)
  expect_plain(left, sample(edit rng, depth, columns, right_low, right_low + right_span))
}

test "entries that are cut in halves are exact, up to the widest that can be and just past it" {
  var rng = random.new(7)
  limit = 1 << each(15, 16, 17, 23, 25)
  (low, high) = each((-limit, limit), (-limit - 1, limit - 1), (limit - 2, limit))
  expect_plain(sample(edit rng, 17, 141, low, high), sample(edit rng, 141, 16, low, high))
}

test "lanes are emptied before they fill, when every half is the largest" {
  bits = each(12, 13)
  entry = -(1 << (2 * bits - 1)) + each(0, 1 << (bits - 1))
  expect_plain(filled(16, 1030, entry), filled(1030, 16, entry))
}

type Tiny = Int where 1 <= it <= 8

test "many short rows are transformed by a tiny matrix" (
  depth: Tiny,
  columns: Tiny,
  arrangement: Arrangement,
  seed: u32,
) {
  var rng = random.new(seed)
  (left, right) =
    (sample(edit rng, 131, depth, 0, 255), sample(edit rng, depth, columns, -128, 255))
  a = store(left, arrangement, u8(99), entry => u8(entry))
  b = store(right, :by_rows, i16(99), entry => i16(entry))
  expect multiply(a.view(), b.view(), :direct) == plain_product(left, right)
}

test "a direct product may be shared out partway along a row" {
  var rng = random.new(8)
  (left, right) = (sample(edit rng, 3, 170, -9, 9), sample(edit rng, 170, 301, -9, 9))
  b = store_ints(right, each(:by_rows, :by_columns, :scattered))
  expect multiply(left.view(), b.view(), :direct) == plain_product(left, right)
}

test "small products of words are exact, at the largest sums and with ragged edges" {
  (x, y) =
    each((-32_768, -32_768), (-32_768, 32_767), (32_767, 32_767), (32_767, 255), (-8192, 8192))
  (rows, depth, columns) = each((9, 32, 32), (16, 16, 16), (8, 17, 31), (3, 1, 17))
  a = store(
    filled(rows, depth, x),
    each(:by_rows, :spaced_rows, :backward),
    i16(99),
    entry => i16(entry),
  )
  b = store(filled(depth, columns, y), :spaced_rows, i16(99), entry => i16(entry))
  expect multiply(a.view(), b.view(), :packed) == filled(rows, columns, depth * x * y)
}

test "a small right operand may meet several bands of rows" {
  var rng = random.new(9)
  (left, right) = (sample(edit rng, 1030, 9, -9000, 30_000), sample(edit rng, 9, 3, -32_768, 9))
  expect multiply(left.view(), right.view(), :packed) == plain_product(left, right)
}

test "kept bytes of either sign multiply a single vector, on either side" {
  var rng = random.new(10)
  (rows, depth) = each((1, 1), (83, 67), (18, 2115))
  (kept_low, vector_low) = (each(-128, 0), each(-128, 0))
  kept = sample(edit rng, rows, depth, kept_low, kept_low + 255)
  vector = sample(edit rng, depth, 1, vector_low, vector_low + 255)
  expected = plain_product(kept, vector).entries

  (a, b) = (kept.view(), vector.view())
  expect panels.multiply_packed_left(panels.pack_left(a), b).entries == expected
  turned = panels.multiply_packed_right(b.transposed(), panels.pack_right(a.transposed()))
  expect turned == Matrix { rows: 1, columns: rows, entries: expected }
}

test "a stride that's never taken may be anything" {
  wild = each(Int.min_value(), Int.max_value(), 0)
  n: Size = each(1, 5, 20, 140)
  entries = List.filled(n, i8(-3))
  row = View.strided(entries, Layout { rows: 1, columns: n, row_stride: wild, column_stride: 1 })
  one = row.block(0, 0, 1, 1)
  expect_product(row, row.transposed(), filled(1, 1, 9 * n))
  expect_product(row.transposed(), one, filled(n, 1, 9))
  expect_product(one, row, filled(1, n, 9))
}

test "a tall view's rows may overlap" {
  signal = List.filled_by(140, i => u8(i * 37 % 256))
  tall = windows(signal, 136, 5)
  taps = Matrix { rows: 5, columns: 2, entries: [1, -1, 4, -2, 6, 0, 4, 2, 1, 1] }
  copied = Matrix { rows: 136, columns: 5, entries: tall.list().map(entry => Int(entry)) }
  expect_product(tall, taps.view(), plain_product(copied, taps))
}

type Stride = near(Offset) | skipping(Offset) | skipping_back(Offset)
type Offset = Int where -2 <= it <= 2

// A stride that skips goes over about `span` entries, so rows may overlap or leave gaps.
fn Stride.over(self, span: Int) -> Int {
  match self {
    :near(offset) => offset
    :skipping(offset) => span + offset
    :skipping_back(offset) => -span + offset
  }
}

// The storage starts and ends with one of the view's entries, so any read past it would panic.
fn tight(
  edit rng: Rng,
  rows: Size,
  columns: Size,
  strides: (Stride, Stride),
  width: ModestWidth,
) -> Stored<Int> {
  (row_stride, column_stride) = (strides.0.over(columns), strides.1.over(rows))
  (down, across) = (max(rows - 1, 0) * row_stride, max(columns - 1, 0) * column_stride)
  Stored {
    storage: width.sample(edit rng, 1, down.abs() + across.abs() + 1).entries,
    layout: Layout {
      rows,
      columns,
      row_stride,
      column_stride,
      offset: -min(down, 0) - min(across, 0),
    },
  }
}

// The proofs are about calls that return, so this is what shows that they do.
test "any strides give the plain result, with no storage to spare" (
  sides: (Extent, Extent, Extent),
  is_tall: Bool,
  strides: ((Stride, Stride), (Stride, Stride)),
  widths: (ModestWidth, ModestWidth),
  seed: u32,
) {
  var rng = random.new(seed)
  rows = if is_tall { sides.0 + 120 } else { Int(sides.0) }
  (depth, columns) = if is_tall {
    (sides.1 % 10, sides.2 % 10)
  } else {
    (Int(sides.1), Int(sides.2))
  }

  a = tight(edit rng, rows, depth, strides.0, widths.0)
  b = tight(edit rng, depth, columns, strides.1, widths.1)
  expect_product(a.view(), b.view(), plain_product(a.matrix(), b.matrix()))

  // Narrow types have paths of their own, and are accepted by their types' ranges.
  bytes = Stored { storage: a.storage.map(entry => u8.wrap(entry)), layout: a.layout }
  words = Stored { storage: b.storage.map(entry => i16.wrap(entry)), layout: b.layout }
  expect_product(bytes.view(), words.view(), plain_product(bytes.matrix(), words.matrix()))
}

test "a transform may do all of its rows in groups" {
  var rng = random.new(11)
  (left, right) = (sample(edit rng, 128, 3, 0, 255), sample(edit rng, 3, 8, -128, 127))
  a = store(left, :by_rows, u8(99), entry => u8(entry))
  expect multiply(a.view(), right.view(), :direct) == plain_product(left, right)
}
