import panels {
  Entry, Layout, Matrix, PackedLeft, PackedRight, Range, Scale, Scaling, Summary, View,
  multiply_packed, multiply_packed_left, multiply_packed_right, pack_left, pack_right,
}
import random { Rng }
import ./support/model {
  Arrangement, Width, filled, plain_product, sample, store, store_ints, with_row,
}
import ./support/scaled_model { scaled_product }
import ./support/vast { vast_square }

const a = Matrix<i8> { rows: 3, columns: 3, entries: [1, 2, 3, 4, 5, 6, -9, 0, 9] }
const b = Matrix { rows: 3, columns: 2, entries: [1, 0, 0, 1, 1, 1] }

fn expect_product(kept: PackedLeft, right: Matrix, entries: [Int]) {
  expect multiply_packed_left(kept, right.view()).entries == entries
  expect multiply_packed(kept, pack_right(right.view())).entries == entries
}

test "plain and scaled products use a replaced row, however often it's replaced" {
  var kept = pack_left(a.view())
  expect_product(kept, b, [4, 5, 10, 11, 0, 9])

  kept.replace_row(1, View.row_major([i8(7), -8, 2], 1, 3))
  expect_product(kept, b, [4, 5, 9, -6, 0, 9])

  settings = Scaling { right_zero: 1, output_zero: 10 }
  scaled = panels.multiply_scaled_packed_left<u8>(kept, b.view(), settings)
  expect scaled.entries == [8, 9, 18, 3, 10, 19]
  expect panels.multiply_scaled_packed<u8>(kept, pack_right(b.view()), settings) == scaled

  backward = Layout { rows: 1, columns: 3, row_stride: 0, column_stride: -2, offset: 4 }
  kept.replace_row(1, View.strided([3, 0, 2, 0, 1], backward))
  expect_product(kept, b, [4, 5, 4, 5, 0, 9])

  kept.replace_row(1, View.row_major([4, 5, 6], 1, 3))
  expect_product(kept, b, [4, 5, 10, 11, 0, 9])
}

test "a column of a right operand is replaced" {
  var kept = pack_right(View.row_major([u8(0), 1, 2, 255, 3, 4], 2, 3))
  kept.replace_column(2, View.row_major([10, 20], 2, 1))
  left = Matrix { rows: 2, columns: 2, entries: [1, 2, 3, -1] }
  expect multiply_packed_right(left.view(), kept).entries == [510, 7, 50, -255, 0, 10]
  expect multiply_packed(pack_left(left.view()), kept).entries == [510, 7, 50, -255, 0, 10]
  expect (kept.rows(), kept.columns()) == (2, 3)
}

test "the last row of a ragged strip is replaced in every slab" {
  entries = List.filled_by(70 * 2051, n => i16(1000 * (n / 2051 % 10)))
  var kept = pack_left(View.row_major(entries, 70, 2051))
  kept.replace_row(69, filled(1, 2051, 500).view())
  product = multiply_packed_left(kept, filled(2051, 1, 1).view())
  expect product.entries[67..] == [14_357_000, 16_408_000, 1_025_500]
  expect (kept.rows(), kept.columns()) == (70, 2051)
}

test "a missing row or column is refused before a wrong shape, and nothing changes" {
  var left = pack_left(a.view()), right = pack_right(a.view().transposed())
  (whole, short, turned) = (filled(1, 3, 1000), filled(1, 2, 1000), filled(3, 1, 1000))
  for number in [3, -1, Int.min_value(), Int.max_value()] {
    for entries in [whole.view(), short.view()] {
      expect left.replace_row(number, entries) fails :outside_operand
      expect right.replace_column(number, entries.transposed()) fails :outside_operand
    }
  }

  vast = vast_square(1)
  for entries in [short.view(), turned.view(), b.view().transposed(), vast.view()] {
    expect left.replace_row(0, entries) fails :wrong_shape
    expect right.replace_column(0, entries.transposed()) fails :wrong_shape
  }

  expect_product(left, b, [4, 5, 10, 11, 0, 9])
  expect multiply_packed_right(b.view().transposed(), right).entries == [4, 10, 0, 5, 11, 9]
  summary = Summary { rows: 3, columns: 3, range: Range { low: -9, high: 9 } }
  expect left.summary() == summary and right.summary() == summary
}

test "an operand with no rows has none to replace, and one of depth zero takes an empty view" {
  var none_tall = pack_left(filled(0, 3, 1).view())
  expect none_tall.replace_row(0, filled(1, 3, 1).view()) fails :outside_operand

  var left = pack_left(filled(2, 0, 1).view())
  left.replace_row(1, filled(1, 0, 1).view())
  expect left.replace_row(1, filled(0, 0, 1).view()) fails :wrong_shape
  expect_product(left, filled(0, 2, 1), [0, 0, 0, 0])

  var right = pack_right(filled(0, 1 << 50, 1).view())
  right.replace_column(1 << 49, filled(0, 1, 1).view())
  expect right.summary() == Summary { rows: 0, columns: 1 << 50, range: Range { low: 0, high: 0 } }
}

test "a replacement copies its entries, and leaves a copy of the operand alone" {
  var kept = pack_left(a.view()), entries: List<i8> = [7, -8, 2]
  before = kept
  kept.replace_row(1, View.row_major(entries, 1, 3))
  entries.fill(0)
  expect_product(kept, b, [4, 5, 9, -6, 0, 9])
  expect_product(before, b, [4, 5, 10, 11, 0, 9])
}

// One matrix: plain, kept on the left, and transposed and kept on the right.
type Table { plain: Matrix, left: PackedLeft, right: PackedRight }

fn table_of(plain: Matrix) -> Table {
  Table { plain, left: pack_left(plain.view()), right: pack_right(plain.view().transposed()) }
}

fn Table.replace<T: Entry>(edit self, row: Size, entries: View<T>) {
  @plain = with_row(@plain, row, entries.list().map(entry => entry.int()))
  @left.replace_row(row, entries)
  @right.replace_column(row, entries.transposed())
}

fn Table.shrink(edit self) {
  @left.shrink_to_fit()
  @right.shrink_to_fit()
}

// Tries all six calls. Those with the table on the right give the transposed product.
fn Table.expect_products(self, partner: Matrix) {
  (low, high) = (@plain.entries.min() else 0, @plain.entries.max() else 0)
  summary = Summary { rows: @plain.rows, columns: @plain.columns, range: Range { low, high } }
  expect @left.summary() == summary
  expect @right.summary() == Summary { ..summary, rows: @plain.columns, columns: @plain.rows }

  (ys, xs) = (partner.view(), partner.view().transposed())
  expected = plain_product(@plain, partner)
  turned = expected.view().transposed().list()
  expect multiply_packed_left(@left, ys) == expected
  expect multiply_packed(@left, pack_right(ys)) == expected
  expect multiply_packed_right(xs, @right).entries == turned
  expect multiply_packed(pack_left(xs), @right).entries == turned

  settings = Scaling { left_zero: 3, right_zero: 3 }
  scaled = scaled_product(@plain, partner, settings, Int.min_value(), Int.max_value())
  expect panels.multiply_scaled_packed_left<Int>(@left, ys, settings) == scaled
  expect panels.multiply_scaled_packed<Int>(@left, pack_right(ys), settings) == scaled
  expect panels.multiply_scaled_packed_right<Int>(xs, @right, settings).entries
    == scaled.view().transposed().list()
}

fn Table.expect_overflow(self, partner: Matrix) {
  (ys, xs) = (partner.view(), partner.view().transposed())
  expect multiply_packed_left(@left, ys) fails :could_overflow
  expect multiply_packed_right(xs, @right) fails :could_overflow
  expect multiply_packed(@left, pack_right(ys)) fails :could_overflow
  expect panels.multiply_scaled_packed_left<Int>(@left, ys, Scaling {}) fails :could_overflow
  expect panels.multiply_scaled_packed_right<Int>(xs, @right, Scaling {}) fails :could_overflow
  expect panels.multiply_scaled_packed<Int>(pack_left(xs), @right, Scaling {}) fails :could_overflow
}

// The new entries have the type that suits their width, with junk between them.
fn Table.replace_any(edit self, edit rng: Rng, width: Width, arrangement: Arrangement) {
  (row, entries) = (rng.below(@plain.rows), width.sample(edit rng, 1, @plain.columns))
  match width {
    :signed_bytes => @replace(row, store(entries, arrangement, i8(99), n => i8(n)).view())
    :unsigned_bytes => @replace(row, store(entries, arrangement, u8(99), n => u8(n)).view())
    :signed_words => @replace(row, store(entries, arrangement, i16(99), n => i16(n)).view())
    :unsigned_words => @replace(row, store(entries, arrangement, u16(99), n => u16(n)).view())
    :signed_32 => @replace(row, store(entries, arrangement, i32(99), n => i32(n)).view())
    :unsigned_32 => @replace(row, store(entries, arrangement, u32(99), n => u32(n)).view())
    else => @replace(row, store_ints(entries, arrangement).view())
  }
}

type Rows = Int where 1 <= it <= 70
type Depth = Int where 0 <= it <= 9
type Changes = List<(Width, Arrangement, Bool)> where it.size <= 6

test "after any replacements and shrinking, products are those of the entries that it has now" (
  rows: Rows,
  depth: Depth,
  first: Width,
  changes: Changes,
  seed: u64,
) {
  var rng = random.new(seed)
  var table = table_of(first.sample(edit rng, rows, depth))
  for (width, arrangement, shrinks) in changes {
    table.replace_any(edit rng, width, arrangement)
    if shrinks { table.shrink() }
    limit = if rng.below(2) == 0 { 127 } else { 1000 }
    table.expect_products(sample(edit rng, depth, 1 + rng.below(2), -limit, limit))
  }
}

test "panels of any width take a row of any other, and then the old one back" {
  var rng = random.new(1)
  (first, next) = (each(Width.all), each(Width.all))
  original = first.sample(edit rng, 17, 5)
  var table = table_of(original)

  // With 16 columns, entries of up to 26 bits are cut in halves.
  limit = if max(first.high, next.high) <= Width.halves.high { 1 << 20 } else { 127 }
  partners = [sample(edit rng, 5, 1, 0, 255), sample(edit rng, 5, 16, -limit, limit)]
  for entries in [next.sample(edit rng, 1, 5).view(), original.view().block(16, 0, 1, 5)] {
    table.replace(16, entries)
    for partner in partners { table.expect_products(partner) }
  }
}

test "a deep operand is widened one format after another" {
  var rng = random.new(1)
  var table = table_of(filled(3, 2051, 0))
  for width in [Width.small, :unsigned_bytes, :signed_bytes, :halves, :unsigned_32, :four_digits] {
    table.replace_any(edit rng, width, :by_rows)
    table.expect_products(sample(edit rng, 2051, 1, -3, 3))
  }
}

test "a product is refused for overflow only while the huge entry is there" {
  (huge, row) = (each(Int.max_value(), Int.min_value()), each(0, 64))
  (with_huge, without) = (with_row(filled(65, 2, 1), row, [1, huge]), filled(65, 2, 1))
  partner = filled(2, 1, 1 << 60)
  var table = table_of(each(with_huge, without))
  for _ in 0..2 {
    table.replace(row, with_huge.view().block(row, 0, 1, 2))
    table.expect_overflow(partner)

    // Another row's replacement doesn't hide it.
    table.replace(1, filled(1, 2, 0).view())
    table.expect_overflow(partner)

    table.replace(row, filled(1, 2, 2).view())
    table.expect_products(partner)
  }
}

test "an operand whose rows all become zeros accepts any partner" {
  var table = table_of(filled(2, 2, 1 << 40))
  for row in 0..2 { table.replace(row, filled(1, 2, 0).view()) }

  partner = filled(2, 1, Int.max_value())
  expect multiply_packed_left(table.left, partner.view()).entries == [0, 0]
  expect multiply_packed_right(partner.view().transposed(), table.right).entries == [0, 0]
  table.expect_products(filled(2, 1, 7))
}

test "a shrunk operand keeps its entries, and takes more replacements" {
  var kept = pack_left(View.row_major([i8(1), 2, 3, 4], 2, 2))
  ones = filled(2, 1, 1)
  kept.replace_row(1, View.row_major([1000, -5], 1, 2))
  kept.shrink_to_fit()
  expect_product(kept, ones, [3, 995])
  expect kept.summary().range == Range { low: -5, high: 1000 }

  for row in 0..2 { kept.replace_row(row, filled(1, 2, 0).view()) }
  kept.shrink_to_fit()
  expect_product(kept, ones, [0, 0])

  kept.replace_row(0, View.row_major([7, 300], 1, 2))
  expect_product(kept, ones, [307, 0])
}

test "an empty operand keeps its shape when it's shrunk" {
  (rows, depth) = each((0, 3), (3, 0))
  var table = table_of(filled(rows, depth, 1))
  table.shrink()
  expect (table.left.rows(), table.left.columns()) == (rows, depth)
  expect (table.right.rows(), table.right.columns()) == (depth, rows)
  table.expect_products(filled(depth, 2, 1))
}

test "shrinking neither lifts a refusal nor adds one" {
  var table = table_of(filled(65, 2, 1))
  partner = filled(2, 1, 1 << 60)
  table.replace(64, filled(1, 2, Int.max_value()).view())
  table.shrink()
  table.expect_overflow(partner)

  table.replace(64, filled(1, 2, 2).view())
  table.shrink()
  table.expect_products(partner)
}

test "a copy keeps its wide column when the original's is replaced and shrunk" {
  var original = pack_right(View.row_major([i8(1), 2, 3, 4], 2, 2))
  repeated = Layout { rows: 2, columns: 1, row_stride: 0, column_stride: 0 }
  original.replace_column(0, View.strided([70_000], repeated))
  copied = original
  original.replace_column(0, View.row_major([-1, 5], 2, 1))
  original.shrink_to_fit()

  row = Matrix { rows: 1, columns: 2, entries: [2, 3] }
  expect multiply_packed_right(row.view(), original).entries == [13, 16]
  expect original.summary().range == Range { low: -1, high: 5 }
  expect multiply_packed_right(row.view(), copied).entries == [350_000, 16]
  expect copied.summary().range == Range { low: 2, high: 70_000 }

  // The original's entries are ties, from 2.5 and 1.5.
  scale = Scale { multiplier: 1, shift: 1 }
  settings = Scaling { left_zero: 1, right_zero: 2, bias: :per_column([2, -1]), scale: :all(scale) }
  expect panels.multiply_scaled_packed_right<i8>(row.view(), original, settings).entries == [2, 2]
  expect panels.multiply_scaled_packed_right<i8>(row.view(), copied, settings).entries == [127, 2]
}

test "a zero point gets a product refused only while the huge entry is there" {
  var kept = pack_left(View.row_major([1, 2], 2, 1))
  (one, settings) = (filled(1, 1, 1), Scaling { right_zero: 1 << 30 })
  kept.replace_row(1, filled(1, 1, 1 << 40).view())
  expect_product(kept, one, [1, 1 << 40])
  expect panels.multiply_scaled_packed_left<Int>(kept, one.view(), settings) fails :could_overflow

  kept.replace_row(1, filled(1, 1, 2).view())
  expect panels.multiply_scaled_packed_left<Int>(kept, one.view(), settings).entries
    == [-1_073_741_823, -2_147_483_646]
}
