import panels {
  Layout, Matrix, PackedLeft, Range, Scaling, Summary, View, multiply_packed, multiply_packed_left,
  multiply_packed_right, pack_left, pack_right,
}
import ./model { filled }

const a = Matrix<i8> { rows: 3, columns: 3, entries: [1, 2, 3, 4, 5, 6, -9, 0, 9] }
const b = Matrix { rows: 3, columns: 2, entries: [1, 0, 0, 1, 1, 1] }

fn expect_product(kept: PackedLeft, right: Matrix, entries: [Int]) {
  expect multiply_packed_left(kept, right.view()).entries == entries
  expect multiply_packed(kept, pack_right(right.view())).entries == entries
}

test "plain and scaled products use a replaced row, however often it's replaced" {
  var kept = pack_left(a.view())
  expect_product(kept, b, [4, 5, 10, 11, 0, 9])

  kept.replace_row(1, View.row_major([i8(7), -8, 2], 1, 3))
  expect_product(kept, b, [4, 5, 9, -6, 0, 9])

  settings = Scaling { right_zero: 1, output_zero: 10 }
  scaled = panels.multiply_scaled_packed_left<u8>(kept, b.view(), settings)
  expect scaled.entries == [8, 9, 18, 3, 10, 19]
  expect panels.multiply_scaled_packed<u8>(kept, pack_right(b.view()), settings) == scaled

  backward = Layout { rows: 1, columns: 3, row_stride: 0, column_stride: -2, offset: 4 }
  kept.replace_row(1, View.strided([3, 0, 2, 0, 1], backward))
  expect_product(kept, b, [4, 5, 4, 5, 0, 9])

  kept.replace_row(1, View.row_major([4, 5, 6], 1, 3))
  expect_product(kept, b, [4, 5, 10, 11, 0, 9])
}

test "a column of a right operand is replaced" {
  var kept = pack_right(View.row_major([u8(0), 1, 2, 255, 3, 4], 2, 3))
  kept.replace_column(2, View.row_major([10, 20], 2, 1))
  left = Matrix { rows: 2, columns: 2, entries: [1, 2, 3, -1] }
  expect multiply_packed_right(left.view(), kept).entries == [510, 7, 50, -255, 0, 10]
  expect multiply_packed(pack_left(left.view()), kept).entries == [510, 7, 50, -255, 0, 10]
  expect (kept.rows(), kept.columns()) == (2, 3)
}

test "the last row of a ragged strip is replaced in every slab" {
  entries = List.filled_by(70 * 2051, n => i16(1000 * (n / 2051 % 10)))
  var kept = pack_left(View.row_major(entries, 70, 2051))
  kept.replace_row(69, filled(1, 2051, 500).view())
  product = multiply_packed_left(kept, filled(2051, 1, 1).view())
  expect product.entries[67..] == [14_357_000, 16_408_000, 1_025_500]
  expect (kept.rows(), kept.columns()) == (70, 2051)
}

test "a missing row or column is refused before a wrong shape, and nothing changes" {
  var left = pack_left(a.view()), right = pack_right(a.view().transposed())
  (whole, short, turned) = (filled(1, 3, 1000), filled(1, 2, 1000), filled(3, 1, 1000))
  for number in [3, -1, Int.min_value(), Int.max_value()] {
    for entries in [whole.view(), short.view()] {
      expect left.replace_row(number, entries) fails :outside_operand
      expect right.replace_column(number, entries.transposed()) fails :outside_operand
    }
  }

  // The last has 2^40 entries, so a call that read them would run out of time.
  signal = List.filled(1 << 21, 1)
  windows = Layout { rows: 1 << 20, columns: 1 << 20, row_stride: 1, column_stride: 1 }
  for entries in [
    short.view(),
    turned.view(),
    b.view().transposed(),
    View.strided(signal, windows),
  ] {
    expect left.replace_row(0, entries) fails :wrong_shape
    expect right.replace_column(0, entries.transposed()) fails :wrong_shape
  }

  expect_product(left, b, [4, 5, 10, 11, 0, 9])
  expect multiply_packed_right(b.view().transposed(), right).entries == [4, 10, 0, 5, 11, 9]
  summary = Summary { rows: 3, columns: 3, range: Range { low: -9, high: 9 } }
  expect left.summary() == summary and right.summary() == summary
}

test "an operand with no rows has none to replace, and one of depth zero takes an empty view" {
  var none_tall = pack_left(filled(0, 3, 1).view())
  expect none_tall.replace_row(0, filled(1, 3, 1).view()) fails :outside_operand

  var left = pack_left(filled(2, 0, 1).view())
  left.replace_row(1, filled(1, 0, 1).view())
  expect left.replace_row(1, filled(0, 0, 1).view()) fails :wrong_shape
  expect_product(left, filled(0, 2, 1), [0, 0, 0, 0])

  var right = pack_right(filled(0, 1 << 50, 1).view())
  right.replace_column(1 << 49, filled(0, 1, 1).view())
  expect right.summary() == Summary { rows: 0, columns: 1 << 50, range: Range { low: 0, high: 0 } }
}

test "a replacement copies its entries, and leaves a copy of the operand alone" {
  var kept = pack_left(a.view()), entries: List<i8> = [7, -8, 2]
  before = kept
  kept.replace_row(1, View.row_major(entries, 1, 3))
  entries.fill(0)
  expect_product(kept, b, [4, 5, 9, -6, 0, 9])
  expect_product(before, b, [4, 5, 10, 11, 0, 9])
}
