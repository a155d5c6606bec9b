import random

const six: [Int; 6] = [1, 2, 3, 4, 5, 6]

fn shown(view: View<Int>) -> Text {
  "{List.filled_by(view.rows(), row => List.filled_by(view.columns(), column => view.at(row, column)))}"
}

expect shown(View.row_major(six, 2, 3)) == "[[1, 2, 3], [4, 5, 6]]"
expect shown(View.column_major(six, 2, 3)) == "[[1, 3, 5], [2, 4, 6]]"
expect shown(View.row_major(six, 2, 3).transposed()) == "[[1, 4], [2, 5], [3, 6]]"

test "a dense view needs exactly its entries" {
  expect View.row_major(six, 2, each(2, 4, 1 << 56)) fails :wrong_size
  expect View.column_major(six, 1 << 56, 1 << 56) fails :wrong_size
}

test "strides may run backward or stand still" {
  backward = Layout { rows: 2, columns: 2, row_stride: -3, column_stride: -2, offset: 5 }
  expect shown(View.strided(six, backward)) == "[[6, 4], [3, 1]]"
  expect shown(View.strided(six, Layout { ..backward, row_stride: 0 })) == "[[6, 4], [6, 4]]"
  expect View.strided(six, Layout { ..backward, offset: each(4, 6) }) fails :outside_storage
}

test "a huge stride is refused only if it's ever taken" {
  row_stride = each(Int.min_value(), Int.max_value())
  one_row = Layout { rows: 1, columns: 2, row_stride, column_stride: 1, offset: 1 }
  expect shown(View.strided(six, one_row)) == "[[2, 3]]"
  expect shown(View.strided(six, one_row).block(1, 2, 0, 0)) == "[]"
  expect View.strided(six, Layout { ..one_row, rows: 3 }) fails :outside_storage
}

test "a block stays inside its view, even where the storage goes on" {
  view = View.row_major(six, 2, 3)
  expect shown(view.block(0, 1, 2, 2)) == "[[2, 3], [5, 6]]"
  expect shown(view.transposed().block(1, 1, 2, 1)) == "[[5], [6]]"
  expect view.block(0, 2, 1, 2) fails :outside_view
  expect view.transposed().block(2, 0, 2, 1) fails :outside_view
}

type Extent = Int where 0 <= it <= 70
type Stride = Int where -3 <= it <= 3

test "the range is that of the view's own entries" (
  rows: Extent,
  columns: Extent,
  gap: Stride,
  step: Stride,
  seed: u8,
) {
  var rng = random.new(seed)
  storage = List.filled_by(6000, _ => i16.wrap(rng.next()))
  layout = Layout { rows, columns, row_stride: columns + gap, column_stride: step, offset: 500 }
  view = View.strided(storage, layout)

  entries = List.filled_by(rows * columns, i => Int(view.at(i / columns, i % columns)))
  expected = Range { low: entries.min() else 0, high: entries.max() else 0 }
  expect view.range() == expected
  expect view.transposed().range() == expected
}

test "the range has a lone extreme entry, wherever it is" {
  var storage = [i8(1); 210]
  storage[each(0..210)] = -128
  expect View.row_major(storage, 3, 70).range() == Range { low: -128, high: 1 }
}

test "a scan in chunks finds a lone extreme entry in any of them" {
  var storage = List.filled(3 * scan_chunk + 300, i16(1))
  storage[each(0, scan_chunk - 37, scan_chunk, 2 * scan_chunk, storage.size - 1)] = 7
  expect View.row_major(storage, storage.size / 12, 12).range() == Range { low: 1, high: 7 }
}

test "a scan in chunks copes with one long row, and with more rows than its chunks would hold" {
  (rows, columns) = each((1, scan_chunk + 1), (max_scan_chunks + 1, scan_chunk))
  var storage = List.filled(rows + columns - 1, i16(1))
  storage[storage.size - 1] = 7
  view = View.strided(storage, Layout { rows, columns, row_stride: 1, column_stride: 1 })
  expect view.range() == Range { low: 1, high: 7 }
}

test "the loose range is the type's own only if the entries need about that much" {
  (entry, low, high) = each((i16(-16_385), -32_768, 32_767), (i16(16_383), 3, 16_383))
  var entries = [i16(3); 40]
  entries[1] = entry
  expect View.row_major(entries, 1, 40).loose_range() == Range { low, high }
}
