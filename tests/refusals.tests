import panels { Entry, Layout, Matrix, Refusal, Scaling, View, multiply }
import ./support/model { filled, plain_product }
import ./support/refusal { refusal_of }
import ./support/vast { Stride, vast_side, vast_square }

fn expect_refused(left: Matrix, right: Matrix, reason: Refusal) {
  (a, b) = (left.view(), right.view())
  (packed_a, packed_b) = (panels.pack_left(a), panels.pack_right(b))
  expect refusal_of(() => panels.plan(a, b)) == reason
  expect refusal_of(() => multiply(a, b)) == reason
  for route in panels.Route.all { expect refusal_of(() => multiply(a, b, route)) == reason }
  expect refusal_of(() => panels.multiply_packed_left(packed_a, b)) == reason
  expect refusal_of(() => panels.multiply_packed_right(a, packed_b)) == reason
  expect refusal_of(() => panels.multiply_packed(packed_a, packed_b)) == reason
}

test "shapes have to agree, even if they'd be padded to the same depth" {
  expect_refused(filled(2, 3, 1), filled(each(0, 2, 4), 2, 1), :shapes_differ)
}

test "a sum that's one past 64 bits is refused" {
  expect_refused(filled(2, 32, 1 << 29), filled(32, 2, 1 << 29), :could_overflow)
  expect_refused(filled(1, 1, Int.min_value()), filled(1, 1, -1), :could_overflow)
}

test "ranges that could overflow are refused, though these entries would cancel" {
  left = Matrix { rows: 1, columns: 2, entries: [1 << 62, -(1 << 62)] }
  expect_refused(left, filled(2, 1, 1), :could_overflow)
}

test "a product that no list could hold is refused" {
  expect_refused(filled(1 << 40, 0, 1), filled(0, 1 << 40, 1), :too_large)
}

test "a huge view of one repeated entry is refused without being read through" {
  entry = [i8(1)]
  view =
    View.strided(entry, Layout { rows: 1 << 40, columns: 1 << 40, row_stride: 0, column_stride: 0 })
  expect multiply(view, view) fails :too_large
}

test "a request that its types' ranges would refuse is judged by its entries" {
  ones = [i8(1), 0]
  wide = [Int.max_value() / 2, 0]
  (row, column) = (View.row_major(ones, 1, 2), View.row_major(wide, 2, 1))
  expect multiply(row, column).entries == [wide[0]]
  expect panels.multiply_packed_right(row, panels.pack_right(column)).entries == [wide[0]]

  kept = panels.pack_left(column.transposed())
  expect panels.multiply_packed_left(kept, row.transposed()).entries == [wide[0]]
}

type Depth = Int where 1 <= it <= 40
type Bits = Int where 0 <= it <= 56

test "the last entry that fits is accepted, and the next is refused" (
  depth: Depth,
  bits: Bits,
  is_negative: Bool,
) {
  x = (1 << bits) + 1
  (limit, step) = if is_negative { (Int.min_value(), -1) } else { (Int.max_value(), 1) }
  (left, right) = (filled(2, depth, x), filled(depth, 2, limit / depth / x))
  (a, b) = (left.view(), right.view())
  expected = plain_product(left, right)
  for route in panels.Route.all { expect multiply(a, b, route) == expected }
  expect panels.multiply_packed(panels.pack_left(a), panels.pack_right(b)) == expected

  expect_refused(left, filled(depth, 2, right.entries[0] + step), :could_overflow)
}

test "the first of several refusals is given" {
  entry = [Int.max_value()]
  layout = Layout { rows: 1 << 40, columns: 2, row_stride: 0, column_stride: 0 }
  tall = View.strided(entry, layout)
  expect multiply(tall, tall) fails :shapes_differ
  expect multiply(tall, tall.transposed()) fails :too_large
  expect multiply(tall.transposed(), tall) fails :could_overflow
}

test "sliding windows are refused for their shape without being read through" {
  (windows, too_short) = (vast_square(i32(1)), List.filled(vast_side - 1, i32(1)))
  expect multiply(windows.view(), View.row_major(too_short, vast_side - 1, 1)) fails :shapes_differ
}

type Misfit = too_shallow | too_deep | too_wide

fn expect_refused_unread<T: Entry>(entry: T, strides: (Stride, Stride), misfit: Misfit) {
  stored = vast_square(entry, strides)
  (vast, n) = (stored.view(), vast_side)
  (rows, columns, reason) = match misfit {
    :too_shallow => (n - 1, 1, Refusal.shapes_differ)
    :too_deep => (n + 1, 1, Refusal.shapes_differ)
    :too_wide => (n, 1 << 29, Refusal.too_large)
  }

  zero = [0]
  right = View.strided(zero, Layout { rows, columns, row_stride: 0, column_stride: 0 })
  expect refusal_of(() => panels.plan(vast, right)) == reason
  expect refusal_of(() => multiply(vast, right)) == reason
  expect refusal_of(() => panels.multiply_packed_right(vast, panels.pack_right(right))) == reason

  left = right.transposed()
  expect refusal_of(() => panels.plan(left, vast)) == reason
  expect refusal_of(() => multiply(left, vast)) == reason
  expect refusal_of(() => panels.multiply_packed_left(panels.pack_left(left), vast)) == reason
}

test "no call reads an operand through when the shapes alone refuse it" (
  strides: (Stride, Stride),
  misfit: Misfit,
) {
  expect_refused_unread(u8(1), strides, misfit)
  expect_refused_unread(i16(1), strides, misfit)
  expect_refused_unread(i32(1), strides, misfit)
}

fn wording_of<T, E: Shown>(attempt: fn() -> T fails E) -> Text {
  refusal_of(attempt).map(reason => "{reason}") else "accepted"
}

test "refusals are shown in plain words" {
  entries: List<i8> = [1, 2, 3, 4, 5, 6]
  a = View.row_major(entries, 2, 3)
  expect wording_of(() => multiply(a, a))
    == "the left matrix needs as many columns as the right one has rows"
  expect wording_of(() => panels.multiply_scaled<u8>(a, a.transposed(), Scaling { least: -1 }))
    == "a list of settings has the wrong length, or a scale or bound is out of range"
  expect wording_of(() => View.row_major(entries, 2, 2))
    == "the storage doesn't hold exactly rows times columns entries"

  var kept = panels.pack_left(a)
  row = a.block(0, 0, 1, 3)
  expect wording_of(() => kept.replace_row(2, row)) == "the kept operand has no such row or column"
}
