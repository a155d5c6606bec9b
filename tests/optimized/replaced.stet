// Checks replacements and shrinking in a large table, on the real instructions and threads, and how
// long things take.

import panels { Range, Scaling, View }
import random
import ../support/timing { best_seconds }

const rows = 100_000
const depth = 256
const max_tries = 10

fn main() {
  check_every_row()
  check_widening()
  check_times()
  check_shrinking()
}

fn check_every_row() {
  entries = List.filled_by(rows * depth, n => i8(n / depth % 100))
  table = View.row_major(entries, rows, depth)
  var left = panels.pack_left(table), right = panels.pack_right(table.transposed())
  for i in 0..rows {
    row = List.filled(depth, i8((i + 1) % 100))
    left.replace_row(i, View.row_major(row, 1, depth))
    right.replace_column(i, View.row_major(row, depth, 1))
  }

  ones = List.filled(depth, i8(1))
  sums = panels.multiply_packed_left(left, View.row_major(ones, depth, 1)).entries
  is_right = [sums[0], sums[98], sums[99], sums[99_999]] == [256, 25_344, 0, 0]
    and sums == List.filled_by(rows, i => depth * ((i + 1) % 100))
    and panels.multiply_packed_right(View.row_major(ones, 1, depth), right).entries == sums
  if not is_right { panic("a wrong product once every row is replaced") }
}

// The table starts as zeros, and goes through every format. In the end its widest row is taken out.
fn check_widening() {
  (height, width, columns) = (1100, 2051, 240)
  var rng = random.new(1), entries = List.filled(height * width, 0)
  var left = panels.pack_left(View.row_major(entries, height, width))
  var right = panels.pack_right(View.column_major(entries, width, height))
  queries = List.filled_by(width * columns, _ => rng.between(-1, 1))
  (ys, xs) = (View.row_major(queries, width, columns), View.column_major(queries, columns, width))
  settings = Scaling { left_zero: 1, right_zero: 1 }
  for (row, low, high) in [
    (0, 0, 127),
    (1099, 0, 255),
    (63, -32_768, 32_767),
    (64, -(1 << 30), 1 << 30),
    (500, -(1 << 46), 1 << 46),
    (500, -(1 << 49), 1 << 49),
    (500, 0, 0),
  ] {
    for edit entry in entries.chunk(row, width) { entry = rng.between(low, high) }
    table = View.row_major(entries, height, width)
    left.replace_row(row, table.block(row, 0, 1, width))
    right.replace_column(row, table.block(row, 0, 1, width).transposed())

    (plain, scaled) = (panels.multiply(table, ys), panels.multiply_scaled<Int>(table, ys, settings))
    is_right = left.summary().range == table.range()
      and right.summary().range == table.range()
      and panels.multiply_packed_left(left, ys) == plain
      and panels.multiply_packed_right(xs, right).entries == plain.view().transposed().list()
      and panels.multiply_scaled_packed_left<Int>(left, ys, settings) == scaled
      and panels.multiply_scaled_packed_right<Int>(xs, right, settings).entries
        == scaled.view().transposed().list()
    if not is_right { panic("a wrong answer after a row from {low} to {high}") }
  }
}

fn check_times() {
  var rng = random.new(1)
  entries = List.filled_by(rows * depth, _ => i8.wrap(rng.next()))
  others = List.filled_by(rows * depth, _ => i8.wrap(rng.next()))
  table = View.row_major(entries, rows, depth)
  var left = panels.pack_left(table), right = panels.pack_right(table.transposed())
  left_us = 1e6 * best_seconds(max_tries, rows, () => panels.pack_left(table).rows())
  right_us =
    1e6 * best_seconds(max_tries, rows, () => panels.pack_right(table.transposed()).columns())

  check_time("rows", left_us, i => {
    left.replace_row(i, View.row_major(others.chunk(i, depth), 1, depth))
  })

  check_time("columns", right_us, i => {
    right.replace_column(i, View.row_major(others.chunk(i, depth), depth, 1))
  })

  // A row that's too wide for bytes mustn't have the table packed again each time that it returns.
  wide = List.filled(depth, i16(1000))
  check_time("a wide row and a narrow one in turn", left_us, i => {
    if i % 2 == 0 {
      left.replace_row(7, View.row_major(wide, 1, depth))
    } else {
      left.replace_row(7, View.row_major(others.chunk(i, depth), 1, depth))
    }
  })

  if left.summary().range != (Range { low: -128, high: 127 }) { panic("a wrong range") }
}

// A row is marked with the greatest Int, and then put back.
fn check_shrinking() {
  entries = List.filled_by(rows * depth, n => i8(n / depth % 100))
  table = View.row_major(entries, rows, depth)
  (fresh_left, fresh_right) = (panels.pack_left(table), panels.pack_right(table.transposed()))
  var left = panels.pack_left(table), right = panels.pack_right(table.transposed())
  for entry in [Int.max_value(), 77] {
    row = List.filled(depth, entry)
    left.replace_row(77, View.row_major(row, 1, depth))
    right.replace_column(77, View.row_major(row, depth, 1))
  }

  left.shrink_to_fit()
  right.shrink_to_fit()

  ones = List.filled(depth, i8(1))
  query = View.row_major(ones, depth, 1)
  check_query(
    () => panels.multiply_packed_left(left, query).entries,
    () => panels.multiply_packed_left(fresh_left, query).entries,
  )
  check_query(
    () => panels.multiply_packed_right(query.transposed(), right).entries,
    () => panels.multiply_packed_right(query.transposed(), fresh_right).entries,
  )
}

fn check_query(
  shrunk: fn() -> List<Int> fails panels.Refusal,
  fresh: fn() -> List<Int> fails panels.Refusal,
) {
  sums = shrunk()
  if [sums[0], sums[77], sums[99_999]] != [0, 19_712, 25_344] or sums != fresh() {
    panic("a wrong product after shrinking")
  }

  for _ in 0..max_tries {
    shrunk_us = 1e6 * best_seconds(max_tries, rows, () => shrunk().size)
    fresh_us = 1e6 * best_seconds(max_tries, rows, () => fresh().size)
    Console.print("a query: {shrunk_us.to_fixed(0)} µs shrunk, and {fresh_us.to_fixed(0)} µs fresh")
    if shrunk_us <= 2.0 * fresh_us { return }
  }

  panic("a shrunk table is too slow")
}

// Other work on the machine can spoil a try, so one good one is enough.
fn check_time<E>(title: Str, pack_us: F64, replace: fn(Int) fails E) fails E {
  for _ in 0..max_tries {
    start = Clock.monotonic()
    for i in 0..rows { replace(i) }
    each_us = 1e6 * (Clock.monotonic() - start).float_seconds() / F64(rows)
    Console.print("{title}: {each_us.to_fixed(2)} µs each, and {pack_us.to_fixed(0)} µs to pack")
    if each_us < pack_us / 100.0 { return }
  }

  panic("a replacement is too slow")
}
