// Checks that a large, wide product keeps about as many cores busy as its transpose does, which is
// tall and easy to share. It compares the two, so that it also passes on a small or busy machine.

import panels { Entry, Matrix, View }
import random
import unix

// Rows are shared eight at a time, so 40 of them can only keep 2.5 cores busy, of four.
const min_share = 0.6
const max_tries = 40

fn main() {
  check_shape(64, 200, 100_000, i8(1), u8(1))
  check_shape(64, 147, 50_176, i8(1), u8(1))
  check_shape(32, 27, 200_000, i8(1), u8(1))

  var rng = random.new(1)
  for most_rows in [40, 64, 100, 128, 200, 512] {
    for most_depth in [16, 128, 1024] {
      rows = Size(rng.between(max(32, most_rows / 2), most_rows))
      depth = Size(rng.between(1, most_depth))
      columns = Size(8_000_000 / (rows + depth / 4))
      check_shape(rows, depth, columns, i8(1), u8(1))
      check_shape(rows, depth, columns / 2, i32(1 << 20), i16(1000))
    }
  }
}

fn check_shape<A: Entry, B: Entry>(rows: Size, depth: Size, columns: Size, x: A, y: B) {
  (xs, ys) = (List.filled(rows * depth, x), List.filled(depth * columns, y))
  (left, right) = (View.row_major(xs, rows, depth), View.column_major(ys, depth, columns))
  check_cores(left, right, "neither", () => panels.multiply(left, right, :packed))

  (kept_left, kept_right) = (panels.pack_left(left), panels.pack_right(right))
  check_cores(left, right, "the left", () => panels.multiply_packed_left(kept_left, right))
  check_cores(left, right, "the right", () => panels.multiply_packed_right(left, kept_right))
  check_cores(left, right, "both", () => panels.multiply_packed(kept_left, kept_right))
}

// Other work on the machine can spoil a try, so one good one is enough.
fn check_cores<A: Entry, B: Entry, E>(
  left: View<A>,
  right: View<B>,
  kept: Str,
  product: fn() -> Matrix fails E,
) fails E | panels.Refusal {
  for _ in 0..max_tries {
    tall = busy_cores(() => panels.multiply(right.transposed(), left.transposed(), :packed))
    if busy_cores(product) >= min_share * tall { return }
  }

  Log.line("{left.rows()} x {left.columns()} x {right.columns()}, with {kept} kept")
  panic("too many idle cores")
}

fn busy_cores<E>(product: fn() -> Matrix fails E) -> F64 fails E {
  (start, used) = (Clock.monotonic(), cpu_micros())
  for _ in 0..4 { _ = product() }
  F64(cpu_micros() - used) / F64((Clock.monotonic() - start).micros())
}

fn cpu_micros() -> Int {
  :ok(user, system, _) = Process.resource_usage() else panic("the time used is known")
  user + system
}
