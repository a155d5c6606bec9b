// Checks that a large scaled product of bytes takes at most half as long again as the plain one.

import panels { Scale, Scaling, View }
import random
import ../support/timing { best_seconds }

const shapes: List<(Size, Size, Size)> = [
  (64, 200, 500_000),
  (32, 27, 1_000_000),
  (2048, 2048, 512),
]

const max_ratio = 1.5
const max_tries = 40

fn main() {
  var rng = random.new(1)
  for (rows, depth, columns) in shapes {
    xs = List.filled_by(rows * depth, _ => i8(rng.between(-128, 127)))
    ys = rng.bytes(depth * columns)
    settings = Scaling {
      left_zero: 3,
      right_zero: 128,
      output_zero: 128,
      bias: :per_row(List.filled_by(rows, _ => rng.between(-100_000, 100_000))),
      scale: :per_row(List.filled(rows, Scale { multiplier: 1_518_500_250, shift: 42 })),
    }

    left = View.row_major(xs, rows, depth)
    check_ways(left, View.column_major(ys, depth, columns), settings)
    check_ways(left, View.row_major(ys, depth, columns), settings)
  }
}

fn check_ways(left: View<i8>, right: View<u8>, settings: Scaling) {
  shape = "{left.rows()} x {left.columns()} x {right.columns()}"
  (kept_left, kept_right) = (panels.pack_left(left), panels.pack_right(right))
  check_time(
    "{shape}, with neither kept",
    left.rows(),
    () => panels.multiply(left, right).rows,
    () => panels.multiply_scaled<u8>(left, right, settings).rows,
  )
  check_time(
    "{shape}, with the left kept",
    left.rows(),
    () => panels.multiply_packed_left(kept_left, right).rows,
    () => panels.multiply_scaled_packed_left<u8>(kept_left, right, settings).rows,
  )
  check_time(
    "{shape}, with the right kept",
    left.rows(),
    () => panels.multiply_packed_right(left, kept_right).rows,
    () => panels.multiply_scaled_packed_right<u8>(left, kept_right, settings).rows,
  )
  check_time(
    "{shape}, with both kept",
    left.rows(),
    () => panels.multiply_packed(kept_left, kept_right).rows,
    () => panels.multiply_scaled_packed<u8>(kept_left, kept_right, settings).rows,
  )
}

// Other work on the machine can spoil a try, so one good one is enough.
fn check_time(
  request: Str,
  rows: Size,
  plain: fn() -> Size fails panels.Refusal,
  scaled: fn() -> Size fails panels.ScaledRefusal,
) {
  for _ in 0..max_tries {
    if best_seconds(3, rows, scaled) <= max_ratio * best_seconds(3, rows, plain) { return }
  }

  Log.line("{request}")
  panic("a scaled product is too slow")
}
