// Times scaled products beside plain ones, with i8 by rows times u8 by columns, and u8 out.

import panels { Scale, Scaling, View }
import random

const shapes: List<(Size, Size, Size)> = [
  (64, 200, 500_000),
  (32, 27, 1_000_000),
  (2048, 2048, 512),
  (500_000, 200, 64),
  (4_000_000, 3, 3),
  (256, 256, 256),
  (1024, 1024, 1),
]

fn main() {
  Console.print("microseconds, as plain / scaled, with neither, the left, the right or both kept")
  var rng = random.new(1)
  for (rows, depth, columns) in shapes {
    xs = List.filled_by(rows * depth, _ => i8(rng.between(-128, 127)))
    ys = rng.bytes(depth * columns)
    (left, right) = (View.row_major(xs, rows, depth), View.column_major(ys, depth, columns))
    scale = Scale { multiplier: 1_518_500_250, shift: 42 }
    Console.print("{rows} x {depth} x {columns}")
    time_ways("one scale", left, right, Scaling { right_zero: 128, scale: :all(scale) })
    time_ways("everything", left, right, Scaling {
      left_zero: 3,
      right_zero: 128,
      output_zero: 128,
      bias: :per_column(List.filled_by(columns, _ => rng.between(-(1 << 31), 1 << 31))),
      scale: :per_column(List.filled(columns, scale)),
    })

    time_ways("huge bias", left, right, Scaling { bias: :all(1 << 60), scale: :all(scale) })
  }
}

fn time_ways(title: Str, left: View<i8>, right: View<u8>, settings: Scaling) {
  (kept_left, kept_right) = (panels.pack_left(left), panels.pack_right(right))
  cells = [
    compare(
      () => panels.multiply(left, right).rows,
      () => panels.multiply_scaled<u8>(left, right, settings).rows,
    ),
    compare(
      () => panels.multiply_packed_left(kept_left, right).rows,
      () => panels.multiply_scaled_packed_left<u8>(kept_left, right, settings).rows,
    ),
    compare(
      () => panels.multiply_packed_right(left, kept_right).rows,
      () => panels.multiply_scaled_packed_right<u8>(left, kept_right, settings).rows,
    ),
    compare(
      () => panels.multiply_packed(kept_left, kept_right).rows,
      () => panels.multiply_scaled_packed<u8>(kept_left, kept_right, settings).rows,
    ),
  ]

  Console.print("  {title.pad_end(12)}" + cells.map(cell => cell.pad_start(18)).join(""))
}

// Takes the fastest of some calls, made in turn.
fn compare(
  plain: fn() -> Size fails panels.Refusal,
  scaled: fn() -> Size fails panels.ScaledRefusal,
) -> Text {
  var best = (24h, 24h)
  for _ in 0..15 { best = (min(best.0, time(plain)), min(best.1, time(scaled))) }
  "{best.0.micros()} / {best.1.micros()}"
}

fn time<E>(product: fn() -> Size fails E) -> Duration fails E {
  start = Clock.monotonic()
  if product() == 0 { panic("an empty product") }
  Clock.monotonic() - start
}
