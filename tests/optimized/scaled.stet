// Compares large scaled products with the five steps, on the real instructions and threads.

import panels { Entry, Range, Scale, Scaling, Setting, View }
import parallel
import random { Rng }

// These are made whole, by rows and by columns. They have ragged last pieces, several batches and
// several slabs, and their pieces take the direct route, the small kernel and the general one.
const shapes: List<(Size, Size, Size)> = [
  (1, 1, 1),
  (17, 33, 19),
  (147, 2115, 1),
  (1, 2115, 147),
  (600, 0, 500),
  (777, 9, 401),
  (401, 9, 777),
  (515, 1030, 513),
  (90_001, 3, 3),
  (3, 3, 90_001),
  (270_001, 2, 1),
  (1, 2, 270_001),
  (10_001, 23, 27),
  (37, 5, 60_001),
]

fn main() {
  (signed, unsigned) = (Range { low: -128, high: 127 }, Range { low: 0, high: 255 })
  check_pair<i8, u8, u8>(signed, unsigned, x => i8(x), y => u8(y))
  check_pair<u8, i8, i16>(unsigned, signed, x => u8(x), y => i8(y))
  check_pair<i8, u8, u8>(signed, Range { low: 0, high: 0 }, x => i8(x), y => u8(y))

  // Kept bytes are widened for these words, and the next pair is cut in halves.
  wide = Range { low: -(1 << 23), high: 1 << 23 }
  check_pair<i8, Int, i8>(signed, wide, x => i8(x), y => y)
  check_pair<Int, Int, Int>(wide, wide, x => x, y => y)
}

fn check_pair<A: Entry, B: Entry, O: Entry>(
  a: Range,
  b: Range,
  to_left: fn(Int) -> A,
  to_right: fn(Int) -> B,
) {
  var rng = random.new(1)
  for (rows, depth, columns) in shapes {
    xs = List.filled_by(rows * depth, _ => to_left(rng.between(a.low, a.high)))
    ys = List.filled_by(depth * columns, _ => to_right(rng.between(b.low, b.high)))

    // Each way that the bias can go meets each way that the scale can. The larger biases take
    // more than 64 bits to scale.
    settings = List.filled_by(9, n => {
      size = if rng.chance(0.7) { a.high * b.high } else { 1 << 61 }
      Scaling {
        left_zero: rng.between(a.low, a.high) * rng.below(2),
        right_zero: rng.between(b.low - 3, b.high) * rng.below(2),
        output_zero: rng.between(-100, 100),
        bias: setting(n / 3, rows, columns, () => rng.between(-size, size)),
        scale: setting(n % 3, rows, columns, () => draw_scale(edit rng, size, O.greatest)),
      }
    })

    check_products<O>(
      View.row_major(xs, rows, depth),
      View.column_major(ys, depth, columns),
      settings[..5],
    )
    check_products<O>(
      View.column_major(xs, rows, depth),
      View.row_major(ys, depth, columns),
      settings[5..],
    )
  }
}

fn setting<T: Plain>(way: Int, rows: Size, columns: Size, draw: fn() -> T) -> Setting<T> {
  match way {
    0 => :all(draw())
    1 => :per_row(List.filled_by(rows, _ => draw()))
    else => :per_column(List.filled_by(columns, _ => draw()))
  }
}

// It brings a number of about this size down to the output's, so that few entries are clamped.
fn draw_scale(edit rng: Rng, size: Int, greatest: Int) -> Scale {
  bits = rng.between(1, 31)
  shift = bits + u64(greatest).leading_zeros() - u64(size).leading_zeros() + 2
  Scale { multiplier: rng.below(1 << bits), shift: shift.clamp(0, 62) }
}

// Several threads use the kept operands at the same time, each with settings of its own.
fn check_products<O: Entry>(left: View<any Entry>, right: View<any Entry>, all: [Scaling]) {
  (kept_left, kept_right) = (panels.pack_left(left), panels.pack_right(right))
  verdicts = parallel.map(all, settings => {
    product = panels.multiply_scaled<O>(left, right, settings)
    product.entries.map(entry => entry.int())
        == five_steps(left, right, settings, O.least, O.greatest)
      and panels.multiply_scaled_packed_left<O>(kept_left, right, settings) == product
      and panels.multiply_scaled_packed_right<O>(left, kept_right, settings) == product
      and panels.multiply_scaled_packed<O>(kept_left, kept_right, settings) == product
  })

  if verdicts.has(false) { panic("a wrong product of {left.layout} and {right.layout}") }
}

fn five_steps(
  left: View<any Entry>,
  right: View<any Entry>,
  settings: Scaling,
  least: Int,
  greatest: Int,
) -> List<Int> {
  List.filled_by(left.rows() * right.columns(), n => {
    (i, j) = (n / right.columns(), n % right.columns())
    var sum = pick(settings.bias, i, j)
    for k in 0..left.columns() {
      sum += (left.at(i, k).int() - settings.left_zero)
        * (right.at(k, j).int() - settings.right_zero)
    }

    scale = pick(settings.scale, i, j)
    rounded =
      (i128(sum) * scale.multiplier).div_round(1 << scale.shift, :half_even) else panic("it fits")
    Int((rounded + settings.output_zero).clamp(least, greatest))
  })
}

fn pick<T: Plain>(values: Setting<T>, row: Int, column: Int) -> T {
  match values {
    :all(value) => value
    :per_row(list) => list[row]
    :per_column(list) => list[column]
  }
}
