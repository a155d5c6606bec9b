// The five steps of a scaled product, with no limit on any number, and settings to try them with.

import big { Integer }
import panels { Matrix, Scale, Scaling, Setting }
import random { Rng }

// `low` and `high` are the ends of the output type.
pub fn scaled_product(
  left: Matrix,
  right: Matrix,
  settings: Scaling,
  low: Int,
  high: Int,
) -> Matrix {
  var entries = List<Int>()
  for i in 0..left.rows {
    for j in 0..right.columns {
      var sum = i128(0)
      for k in 0..left.columns {
        x = i128(left.at(i, k)) - settings.left_zero
        y = i128(right.at(k, j)) - settings.right_zero
        sum += x * y
      }

      scale = pick(settings.scale, i, j)
      rounded = Integer.from_i128(sum + pick(settings.bias, i, j))
        .mul_int(scale.multiplier)
        .div_rounded(Integer.from_int(2).pow(scale.shift), :half_even)
      entry = rounded?.add_int(settings.output_zero).to_i128() else panic("it has under 100 bits")
      entries.push(Int(entry.clamp(settings.least else low, settings.greatest else high)))
    }
  }

  Matrix { rows: left.rows, columns: right.columns, entries }
}

fn pick<T: Plain>(setting: Setting<T>, row: Int, column: Int) -> T {
  match setting {
    :all(value) => value
    :per_row(values) => values[row]
    :per_column(values) => values[column]
  }
}

// Returns a signed number of up to this many bits, which is often the least or the greatest.
pub fn number(edit rng: Rng, bits: Int) -> Int {
  high = Int.max_value() >> (64 - bits)
  match rng.below(6) {
    0 => -high - 1
    1 => high
    else => Int.wrap(rng.next()) >> (64 - bits)
  }
}

// Small multipliers and shifts make many ties.
pub fn any_scale(edit rng: Rng) -> Scale {
  match rng.below(3) {
    0 => Scale { multiplier: rng.below(4), shift: rng.below(4) }
    1 => Scale { multiplier: rng.below(1 << 31), shift: rng.below(63) }
    else => Scale { multiplier: (1 << 31) - 1, shift: if rng.below(2) == 0 { 0 } else { 62 } }
  }
}

pub fn any_setting<T: Plain>(
  edit rng: Rng,
  rows: Size,
  columns: Size,
  draw: fn(edit Rng) -> T,
) -> Setting<T> {
  match rng.below(3) {
    0 => :all(draw(edit rng))
    1 => :per_row(List.filled_by(rows, _ => draw(edit rng)))
    else => :per_column(List.filled_by(columns, _ => draw(edit rng)))
  }
}
