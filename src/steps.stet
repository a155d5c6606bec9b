// What the claims mean by a scaled product. None of this is compiled, and its arithmetic is exact.

import ./accumulator { ZeroPoints }
import ./entry { Entry }
import ./scaling { Scale, Scaling, Setting }

// Steps 2 to 5, for the sum at (row, column).
pub spec fn scaled_entry<O: Entry>(settings: Scaling, sum: Int, row: Int, column: Int) -> Int {
  opaque

  bias = value_at(settings.bias, row, column) else 0
  scale = value_at(settings.scale, row, column) else Scale {}
  unclamped = rounded((sum + bias) * scale.multiplier, scale.shift) + settings.output_zero
  min(max(unclamped, settings.least else O.least), settings.greatest else O.greatest)
}

// The integer that's nearest to n / 2^shift. A tie goes to the even one.
pub spec fn rounded(n: Int, shift: Int) -> Int {
  opaque

  if not (0 <= shift <= 62) { return 0 }

  below = n.floor_div(1 << shift)
  twice_the_rest = 2 * (n - below * (1 << shift))
  if twice_the_rest == 1 << shift { return below + below.floor_mod(2) }
  if twice_the_rest < 1 << shift { below } else { below + 1 }
}

pub spec fn value_at<T: Plain>(setting: Setting<T>, row: Int, column: Int) -> T? {
  match setting {
    :all(value) => value
    :per_row(values) => values.get(row)
    :per_column(values) => values.get(column)
  }
}

// The settings are good for a product of this shape and output type.
pub spec fn are_good<O: Entry>(settings: Scaling, rows: Int, columns: Int) -> Bool {
  O.least <= (settings.least else O.least) <= (settings.greatest else O.greatest) <= O.greatest
    and has_right_length(settings.bias, rows, columns)
    and has_right_length(settings.scale, rows, columns)
    and match settings.scale {
      :all(scale) => is_good(scale)
      :per_row(scales) | :per_column(scales) => every scale in scales { is_good(scale) }
    }
}

pub spec fn has_right_length<T: Plain>(setting: Setting<T>, rows: Int, columns: Int) -> Bool {
  (if setting is :per_row(values) { values.size == rows })
    and (if setting is :per_column(values) { values.size == columns })
}

pub spec fn is_good(scale: Scale) -> Bool {
  0 <= scale.multiplier < 1 << 31 and 0 <= scale.shift <= 62
}

// What step 1 takes from the operands' entries.
pub spec fn zero_points_of(settings: Scaling) -> ZeroPoints {
  ZeroPoints { left: settings.left_zero, right: settings.right_zero }
}
