// Turns 64-bit sums into a scaled product's entries: adds the bias, scales, rounds and clamps.

import ./entry { Entry }
import ./matrix { Matrix }
import ./piece { Piece }
import ./scaling { Scale, Scaling }

// Takes the sums for this piece of the product, with the zero points already taken off.
pub fn narrow<O: Entry>(sums: Matrix, piece: Piece, settings: Scaling) -> Matrix<O> {
  (least, greatest) = settings.bounds<O>()
  var out = List.filled(sums.entries.size, O.zero)
  for n, sum in sums.entries {
    (i, j) = (piece.top + n / sums.columns, piece.left + n % sums.columns)
    rounded = scale_wide(i128(sum) + settings.bias.at(i, j), settings.scale.at(i, j))
    out[n] = O.wrapped(Int((rounded + settings.output_zero).clamp(least, greatest)))
  }

  Matrix { rows: sums.rows, columns: sums.columns, entries: out }
}

// A sum and its bias take up to 65 bits, and so their product with a multiplier takes up to 96.
inline fn scale_wide(total: i128, scale: Scale) -> i128 {
  product = total * scale.multiplier
  floor = product >> scale.shift
  floor + Int(rounds_up(Int.wrap(product), Int.wrap(floor), scale.shift))
}

// Takes the low 64 bits of a product, and of that product over 2^shift, rounded down. Adding the
// quotient's last bit tips a tie upward only if that's odd.
inline fn rounds_up(product: Int, floor: Int, shift: Int) -> Bool {
  unit = 1 << shift
  2 * (product & (unit - 1)) + (floor & 1) > unit
}
