// Checks that a short, wide product is held only once, with no whole copy of its right operand.

import panels { View }
import ./peak { check_peak }

// Each product takes 256 MB, and the right operand's storage 128 MB.
const shapes: List<(Size, Size, Size)> = [
  (64, 200, 500_000),
  (32, 27, 1_000_000),
  (64, 256, 500_000),
  (32, 128, 1_000_000),
  (256, 1024, 125_000),
]

const max_bytes = 420 << 20

fn main() {
  ys = List.filled(128_000_000, u8(3))
  for (rows, depth, columns) in shapes {
    xs = List.filled(rows * depth, i8(-2))
    left = View.row_major(xs, rows, depth)
    right = View.column_major(ys[..depth * columns], depth, columns)
    for is_kept in [false, true] {
      product = if is_kept {
        panels.multiply_packed_left(panels.pack_left(left), right)
      } else {
        panels.multiply(left, right)
      }

      if product.at(rows - 1, columns - 1) != -6 * depth { panic("a wrong product") }
      check_peak(max_bytes, "{rows} x {depth} x {columns}")
    }
  }
}
