// A short, wide product goes through its columns in batches, so it takes no whole copy of its right
// operand, or of itself.

import panels { View }
import ./peak { check_peak }
import ../support/windows { windows }

const depth = 27
const columns = 16_000_000
const max_megabytes = 64

pub fn check() {
  check_direct()
  check_packed()
}

// Entries of three digits are costly to pack, so this one is computed directly, as its transpose.
fn check_direct() {
  (xs, ys) = (List.filled(2 * 200, 3), List.filled(columns + 200, 1 << 33))
  left = View.row_major(xs, 2, 200)
  right = windows(ys, 200, columns)
  for route in [none, panels.Route.direct] {
    if panels.multiply(left, right, route).at(1, columns - 1) != 600 << 33 {
      panic("a wrong product")
    }

    check_peak(8 * ys.size + 8 * 2 * columns, max_megabytes, "2 x 200 x {columns}")
  }
}

fn check_packed() {
  ys = List.filled_by(depth * columns, n => u8(n / depth % 256))
  right = View.column_major(ys, depth, columns)
  for (rows, last) in [(6, 41_310), (7, 48_195), (8, 55_080), (9, 61_965)] {
    xs = List.filled_by(rows * depth, n => i8(n / depth + 1))
    left = View.row_major(xs, rows, depth)
    for is_kept in [false, true] {
      product = if is_kept {
        panels.multiply_packed_left(panels.pack_left(left), right)
      } else {
        panels.multiply(left, right)
      }

      if [product.at(0, 0), product.at(0, 1), product.at(rows - 1, columns - 1)] != [0, 27, last] {
        panic("a wrong product")
      }

      check_peak(ys.size + 8 * rows * columns, max_megabytes, "{rows} x {depth} x {columns}")
    }
  }
}
