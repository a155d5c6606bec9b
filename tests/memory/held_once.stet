// A large product is held only once, whatever its shape and layouts. A second copy of one of these
// would take over 250 MB.

import panels { View }
import ./peak { check_peak }

const shallow_shapes: List<(Size, Size)> = [
  (8192, 4096),
  (4096, 8192),
  (1 << 18, 128),
  (128, 1 << 18),
]

const max_shallow_megabytes = 167

const wide_shapes: List<(Size, Size, Size)> = [
  (64, 200, 500_000),
  (32, 27, 1_000_000),
  (64, 256, 500_000),
  (32, 128, 1_000_000),
  (256, 1024, 125_000),
]

// That leaves no room for a whole copy of the right operand either.
const max_wide_megabytes = 56

pub fn check_shallow() {
  check_entries(1, 1)

  // Entries with many digits make the packed route costlier.
  check_entries(0x7f_7fff_7fff, 0x7_7fff)
}

fn check_entries(x: Int, y: Int) {
  (xs, ys) = (List.filled(16 << 18, x), List.filled(16 << 18, y))
  for (rows, columns) in shallow_shapes {
    for depth in [1, 2, 4, 16] {
      for left in layouts(xs, rows, depth) {
        for right in layouts(ys, depth, columns) {
          product = panels.multiply(left, right)
          if product.at(rows - 1, columns - 1) != depth * x * y { panic("a wrong product") }
          check_peak(
            8 * (xs.size + ys.size + rows * columns),
            max_shallow_megabytes,
            "{left.layout} by {right.layout}",
          )
        }
      }
    }
  }
}

fn layouts(storage: [Int], rows: Size, columns: Size) -> [View<Int>; 2] {
  entries = storage[..rows * columns]
  [View.row_major(entries, rows, columns), View.column_major(entries, rows, columns)]
}

pub fn check_wide() {
  ys = List.filled(128_000_000, u8(3))
  for (rows, depth, columns) in wide_shapes {
    xs = List.filled(rows * depth, i8(-2))
    left = View.row_major(xs, rows, depth)
    right = View.column_major(ys[..depth * columns], depth, columns)
    for is_kept in [false, true] {
      product = if is_kept {
        panels.multiply_packed_left(panels.pack_left(left), right)
      } else {
        panels.multiply(left, right)
      }

      if product.at(rows - 1, columns - 1) != -6 * depth { panic("a wrong product") }
      check_peak(ys.size + 8 * rows * columns, max_wide_megabytes, "{rows} x {depth} x {columns}")
    }
  }
}
