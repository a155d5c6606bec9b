// Checks that a large product of small operands is held only once, whatever its shape and layouts.

import panels { View }
import ./peak { check_peak }

// Each product takes 256 MB, and the operands' storage 64 MB.
const shapes: List<(Size, Size)> = [(8192, 4096), (4096, 8192), (1 << 18, 128), (128, 1 << 18)]
const max_bytes = 480 << 20

fn main() {
  check_entries(1, 1)

  // Entries with many digits make the packed route costlier.
  check_entries(0x7f_7fff_7fff, 0x7_7fff)
}

fn check_entries(x: Int, y: Int) {
  (xs, ys) = (List.filled(16 << 18, x), List.filled(16 << 18, y))
  for (rows, columns) in shapes {
    for depth in [1, 2, 4, 16] {
      for left in layouts(xs, rows, depth) {
        for right in layouts(ys, depth, columns) {
          product = panels.multiply(left, right)
          if product.at(rows - 1, columns - 1) != depth * x * y { panic("a wrong product") }
          check_peak(max_bytes, "{left.layout} by {right.layout}")
        }
      }
    }
  }
}

fn layouts(storage: [Int], rows: Size, columns: Size) -> [View<Int>; 2] {
  entries = storage[..rows * columns]
  [View.row_major(entries, rows, columns), View.column_major(entries, rows, columns)]
}
