// Checks that a large product of small operands is held only once, whatever its shape and layouts.

import panels { View }
import ./peak { check_peak }

// Each product takes about 256 MB.
const shapes: List<(Size, Size)> = [(8192, 4096), (4096, 8192), (1 << 18, 128), (128, 1 << 18)]
const max_bytes = 400 << 20

fn main() {
  ones = List.filled(16 << 18, i8(1))
  for (rows, columns) in shapes {
    for depth in [1, 2, 4, 16] {
      for left in layouts(ones, rows, depth) {
        for right in layouts(ones, depth, columns) {
          product = panels.multiply(left, right)
          if product.at(rows - 1, columns - 1) != depth { panic("a wrong product") }
          check_peak(max_bytes, "{left.layout} by {right.layout}")
        }
      }
    }
  }
}

fn layouts(storage: [i8], rows: Size, columns: Size) -> [View<i8>; 2] {
  entries = storage[..rows * columns]
  [View.row_major(entries, rows, columns), View.column_major(entries, rows, columns)]
}
