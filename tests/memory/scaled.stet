// Checks that a large scaled product never holds all of its 64-bit sums, which would take 256 MB.

import panels { Scale, Scaling, View }
import ./peak { check_peak }

const rows = 64
const depth = 200
const columns = 500_000

// The right operand, the result, and 64 MB beyond them.
const max_bytes = depth * columns + rows * columns + 64_000_000

const samples: List<(Int, Int, Int)> = [
  (0, 0, 255),
  (0, 136, 116),
  (0, 152, 90),
  (0, 255, 0),
  (40, 499_999, 90),
]

fn main() {
  xs = List.filled_by(rows * depth, n => i8(n / depth - 32))
  ys = List.filled_by(depth * columns, n => u8(n / depth % 256))
  (left, right) = (View.row_major(xs, rows, depth), View.column_major(ys, depth, columns))
  settings = Scaling { right_zero: 128, scale: :all(Scale { shift: 12 }), output_zero: 128 }
  check(panels.multiply_scaled<u8>(left, right, settings).view(), max_bytes)

  turned = Scaling { ..settings, left_zero: 128, right_zero: 0 }
  check(
    panels.multiply_scaled<u8>(right.transposed(), left.transposed(), turned).view().transposed(),
    max_bytes,
  )
}

fn check(product: View<u8>, limit: Int) {
  for (i, j, entry) in samples {
    if product.at(i, j) != entry { panic("a wrong entry at ({i}, {j})") }
  }

  check_peak(limit, "a scaled product")
}
