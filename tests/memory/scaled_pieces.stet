// A large scaled product is made a piece at a time, and never holds all of its 64-bit sums. Here
// those would take 256 MB.

import panels { Scale, Scaling, View }
import ./peak { check_peak }

const rows = 64
const depth = 200
const columns = 500_000
const max_megabytes = 64

// The right operand and the result.
const held_bytes = depth * columns + rows * columns

// Once it's kept, the right operand is there twice.
const held_bytes_kept = held_bytes + depth * columns

const samples: List<(Int, Int, Int)> = [
  (0, 0, 255),
  (0, 136, 116),
  (0, 152, 90),
  (0, 255, 0),
  (40, 499_999, 90),
]

pub fn check() {
  xs = List.filled_by(rows * depth, n => i8(n / depth - 32))
  ys = List.filled_by(depth * columns, n => u8(n / depth % 256))
  (left, right) = (View.row_major(xs, rows, depth), View.column_major(ys, depth, columns))
  settings = Scaling { right_zero: 128, scale: :all(Scale { shift: 12 }), output_zero: 128 }
  check_samples(panels.multiply_scaled<u8>(left, right, settings).view(), held_bytes)

  // The transposed product is cut by rows.
  turned = Scaling { ..settings, left_zero: 128, right_zero: 0 }
  (tall, short) = (right.transposed(), left.transposed())
  check_samples(panels.multiply_scaled<u8>(tall, short, turned).view().transposed(), held_bytes)

  kept_left = panels.pack_left(left)
  check_samples(
    panels.multiply_scaled_packed_left<u8>(kept_left, right, settings).view(),
    held_bytes,
  )

  kept_right = panels.pack_right(right)
  check_samples(
    panels.multiply_scaled_packed_right<u8>(left, kept_right, settings).view(),
    held_bytes_kept,
  )
  check_samples(
    panels.multiply_scaled_packed<u8>(kept_left, kept_right, settings).view(),
    held_bytes_kept,
  )
}

fn check_samples(product: View<u8>, held: Int) {
  for (i, j, entry) in samples {
    if product.at(i, j) != entry { panic("a wrong entry at ({i}, {j})") }
  }

  check_peak(held, max_megabytes, "a scaled product")
}
