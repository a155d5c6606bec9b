// A thin operand is copied only a stretch at a time. So adding up a long column takes no copy of
// the row of ones that it's multiplied by.

import panels { Layout, Matrix, Scaling, View }
import ./peak { check_peak }

const depth = 500_000_000
const max_megabytes = 64

pub fn check() {
  (one, bytes) = ([1], List.filled_by(depth, k => u8(k % 256)))
  ones = View.strided(one, Layout { rows: 1, columns: depth, row_stride: 0, column_stride: 0 })
  column = View.row_major(bytes, depth, 1)
  check_sum(panels.multiply(ones, column), 63_750_000_000, depth)
  check_sum(panels.multiply_scaled<Int>(ones, column, Scaling {}), 63_750_000_000, depth)

  // A kept column is padded to 16, so this is only a fifth of it.
  kept = panels.pack_right(column.block(0, 0, depth / 5, 1))
  product = panels.multiply_packed_right(ones.block(0, 0, 1, depth / 5), kept)
  check_sum(product, 12_750_000_000, depth + 16 * depth / 5)
}

fn check_sum(product: Matrix, sum: Int, held_bytes: Int) {
  if product.entries != [sum] { panic("a wrong sum") }
  check_peak(held_bytes, max_megabytes, "a sum of {sum}")
}
