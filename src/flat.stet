// Rows and columns of a flat list, for proofs. They're opaque, which keeps division out of a proof
// until one of these lemmas brings it in.

pub spec fn row_of(n: Int, stride: Int) -> Int {
  opaque

  claim if n >= 0 { result >= 0 }

  if stride > 0 { n / stride } else { 0 }
}

pub spec fn column_of(n: Int, stride: Int) -> Int {
  opaque

  claim if n >= 0 and stride > 0 { 0 <= result < stride }

  if stride > 0 { n % stride } else { 0 }
}

pub proof fn position_adds_up(n: Int, stride: Int) {
  require stride > 0
  claim n == row_of(n, stride) * stride + column_of(n, stride)
}

pub proof fn position_is(row: Int, column: Int, stride: Int) {
  require row >= 0, 0 <= column < stride
  claim row_of(row * stride + column, stride) == row
    and column_of(row * stride + column, stride) == column
}

// Says which of the first `size` positions are before this row, in it and after it.
pub proof fn positions_of_row(row: Int, stride: Int, size: Int) {
  require row >= 0, stride > 0
  claim every n in 0..size {
    (row_of(n, stride) < row) == (n < row * stride)
      and (row_of(n, stride) > row) == (n >= row * stride + stride)
      and (if row_of(n, stride) == row { column_of(n, stride) == n - row * stride })
  }
}

// The position is in the first `height` rows and the first `width` columns.
pub spec fn is_inside(n: Int, stride: Int, height: Int, width: Int) -> Bool {
  row_of(n, stride) < height and column_of(n, stride) < width
}

// A slice from (top, left) on has the same rows, as far as `width`.
pub proof fn positions_from(top: Int, left: Int, width: Int, stride: Int, size: Int) {
  spec corner = top * stride + left

  require top >= 0, left >= 0, width >= 0, left + width <= stride, stride > 0

  claim every n in 0..size {
    if row_of(n, stride) >= top and left <= column_of(n, stride) < left + width {
      n >= corner
        and row_of(n - corner, stride) == row_of(n, stride) - top
        and column_of(n - corner, stride) == column_of(n, stride) - left
    } else {
      n < corner or column_of(n - corner, stride) >= width
    }
  }
}

// It's a chunk of up to `height` rows, from a list of `rows` rows.
pub proof fn chunk_has_whole_rows(start: Int, size: Int, height: Int, rows: Int, stride: Int) {
  require stride > 0, height > 0, 0 <= start < rows * stride, start % (height * stride) == 0
  require size == min(height * stride, rows * stride - start)
  claim start / stride * stride == start and size / stride * stride == size and size % stride == 0
  claim start / stride + size / stride <= rows

  top = start / (height * stride) * height
  prove start == top * stride
}
