// A matrix that owns its entries, as a product does.

import ./view { View }

// The entries are in row-major order.
pub data Matrix { rows: Size, columns: Size, entries: List<Int> }
  where entries.size == i128(rows) * columns

pub fn Matrix.at(self, row: Int, column: Int) -> Int {
  require 0 <= row < @rows, 0 <= column < @columns

  @entries[row * @columns + column]
}

// Borrows the matrix, so that it can be an operand of another product.
pub fn Matrix.view(self) -> View<Int> {
  View.row_major(@entries, @rows, @columns) catch _ { panic("a matrix has exactly its entries") }
}

pub fn zeros(rows: Size, columns: Size) -> Matrix {
  Matrix { rows, columns, entries: List.filled(rows * columns, 0) }
}

pub fn transpose(take matrix: Matrix) -> Matrix {
  (rows, columns) = (matrix.columns, matrix.rows)
  if rows <= 1 or columns <= 1 { return Matrix { rows, columns, entries: matrix.entries } }
  Matrix { rows, columns, entries: matrix.view().transposed().list() }
}
