// A matrix that owns its entries, as a product does.

import ./entry { Entry }
import ./flat { column_of, row_of }
import ./grid { Grid }
import ./product { are_dots, dot, dots_of_a_row }
import ./scaling { Scaling }
import ./steps { scaled_entry }
import ./view { View }

// The entries are in row-major order. A plain product's are Ints.
pub data Matrix<T: Entry = Int> { rows: Size, columns: Size, entries: List<T> }
  where entries.size == i128(rows) * columns

// It's what three plain loops would give, if their sums had no limit.
pub spec fn Matrix.is_product(self, left: Grid, right: Grid) -> Bool {
  @rows == left.rows and @columns == right.columns and every row in 0..@rows {
    every column in 0..@columns {
      @entries[row * @columns + column].value()
        == range_list(0, left.columns).sum(k => left.at(row, k) * right.at(k, column))
    }
  }
}

// It's what the five steps of a scaled product would give, if their numbers had no limit.
pub spec fn Matrix.is_scaled_product(self, left: Grid, right: Grid, settings: Scaling) -> Bool {
  @rows == left.rows and @columns == right.columns and every row in 0..@rows {
    every column in 0..@columns {
      sum = range_list(0, left.columns).sum(
        k => (left.at(row, k) - settings.left_zero) * (right.at(k, column) - settings.right_zero)
      )
      @entries[row * @columns + column].value() == scaled_entry<T>(settings, sum, row, column)
    }
  }
}

// It has the dot product of each row of `xs` with each row of `ys`.
internal spec fn Matrix.has_dots(self, xs: Grid, ys: Grid) -> Bool {
  @rows == xs.rows and @columns == ys.rows and every i in 0..@rows {
    every j in 0..@columns {
      @entries[i * @columns + j].value() == dot(xs, ys, i, j, xs.columns)
    }
  }
}

pub fn Matrix.at(self, row: Int, column: Int) -> T {
  require 0 <= row < @rows, 0 <= column < @columns

  @entries[row * @columns + column]
}

// Borrows the matrix, so that it can be an operand of another product.
pub fn Matrix.view(self) -> View<T> {
  claim result.rows() == @rows and result.columns() == @columns
  claim every row in 0..@rows {
    every column in 0..@columns { result.grid().at(row, column) == @at(row, column).value() }
  }

  View.row_major(@entries, @rows, @columns) catch _ { panic("a matrix has exactly its entries") }
}

pub fn zeros(rows: Size, columns: Size) -> Matrix {
  claim result.rows == rows and result.columns == columns
  claim every entry in result.entries { entry == 0 }

  Matrix { rows, columns, entries: List.filled(rows * columns, 0) }
}

pub fn transpose(take matrix: Matrix) -> Matrix {
  claim result.rows == matrix.columns and result.columns == matrix.rows
  claim every i in 0..result.rows {
    every j in 0..result.columns {
      result.entries[i * result.columns + j] == matrix.entries[j * matrix.columns + i]
    }
  }

  (rows, columns) = (matrix.columns, matrix.rows)
  if rows <= 1 or columns <= 1 { return Matrix { rows, columns, entries: matrix.entries } }
  Matrix { rows, columns, entries: matrix.view().transposed().list() }
}

// Returns the rows of one matrix, and then those of the other.
pub fn stacked(take upper: Matrix, lower: Matrix) -> Matrix {
  proved require upper.columns == lower.columns
  claim result.rows == upper.rows + lower.rows and result.columns == lower.columns
  claim result.entries == upper.entries + lower.entries

  Matrix { ..upper, rows: upper.rows + lower.rows, entries: upper.entries + lower.entries }
}

// Copies a matrix that's `width` wide into one that's `stride` wide, from its column `first` on.
pub fn place(from: [Int], rows: Size, width: Size, stride: Size, first: Size, edit out: [Int]) {
  proved require 0 < width and first + width <= stride and out.size == rows * stride
  claim is_placed(from, rows, width, stride, first, old out, out)

  for i in 0..rows {
    out[i * stride + first..][..width].copy_from(from.chunk(i, width))
  }
}

// The first few rows have been copied, and nothing else has changed.
pub spec fn is_placed(
  from: [Int],
  rows: Int,
  width: Int,
  stride: Int,
  first: Int,
  before: [Int],
  out: [Int],
) -> Bool {
  out.size == before.size and every n in 0..out.size {
    (i, j) = (row_of(n, stride), column_of(n, stride) - first)
    if i < rows and 0 <= j < width {
      from.get(i * width + j) == out[n]
    } else {
      out[n] == before[n]
    }
  }
}

pub proof fn is_in_row_major_order(entries: [Int], xs: Grid, ys: Grid) {
  require entries.size == xs.rows * ys.rows, are_dots(entries, xs, ys, 0)
  claim every i in 0..xs.rows {
    every j in 0..ys.rows { entries[i * ys.rows + j] == dot(xs, ys, i, j, xs.columns) }
  }
}
