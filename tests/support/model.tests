// The plain three-loop product, and sample matrices to try it on. Only `Stored.view` calls the
// package.

import panels { Entry, Layout, Matrix, View }
import random { Rng }

// It panics if a sum overflows, so it can't agree with an answer that has wrapped.
pub fn plain_product(left: Matrix, right: Matrix) -> Matrix {
  var entries = List<Int>()
  for i in 0..left.rows {
    for j in 0..right.columns {
      var sum = 0
      for k in 0..left.columns {
        sum += left.entries[i * left.columns + k] * right.entries[k * right.columns + j]
      }

      entries.push(sum)
    }
  }

  Matrix { rows: left.rows, columns: right.columns, entries }
}

pub fn with_row(matrix: Matrix, row: Size, entries: [Int]) -> Matrix {
  changed = List.filled_by(matrix.entries.size, n => {
    if n / matrix.columns == row { entries[n % matrix.columns] } else { matrix.entries[n] }
  })

  Matrix { ..matrix, entries: changed }
}

pub fn filled(rows: Size, columns: Size, entry: Int) -> Matrix {
  Matrix { rows, columns, entries: List.filled(rows * columns, entry) }
}

// Half of the entries are at an end of the range, where an overflow would show.
pub fn sample(edit rng: Rng, rows: Size, columns: Size, low: Int, high: Int) -> Matrix {
  entries = List.filled_by(rows * columns, _ => match rng.below(4) {
    0 => low
    1 => high
    else => rng.between(low, high)
  })

  Matrix { rows, columns, entries }
}

// Between them, these need every format of panels.
pub table Width  | low: Int            | high: Int {
  zeros          | 0                   | 0
  small          | 1                   | 100
  signed_bytes   | -128                | 127
  unsigned_bytes | 0                   | 255
  signed_words   | -32_768             | 32_767
  unsigned_words | 0                   | 65_535
  narrow_halves  | -0x20_0000          | 0x20_0000
  halves         | -0x80_0000          | 0x80_0000
  past_halves    | -0x800_0000         | 0x800_0000
  signed_32      | -0x8000_0000        | 0x7fff_ffff
  unsigned_32    | 0                   | 0xffff_ffff
  four_digits    | -0x1_0000_0000_0000 | 0x1_0000_0000_0000
}

// Any two of these can be multiplied at a depth of up to 500.
pub type ModestWidth = Width where it.high <= Width.past_halves.high

pub fn Width.sample(self, edit rng: Rng, rows: Size, columns: Size) -> Matrix {
  sample(edit rng, rows, columns, @low, @high)
}

pub type Arrangement =
  | by_rows
  | by_columns
  | spaced_rows
  | spaced_columns
  | upside_down
  | backward
  | scattered

fn layout_for(arrangement: Arrangement, rows: Size, columns: Size) -> Layout {
  (row_stride, column_stride, offset) = match arrangement {
    :by_rows => (Int(columns), 1, 0)
    :by_columns => (1, Int(rows), 0)
    :spaced_rows => (columns + 3, 1, 5)
    :spaced_columns => (1, rows + 3, 5)
    :upside_down => (-columns, 1, rows * columns)
    :backward => (-1, -rows, rows * columns)
    :scattered => (2 * columns + 1, 2, 1)
  }

  Layout { rows, columns, row_stride, column_stride, offset }
}

pub data Stored<T: Entry> { storage: List<T>, layout: Layout }

// Lays a matrix out with `junk` around and between its entries.
pub fn store<T: Entry>(
  matrix: Matrix,
  arrangement: Arrangement,
  junk: T,
  convert: fn(Int) -> T,
) -> Stored<T> {
  layout = layout_for(arrangement, matrix.rows, matrix.columns)
  var storage = List.filled(2 * (matrix.rows + 2) * (matrix.columns + 2), junk)
  for i, entry in matrix.entries {
    (row, column) = (i / matrix.columns, i % matrix.columns)
    storage[layout.offset + row * layout.row_stride + column * layout.column_stride] =
      convert(entry)
  }

  Stored { storage, layout }
}

pub fn store_ints(matrix: Matrix, arrangement: Arrangement = :by_rows) -> Stored<Int> {
  store(matrix, arrangement, Int.max_value(), entry => entry)
}

pub fn Stored.view(self) -> View<T> { View.strided(@storage, @layout) }

// Reads the entries straight from the storage.
pub fn Stored.matrix(self) -> Matrix {
  (rows, columns) = (@layout.rows, @layout.columns)
  entries = List.filled_by(rows * columns, i => {
    (row, column) = (i / columns, i % columns)
    @storage[@layout.offset + row * @layout.row_stride + column * @layout.column_stride].int()
  })

  Matrix { rows, columns, entries }
}
