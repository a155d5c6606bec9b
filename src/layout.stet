// Where a matrix's entries lie in flat storage.

// The entry at (row, column) is at `offset + row * row_stride + column * column_stride`. A stride
// may be negative, to run backward, or zero, to repeat a row or a column.
pub data Layout { rows: Size, columns: Size, row_stride: Int, column_stride: Int, offset: Int = 0 }

pub spec fn Layout.position(self, row: Int, column: Int) -> Int {
  @offset + row * @row_stride + column * @column_stride
}

pub spec fn Layout.stays_within(self, size: Int) -> Bool {
  every row in 0..@rows {
    every column in 0..@columns { 0 <= @position(row, column) < size }
  }
}

internal fn Layout.index(self, row: Int, column: Int) -> Int {
  claim result == @position(row, column)

  @offset + row * @row_stride + column * @column_stride
}

// Says whether every entry lies in storage of this size.
pub fn Layout.fits(self, size: Size) -> Bool {
  claim result == @stays_within(size)
  claim never panics

  if @rows == 0 or @columns == 0 { return true }

  // The first and last positions are those of two opposite corners.
  down = i128(@rows - 1) * @row_stride
  across = i128(@columns - 1) * @column_stride
  first = i128(@offset) + min(down, 0) + min(across, 0)
  last = i128(@offset) + max(down, 0) + max(across, 0)

  first >= 0 and last < size
}

pub fn Layout.transposed(self) -> Layout {
  claim result.rows == @columns and result.columns == @rows
  claim every row: Int {
    every column: Int { result.position(column, row) == @position(row, column) }
  }

  Layout {
    rows: @columns,
    columns: @rows,
    row_stride: @column_stride,
    column_stride: @row_stride,
    offset: @offset,
  }
}

// Says whether a row's entries are at least as close together as a column's.
internal fn Layout.reads_best_by_rows(self) -> Bool {
  if @rows == 1 or @columns == 1 { return @rows == 1 }
  i128(@column_stride).abs() <= i128(@row_stride).abs()
}

internal fn Layout.repeats_entries(self) -> Bool { @row_stride == 0 or @column_stride == 0 }
