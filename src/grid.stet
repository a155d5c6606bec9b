// What the claims mean by a matrix: its numbers, with nothing about how they're stored. None of
// this is compiled, and its arithmetic is exact.

import ./accumulator { Range }

pub spec data Grid { rows: Int, columns: Int, cells: List<List<Int>> }

// A grid is surrounded by zeros, as a padded panel is.
pub spec fn Grid.at(self, row: Int, column: Int) -> Int {
  opaque

  claim if not (0 <= row < @rows and 0 <= column < @columns) { result == 0 }
  claim Int.min_value() <= result <= Int.max_value()

  if 0 <= row < min(@rows, @cells.size) and 0 <= column < min(@columns, @cells[row].size) {
    max(Int.min_value(), min(@cells[row][column], Int.max_value()))
  } else {
    0
  }
}

// The range holds every entry.
pub spec fn Grid.is_within(self, range: Range) -> Bool { @are_rows_within(0, @rows, range) }

pub spec fn Grid.are_rows_within(self, top: Int, end: Int, range: Range) -> Bool {
  every row in top..end {
    every column in 0..@columns { range.has(@at(row, column)) }
  }
}

pub spec fn Grid.has(self, entry: Int) -> Bool {
  any row in 0..@rows {
    any column in 0..@columns { @at(row, column) == entry }
  }
}

// The range runs from the least entry to the greatest, or is just zero if there are none.
pub spec fn Grid.spans(self, range: Range) -> Bool {
  if @rows <= 0 or @columns <= 0 { return range.low == 0 and range.high == 0 }
  @is_within(range) and @has(range.low) and @has(range.high)
}

// The one range that the grid spans.
pub spec fn Grid.range(self) -> Range {
  opaque

  claim @spans(result)

  if @rows <= 0 or @columns <= 0 { return Range { low: 0, high: 0 } }

  var low = @at(0, 0), high = @at(0, 0)
  for row in 0..@rows {
    invariant @has(low) and @has(high) and low <= high
    invariant @are_rows_within(0, row, Range { low, high })

    for column in 0..@columns {
      invariant @has(low) and @has(high) and low <= high
      invariant @are_rows_within(0, row, Range { low, high })
      invariant every k in 0..column { low <= @at(row, k) <= high }

      (low, high) = (min(low, @at(row, column)), max(high, @at(row, column)))
    }
  }

  Range { low, high }
}

pub spec fn Grid.is_transpose_of(self, other: Grid) -> Bool {
  @rows == other.columns and @columns == other.rows and every row in 0..@rows {
    every column in 0..@columns { @at(row, column) == other.at(column, row) }
  }
}

// Its first entry is at (top, left) in the whole.
pub spec fn Grid.is_part_of(self, whole: Grid, top: Int, left: Int) -> Bool {
  every row in 0..@rows {
    every column in 0..@columns { @at(row, column) == whole.at(top + row, left + column) }
  }
}

// It's the other grid with the line's entries in this row, and no other change.
pub spec fn Grid.replaces_row(self, other: Grid, row: Int, line: Grid) -> Bool {
  @rows == other.rows and @columns == other.columns and every i in 0..@rows {
    every j in 0..@columns {
      @at(i, j) == if i == row { line.at(0, j) } else { other.at(i, j) }
    }
  }
}

pub spec fn Grid.replaces_column(self, other: Grid, column: Int, line: Grid) -> Bool {
  @rows == other.rows and @columns == other.columns and every i in 0..@rows {
    every j in 0..@columns {
      @at(i, j) == if j == column { line.at(i, 0) } else { other.at(i, j) }
    }
  }
}

pub spec fn Grid.with_row(self, row: Int, line: Grid) -> Grid {
  opaque

  claim result.replaces_row(self, row, line)

  cells = range_list(0, @rows)
    .map(i => range_list(0, @columns).map(j => if i == row { line.at(0, j) } else { @at(i, j) }))
  Grid { ..self, cells }
}

pub spec fn Grid.transposed(self) -> Grid {
  opaque

  claim result.is_transpose_of(self)

  cells = range_list(0, @columns).map(j => range_list(0, @rows).map(i => @at(i, j)))
  Grid { rows: @columns, columns: @rows, cells }
}

pub proof fn transpose_has_the_same_range(grid: Grid, turned: Grid) {
  require turned.is_transpose_of(grid)
  claim turned.range() == grid.range()
}
