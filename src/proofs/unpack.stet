// Why the entries that are read from a block are those that it holds.

part of unpack

spec fn word_at(block: Block, plane: Int, row: Int, column: Int) -> Int {
  lane = lane_at(block, plane, row, column / 2)
  if column % 2 == 0 { even(lane) } else { odd(lane) }
}

// Adds up an entry's words in the first few planes, each times its place's value.
spec fn words_at(block: Block, planes: Int, row: Int, column: Int) -> Int {
  (if planes > 0 { word_at(block, 0, row, column) } else { 0 })
    + (if planes > 1 { word_at(block, 1, row, column) * (1 << 16) } else { 0 })
    + (if planes > 2 { word_at(block, 2, row, column) * (1 << 32) } else { 0 })
    + (if planes > 3 { word_at(block, 3, row, column) * (1 << 48) } else { 0 })
}

// What the block's lanes stand for at this place, whatever it holds.
spec fn entry_at(block: Block, format: Format, row: Int, column: Int) -> Int {
  opaque

  if column < 0 { return 0 }
  if format is :bytes(bytes) {
    return entry_of_byte(lane_at(block, 0, row, column / 4), column % 4, bytes)
  }

  Int.wrap(words_at(block, format.planes(), row, column))
}

// The first `count` entries are the block's, column by column from `first` on.
pub spec fn are_unpacked(
  entries: [Int],
  block: Block,
  format: Format,
  first: Int,
  count: Int,
) -> Bool {
  count <= entries.size and every n in 0..count {
    entries[n] == entry_at(block, format, column_of(n, block.rows), first + row_of(n, block.rows))
  }
}

// It's the transpose of the grid's part that starts at (top, left).
pub spec fn is_turned_part(turned: Matrix, grid: Grid, top: Int, left: Int) -> Bool {
  every j in 0..turned.rows {
    every i in 0..turned.columns {
      turned.entries[j * turned.columns + i] == grid.at(top + i, left + j)
    }
  }
}

pub proof fn unpacking_gives_the_entries(
  turned: Matrix,
  block: Block,
  format: Format,
  first: Int,
  grid: Grid,
  range: Range,
  top: Int,
  left: Int,
) {
  require block.holds(grid, format, top, left), grid.is_within(range), format.holds(range)
  require format is not :halves(_), turned.columns == block.rows
  require first >= 0, first + turned.rows <= min(grid.columns - left, format.slab_depth())
  require are_unpacked(turned.entries, block, format, first, turned.entries.size)
  claim is_turned_part(turned, grid, top, left + first)

  prove every j in 0..turned.rows {
    every i in 0..turned.columns {
      turned.entries[j * turned.columns + i] == grid.at(top + i, left + first + j)
    }
  } by {
    entry_is_there(block, format, grid, range, top, left, i, first + j)
  }
}

proof fn entry_is_there(
  block: Block,
  format: Format,
  grid: Grid,
  range: Range,
  top: Int,
  left: Int,
  i: Int,
  j: Int,
) {
  spec entry = grid.at(top + i, left + j)

  require block.holds(grid, format, top, left), grid.is_within(range), format.holds(range)
  require format is not :halves(_), 0 <= i < block.rows, 0 <= j < format.lane_depth() * block.length

  claim entry_at(block, format, i, j) == entry

  if format is :bytes(bytes) {
    slabs.lane_is_there(block, grid, format, top, left, 0, i, j / 4)
    slabs.lane_has_bytes(bytes, grid, range, top + i, left + 4 * (j / 4))
  }

  if format is :words(planes) {
    prove every plane in 0..planes {
      word_at(block, plane, i, j) == Format.words(4).digit(entry, plane)
    } by {
      slabs.lane_is_there(block, grid, format, top, left, plane, i, j / 2)
    }

    planes_are_enough(range, planes, entry)
  }
}
