// Why the sums of a kept operand's lanes are those of its rows, modulo 2^64.

part of row_sums

// Adds up a row's entries, as far as this depth.
pub spec fn row_total(grid: Grid, row: Int, depth: Int) -> Int {
  if depth <= 0 { 0 } else { row_total(grid, row, depth - 1) + grid.at(row, depth - 1) }
}

pub spec fn are_row_sums(sums: [Int], grid: Grid, top: Int, depth: Int) -> Bool {
  every i in 0..sums.size { sums[i] == Int.wrap(row_total(grid, top + i, depth)) }
}

// Adds up the words that one plane has in a row's first steps.
spec fn word_sum(block: Block, plane: Int, row: Int, steps: Int) -> Int {
  claim result.abs() <= 65_536 * max(steps, 0)

  if steps <= 0 { return 0 }

  lane = lane_at(block, plane, row, steps - 1)
  word_sum(block, plane, row, steps - 1) + even(lane) + odd(lane)
}

// The same for the first few planes, each times its place's value.
spec fn planes_sum(block: Block, planes: Int, row: Int, steps: Int) -> Int {
  (if planes > 0 { word_sum(block, 0, row, steps) } else { 0 })
    + (if planes > 1 { word_sum(block, 1, row, steps) * (1 << 16) } else { 0 })
    + (if planes > 2 { word_sum(block, 2, row, steps) * (1 << 32) } else { 0 })
    + (if planes > 3 { word_sum(block, 3, row, steps) * (1 << 48) } else { 0 })
}

spec fn block_sum(block: Block, format: Format, row: Int) -> Int {
  opaque

  if format is :bytes(_) { return row_sum(block, row) + 4 * block.length * block.bias }
  planes_sum(block, format.planes(), row, block.length)
}

proof fn padding_adds_nothing(grid: Grid, depth: Int) {
  require depth >= grid.columns
  decreases depth - grid.columns
  claim every row in 0..grid.rows {
    row_total(grid, row, depth) == row_total(grid, row, grid.columns)
  }

  if depth > grid.columns { padding_adds_nothing(grid, depth - 1) }
}

proof fn block_adds_its_slab(
  kept: Kept,
  block: Block,
  strip: Int,
  slab: Int,
  before: [Int],
  after: [Int],
) {
  spec top = strip * block_rows
  spec left = slab * kept.format.slab_depth()
  spec end = (slab + 1) * kept.format.slab_depth()

  require is_block(block, kept.grid, kept.format, strip, slab), strip >= 0, slab >= 0
  require kept.format is not :halves(_), block.rows <= before.size == after.size
  require are_row_sums(before[..block.rows], kept.grid, top, left)
  require every i in 0..block.rows {
    after[i] == Int.wrap(before[i] + block_sum(block, kept.format, i))
  }

  claim are_row_sums(after[..block.rows], kept.grid, top, end)

  filled = left + kept.format.lane_depth() * block.length
  if filled < end {
    padding_adds_nothing(kept.grid, filled)
    padding_adds_nothing(kept.grid, end)
  }

  prove every i in 0..block.rows {
    Int.wrap(block_sum(block, kept.format, i))
      == Int.wrap(row_total(kept.grid, top + i, filled) - row_total(kept.grid, top + i, left))
  } by {
    if kept.format is :bytes(bytes) {
      slabs.row_sum_is_there(block, kept.grid, kept.format, top, left, i)
      bytes_add_up(block, kept.grid, kept.packed_range, bytes, top, left, i, block.length)
    }

    if kept.format is :words(planes) {
      words_add_up(block, kept.grid, kept.packed_range, planes, top, left, i, block.length)
    }
  }
}

proof fn bytes_add_up(
  block: Block,
  grid: Grid,
  range: Range,
  bytes: Bytes,
  top: Int,
  left: Int,
  i: Int,
  steps: Int,
) {
  require block.holds(grid, :bytes(bytes), top, left),
    grid.is_within(range),
    Format.bytes(bytes).holds(range)
  require left >= 0, 0 <= i < block.rows, 0 <= steps <= block.length
  decreases steps

  claim slabs.panel_sum(block, bytes.is_signed, i, steps) + 4 * steps * bytes.bias
    == row_total(grid, top + i, left + 4 * steps) - row_total(grid, top + i, left)

  if steps > 0 {
    bytes_add_up(block, grid, range, bytes, top, left, i, steps - 1)
    slabs.lane_is_there(block, grid, :bytes(bytes), top, left, 0, i, steps - 1)
    slabs.lane_has_bytes(bytes, grid, range, top + i, left + 4 * (steps - 1))
  }
}

// What an entry's first few digits stand for.
pub spec fn digits_sum(entry: Int, planes: Int) -> Int {
  format = Format.words(4)
  (if planes > 0 { format.digit(entry, 0) } else { 0 })
    + (if planes > 1 { format.digit(entry, 1) * (1 << 16) } else { 0 })
    + (if planes > 2 { format.digit(entry, 2) * (1 << 32) } else { 0 })
    + (if planes > 3 { format.digit(entry, 3) * (1 << 48) } else { 0 })
}

pub proof fn planes_are_enough(range: Range, planes: Size, entry: Int) {
  require Format.words(planes).holds(range), range.has_or_pads(entry)
  claim digits_sum(entry, planes) == entry or digits_sum(entry, planes) == entry - (1 << 64)

  // All four digits add up to the entry, and those that the format leaves out are zero.
  digits.digits_add_up(entry)
}

proof fn words_add_up(
  block: Block,
  grid: Grid,
  range: Range,
  planes: Size,
  top: Int,
  left: Int,
  i: Int,
  steps: Int,
) {
  require block.holds(grid, :words(planes), top, left),
    grid.is_within(range),
    Format.words(planes).holds(range)
  require left >= 0, 0 <= i < block.rows, 0 <= steps <= block.length
  decreases steps

  claim Int.wrap(planes_sum(block, planes, i, steps))
    == Int.wrap(row_total(grid, top + i, left + 2 * steps) - row_total(grid, top + i, left))

  if steps > 0 {
    (row, column) = (top + i, left + 2 * (steps - 1))
    (x, y) = (grid.at(row, column), grid.at(row, column + 1))
    words_add_up(block, grid, range, planes, top, left, i, steps - 1)
    prove every plane in 0..planes {
      word_sum(block, plane, i, steps)
        == word_sum(block, plane, i, steps - 1)
          + Format.words(4).digit(x, plane)
          + Format.words(4).digit(y, plane)
    } by {
      slabs.lane_is_there(block, grid, :words(planes), top, left, plane, i, steps - 1)
    }

    prove planes_sum(block, planes, i, steps)
      == planes_sum(block, planes, i, steps - 1) + digits_sum(x, planes) + digits_sum(y, planes)
    planes_are_enough(range, planes, x)
    planes_are_enough(range, planes, y)
  }
}
