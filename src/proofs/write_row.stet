// Why copying a packed row's lanes gives the blocks of the matrix that has that row.

part of kept

// The line's entries take the place of a row.
spec data Change { before: Grid, after: Grid, row: Int, line: Grid }

spec fn Change.is_sound(self) -> Bool {
  0 <= @row < @before.rows
    and @line.rows == 1
    and @line.columns == @before.columns > 0
    and @after.replaces_row(@before, @row, @line)
}

// The row's strip has changed in its first few slabs, and no other block has.
spec fn Change.has_reached(self, blocks: [Block], format: Format, done: Int) -> Bool {
  slabs = slabs_in(@before, format)
  blocks.size == (@before.rows + block_rows - 1) / block_rows * slabs and every n, block in blocks {
    (strip, slab) = (row_of(n, slabs), column_of(n, slabs))
    if strip == @row / block_rows and slab < done {
      is_block(block, @after, format, strip, slab)
    } else {
      is_block(block, @before, format, strip, slab)
    }
  }
}

// Lane k of step n belongs to this row, in a plane whose panels have this length.
spec fn is_lane_of(row: Int, n: Int, k: Int, length: Int) -> Bool {
  row_of(n, length) == row / panel_width and k == row % panel_width
}

spec fn is_plane_copied(packed: Block, plane: Int, row: Int, was: Block, block: Block) -> Bool {
  (start, from, length) = (plane * was.plane_size(), plane * packed.plane_size(), was.length)
  0 <= start
    and start + was.plane_size() <= min(was.steps.size, block.steps.size)
    and 0 <= from
    and from + length <= packed.steps.size
    and every n in 0..was.plane_size() {
      every k in 0..panel_width {
        block.steps[start + n][k]
          == if is_lane_of(row, n, k, length) {
            packed.steps[from + column_of(n, length)][0]
          } else {
            was.steps[start + n][k]
          }
      }
    }
}

spec fn is_row_copied(packed: Block, planes: Int, row: Int, was: Block, block: Block) -> Bool {
  identical(block, Block { ..was, steps: block.steps, row_sums: block.row_sums })
    and block.steps.size == was.steps.size
    and (every plane in 0..planes { is_plane_copied(packed, plane, row, was, block) })
    and every panel in 0..block.row_sums.size {
      every k in 0..panel_width {
        block.row_sums[panel][k]
          == if panel * panel_width + k == row {
            packed.row_sums[0][0]
          } else {
            was.row_sums[panel][k]
          }
      }
    }
}

proof fn only_the_rows_lanes_change(change: Change, format: Format, plane: Int, i: Int, j: Int) {
  require change.is_sound()
  claim format.lane(change.after, plane, i, j)
    == if i == change.row {
      format.lane(change.line, plane, 0, j)
    } else {
      format.lane(change.before, plane, i, j)
    }

  // A lane depends only on a few entries of its own row.
  if i == change.row {
    block.same_entries_make_the_same_lane(format, plane, change.after, i, j, change.line, 0, j)
  } else {
    block.same_entries_make_the_same_lane(format, plane, change.after, i, j, change.before, i, j)
  }
}

proof fn copying_makes_the_change(
  change: Change,
  format: Format,
  slab: Int,
  packed: Block,
  was: Block,
  now: Block,
) {
  spec strip = change.row / block_rows
  spec row = change.row % block_rows

  require change.is_sound(), is_block(packed, change.line, format, 0, slab)
  require is_block(was, change.before, format, strip, slab)
  require is_row_copied(packed, format.planes(), row, was, now)

  claim is_block(now, change.after, format, strip, slab)

  (top, left) = (strip * block_rows, slab * format.slab_depth())
  prove every plane in 0..format.planes() {
    now.has_plane(change.after, format, plane, top, left)
  } by {
    copying_changes_a_plane(change, format, plane, left, packed, was, now)
  }

  if format is :bytes(bytes) {
    copying_keeps_the_row_sums(bytes.is_signed, row, packed, was, now)
  }
}

proof fn copying_changes_a_plane(
  change: Change,
  format: Format,
  plane: Int,
  left: Int,
  packed: Block,
  was: Block,
  now: Block,
) {
  spec top = change.row / block_rows * block_rows

  require change.is_sound(), packed.rows == 1, now.rows == was.rows
  require packed.length == was.length, now.length == was.length > 0
  require packed.has_plane(change.line, format, plane, 0, left)
  require was.has_plane(change.before, format, plane, top, left)
  require is_plane_copied(packed, plane, change.row % block_rows, was, now)

  claim now.has_plane(change.after, format, plane, top, left)

  (start, from, length) = (plane * was.plane_size(), plane * packed.plane_size(), was.length)
  prove every n in 0..now.plane_size() {
    format.has_step(now.steps[start + n], change.after, plane, top, left, length, n)
  } by {
    (first, step) = (top + row_of(n, length) * panel_width, column_of(n, length))
    column = left + format.lane_depth() * step
    unfold format.has_step(packed.steps[from + step], change.line, plane, 0, left, length, step)
    unfold format.has_step(was.steps[start + n], change.before, plane, top, left, length, n)
    prove packed.steps[from + step][0] == format.lane(change.line, plane, 0, column)
    prove every k in 0..panel_width {
      now.steps[start + n][k] == format.lane(change.after, plane, first + k, column)
    } by {
      only_the_rows_lanes_change(change, format, plane, first + k, column)
    }
  }
}

proof fn copying_keeps_the_row_sums(
  is_signed: Bool,
  row: Int,
  packed: Block,
  was: Block,
  now: Block,
) {
  require packed.rows == 1, packed.length == was.length > 0, row >= 0
  require packed.has_row_sums(is_signed, 1), was.has_row_sums(is_signed, was.panels())
  require is_row_copied(packed, 1, row, was, now)
  claim now.has_row_sums(is_signed, now.panels())

  length = was.length
  prove is_plane_copied(packed, 0, row, was, now)
  prove every panel in 0..now.panels() {
    panel * length + length <= now.steps.size and every k in 0..panel_width {
      now.row_sums[panel][k]
        == byte_sum(now.steps[panel * length..][..length], is_signed, k, length)
    }
  } by {
    steps = now.steps[panel * length..][..length]
    prove every k in 0..panel_width {
      now.row_sums[panel][k] == byte_sum(steps, is_signed, k, length)
    } by {
      if panel * panel_width + k == row {
        same_lanes_have_the_same_sum(is_signed, steps, k, packed.steps[0..][..length], 0, length)
      } else {
        same_lanes_have_the_same_sum(
          is_signed,
          steps,
          k,
          was.steps[panel * length..][..length],
          k,
          length,
        )
      }
    }
  }
}

proof fn same_lanes_have_the_same_sum(
  is_signed: Bool,
  a: [Step],
  i: Int,
  b: [Step],
  j: Int,
  steps: Int,
) {
  require 0 <= i < panel_width, 0 <= j < panel_width, steps <= min(a.size, b.size)
  require every n in 0..steps { a[n][i] == b[n][j] }
  decreases steps
  claim byte_sum(a, is_signed, i, steps) == byte_sum(b, is_signed, j, steps)

  if steps > 0 {
    same_lanes_have_the_same_sum(is_signed, a, i, b, j, steps - 1)
  }
}

proof fn other_strips_stay(change: Change, format: Format, blocks: [Block]) {
  spec slabs = slabs_in(change.before, format)

  require change.is_sound(), change.has_reached(blocks, format, slabs)

  claim are_blocks(blocks, change.after, format)

  prove every n in 0..blocks.size {
    is_block(blocks[n], change.after, format, row_of(n, slabs), column_of(n, slabs))
  } by {
    if row_of(n, slabs) != change.row / block_rows {
      other_block_stays(change, format, blocks[n], row_of(n, slabs), column_of(n, slabs))
    }
  }
}

proof fn other_block_stays(change: Change, format: Format, other: Block, strip: Int, slab: Int) {
  require change.is_sound(), strip != change.row / block_rows
  require is_block(other, change.before, format, strip, slab)
  claim is_block(other, change.after, format, strip, slab)

  (top, left, length) = (strip * block_rows, slab * format.slab_depth(), other.length)
  prove other.holds(change.before, format, top, left)
  prove every plane in 0..format.planes() {
    other.has_plane(change.after, format, plane, top, left)
  } by {
    start = plane * other.plane_size()
    prove every n in 0..other.plane_size() {
      format.has_step(other.steps[start + n], change.after, plane, top, left, length, n)
    } by {
      (first, column) =
        (top + row_of(n, length) * panel_width, left + format.lane_depth() * column_of(n, length))
      prove every k in 0..panel_width {
        other.steps[start + n][k] == format.lane(change.after, plane, first + k, column)
      } by {
        only_the_rows_lanes_change(change, format, plane, first + k, column)
      }
    }
  }
}
