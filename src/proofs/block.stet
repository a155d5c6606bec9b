// Why a block can be packed from a view of just its own entries.

part of block

// A part that's as large as a block, or that reaches the edge, is packed as it is in the whole.
pub proof fn part_is_a_block(
  block: Block,
  part: Grid,
  whole: Grid,
  format: Format,
  top: Int,
  left: Int,
) {
  require top >= 0, left >= 0, part.is_part_of(whole, top, left), block.holds(part, format, 0, 0)
  require part.rows == min(whole.rows - top, block_rows),
    part.columns == min(whole.columns - left, format.slab_depth())
  claim block.holds(whole, format, top, left)

  prove every plane in 0..format.planes() { block.has_plane(whole, format, plane, top, left) } by {
    start = plane * block.plane_size()
    prove every n in 0..block.plane_size() {
      format.has_step(block.steps[start + n], whole, plane, top, left, block.length, n)
    } by {
      step_of_a_part(block.steps[start + n], part, whole, format, plane, top, left, block.length, n)
    }
  }
}

proof fn step_of_a_part(
  step: Step,
  part: Grid,
  whole: Grid,
  format: Format,
  plane: Int,
  top: Int,
  left: Int,
  length: Int,
  n: Int,
) {
  require top >= 0,
    left >= 0,
    part.is_part_of(whole, top, left),
    format.has_step(step, part, plane, 0, 0, length, n)
  require part.rows == min(whole.rows - top, block_rows),
    part.columns == min(whole.columns - left, format.slab_depth())
  require n >= 0, 0 < length <= block_length, flat.row_of(n, length) < block_panels
  claim format.has_step(step, whole, plane, top, left, length, n)

  (row, column) =
    (flat.row_of(n, length) * panel_width, format.lane_depth() * flat.column_of(n, length))
  prove every k in 0..panel_width {
    format.lane(part, plane, row + k, column)
      == format.lane(whole, plane, top + row + k, left + column)
  } by {
    same_entries_make_the_same_lane(
      format,
      plane,
      part,
      row + k,
      column,
      whole,
      top + row + k,
      left + column,
    )
  }
}

pub proof fn same_entries_make_the_same_lane(
  format: Format,
  plane: Int,
  a: Grid,
  i: Int,
  j: Int,
  b: Grid,
  row: Int,
  column: Int,
) {
  require a.at(i, j) == b.at(row, column), a.at(i, j + 1) == b.at(row, column + 1)
  require if format is :bytes(_) {
    a.at(i, j + 2) == b.at(row, column + 2) and a.at(i, j + 3) == b.at(row, column + 3)
  }

  claim format.lane(a, plane, i, j) == format.lane(b, plane, row, column)
}
