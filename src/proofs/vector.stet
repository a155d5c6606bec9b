// Why a kept row's lanes and the terms for the biases add up to its dot product with the vector.

part of vector

const slab_depth = 4 * block_length

spec fn suits(kept: Kept, ys: Grid, bytes: Bytes) -> Bool {
  kept.format is :bytes(own)
    and own.is_signed != bytes.is_signed
    and not kept.packed_range.is_zero()
    and ys.columns == kept.depth
    and Format.bytes(bytes).holds(ys.range())
}

spec fn are_lines(lines: [Step], bytes: Bytes, ys: Grid) -> Bool {
  lines.size == (ys.columns + 63) / 64 and every i, line in lines {
    every k in 0..panel_width {
      line[k] == Format.bytes(bytes).lane(ys, 0, 0, 64 * i + 4 * k)
    }
  }
}

spec fn row_total(ys: Grid, depth: Int) -> Int {
  if depth <= 0 { 0 } else { row_total(ys, depth - 1) + ys.at(0, depth - 1) }
}

// What the blocks add to a row as far as this depth. The shared term makes up the rest.
spec fn share(kept: Kept, ys: Grid, row: Int, depth: Int) -> Int {
  dot(kept.grid, ys, row, 0, depth) - kept.format.bias() * row_total(ys, depth)
}

spec fn lane_sum(block: Block, lines: [Step], is_signed: Bool, row: Int, steps: Int) -> Int {
  if not (0 < steps <= lines.size * panel_width) { return 0 }

  y = lines[(steps - 1) / panel_width][(steps - 1) % panel_width]
  lane_sum(block, lines, is_signed, row, steps - 1)
    + byte_product(lane_at(block, 0, row, steps - 1), y, is_signed)
}

spec fn block_sum(block: Block, lines: [Step], bytes: Bytes, row: Int) -> Int {
  opaque

  lane_sum(block, lines, bytes.is_signed, row, block.length) + bytes.bias * row_sum(block, row)
}

spec fn are_lane_sums(
  sums: Step,
  block: Block,
  lines: [Step],
  is_signed: Bool,
  panel: Int,
  steps: Int,
) -> Bool {
  every k in 0..panel_width {
    sums[k] == lane_sum(block, lines, is_signed, panel * panel_width + k, steps)
      and Int(sums[k]).abs() <= steps * 4 * 128 * 255
  }
}

proof fn lane_sums_grow(
  was: Step,
  now: Step,
  block: Block,
  lines: [Step],
  is_signed: Bool,
  panel: Int,
  step: Int,
) {
  spec at = panel * block.length + step

  require panel >= 0,
    0 <= step < min(block_length, lines.size * panel_width),
    0 <= at < block.steps.size
  require are_lane_sums(was, block, lines, is_signed, panel, step)
  require every k in 0..panel_width {
    now[k]
      == was[k] +% byte_product(
        block.steps[at][k],
        lines[step / panel_width][step % panel_width],
        is_signed,
      )
  }

  claim are_lane_sums(now, block, lines, is_signed, panel, step + 1)
}

proof fn steps_add_their_share(
  kept: Kept,
  ys: Grid,
  block: Block,
  lines: [Step],
  bytes: Bytes,
  strip: Int,
  slab: Int,
  row: Int,
  steps: Int,
) {
  spec top = strip * block_rows
  spec left = slab * slab_depth

  require suits(kept, ys, bytes),
    are_lines(lines, bytes, ys),
    slab >= 0,
    block.holds(kept.grid, kept.format, top, left)
  require 0 <= row < block.rows, 0 <= steps <= block.length
  decreases steps

  claim share(kept, ys, top + row, left + 4 * steps) - share(kept, ys, top + row, left)
    == lane_sum(block, lines[slab * slab_lines..], bytes.is_signed, row, steps)
      + bytes.bias * slabs.panel_sum(block, not bytes.is_signed, row, steps)

  if steps > 0 and kept.format is :bytes(own) {
    (step, column) = (steps - 1, left + 4 * (steps - 1))
    steps_add_their_share(kept, ys, block, lines, bytes, strip, slab, row, step)
    slabs.lane_is_there(block, kept.grid, kept.format, top, left, 0, row, step)
    slabs.byte_lanes_multiply(
      Operands { xs: kept.grid, ys, a: kept.packed_range, b: ys.range() },
      own,
      bytes,
      top + row,
      0,
      column,
    )
    prove lines[slab * slab_lines..][step / panel_width][step % panel_width]
      == Format.bytes(bytes).lane(ys, 0, 0, column)
    (x, y) = (lane_at(block, 0, row, step), Format.bytes(bytes).lane(ys, 0, 0, column))
    (rest, is_signed) = (lines[slab * slab_lines..], bytes.is_signed)
    prove row_total(ys, column + 4)
      == row_total(ys, column) + contents.byte_total(y, is_signed) + 4 * bytes.bias

    prove share(kept, ys, top + row, column + 4) - share(kept, ys, top + row, column)
      == byte_product(x, y, is_signed) + bytes.bias * contents.byte_total(x, not is_signed)
  }
}

proof fn block_adds_its_share(
  kept: Kept,
  ys: Grid,
  block: Block,
  lines: [Step],
  bytes: Bytes,
  strip: Int,
  slab: Int,
) {
  spec top = strip * block_rows
  spec left = slab * slab_depth

  require suits(kept, ys, bytes),
    are_lines(lines, bytes, ys),
    slab >= 0,
    is_block(block, kept.grid, kept.format, strip, slab)

  claim block.rows == min(kept.rows - top, block_rows)
    and block.steps.size == block.plane_size()
    and left < ys.columns
  claim every row in 0..block.rows {
    block_sum(block, lines[slab * slab_lines..], bytes, row)
      == share(kept, ys, top + row, min(left + slab_depth, ys.columns))
        - share(kept, ys, top + row, left)
  } by {
    end = left + 4 * block.length
    steps_add_their_share(kept, ys, block, lines, bytes, strip, slab, row, block.length)
    slabs.row_sum_is_there(block, kept.grid, kept.format, top, left, row)
    if end >= ys.columns {
      product.padding_adds_nothing(kept.grid, ys, top + row, 0, ys.columns, end)
    }
  }
}
