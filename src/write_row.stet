// Writes one row's lanes into blocks that are already packed.

part of kept

// Packs the entries by themselves, and copies their lanes over the row's in each slab.
fn write_row<T: Entry>(
  entries: View<T>,
  row: Size,
  format: Format,
  before: ProofOnly<Grid>,
  after: ProofOnly<Grid>,
  edit blocks: [Block],
) {
  spec change = Change { before, after, row, line: entries.grid() }

  proved require change.is_sound() and format.planes() <= 4 and are_blocks(blocks, before, format)
  claim are_blocks(blocks, after, format)

  (strip, slabs) = (row / block_rows, format.slab_count(entries.columns()))
  var packed = Block {}
  for slab in 0..slabs {
    invariant change.has_reached(blocks, format, slab)

    proof flat.position_is(strip, slab, slabs)
    proof flat.positions_of_row(strip, slabs, blocks.size)
    entries.fill(format, 0, slab, edit packed)
    spec was = blocks[strip * slabs + slab]
    prove is_block(was, before, format, strip, slab)
    copy_row(packed, format.planes(), row % block_rows, edit blocks[strip * slabs + slab])
    proof copying_makes_the_change(change, format, slab, packed, was, blocks[strip * slabs + slab])
  }

  proof other_strips_stay(change, format, blocks)
}

// Takes a block of one row.
fn copy_row(packed: Block, planes: Size, row: Size, edit block: Block) {
  proved require packed.rows == 1 and packed.length == block.length > 0
  proved require row < block.rows <= block_rows and block.steps.size == planes * block.plane_size()
  proved require planes <= 4 and packed.steps.size == planes * packed.length
  claim is_row_copied(packed, planes, row, old block, block)

  for plane in 0..planes {
    invariant every done in 0..plane { is_plane_copied(packed, done, row, old block, block) }
    invariant every n in plane * block.plane_size()..block.steps.size {
      block.steps[n] == (old block).steps[n]
    }

    copy_row_in_plane(packed.plane(plane), row, edit block.plane(plane))
  }

  block.row_sums[row / panel_width][row % panel_width] = packed.row_sums[0][0]
}

// Takes a plane of each block.
fn copy_row_in_plane(packed: [Step], row: Size, edit steps: [Step]) {
  proved require packed.size > 0
  claim every n in 0..steps.size {
    every k in 0..panel_width {
      steps[n][k]
        == if is_lane_of(row, n, k, packed.size) {
          packed[column_of(n, packed.size)][0]
        } else {
          (old steps)[n][k]
        }
    }
  }

  edit panel = steps.chunk(row / panel_width, packed.size)
  for n, step in packed { panel[n][row % panel_width] = step[0] }
}
