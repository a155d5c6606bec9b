// What a product needs of an operand, which is a view or a kept operand (kept.stet). A view is
// packed as it's needed. The rows of an operand's blocks run along the product's depth, so a right
// operand is transposed first.

import ./accumulator { Range }
import ./block { Block, block_rows, part_is_a_block, strip_count }
import ./entry { Entry }
import ./flat { column_of, row_of }
import ./format { Format }
import ./grid { Grid }
import ./pack { pack_bytes, pack_words }
import ./recut { halve }
import ./request { Shape }
import ./row_sums { are_row_sums, sum_view_rows }
import ./view { View }

pub trait Operand {
  spec entries(self) -> Grid
  spec is_ready(self, format: Format) -> Bool
  spec can_fill(self, format: Format) -> Bool

  shape(self) -> Shape uses nothing
    claim result.rows == @entries().rows and result.columns == @entries().columns

  // Returns a range that holds every entry, and that may take no scan.
  loose_range(self) -> Range uses nothing
    claim result.has(@entries().range().low) and result.has(@entries().range().high)

  actual_range(self) -> Range uses nothing
    claim result == @entries().range()

  // Adds up each row from `top` on, modulo 2^64.
  sum_rows(self, top: Size, edit sums: [Int]) uses nothing
    proved require top % block_rows == 0
      and top + sums.size <= @entries().rows
      and @entries().columns > 0
    claim are_row_sums(sums, @entries(), top, @entries().columns)

  // Returns every block, strip by strip, if they're already there in this format.
  ready(self, format: Format) -> [Block]? uses nothing
    claim (result is not none) == @is_ready(format)
    claim if result is some(blocks) { are_blocks(blocks, @entries(), format) }

  // Makes one block that isn't ready.
  fill(self, format: Format, strip: Size, slab: Size, edit block: Block) uses nothing
    proved require @can_fill(format) and has_block(@entries(), format, strip, slab)
    claim is_block(block, @entries(), format, strip, slab)
}

pub spec fn can_give(operand: any Operand, format: Format) -> Bool {
  operand.is_ready(format) or operand.can_fill(format)
}

pub spec fn slabs_in(grid: Grid, format: Format) -> Int {
  if format is :bytes(_) { (grid.columns + 2047) / 2048 } else { (grid.columns + 1023) / 1024 }
}

pub spec fn has_block(grid: Grid, format: Format, strip: Int, slab: Int) -> Bool {
  0 <= strip * block_rows < grid.rows and 0 <= slab < slabs_in(grid, format)
}

pub spec fn is_block(block: Block, grid: Grid, format: Format, strip: Int, slab: Int) -> Bool {
  opaque

  block.holds(grid, format, strip * block_rows, slab * format.slab_depth())
}

pub spec fn are_blocks(blocks: [Block], grid: Grid, format: Format) -> Bool {
  opaque

  slabs = slabs_in(grid, format)
  blocks.size == (grid.rows + block_rows - 1) / block_rows * slabs and every n, block in blocks {
    is_block(block, grid, format, row_of(n, slabs), column_of(n, slabs))
  }
}

View<T: Entry> is Operand {
  spec fn entries(self) -> Grid { @grid() }
  spec fn is_ready(self, _format: Format) -> Bool { false }
  spec fn can_fill(self, format: Format) -> Bool { format.planes() <= 4 }

  fn shape(self) -> Shape { Shape { rows: @rows(), columns: @columns() } }
  fn loose_range(self) -> Range { @loose_range() }
  fn actual_range(self) -> Range { @range() }
  fn sum_rows(self, top: Size, edit sums: [Int]) { sum_view_rows(self, top, edit sums) }
  fn ready(self, _format: Format) -> [Block]? { none }

  fn fill(self, format: Format, strip: Size, slab: Size, edit block: Block) {
    (top, left) = (strip * block_rows, slab * format.slab_depth())
    (rows, depth) = (min(@rows() - top, block_rows), min(@columns() - left, format.slab_depth()))
    part = @part(top, left, rows, depth)
    pack_block(part, format, edit block)
    proof part_is_a_block(block, part.grid(), @grid(), format, top, left)
  }
}

// Packs a view that has just one block's entries.
pub inline fn pack_block<T: Entry>(part: View<T>, format: Format, edit block: Block) {
  proved require 0 < part.rows() <= block_rows and 0 < part.columns() <= format.slab_depth()
  proved require format.planes() <= 4
  claim block.holds(part.grid(), format, 0, 0)

  block.reshape(part.rows(), part.columns().ceil_div(format.lane_depth()), format.planes())
  match format {
    :bytes(bytes) => pack_bytes(part, bytes, edit block)
    :words(planes) => pack_words(part, planes, edit block)
    :halves(bits) => {
      pack_words(part, 2, edit block)
      spec words = block
      halve(bits, edit block)
      proof recut.halved_block_holds(words, block, bits, part.grid(), 0, 0)
    }
  }
}

// Returns every block, strip by strip.
pub fn fill_all(operand: any Operand, format: Format) -> List<Block> {
  proved require operand.can_fill(format)
  claim are_blocks(result, operand.entries(), format)

  (rows, slabs) = (operand.shape().rows, format.slab_count(operand.shape().columns))
  var blocks = List.filled(strip_count(rows) * slabs, Block {})
  blocks.parallel_each((i, edit block) => {
    invariant every n in 0..i {
      is_block(blocks[n], operand.entries(), format, row_of(n, slabs), column_of(n, slabs))
    }

    prove row_of(i, slabs) == i / slabs and column_of(i, slabs) == i % slabs
    prove i / slabs < (rows + block_rows - 1) / block_rows
    operand.fill(format, i / slabs, i % slabs, edit block)
  })

  blocks
}
