// Where the kernel's blocks come from: a view, which is packed as it's needed, or a kept operand.
// Either one's rows run along the product's depth, so a right operand is transposed first.

part proofs/operand, proofs/replace, replace

import parallel
import ./accumulator { Range }
import ./block { Block, Step, block_rows, panel_width, part_is_a_block, strip_count }
import ./contents { byte_sum }
import ./flat { column_of, row_of }
import ./grid { Grid }
import ./entry { Entry }
import ./format { Format, Side }
import ./matrix { Matrix }
import ./pack { pack_bytes, pack_words }
import ./recut { halve, widen }
import ./unpack { is_turned_part, unpack, unpacking_gives_the_entries }
import ./view { View }

pub trait Operand {
  spec entries(self) -> Grid
  spec is_ready(self, format: Format) -> Bool
  spec can_fill(self, format: Format) -> Bool

  // Returns every block, strip by strip, if they're already there in this format.
  ready(self, format: Format) -> [Block]? uses nothing
    claim (result is not none) == @is_ready(format)
    claim if result is some(blocks) { are_blocks(blocks, @entries(), format) }

  // Makes one block that isn't ready.
  fill(self, format: Format, strip: Size, slab: Size, edit block: Block) uses nothing
    proved require @can_fill(format) and has_block(@entries(), format, strip, slab)
    claim is_block(block, @entries(), format, strip, slab)
}

pub spec fn can_give(operand: any Operand, format: Format) -> Bool {
  operand.is_ready(format) or operand.can_fill(format)
}

pub spec fn slabs_in(grid: Grid, format: Format) -> Int {
  if format is :bytes(_) { (grid.columns + 2047) / 2048 } else { (grid.columns + 1023) / 1024 }
}

pub spec fn has_block(grid: Grid, format: Format, strip: Int, slab: Int) -> Bool {
  0 <= strip * block_rows < grid.rows and 0 <= slab < slabs_in(grid, format)
}

pub spec fn is_block(block: Block, grid: Grid, format: Format, strip: Int, slab: Int) -> Bool {
  opaque

  block.holds(grid, format, strip * block_rows, slab * format.slab_depth())
}

pub spec fn are_blocks(blocks: [Block], grid: Grid, format: Format) -> Bool {
  opaque

  slabs = slabs_in(grid, format)
  blocks.size == (grid.rows + block_rows - 1) / block_rows * slabs and every n, block in blocks {
    is_block(block, grid, format, row_of(n, slabs), column_of(n, slabs))
  }
}

View<T: Entry> is Operand {
  spec fn entries(self) -> Grid { @grid() }
  spec fn is_ready(self, _format: Format) -> Bool { false }
  spec fn can_fill(self, format: Format) -> Bool { format.planes() <= 4 }

  fn ready(self, _format: Format) -> [Block]? { none }

  fn fill(self, format: Format, strip: Size, slab: Size, edit block: Block) {
    (top, left) = (strip * block_rows, slab * format.slab_depth())
    (rows, depth) = (min(@rows() - top, block_rows), min(@columns() - left, format.slab_depth()))
    part = @part(top, left, rows, depth)
    pack_block(part, format, edit block)
    proof part_is_a_block(block, part.grid(), @grid(), format, top, left)
  }
}

// Packs a view that has just one block's entries.
inline fn pack_block<T: Entry>(part: View<T>, format: Format, edit block: Block) {
  proved require 0 < part.rows() <= block_rows and 0 < part.columns() <= format.slab_depth()
  proved require format.planes() <= 4
  claim block.holds(part.grid(), format, 0, 0)

  block.reshape(part.rows(), part.columns().ceil_div(format.lane_depth()), format.planes())
  match format {
    :bytes(bytes) => pack_bytes(part, bytes, edit block)
    :words(planes) => pack_words(part, planes, edit block)
    :halves(bits) => {
      pack_words(part, 2, edit block)
      spec words = block
      halve(bits, edit block)
      proof recut.halved_block_holds(words, block, bits, part.grid(), 0, 0)
    }
  }
}

// `bounds` span every entry that it has held since it was packed or shrunk, and its format is for
// those. So they may be wider than its range once a row is replaced. If they're zero it has no
// blocks, as no product reads them.
pub type Kept {
  pub readonly side: Side,
  pub readonly rows: Size,
  pub readonly depth: Size,
  pub readonly bounds: Range,
  are_bounds_exact: Bool,
  pub readonly format: Format,
  pub readonly blocks: List<Block>,
  pub readonly grid: ProofOnly<Grid>,
}
  claim @grid.rows == @rows and @grid.columns == @depth
  claim @bounds.has(@grid.range().low) and @bounds.has(@grid.range().high)
  claim if @rows == 0 or @depth == 0 { @bounds.is_zero() }
  claim if @are_bounds_exact { @bounds == @grid.range() }
  claim @format == @side.format_for(@bounds)
  claim @format.holds(@bounds) and @format is not :halves(_)
  claim if @bounds.is_zero() { @blocks.is_empty() } else { are_blocks(@blocks, @grid, @format) }

pub fn keep<T: Entry>(view: View<T>, side: Side) -> Kept {
  claim result.grid == view.grid() and result.bounds == view.grid().range()
  claim result.side == side

  (rows, depth, range) = (view.rows(), view.columns(), view.range())
  format = side.format_for(range)
  blocks = if range.is_zero() { List<Block>() } else { fill_all(view, format, rows, depth) }
  Kept {
    side,
    rows,
    depth,
    bounds: range,
    are_bounds_exact: true,
    format,
    blocks,
    grid: proof_only(view.grid()),
  }
}

pub Kept is Operand {
  spec fn entries(self) -> Grid { @grid }
  spec fn is_ready(self, format: Format) -> Bool { format == @format and not @bounds.is_zero() }

  spec fn can_fill(self, format: Format) -> Bool {
    not @bounds.is_zero() and match (@format, format) {
      (:bytes(_), :words(1)) => @format.holds(@bounds)
      (:words(2), :halves(_)) => true
      else => false
    }
  }

  fn ready(self, format: Format) -> [Block]? {
    if format == @format and not @blocks.is_empty() { @blocks[..] } else { none }
  }

  fn fill(self, format: Format, strip: Size, slab: Size, edit block: Block) {
    left = slab * format.slab_depth()
    (slabs, kept_slab) = (@format.slab_count(@depth), left / @format.slab_depth())
    source = @blocks[strip * slabs + kept_slab]
    proof flat.position_is(strip, kept_slab, slabs)
    prove is_block(source, @grid, @format, strip, kept_slab)
    block.reshape(source.rows, min(@depth - left, format.slab_depth()).ceil_div(2), format.planes())
    match (@format, format) {
      (:bytes(bytes), :words(1)) => {
        first_step = left % @format.slab_depth() / 4
        widen(source, bytes, first_step, edit block)
        proof recut.widened_block_holds(
          source,
          bytes,
          first_step,
          block,
          @grid,
          @bounds,
          strip * block_rows,
          kept_slab * @format.slab_depth(),
        )
      }
      (:words(2), :halves(bits)) => {
        block.steps[..source.steps.size].copy_from(source.steps)
        spec words = block
        prove source.has_plane(@grid, :words(2), 0, strip * block_rows, left)
        prove source.has_plane(@grid, :words(2), 1, strip * block_rows, left)
        halve(bits, edit block)
        proof recut.halved_block_holds(words, block, bits, @grid, strip * block_rows, left)
      }
      else => {
        // No scheme needs a kept operand in any other format.
        prove false
        never
      }
    }
  }
}

// Returns every block, strip by strip.
pub fn fill_all(operand: any Operand, format: Format, rows: Size, depth: Size) -> List<Block> {
  proved require operand.can_fill(format)
    and rows == operand.entries().rows
    and depth == operand.entries().columns
  claim are_blocks(result, operand.entries(), format)

  slabs = format.slab_count(depth)
  var blocks = List.filled(strip_count(rows) * slabs, Block {})
  blocks.parallel_each((i, edit block) => {
    invariant every n in 0..i {
      is_block(blocks[n], operand.entries(), format, row_of(n, slabs), column_of(n, slabs))
    }

    prove row_of(i, slabs) == i / slabs and column_of(i, slabs) == i % slabs
    prove i / slabs < (rows + block_rows - 1) / block_rows
    operand.fill(format, i / slabs, i % slabs, edit block)
  })

  blocks
}

// Returns the transpose of a strip's columns from `left` on, which have to lie in one slab.
fn Kept.unpacked(self, strip: Size, left: Size, columns: Size) -> Matrix {
  spec top = strip * block_rows

  proved require top < @rows and 0 < columns and left + columns <= @depth
  proved require @bounds.is_zero() or left % @format.slab_depth() + columns <= @format.slab_depth()

  claim result.rows == columns and result.columns == min(@rows - top, block_rows)
  claim is_turned_part(result, @grid, top, left)

  if @bounds.is_zero() {
    return matrix.zeros(columns, min(@rows - strip * block_rows, block_rows))
  }

  (slabs, slab) = (@format.slab_count(@depth), left / @format.slab_depth())
  (block, first) = (@blocks[strip * slabs + slab], left % @format.slab_depth())
  proof flat.position_is(strip, slab, slabs)
  turned = unpack(block, @format, first, columns)
  proof unpacking_gives_the_entries(
    turned,
    block,
    @format,
    first,
    @grid,
    @bounds,
    top,
    slab * @format.slab_depth(),
  )
  turned
}

// Returns the least and greatest entries, or zero for both if there are none.
pub fn Kept.range(self) -> Range {
  claim result == @grid.range()

  if @are_bounds_exact or @bounds.is_zero() { @bounds } else { @scan() }
}

fn Kept.scan(self) -> Range {
  proved require not @bounds.is_zero()
  claim @grid.spans(result)

  ranges = parallel.filled_by(@blocks.size, n => @range_of_block(n))
  var range = ranges[0]
  for n, other in ranges {
    invariant @grid.has(range.low) and @grid.has(range.high)
    invariant every done in 0..n { @is_block_within(done, range) }

    range = range.joined(other)
  }

  proof blocks_cover_the_grid(self, range)
  range
}

fn Kept.range_of_block(self, n: Size) -> Range {
  require n < @blocks.size
  claim @grid.has(result.low) and @grid.has(result.high) and @is_block_within(n, result)

  slabs = @format.slab_count(@depth)
  (strip, left) = (n / slabs, n % slabs * @format.slab_depth())
  prove strip == row_of(n, slabs) and n % slabs == column_of(n, slabs)
  turned = @unpacked(strip, left, min(@depth - left, @format.slab_depth()))
  part = turned.view().transposed()
  prove part.grid().is_part_of(@grid, strip * block_rows, left)
  part.range()
}

// Packs a kept operand again, in any format.
type Repacker { kept: read Kept }

Repacker is Operand {
  spec fn entries(self) -> Grid { @kept.grid }
  spec fn is_ready(self, _format: Format) -> Bool { false }

  spec fn can_fill(self, format: Format) -> Bool { format.planes() <= 4 }

  fn ready(self, _format: Format) -> [Block]? { none }

  fn fill(self, format: Format, strip: Size, slab: Size, edit block: Block) {
    left = slab * format.slab_depth()
    columns = min(@kept.depth - left, format.slab_depth())
    first = min(columns, @kept.format.slab_depth())
    var turned = @kept.unpacked(strip, left, first)

    // A slab of bytes is as deep as two of words.
    if first < columns {
      turned = matrix.stacked(turned, @kept.unpacked(strip, left + first, columns - first))
    }

    part = turned.view().transposed()
    pack_block(part, format, edit block)
    proof part_is_a_block(block, part.grid(), @kept.grid, format, strip * block_rows, left)
  }
}

// Returns the blocks that the operand would have in another format.
fn Kept.repacked(self, format: Format) -> List<Block> {
  proved require format.planes() <= 4
  claim are_blocks(result, @grid, format)

  fill_all(Repacker { kept: self }, format, @rows, @depth)
}
