// An operand that's packed once and kept, whose rows can then be replaced. A right operand is kept
// as its transpose, so its columns are rows here.

part proofs/kept, proofs/write_row, write_row

import parallel
import ./accumulator { Range }
import ./block { Block, Step, block_rows, panel_width, part_is_a_block, strip_count }
import ./contents { byte_sum }
import ./entry { Entry }
import ./flat { column_of, row_of }
import ./format { Format, Side }
import ./grid { Grid }
import ./matrix { Matrix }
import ./operand { Operand, are_blocks, fill_all, has_block, is_block, pack_block, slabs_in }
import ./recut { halve, widen }
import ./request { Shape }
import ./row_sums { sum_kept_rows }
import ./unpack { is_turned_part, unpack, unpacking_gives_the_entries }
import ./view { View }

// `packed_range` spans every entry that it has held since it was packed or shrunk, and its format
// is for that range. So it may be wider than the actual one once a row is replaced, unless it's
// known to be exact. If it's zero there are no blocks, as no product reads them.
pub type Kept {
  pub readonly side: Side,
  pub readonly rows: Size,
  pub readonly depth: Size,
  pub readonly packed_range: Range,
  is_range_exact: Bool,
  pub readonly format: Format,
  pub readonly blocks: List<Block>,
  pub readonly grid: ProofOnly<Grid>,
}
  claim @grid.rows == @rows and @grid.columns == @depth
  claim @packed_range.has(@grid.range().low) and @packed_range.has(@grid.range().high)
  claim if @rows == 0 or @depth == 0 { @packed_range.is_zero() }
  claim if @is_range_exact { @packed_range == @grid.range() }
  claim @format == @side.format_for(@packed_range)
  claim @format.holds(@packed_range) and @format is not :halves(_)
  claim if @packed_range.is_zero() {
    @blocks.is_empty()
  } else {
    are_blocks(@blocks, @grid, @format)
  }

pub fn keep<T: Entry>(view: View<T>, side: Side) -> Kept {
  claim result.grid == view.grid() and result.packed_range == view.grid().range()
  claim result.side == side

  (rows, depth, range) = (view.rows(), view.columns(), view.range())
  format = side.format_for(range)
  blocks = if range.is_zero() { List<Block>() } else { fill_all(view, format) }
  Kept {
    side,
    rows,
    depth,
    packed_range: range,
    is_range_exact: true,
    format,
    blocks,
    grid: proof_only(view.grid()),
  }
}

pub type BadReplacement = outside_operand | wrong_shape

BadReplacement is Shown {
  fn text(self) -> Text {
    match self {
      :outside_operand => "the kept operand has no such row or column"
      :wrong_shape => "the view doesn't have the shape of the row or column that it would replace"
    }
  }
}

pub fn Kept.replace_row<T: Entry>(edit self, row: Int, entries: View<T>) fails BadReplacement {
  spec has_row = 0 <= row < old @rows

  claim succeeds == (has_row and entries.rows() == 1 and entries.columns() == old @depth)
  claim if succeeds { @grid.replaces_row(old @grid, row, entries.grid()) }
  claim if fails reason {
    (reason == :wrong_shape) == has_row and identical(self, old self)
  }

  claim @side == old @side

  if not (0 <= row < @rows) { fail :outside_operand }
  if entries.rows() != 1 or entries.columns() != @depth { fail :wrong_shape }

  // The range doesn't shrink here, or a wide row that came and went would cost a packing each time.
  packed_range = @packed_range.joined(entries.range())
  if packed_range.is_zero() { return }

  format = @side.format_for(packed_range)
  if format != @format or @packed_range.is_zero() { @blocks = @repacked(format) }

  grid: ProofOnly<Grid> = proof_only(@grid.with_row(row, entries.grid()))
  write_row(entries, row, format, @grid, grid, edit @blocks)
  prove grid.is_within(packed_range)
  (@packed_range, @is_range_exact, @format, @grid) = (packed_range, false, format, grid)
}

// Leaves it just as `keep` would make it from its entries.
pub fn Kept.shrink_to_fit(edit self) {
  claim @grid == old @grid and @side == old @side
  claim @packed_range == @grid.range() and @format == @side.format_for(@packed_range)

  range = @range()
  format = @side.format_for(range)
  if range.is_zero() { @blocks = [] } else if format != @format { @blocks = @repacked(format) }

  (@packed_range, @is_range_exact, @format) = (range, true, format)
}

pub Kept is Operand {
  spec fn entries(self) -> Grid { @grid }

  spec fn is_ready(self, format: Format) -> Bool {
    format == @format and not @packed_range.is_zero()
  }

  spec fn can_fill(self, format: Format) -> Bool {
    not @packed_range.is_zero() and match (@format, format) {
      (:bytes(_), :words(1)) => @format.holds(@packed_range)
      (:words(2), :halves(_)) => true
      else => false
    }
  }

  fn shape(self) -> Shape { Shape { rows: @rows, columns: @depth } }
  fn loose_range(self) -> Range { @packed_range }
  fn actual_range(self) -> Range { @range() }
  fn sum_rows(self, top: Size, edit sums: [Int]) { sum_kept_rows(self, top, edit sums) }

  fn ready(self, format: Format) -> [Block]? {
    if format == @format and not @blocks.is_empty() { @blocks[..] } else { none }
  }

  fn fill(self, format: Format, strip: Size, slab: Size, edit block: Block) {
    left = slab * format.slab_depth()
    (slabs, kept_slab) = (@format.slab_count(@depth), left / @format.slab_depth())
    source = @blocks[strip * slabs + kept_slab]
    proof flat.position_is(strip, kept_slab, slabs)
    prove is_block(source, @grid, @format, strip, kept_slab)
    block.reshape(source.rows, min(@depth - left, format.slab_depth()).ceil_div(2), format.planes())
    match (@format, format) {
      (:bytes(bytes), :words(1)) => {
        first_step = left % @format.slab_depth() / 4
        widen(source, bytes, first_step, edit block)
        proof recut.widened_block_holds(
          source,
          bytes,
          first_step,
          block,
          @grid,
          @packed_range,
          strip * block_rows,
          kept_slab * @format.slab_depth(),
        )
      }
      (:words(2), :halves(bits)) => {
        block.steps[..source.steps.size].copy_from(source.steps)
        spec words = block
        prove source.has_plane(@grid, :words(2), 0, strip * block_rows, left)
        prove source.has_plane(@grid, :words(2), 1, strip * block_rows, left)
        halve(bits, edit block)
        proof recut.halved_block_holds(words, block, bits, @grid, strip * block_rows, left)
      }
      else => {
        // No scheme needs a kept operand in any other format.
        prove false
        never
      }
    }
  }
}

// Returns the least and greatest entries, or zero for both if there are none.
pub fn Kept.range(self) -> Range {
  claim result == @grid.range()

  if @is_range_exact or @packed_range.is_zero() { @packed_range } else { @scan() }
}

fn Kept.scan(self) -> Range {
  proved require not @packed_range.is_zero()
  claim @grid.spans(result)

  ranges = parallel.filled_by(@blocks.size, n => @range_of_block(n))
  var range = ranges[0]
  for n, other in ranges {
    invariant @grid.has(range.low) and @grid.has(range.high)
    invariant every done in 0..n { @is_block_within(done, range) }

    range = range.joined(other)
  }

  proof blocks_cover_the_grid(self, range)
  range
}

fn Kept.range_of_block(self, n: Size) -> Range {
  require n < @blocks.size
  claim @grid.has(result.low) and @grid.has(result.high) and @is_block_within(n, result)

  slabs = @format.slab_count(@depth)
  (strip, left) = (n / slabs, n % slabs * @format.slab_depth())
  prove strip == row_of(n, slabs) and n % slabs == column_of(n, slabs)
  turned = @unpacked(strip, left, min(@depth - left, @format.slab_depth()))
  part = turned.view().transposed()
  prove part.grid().is_part_of(@grid, strip * block_rows, left)
  part.range()
}

// Returns the blocks that the operand would have in another format.
fn Kept.repacked(self, format: Format) -> List<Block> {
  proved require format.planes() <= 4
  claim are_blocks(result, @grid, format)

  slabs = format.slab_count(@depth)
  var blocks = List.filled(strip_count(@rows) * slabs, Block {})
  blocks.parallel_each((i, edit block) => {
    invariant every n in 0..i {
      is_block(blocks[n], @grid, format, row_of(n, slabs), column_of(n, slabs))
    }

    prove row_of(i, slabs) == i / slabs and column_of(i, slabs) == i % slabs
    prove i / slabs < (@rows + block_rows - 1) / block_rows
    @repack_block(format, i / slabs, i % slabs, edit block)
  })

  blocks
}

// Unlike `fill`, this reads the entries back out, and so can give any format.
fn Kept.repack_block(self, format: Format, strip: Size, slab: Size, edit block: Block) {
  proved require format.planes() <= 4 and has_block(@grid, format, strip, slab)
  claim is_block(block, @grid, format, strip, slab)

  left = slab * format.slab_depth()
  columns = min(@depth - left, format.slab_depth())
  first = min(columns, @format.slab_depth())
  var turned = @unpacked(strip, left, first)

  // A slab of bytes is as deep as two of words.
  if first < columns {
    turned = matrix.stacked(turned, @unpacked(strip, left + first, columns - first))
  }

  part = turned.view().transposed()
  pack_block(part, format, edit block)
  proof part_is_a_block(block, part.grid(), @grid, format, strip * block_rows, left)
}

// Returns the transpose of a strip's columns from `left` on, which have to lie in one slab.
fn Kept.unpacked(self, strip: Size, left: Size, columns: Size) -> Matrix {
  spec top = strip * block_rows

  proved require top < @rows and 0 < columns and left + columns <= @depth
  proved require @packed_range.is_zero()
    or left % @format.slab_depth() + columns <= @format.slab_depth()

  claim result.rows == columns and result.columns == min(@rows - top, block_rows)
  claim is_turned_part(result, @grid, top, left)

  if @packed_range.is_zero() {
    return matrix.zeros(columns, min(@rows - strip * block_rows, block_rows))
  }

  (slabs, slab) = (@format.slab_count(@depth), left / @format.slab_depth())
  (block, first) = (@blocks[strip * slabs + slab], left % @format.slab_depth())
  proof flat.position_is(strip, slab, slabs)
  turned = unpack(block, @format, first, columns)
  proof unpacking_gives_the_entries(
    turned,
    block,
    @format,
    first,
    @grid,
    @packed_range,
    top,
    slab * @format.slab_depth(),
  )
  turned
}
