// Where the kernel's blocks come from: a view, which is packed as it's needed, or a kept operand.
// Either one's rows run along the product's depth, so a right operand is transposed first.

import ./accumulator { Range }
import ./block { Block, block_rows, strip_count }
import ./entry { Entry }
import ./format { Format }
import ./pack { pack_bytes, pack_words }
import ./recut { halve, widen }
import ./view { View }

pub trait Operand {
  // Returns every block, strip by strip, if they're already there in this format.
  ready(self, format: Format) -> [Block]? uses nothing

  // Makes one block that isn't ready.
  fill(self, format: Format, strip: Size, slab: Size, edit block: Block) uses nothing
}

View<T: Entry> is Operand {
  fn ready(self, _format: Format) -> [Block]? { none }

  fn fill(self, format: Format, strip: Size, slab: Size, edit block: Block) {
    (top, left) = (strip * block_rows, slab * format.slab_depth())
    (rows, depth) = (min(@rows() - top, block_rows), min(@columns() - left, format.slab_depth()))
    part = @part(top, left, rows, depth)
    block.reshape(rows, depth.ceil_div(format.lane_depth()), format.planes())
    match format {
      :bytes(bytes) => pack_bytes(part, bytes, edit block)
      :words(planes) => pack_words(part, planes, edit block)
      :halves(bits) => {
        pack_words(part, 2, edit block)
        halve(bits, edit block)
      }
    }
  }
}

// A matrix of zeros has no blocks, since no product reads them.
pub data Kept { rows: Size, depth: Size, range: Range, format: Format, blocks: List<Block> }

pub fn keep<T: Entry>(view: View<T>, format_for: fn(Range) -> Format) -> Kept {
  (rows, depth, range) = (view.rows(), view.columns(), view.range())
  format = format_for(range)
  blocks = if range.is_zero() { List<Block>() } else { fill_all(view, format, rows, depth) }
  Kept { rows, depth, range, format, blocks }
}

pub Kept is Operand {
  fn ready(self, format: Format) -> [Block]? {
    if format == @format { @blocks[..] } else { none }
  }

  fn fill(self, format: Format, strip: Size, slab: Size, edit block: Block) {
    left = slab * format.slab_depth()
    source = @blocks[strip * @format.slab_count(@depth) + left / @format.slab_depth()]
    block.reshape(source.rows, min(@depth - left, format.slab_depth()).ceil_div(2), format.planes())
    match (@format, format) {
      (:bytes(bytes), :words(1)) =>
        widen(source, bytes, left % @format.slab_depth() / 4, edit block)
      (:words(2), :halves(bits)) => {
        block.steps[..source.steps.size].copy_from(source.steps)
        halve(bits, edit block)
      }
      else => panic("no scheme needs a kept operand in any other format")
    }
  }
}

// Returns every block, strip by strip.
pub fn fill_all(operand: any Operand, format: Format, rows: Size, depth: Size) -> List<Block> {
  slabs = format.slab_count(depth)
  var blocks = List.filled(strip_count(rows) * slabs, Block {})
  blocks.parallel_each((i, edit block) => operand.fill(format, i / slabs, i % slabs, edit block))
  blocks
}
