// Multiplies kept bytes by a single vector of bytes. A panel of that vector would be nearly all
// padding, and would take half as long to make as the product does, so it's packed as plain lines.

import ./block { Block, Step, block_length, block_panels, block_rows, panel_count, panel_width }
import ./entry { Entry }
import ./format { Bytes, Format }
import ./lanes { dot_bytes }
import ./operand { Kept }
import ./pack { pack_byte_lines }
import ./view { View }

const slab_lines = block_length / panel_width

// Returns the dot product of each kept row and the view's one row. It returns none unless
// both are bytes, in which case one has to be signed and the other unsigned.
pub fn multiply<T: Entry>(kept: Kept, vector: View<T>, format: Format) -> List<Int>? {
  :bytes(bytes) = format else return none
  if kept.format is not :bytes(_) or kept.blocks.is_empty() { return none }

  lines = pack_byte_lines(vector, bytes)
  slabs = kept.format.slab_count(kept.depth)

  // Bytes x and y stand for x + a and y + b, so each product is short by b x + a (y + b).
  kept_bias = kept.blocks[0].bias
  shared_term = if kept_bias == 0 { 0 } else { kept_bias * sum_of(vector) }

  var out = List.filled(kept.rows, shared_term)
  out.parallel_chunks(block_rows, (start, edit entries) => {
    for slab, block in kept.blocks.chunk(start / block_rows, slabs) {
      add_block(block, lines[slab * slab_lines..], bytes, edit entries)
    }
  })

  out
}

fn sum_of<T: Entry>(vector: View<T>) -> Int {
  var sum = 0
  for k in 0..vector.columns() { sum += vector.at(0, k).int() }
  sum
}

simd fn add_block(block: Block, lines: [Step], bytes: Bytes, edit entries: [Int]) {
  sums = if bytes.is_signed {
    sum_block(block, lines, (x, y) => dot_bytes(y, x))
  } else {
    sum_block(block, lines, (x, y) => dot_bytes(x, y))
  }

  for panel in 0..panel_count(entries.size) {
    edit totals = entries.chunk_up_to(panel, panel_width)
    for k in 0..min(totals.size, panel_width) {
      totals[k] += sums[panel][k] + bytes.bias * block.row_sums[panel][k]
    }
  }
}

// A block's row is too short for its sum to wrap.
inline fn sum_block(block: Block, lines: [Step], dot: fn(i32, i32) -> i32) -> [Step; block_panels] {
  panels = [panel_of(block, 0), panel_of(block, 1), panel_of(block, 2), panel_of(block, 3)]
  var sums = [[i32(0); panel_width]; block_panels]
  for step in 0..block.length {
    y = lines[step / panel_width][step % panel_width]
    for p in 0..block_panels {
      for k in 0..panel_width { sums[p][k] = sums[p][k] +% dot(panels[p][step][k], y) }
    }
  }

  var copied = [[i32(0); panel_width]; block_panels]
  for p in 0..block_panels {
    for k in 0..panel_width { copied[p][k] = sums[p][k] }
  }

  copied
}

// Past the block's last panel, this gives that one again, whose extra sums are never used.
inline fn panel_of(block: Block, number: Size) -> [Step] {
  block.steps[min(number * block.length, block.steps.size - block.length)..][..block.length]
}
