// Multiplies kept bytes by a single vector of bytes. A panel of that vector would be nearly all
// padding, and would take half as long to make as the product does, so it's packed as plain lines.

part proofs/vector

import ./block { Block, Step, block_length, block_panels, block_rows, panel_count, panel_width }
import ./contents
import ./entry { Entry }
import ./flat { position_is }
import ./format { Bytes, Format }
import ./grid { Grid }
import ./kept { Kept }
import ./lanes { copy_lanes, dot_bytes }
import ./memory { max_vector_bytes }
import ./operand { is_block, slabs_in }
import ./pack { pack_byte_lines }
import ./product { dot }
import ./proofs/slabs { Operands }
import ./totals { lane_at, row_sum }
import ./view { View }

const slab_lines = block_length / panel_width

// Returns the dot product of each kept row and the view's one row. It returns none if they're too
// deep, or unless both are bytes, in which case one has to be signed and the other unsigned.
pub fn multiply<T: Entry>(kept: Kept, vector: View<T>, format: Format) -> List<Int>? {
  spec ys = vector.grid()

  proved require vector.rows() == 1 and vector.columns() == kept.depth
  proved require if (kept.format, format) is (:bytes(x), :bytes(y)) {
    x.is_signed != y.is_signed and format.holds(ys.range())
  }

  claim if result is some(entries) {
    entries.size == kept.rows
      and every i, entry in entries { entry == dot(kept.grid, ys, i, 0, kept.depth) }
  }

  :bytes(bytes) = format else return none
  if kept.format is not :bytes(_) or kept.blocks.is_empty() or kept.depth > max_vector_bytes {
    return none
  }

  lines = pack_byte_lines(vector, bytes)
  packed: ProofOnly<Grid> = proof_only(ys)

  // Bytes x and y stand for x + a and y + b, so each product is short by b x + a (y + b).
  kept_bias = kept.blocks[0].bias
  prove kept_bias == kept.format.bias() by {
    unfold is_block(
      kept.blocks[0],
      kept.grid,
      kept.format,
      flat.row_of(0, slabs_in(kept.grid, kept.format)),
      flat.column_of(0, slabs_in(kept.grid, kept.format)),
    )
  }

  shared_term = if kept_bias == 0 { 0 } else { kept_bias * sum_of(vector) }

  var out = List.filled(kept.rows, shared_term)
  out.parallel_chunks(block_rows, (start, edit entries) => {
    invariant every i in 0..out.size {
      out[i] == if i < start { dot(kept.grid, ys, i, 0, kept.depth) } else { shared_term }
    }

    add_strip(kept, start / block_rows, packed, lines, bytes, edit entries)
  })

  out
}

inline fn add_strip(
  kept: Kept,
  strip: Size,
  ys: ProofOnly<Grid>,
  lines: [Step],
  bytes: Bytes,
  edit entries: [Int],
) {
  spec top = strip * block_rows

  proved require suits(kept, ys, bytes) and are_lines(lines, bytes, ys)
  proved require entries.size == min(kept.rows - top, block_rows) > 0
  claim every i, entry in entries {
    entry == (old entries)[i] + share(kept, ys, top + i, kept.depth)
  }

  slabs = kept.format.slab_count(kept.depth)
  for slab, block in kept.blocks.chunk(strip, slabs) {
    invariant every i, entry in entries {
      entry == (old entries)[i] + share(kept, ys, top + i, min(slab * slab_depth, ys.columns))
    }

    proof position_is(strip, slab, slabs)
    proof block_adds_its_share(kept, ys, block, lines, bytes, strip, slab)
    add_block(block, lines[slab * slab_lines..], bytes, edit entries)
  }
}

fn sum_of<T: Entry>(vector: View<T>) -> Int {
  claim result == row_total(vector.grid(), vector.columns())

  var sum = 0
  for k in 0..vector.columns() { sum += vector.at(0, k).int() }

  sum
}

simd fn add_block(block: Block, lines: [Step], bytes: Bytes, edit entries: [Int]) {
  proved require entries.size == block.rows <= block_rows and block.steps.size == block.plane_size()
  claim every i, entry in entries {
    entry == (old entries)[i] + block_sum(block, lines, bytes, i)
  }

  sums = if bytes.is_signed {
    sum_block(block, lines, true)
  } else {
    sum_block(block, lines, false)
  }

  for panel in 0..panel_count(entries.size) {
    invariant every i, entry in entries {
      entry
        == (old entries)[i]
          + if i < panel * panel_width { block_sum(block, lines, bytes, i) } else { 0 }
    }

    edit totals = entries.chunk_up_to(panel, panel_width)
    for k in 0..min(totals.size, panel_width) {
      totals[k] += sums[panel][k] + bytes.bias * block.row_sums[panel][k]
    }
  }
}

// A block's row is too short for its sum to wrap. `is_signed` is about the lines.
inline fn sum_block(block: Block, lines: [Step], is_signed: Bool) -> [Step; block_panels] {
  proved require block.rows <= block_rows and block.steps.size == block.plane_size()
  claim every p in 0..block.panels() {
    are_lane_sums(result[p], block, lines, is_signed, p, block.length)
  }

  panels = [panel_of(block, 0), panel_of(block, 1), panel_of(block, 2), panel_of(block, 3)]
  var sums = [[i32(0); panel_width]; block_panels]
  for step in 0..block.length {
    y = lines[step / panel_width][step % panel_width]
    for p in 0..block_panels {
      invariant every q in 0..block.panels() {
        are_lane_sums(sums[q], block, lines, is_signed, q, if q < p { step + 1 } else { step })
      }

      spec was = sums[p]
      add_products(panels[p][step], y, is_signed, edit sums[p])
      proof if p < block.panels() {
        prove panels[p][step] == block.steps[p * block.length + step]
        lane_sums_grow(was, sums[p], block, lines, is_signed, p, step)
      }
    }
  }

  var copied = [[i32(0); panel_width]; block_panels]
  for p in 0..block_panels { copy_lanes(sums[p], edit copied[p]) }
  copied
}

inline fn add_products(x: Step, y: i32, is_signed: Bool, edit sums: Step) {
  claim every k in 0..panel_width { sums[k] == (old sums)[k] +% byte_product(x[k], y, is_signed) }

  for k in 0..panel_width { sums[k] = sums[k] +% byte_product(x[k], y, is_signed) }
}

inline fn byte_product(x: i32, y: i32, is_y_signed: Bool) -> i32 {
  if is_y_signed { dot_bytes(y, x) } else { dot_bytes(x, y) }
}

// Past the block's last panel, this gives that one again, whose extra sums are never used.
inline fn panel_of(block: Block, number: Size) -> [Step] {
  block.steps[min(number * block.length, block.steps.size - block.length)..][..block.length]
}
