// Rewrites a block that's already packed in another format.

import ./block { Block, panel_count, panel_width }
import ./format { Bytes }
import ./lanes { Quarter, pair, signed_byte, unsigned_byte }

// Makes a block of words, `length` steps long, from a block of bytes that starts at `first_step`.
pub simd fn widen(source: Block, bytes: Bytes, first_step: Size, length: Size, edit block: Block) {
  block.reshape(source.rows, length, 1)

  // Every kind of byte is read as unsigned, with its top bit flipped if it's signed.
  flip = if bytes.is_signed { i32.wrap(0x8080_8080) } else { 0 }
  bias = i16(if bytes.is_signed { bytes.bias - 128 } else { bytes.bias })

  for panel in 0..panel_count(source.rows) {
    quads = source.steps.chunk(panel, source.length)[first_step..]
    edit pairs = block.steps.chunk(panel, length)
    for step in 0..length.ceil_div(2) {
      var lanes = [i32(0); panel_width]
      for k in 0..panel_width { lanes[k] = quads[step][k] ^ flip }
      for k in 0..panel_width { pairs[2 * step][k] = widened(lanes[k], 0, bias) }
      if 2 * step + 1 < length {
        for k in 0..panel_width { pairs[2 * step + 1][k] = widened(lanes[k], 2, bias) }
      }
    }
  }
}

inline fn widened(lane: i32, first: Quarter, bias: i16) -> i32 {
  pair(i16(unsigned_byte(lane, first)) +% bias, i16(unsigned_byte(lane, first + 1)) +% bias)
}
