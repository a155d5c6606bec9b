// Rewrites a block that's already packed in another format.

import ./block { Block, panel_count, panel_width }
import ./digits { HalfBits, halves }
import ./format { Bytes }
import ./lanes { Quarter, pair, unsigned_byte, word }

// Fills a block of words from a block of bytes, starting at that one's `first_step`.
pub simd fn widen(source: Block, bytes: Bytes, first_step: Size, edit block: Block) {
  length = block.length

  // Every kind of byte is read as unsigned, with its top bit flipped if it's signed.
  flip = if bytes.is_signed { i32.wrap(0x8080_8080) } else { 0 }
  bias = i16(if bytes.is_signed { bytes.bias - 128 } else { bytes.bias })

  for panel in 0..panel_count(source.rows) {
    quads = source.steps.chunk(panel, source.length)[first_step..]
    edit pairs = block.steps.chunk(panel, length)
    for step in 0..length.ceil_div(2) {
      var lanes = [i32(0); panel_width]
      for k in 0..panel_width { lanes[k] = quads[step][k] ^ flip }
      for k in 0..panel_width { pairs[2 * step][k] = widened(lanes[k], 0, bias) }
      if 2 * step + 1 < length {
        for k in 0..panel_width { pairs[2 * step + 1][k] = widened(lanes[k], 2, bias) }
      }
    }
  }
}

inline fn widened(lane: i32, first: Quarter, bias: i16) -> i32 {
  pair(i16(unsigned_byte(lane, first)) +% bias, i16(unsigned_byte(lane, first + 1)) +% bias)
}

// Turns a block's first two planes, of words, into three planes of halves.
pub simd fn halve(bits: HalfBits, edit block: Block) {
  size = block.steps.size / 3
  edit steps = block.steps[..]
  for step in 0..size {
    (first, second) = (steps[step], steps[size + step])
    var low = [i16(0); 32], high = [i16(0); 32]
    for k in 0..32 {
      (low[k], high[k]) = halves(word(first, k), word(second, k), bits)
    }

    for k in 0..panel_width { steps[step][k] = pair(low[2 * k], low[2 * k + 1]) }
    for k in 0..panel_width { steps[size + step][k] = pair(high[2 * k], high[2 * k + 1]) }
    for k in 0..panel_width {
      steps[2 * size + step][k] = pair(low[2 * k] +% high[2 * k], low[2 * k + 1] +% high[2 * k + 1])
    }
  }
}
