// Rewrites a block that's already packed in another format.

part proofs/recut

import ./block { Block, Step, panel_count, panel_width }
import ./contents { halved_lane }
import ./digits { HalfBits, halves }
import ./format { Bytes, Format }
import ./accumulator { Range }
import ./flat { column_of, position_is, positions_of_row, row_of }
import ./grid { Grid }
import ./lanes { Quarter, even, odd, pair, top_bits, unsigned_byte, word }

// Fills a block of words from a block of bytes, starting at that one's `first_step`.
pub simd fn widen(source: Block, bytes: Bytes, first_step: Size, edit block: Block) {
  proved require block.length > 0
    and block.rows == source.rows
    and block.steps.size == block.plane_size()
  proved require first_step + (block.length + 1) / 2 <= source.length
  claim identical(block, Block { ..old block, steps: block.steps })
    and block.steps.size == (old block).steps.size
  claim every n in 0..block.steps.size {
    is_widened(block.steps[n], source, bytes, first_step, block.length, n)
  }

  length = block.length

  // Every kind of byte is read as unsigned, with its top bit flipped if it's signed.
  flip = if bytes.is_signed { top_bits } else { 0 }
  bias = i16(if bytes.is_signed { bytes.bias - 128 } else { bytes.bias })

  for panel in 0..panel_count(source.rows) {
    quads = source.steps.chunk(panel, source.length)[first_step..]
    edit pairs = block.steps.chunk(panel, length)
    for step in 0..length.ceil_div(2) {
      invariant every n in 0..panel * length + min(2 * step, length) {
        is_widened(block.steps[n], source, bytes, first_step, length, n)
      }

      var lanes = [i32(0); panel_width]
      for k in 0..panel_width { lanes[k] = quads[step][k] ^ flip }
      widen_step(lanes, 0, bias, edit pairs[2 * step])
      if 2 * step + 1 < length { widen_step(lanes, 2, bias, edit pairs[2 * step + 1]) }

      proof positions_of_row(panel, length, block.steps.size)
    }
  }
}

inline fn widen_step(lanes: Step, first: Quarter, bias: i16, edit pairs: Step) {
  claim every k in 0..panel_width { pairs[k] == widened(lanes[k], first, bias) }

  for k in 0..panel_width { pairs[k] = widened(lanes[k], first, bias) }
}

inline fn widened(lane: i32, first: Quarter, bias: i16) -> i32 {
  pair(i16(unsigned_byte(lane, first)) +% bias, i16(unsigned_byte(lane, first + 1)) +% bias)
}

// Turns a block's first two planes, of words, into three planes of halves.
pub simd fn halve(bits: HalfBits, edit block: Block) {
  claim identical(block, Block { ..old block, steps: block.steps })
    and block.steps.size == (old block).steps.size
  claim are_halved((old block).steps, block.steps, bits, block.steps.size / 3)

  size = block.steps.size / 3
  edit steps = block.steps[..]
  for step in 0..size {
    invariant every n in step..size {
      steps[n] == (old block).steps[n] and steps[size + n] == (old block).steps[size + n]
    }

    (first, second) = (steps[step], steps[size + step])
    var low = [i16(0); 32], high = [i16(0); 32]
    for k in 0..32 {
      (low[k], high[k]) = halves(word(first, k), word(second, k), bits)
    }

    prove every k in 0..panel_width {
      pair(low[2 * k], low[2 * k + 1]) == halved_lane(first[k], second[k], bits, 0)
        and pair(high[2 * k], high[2 * k + 1]) == halved_lane(first[k], second[k], bits, 1)
        and pair(low[2 * k] +% high[2 * k], low[2 * k + 1] +% high[2 * k + 1])
          == halved_lane(first[k], second[k], bits, 2)
    } by {
      prove (low[2 * k], high[2 * k]) == halves(even(first[k]), even(second[k]), bits)
      prove (low[2 * k + 1], high[2 * k + 1]) == halves(odd(first[k]), odd(second[k]), bits)
    }

    pair_into(edit steps[step], k => low[k])
    pair_into(edit steps[size + step], k => high[k])
    pair_into(edit steps[2 * size + step], k => low[k] +% high[k])
  }
}

inline fn pair_into(edit step: Step, word_at: fn(Size) -> i16) {
  claim every k in 0..panel_width { step[k] == pair(word_at(2 * k), word_at(2 * k + 1)) }

  for k in 0..panel_width { step[k] = pair(word_at(2 * k), word_at(2 * k + 1)) }
}
