// Why a block that's recut holds the same entries.

part of recut

// The first `count` steps of each plane of halves come from those of the two planes of words.
pub spec fn are_halved(words: [Step], steps: [Step], bits: HalfBits, count: Int) -> Bool {
  size = steps.size / 3
  words.size == steps.size and count <= size and every n in 0..count {
    every k in 0..panel_width {
      steps[n][k] == halved_lane(words[n][k], words[size + n][k], bits, 0)
        and steps[size + n][k] == halved_lane(words[n][k], words[size + n][k], bits, 1)
        and steps[2 * size + n][k] == halved_lane(words[n][k], words[size + n][k], bits, 2)
    }
  }
}

pub proof fn halved_block_holds(
  words: Block,
  block: Block,
  bits: HalfBits,
  grid: Grid,
  top: Int,
  left: Int,
) {
  spec format = Format.halves(bits)

  require block.has_shape(grid, format, top, left),
    block.bias == 0,
    words.rows == block.rows,
    words.length == block.length
  require words.has_plane(grid, :words(2), 0, top, left),
    words.has_plane(grid, :words(2), 1, top, left)
  require are_halved(words.steps, block.steps, bits, block.steps.size / 3)

  claim block.holds(grid, format, top, left)

  size = block.plane_size()
  prove block.steps.size / 3 == size
  prove every n in 0..size {
    format.has_step(block.steps[n], grid, 0, top, left, block.length, n)
      and format.has_step(block.steps[size + n], grid, 1, top, left, block.length, n)
      and format.has_step(block.steps[2 * size + n], grid, 2, top, left, block.length, n)
  } by {
    unfold Format.words(2).has_step(words.steps[n], grid, 0, top, left, block.length, n)
  }
}

spec fn widened_lane(lane: i32, bytes: Bytes, is_second: Bool) -> i32 {
  first: Quarter = if is_second { 2 } else { 0 }
  if bytes.is_signed {
    widened(lane ^ top_bits, first, i16(bytes.bias - 128))
  } else {
    widened(lane ^ 0, first, i16(bytes.bias))
  }
}

// It's step number n of the words that come from the source's bytes.
pub spec fn is_widened(
  step: Step,
  source: Block,
  bytes: Bytes,
  first_step: Int,
  length: Int,
  n: Int,
) -> Bool {
  opaque

  at = row_of(n, length) * source.length + first_step + column_of(n, length) / 2
  0 <= at < source.steps.size and every k in 0..panel_width {
    step[k] == widened_lane(source.steps[at][k], bytes, column_of(n, length) % 2 == 1)
  }
}

pub proof fn widened_block_holds(
  source: Block,
  bytes: Bytes,
  first_step: Int,
  block: Block,
  grid: Grid,
  range: Range,
  top: Int,
  left: Int,
) {
  spec words = Format.words(1)

  require source.holds(grid, :bytes(bytes), top, left),
    grid.is_within(range),
    Format.bytes(bytes).holds(range)
  require block.has_shape(grid, words, top, left + 4 * first_step), block.bias == 0
  require first_step >= 0, first_step + (block.length + 1) / 2 <= source.length
  require every n in 0..block.steps.size {
    is_widened(block.steps[n], source, bytes, first_step, block.length, n)
  }

  claim block.holds(grid, words, top, left + 4 * first_step)

  prove every n in 0..block.steps.size {
    words.has_step(block.steps[n], grid, 0, top, left + 4 * first_step, block.length, n)
  } by {
    (panel, step) = (row_of(n, block.length), column_of(n, block.length))
    at = panel * source.length + (first_step + step / 2)
    unfold is_widened(block.steps[n], source, bytes, first_step, block.length, n)
    position_is(panel, first_step + step / 2, source.length)
    prove Format.bytes(bytes).has_step(source.steps[at], grid, 0, top, left, source.length, at)
    prove every k in 0..panel_width {
      block.steps[n][k]
        == words.lane(grid, 0, top + panel * panel_width + k, left + 4 * first_step + 2 * step)
    } by {
      bytes_widen_to_words(
        grid,
        range,
        bytes,
        top + panel * panel_width + k,
        left + 4 * (first_step + step / 2),
      )
    }
  }
}

proof fn bytes_widen_to_words(grid: Grid, range: Range, bytes: Bytes, row: Int, column: Int) {
  spec lane = Format.bytes(bytes).lane(grid, 0, row, column)

  require grid.is_within(range), Format.bytes(bytes).holds(range)

  claim widened_lane(lane, bytes, false) == contents.cut_lane(grid, 2, 0, row, column)
  claim widened_lane(lane, bytes, true) == contents.cut_lane(grid, 2, 0, row, column + 2)

  four_bytes_widen(
    bytes,
    grid.at(row, column),
    grid.at(row, column + 1),
    grid.at(row, column + 2),
    grid.at(row, column + 3),
  )
}

proof fn four_bytes_widen(bytes: Bytes, a: Int, b: Int, c: Int, d: Int) {
  spec least = bytes.bias + if bytes.is_signed { -128 } else { 0 }
  spec cut = lanes.quad(u8.wrap(a), u8.wrap(b), u8.wrap(c), u8.wrap(d))
  spec lane = if bytes.bias == 0 { cut } else { cut ^ top_bits }

  require least <= a <= least + 255,
    least <= b <= least + 255,
    least <= c <= least + 255,
    least <= d <= least + 255

  claim widened_lane(lane, bytes, false) == pair(digits.digit(a, 0), digits.digit(b, 0))

  claim widened_lane(lane, bytes, true) == pair(digits.digit(c, 0), digits.digit(d, 0))
}
