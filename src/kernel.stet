// Multiplies blocks, a tile of 16 by 16 entries at a time.

import ./block { Block, Step, block_panels, panel_count, panel_width }
import ./passes { Part, Pass, Shift }

// A left panel with no more rows than this gets a shorter tile, which skips most of its padding.
pub const short_tile = 4

type Tile = [[i32; panel_width]; panel_width]

// How far apart the product's rows are, and whether they still hold only zeros.
pub data Target { stride: Size, is_blank: Bool }

// Adds the dot product of left's row i and right's row j to out's entry (i, j), modulo 2^64.
// `next` is the block that will be needed after these.
pub fn multiply_blocks(
  left: Block,
  right: Block,
  next: Block,
  passes: [Pass],
  target: Target,
  edit out: [Int],
) {
  length = left.length
  var tile: Tile = [[0; panel_width]; panel_width]
  for pass in passes {
    for step in 0..length by pass.run {
      run = min(pass.run, length - step)
      for j in 0..panel_count(right.rows) {
        ys = right.plane(pass.right_place)[j * length + step..][..run]
        width = min(right.rows - j * panel_width, panel_width)

        for i in 0..panel_count(left.rows) {
          xs = left.plane(pass.left_place)[i * length + step..][..run]
          height = min(left.rows - i * panel_width, panel_width)
          ahead = next.steps[min(j * length + step + i * run / block_panels, next.steps.size)..]
          if height <= short_tile {
            multiply_tile<short_tile>(xs, ys, ahead, pass.part, edit tile)
          } else {
            multiply_tile<panel_width>(xs, ys, ahead, pass.part, edit tile)
          }

          corner = (i * target.stride + j) * panel_width
          add_tile(tile[..height], width, pass.shift, edit out[corner..], target.stride)
        }
      }
    }
  }
}

// Each arm gets its own copy of the loop, with no test of the part inside it.
simd fn multiply_tile<height>(xs: [Step], ys: [Step], ahead: [Step], part: Part, edit tile: Tile) {
  require xs.size == ys.size

  match part {
    :whole => sum_steps<height>(xs, ys, ahead, edit tile, pair => pair)
    :low_byte => sum_steps<height>(xs, ys, ahead, edit tile, pair => pair & 0x00ff_00ff)
    :high_byte => sum_steps<height>(xs, ys, ahead, edit tile, pair => high_bytes(pair))
  }
}

// A row of sums is one AVX-512 register, and each step costs it one multiply-add of pairs. AVX2 has
// too few registers for them all, but smaller tiles were no faster there.
inline fn sum_steps<height>(
  xs: [Step],
  ys: [Step],
  ahead: [Step],
  edit tile: Tile,
  part_of: fn(i32) -> i32,
) {
  require xs.size == ys.size

  var sums = [[i32(0); panel_width]; height]
  for step in 0..xs.size {
    ahead.prefetch(step / block_panels)
    var y: Step = [0; panel_width]
    for k in 0..panel_width { y[k] = part_of(ys[step][k]) }

    for row in 0..height {
      x = xs[step][row]

      // This never wraps, since a pass's runs are too short for that. `+%` just drops the guard.
      for k in 0..panel_width {
        sums[row][k] = sums[row][k] +% (even(x) *% even(y[k]) +% odd(x) *% odd(y[k]))
      }
    }
  }

  // Copying lane by lane keeps the compiler from storing the sums at every step.
  for row in 0..height {
    for k in 0..panel_width { tile[row][k] = sums[row][k] }
  }
}

inline fn even(pair: i32) -> i32 { i16.wrap(pair) }
inline fn odd(pair: i32) -> i32 { pair >> 16 }

inline fn high_bytes(pair: i32) -> i32 { ((even(pair) >> 8) & 0xffff) | ((pair >> 8) & ~0xffff) }

// Adds the first `width` sums of each row to `out`. The sums of padding go no further than this.
simd fn add_tile(rows: [Step], width: Size, shift: Shift, edit out: [Int], stride: Size) {
  require width <= panel_width

  for i, sums in rows {
    edit totals = out[i * stride..][..width]
    if width == panel_width {
      for k in 0..panel_width { totals[k] = totals[k] +% (Int(sums[k]) <<% shift) }
    } else {
      for k in 0..width { totals[k] = totals[k] +% (Int(sums[k]) <<% shift) }
    }
  }
}
