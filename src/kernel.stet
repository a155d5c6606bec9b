// Multiplies panels, a tile of 16 by 16 entries at a time.

import ./matrix { Matrix }
import ./pack { Panels, Step, panel_count, panel_width, step_count }
import ./passes { Part, Pass, Shift, passes_for }

// A left panel with no more rows than this gets a shorter tile, which skips most of its padding.
pub const short_tile = 4

// This many left panels meet each run of a right panel while it's cached. A band is also the work
// that one core takes at a time.
const band_panels = 4

type Tile = [[i32; panel_width]; panel_width]

// The result's entry (i, j) is the dot product of left's row i and right's row j. It's computed
// modulo 2^64, so the request has to have been admitted.
pub fn multiply_rows(left: Panels, right: Panels) -> Matrix {
  require left.depth == right.depth

  if right.rows <= short_tile < left.rows { return matrix.transpose(multiply_bands(right, left)) }
  multiply_bands(left, right)
}

fn multiply_bands(left: Panels, right: Panels) -> Matrix {
  var out = List.filled(left.rows * right.rows, 0)
  if not out.is_empty() {
    passes = passes_for(left.magnitudes(), right.magnitudes(), step_count(left.depth))
    out.parallel_chunks(band_panels * panel_width * right.rows, (start, edit band) => {
      first_panel = start / right.rows / panel_width
      for pass in passes { run_pass(left, right, pass, first_panel, edit band) }
    })
  }

  Matrix { rows: left.rows, columns: right.rows, entries: out }
}

// Adds one pass to a band of the product's rows.
fn run_pass(left: Panels, right: Panels, pass: Pass, first_panel: Size, edit band: [Int]) {
  length = step_count(left.depth)
  (rows, columns) = (band.size / right.rows, right.rows)
  left_steps = left.planes[pass.left_place].steps[first_panel * length..]
  right_steps = right.planes[pass.right_place].steps[..]
  var tile: Tile = [[0; panel_width]; panel_width]

  for step in 0..length by pass.run {
    run = min(pass.run, length - step)
    for j in 0..panel_count(columns) {
      ys = right_steps[j * length + step..][..run]
      next_ys = right_steps[(j + 1) % panel_count(columns) * length + step..][..run]
      width = min(columns - j * panel_width, panel_width)

      for i in 0..panel_count(rows) {
        xs = left_steps[i * length + step..][..run]
        height = min(rows - i * panel_width, panel_width)

        // Each of the band's tiles prefetches its share of the next right panel.
        ahead = next_ys[i * run / band_panels..]
        if height <= short_tile {
          multiply_tile<short_tile>(xs, ys, ahead, pass.part, edit tile)
        } else {
          multiply_tile<panel_width>(xs, ys, ahead, pass.part, edit tile)
        }

        corner = (i * columns + j) * panel_width
        add_tile(tile[..height], width, pass.shift, edit band[corner..], columns)
      }
    }
  }
}

// Each arm gets its own copy of the loop, with no test of the part inside it.
simd fn multiply_tile<height>(xs: [Step], ys: [Step], ahead: [Step], part: Part, edit tile: Tile) {
  require xs.size == ys.size

  match part {
    :whole => sum_steps<height>(xs, ys, ahead, edit tile, pair => pair)
    :low_byte => sum_steps<height>(xs, ys, ahead, edit tile, pair => pair & 0x00ff_00ff)
    :high_byte => sum_steps<height>(xs, ys, ahead, edit tile, pair => high_bytes(pair))
  }
}

// A row of sums is one AVX-512 register, and each step costs it one multiply-add of pairs. AVX2 has
// too few registers for them all, but smaller tiles were no faster there.
inline fn sum_steps<height>(
  xs: [Step],
  ys: [Step],
  ahead: [Step],
  edit tile: Tile,
  part_of: fn(i32) -> i32,
) {
  require xs.size == ys.size

  var sums = [[i32(0); panel_width]; height]
  for step in 0..xs.size {
    ahead.prefetch(step / band_panels)
    var y: Step = [0; panel_width]
    for k in 0..panel_width { y[k] = part_of(ys[step][k]) }

    for row in 0..height {
      x = xs[step][row]

      // This never wraps, since a pass's runs are too short for that. `+%` just drops the guard.
      for k in 0..panel_width {
        sums[row][k] = sums[row][k] +% (even(x) *% even(y[k]) +% odd(x) *% odd(y[k]))
      }
    }
  }

  // Copying lane by lane keeps the compiler from storing the sums at every step.
  for row in 0..height {
    for k in 0..panel_width { tile[row][k] = sums[row][k] }
  }
}

inline fn even(pair: i32) -> i32 { i16.wrap(pair) }
inline fn odd(pair: i32) -> i32 { pair >> 16 }

inline fn high_bytes(pair: i32) -> i32 { ((even(pair) >> 8) & 0xffff) | ((pair >> 8) & ~0xffff) }

// Adds the first `width` sums of each row to `out`. The sums of padding go no further than this.
simd fn add_tile(rows: [Step], width: Size, shift: Shift, edit out: [Int], stride: Size) {
  require width <= panel_width

  for i, sums in rows {
    edit totals = out[i * stride..][..width]
    if width == panel_width {
      for k in 0..panel_width { totals[k] = totals[k] +% (Int(sums[k]) <<% shift) }
    } else {
      for k in 0..width { totals[k] = totals[k] +% (Int(sums[k]) <<% shift) }
    }
  }
}
