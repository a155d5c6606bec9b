// The innermost loop, which adds up one tile of a product in 32-bit lanes.
//
// A tile's rows come from one panel, a lane at a time, and its columns from the whole steps of up
// to four others. Each of its 16 vectors of sums is an AVX-512 register, and a step costs each one
// a single multiply-add. AVX2 has too few registers for them all, but smaller tiles were no faster.

import ./block { Step, panel_width }
import ./lanes { dot_bytes, dot_high_bytes, dot_words }
import ./passes { Lanes }

pub table Shape | rows: Size | panels: Size {
  one_row       | 1          | 4
  short         | 4          | 4
  wide          | 8          | 2
  narrow        | 8          | 1
}

// Row r of a tile that's p panels wide starts at `r * p`.
pub type Sums = [Step; 16]

// A tile starts at the top of a panel or halfway down.
pub type Top = Int where 0 <= it <= 8

// The steps that a tile adds up. `ys` has the steps that match `xs`, for panels that are `stride`
// apart.
pub data Run { xs: [Step], top: Top, ys: [Step], stride: Size }

// For `:split_words`, `high` also gets the sums for just the high bytes of `ys`.
pub fn sum_run(run: Run, shape: Shape, lanes: Lanes, edit sums: Sums, edit high: Sums) {
  match shape {
    :one_row => sum_shape<1, 4>(run, lanes, edit sums, edit high)
    :short => sum_shape<4, 4>(run, lanes, edit sums, edit high)
    :wide => sum_shape<8, 2>(run, lanes, edit sums, edit high)
    :narrow => sum_shape<8, 1>(run, lanes, edit sums, edit high)
  }
}

simd fn sum_shape<rows, panels>(run: Run, lanes: Lanes, edit sums: Sums, edit high: Sums) {
  match lanes {
    :signed_by_unsigned => sum_steps<rows, panels>(run, edit sums, (x, y) => dot_bytes(x, y))
    :unsigned_by_signed => sum_steps<rows, panels>(run, edit sums, (x, y) => dot_bytes(y, x))
    :words => sum_steps<rows, panels>(run, edit sums, (x, y) => dot_words(x, y))
    :split_words => {
      // Each panel needs twice the registers, so there's room for half as many at once.
      for first in 0..panels by (panels + 1) / 2 {
        sum_split_steps<rows, panels, (panels + 1) / 2>(run, first, edit sums, edit high)
      }
    }
  }
}

// The sums never wrap, since a pass's runs are too short for that. `+%` just drops the guard.
inline fn sum_steps<rows, panels>(run: Run, edit out: Sums, dot: fn(i32, i32) -> i32) {
  (xs, top) = (run.xs, run.top)
  ys = [run.panel(0), run.panel(1), run.panel(2), run.panel(3)]
  var sums = [[i32(0); panel_width]; rows * panels]
  for step in 0..xs.size {
    var y = [[i32(0); panel_width]; panels]
    for p in 0..panels {
      for k in 0..panel_width { y[p][k] = ys[p][step][k] }
    }

    for row in 0..rows {
      x = xs[step][top + row]
      for p in 0..panels {
        for k in 0..panel_width {
          sums[row * panels + p][k] = sums[row * panels + p][k] +% dot(x, y[p][k])
        }
      }
    }
  }

  // Copying lane by lane keeps the compiler from storing the sums at every step.
  for i in 0..rows * panels {
    for k in 0..panel_width { out[i][k] = sums[i][k] }
  }
}

// Multiplies by whole words, and by their high bytes. The first sums wrap, and `split_total`
// uses the second to tell how often.
inline fn sum_split_steps<rows, panels, group>(
  run: Run,
  first: Size,
  edit whole: Sums,
  edit high: Sums,
) {
  (xs, top) = (run.xs, run.top)
  ys = [run.panel(first), run.panel(first + 1)]
  var wholes = [[i32(0); panel_width]; rows * group], highs = [[i32(0); panel_width]; rows * group]
  for step in 0..xs.size {
    var y = [[i32(0); panel_width]; group]
    for p in 0..group {
      for k in 0..panel_width { y[p][k] = ys[p][step][k] }
    }

    for row in 0..rows {
      x = xs[step][top + row]
      for p in 0..group {
        i = row * group + p
        for k in 0..panel_width { wholes[i][k] = wholes[i][k] +% dot_words(x, y[p][k]) }
        for k in 0..panel_width { highs[i][k] = highs[i][k] +% dot_high_bytes(x, y[p][k]) }
      }
    }
  }

  for row in 0..rows {
    for p in 0..group {
      (i, at) = (row * group + p, row * panels + first + p)
      for k in 0..panel_width { whole[at][k] = wholes[i][k] }
      for k in 0..panel_width { high[at][k] = highs[i][k] }
    }
  }
}

// Past a block's last panel, this gives the first again, whose extra sums are never used.
inline fn Run.panel(self, number: Size) -> [Step] {
  start = number * @stride
  @ys[if start < @ys.size { start } else { 0 }..][..@xs.size]
}
