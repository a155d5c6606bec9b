// The innermost loop, which adds up one tile of a product in 32-bit lanes.
//
// A tile's rows come from one panel, a lane at a time, and its columns from the whole steps of up
// to four others. Each of its 16 vectors of sums is an AVX-512 register, and a step costs each one
// a single multiply-add. AVX2 has too few registers for them all, but smaller tiles were no faster.

part proofs/tile

import ./block { Step, panel_width }
import ./lanes as lane_math {
  copy_lanes, dot_bytes, dot_high_bytes, dot_words, is_split_sum, split_run,
}
import ./passes { Lanes }

pub table Shape | rows: Size | panels: Size {
  one_row       | 1          | 4
  short         | 4          | 4
  wide          | 8          | 2
  narrow        | 8          | 1
}

// Row r of a tile that's p panels wide starts at `r * p`.
pub type Sums = [Step; 16]

// A tile starts at the top of a panel or halfway down.
pub type Top = Int where 0 <= it <= 8

// The steps that a tile adds up. `ys` has the steps that match `xs`, for panels that are `stride`
// apart.
pub data Run { xs: [Step], top: Top, ys: [Step], stride: Size }

// The exact sum of the first few steps, for one of the tile's rows and lane k of one of its panels.
pub spec fn Run.total(self, lanes: Lanes, row: Int, panel: Int, k: Int, steps: Int) -> Int {
  at = (if panel * @stride < @ys.size { panel * @stride } else { 0 }) + steps - 1
  if not (0 < steps <= @xs.size
      and 0 <= at < @ys.size
      and 0 <= @top + row < panel_width
      and 0 <= k < panel_width) {
    return 0
  }

  @total(lanes, row, panel, k, steps - 1) + lanes.product(@xs[steps - 1][@top + row], @ys[at][k])
}

// The lanes have the low 32 bits of their totals.
pub spec fn Run.has_sums(self, sums: Step, lanes: Lanes, row: Int, panel: Int, steps: Int) -> Bool {
  opaque

  claim if steps == 0 and sums == [0; 16] { result }

  every k in 0..panel_width { sums[k] == i32.wrap(@total(lanes, row, panel, k, steps)) }
}

pub spec fn Run.has_split_sums(
  self,
  whole: Step,
  high: Step,
  row: Int,
  panel: Int,
  steps: Int,
) -> Bool {
  opaque

  claim if steps == 0 and whole == [0; 16] and high == [0; 16] { result } by {
    lane_math.split_sum_starts()
  }

  every k in 0..panel_width {
    is_split_sum(whole[k], high[k], @total(:split_words, row, panel, k, steps), steps)
  }
}

pub spec fn Run.is_summed(
  self,
  sums: Sums,
  high: Sums,
  lanes: Lanes,
  rows: Int,
  panels: Int,
) -> Bool {
  panels > 0 and rows * panels <= 16 and every i in 0..rows * panels {
    if lanes is :split_words {
      @has_split_sums(sums[i], high[i], i / panels, i % panels, @xs.size)
    } else {
      @has_sums(sums[i], lanes, i / panels, i % panels, @xs.size)
    }
  }
}

// For `:split_words`, `high` also gets the sums for just the high bytes of `ys`.
pub fn sum_run(run: Run, shape: Shape, lanes: Lanes, edit sums: Sums, edit high: Sums) {
  proved require if lanes is :split_words { run.xs.size <= split_run }
  claim run.is_summed(sums, high, lanes, shape.rows, shape.panels)

  match shape {
    :one_row => sum_shape<1, 4>(run, lanes, edit sums, edit high)
    :short => sum_shape<4, 4>(run, lanes, edit sums, edit high)
    :wide => sum_shape<8, 2>(run, lanes, edit sums, edit high)
    :narrow => sum_shape<8, 1>(run, lanes, edit sums, edit high)
  }
}

simd fn sum_shape<rows, panels>(run: Run, lanes: Lanes, edit sums: Sums, edit high: Sums) {
  proved require if lanes is :split_words { run.xs.size <= split_run }
  claim run.is_summed(sums, high, lanes, rows, panels)

  match lanes {
    :signed_by_unsigned => sum_steps<rows, panels>(run, :signed_by_unsigned, edit sums)
    :unsigned_by_signed => sum_steps<rows, panels>(run, :unsigned_by_signed, edit sums)
    :words => sum_steps<rows, panels>(run, :words, edit sums)
    :split_words => {
      // Each panel needs twice the registers, so there's room for half as many at once.
      for first in 0..panels by (panels + 1) / 2 {
        invariant every i in 0..rows * panels {
          if i % panels < first {
            run.has_split_sums(sums[i], high[i], i / panels, i % panels, run.xs.size)
          }
        }

        sum_split_steps<rows, panels, (panels + 1) / 2>(run, first, edit sums, edit high)
      }
    }
  }
}

// The sums never wrap, since a pass's runs are too short for that. `+%` just drops the guard.
inline fn sum_steps<rows, panels>(run: Run, lanes: Lanes, edit out: Sums) {
  claim every i in 0..rows * panels {
    run.has_sums(out[i], lanes, i / panels, i % panels, run.xs.size)
  }

  (xs, top) = (run.xs, run.top)
  ys = [run.panel(0), run.panel(1), run.panel(2), run.panel(3)]
  var sums = [[i32(0); panel_width]; rows * panels]
  for step in 0..xs.size {
    var y = [[i32(0); panel_width]; panels]
    for p in 0..panels { copy_lanes(ys[p][step], edit y[p]) }

    for row in 0..rows {
      invariant every i in 0..rows * panels {
        run.has_sums(
          sums[i],
          lanes,
          i / panels,
          i % panels,
          if i < row * panels { step + 1 } else { step },
        )
      }

      x = xs[step][top + row]
      for p in 0..panels {
        invariant every i in 0..rows * panels {
          run.has_sums(
            sums[i],
            lanes,
            i / panels,
            i % panels,
            if i < row * panels + p { step + 1 } else { step },
          )
        }

        spec was = sums[row * panels + p]
        add_products(lanes, x, y[p], edit sums[row * panels + p])
        proof sums_grow(run, was, sums[row * panels + p], y[p], lanes, row, p, step)
      }
    }
  }

  // Copying lane by lane keeps the compiler from storing the sums at every step.
  for i in 0..rows * panels { copy_lanes(sums[i], edit out[i]) }
}

inline fn add_products(lanes: Lanes, x: i32, y: Step, edit sums: Step) {
  claim every k in 0..panel_width { sums[k] == (old sums)[k] +% wrapped_product(lanes, x, y[k]) }

  for k in 0..panel_width { sums[k] = sums[k] +% wrapped_product(lanes, x, y[k]) }
}

inline fn wrapped_product(lanes: Lanes, x: i32, y: i32) -> i32 {
  match lanes {
    :signed_by_unsigned => dot_bytes(x, y)
    :unsigned_by_signed => dot_bytes(y, x)
    :words | :split_words => dot_words(x, y)
  }
}

// Multiplies by whole words, and by their high bytes. The first sums wrap, and `split_total`
// uses the second to tell how often.
inline fn sum_split_steps<rows, panels, group>(
  run: Run,
  first: Size,
  edit whole: Sums,
  edit high: Sums,
) {
  proved require run.xs.size <= split_run and first + group <= panels
  claim every i in 0..rows * panels {
    if first <= i % panels < first + group {
      run.has_split_sums(whole[i], high[i], i / panels, i % panels, run.xs.size)
    } else {
      whole[i] == (old whole)[i] and high[i] == (old high)[i]
    }
  }

  (xs, top) = (run.xs, run.top)
  ys = [run.panel(first), run.panel(first + 1)]
  var wholes = [[i32(0); panel_width]; rows * group], highs = [[i32(0); panel_width]; rows * group]
  for step in 0..xs.size {
    var y = [[i32(0); panel_width]; group]
    for p in 0..group { copy_lanes(ys[p][step], edit y[p]) }

    for row in 0..rows {
      invariant every n in 0..rows * group {
        run.has_split_sums(
          wholes[n],
          highs[n],
          n / group,
          first + n % group,
          if n < row * group { step + 1 } else { step },
        )
      }

      x = xs[step][top + row]
      for p in 0..group {
        invariant every n in 0..rows * group {
          run.has_split_sums(
            wholes[n],
            highs[n],
            n / group,
            first + n % group,
            if n < row * group + p { step + 1 } else { step },
          )
        }

        i = row * group + p
        spec was = (wholes[i], highs[i])
        add_products(:words, x, y[p], edit wholes[i])
        add_high_products(x, y[p], edit highs[i])
        proof split_sums_grow(run, was, (wholes[i], highs[i]), y[p], row, first + p, step)
      }
    }
  }

  for i in 0..rows * group {
    invariant every n in 0..rows * panels {
      if first <= n % panels < first + group and n / panels * group + n % panels - first < i {
        run.has_split_sums(whole[n], high[n], n / panels, n % panels, run.xs.size)
      } else {
        whole[n] == (old whole)[n] and high[n] == (old high)[n]
      }
    }

    at = i / group * panels + first + i % group
    copy_lanes(wholes[i], edit whole[at])
    copy_lanes(highs[i], edit high[at])
  }
}

inline fn add_high_products(x: i32, y: Step, edit sums: Step) {
  claim every k in 0..panel_width { sums[k] == (old sums)[k] +% dot_high_bytes(x, y[k]) }

  for k in 0..panel_width { sums[k] = sums[k] +% dot_high_bytes(x, y[k]) }
}

// Past a block's last panel, this gives the first again, whose extra sums are never used.
inline fn Run.panel(self, number: Size) -> [Step] {
  start = number * @stride
  @ys[if start < @ys.size { start } else { 0 }..][..@xs.size]
}
