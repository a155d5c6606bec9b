// Why a small tile's lanes come to the product's entries.

part of small

// What lane k has added up for one row after this many steps.
spec fn lane_sum(x: Step, panel: Panel, k: Int, steps: Int) -> Int {
  if not (0 < steps <= max_steps and 0 <= k < panel_width) { return 0 }
  lane_sum(x, panel, k, steps - 1) + exact_dot_words(x[steps - 1], panel[steps - 1][k])
}

spec fn are_sums(
  wholes: Step,
  highs: Step,
  is_split: Bool,
  x: Step,
  panel: Panel,
  steps: Int,
) -> Bool {
  opaque

  claim if steps == 0 and wholes == [0; 16] and highs == [0; 16] { result } by {
    lanes.split_sum_starts()
  }

  every k in 0..panel_width {
    total = lane_sum(x, panel, k, steps)
    if is_split {
      is_split_sum(wholes[k], highs[k], total, steps)
    } else {
      wholes[k] == i32.wrap(total)
    }
  }
}

proof fn sums_grow(
  was: (Step, Step),
  now: (Step, Step),
  is_split: Bool,
  x: Step,
  panel: Panel,
  step: Int,
) {
  require 0 <= step < max_steps, are_sums(was.0, was.1, is_split, x, panel, step)
  require every k in 0..panel_width { now.0[k] == was.0[k] +% dot_words(x[step], panel[step][k]) }
  require if is_split {
    every k in 0..panel_width {
      now.1[k] == was.1[k] +% dot_high_bytes(x[step], panel[step][k])
    }
  }

  claim are_sums(now.0, now.1, is_split, x, panel, step + 1)

  prove every k in 0..panel_width {
    total = lane_sum(x, panel, k, step + 1)
    if is_split {
      is_split_sum(now.0[k], now.1[k], total, step + 1)
    } else {
      now.0[k] == i32.wrap(total)
    }
  } by {
    so_far = lane_sum(x, panel, k, step)
    if is_split {
      lanes.split_sum_grows(was.0[k], was.1[k], so_far, step, x[step], panel[step][k])
    }
  }
}

proof fn sums_are_exact(
  wholes: Step,
  highs: Step,
  is_split: Bool,
  x: Step,
  panel: Panel,
  steps: Int,
  k: Int,
) {
  require steps <= max_steps,
    0 <= k < panel_width,
    are_sums(wholes, highs, is_split, x, panel, steps)
  claim if is_split {
    split_total(wholes[k], highs[k]) == lane_sum(x, panel, k, steps)
  } else {
    wholes[k] == i32.wrap(lane_sum(x, panel, k, steps))
  }

  if is_split {
    lanes.split_sum_is_exact(wholes[k], highs[k], lane_sum(x, panel, k, steps), steps)
  }
}

// Whatever follows the row's last entry is multiplied by the panel's zero.
proof fn lane_is_a_dot(
  x: Step,
  panel: Panel,
  xs: Grid,
  ys: Grid,
  row: Int,
  first: Int,
  k: Int,
  steps: Int,
) {
  require xs.columns == ys.columns,
    0 <= steps <= (xs.columns + 1) / 2,
    0 <= k < min(ys.rows - first, panel_width)
  require xs.columns >= 0, is_row(x, xs, row, max_side), is_panel(panel, ys, first, steps)
  decreases steps
  claim lane_sum(x, panel, k, steps) == dot(xs, ys, row, first + k, min(2 * steps, xs.columns))

  if steps > 0 { lane_is_a_dot(x, panel, xs, ys, row, first, k, steps - 1) }
}

proof fn row_is_stored(
  goal: Goal,
  before: [Int],
  out: [Int],
  totals: [Int; 16],
  row: Int,
  height: Int,
  first: Int,
) {
  spec columns = goal.ys.rows
  spec start = row * columns + first

  require 0 <= row < height, 0 <= first < columns, goal.top >= 0, out.size == before.size
  require goal.is_done_from(first + panel_width, height, before),
    goal.is_done_from(first, row, before)
  require every k in 0..min(columns - first, panel_width) {
    totals[k] == dot(goal.xs, goal.ys, goal.top + row, first + k, goal.xs.columns)
  }

  require every n in 0..out.size {
    out[n] == if start <= n < start + panel_width { totals[n - start] } else { before[n] }
  }

  claim goal.is_done_from(first + panel_width, height, out)
    and goal.is_done_from(first, row + 1, out)
}
