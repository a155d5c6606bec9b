// Why each step keeps a tile's lanes in line with their exact totals.

part of tile

// It's this step of one of the run's panels.
spec fn Run.has_step(self, y: Step, panel: Int, step: Int) -> Bool {
  at = (if panel * @stride < @ys.size { panel * @stride } else { 0 }) + step
  0 <= at < @ys.size and y == @ys[at]
}

proof fn sums_grow(
  run: Run,
  was: Step,
  now: Step,
  y: Step,
  lanes: Lanes,
  row: Int,
  panel: Int,
  step: Int,
) {
  require 0 <= step < run.xs.size, 0 <= run.top + row < panel_width, run.has_step(y, panel, step)
  require run.has_sums(was, lanes, row, panel, step)
  require every k in 0..panel_width {
    now[k] == was[k] +% wrapped_product(lanes, run.xs[step][run.top + row], y[k])
  }

  claim run.has_sums(now, lanes, row, panel, step + 1)

  prove every k in 0..panel_width {
    now[k] == i32.wrap(run.total(lanes, row, panel, k, step + 1))
  } by {
    (x, total) = (run.xs[step][run.top + row], run.total(lanes, row, panel, k, step))
    prove run.total(lanes, row, panel, k, step + 1) == total + lanes.product(x, y[k])
  }
}

proof fn split_sums_grow(
  run: Run,
  was: (Step, Step),
  now: (Step, Step),
  y: Step,
  row: Int,
  panel: Int,
  step: Int,
) {
  require 0 <= step < run.xs.size <= split_run,
    0 <= run.top + row < panel_width,
    run.has_step(y, panel, step)
  require run.has_split_sums(was.0, was.1, row, panel, step)
  require every k in 0..panel_width {
    now.0[k] == was.0[k] +% wrapped_product(:words, run.xs[step][run.top + row], y[k])
  }

  require every k in 0..panel_width {
    now.1[k] == was.1[k] +% dot_high_bytes(run.xs[step][run.top + row], y[k])
  }

  claim run.has_split_sums(now.0, now.1, row, panel, step + 1)

  prove every k in 0..panel_width {
    is_split_sum(now.0[k], now.1[k], run.total(:split_words, row, panel, k, step + 1), step + 1)
  } by {
    (x, total) = (run.xs[step][run.top + row], run.total(:split_words, row, panel, k, step))
    lane_math.split_sum_grows(was.0[k], was.1[k], total, step, x, y[k])
  }
}
