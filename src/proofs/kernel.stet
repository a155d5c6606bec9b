// Why each entry of a block's product gets each run of each pass exactly once, and nothing else.

part of kernel

spec fn Tile.left(self) -> Block {
  if @is_turned { @ys } else { @xs }
}

spec fn Tile.right(self) -> Block {
  if @is_turned { @xs } else { @ys }
}

// The row of `xs` that it starts at.
spec fn Tile.x_top(self) -> Int { @band.top + @top }

// It starts inside both blocks, and its rows are all in one panel.
spec fn Tile.is_placed(self) -> Bool {
  @band.is_in(@xs)
    and (if @is_turned { @band.top == 0 })
    and @top < @band.rows
    and @top % 8 == 0
    and @first_panel * panel_width < @ys.rows
    and @ys.length == @xs.length > 0
}

spec fn Tile.fits(self, target: Target) -> Bool { @shape.panels * panel_width <= target.stride }

spec fn Tile.covers(self, x: Int, y: Int) -> Bool {
  @top <= x < min(@top + @shape.rows, @band.rows)
    and @first_panel * panel_width
      <= y
      < min((@first_panel + @shape.panels) * panel_width, @ys.rows)
}

// The row of `ys` that a column is for. Past the last panel, the tile's first one is read again.
spec fn Tile.source(self, column: Int) -> Int {
  first = @first_panel * panel_width
  if first + column < @ys.panels() * panel_width {
    first + column
  } else {
    first + column % panel_width
  }
}

spec fn Tile.amount(self, passes: [Pass], count: Int, row: Int, column: Int) -> Int {
  (x, y) = (@x_top() + row, @source(column))
  if @is_turned {
    passes_sum(@ys, @xs, passes, count, y, x, @xs.length)
  } else {
    passes_sum(@xs, @ys, passes, count, x, y, @xs.length)
  }
}

spec fn Tile.has_added(
  self,
  before: [Int],
  out: [Int],
  target: Target,
  passes: [Pass],
  count: Int,
) -> Bool {
  out.size == before.size and every n in 0..out.size {
    out[n]
      == if is_inside(n, target.stride, @shape.rows, @shape.panels * panel_width) {
        target.plus(
          before[n],
          @amount(passes, count, row_of(n, target.stride), column_of(n, target.stride)),
        )
      } else {
        before[n]
      }
  }
}

spec fn Tile.pass_sum(self, pass: Pass, row: Int, column: Int, steps: Int) -> Int {
  pass_sum(@xs, @ys, pass, @x_top() + row, @source(column), steps)
}

spec fn Tile.has_added_steps(
  self,
  before: [Int],
  out: [Int],
  target: Target,
  pass: Pass,
  steps: Int,
) -> Bool {
  out.size == before.size and every n in 0..out.size {
    out[n]
      == if is_inside(n, target.stride, @shape.rows, @shape.panels * panel_width) {
        target.plus(
          before[n],
          pass.scale()
            * @pass_sum(pass, row_of(n, target.stride), column_of(n, target.stride), steps),
        )
      } else {
        before[n]
      }
  }
}

// These are the tile's panel of `xs`, and the panels of `ys` from its first one on.
spec fn Tile.reads(self, xs: [Step], ys: [Step], pass: Pass) -> Bool {
  x_start = pass.left_plane * @xs.plane_size() + @x_top() / panel_width * @xs.length
  y_start = pass.right_plane * @ys.plane_size() + @first_panel * @ys.length
  xs.size == @xs.length
    and ys.size == (@ys.panels() - @first_panel) * @ys.length
    and 0 <= x_start
    and x_start + xs.size <= @xs.steps.size
    and xs == @xs.steps[x_start..x_start + xs.size]
    and 0 <= y_start
    and y_start + ys.size <= @ys.steps.size
    and ys == @ys.steps[y_start..y_start + ys.size]
}

spec fn Tile.is_run(self, run: Run, xs: [Step], ys: [Step], pass: Pass, step: Int) -> Bool {
  0 <= step < xs.size
    and step <= ys.size
    and run.xs == xs[step..min(step + pass.run, xs.size)]
    and run.ys == ys[step..]
    and run.top == @x_top() % panel_width
    and run.stride == @xs.length
}

spec fn in_tile_order(n: Int, stride: Int, is_turned: Bool) -> (Int, Int) {
  if is_turned {
    (column_of(n, stride), row_of(n, stride))
  } else {
    (row_of(n, stride), column_of(n, stride))
  }
}

// What entry n is after all of the passes, if the first row is for left's row `top`.
spec fn finished(
  left: Block,
  top: Int,
  right: Block,
  passes: [Pass],
  target: Target,
  before: [Int],
  n: Int,
) -> Int {
  (i, j) = (top + row_of(n, target.stride), column_of(n, target.stride))
  target.plus(before.get(n) else 0, passes_sum(left, right, passes, passes.size, i, j, left.length))
}

spec fn biased(left: Block, top: Int, right: Block, stride: Int, before: [Int], n: Int) -> Int {
  Int.wrap(
    (before.get(n) else 0) + bias_terms(left, right, top + row_of(n, stride), column_of(n, stride))
  )
}

spec fn are_bias_terms(
  left: Block,
  right: Block,
  rows: [Int; block_rows],
  columns: [Int; block_rows],
  count: Int,
) -> Bool {
  every i in 0..min(count, block_rows) {
    rows[i] == right.bias * (row_sum(left, i) + 4 * left.length * left.bias)
      and columns[i] == left.bias * row_sum(right, i)
  }
}

spec fn entry_at(edge: [Int], stride: Int, row: Int, column: Int) -> Int {
  edge.get(row * stride + column) else 0
}

spec fn is_stored(
  edge: [Int],
  stride: Int,
  height: Int,
  width: Int,
  target: Target,
  before: [Int],
  out: [Int],
) -> Bool {
  out.size == before.size and every n in 0..out.size {
    (i, j) = (row_of(n, target.stride), column_of(n, target.stride))
    out[n]
      == if i < height and j < width {
        target.plus(before[n], entry_at(edge, stride, i, j))
      } else {
        before[n]
      }
  }
}

// That's `height` of edge's rows, and the first `more` entries of the next.
spec fn is_stored_turned(
  edge: [Int],
  stride: Int,
  height: Int,
  width: Int,
  more: Int,
  target: Target,
  before: [Int],
  out: [Int],
) -> Bool {
  out.size == before.size and every n in 0..out.size {
    (i, j) = (row_of(n, target.stride), column_of(n, target.stride))
    out[n]
      == if (j < height and i < width) or (j == height and i < more) {
        target.plus(before[n], entry_at(edge, stride, j, i))
      } else {
        before[n]
      }
  }
}

spec fn Scratch.amount(self, pass: Pass, shape: Shape, row: Int, column: Int) -> Int {
  opaque

  (i, k) = (row * shape.panels + column / panel_width, column % panel_width)
  if not (0 <= i < 16 and k >= 0) { return 0 }
  lane_total(@sums[i][k], @high[i][k], pass.lanes is :split_words, pass.weight, pass.shift)
}

// That's `rows` whole rows of the tile, and the first few panels of the next.
spec fn is_emptied(
  scratch: Scratch,
  pass: Pass,
  shape: Shape,
  target: Target,
  before: [Int],
  out: [Int],
  rows: Int,
  panels: Int,
) -> Bool {
  out.size == before.size and every n in 0..out.size {
    (i, j) = (row_of(n, target.stride), column_of(n, target.stride))
    out[n]
      == if (i < rows and j < shape.panels * panel_width)
          or (i == rows and j < panels * panel_width) {
            target.plus(before[n], scratch.amount(pass, shape, i, j))
          } else {
            before[n]
          }
  }
}

proof fn pass_is_added(
  tile: Tile,
  start: [Int],
  before: [Int],
  out: [Int],
  target: Target,
  passes: [Pass],
  done: Int,
) {
  require 0 <= done < passes.size, tile.xs.length == tile.ys.length
  require if done == 0 {
    before == start
  } else {
    tile.has_added(start, before, target, passes, done)
  }

  require tile.has_added_steps(
    before,
    out,
    Target { ..target, is_blank: target.is_blank and done == 0 },
    if tile.is_turned { passes[done].turned() } else { passes[done] },
    tile.xs.length,
  )
  claim tile.has_added(start, out, target, passes, done + 1)

  pass = if tile.is_turned { passes[done].turned() } else { passes[done] }
  prove pass.scale() == passes[done].scale()
  prove every n in 0..out.size {
    if is_inside(n, target.stride, tile.shape.rows, tile.shape.panels * panel_width) {
      out[n] == target.plus(
        start[n],
        tile.amount(passes, done + 1, row_of(n, target.stride), column_of(n, target.stride)),
      )
    }
  } by {
    (row, column) = (row_of(n, target.stride), column_of(n, target.stride))
    added = pass.scale() * tile.pass_sum(pass, row, column, tile.xs.length)
    totals.turned_sum_is_the_same(
      tile.ys,
      tile.xs,
      passes[done],
      tile.source(column),
      tile.x_top() + row,
      tile.xs.length,
    )
    prove tile.amount(passes, done + 1, row, column)
      == tile.amount(passes, done, row, column) + added
  }
}

proof fn run_reads_the_blocks(
  tile: Tile,
  xs: [Step],
  ys: [Step],
  run: Run,
  pass: Pass,
  step: Int,
  row: Int,
  column: Int,
  count: Int,
) {
  require tile.is_placed(), tile.reads(xs, ys, pass), tile.is_run(run, xs, ys, pass, step)
  require 0 <= row < 8, column >= 0, 0 <= count <= run.xs.size
  decreases count
  claim run.total(pass.lanes, row, column / panel_width, column % panel_width, count)
    == tile.pass_sum(pass, row, column, step + count) - tile.pass_sum(pass, row, column, step)

  if count > 0 {
    run_reads_the_blocks(tile, xs, ys, run, pass, step, row, column, count - 1)
    (panel, length, s) = (column / panel_width, tile.xs.length, step + count - 1)
    is_there = tile.first_panel + panel < tile.ys.panels()
    prove is_there == (panel * length < run.ys.size)
    start = if is_there { panel * length } else { 0 }
    prove start + s < ys.size
    prove tile.source(column) / panel_width * length == tile.first_panel * length + start
    prove (tile.x_top() + row) / panel_width == tile.x_top() / panel_width
    unfold totals.lane_at(tile.xs, pass.left_plane, tile.x_top() + row, s)
    unfold totals.lane_at(tile.ys, pass.right_plane, tile.source(column), s)
  }
}

proof fn lane_has_the_run(
  tile: Tile,
  xs: [Step],
  ys: [Step],
  run: Run,
  scratch: Scratch,
  pass: Pass,
  step: Int,
  row: Int,
  column: Int,
) {
  spec total =
    tile.pass_sum(pass, row, column, step + run.xs.size) - tile.pass_sum(pass, row, column, step)

  require tile.is_placed(),
    tile.reads(xs, ys, pass),
    tile.is_run(run, xs, ys, pass, step),
    can_run(tile.xs, tile.ys, pass)
  require run.is_summed(scratch.sums, scratch.high, pass.lanes, tile.shape.rows, tile.shape.panels)
  require 0 <= row < tile.shape.rows, 0 <= column < tile.shape.panels * panel_width

  claim scratch.amount(pass, tile.shape, row, column) == Int.wrap(pass.scale() * total)

  (panel, k) = (column / panel_width, column % panel_width)
  i = row * tile.shape.panels + panel
  prove i < tile.shape.rows * tile.shape.panels
    and i / tile.shape.panels == row
    and i % tile.shape.panels == panel

  run_reads_the_blocks(tile, xs, ys, run, pass, step, row, column, run.xs.size)
  if pass.lanes is :split_words {
    lanes.split_sum_is_exact(scratch.sums[i][k], scratch.high[i][k], total, run.xs.size)
  } else {
    totals.run_fits_its_lane(
      tile.xs,
      tile.ys,
      pass,
      tile.x_top() + row,
      tile.source(column),
      step,
      run.xs.size,
    )
  }

  lane_is_scaled(scratch.sums[i][k], scratch.high[i][k], pass, total)
}

proof fn lane_is_scaled(sum: i32, high: i32, pass: Pass, total: Int) {
  require if pass.lanes is :split_words {
    pass.weight == 1 and split_total(sum, high) == total
  } else {
    sum == total
  }

  claim lane_total(sum, high, pass.lanes is :split_words, pass.weight, pass.shift)
    == Int.wrap(pass.scale() * total)
}

proof fn run_is_added(
  tile: Tile,
  xs: [Step],
  ys: [Step],
  run: Run,
  scratch: Scratch,
  start: [Int],
  before: [Int],
  out: [Int],
  target: Target,
  pass: Pass,
  step: Int,
) {
  require tile.is_placed(),
    tile.fits(target),
    tile.reads(xs, ys, pass),
    tile.is_run(run, xs, ys, pass, step),
    can_run(tile.xs, tile.ys, pass)
  require run.is_summed(scratch.sums, scratch.high, pass.lanes, tile.shape.rows, tile.shape.panels)
  require if step == 0 {
    before == start
  } else {
    tile.has_added_steps(start, before, target, pass, step)
  }

  require is_emptied(
    scratch,
    pass,
    tile.shape,
    Target { ..target, is_blank: target.is_blank and step == 0 },
    before,
    out,
    tile.shape.rows,
    0,
  )
  claim tile.has_added_steps(start, out, target, pass, step + run.xs.size)

  prove every n in 0..out.size {
    if is_inside(n, target.stride, tile.shape.rows, tile.shape.panels * panel_width) {
      out[n] == target.plus(
        start[n],
        pass.scale() * tile.pass_sum(
          pass,
          row_of(n, target.stride),
          column_of(n, target.stride),
          step + run.xs.size,
        ),
      )
    }
  } by {
    (row, column) = (row_of(n, target.stride), column_of(n, target.stride))
    lane_has_the_run(tile, xs, ys, run, scratch, pass, step, row, column)
  }
}
