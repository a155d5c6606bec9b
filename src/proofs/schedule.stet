// Why each way of sharing out a product adds every slab to every entry exactly once.

part of schedule

// The predicates here are mostly opaque, since the generic functions are proved once for each pair
// of operand types, and so should have little to look into.
spec fn is_sound(operands: Operands, scheme: Scheme) -> Bool {
  opaque

  operands.suit(scheme)
}

// They're a slab's blocks for each strip, `spacing` apart.
spec fn is_slab(blocks: [Block], spacing: Int, grid: Grid, format: Format, slab: Int) -> Bool {
  opaque

  every strip in 0..(grid.rows + block_rows - 1) / block_rows {
    0 <= strip * spacing < blocks.size
      and is_block(blocks[strip * spacing], grid, format, strip, slab)
  }
}

spec fn Job.has_left(self, operand: any Operand) -> Bool {
  operand.entries() == @operands.xs and can_give(operand, @left.format)
}

spec fn Job.has_right(self, operand: any Operand) -> Bool {
  operand.entries() == @operands.ys and can_give(operand, @right.format)
}

// What the first few slabs add up to for entry (i, j).
spec fn Job.sum(self, i: Int, j: Int, slabs: Int) -> Int {
  opaque

  claim if slabs == 0 { result == 0 }

  dot(@operands.xs, @operands.ys, i, j, slabs * @left.format.slab_depth())
}

spec fn Job.nth_sum(self, n: Int, slabs: Int) -> Int {
  @sum(row_of(n, @right.rows), column_of(n, @right.rows), slabs)
}

spec fn Job.entry(self, n: Int) -> Int {
  opaque

  Int.wrap(@nth_sum(n, @slabs))
}

// They're the product's entries from number `first` on.
spec fn Job.has_entries(self, entries: [Int], first: Int) -> Bool {
  every n in 0..entries.size { entries[n] == @entry(first + n) }
}

spec fn Job.band_start(self, strip: Int) -> Int {
  opaque

  strip * block_rows * @right.rows
}

// The product's rows for this strip have this many entries.
spec fn Job.is_band(self, strip: Int, size: Int) -> Bool {
  opaque

  strip * block_rows < @left.rows
    and size == min(@left.rows - strip * block_rows, block_rows) * @right.rows
}

spec fn Job.is_partial_sum(self, entries: [Int], from: Int, to: Int) -> Bool {
  entries.size == @left.rows * @right.rows
    and every n in 0..entries.size { entries[n] == Int.wrap(@nth_sum(n, to) - @nth_sum(n, from)) }
}

spec fn Job.is_nth_partial_sum(self, entries: [Int], number: Size, count: Size) -> Bool {
  opaque

  number < count
    and @is_partial_sum(entries, number * @slabs / count, (number + 1) * @slabs / count)
}

spec fn Job.is_piece(self, piece: [Int], strip: Int) -> Bool {
  opaque

  stride = min(@right.rows - strip * block_rows, block_rows)
  piece.size == @left.rows * stride and every n in 0..piece.size {
    piece[n] == Int.wrap(@sum(row_of(n, stride), strip * block_rows + column_of(n, stride), @slabs))
  }
}

spec fn Job.has_pieces(self, pieces: [List<Int>], first: Int) -> Bool {
  @has_strips(first, first + pieces.size)
    and every i, piece in pieces { @is_piece(piece, first + i) }
}

// A list of this size is all inside the product.
spec fn Job.fits(self, patch: Patch, size: Int) -> Bool {
  patch.stride > 0
    and patch.across * block_rows + patch.stride <= @right.rows
    and size <= (@left.rows - patch.down * block_rows) * patch.stride
}

spec fn Patch.has_block(self, down: Int, across: Int, slab: Int, columns: Int) -> Bool {
  down >= @down
    and across >= @across
    and slab >= @first_slab
    and min((across + 1) * block_rows, columns) <= @across * block_rows + @stride
}

// The patch has its slabs before this one, and this one too for the blocks before (down, across).
// An entry that has none yet may hold anything.
spec fn Job.has_added(self, out: [Int], patch: Patch, slab: Int, down: Int, across: Int) -> Bool {
  opaque

  claim if slab == patch.first_slab and down == patch.down and across == patch.across { result }

  every n in 0..out.size { @has_entry(out[n], patch, slab, down, across, n) }
}

spec fn Job.has_entry(
  self,
  entry: Int,
  patch: Patch,
  slab: Int,
  down: Int,
  across: Int,
  n: Int,
) -> Bool {
  i = patch.down * block_rows + row_of(n, patch.stride)
  j = patch.across * block_rows + column_of(n, patch.stride)
  is_ahead = i < down * block_rows or (i < (down + 1) * block_rows and j < across * block_rows)
  end = if is_ahead { slab + 1 } else { slab }
  end == patch.first_slab or entry == Int.wrap(@sum(i, j, end) - @sum(i, j, patch.first_slab))
}

// The right operand has these strips.
spec fn Job.has_strips(self, first: Int, end: Int) -> Bool {
  0 <= first < end <= (@right.rows + block_rows - 1) / block_rows
}

// They're the right operand's blocks for these strips.
spec fn Job.is_batch(self, blocks: [Block], first: Int, end: Int) -> Bool {
  opaque

  blocks.size == (end - first) * @slabs and every n, block in blocks {
    is_block(block, @operands.ys, @right.format, first + row_of(n, @slabs), column_of(n, @slabs))
  }
}

// The band is in the left operand's strip `down`, and its rows of the product have this size.
spec fn Job.has_band(self, down: Int, band: Band, size: Int) -> Bool {
  band.top % 8 == 0
    and band.rows > 0
    and band.top + band.rows <= min(@left.rows - down * block_rows, block_rows)
    and size == band.rows * @right.rows
}

// Entry n is finished if it's before the strip `across`, and has this many slabs if it's in it.
spec fn Job.has_slabs(self, entry: Int, n: Int, across: Int, slabs: Int) -> Bool {
  j = column_of(n, @right.rows)
  if j < across * block_rows { return entry == @entry(n) }
  slabs == 0 or j >= (across + 1) * block_rows or entry == Int.wrap(@nth_sum(n, slabs))
}

// That holds of these entries, which are the product's from number `start` on.
spec fn Job.has_columns(self, entries: [Int], start: Int, across: Int, slabs: Int) -> Bool {
  every n in 0..entries.size { @has_slabs(entries[n], start + n, across, slabs) }
}

// The row starts at the product's entry `start`, and is finished before the strip `across`.
spec fn Job.has_strips_of_row(self, row: [Int], start: Int, across: Int) -> Bool {
  every j in 0..min(across * block_rows, row.size) { row[j] == @entry(start + j) }
}

proof fn blocks_meet(job: Job, xs: Block, ys: Block, down: Int, across: Int, slab: Int) {
  require is_block(xs, job.operands.xs, job.left.format, down, slab),
    is_block(ys, job.operands.ys, job.right.format, across, slab),
    slab >= 0
  claim totals.can_multiply(xs, ys, job.passes)
  claim xs.rows == min(job.left.rows - down * block_rows, block_rows)
    and ys.rows == min(job.right.rows - across * block_rows, block_rows)
  claim every i in 0..xs.rows {
    every j in 0..ys.rows {
      (row, column) = (down * block_rows + i, across * block_rows + j)
      Int.wrap(totals.block_total(xs, ys, job.passes, i, j))
        == Int.wrap(job.sum(row, column, slab + 1) - job.sum(row, column, slab))
    }
  }

  meeting = Meeting {
    operands: job.operands,
    scheme: Scheme { left: job.left.format, right: job.right.format, passes: job.passes },
    left: xs,
    right: ys,
    x_top: down * block_rows,
    y_top: across * block_rows,
    start: slab * job.left.format.slab_depth(),
  }

  slabs.blocks_can_multiply(meeting)
  prove every i in 0..xs.rows {
    every j in 0..ys.rows {
      (row, column) = (down * block_rows + i, across * block_rows + j)
      Int.wrap(totals.block_total(xs, ys, job.passes, i, j))
        == Int.wrap(job.sum(row, column, slab + 1) - job.sum(row, column, slab))
    }
  } by {
    slabs.blocks_multiply(meeting, i, j)
  }
}

proof fn block_is_added(
  job: Job,
  xs: Block,
  ys: Block,
  down: Int,
  across: Int,
  slab: Int,
  patch: Patch,
  before: [Int],
  out: [Int],
  corner: Int,
) {
  spec target = Target { stride: patch.stride, is_blank: slab == patch.first_slab }

  require is_block(xs, job.operands.xs, job.left.format, down, slab),
    is_block(ys, job.operands.ys, job.right.format, across, slab)
  require job.fits(patch, out.size),
    patch.has_block(down, across, slab, job.right.rows),
    job.has_added(before, patch, slab, down, across)
  require corner == ((down - patch.down) * patch.stride + across - patch.across) * block_rows
  require 0 <= corner <= out.size, out.size == before.size, out[..corner] == before[..corner]
  require kernel.has_block_totals(
    xs,
    Band { top: 0, rows: xs.rows },
    ys,
    job.passes,
    target,
    before[corner..],
    out[corner..],
  )

  claim job.has_added(out, patch, slab, down, across + 1)

  blocks_meet(job, xs, ys, down, across, slab)
  unfold job.has_added(before, patch, slab, down, across)
}

proof fn slab_of(blocks: [Block], grid: Grid, format: Format, slab: Int) {
  spec slabs = slabs_in(grid, format)

  require are_blocks(blocks, grid, format), 0 <= slab < slabs, grid.rows > 0

  claim slab < blocks.size and is_slab(blocks[slab..], slabs, grid, format, slab)
}

proof fn slab_is_done(job: Job, out: [Int], patch: Patch, slab: Int, down: Int) {
  spec height = min(job.left.rows, down * block_rows) - patch.down * block_rows

  require job.has_added(out, patch, slab, down, patch.across),
    patch.stride > 0,
    height >= 0,
    out.size <= height * patch.stride

  claim job.has_added(out, patch, slab + 1, patch.down, patch.across)
}

proof fn band_is_done(job: Job, band: [Int], strip: Size) {
  require job.has_added(band, Patch { down: strip, stride: job.right.rows }, job.slabs, strip, 0)
  claim job.has_entries(band, job.band_start(strip))
}

proof fn batch_of(job: Job, blocks: [Block], first: Int, end: Int) {
  require are_blocks(blocks, job.operands.ys, job.right.format), job.has_strips(first, end)
  claim 0 <= first * job.slabs <= end * job.slabs <= blocks.size
    and job.is_batch(blocks[first * job.slabs..end * job.slabs], first, end)

  positions_from(first, 0, job.slabs, job.slabs, blocks.size)
}

proof fn band_is_in_a_strip(job: Job, start: Int, size: Size, height: Size) {
  spec columns = job.right.rows
  spec top = start / columns

  require height is 8 | 16 | 32 | 64, 0 <= start < job.left.rows * columns
  require start % (height * columns) == 0,
    size == min(height * columns, job.left.rows * columns - start)

  claim start == top * columns
  claim job.has_band(top / block_rows, Band { top: top % block_rows, rows: size / columns }, size)

  flat.chunk_has_whole_rows(start, size, height, job.left.rows, columns)
}

proof fn band_is_added(
  job: Job,
  xs: Block,
  band: Band,
  ys: Block,
  down: Int,
  across: Int,
  slab: Int,
  before: [Int],
  out: [Int],
) {
  spec top = down * block_rows + band.top
  spec corner = across * block_rows
  spec target = Target { stride: job.right.rows, is_blank: slab == 0 }

  require is_block(xs, job.operands.xs, job.left.format, down, slab),
    is_block(ys, job.operands.ys, job.right.format, across, slab),
    down >= 0,
    slab >= 0
  require job.has_band(down, band, out.size),
    job.has_columns(before, top * job.right.rows, across, slab)
  require 0 <= corner <= out.size, out.size == before.size, out[..corner] == before[..corner]
  require kernel.has_block_totals(xs, band, ys, job.passes, target, before[corner..], out[corner..])

  claim job.has_columns(out, top * job.right.rows, across, slab + 1)

  blocks_meet(job, xs, ys, down, across, slab)
  positions_from(0, corner, ys.rows, job.right.rows, out.size)
  prove every n in 0..out.size {
    job.has_slabs(out[n], top * job.right.rows + n, across, slab + 1)
  } by {
    position_is(top + row_of(n, job.right.rows), column_of(n, job.right.rows), job.right.rows)
  }
}

proof fn row_of_a_piece(job: Job, piece: [Int], strip: Int, row: Int) {
  spec width = min(job.right.rows - strip * block_rows, block_rows)

  require job.is_piece(piece, strip),
    0 <= strip * block_rows < job.right.rows,
    0 <= row < job.left.rows

  claim every n in row * width..row * width + width {
    piece[n] == job.entry(row * job.right.rows + strip * block_rows + n - row * width)
  } by {
    position_is(row, n - row * width, width)
  }
}

// A sum that's right modulo 2^64, and that's known to fit, is exact.
proof fn all_slabs_make_the_product(job: Job, entries: [Int]) {
  spec xs = job.operands.xs
  spec ys = job.operands.ys

  require entries.size == xs.rows * ys.rows,
    job.has_entries(entries, 0),
    holds_dots(:bits64, xs, ys)

  claim every i in 0..xs.rows {
    every j in 0..ys.rows { entries[i * ys.rows + j] == dot(xs, ys, i, j, xs.columns) }
  } by {
    product.padding_adds_nothing(xs, ys, i, j, xs.columns, job.slabs * job.left.format.slab_depth())
  }
}

proof fn band_is_placed(job: Job, strip: Int, start: Int, size: Int, total: Int) {
  spec band_size = block_rows * job.right.rows

  require total == job.left.rows * job.right.rows, 0 <= start < total, start % band_size == 0
  require strip == start / band_size, size == min(band_size, total - start)

  claim start == job.band_start(strip) and job.is_band(strip, size)
}

spec fn are_dots_zero(xs: Grid, ys: Grid) -> Bool {
  opaque

  every i in 0..xs.rows {
    every j in 0..ys.rows { dot(xs, ys, i, j, xs.columns) == 0 }
  }
}

proof fn dots_are_zero(xs: Grid, ys: Grid, a: Range, b: Range) {
  require xs.is_within(a), ys.is_within(b), xs.columns == ys.columns >= 0
  require xs.columns == 0 or a.is_zero() or b.is_zero()
  claim are_dots_zero(xs, ys)
}
