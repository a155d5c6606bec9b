// Shares the blocks of a product among the cores: by its rows, by its columns, or by its depth.

part proofs/schedule, proofs/strips, strips

import parallel
import ./accumulator { Range }
import ./block { Block, block_rows, strip_count }
import ./flat { column_of, position_is, positions_from, positions_of_row, row_of }
import ./format { Format, left_format, right_format }
import ./grid { Grid }
import ./kernel { Band, Target, multiply_blocks }
import ./matrix { Matrix }
import ./memory {
  Packing, band_batch_bytes, batch_strips, column_batch_bytes, max_partial_sums, sum_bytes,
  usual_cores,
}
import ./operand { Operand, are_blocks, can_give, fill_all, has_block, is_block, slabs_in }
import ./passes { Pass, Scheme, scheme_for }
import ./piece { Piece, Source, are_strips, is_cut_by_rows }
import ./product { dot, holds_dots }
import ./request { Summary }
import ./slabs { Meeting, Operands }
import ./totals

// With this many strips of rows, there's no need to look elsewhere for work to share.
const enough_strips = 8

// A short product is cut into bands once it has this many entries.
const min_banded_entries = 1 << 18

type Job {
  left: Packing,
  right: Packing,
  depth: Size,
  slabs: Size,
  passes: List<Pass>,
  operands: ProofOnly<Operands>,
}
  claim is_sound(@operands, Scheme { left: @left.format, right: @right.format, passes: @passes })
  claim @operands.xs.columns == @operands.ys.columns
    and slabs_in(@operands.ys, @right.format) == @slabs
  claim @left.rows == @operands.xs.rows > 0 and @right.rows == @operands.ys.rows > 0
  claim @depth == @operands.xs.columns > 0 and @slabs == slabs_in(@operands.xs, @left.format)

// The part of the product that one list holds. It starts at these strips of the two operands, has
// `stride` columns, and adds up the slabs from `first_slab` on.
type Patch { down: Size = 0, across: Size = 0, stride: Size, first_slab: Size = 0 }

// The range holds the operand's entries, and it can be read in any format that a scheme may ask for
// in place of its own.
spec fn is_readable(operand: any Operand, range: Range, own: Format) -> Bool {
  operand.entries().is_within(range)
    and (range.is_zero() or every format: Format {
      if format.planes() <= 4 and own.can_become(format) { can_give(operand, format) }
    })
}

// The summaries describe the operands, which the kernel can read.
pub spec fn are_operands(left: any Operand, a: Summary, right: any Operand, b: Summary) -> Bool {
  (xs, ys) = (left.entries(), right.entries())
  xs.rows == a.rows
    and ys.rows == b.columns
    and xs.columns == ys.columns == a.columns
    and is_readable(left, a.range, left_format(a.range))
    and is_readable(right, b.range, right_format(b.range))
}

// `a` and `b` describe the operands before the right one was transposed.
pub fn multiply(left: any Operand, a: Summary, right: any Operand, b: Summary) -> Matrix {
  spec xs = left.entries()
  spec ys = right.entries()

  proved require are_operands(left, a, right, b) and holds_dots(:bits64, xs, ys)
  claim result.has_dots(xs, ys)

  (rows, columns) = (a.rows, b.columns)
  if rows == 0 or columns == 0 { return matrix.zeros(rows, columns) }
  if has_only_zeros(a, b) {
    proof dots_are_zero(xs, ys, a.range, b.range)
    return matrix.zeros(rows, columns)
  }

  job = job_for(a, b, proof_only(xs), proof_only(ys))
  entries = share_out(job, left, right)
  proof all_slabs_make_the_product(job, entries)
  Matrix { rows, columns, entries }
}

fn has_only_zeros(a: Summary, b: Summary) -> Bool {
  a.columns == 0 or a.range.is_zero() or b.range.is_zero()
}

fn job_for(a: Summary, b: Summary, xs: ProofOnly<Grid>, ys: ProofOnly<Grid>) -> Job {
  proved require a.covers(xs)
    and ys.is_within(b.range)
    and ys.rows == b.columns
    and ys.columns == a.columns
  proved require a.rows > 0 and b.columns > 0 and not has_only_zeros(a, b)
  claim result.operands.xs == xs and result.operands.ys == ys
  claim result.left.format.planes() <= 4 and left_format(a.range).can_become(result.left.format)
  claim result.right.format.planes() <= 4 and right_format(b.range).can_become(result.right.format)

  scheme = scheme_for(a, b)
  spec operands = Operands { xs, ys, a: a.range, b: b.range }
  Job {
    left: Packing { rows: a.rows, format: scheme.left },
    right: Packing { rows: b.columns, format: scheme.right },
    depth: a.columns,
    slabs: scheme.left.slab_count(a.columns),
    passes: scheme.passes,
    operands: proof_only(operands),
  }
}

fn share_out(job: Job, left: any Operand, right: any Operand) -> List<Int> {
  proved require job.has_left(left) and job.has_right(right)
  claim result.size == job.left.rows * job.right.rows and job.has_entries(result, 0)

  (lefts, rights) = (left.ready(job.left.format), right.ready(job.right.format))
  match job.sharing(is_left_ready: lefts is not none, is_right_ready: rights is not none) {
    :by_rows => {
      copied = copy_unless_ready(right, job.right.format)
      by_rows(job, left, rights else copied[..])
    }
    :by_columns => {
      copied = copy_unless_ready(left, job.left.format)
      by_columns(job, lefts else copied[..], right)
    }
    :by_bands => {
      copied = copy_unless_ready(left, job.left.format)
      by_bands(job, lefts else copied[..], right)
    }
    :by_depth => by_depth(job, left, right)
  }
}

// Sharing by rows needs all of the right operand's blocks, and by columns or by bands all of the
// left one's. Sharing by depth needs neither.
type Sharing = by_rows | by_columns | by_bands | by_depth

// An operand is ready if it's kept in the format that the job reads.
fn Job.sharing(self, is_left_ready: Bool, is_right_ready: Bool) -> Sharing {
  (down, across) = (strip_count(@left.rows), strip_count(@right.rows))
  is_short = down < enough_strips

  // It has more slabs to share than strips.
  if max(down, across) < min(@slabs, enough_strips) { return :by_depth }

  // The product is small beside its right operand, so it can afford to be gathered from pieces.
  if is_short and down < across and @left.rows <= @depth / 4 {
    return if is_left_ready or @can_copy(@left) { :by_columns } else { :by_depth }
  }

  if is_short and (@needs_bands() or (not is_right_ready and @needs_batches())) { return :by_bands }
  if is_right_ready or @can_copy(@right) { :by_rows } else { :by_depth }
}

fn Job.can_copy(self, packing: Packing) -> Bool {
  packing.copy_bytes(@depth) <= memory.max_copy_bytes(@left, @right)
}

// It's large, and whole strips of its rows wouldn't keep the cores busy.
fn Job.needs_bands(self) -> Bool {
  i128(@left.rows) * @right.rows >= min_banded_entries
    and band_rows(@left.rows) < min(@left.rows, block_rows)
}

// A packed copy of all of its right operand would take more than even the larger kind of batch.
fn Job.needs_batches(self) -> Bool {
  strip_count(@right.rows) > batch_strips(column_batch_bytes, @right.strip_bytes(@depth))
}

fn copy_unless_ready(operand: any Operand, format: Format) -> List<Block> {
  proved require can_give(operand, format)
  claim is_ready_or_copied(operand, format, result)

  if operand.ready(format) is none { fill_all(operand, format) } else { [] }
}

// The runtime clears a new list of under 2 MB on one core, which takes about 0.1 ms a megabyte.
fn is_slow_to_clear(entries: Size) -> Bool { 1 << 15 <= entries < 1 << 18 }

// Each core packs a strip of the left operand, and computes those rows of the product.
fn by_rows(job: Job, left: any Operand, rights: [Block]) -> List<Int> {
  proved require job.has_left(left) and are_blocks(rights, job.operands.ys, job.right.format)
  claim result.size == job.left.rows * job.right.rows and job.has_entries(result, 0)

  band_size = block_rows * job.right.rows
  var (out, bands) = early_bands(job, left, rights)
  out.parallel_chunks(band_size, (start, edit band) => {
    invariant every n in 0..min(start, out.size) { out[n] == job.entry(n) }

    strip = start / band_size
    proof band_is_placed(job, strip, start, band.size, out.size)
    if strip < bands.size {
      band.copy_from(bands[strip])
    } else {
      multiply_band(job, left, strip, rights, edit band)
    }
  })

  out
}

// Returns a cleared product. If that's slow, the first bands are computed meanwhile, in lists of
// their own.
fn early_bands(job: Job, left: any Operand, rights: [Block]) -> (List<Int>, List<List<Int>>) {
  proved require job.has_left(left) and are_blocks(rights, job.operands.ys, job.right.format)
  claim result.0.size == job.left.rows * job.right.rows
  claim every strip, band in result.1 { job.has_entries(band, job.band_start(strip)) }

  size = job.left.rows * job.right.rows
  early = if is_slow_to_clear(size) { job.left.rows / block_rows / 3 } else { 0 }
  with_pieces(size, early, strip => whole_band(job, left, strip, rights))
}

fn whole_band(job: Job, left: any Operand, strip: Size, rights: [Block]) -> List<Int> {
  proved require job.has_left(left) and are_blocks(rights, job.operands.ys, job.right.format)
  proved require strip * block_rows + block_rows <= job.left.rows
  claim job.has_entries(result, job.band_start(strip))

  var band = List.filled(block_rows * job.right.rows, 0)
  multiply_band(job, left, strip, rights, edit band)
  band
}

fn multiply_band(job: Job, left: any Operand, strip: Size, rights: [Block], edit band: [Int]) {
  proved require job.has_left(left) and are_blocks(rights, job.operands.ys, job.right.format)
  proved require job.is_band(strip, band.size)
  claim job.has_entries(band, job.band_start(strip))

  patch = Patch { down: strip, stride: job.right.rows }
  var scratch = Block {}
  for slab in 0..job.slabs {
    invariant job.has_added(band, patch, slab, strip, 0)

    proof slab_of(rights, job.operands.ys, job.right.format, slab)
    prepare_block(left, job.left.format, strip, slab, edit scratch)
    xs = block_of(job, left, job.left.format, strip, slab, scratch)
    job.add_across(xs, rights[slab..], job.slabs, strip, slab, patch, edit band)
  }

  proof band_is_done(job, band, strip)
}

// Multiplies one left block by all of its slab's right blocks, which are `spacing` apart.
fn Job.add_across(
  self,
  xs: Block,
  rights: [Block],
  spacing: Size,
  down: Size,
  slab: Size,
  patch: Patch,
  edit out: [Int],
) {
  proved require is_block(xs, @operands.xs, @left.format, down, slab)
    and is_slab(rights, spacing, @operands.ys, @right.format, slab)
  proved require @fits(patch, out.size)
    and patch.stride == @right.rows
    and down >= patch.down
    and slab >= patch.first_slab
  proved require @has_added(out, patch, slab, down, 0)
  claim @has_added(out, patch, slab, down + 1, 0)

  for across in 0..strip_count(@right.rows) {
    @add_blocks(xs, rights[across * spacing], down, across, slab, patch, edit out)
  }
}

// Multiplies all of a slab's left blocks by one right block.
fn Job.add_down(self, lefts: [Block], ys: Block, slab: Size, patch: Patch, edit out: [Int]) {
  proved require are_blocks(lefts, @operands.xs, @left.format)
    and is_block(ys, @operands.ys, @right.format, patch.across, slab)
  proved require patch.down == 0
    and patch.first_slab == 0
    and slab < @slabs
    and @fits(patch, out.size)
  proved require patch.stride == min(@right.rows - patch.across * block_rows, block_rows)
  proved require @has_added(out, patch, slab, 0, patch.across)
  claim @has_added(out, patch, slab + 1, 0, patch.across)

  for down in 0..strip_count(@left.rows) {
    proof position_is(down, slab, @slabs)
    @add_blocks(lefts[down * @slabs + slab], ys, down, patch.across, slab, patch, edit out)
  }

  proof slab_is_done(self, out, patch, slab, strip_count(@left.rows))
}

// Adds what the left operand's strip `down` and the right one's strip `across` give in one slab.
inline fn Job.add_blocks(
  self,
  xs: Block,
  ys: Block,
  down: Size,
  across: Size,
  slab: Size,
  patch: Patch,
  edit out: [Int],
) {
  proved require is_block(xs, @operands.xs, @left.format, down, slab)
    and is_block(ys, @operands.ys, @right.format, across, slab)
  proved require @fits(patch, out.size) and patch.has_block(down, across, slab, @right.rows)
  proved require @has_added(out, patch, slab, down, across)
  claim @has_added(out, patch, slab, down, across + 1)

  proof blocks_meet(self, xs, ys, down, across, slab)
  corner = ((down - patch.down) * patch.stride + across - patch.across) * block_rows
  target = Target { stride: patch.stride, is_blank: slab == patch.first_slab }
  multiply_blocks(xs, Band { top: 0, rows: xs.rows }, ys, @passes, target, edit out[corner..])
  proof block_is_added(self, xs, ys, down, across, slab, patch, old out, out, corner)
}

// Returns the tallest bands that give no core over a quarter more than its share of the rows, or
// else the shortest. Each band reads all of the right operand, so fewer are better.
fn band_rows(rows: Size) -> Size {
  claim result is 8 | 16 | 32 | 64

  for height in [Size(64), 32, 16] {
    round = usual_cores * height
    busiest = rows / round * height + min(rows % round, height)
    if usual_cores * busiest <= rows + rows / 4 { return height }
  }

  8
}

// Each core takes a band of a strip's rows. The right operand is packed a batch of strips at a
// time, which stays in the cache while the bands read it.
fn by_bands(
  job: Job,
  lefts: [Block],
  right: any Operand,
  bytes: Size = band_batch_bytes,
) -> List<Int> {
  proved require are_blocks(lefts, job.operands.xs, job.left.format) and job.has_right(right)
  claim result.size == job.left.rows * job.right.rows and job.has_entries(result, 0)

  (format, strips) = (job.right.format, strip_count(job.right.rows))
  batch = batch_strips(bytes, job.right.strip_bytes(job.depth))
  var out = List.filled(job.left.rows * job.right.rows, 0), made = List<Block>()
  for first in 0..strips by batch {
    // The earlier batches' columns are finished.
    invariant job.has_columns(out, 0, first, 0)

    end = min(first + batch, strips)
    if right.ready(format) is some(blocks) {
      proof batch_of(job, blocks, first, end)
      rights = blocks[first * job.slabs..end * job.slabs]
      multiply_batch(job, lefts, rights, first, end, edit out)
    } else {
      fill_batch(job, right, first, end, edit made)
      multiply_batch(job, lefts, made, first, end, edit out)
    }
  }

  out
}

// Packs the right operand's strips from `first` to `end`, in the last batch's memory.
fn fill_batch(job: Job, right: any Operand, first: Size, end: Size, edit blocks: List<Block>) {
  spec ys = job.operands.ys

  proved require right.entries() == ys and right.can_fill(job.right.format)
  proved require job.has_strips(first, end)
  claim job.is_batch(blocks, first, end)

  (format, slabs) = (job.right.format, job.slabs)
  blocks.grow_to((end - first) * slabs, Block {})
  blocks.truncate((end - first) * slabs)
  blocks.parallel_each((i, edit block) => {
    invariant every n in 0..i {
      is_block(blocks[n], ys, format, first + row_of(n, slabs), column_of(n, slabs))
    }

    prove row_of(i, slabs) == i / slabs and column_of(i, slabs) == i % slabs
    prove i / slabs < end - first
    right.fill(format, first + i / slabs, i % slabs, edit block)
  })
}

// Computes the product's columns for the strips from `first` to `end`, which `rights` has.
fn multiply_batch(
  job: Job,
  lefts: [Block],
  rights: [Block],
  first: Size,
  end: Size,
  edit out: [Int],
) {
  proved require are_blocks(lefts, job.operands.xs, job.left.format)
  proved require job.has_strips(first, end) and job.is_batch(rights, first, end)
  proved require out.size == job.left.rows * job.right.rows and job.has_columns(out, 0, first, 0)
  claim job.has_columns(out, 0, end, 0)

  (height, columns) = (band_rows(job.left.rows), job.right.rows)
  out.parallel_chunks(height * columns, (start, edit entries) => {
    invariant every n in 0..out.size {
      job.has_slabs(out[n], n, if n < start { end } else { first }, 0)
    }

    (top, rows) = (start / columns, entries.size / columns)
    proof band_is_in_a_strip(job, start, entries.size, height)
    band = Band { top: top % block_rows, rows }
    multiply_strips(job, lefts, top / block_rows, band, rights, first, end, edit entries)
  })
}

// Multiplies a band of the left operand's strip `down` by a batch of the right one's strips.
fn multiply_strips(
  job: Job,
  lefts: [Block],
  down: Size,
  band: Band,
  rights: [Block],
  first: Size,
  end: Size,
  edit entries: [Int],
) {
  spec start = (down * block_rows + band.top) * job.right.rows
  spec is_up_to_date = job.has_columns(old entries, start, first, 0)

  proved require are_blocks(lefts, job.operands.xs, job.left.format)
  proved require job.has_strips(first, end) and job.is_batch(rights, first, end)
  proved require job.has_band(down, band, entries.size)
  claim if is_up_to_date { job.has_columns(entries, start, end, 0) }

  for across in first..end {
    invariant if is_up_to_date { job.has_columns(entries, start, across, 0) }

    for slab in 0..job.slabs {
      invariant if is_up_to_date { job.has_columns(entries, start, across, slab) }

      proof position_is(down, slab, job.slabs)
      proof position_is(across - first, slab, job.slabs)
      at = (across - first) * job.slabs + slab
      if rights.get(at + 1) is some(next) { prefetch(next) }

      (xs, ys) = (lefts[down * job.slabs + slab], rights[at])
      proof blocks_meet(job, xs, ys, down, across, slab)
      spec before = entries
      target = Target { stride: job.right.rows, is_blank: slab == 0 }
      multiply_blocks(xs, band, ys, job.passes, target, edit entries[across * block_rows..])
      proof if is_up_to_date {
        band_is_added(job, xs, band, ys, down, across, slab, before, entries)
      }
    }
  }
}

// A band spends too little time on a block to wait for it, and another core may have packed it.
fn prefetch(block: Block) {
  for step in 0..block.steps.size { block.steps.prefetch(step) }
}

// A core can't write to columns of a shared list, so each strip's go in a list of their own first,
// a batch at a time. That copy is why this is only for products that are small beside their right
// operand.
fn by_columns(
  job: Job,
  lefts: [Block],
  right: any Operand,
  bytes: Size = column_batch_bytes,
) -> List<Int> {
  proved require are_blocks(lefts, job.operands.xs, job.left.format) and job.has_right(right)
  claim result.size == job.left.rows * job.right.rows and job.has_entries(result, 0)

  (rows, strips) = (job.left.rows, strip_count(job.right.rows))
  batch = min(batch_strips(bytes, sum_bytes * rows * block_rows), strips)
  var (out, pieces) = with_pieces(
    rows * job.right.rows,
    batch,
    strip => multiply_columns(job, lefts, right, strip, []),
  )
  gather(job, pieces, 0, edit out)

  for first in batch..strips by batch {
    // The earlier batches' columns are finished.
    invariant job.has_columns(out, 0, first, 0)

    refill_pieces(job, lefts, right, first, min(first + batch, strips), edit pieces)
    gather(job, pieces, first, edit out)
  }

  out
}

// Computes the pieces for the strips from `first` to `end`, in the last batch's memory.
fn refill_pieces(
  job: Job,
  lefts: [Block],
  right: any Operand,
  first: Size,
  end: Size,
  edit pieces: List<List<Int>>,
) {
  proved require are_blocks(lefts, job.operands.xs, job.left.format) and job.has_right(right)
  proved require job.has_strips(first, end)
  claim pieces.size == end - first and job.has_pieces(pieces, first)

  pieces.grow_to(end - first, [])
  pieces.truncate(end - first)
  pieces.parallel_each((i, edit piece) => {
    invariant every n in 0..i { job.is_piece(pieces[n], first + n) }

    piece = multiply_columns(job, lefts, right, first + i, replace(edit piece, []))
  })
}

// The pieces are for the strips from `first` on.
fn gather(job: Job, pieces: [List<Int>], first: Size, edit out: [Int]) {
  proved require job.has_pieces(pieces, first) and out.size == job.left.rows * job.right.rows
  proved require job.has_columns(out, 0, first, 0)
  claim job.has_columns(out, 0, first + pieces.size, 0)

  columns = job.right.rows
  out.parallel_chunks(columns, (start, edit row) => {
    // The earlier rows have this batch's columns too.
    invariant every n in 0..out.size {
      job.has_slabs(out[n], n, if n < start { first + pieces.size } else { first }, 0)
    }

    gather_row(job, pieces, first, start / columns, edit row)
  })
}

// Returns the product's columns for one strip of the right operand, in the spare list if that fits.
fn multiply_columns(
  job: Job,
  lefts: [Block],
  right: any Operand,
  strip: Size,
  take spare: List<Int>,
) -> List<Int> {
  proved require are_blocks(lefts, job.operands.xs, job.left.format) and job.has_right(right)
  proved require strip * block_rows < job.right.rows
  claim job.is_piece(result, strip)

  patch = Patch { across: strip, stride: min(job.right.rows - strip * block_rows, block_rows) }
  size = job.left.rows * patch.stride
  var piece = if spare.size == size { spare } else { List.filled(size, 0) }, scratch = Block {}
  for slab in 0..job.slabs {
    prepare_block(right, job.right.format, strip, slab, edit scratch)
    ys = block_of(job, right, job.right.format, strip, slab, scratch)
    job.add_down(lefts, ys, slab, patch, edit piece)
  }

  piece
}

inline fn gather_row(job: Job, pieces: [List<Int>], first: Size, number: Size, edit row: [Int]) {
  spec start = number * job.right.rows
  spec is_up_to_date = job.has_columns(old row, start, first, 0)

  proved require job.has_pieces(pieces, first)
    and row.size == job.right.rows
    and number < job.left.rows
  claim if is_up_to_date { job.has_columns(row, start, first + pieces.size, 0) }

  for i, piece in pieces {
    invariant if is_up_to_date { job.has_strips_of_row(row, start, first + i) }

    strip = first + i
    width = min(row.size - strip * block_rows, block_rows)
    proof row_of_a_piece(job, piece, strip, number)
    row[strip * block_rows..][..width].copy_from(piece.chunk(number, width))
  }
}

// Returns a list of zeros, and the pieces that will go in it. One core clears the list while the
// others get on with the pieces.
inline fn with_pieces(
  size: Size,
  count: Size,
  piece: pure fn(Size) -> List<Int>,
) -> (List<Int>, List<List<Int>>) {
  if count == 0 { return (List.filled(size, 0), []) }

  var lists =
    parallel.filled_by(count + 1, i => if i == 0 { List.filled(size, 0) } else { piece(i - 1) })
  zeros = lists.remove(0)
  (zeros, lists)
}

// Each core packs some slabs of both operands, and adds up a small product of its own. The partial
// sums can't overflow, as `no_sum_overflows` shows.
fn by_depth(job: Job, left: any Operand, right: any Operand) -> List<Int> {
  proved require job.has_left(left) and job.has_right(right)
  claim result.size == job.left.rows * job.right.rows and job.has_entries(result, 0)

  parts = min(job.slabs, max_partial_sums)
  add_up(job, parallel.filled_by(parts, part => multiply_part(job, left, right, part, parts)))
}

fn add_up(job: Job, take partial_sums: List<List<Int>>) -> List<Int> {
  spec parts = (old partial_sums).size

  proved require parts > 0 and every part, sum in partial_sums { job.is_part(sum, part, parts) }
  claim result.size == job.left.rows * job.right.rows and job.has_entries(result, 0)

  var sums = take partial_sums
  prove every part, sum in sums {
    job.is_partial_sum(sum, job.first_slab(part, parts), job.first_slab(part + 1, parts))
  } by {
    unfold job.is_part(sum, part, parts)
  }

  var out = sums.pop() else panic("there's a slab")
  spec last = job.first_slab(parts - 1, parts)
  for part, sum in sums {
    invariant out.size == job.left.rows * job.right.rows
    invariant every n in 0..out.size {
      out[n] == Int.wrap(
        job.nth_sum(n, job.slabs)
          - job.nth_sum(n, last)
          + job.nth_sum(n, job.first_slab(part, parts))
      )
    }

    for i in 0..out.size { out[i] += sum[i] }
  }

  out
}

fn Job.first_slab(self, part: Size, parts: Size) -> Size { part * @slabs / parts }

fn multiply_part(
  job: Job,
  left: any Operand,
  right: any Operand,
  part: Size,
  parts: Size,
) -> List<Int> {
  proved require job.has_left(left) and job.has_right(right) and part < parts <= job.slabs
  claim job.is_part(result, part, parts)

  patch = Patch { stride: job.right.rows, first_slab: job.first_slab(part, parts) }
  end = job.first_slab(part + 1, parts)
  prove patch.first_slab < end <= job.slabs

  var sum = List.filled(job.left.rows * patch.stride, 0)
  var scratch = Block {}, made = List.filled(strip_count(job.right.rows), Block {})
  for slab in patch.first_slab..end {
    ready = right.ready(job.right.format)
    if ready is none { fill_slab(right, job.right.format, slab, edit made) }
    rights = if ready is some(blocks) { blocks[slab..] } else { made[..] }
    spacing: Size = if ready is none { 1 } else { job.slabs }
    proof if ready is some(blocks) { slab_of(blocks, job.operands.ys, job.right.format, slab) }

    for down in 0..strip_count(job.left.rows) {
      prepare_block(left, job.left.format, down, slab, edit scratch)
      xs = block_of(job, left, job.left.format, down, slab, scratch)
      job.add_across(xs, rights, spacing, down, slab, patch, edit sum)
    }

    proof slab_is_done(job, sum, patch, slab, strip_count(job.left.rows))
  }

  sum
}

fn fill_slab(operand: any Operand, format: Format, slab: Size, edit blocks: [Block]) {
  spec grid = operand.entries()

  proved require operand.can_fill(format)
    and slab < slabs_in(grid, format)
    and blocks.size == (grid.rows + block_rows - 1) / block_rows
  claim is_slab(blocks, 1, grid, format, slab)

  for strip, edit block in blocks { operand.fill(format, strip, slab, edit block) }
}

// Makes a block in `scratch`, unless it's ready.
inline fn prepare_block(
  operand: any Operand,
  format: Format,
  strip: Size,
  slab: Size,
  edit scratch: Block,
) {
  proved require can_give(operand, format) and has_block(operand.entries(), format, strip, slab)
  claim operand.is_ready(format) or is_block(scratch, operand.entries(), format, strip, slab)

  if operand.ready(format) is none { operand.fill(format, strip, slab, edit scratch) }
}

// Lends the block that was prepared.
inline fn block_of(
  job: Job,
  operand: any Operand,
  format: Format,
  strip: Size,
  slab: Size,
  scratch: Block,
) -> read Block {
  proved require operand.is_ready(format)
    or is_block(scratch, operand.entries(), format, strip, slab)
  proved require slab < job.slabs == slabs_in(operand.entries(), format)
  claim is_block(result, operand.entries(), format, strip, slab)

  proof position_is(strip, slab, job.slabs)
  if operand.ready(format) is some(blocks) { blocks[strip * job.slabs + slab] } else { scratch }
}
