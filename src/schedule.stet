// Shares the blocks of a product among the cores: by its rows, by its columns, or by its depth.

part proofs/schedule

import parallel
import ./accumulator { Range }
import ./block { Block, block_rows, strip_count }
import ./flat { column_of, position_is, positions_from, positions_of_row, row_of }
import ./format { Format, left_format, right_format }
import ./grid { Grid }
import ./kernel { Target, multiply_blocks }
import ./matrix { Matrix }
import ./operand { Operand, are_blocks, can_give, fill_all, has_block, is_block, slabs_in }
import ./passes { Pass, Scheme, scheme_for }
import ./product { dot, holds_dots }
import ./request { Summary }
import ./slabs { Meeting, Operands }
import ./totals

// With this many strips of rows, there's no need to look elsewhere for work to share.
const enough_strips = 8

// A product that's shared by its depth has up to this many partial sums.
const max_partial_sums = 16

type Side { rows: Size, format: Format }

type Job {
  left: Side,
  right: Side,
  depth: Size,
  slabs: Size,
  passes: List<Pass>,
  operands: ProofOnly<Operands>,
}
  claim @operands.suit(Scheme { left: @left.format, right: @right.format, passes: @passes })
  claim @left.rows == @operands.xs.rows > 0 and @right.rows == @operands.ys.rows > 0
  claim @depth == @operands.xs.columns > 0 and @slabs == slabs_in(@operands.xs, @left.format)

// The part of the product that one list holds. It starts at these strips of the two operands, has
// `stride` columns, and adds up the slabs from `first_slab` on.
type Patch { down: Size = 0, across: Size = 0, stride: Size, first_slab: Size = 0 }

// The range holds the operand's entries, and it can be read in any format that a scheme may ask for
// in place of its own.
pub spec fn is_readable(operand: any Operand, range: Range, own: Format) -> Bool {
  operand.entries().is_within(range)
    and (range.is_zero() or every format: Format {
      if format.planes() <= 4 and own.can_become(format) { can_give(operand, format) }
    })
}

// `a` and `b` describe the operands before the right one was transposed.
pub fn multiply(left: any Operand, a: Summary, right: any Operand, b: Summary) -> Matrix {
  spec xs = left.entries()
  spec ys = right.entries()

  proved require xs.rows == a.rows
    and ys.rows == b.columns
    and xs.columns == ys.columns == a.columns
  proved require is_readable(left, a.range, left_format(a.range))
    and is_readable(right, b.range, right_format(b.range))
  proved require holds_dots(:bits64, xs, ys)
  claim result.has_dots(xs, ys)

  (rows, depth, columns) = (a.rows, a.columns, b.columns)
  if rows == 0 or depth == 0 or columns == 0 or a.range.is_zero() or b.range.is_zero() {
    proof zeros_make_zeros(xs, ys, a.range, b.range)
    return matrix.zeros(rows, columns)
  }

  scheme = scheme_for(a, b)
  job = Job {
    left: Side { rows, format: scheme.left },
    right: Side { rows: columns, format: scheme.right },
    depth,
    slabs: scheme.left.slab_count(depth),
    passes: scheme.passes,
    operands: proof_only(Operands { xs, ys, a: a.range, b: b.range }),
  }

  (down, across) = (strip_count(rows), strip_count(columns))
  entries = if max(down, across) < min(job.slabs, enough_strips) {
    by_depth(job, left, right)
  } else if down < min(across, enough_strips) and rows <= depth / 4 {
    with_blocks(job, left, job.left, lefts => by_columns(job, lefts, right))
  } else {
    with_blocks(job, right, job.right, rights => by_rows(job, left, rights))
  }

  proof all_slabs_make_the_product(job, entries)
  Matrix { rows, columns, entries }
}

// The runtime clears a new list of under 2 MB on one core, which takes about 0.1 ms a megabyte.
fn is_slow_to_clear(entries: Size) -> Bool { 1 << 15 <= entries < 1 << 18 }

// Each core packs a strip of the left operand, and computes those rows of the product.
fn by_rows(job: Job, left: any Operand, rights: [Block]) -> List<Int> {
  proved require job.has_left(left) and are_blocks(rights, job.operands.ys, job.right.format)
  claim result.size == job.left.rows * job.right.rows and job.has_entries(result, 0)

  (rows, columns) = (job.left.rows, job.right.rows)
  band_size = block_rows * columns

  // If the product is slow to clear, the first bands are computed in lists of their own meanwhile.
  early = if is_slow_to_clear(rows * columns) { rows / block_rows / 3 } else { 0 }
  var (out, bands) =
    with_pieces(rows * columns, early, strip => whole_band(job, left, strip, rights))
  prove every strip, band in bands { job.has_entries(band, strip * band_size) }

  out.parallel_chunks(band_size, (start, edit band) => {
    invariant every n in 0..min(start, out.size) { out[n] == job.entry(n) }

    strip = start / band_size
    prove strip * band_size == start
    if strip < early {
      band.copy_from(bands[strip])
    } else {
      multiply_band(job, left, strip, rights, edit band)
    }
  })

  out
}

fn whole_band(job: Job, left: any Operand, strip: Size, rights: [Block]) -> List<Int> {
  proved require job.has_left(left) and are_blocks(rights, job.operands.ys, job.right.format)
  proved require strip * block_rows + block_rows <= job.left.rows
  claim job.has_entries(result, strip * block_rows * job.right.rows)

  var band = List.filled(block_rows * job.right.rows, 0)
  multiply_band(job, left, strip, rights, edit band)
  band
}

fn multiply_band(job: Job, left: any Operand, strip: Size, rights: [Block], edit band: [Int]) {
  spec height = min(job.left.rows - strip * block_rows, block_rows)

  proved require job.has_left(left) and are_blocks(rights, job.operands.ys, job.right.format)
  proved require height > 0 and band.size <= height * job.right.rows
  claim job.has_entries(band, strip * block_rows * job.right.rows)

  patch = Patch { down: strip, stride: job.right.rows }
  proof positions_of_row(height, patch.stride, band.size)
  var scratch = Block {}
  for slab in 0..job.slabs {
    invariant job.has_added(band, patch, slab, strip, 0)

    with_block(job, left, job.left, strip, slab, edit scratch, xs => {
      for across in 0..strip_count(job.right.rows) {
        invariant job.has_added(band, patch, slab, strip, across)

        proof position_is(across, slab, job.slabs)
        job.add_blocks(xs, rights[across * job.slabs + slab], strip, across, slab, patch, edit band)
      }
    })
  }

  proof band_is_done(job, band, strip)
}

// Adds what the left operand's strip `down` and the right one's strip `across` give in one slab.
inline fn Job.add_blocks(
  self,
  xs: Block,
  ys: Block,
  down: Size,
  across: Size,
  slab: Size,
  patch: Patch,
  edit out: [Int],
) {
  proved require is_block(xs, @operands.xs, @left.format, down, slab)
    and is_block(ys, @operands.ys, @right.format, across, slab)
  proved require @fits(patch, out.size) and patch.has_block(down, across, slab, @right.rows)
  proved require @has_added(out, patch, slab, down, across)
  claim @has_added(out, patch, slab, down, across + 1)

  proof blocks_meet(self, xs, ys, down, across, slab)
  corner = ((down - patch.down) * patch.stride + across - patch.across) * block_rows
  target = Target { stride: patch.stride, is_blank: slab == patch.first_slab }
  multiply_blocks(xs, ys, @passes, target, edit out[corner..])
  proof block_is_added(self, xs, ys, down, across, slab, patch, old out, out, corner)
}

// A core can't write to columns of a shared list, so each strip's go in a list of their own first.
// That's why this is only for products that are small beside their right operand.
fn by_columns(job: Job, lefts: [Block], right: any Operand) -> List<Int> {
  proved require are_blocks(lefts, job.operands.xs, job.left.format) and job.has_right(right)
  claim result.size == job.left.rows * job.right.rows and job.has_entries(result, 0)

  (rows, columns) = (job.left.rows, job.right.rows)
  var (out, pieces) = with_pieces(
    rows * columns,
    strip_count(columns),
    strip => multiply_columns(job, lefts, right, strip),
  )
  prove job.has_pieces(pieces)

  out.parallel_chunks(columns, (start, edit row) => {
    invariant every n in 0..min(start, out.size) { out[n] == job.entry(n) }

    prove start / columns * columns == start
    prove start + columns <= rows * columns
    gather_row(job, pieces, start / columns, edit row)
  })

  out
}

// Returns the product's columns for one strip of the right operand.
fn multiply_columns(job: Job, lefts: [Block], right: any Operand, strip: Size) -> List<Int> {
  proved require are_blocks(lefts, job.operands.xs, job.left.format) and job.has_right(right)
  proved require strip * block_rows < job.right.rows
  claim job.is_piece(result, strip)

  patch = Patch { across: strip, stride: min(job.right.rows - strip * block_rows, block_rows) }
  var piece = List.filled(job.left.rows * patch.stride, 0), scratch = Block {}
  proof positions_of_row(job.left.rows, patch.stride, piece.size)
  for slab in 0..job.slabs {
    invariant job.has_added(piece, patch, slab, 0, strip)

    with_block(job, right, job.right, strip, slab, edit scratch, ys => {
      for down in 0..strip_count(job.left.rows) {
        invariant job.has_added(piece, patch, slab, down, strip)

        proof position_is(down, slab, job.slabs)
        job.add_blocks(lefts[down * job.slabs + slab], ys, down, strip, slab, patch, edit piece)
      }
    })
  }

  piece
}

inline fn gather_row(job: Job, pieces: [List<Int>], number: Size, edit row: [Int]) {
  proved require job.has_pieces(pieces) and row.size == job.right.rows and number < job.left.rows
  claim job.has_entries(row, number * job.right.rows)

  for strip, piece in pieces {
    invariant every j in 0..min(strip * block_rows, row.size) {
      row[j] == job.entry(number * job.right.rows + j)
    }

    width = min(row.size - strip * block_rows, block_rows)
    proof row_of_a_piece(job, piece, strip, number)
    row[strip * block_rows..][..width].copy_from(piece.chunk(number, width))
  }
}

// Returns a list of zeros, and the pieces that will go in it. One core clears the list while the
// others get on with the pieces.
inline fn with_pieces(
  size: Size,
  count: Size,
  piece: pure fn(Size) -> List<Int>,
) -> (List<Int>, List<List<Int>>) {
  if count == 0 { return (List.filled(size, 0), []) }

  var lists =
    parallel.filled_by(count + 1, i => if i == 0 { List.filled(size, 0) } else { piece(i - 1) })
  zeros = lists.remove(0)
  (zeros, lists)
}

// Each core packs some slabs of both operands, and adds up a small product of its own. The partial
// sums can't overflow, as `no_sum_overflows` shows.
fn by_depth(job: Job, left: any Operand, right: any Operand) -> List<Int> {
  proved require job.has_left(left) and job.has_right(right)
  claim result.size == job.left.rows * job.right.rows and job.has_entries(result, 0)

  parts = min(job.slabs, max_partial_sums)
  var sums = parallel.filled_by(parts, part => multiply_part(job, left, right, part, parts))
  prove every part, sum in sums {
    job.is_partial_sum(sum, first_slab(job, part, parts), first_slab(job, part + 1, parts))
  }

  var out = sums.pop() else panic("there's a slab")
  spec last = first_slab(job, parts - 1, parts)
  prove first_slab(job, parts, parts) == job.slabs and first_slab(job, 0, parts) == 0
  for part, sum in sums {
    invariant out.size == job.left.rows * job.right.rows
    invariant every n in 0..out.size {
      out[n] == Int.wrap(
        job.nth_sum(n, job.slabs)
          - job.nth_sum(n, last)
          + job.nth_sum(n, first_slab(job, part, parts))
      )
    }

    spec before = out
    for i in 0..out.size { out[i] += sum[i] }
    proof partial_sums_add_up(
      job,
      before,
      sum,
      out,
      first_slab(job, part, parts),
      first_slab(job, part + 1, parts),
      last,
    )
  }

  out
}

fn first_slab(job: Job, part: Size, parts: Size) -> Size { part * job.slabs / parts }

fn multiply_part(
  job: Job,
  left: any Operand,
  right: any Operand,
  part: Size,
  parts: Size,
) -> List<Int> {
  proved require job.has_left(left) and job.has_right(right) and part < parts <= job.slabs
  claim job.is_partial_sum(result, first_slab(job, part, parts), first_slab(job, part + 1, parts))

  patch = Patch { stride: job.right.rows, first_slab: first_slab(job, part, parts) }
  end = first_slab(job, part + 1, parts)
  prove patch.first_slab < end <= job.slabs

  var sum = List.filled(job.left.rows * patch.stride, 0)
  var scratch = Block {}, made = List.filled(strip_count(job.right.rows), Block {})
  proof positions_of_row(job.left.rows, patch.stride, sum.size)
  for slab in patch.first_slab..end {
    invariant job.has_added(sum, patch, slab, 0, 0)

    ready = right.ready(job.right.format)
    if ready is none {
      for across, edit block in made {
        invariant every done in 0..across {
          is_block(made[done], job.operands.ys, job.right.format, done, slab)
        }

        right.fill(job.right.format, across, slab, edit block)
      }
    }

    for down in 0..strip_count(job.left.rows) {
      invariant job.has_added(sum, patch, slab, down, 0)

      with_block(job, left, job.left, down, slab, edit scratch, xs => {
        for across in 0..made.size {
          invariant job.has_added(sum, patch, slab, down, across)

          proof position_is(across, slab, job.slabs)
          ys = if ready is some(blocks) { blocks[across * job.slabs + slab] } else { made[across] }
          job.add_blocks(xs, ys, down, across, slab, patch, edit sum)
        }
      })
    }
  }

  sum
}

// Lends all of an operand's blocks, and makes them first if they aren't ready.
inline fn with_blocks<R: Owned>(
  job: Job,
  operand: any Operand,
  side: Side,
  use: fn([Block]) -> R,
) -> R {
  var made = List<Block>()
  ready = operand.ready(side.format)
  if ready is none { made = fill_all(operand, side.format, side.rows, job.depth) }
  use(ready else made[..])
}

// Lends one block, and makes it in `scratch` if it isn't ready.
inline fn with_block(
  job: Job,
  operand: any Operand,
  side: Side,
  strip: Size,
  slab: Size,
  edit scratch: Block,
  use: fn(Block),
) {
  proved require can_give(operand, side.format)
    and has_block(operand.entries(), side.format, strip, slab)
  proved require job.slabs == slabs_in(operand.entries(), side.format)

  proof position_is(strip, slab, job.slabs)
  if operand.ready(side.format) is some(blocks) { return use(blocks[strip * job.slabs + slab]) }
  operand.fill(side.format, strip, slab, edit scratch)
  use(scratch)
}
