// Shares the blocks of a product among the cores: by its rows, by its columns, or by its depth.

import parallel
import ./block { Block, block_rows, strip_count }
import ./format { Format }
import ./kernel { Target, multiply_blocks }
import ./matrix { Matrix }
import ./operand { Operand, fill_all }
import ./passes { Pass, scheme_for }
import ./request { Summary }

// With this many strips of rows, there's no need to look elsewhere for work to share.
const enough_strips = 8

// A product that's shared by its depth has up to this many partial sums.
const max_partial_sums = 16

type Side { rows: Size, format: Format }
type Job { left: Side, right: Side, depth: Size, slabs: Size, passes: List<Pass> }

// `a` and `b` describe the operands before the right one was transposed. The product is computed
// modulo 2^64, so the request has to have been admitted.
pub fn multiply(left: any Operand, a: Summary, right: any Operand, b: Summary) -> Matrix {
  (rows, depth, columns) = (a.rows, a.columns, b.columns)
  if rows == 0 or depth == 0 or columns == 0 or a.range.is_zero() or b.range.is_zero() {
    return matrix.zeros(rows, columns)
  }

  scheme = scheme_for(a, b)
  job = Job {
    left: Side { rows, format: scheme.left },
    right: Side { rows: columns, format: scheme.right },
    depth,
    slabs: scheme.left.slab_count(depth),
    passes: scheme.passes,
  }

  (down, across) = (strip_count(rows), strip_count(columns))
  entries = if max(down, across) < min(job.slabs, enough_strips) {
    by_depth(job, left, right)
  } else if down < min(across, enough_strips) and rows <= depth / 4 {
    with_blocks(job, left, job.left, lefts => by_columns(job, lefts, right))
  } else {
    with_blocks(job, right, job.right, rights => by_rows(job, left, rights))
  }

  Matrix { rows, columns, entries }
}

// The runtime clears a new list of under 2 MB on one core, which takes about 0.1 ms a megabyte.
fn is_slow_to_clear(entries: Size) -> Bool { 1 << 15 <= entries < 1 << 18 }

// Each core packs a strip of the left operand, and computes those rows of the product.
fn by_rows(job: Job, left: any Operand, rights: [Block]) -> List<Int> {
  (rows, columns) = (job.left.rows, job.right.rows)
  band_size = block_rows * columns

  // If the product is slow to clear, the first bands are computed in lists of their own meanwhile.
  early = if is_slow_to_clear(rows * columns) { rows / block_rows / 3 } else { 0 }
  var (out, bands) = with_pieces(rows * columns, early, strip => {
    var band = List.filled(band_size, 0)
    multiply_band(job, left, strip, rights, edit band)
    band
  })

  out.parallel_chunks(band_size, (start, edit band) => {
    strip = start / band_size
    if strip < early {
      band.copy_from(bands[strip])
    } else {
      multiply_band(job, left, strip, rights, edit band)
    }
  })

  out
}

fn multiply_band(job: Job, left: any Operand, strip: Size, rights: [Block], edit band: [Int]) {
  stride = job.right.rows
  var scratch = Block {}
  for slab in 0..job.slabs {
    with_block(job, left, job.left, strip, slab, edit scratch, xs => {
      for across in 0..strip_count(stride) {
        ys = rights[across * job.slabs + slab]
        target = Target { stride, is_blank: slab == 0 }
        multiply_blocks(xs, ys, job.passes, target, edit band[across * block_rows..])
      }
    })
  }
}

// A core can't write to columns of a shared list, so each strip's go in a list of their own first.
// That's why this is only for products that are small beside their right operand.
fn by_columns(job: Job, lefts: [Block], right: any Operand) -> List<Int> {
  (rows, columns) = (job.left.rows, job.right.rows)
  var (out, pieces) = with_pieces(rows * columns, strip_count(columns), strip => {
    stride = min(columns - strip * block_rows, block_rows)
    var piece = List.filled(rows * stride, 0), scratch = Block {}
    for slab in 0..job.slabs {
      with_block(job, right, job.right, strip, slab, edit scratch, ys => {
        for down in 0..strip_count(rows) {
          xs = lefts[down * job.slabs + slab]
          target = Target { stride, is_blank: slab == 0 }
          multiply_blocks(xs, ys, job.passes, target, edit piece[down * block_rows * stride..])
        }
      })
    }

    piece
  })

  out.parallel_chunks(columns, (start, edit row) => {
    for strip, piece in pieces {
      row.chunk_up_to(strip, block_rows).copy_from(piece.chunk(start / columns, piece.size / rows))
    }
  })

  out
}

// Returns a list of zeros, and the pieces that will go in it. One core clears the list while the
// others get on with the pieces.
inline fn with_pieces(
  size: Size,
  count: Size,
  piece: pure fn(Size) -> List<Int>,
) -> (List<Int>, List<List<Int>>) {
  if count == 0 { return (List.filled(size, 0), []) }

  var lists = List.filled(count + 1, List<Int>())
  lists.parallel_each((i, edit list) => {
    list = if i == 0 { List.filled(size, 0) } else { piece(i - 1) }
  })

  zeros = lists.remove(0)
  (zeros, lists)
}

// Each core packs some slabs of both operands, and adds up a small product of its own. The partial
// sums can't overflow, as `no_sum_overflows` shows.
fn by_depth(job: Job, left: any Operand, right: any Operand) -> List<Int> {
  stride = job.right.rows
  parts = min(job.slabs, max_partial_sums)
  var sums = parallel.filled_by(parts, part => {
    var sum = List.filled(job.left.rows * stride, 0)
    var scratch = Block {}, rights = List.filled(strip_count(stride), Block {})
    for slab in part * job.slabs / parts..(part + 1) * job.slabs / parts {
      for down in 0..strip_count(job.left.rows) {
        with_block(job, left, job.left, down, slab, edit scratch, xs => {
          for across in 0..rights.size {
            ys = if right.ready(job.right.format) is some(blocks) {
              blocks[across * job.slabs + slab]
            } else {
              if down == 0 {
                right.fill(job.right.format, across, slab, edit rights[across])
              }

              rights[across]
            }

            corner = (down * stride + across) * block_rows
            target = Target { stride, is_blank: false }
            multiply_blocks(xs, ys, job.passes, target, edit sum[corner..])
          }
        })
      }
    }

    sum
  })

  var out = sums.pop() else panic("there's a slab")
  for sum in sums {
    for i in 0..out.size { out[i] += sum[i] }
  }

  out
}

// Lends all of an operand's blocks, and makes them first if they aren't ready.
inline fn with_blocks<R: Owned>(
  job: Job,
  operand: any Operand,
  side: Side,
  use: fn([Block]) -> R,
) -> R {
  var made = List<Block>()
  ready = operand.ready(side.format)
  if ready is none { made = fill_all(operand, side.format, side.rows, job.depth) }
  use(ready else made[..])
}

// Lends one block, and makes it in `scratch` if it isn't ready.
inline fn with_block(
  job: Job,
  operand: any Operand,
  side: Side,
  strip: Size,
  slab: Size,
  edit scratch: Block,
  use: fn(Block),
) {
  if operand.ready(side.format) is some(blocks) { return use(blocks[strip * job.slabs + slab]) }
  operand.fill(side.format, strip, slab, edit scratch)
  use(scratch)
}
