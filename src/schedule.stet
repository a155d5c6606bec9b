// Shares the blocks of a product among the cores: by its rows, by its columns, or by its depth.

import parallel
import ./block { Block, block_rows, strip_count }
import ./format { Format }
import ./kernel { Target, multiply_blocks }
import ./matrix { Matrix }
import ./operand { Operand, fill_all }
import ./passes { Pass, scheme_for }
import ./request { Summary }

// With this many strips of rows, there's no need to look elsewhere for work to share.
const enough_strips = 8

// A product that's shared by its depth has up to this many partial sums.
const max_partial_sums = 16

type Side { rows: Size, format: Format }
type Job { left: Side, right: Side, depth: Size, slabs: Size, passes: List<Pass> }

// `a` and `b` describe the operands before the right one was transposed. The product is computed
// modulo 2^64, so the request has to have been admitted.
pub fn multiply(left: any Operand, a: Summary, right: any Operand, b: Summary) -> Matrix {
  (rows, depth, columns) = (a.rows, a.columns, b.columns)
  if rows == 0 or depth == 0 or columns == 0 or a.range.is_zero() or b.range.is_zero() {
    return matrix.zeros(rows, columns)
  }

  scheme = scheme_for(a.range, b.range, depth)
  job = Job {
    left: Side { rows, format: scheme.left },
    right: Side { rows: columns, format: scheme.right },
    depth,
    slabs: scheme.left.slab_count(depth),
    passes: scheme.passes,
  }

  (down, across) = (strip_count(rows), strip_count(columns))
  entries = if max(down, across) < min(job.slabs, enough_strips) {
    by_depth(job, left, right)
  } else if down < min(across, enough_strips) and rows <= depth / 4 {
    with_blocks(job, left, job.left, lefts => by_columns(job, lefts, right))
  } else {
    with_blocks(job, right, job.right, rights => by_rows(job, left, rights))
  }

  Matrix { rows, columns, entries }
}

// Each core packs a strip of the left operand, and computes those rows of the product.
fn by_rows(job: Job, left: any Operand, rights: [Block]) -> List<Int> {
  stride = job.right.rows
  var out = List.filled(job.left.rows * stride, 0)
  out.parallel_chunks(block_rows * stride, (start, edit band) => {
    var scratch = Block {}
    for slab in 0..job.slabs {
      with_block(job, left, job.left, start / stride / block_rows, slab, edit scratch, xs => {
        for strip in 0..strip_count(stride) {
          at = strip * job.slabs + slab
          next = rights[
            if at + job.slabs < rights.size { at + job.slabs } else { (slab + 1) % job.slabs }
          ]
          target = Target { stride, is_blank: slab == 0 }
          multiply_blocks(xs, rights[at], next, job.passes, target, edit band[strip * block_rows..])
        }
      })
    }
  })

  out
}

// A core can't write to columns of a shared list, so each strip's go in a list of their own first.
// That's why this is only for products that are small beside their right operand.
fn by_columns(job: Job, lefts: [Block], right: any Operand) -> List<Int> {
  pieces = parallel.filled_by(strip_count(job.right.rows), strip => {
    stride = min(job.right.rows - strip * block_rows, block_rows)
    var piece = List.filled(job.left.rows * stride, 0), scratch = Block {}
    for slab in 0..job.slabs {
      with_block(job, right, job.right, strip, slab, edit scratch, ys => {
        for down in 0..strip_count(job.left.rows) {
          xs = lefts[down * job.slabs + slab]
          target = Target { stride, is_blank: slab == 0 }
          multiply_blocks(xs, ys, xs, job.passes, target, edit piece[down * block_rows * stride..])
        }
      })
    }

    piece
  })

  var out = List<Int>()
  out.reserve_exact(job.left.rows * job.right.rows)
  for row in 0..job.left.rows {
    for piece in pieces { out.extend(piece.chunk(row, piece.size / job.left.rows)) }
  }

  out
}

// Each core packs some slabs of both operands, and adds up a small product of its own. The partial
// sums can't overflow, as `no_sum_overflows` shows.
fn by_depth(job: Job, left: any Operand, right: any Operand) -> List<Int> {
  stride = job.right.rows
  parts = min(job.slabs, max_partial_sums)
  var sums = parallel.filled_by(parts, part => {
    var sum = List.filled(job.left.rows * stride, 0)
    var scratch = Block {}, rights = List.filled(strip_count(stride), Block {})
    for slab in part * job.slabs / parts..(part + 1) * job.slabs / parts {
      for down in 0..strip_count(job.left.rows) {
        with_block(job, left, job.left, down, slab, edit scratch, xs => {
          for across in 0..rights.size {
            ys = if right.ready(job.right.format) is some(blocks) {
              blocks[across * job.slabs + slab]
            } else {
              if down == 0 {
                right.fill(job.right.format, across, slab, edit rights[across])
              }

              rights[across]
            }

            corner = (down * stride + across) * block_rows
            multiply_blocks(
              xs,
              ys,
              ys,
              job.passes,
              Target { stride, is_blank: false },
              edit sum[corner..],
            )
          }
        })
      }
    }

    sum
  })

  var out = sums.pop() else panic("there's a slab")
  for sum in sums {
    for i in 0..out.size { out[i] += sum[i] }
  }

  out
}

// Lends all of an operand's blocks, and makes them first if they aren't ready.
inline fn with_blocks<R: Owned>(
  job: Job,
  operand: any Operand,
  side: Side,
  use: fn([Block]) -> R,
) -> R {
  var made = List<Block>()
  ready = operand.ready(side.format)
  if ready is none { made = fill_all(operand, side.format, side.rows, job.depth) }
  use(ready else made[..])
}

// Lends one block, and makes it in `scratch` if it isn't ready.
inline fn with_block(
  job: Job,
  operand: any Operand,
  side: Side,
  strip: Size,
  slab: Size,
  edit scratch: Block,
  use: fn(Block),
) {
  if operand.ready(side.format) is some(blocks) { return use(blocks[strip * job.slabs + slab]) }
  operand.fill(side.format, strip, slab, edit scratch)
  use(scratch)
}
