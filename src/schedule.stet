// Chooses how to share the blocks of a product among the cores. Each way has a file in schedule/.

part schedule/job, schedule/by_rows, schedule/by_columns, schedule/by_bands, schedule/by_depth
part schedule/strips, proofs/schedule, proofs/strips

import parallel
import ./accumulator { Range }
import ./block { Block, block_rows, strip_count }
import ./flat { column_of, position_is, positions_from, positions_of_row, row_of }
import ./format { Format, left_format, right_format }
import ./grid { Grid }
import ./kernel { Band, Target, multiply_blocks }
import ./matrix { Matrix }
import ./memory {
  Packing, band_batch_bytes, batch_strips, column_batch_bytes, max_partial_sums, sum_bytes,
  usual_cores,
}
import ./operand { Operand, are_blocks, can_give, fill_all, has_block, is_block, slabs_in }
import ./passes { Pass, Scheme, scheme_for }
import ./piece { Piece, Source, are_strips, is_cut_by_rows }
import ./product { dot, holds_dots }
import ./request { Summary }
import ./proofs/slabs { Meeting, Operands }
import ./totals

// With this many strips of rows, there's no need to look elsewhere for work to share.
const enough_strips = 8

// A short product is cut into bands once it has this many entries.
const min_banded_entries = 1 << 18

// The range holds the operand's entries, and it can be read in any format that a scheme may ask for
// in place of its own.
spec fn is_readable(operand: any Operand, range: Range, own: Format) -> Bool {
  operand.entries().is_within(range)
    and (range.is_zero() or every format: Format {
      if format.planes() <= 4 and own.can_become(format) { can_give(operand, format) }
    })
}

// The summaries describe the operands, which the kernel can read.
pub spec fn are_operands(left: any Operand, a: Summary, right: any Operand, b: Summary) -> Bool {
  (xs, ys) = (left.entries(), right.entries())
  xs.rows == a.rows
    and ys.rows == b.columns
    and xs.columns == ys.columns == a.columns
    and is_readable(left, a.range, left_format(a.range))
    and is_readable(right, b.range, right_format(b.range))
}

// `a` and `b` describe the operands before the right one was transposed.
pub fn multiply(left: any Operand, a: Summary, right: any Operand, b: Summary) -> Matrix {
  spec xs = left.entries()
  spec ys = right.entries()

  proved require are_operands(left, a, right, b) and holds_dots(:bits64, xs, ys)
  claim result.has_dots(xs, ys)

  (rows, columns) = (a.rows, b.columns)
  if rows == 0 or columns == 0 { return matrix.zeros(rows, columns) }
  if has_only_zeros(a, b) {
    proof dots_are_zero(xs, ys, a.range, b.range)
    return matrix.zeros(rows, columns)
  }

  job = job_for(a, b, proof_only(xs), proof_only(ys))
  entries = share_out(job, left, right)
  proof all_slabs_make_the_product(job, entries)
  Matrix { rows, columns, entries }
}

fn has_only_zeros(a: Summary, b: Summary) -> Bool {
  a.columns == 0 or a.range.is_zero() or b.range.is_zero()
}

fn share_out(job: Job, left: any Operand, right: any Operand) -> List<Int> {
  proved require job.has_left(left) and job.has_right(right)
  claim result.size == job.left.rows * job.right.rows and job.has_entries(result, 0)

  (lefts, rights) = (left.ready(job.left.format), right.ready(job.right.format))
  match job.sharing(is_left_ready: lefts is not none, is_right_ready: rights is not none) {
    :by_rows => {
      if rights is some(blocks) { return by_rows(job, left, blocks) }
      by_rows(job, left, fill_all(right, job.right.format))
    }
    :by_columns => {
      if lefts is some(blocks) { return by_columns(job, blocks, right) }
      by_columns(job, fill_all(left, job.left.format), right)
    }
    :by_bands => {
      if lefts is some(blocks) { return by_bands(job, blocks, right) }
      by_bands(job, fill_all(left, job.left.format), right)
    }
    :by_depth => by_depth(job, left, right)
  }
}

// Sharing by rows needs all of the right operand's blocks, and by columns or by bands all of the
// left one's. Sharing by depth needs neither.
type Sharing = by_rows | by_columns | by_bands | by_depth

// An operand is ready if it's kept in the format that the job reads.
inline fn Job.sharing(self, is_left_ready: Bool, is_right_ready: Bool) -> Sharing {
  (down, across) = (strip_count(@left.rows), strip_count(@right.rows))
  is_short = down < enough_strips

  // It has more slabs to share than strips.
  if max(down, across) < min(@slabs, enough_strips) { return :by_depth }

  // The product is small beside its right operand, so it can afford to be gathered from pieces.
  if is_short and down < across and @left.rows <= @depth / 4 {
    return if is_left_ready or @can_copy(@left) { :by_columns } else { :by_depth }
  }

  if is_short and (@needs_bands() or (not is_right_ready and @needs_batches())) { return :by_bands }
  if is_right_ready or @can_copy(@right) { :by_rows } else { :by_depth }
}

fn Job.can_copy(self, packing: Packing) -> Bool {
  packing.copy_bytes(@depth) <= memory.max_copy_bytes(@left, @right)
}

// It's large, and whole strips of its rows wouldn't keep the cores busy.
fn Job.needs_bands(self) -> Bool {
  i128(@left.rows) * @right.rows >= min_banded_entries
    and band_rows(@left.rows) < min(@left.rows, block_rows)
}

// A packed copy of all of its right operand would take more than even the larger kind of batch.
fn Job.needs_batches(self) -> Bool {
  strip_count(@right.rows) > batch_strips(column_batch_bytes, @right.strip_bytes(@depth))
}
