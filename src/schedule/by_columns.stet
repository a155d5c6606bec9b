// Shares a short, deep product by its columns.

part of schedule

// A core can't write to columns of a shared list, so each strip's go in a list of their own first,
// a batch at a time. That copy is why this is only for products that are small beside their right
// operand.
fn by_columns(
  job: Job,
  lefts: [Block],
  right: any Operand,
  bytes: Size = column_batch_bytes,
) -> List<Int> {
  proved require are_blocks(lefts, job.operands.xs, job.left.format) and job.has_right(right)
  claim result.size == job.left.rows * job.right.rows and job.has_entries(result, 0)

  (rows, strips) = (job.left.rows, strip_count(job.right.rows))
  batch = min(batch_strips(bytes, sum_bytes * rows * block_rows), strips)
  var (out, pieces) = with_pieces(
    rows * job.right.rows,
    batch,
    strip => multiply_columns(job, lefts, right, strip, []),
  )
  gather(job, pieces, 0, edit out)

  for first in batch..strips by batch {
    // The earlier batches' columns are finished.
    invariant job.has_columns(out, 0, first, 0)

    refill_pieces(job, lefts, right, first, min(first + batch, strips), edit pieces)
    gather(job, pieces, first, edit out)
  }

  out
}

// Computes the pieces for the strips from `first` to `end`, in the last batch's memory.
fn refill_pieces(
  job: Job,
  lefts: [Block],
  right: any Operand,
  first: Size,
  end: Size,
  edit pieces: List<List<Int>>,
) {
  proved require are_blocks(lefts, job.operands.xs, job.left.format) and job.has_right(right)
  proved require job.has_strips(first, end)
  claim pieces.size == end - first and job.has_pieces(pieces, first)

  pieces.grow_to(end - first, [])
  pieces.truncate(end - first)
  pieces.parallel_each((i, edit piece) => {
    invariant every n in 0..i { job.is_piece(pieces[n], first + n) }

    piece = multiply_columns(job, lefts, right, first + i, replace(edit piece, []))
  })
}

// Returns the product's columns for one strip of the right operand, in the spare list if that fits.
fn multiply_columns(
  job: Job,
  lefts: [Block],
  right: any Operand,
  strip: Size,
  take spare: List<Int>,
) -> List<Int> {
  proved require are_blocks(lefts, job.operands.xs, job.left.format) and job.has_right(right)
  proved require strip * block_rows < job.right.rows
  claim job.is_piece(result, strip)

  patch = Patch { across: strip, stride: min(job.right.rows - strip * block_rows, block_rows) }
  size = job.left.rows * patch.stride
  var piece = if spare.size == size { spare } else { List.filled(size, 0) }, scratch = Block {}
  for slab in 0..job.slabs {
    prepare_block(right, job.right.format, strip, slab, edit scratch)
    ys = block_of(job, right, job.right.format, strip, slab, scratch)
    job.add_down(lefts, ys, slab, patch, edit piece)
  }

  piece
}

// Multiplies all of a slab's left blocks by one right block.
fn Job.add_down(self, lefts: [Block], ys: Block, slab: Size, patch: Patch, edit out: [Int]) {
  proved require are_blocks(lefts, @operands.xs, @left.format)
    and is_block(ys, @operands.ys, @right.format, patch.across, slab)
  proved require patch.down == 0
    and patch.first_slab == 0
    and slab < @slabs
    and @fits(patch, out.size)
  proved require patch.stride == min(@right.rows - patch.across * block_rows, block_rows)
  proved require @has_added(out, patch, slab, 0, patch.across)
  claim @has_added(out, patch, slab + 1, 0, patch.across)

  for down in 0..strip_count(@left.rows) {
    proof position_is(down, slab, @slabs)
    @add_blocks(lefts[down * @slabs + slab], ys, down, patch.across, slab, patch, edit out)
  }

  proof slab_is_done(self, out, patch, slab, strip_count(@left.rows))
}

// The pieces are for the strips from `first` on.
fn gather(job: Job, pieces: [List<Int>], first: Size, edit out: [Int]) {
  proved require job.has_pieces(pieces, first) and out.size == job.left.rows * job.right.rows
  proved require job.has_columns(out, 0, first, 0)
  claim job.has_columns(out, 0, first + pieces.size, 0)

  columns = job.right.rows
  out.parallel_chunks(columns, (start, edit row) => {
    // The earlier rows have this batch's columns too.
    invariant every n in 0..out.size {
      job.has_slabs(out[n], n, if n < start { first + pieces.size } else { first }, 0)
    }

    gather_row(job, pieces, first, start / columns, edit row)
  })
}

inline fn gather_row(job: Job, pieces: [List<Int>], first: Size, number: Size, edit row: [Int]) {
  spec start = number * job.right.rows
  spec is_up_to_date = job.has_columns(old row, start, first, 0)

  proved require job.has_pieces(pieces, first)
    and row.size == job.right.rows
    and number < job.left.rows
  claim if is_up_to_date { job.has_columns(row, start, first + pieces.size, 0) }

  for i, piece in pieces {
    invariant if is_up_to_date { job.has_strips_of_row(row, start, first + i) }

    strip = first + i
    width = min(row.size - strip * block_rows, block_rows)
    proof row_of_a_piece(job, piece, strip, number)
    row[strip * block_rows..][..width].copy_from(piece.chunk(number, width))
  }
}
