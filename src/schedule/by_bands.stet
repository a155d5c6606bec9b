// Shares a short, wide product by bands of its rows, and goes through its columns in batches.

part of schedule

// Each core takes a band of a strip's rows. The right operand is packed a batch of strips at a
// time, which stays in the cache while the bands read it.
fn by_bands(
  job: Job,
  lefts: [Block],
  right: any Operand,
  bytes: Size = band_batch_bytes,
) -> List<Int> {
  proved require are_blocks(lefts, job.operands.xs, job.left.format) and job.has_right(right)
  claim result.size == job.left.rows * job.right.rows and job.has_entries(result, 0)

  (format, strips) = (job.right.format, strip_count(job.right.rows))
  batch = batch_strips(bytes, job.right.strip_bytes(job.depth))
  var out = List.filled(job.left.rows * job.right.rows, 0), made = List<Block>()
  for first in 0..strips by batch {
    // The earlier batches' columns are finished.
    invariant job.has_columns(out, 0, first, 0)

    end = min(first + batch, strips)
    if right.ready(format) is some(blocks) {
      proof batch_of(job, blocks, first, end)
      rights = blocks[first * job.slabs..end * job.slabs]
      multiply_batch(job, lefts, rights, first, end, edit out)
    } else {
      fill_batch(job, right, first, end, edit made)
      multiply_batch(job, lefts, made, first, end, edit out)
    }
  }

  out
}

// Returns the tallest bands that give no core over a quarter more than its share of the rows, or
// else the shortest. Each band reads all of the right operand, so fewer are better.
fn band_rows(rows: Size) -> Size {
  claim result is 8 | 16 | 32 | 64

  for height in [Size(64), 32, 16] {
    round = usual_cores * height
    busiest = rows / round * height + min(rows % round, height)
    if usual_cores * busiest <= rows + rows / 4 { return height }
  }

  8
}

// Packs the right operand's strips from `first` to `end`, in the last batch's memory.
fn fill_batch(job: Job, right: any Operand, first: Size, end: Size, edit blocks: List<Block>) {
  spec ys = job.operands.ys

  proved require right.entries() == ys and right.can_fill(job.right.format)
  proved require job.has_strips(first, end)
  claim job.is_batch(blocks, first, end)

  (format, slabs) = (job.right.format, job.slabs)
  blocks.grow_to((end - first) * slabs, Block {})
  blocks.truncate((end - first) * slabs)
  blocks.parallel_each((i, edit block) => {
    invariant every n in 0..i {
      is_block(blocks[n], ys, format, first + row_of(n, slabs), column_of(n, slabs))
    }

    prove row_of(i, slabs) == i / slabs and column_of(i, slabs) == i % slabs
    prove i / slabs < end - first
    right.fill(format, first + i / slabs, i % slabs, edit block)
  })
}

// Computes the product's columns for the strips from `first` to `end`, which `rights` has.
fn multiply_batch(
  job: Job,
  lefts: [Block],
  rights: [Block],
  first: Size,
  end: Size,
  edit out: [Int],
) {
  proved require are_blocks(lefts, job.operands.xs, job.left.format)
  proved require job.has_strips(first, end) and job.is_batch(rights, first, end)
  proved require out.size == job.left.rows * job.right.rows and job.has_columns(out, 0, first, 0)
  claim job.has_columns(out, 0, end, 0)

  (height, columns) = (band_rows(job.left.rows), job.right.rows)
  out.parallel_chunks(height * columns, (start, edit entries) => {
    invariant every n in 0..out.size {
      job.has_slabs(out[n], n, if n < start { end } else { first }, 0)
    }

    (top, rows) = (start / columns, entries.size / columns)
    proof band_is_in_a_strip(job, start, entries.size, height)
    band = Band { top: top % block_rows, rows }
    multiply_strips(job, lefts, top / block_rows, band, rights, first, end, edit entries)
  })
}

// Multiplies a band of the left operand's strip `down` by a batch of the right one's strips.
fn multiply_strips(
  job: Job,
  lefts: [Block],
  down: Size,
  band: Band,
  rights: [Block],
  first: Size,
  end: Size,
  edit entries: [Int],
) {
  spec start = (down * block_rows + band.top) * job.right.rows
  spec is_up_to_date = job.has_columns(old entries, start, first, 0)

  proved require are_blocks(lefts, job.operands.xs, job.left.format)
  proved require job.has_strips(first, end) and job.is_batch(rights, first, end)
  proved require job.has_band(down, band, entries.size)
  claim if is_up_to_date { job.has_columns(entries, start, end, 0) }

  for across in first..end {
    invariant if is_up_to_date { job.has_columns(entries, start, across, 0) }

    for slab in 0..job.slabs {
      invariant if is_up_to_date { job.has_columns(entries, start, across, slab) }

      proof position_is(down, slab, job.slabs)
      proof position_is(across - first, slab, job.slabs)
      at = (across - first) * job.slabs + slab
      if rights.get(at + 1) is some(next) { prefetch(next) }

      (xs, ys) = (lefts[down * job.slabs + slab], rights[at])
      proof blocks_meet(job, xs, ys, down, across, slab)
      spec before = entries
      target = Target { stride: job.right.rows, is_blank: slab == 0 }
      multiply_blocks(xs, band, ys, job.passes, target, edit entries[across * block_rows..])
      proof if is_up_to_date {
        band_is_added(job, xs, band, ys, down, across, slab, before, entries)
      }
    }
  }
}

// A band spends too little time on a block to wait for it, and another core may have packed it.
fn prefetch(block: Block) {
  for step in 0..block.steps.size { block.steps.prefetch(step) }
}
