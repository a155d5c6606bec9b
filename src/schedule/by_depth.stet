// Shares a deep product by its depth, with no copy of a whole operand.

part of schedule

// Each core packs some slabs of both operands, and adds up a small product of its own. The partial
// sums can't overflow, as `no_sum_overflows` shows.
fn by_depth(job: Job, left: any Operand, right: any Operand) -> List<Int> {
  proved require job.has_left(left) and job.has_right(right)
  claim result.size == job.left.rows * job.right.rows and job.has_entries(result, 0)

  count = min(job.slabs, max_partial_sums)
  add_up(job, parallel.filled_by(count, number => multiply_slabs(job, left, right, number, count)))
}

fn Job.first_slab(self, number: Size, count: Size) -> Size { number * @slabs / count }

fn multiply_slabs(
  job: Job,
  left: any Operand,
  right: any Operand,
  number: Size,
  count: Size,
) -> List<Int> {
  proved require job.has_left(left) and job.has_right(right) and number < count <= job.slabs
  claim job.is_nth_partial_sum(result, number, count)

  patch = Patch { stride: job.right.rows, first_slab: job.first_slab(number, count) }
  end = job.first_slab(number + 1, count)
  prove patch.first_slab < end <= job.slabs

  var sum = List.filled(job.left.rows * patch.stride, 0)
  var scratch = Block {}, made = List.filled(strip_count(job.right.rows), Block {})
  for slab in patch.first_slab..end {
    ready = right.ready(job.right.format)
    if ready is none { fill_slab(right, job.right.format, slab, edit made) }
    rights = if ready is some(blocks) { blocks[slab..] } else { made[..] }
    spacing: Size = if ready is none { 1 } else { job.slabs }
    proof if ready is some(blocks) { slab_of(blocks, job.operands.ys, job.right.format, slab) }

    for down in 0..strip_count(job.left.rows) {
      prepare_block(left, job.left.format, down, slab, edit scratch)
      xs = block_of(job, left, job.left.format, down, slab, scratch)
      job.add_across(xs, rights, spacing, down, slab, patch, edit sum)
    }

    proof slab_is_done(job, sum, patch, slab, strip_count(job.left.rows))
  }

  sum
}

fn fill_slab(operand: any Operand, format: Format, slab: Size, edit blocks: [Block]) {
  spec grid = operand.entries()

  proved require operand.can_fill(format)
    and slab < slabs_in(grid, format)
    and blocks.size == (grid.rows + block_rows - 1) / block_rows
  claim is_slab(blocks, 1, grid, format, slab)

  for strip, edit block in blocks { operand.fill(format, strip, slab, edit block) }
}

fn add_up(job: Job, take partial_sums: List<List<Int>>) -> List<Int> {
  spec count = (old partial_sums).size

  proved require count > 0
    and every number, sum in partial_sums { job.is_nth_partial_sum(sum, number, count) }
  claim result.size == job.left.rows * job.right.rows and job.has_entries(result, 0)

  var sums = take partial_sums
  prove every number, sum in sums {
    job.is_partial_sum(sum, job.first_slab(number, count), job.first_slab(number + 1, count))
  }

  var out = sums.pop() else panic("there's a slab")
  spec last = job.first_slab(count - 1, count)
  for number, sum in sums {
    invariant out.size == job.left.rows * job.right.rows
    invariant every n in 0..out.size {
      out[n] == Int.wrap(
        job.nth_sum(n, job.slabs)
          - job.nth_sum(n, last)
          + job.nth_sum(n, job.first_slab(number, count))
      )
    }

    for i in 0..out.size { out[i] += sum[i] }
  }

  out
}
