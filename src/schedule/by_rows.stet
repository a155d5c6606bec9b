// Shares a product by its rows, which is the usual way.

part of schedule

// Each core packs a strip of the left operand, and computes those rows of the product.
fn by_rows(job: Job, left: any Operand, rights: [Block]) -> List<Int> {
  proved require job.has_left(left) and are_blocks(rights, job.operands.ys, job.right.format)
  claim result.size == job.left.rows * job.right.rows and job.has_entries(result, 0)

  band_size = block_rows * job.right.rows
  var (out, bands) = early_bands(job, left, rights)
  out.parallel_chunks(band_size, (start, edit band) => {
    invariant every n in 0..min(start, out.size) { out[n] == job.entry(n) }

    strip = start / band_size
    proof band_is_placed(job, strip, start, band.size, out.size)
    if strip < bands.size {
      band.copy_from(bands[strip])
    } else {
      multiply_band(job, left, strip, rights, edit band)
    }
  })

  out
}

// The runtime clears a new list of under 2 MB on one core, which takes about 0.1 ms a megabyte.
fn is_slow_to_clear(entries: Size) -> Bool { 1 << 15 <= entries < 1 << 18 }

// Returns a cleared product. If that's slow, the first bands are computed meanwhile, in lists of
// their own.
fn early_bands(job: Job, left: any Operand, rights: [Block]) -> (List<Int>, List<List<Int>>) {
  proved require job.has_left(left) and are_blocks(rights, job.operands.ys, job.right.format)
  claim result.0.size == job.left.rows * job.right.rows
  claim every strip, band in result.1 { job.has_entries(band, job.band_start(strip)) }

  size = job.left.rows * job.right.rows
  early = if is_slow_to_clear(size) { job.left.rows / block_rows / 3 } else { 0 }
  with_pieces(size, early, strip => whole_band(job, left, strip, rights))
}

fn whole_band(job: Job, left: any Operand, strip: Size, rights: [Block]) -> List<Int> {
  proved require job.has_left(left) and are_blocks(rights, job.operands.ys, job.right.format)
  proved require strip * block_rows + block_rows <= job.left.rows
  claim job.has_entries(result, job.band_start(strip))

  var band = List.filled(block_rows * job.right.rows, 0)
  multiply_band(job, left, strip, rights, edit band)
  band
}

fn multiply_band(job: Job, left: any Operand, strip: Size, rights: [Block], edit band: [Int]) {
  proved require job.has_left(left) and are_blocks(rights, job.operands.ys, job.right.format)
  proved require job.is_band(strip, band.size)
  claim job.has_entries(band, job.band_start(strip))

  patch = Patch { down: strip, stride: job.right.rows }
  var scratch = Block {}
  for slab in 0..job.slabs {
    invariant job.has_added(band, patch, slab, strip, 0)

    proof slab_of(rights, job.operands.ys, job.right.format, slab)
    prepare_block(left, job.left.format, strip, slab, edit scratch)
    xs = block_of(job, left, job.left.format, strip, slab, scratch)
    job.add_across(xs, rights[slab..], job.slabs, strip, slab, patch, edit band)
  }

  proof band_is_done(job, band, strip)
}
