// Gives a large scaled product its sums from the kernel. Every piece uses all of the shorter side's
// operand, so that's packed just once, and the other one a strip at a time.

part of schedule

// There's no job if every sum is zero, and no copy if the shorter side's blocks are ready.
pub type Strips<L: Operand, R: Operand> {
  left: read L,
  right: read R,
  job: Job?,
  copied: List<Block>,
}

// Takes what `multiply` does, for a product that isn't empty.
pub fn strips_of<L: Operand, R: Operand>(
  left: L,
  a: Summary,
  right: R,
  b: Summary,
) -> Strips<L, R> {
  if has_only_zeros(a, b) { return Strips { left, right, job: none, copied: [] } }

  job = job_for(a, b, proof_only(left.entries()), proof_only(right.entries()))
  copied = if is_cut_by_rows(a.rows, b.columns) {
    copy_unless_ready(right, job.right, job.depth)
  } else {
    copy_unless_ready(left, job.left, job.depth)
  }

  Strips { left, right, job, copied }
}

// Says whether `strips_of` would take too much memory, as it can if a view's rows overlap.
pub fn is_too_deep_for_strips(
  left: any Operand,
  a: Summary,
  right: any Operand,
  b: Summary,
) -> Bool {
  if has_only_zeros(a, b) { return false }

  job = job_for(a, b, proof_only(left.entries()), proof_only(right.entries()))
  job.is_too_deep_to_copy(if is_cut_by_rows(a.rows, b.columns) { job.right } else { job.left })
}

fn has_only_zeros(a: Summary, b: Summary) -> Bool {
  a.columns == 0 or a.range.is_zero() or b.range.is_zero()
}

fn copy_unless_ready(operand: any Operand, side: Side, depth: Size) -> List<Block> {
  if operand.ready(side.format) is none {
    fill_all(operand, side.format, side.rows, depth)
  } else {
    []
  }
}

pub Strips<L: Operand, R: Operand> is Source {
  fn sums(self, piece: Piece) -> Matrix {
    job = @job else return matrix.zeros(piece.rows, piece.columns)
    entries = if is_cut_by_rows(job.left.rows, job.right.rows) {
      piece_of_rows(job, @left, @right.ready(job.right.format) else @copied[..], piece)
    } else {
      piece_of_columns(job, @left.ready(job.left.format) else @copied[..], @right, piece)
    }

    Matrix { rows: piece.rows, columns: piece.columns, entries }
  }
}

fn piece_of_rows(job: Job, left: any Operand, rights: [Block], piece: Piece) -> List<Int> {
  var out = List.filled(piece.rows * piece.columns, 0)
  for n in 0..strip_count(piece.rows) {
    edit band = out.chunk_up_to(n, block_rows * piece.columns)
    multiply_band(job, left, piece.top / block_rows + n, rights, edit band)
  }

  out
}

fn piece_of_columns(job: Job, lefts: [Block], right: any Operand, piece: Piece) -> List<Int> {
  var out = List.filled(piece.rows * piece.columns, 0), strip = List<Int>()
  for first in 0..piece.columns by block_rows {
    strip = multiply_columns(job, lefts, right, (piece.left + first) / block_rows, strip)
    width = min(piece.columns - first, block_rows)
    for i in 0..piece.rows {
      out[i * piece.columns + first..][..width].copy_from(strip.chunk(i, width))
    }
  }

  out
}
