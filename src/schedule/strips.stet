// Gives a large scaled product its sums from the kernel. Every piece uses all of the shorter side's
// operand, so that's packed just once, and the other one a strip at a time.

part of schedule

// There's no job if every sum is zero, and no copy if the shorter side's blocks are ready.
pub type Strips<L: Operand, R: Operand> {
  left: read L,
  right: read R,
  job: Job?,
  copied: List<Block>,
}
  claim if @job is some(job) {
    job.has_left(@left)
      and job.has_right(@right)
      and if job.left.rows >= job.right.rows {
        is_ready_or_copied(@right, job.right.format, @copied)
      } else {
        is_ready_or_copied(@left, job.left.format, @copied)
      }
  } else {
    are_dots_zero(@left.entries(), @right.entries())
  }

// Takes what `multiply` does, for a product that isn't empty.
pub fn strips_of<L: Operand, R: Operand>(
  left: L,
  a: Summary,
  right: R,
  b: Summary,
) -> Strips<L, R> {
  proved require a.rows > 0 and b.columns > 0 and are_operands(left, a, right, b)
  claim result.xs() == left.entries() and result.ys() == right.entries()

  if has_only_zeros(a, b) {
    proof dots_are_zero(left.entries(), right.entries(), a.range, b.range)
    return Strips { left, right, job: none, copied: [] }
  }

  job = job_for(a, b, proof_only(left.entries()), proof_only(right.entries()))
  copied = if is_cut_by_rows(a.rows, b.columns) {
    copy_unless_ready(right, job.right.format)
  } else {
    copy_unless_ready(left, job.left.format)
  }

  Strips { left, right, job, copied }
}

// Says whether `strips_of` would make too large a copy. It may copy a view, or a kept operand whose
// panels aren't in the format that this partner needs.
pub fn is_too_deep_for_strips(
  left: any Operand,
  a: Summary,
  right: any Operand,
  b: Summary,
) -> Bool {
  proved require a.rows > 0 and b.columns > 0 and are_operands(left, a, right, b)

  if has_only_zeros(a, b) { return false }

  job = job_for(a, b, proof_only(left.entries()), proof_only(right.entries()))
  (packing, is_ready) = if is_cut_by_rows(a.rows, b.columns) {
    (job.right, right.ready(job.right.format) is not none)
  } else {
    (job.left, left.ready(job.left.format) is not none)
  }

  not is_ready and packing.copy_bytes(job.depth) > memory.max_scaled_copy_bytes(job.left, job.right)
}

fn copy_unless_ready(operand: any Operand, format: Format) -> List<Block> {
  proved require can_give(operand, format)
  claim is_ready_or_copied(operand, format, result)

  if operand.ready(format) is none { fill_all(operand, format) } else { [] }
}

pub Strips<L: Operand, R: Operand> is Source {
  spec fn xs(self) -> Grid { @left.entries() }
  spec fn ys(self) -> Grid { @right.entries() }
}

// Returns that piece of the plain product.
pub fn Strips.sums(self, piece: Piece) -> Matrix {
  proved require piece.is_cut_from(@xs().rows, @ys().rows)
  claim result.rows == piece.rows and result.columns == piece.columns
  claim piece.has_dots(result.entries, @xs(), @ys())

  job = @job else {
    zeros = matrix.zeros(piece.rows, piece.columns)
    proof zeros_make_a_piece(zeros.entries, piece, @xs(), @ys())
    return zeros
  }

  entries = if is_cut_by_rows(job.left.rows, job.right.rows) {
    piece_of_rows(job, @left, @right.ready(job.right.format) else @copied[..], piece)
  } else {
    piece_of_columns(job, @left.ready(job.left.format) else @copied[..], @right, piece)
  }

  proof all_slabs_make_a_piece(job, entries, piece)
  Matrix { rows: piece.rows, columns: piece.columns, entries }
}

fn piece_of_rows(job: Job, left: any Operand, rights: [Block], piece: Piece) -> List<Int> {
  proved require job.has_left(left) and are_blocks(rights, job.operands.ys, job.right.format)
  proved require are_strips(piece.top, piece.rows, job.left.rows)
    and piece.left == 0
    and piece.columns == job.right.rows
  claim job.has_piece(result, piece, piece.columns)

  var out = List.filled(piece.rows * piece.columns, 0)
  for n in 0..strip_count(piece.rows) {
    invariant out.size == piece.rows * piece.columns
    invariant every k in 0..min(n * (block_rows * piece.columns), out.size) {
      out[k] == job.entry(piece.top * piece.columns + k)
    }

    strip = piece.top / block_rows + n
    edit band = out.chunk_up_to(n, block_rows * piece.columns)
    proof band_is_in_a_piece(job, piece, n, band.size)
    multiply_band(job, left, strip, rights, edit band)
  }

  proof rows_make_a_piece(job, out, piece)
  out
}

fn piece_of_columns(job: Job, lefts: [Block], right: any Operand, piece: Piece) -> List<Int> {
  proved require are_blocks(lefts, job.operands.xs, job.left.format) and job.has_right(right)
  proved require are_strips(piece.left, piece.columns, job.right.rows)
    and piece.top == 0
    and piece.rows == job.left.rows
    and piece.columns > 0
  claim job.has_piece(result, piece, piece.columns)

  var out = List.filled(piece.rows * piece.columns, 0), strip = List<Int>()
  for first in 0..piece.columns by block_rows {
    invariant first % block_rows == 0 and job.has_piece(out, piece, first)

    number = (piece.left + first) / block_rows
    strip = multiply_columns(job, lefts, right, number, strip)
    width = min(piece.columns - first, block_rows)
    spec before = out
    matrix.place(strip, piece.rows, width, piece.columns, first, edit out)
    proof strip_is_placed(job, strip, number, piece, first, before, out)
  }

  out
}
