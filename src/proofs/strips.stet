// Why the kernel's strips make up a piece of the plain product.

part of schedule

spec fn is_ready_or_copied(operand: any Operand, format: Format, copied: [Block]) -> Bool {
  operand.is_ready(format) or are_blocks(copied, operand.entries(), format)
}

proof fn zeros_make_a_piece(entries: [Int], piece: Piece, xs: Grid, ys: Grid) {
  require are_dots_zero(xs, ys), piece.is_cut_from(xs.rows, ys.rows)
  require entries.size == piece.rows * piece.columns, every entry in entries { entry == 0 }
  claim piece.has_dots(entries, xs, ys)
}

// The piece's first few columns are finished.
spec fn Job.has_piece(self, entries: [Int], piece: Piece, columns: Int) -> Bool {
  entries.size == piece.rows * piece.columns and every n in 0..entries.size {
    (i, j) = (row_of(n, piece.columns), column_of(n, piece.columns))
    j >= columns or entries[n] == Int.wrap(@sum(piece.top + i, piece.left + j, @slabs))
  }
}

proof fn all_slabs_make_a_piece(job: Job, entries: [Int], piece: Piece) {
  spec xs = job.operands.xs
  spec ys = job.operands.ys

  require job.has_piece(entries, piece, piece.columns), piece.columns > 0

  claim piece.has_dots(entries, xs, ys)

  prove every n in 0..entries.size {
    (i, j) = (piece.top + row_of(n, piece.columns), piece.left + column_of(n, piece.columns))
    job.sum(i, j, job.slabs) == dot(xs, ys, i, j, xs.columns)
  }
}

proof fn band_is_in_a_piece(job: Job, piece: Piece, n: Size, size: Int) {
  spec strip = piece.top / block_rows + n
  spec band_size = block_rows * piece.columns

  require are_strips(piece.top, piece.rows, job.left.rows), piece.columns == job.right.rows
  require n * block_rows < piece.rows,
    size == min(band_size, piece.rows * piece.columns - n * band_size)

  claim job.is_band(strip, size)
    and job.band_start(strip) == piece.top * piece.columns + n * band_size
}

proof fn rows_make_a_piece(job: Job, entries: [Int], piece: Piece) {
  require piece.left == 0,
    piece.columns == job.right.rows,
    entries.size == piece.rows * piece.columns
  require job.has_entries(entries, piece.top * piece.columns)
  claim job.has_piece(entries, piece, piece.columns)

  prove every n in 0..entries.size {
    entries[n] == Int.wrap(
      job.sum(piece.top + row_of(n, piece.columns), column_of(n, piece.columns), job.slabs)
    )
  } by {
    position_is(piece.top + row_of(n, piece.columns), column_of(n, piece.columns), piece.columns)
  }
}

proof fn strip_is_placed(
  job: Job,
  strip: [Int],
  number: Int,
  piece: Piece,
  first: Int,
  before: [Int],
  out: [Int],
) {
  spec width = min(piece.columns - first, block_rows)

  require job.is_piece(strip, number),
    number * block_rows == piece.left + first,
    0 <= first < piece.columns
  require are_strips(piece.left, piece.columns, job.right.rows),
    piece.top == 0,
    piece.rows == job.left.rows
  require job.has_piece(before, piece, first),
    matrix.is_placed(strip, piece.rows, width, piece.columns, first, before, out)

  claim job.has_piece(out, piece, first + block_rows)

  prove width == min(job.right.rows - number * block_rows, block_rows)
}
