// Makes a scaled product's entries from a plain product's sums. A large one is cut into pieces
// along its longer side, and each core scales a piece's sums while they're still in its cache.

part proofs/scaled_schedule

import ./accumulator { Accumulator, holds_centered }
import ./block { block_rows }
import ./center {
  are_terms, center, centered_dot, centered_dots_fit, centering_is_exact, holds_centered_dots,
  terms,
}
import ./entry { Entry }
import ./flat {
  chunk_has_whole_rows, column_of, position_adds_up, position_is, positions_from, positions_of_row,
  row_of,
}
import ./grid { Grid }
import ./matrix { Matrix }
import ./memory { batch_pieces, is_large, piece_strips }
import ./narrow { covers, is_narrowed, narrow }
import ./operand { Operand }
import ./piece { Views, Piece, Source, are_strips, is_cut_by_rows }
import ./product
import ./request { Summary }
import ./scaling { Scaling }
import ./schedule { Strips, are_operands, is_too_deep_for_strips, strips_of }
import ./steps { are_good, scaled_entry, zero_points_of }

// A product that's too deep for strips takes less memory whole, or from its views. Here and below,
// the right operand is transposed.
pub fn suits_strips(left: any Operand, a: Summary, right: any Operand, b: Summary) -> Bool {
  proved require are_operands(left, a, right, b)
  claim if result { a.rows > 0 and b.columns > 0 }

  is_large(a.rows, b.columns) and not is_too_deep_for_strips(left, a, right, b)
}

// Scales all of a plain product at once.
pub fn whole<O: Entry>(
  take sums: Matrix,
  left: any Operand,
  right: any Operand,
  settings: Scaling,
) -> Matrix<O> {
  spec task = Task { xs: left.entries(), ys: right.entries(), settings }

  proved require is_sound<O>(task) and task.has_sums(sums)
  claim is_done(result, task)

  (rows, columns) = (sums.rows, sums.columns)
  if rows == 0 or columns == 0 { return Matrix { rows, columns, entries: [] } }

  row_terms = terms(left, 0, rows, settings.right_zero)
  column_terms = terms(right, 0, columns, settings.left_zero)
  piece = Piece { rows, columns }
  proof product_is_a_piece(sums, task)
  scaled = finish<O>(
    sums,
    piece,
    row_terms,
    column_terms,
    left.shape().columns,
    settings,
    proof_only(task),
  )
  proof rows_are_in_order(scaled, piece, task, 0)
  scaled
}

// Takes the piece's plain sums, and the zero points' terms for its rows and its columns.
fn finish<O: Entry>(
  take sums: Matrix,
  piece: Piece,
  row_terms: [Int],
  column_terms: [Int],
  depth: Size,
  settings: Scaling,
  task: ProofOnly<Task>,
) -> Matrix<O> {
  proved require is_sound<O>(task)
    and identical(task.settings, settings)
    and task.xs.columns == depth
  proved require task.has_piece(piece) and piece.has_dots(sums.entries, task.xs, task.ys)
  proved require sums.rows == row_terms.size == piece.rows
    and sums.columns == column_terms.size == piece.columns
  proved require are_terms(row_terms, task.xs, piece.top, settings.right_zero)
    and are_terms(column_terms, task.ys, piece.left, settings.left_zero)
  claim is_piece(result, piece, task)

  proof centering_is_exact(sums.entries, row_terms, column_terms, piece, task.xs, task.ys, settings)
  center(edit sums.entries, row_terms, column_terms, depth, settings)
  narrow<O>(sums, piece, settings)
}

pub fn by_strips<O: Entry>(
  left: any Operand,
  a: Summary,
  right: any Operand,
  b: Summary,
  settings: Scaling,
) -> Matrix<O> {
  spec task = Task { xs: left.entries(), ys: right.entries(), settings }

  proved require is_sound<O>(task)
    and a.rows > 0
    and b.columns > 0
    and are_operands(left, a, right, b)
  claim is_done(result, task)

  strips = strips_of(left, a, right, b)
  scaler = scaler_of(strips, left, right, settings, O.zero)
  assemble<O>(scaler.cut, proof_only(task), number => scale_strips(scaler, number))
}

pub fn by_views<O: Entry>(
  views: Views<any Entry, any Entry>,
  left: any Operand,
  right: any Operand,
  settings: Scaling,
) -> Matrix<O> {
  spec task = Task { xs: left.entries(), ys: right.entries(), settings }

  proved require is_sound<O>(task) and task.is_from(views)
  claim is_done(result, task)

  scaler = scaler_of(views, left, right, settings, O.zero)
  assemble<O>(scaler.cut, proof_only(task), number => scale_views(scaler, number))
}

// All but the last of the pieces take `length` of the product's longer side.
type Cut { rows: Size, columns: Size, length: Size, pieces: Size }

fn cut_of(rows: Size, columns: Size) -> Cut {
  claim result.is_for(rows, columns)

  length = piece_strips(min(rows, columns)) * block_rows
  Cut { rows, columns, length, pieces: max(rows, columns).ceil_div(length) }
}

fn Cut.piece(self, number: Size) -> Piece {
  proved require @is_for(@rows, @columns) and number < @pieces
  claim result.is_cut_from(@rows, @columns) and @is_nth(result, number)

  start = number * @length
  if is_cut_by_rows(@rows, @columns) {
    Piece { top: start, rows: min(@rows - start, @length), columns: @columns }
  } else {
    Piece { left: start, rows: @rows, columns: min(@columns - start, @length) }
  }
}

// What the cores share. `shared_terms` are the zero points' terms for the shorter side, and `zero`
// only fixes the output type.
type Scaler<S: Source, L: Operand, R: Operand, O: Entry> {
  source: read S,
  left: read L,
  right: read R,
  settings: read Scaling,
  cut: Cut,
  shared_terms: List<Int>,
  zero: O,
  task: ProofOnly<Task>,
}
  claim is_sound<O>(@task) and identical(@task.settings, @settings) and @task.is_from(@source)
  claim @left.entries() == @task.xs and @right.entries() == @task.ys
  claim @cut.is_for(@task.xs.rows, @task.ys.rows) and @task.has_shared_terms(@shared_terms)

fn scaler_of<S: Source, L: Operand, R: Operand, O: Entry>(
  source: S,
  left: L,
  right: R,
  settings: Scaling,
  zero: O,
) -> Scaler<S, L, R, O> {
  spec task = Task { xs: left.entries(), ys: right.entries(), settings }

  proved require is_sound<O>(task) and task.is_from(source)
  claim identical(result.task, task)

  (rows, columns) = (left.shape().rows, right.shape().rows)
  shared_terms = if is_cut_by_rows(rows, columns) {
    terms(right, 0, columns, settings.left_zero)
  } else {
    terms(left, 0, rows, settings.right_zero)
  }

  cut = cut_of(rows, columns)
  Scaler { source, left, right, settings, cut, shared_terms, zero, task: proof_only(task) }
}

// Parallel loops call this and the next, so they have no `proved require`. One would have the
// prover read all the code that they call, which takes many minutes.
fn scale_strips<L: Operand, R: Operand, O: Entry>(
  scaler: Scaler<Strips<L, R>, L, R, O>,
  number: Size,
) -> Matrix<O> {
  require number < scaler.cut.pieces
  claim is_nth_piece(result, number, scaler.cut, scaler.task)

  piece = scaler.cut.piece(number)
  scaler.scale(scaler.source.sums(piece), piece, proof_only(number))
}

fn scale_views<A: Entry, B: Entry, L: Operand, R: Operand, O: Entry>(
  scaler: Scaler<Views<A, B>, L, R, O>,
  number: Size,
) -> Matrix<O> {
  require number < scaler.cut.pieces
  claim is_nth_piece(result, number, scaler.cut, scaler.task)

  piece = scaler.cut.piece(number)
  scaler.scale(scaler.source.sums(piece), piece, proof_only(number))
}

fn Scaler.scale(self, take sums: Matrix, piece: Piece, number: ProofOnly<Size>) -> Matrix<O> {
  proved require piece.is_cut_from(@cut.rows, @cut.columns) and @cut.is_nth(piece, number)
  proved require sums.rows == piece.rows
    and sums.columns == piece.columns
    and piece.has_dots(sums.entries, @task.xs, @task.ys)
  claim is_nth_piece(result, number, @cut, @task)

  depth = @left.shape().columns
  scaled = if is_cut_by_rows(@cut.rows, @cut.columns) {
    row_terms = terms(@left, piece.top, piece.rows, @settings.right_zero)
    finish<O>(sums, piece, row_terms, @shared_terms, depth, @settings, @task)
  } else {
    column_terms = terms(@right, piece.left, piece.columns, @settings.left_zero)
    finish<O>(sums, piece, @shared_terms, column_terms, depth, @settings, @task)
  }

  proof piece_is_nth(scaled, piece, @cut, number, @task)
  scaled
}

// Makes each piece by its number, and puts them together.
fn assemble<O: Entry>(
  cut: Cut,
  task: ProofOnly<Task>,
  make: pure fn(Size) -> Matrix<O>,
) -> Matrix<O> {
  proved require cut.is_for(task.xs.rows, task.ys.rows)
  proved require every n in 0..cut.pieces {
    if make(n) returns piece { is_nth_piece(piece, n, cut, task) }
  }

  claim is_done(result, task)

  var out = List.filled(cut.rows * cut.columns, O.zero)
  if is_cut_by_rows(cut.rows, cut.columns) {
    by_rows(cut, task, make, edit out)
  } else {
    by_columns(cut, task, make, edit out)
  }

  Matrix { rows: cut.rows, columns: cut.columns, entries: out }
}

fn by_rows<O: Entry>(
  cut: Cut,
  task: ProofOnly<Task>,
  make: pure fn(Size) -> Matrix<O>,
  edit out: [O],
) {
  proved require cut.is_for(task.xs.rows, task.ys.rows) and cut.rows >= cut.columns
  proved require out.size == cut.rows * cut.columns
  proved require every n in 0..cut.pieces {
    if make(n) returns piece { is_nth_piece(piece, n, cut, task) }
  }

  claim has_entries(out, 0, task)

  band_size = cut.length * cut.columns
  out.parallel_chunks(band_size, (start, edit band) => {
    invariant every n in 0..min(start, out.size) { out[n].value() == nth_entry<O>(task, n) }

    scaled = make(start / band_size)
    proof band_is_in_order(scaled, start / band_size, cut, task, start)
    band.copy_from(scaled.entries)
  })
}

// A core can't write to columns of a shared list, so the pieces go in lists of their own first.
fn by_columns<O: Entry>(
  cut: Cut,
  task: ProofOnly<Task>,
  make: pure fn(Size) -> Matrix<O>,
  edit out: [O],
) {
  proved require cut.is_for(task.xs.rows, task.ys.rows) and cut.rows < cut.columns
  proved require out.size == cut.rows * cut.columns
  proved require every n in 0..cut.pieces {
    if make(n) returns piece { is_nth_piece(piece, n, cut, task) }
  }

  claim has_entries(out, 0, task)

  var first: Size = 0
  while first < cut.pieces {
    // The earlier batches' columns are finished.
    invariant first <= cut.pieces and has_pieces(out, task, cut, first)
    decreases cut.pieces - first

    var pieces = cut.blank_batch<O>(first)
    pieces.parallel_each((i, edit piece) => {
      invariant every n in 0..i { is_nth_piece(pieces[n], first + n, cut, task) }

      piece = make(first + i)
    })

    gather(pieces, cut, first, task, edit out)
    first += pieces.size
  }

  proof pieces_make_the_product(out, task, cut)
}

// Returns a place for each piece of the batch that starts with number `first`.
fn Cut.blank_batch<O: Entry>(self, first: Size) -> List<Matrix<O>> {
  require first < @pieces
  claim 0 < result.size <= @pieces - first

  size = min(@pieces - first, batch_pieces(@rows, @length, entry.bytes_of<O>()))
  List.filled(size, Matrix<O> { rows: 0, columns: 0, entries: [] })
}

// Takes the pieces from number `first` on.
fn gather<O: Entry>(
  pieces: [Matrix<O>],
  cut: Cut,
  first: Size,
  task: ProofOnly<Task>,
  edit out: [O],
) {
  proved require cut.is_for(task.xs.rows, task.ys.rows)
    and cut.rows < cut.columns
    and out.size == task.xs.rows * task.ys.rows
  proved require every n, piece in pieces { is_nth_piece(piece, first + n, cut, task) }
  proved require has_pieces(out, task, cut, first)
  claim has_pieces(out, task, cut, first + pieces.size)

  columns = cut.columns
  spec end = (first + pieces.size) * cut.length
  out.parallel_chunks(columns, (start, edit row) => {
    // The earlier rows have this batch's columns too.
    invariant every n in 0..out.size {
      has_entry(out[n], n, task, if n < start { end } else { first * cut.length })
    }

    proof chunk_has_whole_rows(start, row.size, 1, task.xs.rows, columns)
    gather_row(pieces, cut, first, start / columns, task, edit row)
  })
}

fn gather_row<O: Entry>(
  pieces: [Matrix<O>],
  cut: Cut,
  first: Size,
  i: Size,
  task: ProofOnly<Task>,
  edit row: [O],
) {
  spec start = i * task.ys.rows
  spec is_up_to_date = has_columns(old row, start, task, first * cut.length)

  proved require cut.is_for(task.xs.rows, task.ys.rows) and cut.rows < cut.columns
  proved require row.size == task.ys.rows and i < task.xs.rows
  proved require every n, piece in pieces { is_nth_piece(piece, first + n, cut, task) }
  claim if is_up_to_date {
    has_columns(row, start, task, (first + pieces.size) * cut.length)
  }

  for n, piece in pieces {
    invariant if is_up_to_date { has_columns(row, start, task, (first + n) * cut.length) }

    spec before = row
    row[(first + n) * cut.length..][..piece.columns].copy_from(
      piece.entries.chunk(i, piece.columns)
    )
    proof if is_up_to_date {
      row_gains_a_piece(before, row, piece, first + n, cut, i, task)
    }
  }
}
