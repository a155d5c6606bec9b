// Makes a scaled product's entries from a plain product's sums. A large one is cut into pieces
// along its longer side, and each core scales a piece's sums while they're still in its cache.

import parallel
import ./block { block_rows }
import ./center { center, terms }
import ./entry { Entry }
import ./factor { Factor }
import ./matrix { Matrix }
import ./narrow { narrow }
import ./piece { Piece, Source, is_cut_by_rows }
import ./request { Summary }
import ./scaling { Scaling }
import ./schedule { strips_of }

// A product with this many entries is large. A smaller one's sums take under 2 MB.
const min_large_entries = 1 << 18

// A piece has about this many entries, unless a single strip has more.
const piece_entries = 1 << 15

// A wide product's pieces are made in batches of about this many entries, but enough to share.
const batch_entries = 1 << 21
const min_batch = 8

pub fn is_large(a: Summary, b: Summary) -> Bool { i128(a.rows) * b.columns >= min_large_entries }

// Scales all of a plain product at once. Here and below, the right operand is transposed.
pub fn whole<O: Entry>(
  take sums: Matrix,
  left: any Factor,
  right: any Factor,
  settings: Scaling,
) -> Matrix<O> {
  (rows, columns) = (sums.rows, sums.columns)
  if rows == 0 or columns == 0 { return Matrix { rows, columns, entries: [] } }

  row_terms = terms(left, 0, rows, settings.right_zero)
  column_terms = terms(right, 0, columns, settings.left_zero)
  center(edit sums.entries, row_terms, column_terms, left.shape().1, settings)
  narrow<O>(sums, Piece { rows, columns }, settings)
}

pub fn by_strips<O: Entry>(
  left: any Factor,
  a: Summary,
  right: any Factor,
  b: Summary,
  settings: Scaling,
) -> Matrix<O> {
  in_pieces<O>(strips_of(left, a, right, b), left, right, settings)
}

pub fn in_pieces<O: Entry>(
  source: any Source,
  left: any Factor,
  right: any Factor,
  settings: Scaling,
) -> Matrix<O> {
  (rows, columns) = (left.shape().0, right.shape().0)
  var out = List.filled(rows * columns, O.zero)
  if is_cut_by_rows(rows, columns) {
    by_rows(source, left, right, settings, edit out)
  } else {
    by_columns(source, left, right, settings, edit out)
  }

  Matrix { rows, columns, entries: out }
}

// Returns how much of the longer side a piece takes.
fn piece_length(shorter_side: Size) -> Size {
  max(piece_entries / shorter_side / block_rows, 1) * block_rows
}

fn by_rows<O: Entry>(
  source: any Source,
  left: any Factor,
  right: any Factor,
  settings: Scaling,
  edit out: [O],
) {
  (columns, depth) = right.shape()
  column_terms = terms(right, 0, columns, settings.left_zero)
  out.parallel_chunks(piece_length(columns) * columns, (start, edit band) => {
    piece = Piece { top: start / columns, rows: band.size / columns, columns }
    var sums = source.sums(piece)
    row_terms = terms(left, piece.top, piece.rows, settings.right_zero)
    center(edit sums.entries, row_terms, column_terms, depth, settings)
    band.copy_from(narrow<O>(sums, piece, settings).entries)
  })
}

// A core can't write to columns of a shared list, so the pieces go in lists of their own first.
fn by_columns<O: Entry>(
  source: any Source,
  left: any Factor,
  right: any Factor,
  settings: Scaling,
  edit out: [O],
) {
  (rows, depth) = left.shape()
  (columns, width) = (right.shape().0, piece_length(rows))
  row_terms = terms(left, 0, rows, settings.right_zero)
  batch_width = max(batch_entries / rows / width, min_batch) * width
  for first in 0..columns by batch_width {
    pieces = parallel.filled_by(min(columns - first, batch_width).ceil_div(width), n => {
      start = first + n * width
      piece = Piece { left: start, rows, columns: min(columns - start, width) }
      var sums = source.sums(piece)
      column_terms = terms(right, piece.left, piece.columns, settings.left_zero)
      center(edit sums.entries, row_terms, column_terms, depth, settings)
      narrow<O>(sums, piece, settings)
    })

    gather(pieces, first, width, columns, edit out)
  }
}

// The pieces are `width` apart, from column `first` on.
fn gather<O: Entry>(pieces: [Matrix<O>], first: Size, width: Size, columns: Size, edit out: [O]) {
  out.parallel_chunks(columns, (start, edit row) => {
    for n, piece in pieces {
      entries = piece.entries.chunk(start / columns, piece.columns)
      row[first + n * width..][..piece.columns].copy_from(entries)
    }
  })
}
