// A large scaled product is made a piece at a time, so that it never holds all of its 64-bit sums.

import ./accumulator { Accumulator }
import ./entry { Entry }
import ./flat { column_of, row_of }
import ./grid { Grid }
import ./matrix { Matrix }
import ./product { dot }
import ./request { Summary }
import ./routes
import ./view { View }

// Some of a product's rows and columns, from (top, left) on.
pub data Piece { top: Size = 0, left: Size = 0, rows: Size, columns: Size }

// The entries are its dot products, modulo 2^64.
pub spec fn Piece.has_dots(self, entries: [Int], xs: Grid, ys: Grid) -> Bool {
  opaque

  entries.size == @rows * @columns and every n in 0..entries.size {
    entries[n] == Int.wrap(
      dot(xs, ys, @top + row_of(n, @columns), @left + column_of(n, @columns), xs.columns)
    )
  }
}

// A product is cut along its longer side, so a piece has all of its columns or all of its rows.
pub fn is_cut_by_rows(rows: Size, columns: Size) -> Bool { rows >= columns }

// Where a piece's sums come from.
pub trait Source {
  // Returns that piece of the plain product, which has to be made of whole strips.
  sums(self, piece: Piece) -> Matrix uses nothing
}

// Multiplies parts of two views, each time by the route that suits them.
pub data Parts<A: Entry, B: Entry> {
  left: View<A>,
  a: Summary,
  right: View<B>,
  b: Summary,
  chosen: Accumulator,
}

pub Parts<A: Entry, B: Entry> is Source {
  fn sums(self, piece: Piece) -> Matrix {
    xs = @left.part(piece.top, 0, piece.rows, @a.columns)
    ys = @right.part(0, piece.left, @b.rows, piece.columns)
    (a, b) = (Summary { ..@a, rows: piece.rows }, Summary { ..@b, columns: piece.columns })
    routes.multiply(xs, a, ys, b, @chosen, none)
  }
}
