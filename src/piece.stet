// A large scaled product is made a piece at a time, so that it never holds all of its 64-bit sums.

import ./block { block_rows }
import ./entry { Entry }
import ./flat { column_of, position_adds_up, positions_of_row, row_of }
import ./grid { Grid }
import ./matrix { Matrix }
import ./product { dot, partial_sum }
import ./request { Admission }
import ./routes
import ./view { View }

// Some of a product's rows and columns, from (top, left) on.
pub data Piece { top: Size = 0, left: Size = 0, rows: Size, columns: Size }

// The entries are its dot products, modulo 2^64.
pub spec fn Piece.has_dots(self, entries: [Int], xs: Grid, ys: Grid) -> Bool {
  opaque

  entries.size == @rows * @columns and every n in 0..entries.size {
    entries[n] == Int.wrap(
      dot(xs, ys, @top + row_of(n, @columns), @left + column_of(n, @columns), xs.columns)
    )
  }
}

// A product is cut along its longer side, so a piece has all of its columns or all of its rows.
pub fn is_cut_by_rows(rows: Size, columns: Size) -> Bool { rows >= columns }

// It's some whole strips of the longer side.
pub spec fn Piece.is_cut_from(self, rows: Int, columns: Int) -> Bool {
  opaque

  claim if result {
    @rows > 0
      and @columns > 0
      and @top + @rows <= rows
      and @left + @columns <= columns
      and @top % block_rows == 0
      and @left % block_rows == 0
      and if rows >= columns {
        @left == 0 and @columns == columns
      } else {
        @top == 0 and @rows == rows
      }
  }

  @rows > 0
    and @columns > 0
    and if rows >= columns {
      are_strips(@top, @rows, rows) and @left == 0 and @columns == columns
    } else {
      are_strips(@left, @columns, columns) and @top == 0 and @rows == rows
    }
}

pub spec fn are_strips(start: Int, length: Int, whole: Int) -> Bool {
  start % block_rows == 0
    and start + length <= whole
    and (length % block_rows == 0 or start + length == whole)
}

// Where a piece's sums come from. Each source also has a method `sums`. That isn't a member, since
// the prover then finds a circle among the claims, by way of `Operand.fill`.
pub trait Source {
  // The operands, with the right one transposed.
  spec xs(self) -> Grid
  spec ys(self) -> Grid
}

// Multiplies parts of two views, each time by the route that suits them.
pub type Views<A: Entry, B: Entry> {
  left: View<A>,
  right: View<B>,
  admission: Admission,
  turned: ProofOnly<Grid>,
}
  claim @admission.covers(@left.grid(), @right.grid()) and @turned.is_transpose_of(@right.grid())

pub fn views_of<A: Entry, B: Entry>(
  left: View<A>,
  right: View<B>,
  admission: Admission,
) -> Views<A, B> {
  proved require admission.covers(left.grid(), right.grid())
  claim result.xs() == left.grid() and result.ys() == right.transposed().grid()

  Views { left, right, admission, turned: proof_only(right.transposed().grid()) }
}

pub Views<A: Entry, B: Entry> is Source {
  spec fn xs(self) -> Grid { @left.grid() }
  spec fn ys(self) -> Grid { @turned }
}

// Returns that piece of the plain product.
pub fn Views.sums(self, piece: Piece) -> Matrix {
  proved require piece.is_cut_from(@xs().rows, @ys().rows)
  claim result.rows == piece.rows and result.columns == piece.columns
  claim piece.has_dots(result.entries, @xs(), @ys())

  depth = @admission.depth()
  left = @left.part(piece.top, 0, piece.rows, depth)
  right = @right.part(0, piece.left, depth, piece.columns)
  sums = routes.multiply(left, right, @admission.for_parts(piece.rows, depth, piece.columns), none)
  proof parts_make_a_piece(sums, left.grid(), right.grid(), piece, @xs(), @right.grid(), @ys())
  sums
}

proof fn parts_make_a_piece(
  sums: Matrix,
  left: Grid,
  right: Grid,
  piece: Piece,
  xs: Grid,
  unturned: Grid,
  ys: Grid,
) {
  require sums.is_product(left, right), sums.rows == piece.rows, sums.columns == piece.columns > 0
  require left.is_part_of(xs, piece.top, 0), right.is_part_of(unturned, 0, piece.left)
  require ys.is_transpose_of(unturned), left.columns == right.rows == xs.columns, right.rows >= 0
  require piece.left + piece.columns <= ys.rows
  claim piece.has_dots(sums.entries, xs, ys)

  prove every n in 0..sums.entries.size {
    sums.entries[n] == dot(
      xs,
      ys,
      piece.top + row_of(n, piece.columns),
      piece.left + column_of(n, piece.columns),
      xs.columns,
    )
  } by {
    (i, j) = (row_of(n, piece.columns), column_of(n, piece.columns))
    positions_of_row(piece.rows, piece.columns, sums.entries.size)
    prove sums.entries[n] == partial_sum(left, right, i, j, xs.columns)
    prove every depth in 0..xs.columns + 1 {
      partial_sum(left, right, i, j, depth) == dot(xs, ys, piece.top + i, piece.left + j, depth)
    }
  }
}
