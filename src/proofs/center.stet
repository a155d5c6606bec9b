// Why wrapped terms take the zero points off exactly.

part of center

// The dot product of two rows, with the zero points taken from their entries.
pub spec fn centered_dot(xs: Grid, ys: Grid, settings: Scaling, i: Int, j: Int, depth: Int) -> Int {
  claim result == range_list(0, depth)
    .sum(k => (xs.at(i, k) - settings.left_zero) * (ys.at(j, k) - settings.right_zero))

  if depth <= 0 { return 0 }
  centered_dot(xs, ys, settings, i, j, depth - 1)
    + (xs.at(i, depth - 1) - settings.left_zero) * (ys.at(j, depth - 1) - settings.right_zero)
}

pub spec fn holds_centered_dots(xs: Grid, ys: Grid, settings: Scaling) -> Bool {
  opaque

  every i in 0..xs.rows {
    every j in 0..ys.rows {
      Accumulator.bits64.holds(centered_dot(xs, ys, settings, i, j, xs.columns))
    }
  }
}

spec fn term(grid: Grid, row: Int, other_zero: Int) -> Int {
  opaque

  claim if other_zero == 0 or grid.columns == 0 { result == 0 }

  Int.wrap(row_total(grid, row, grid.columns) * other_zero)
}

pub spec fn are_terms(terms: [Int], grid: Grid, top: Int, other_zero: Int) -> Bool {
  opaque

  every i in 0..terms.size { terms[i] == term(grid, top + i, other_zero) }
}

// What `center` makes of sum n.
pub spec fn with_terms(
  sums: [Int],
  row_terms: [Int],
  column_terms: [Int],
  depth: Int,
  settings: Scaling,
  n: Int,
) -> Int {
  sum = sums.get(n) else 0
  if settings.left_zero == 0 and settings.right_zero == 0 { return sum }

  row_term = row_terms.get(row_of(n, column_terms.size)) else 0
  column_term = column_terms.get(column_of(n, column_terms.size)) else 0
  Int.wrap(sum + settings.left_zero * settings.right_zero * depth - row_term - column_term)
}

proof fn chunks_start_strips(start: Int, height: Int) {
  require height > 0, height % block_rows == 0, start >= 0, start % height == 0
  claim start % block_rows == 0
}

proof fn totals_make_terms(totals: [Int], terms: [Int], grid: Grid, top: Int, other_zero: Int) {
  require are_row_sums(totals, grid, top, grid.columns), terms.size == totals.size
  require every i in 0..terms.size { terms[i] == Int.wrap(totals[i] * other_zero) }
  claim every i in 0..terms.size { terms[i] == term(grid, top + i, other_zero) }
}

proof fn dot_expands(xs: Grid, ys: Grid, settings: Scaling, i: Int, j: Int, depth: Int) {
  require depth >= 0
  decreases depth
  claim centered_dot(xs, ys, settings, i, j, depth)
    == dot(xs, ys, i, j, depth)
      + settings.left_zero * settings.right_zero * depth
      - row_total(xs, i, depth) * settings.right_zero
      - row_total(ys, j, depth) * settings.left_zero

  if depth > 0 { dot_expands(xs, ys, settings, i, j, depth - 1) }
}

pub proof fn centering_is_exact(
  sums: [Int],
  row_terms: [Int],
  column_terms: [Int],
  piece: Piece,
  xs: Grid,
  ys: Grid,
  settings: Scaling,
) {
  require piece.has_dots(sums, xs, ys),
    holds_centered_dots(xs, ys, settings),
    xs.columns == ys.columns >= 0
  require piece.top + piece.rows <= xs.rows,
    piece.left + piece.columns <= ys.rows,
    piece.columns > 0
  require row_terms.size == piece.rows, are_terms(row_terms, xs, piece.top, settings.right_zero)
  require column_terms.size == piece.columns,
    are_terms(column_terms, ys, piece.left, settings.left_zero)

  claim every n in 0..sums.size {
    with_terms(sums, row_terms, column_terms, xs.columns, settings, n) == centered_dot(
      xs,
      ys,
      settings,
      piece.top + row_of(n, piece.columns),
      piece.left + column_of(n, piece.columns),
      xs.columns,
    )
  } by {
    (i, j) = (piece.top + row_of(n, piece.columns), piece.left + column_of(n, piece.columns))
    positions_of_row(piece.rows, piece.columns, sums.size)
    dot_expands(xs, ys, settings, i, j, xs.columns)
  }
}

// Ranges that pass the test for overflow leave every sum within 64 bits.
pub proof fn centered_dots_fit(xs: Grid, ys: Grid, a: Range, b: Range, settings: Scaling) {
  require xs.is_within(a), ys.is_within(b), xs.columns == ys.columns >= 0
  require xs.rows <= 0 or ys.rows <= 0 or holds_centered(a, b, xs.columns, zero_points_of(settings))
  claim holds_centered_dots(xs, ys, settings)

  (p, q, depth) = (settings.left_zero, settings.right_zero, xs.columns)
  zeros = zero_points_of(settings)
  (least, most) = (corners_of(a, b, zeros).least, corners_of(a, b, zeros).most)
  prove every i in 0..xs.rows {
    every j in 0..ys.rows {
      Accumulator.bits64.holds(centered_dot(xs, ys, settings, i, j, depth))
    }
  } by {
    prove every k in 0..depth { least <= (xs.at(i, k) - p) * (ys.at(j, k) - q) <= most } by {
      product_is_between_corners(a, b, zeros, xs.at(i, k), ys.at(j, k))
    }

    sum_bounds(range_list(0, depth), k => (xs.at(i, k) - p) * (ys.at(j, k) - q), least, most)
    centered_corners_fit(a, b, depth, zeros)
  }
}
