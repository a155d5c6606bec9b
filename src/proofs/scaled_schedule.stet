// Why the pieces of a scaled product give each entry its five steps.

part of scaled_schedule

// A scaled product's operands, with the right one transposed, and its settings.
pub spec data Task { xs: Grid, ys: Grid, settings: Scaling }

// Its request was admitted.
pub spec fn is_sound<O: Entry>(task: Task) -> Bool {
  opaque

  claim if result { task.xs.columns == task.ys.columns >= 0 }

  task.xs.columns == task.ys.columns >= 0
    and are_good<O>(task.settings, task.xs.rows, task.ys.rows)
    and holds_centered_dots(task.xs, task.ys, task.settings)
}

pub spec fn Task.has_sums(self, sums: Matrix) -> Bool { sums.has_dots(@xs, @ys) }

pub spec fn Task.is_from(self, source: any Source) -> Bool {
  source.xs() == @xs and source.ys() == @ys and @xs.rows > 0 and @ys.rows > 0
}

spec fn Task.has_piece(self, piece: Piece) -> Bool {
  piece.top + piece.rows <= @xs.rows
    and piece.left + piece.columns <= @ys.rows
    and piece.columns > 0
}

spec fn entry_at<O: Entry>(task: Task, i: Int, j: Int) -> Int {
  opaque

  scaled_entry<O>(
    task.settings,
    centered_dot(task.xs, task.ys, task.settings, i, j, task.xs.columns),
    i,
    j,
  )
}

// Counts through the entries in row-major order.
pub spec fn nth_entry<O: Entry>(task: Task, n: Int) -> Int {
  opaque

  entry_at<O>(task, row_of(n, task.ys.rows), column_of(n, task.ys.rows))
}

// They're the product's entries from number `start` on.
spec fn has_entries<O: Entry>(entries: [O], start: Int, task: Task) -> Bool {
  every n in 0..entries.size { entries[n].value() == nth_entry<O>(task, start + n) }
}

pub spec fn is_done<O: Entry>(product: Matrix<O>, task: Task) -> Bool {
  opaque

  product.rows == task.xs.rows
    and product.columns == task.ys.rows
    and has_entries(product.entries, 0, task)
}

spec fn Task.has_shared_terms(self, shared: [Int]) -> Bool {
  if @xs.rows >= @ys.rows {
    shared.size == @ys.rows and are_terms(shared, @ys, 0, @settings.left_zero)
  } else {
    shared.size == @xs.rows and are_terms(shared, @xs, 0, @settings.right_zero)
  }
}

spec fn Cut.is_for(self, rows: Int, columns: Int) -> Bool {
  opaque

  claim if result {
    @rows == rows > 0 and @columns == columns > 0 and @length > 0
  }

  @rows == rows > 0
    and @columns == columns > 0
    and @length > 0
    and @length % block_rows == 0
    and @pieces * @length - @length < max(rows, columns) <= @pieces * @length
}

spec fn Cut.is_nth(self, piece: Piece, number: Int) -> Bool {
  opaque

  (start, length) = if @rows >= @columns {
    (piece.top, piece.rows)
  } else {
    (piece.left, piece.columns)
  }

  start == number * @length and length == min(max(@rows, @columns) - start, @length)
}

// The product has its first few pieces, or all of them if there are fewer.
spec fn has_pieces<O: Entry>(out: [O], task: Task, cut: Cut, count: Int) -> Bool {
  opaque

  claim if count == 0 and task.ys.rows > 0 { result }

  has_columns(out, 0, task, count * cut.length)
}

spec fn is_piece<O: Entry>(scaled: Matrix<O>, piece: Piece, task: Task) -> Bool {
  opaque

  claim if result {
    scaled.rows == piece.rows and scaled.columns == piece.columns
  }

  scaled.rows == piece.rows
    and scaled.columns == piece.columns
    and every n in 0..scaled.entries.size {
      scaled.entries[n].value() == entry_at<O>(
        task,
        piece.top + row_of(n, piece.columns),
        piece.left + column_of(n, piece.columns),
      )
    }
}

spec fn is_nth_piece<O: Entry>(scaled: Matrix<O>, number: Int, cut: Cut, task: Task) -> Bool {
  opaque

  start = number * cut.length
  length = min(max(cut.rows, cut.columns) - start, cut.length)
  0 <= start < max(cut.rows, cut.columns)
    and if cut.rows >= cut.columns {
      is_piece(scaled, Piece { top: start, rows: length, columns: cut.columns }, task)
    } else {
      is_piece(scaled, Piece { left: start, rows: cut.rows, columns: length }, task)
    }
}

// The product's entry n is finished if it's before this column.
spec fn has_entry<O: Entry>(entry: O, n: Int, task: Task, end: Int) -> Bool {
  column_of(n, task.ys.rows) >= end or entry.value() == nth_entry<O>(task, n)
}

// That holds of these entries, which are the product's from number `start` on.
spec fn has_columns<O: Entry>(entries: [O], start: Int, task: Task, end: Int) -> Bool {
  every n in 0..entries.size { has_entry(entries[n], start + n, task, end) }
}

proof fn product_is_a_piece(sums: Matrix, task: Task) {
  require task.has_sums(sums), sums.columns > 0
  claim Piece { rows: sums.rows, columns: sums.columns }.has_dots(sums.entries, task.xs, task.ys)
}

proof fn rows_are_in_order<O: Entry>(scaled: Matrix<O>, piece: Piece, task: Task, start: Int) {
  require is_piece(scaled, piece, task), piece.left == 0, piece.columns == task.ys.rows > 0
  require start == piece.top * piece.columns
  claim every n in 0..scaled.entries.size {
    scaled.entries[n].value() == nth_entry<O>(task, start + n)
  }
}

proof fn band_is_in_order<O: Entry>(
  scaled: Matrix<O>,
  number: Int,
  cut: Cut,
  task: Task,
  start: Int,
) {
  require is_nth_piece(scaled, number, cut, task), cut.is_for(task.xs.rows, task.ys.rows)
  require cut.rows >= cut.columns, start == number * (cut.length * cut.columns)
  claim every n in 0..scaled.entries.size {
    scaled.entries[n].value() == nth_entry<O>(task, start + n)
  }

  piece = Piece { top: number * cut.length, rows: scaled.rows, columns: cut.columns }
  rows_are_in_order(scaled, piece, task, start)
}

proof fn piece_is_nth<O: Entry>(
  scaled: Matrix<O>,
  piece: Piece,
  cut: Cut,
  number: Int,
  task: Task,
) {
  require is_piece(scaled, piece, task),
    cut.is_nth(piece, number),
    piece.is_cut_from(cut.rows, cut.columns)
  claim is_nth_piece(scaled, number, cut, task)
}

proof fn pieces_make_the_product<O: Entry>(out: [O], task: Task, cut: Cut) {
  require cut.is_for(task.xs.rows, task.ys.rows),
    task.ys.rows > 0,
    has_pieces(out, task, cut, cut.pieces)
  claim has_entries(out, 0, task)
}

proof fn row_gains_a_piece<O: Entry>(
  before: [O],
  row: [O],
  piece: Matrix<O>,
  number: Int,
  cut: Cut,
  i: Int,
  task: Task,
) {
  spec width = cut.length
  spec left = number * width
  spec start = i * task.ys.rows

  require is_nth_piece(piece, number, cut, task),
    0 <= i < task.xs.rows,
    row.size == before.size == task.ys.rows
  require cut.is_for(task.xs.rows, task.ys.rows), cut.rows < cut.columns
  require has_columns(before, start, task, left)
  require every j in 0..row.size {
    if j < left { row[j].value() == before[j].value() }
  }

  require every j in 0..row.size {
    if left <= j < left + piece.columns {
      piece.entries.get(i * piece.columns + j - left) is some(entry)
        and row[j].value() == entry.value()
    }
  }

  claim has_columns(row, start, task, (number + 1) * width)

  prove every j in 0..row.size { has_entry(row[j], start + j, task, left + width) } by {
    if left <= j < left + width { position_is(i, j - left, piece.columns) }
  }
}

// What the schedule needs to know of a request that was admitted, and why what it makes is then the
// scaled product.
pub proof fn scaled_admitted<O: Entry>(left: Grid, right: Grid, turned: Grid, settings: Scaling) {
  spec task = Task { xs: left, ys: turned, settings }

  require turned.is_transpose_of(right), left.columns == right.rows, 0 <= right.rows <= 1 << 56
  require are_good<O>(settings, left.rows, right.columns)
  require Accumulator.bits64.holds_extremes(left.range(), right.range(), right.rows)
  require left.rows <= 0
    or right.columns <= 0
    or holds_centered(left.range(), right.range(), right.rows, zero_points_of(settings))

  claim is_sound<O>(task) and product.holds_dots(:bits64, left, turned)
  claim every sums: Matrix {
    if sums.is_product(left, right) { task.has_sums(sums) }
  }

  claim every scaled: Matrix<O> {
    if is_done(scaled, task) { scaled.is_scaled_product(left, right, settings) }
  } by {
    if is_done(scaled, task) { done_is_the_product(scaled, right, task) }
  }

  product.admitted(:bits64, left, right, turned, left.range(), right.range())
  centered_dots_fit(left, turned, left.range(), right.range(), settings)
}

proof fn done_is_the_product<O: Entry>(scaled: Matrix<O>, right: Grid, task: Task) {
  spec left = task.xs
  spec settings = task.settings

  require is_done(scaled, task), task.ys.is_transpose_of(right), left.columns == right.rows

  claim scaled.is_scaled_product(left, right, settings)

  (p, q) = (settings.left_zero, settings.right_zero)
  prove every i in 0..scaled.rows {
    every j in 0..scaled.columns {
      sum = range_list(0, left.columns).sum(k => (left.at(i, k) - p) * (right.at(k, j) - q))
      scaled.entries[i * scaled.columns + j].value() == scaled_entry<O>(settings, sum, i, j)
    }
  } by {
    prove scaled.entries[i * scaled.columns + j].value() == entry_at<O>(task, i, j)
  }
}
