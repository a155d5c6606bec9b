// The packed route for a right operand of up to 32 by 32, when both operands' entries are words.
// Its panels fit on the stack, and each tile is a single run, so there's nothing to plan. A row of
// the left operand is just one vector of pairs, and needn't be transposed.

part proofs/small

import ./accumulator { Accumulator }
import ./block { Step, panel_count, panel_width }
import ./entry { Entry }
import ./format { fits }
import ./grid { Grid }
import ./lanes {
  dot_high_bytes, dot_words, even, exact_dot_words, is_split_sum, odd, pair, split_total,
}
import ./matrix { Matrix, is_in_row_major_order }
import ./product { are_dots, dot, dots_of_a_row, holds_dots, nth_dot }
import ./request { Summary }
import ./view { View }

const max_side = 32
const max_steps = max_side / 2
const tile_rows = 8

// A core takes this many rows at a time.
const band_rows = 1024

type Length = Int where 0 <= it <= max_steps
type Panel = [Step; max_steps]
type Right { columns: Int where 1 <= it <= max_side, length: Length, panels: [Panel; 2] }

spec fn has_words(grid: Grid) -> Bool {
  every row in 0..grid.rows {
    every column in 0..grid.columns { -32_768 <= grid.at(row, column) <= 32_767 }
  }
}

// The panel has these 16 rows of the transposed right operand, with a zero after an odd depth.
spec fn is_panel(panel: Panel, ys: Grid, first: Int, steps: Int) -> Bool {
  steps <= max_steps and every step in 0..steps {
    every k in 0..min(ys.rows - first, panel_width) {
      even(panel[step][k]) == ys.at(first + k, 2 * step)
        and odd(panel[step][k]) == ys.at(first + k, 2 * step + 1)
    }
  }
}

spec fn Right.holds(self, ys: Grid) -> Bool {
  @columns == ys.rows
    and @length == (ys.columns + 1) / 2
    and every number in 0..2 { is_panel(@panels[number], ys, number * panel_width, @length) }
}

// The vector has the entries of this row, up to column `end`.
spec fn is_row(x: Step, xs: Grid, row: Int, end: Int) -> Bool {
  every step in 0..max_steps {
    (if 2 * step < min(end, xs.columns) { even(x[step]) == xs.at(row, 2 * step) })
      and (if 2 * step + 1 < min(end, xs.columns) { odd(x[step]) == xs.at(row, 2 * step + 1) })
  }
}

// The rows of the product from `top` on, and the operands whose product it is.
spec data Goal { xs: Grid, ys: Grid, top: Int }

spec fn Goal.can_multiply(self, rows: [Step; tile_rows], height: Int, right: Right) -> Bool {
  right.holds(@ys)
    and @xs.columns == @ys.columns
    and 0 <= @top
    and @top + height <= @xs.rows
    and height <= tile_rows
    and every row in 0..height { is_row(rows[row], @xs, @top + row, max_side) }
}

// The entries of `height` rows are right, from this column on.
spec fn Goal.is_done_from(self, column: Int, height: Int, out: [Int]) -> Bool {
  @ys.rows > 0 and height * @ys.rows <= out.size and every n in 0..height * @ys.rows {
    if n % @ys.rows >= column { out[n] == nth_dot(@xs, @ys, @top * @ys.rows + n) }
  }
}

pub fn suits(left: Summary, right: Summary) -> Bool {
  0 < right.rows <= max_side
    and 0 < right.columns <= max_side
    and fits<i16>(left.range)
    and fits<i16>(right.range)
}

pub fn multiply<A: Entry, B: Entry>(
  left: View<A>,
  right: View<B>,
  accumulator: Accumulator,
) -> Matrix {
  spec xs = left.grid()
  spec ys = right.transposed().grid()

  proved require left.columns() == right.rows() and 0 < right.rows() <= max_side
  proved require has_words(xs) and has_words(right.grid()) and holds_dots(accumulator, xs, ys)
  claim result.has_dots(xs, ys)

  (rows, columns) = (left.rows(), right.columns())
  var packed = Right {
    columns,
    length: right.rows().ceil_div(2),
    panels: [[[0; panel_width]; max_steps]; 2],
  }

  pack_panels(right, edit packed.panels)

  packed_grid: ProofOnly<Grid> = proof_only(ys)
  var out = List.filled(rows * columns, 0)
  if rows <= band_rows {
    multiply_band(left, 0, rows, packed, accumulator, edit out, packed_grid)
  } else {
    out.parallel_chunks(band_rows * columns, (start, edit band) => {
      invariant every n in 0..min(start, out.size) { out[n] == nth_dot(xs, ys, n) }

      (top, height) = (start / columns, band.size / columns)
      prove top * columns == start
      prove height * columns == band.size and top + height <= rows
      multiply_band(left, top, height, packed, accumulator, edit band, packed_grid)
    })
  }

  proof is_in_row_major_order(out, xs, ys)
  Matrix { rows, columns, entries: out }
}

// The lanes past the last column may hold anything, since their sums never stay in the product.
simd fn pack_panels<T: Entry>(right: View<T>, edit panels: [Panel; 2]) {
  spec ys = right.transposed().grid()

  proved require has_words(right.grid())
    and right.rows() <= max_side
    and right.columns() <= max_side
  claim every number in 0..2 {
    is_panel(panels[number], ys, number * panel_width, (right.rows() + 1) / 2)
  }

  for number in 0..panel_count(right.columns()) {
    pack_panel(right, number * panel_width, edit panels[number])
  }
}

inline fn pack_panel<T: Entry>(right: View<T>, column: Size, edit panel: Panel) {
  spec ys = right.transposed().grid()

  proved require has_words(right.grid()) and right.rows() <= max_side
  claim is_panel(panel, ys, column, (right.rows() + 1) / 2)

  (depth, down) = (right.rows(), right.layout.row_stride)
  first = right.layout.index(0, column)
  for step in 0..depth / 2 {
    invariant is_panel(panel, ys, column, step)

    evens = load_words(right, first + 2 * step * down, proof_only(2 * step), column)
    odds = load_words(right, first + (2 * step + 1) * down, proof_only(2 * step + 1), column)
    pair_up(evens, odds, edit panel[step])
  }

  if depth % 2 == 1 {
    last = load_words(right, first + (depth - 1) * down, proof_only(depth - 1), column)
    pair_up(last, [0; 16], edit panel[depth / 2])
  }
}

inline fn pair_up(evens: [i16; 16], odds: [i16; 16], edit step: Step) {
  claim every k in 0..panel_width { even(step[k]) == evens[k] and odd(step[k]) == odds[k] }

  for k in 0..panel_width { step[k] = pair(evens[k], odds[k]) }
}

// Returns 16 entries from (row, column) on, which is at `start`. Those past the row's end may hold
// anything.
inline fn load_words<T: Entry>(
  view: View<T>,
  start: Int,
  row: ProofOnly<Int>,
  column: Size,
) -> [i16; 16] {
  proved require has_words(view.grid()) and 0 <= row < view.rows()
  proved require start == view.layout.position(row, column)
  claim every k in 0..min(view.columns() - column, 16) {
    result[k] == view.grid().at(row, column + k)
  }

  var words = [i16(0); 16]
  if view.layout.column_stride == 1 and 0 <= start <= view.storage.size - 16 {
    for k in 0..16 { words[k] = i16.wrap(view.storage[start + k].int()) }
  } else {
    gathered = gather_words(view, start, view.columns() - column)
    for k in 0..16 { words[k] = gathered[k] }
  }

  words
}

fn gather_words<T: Entry>(view: View<T>, start: Int, width: Int) -> [i16; 16] {
  var words = [i16(0); 16]
  for k in 0..min(width, 16) {
    words[k] = i16.wrap(view.storage[start + k * view.layout.column_stride].int())
  }

  words
}

inline fn multiply_band<T: Entry>(
  left: View<T>,
  top: Size,
  rows: Size,
  right: Right,
  accumulator: Accumulator,
  edit out: [Int],
  ys: ProofOnly<Grid>,
) {
  proved require has_words(left.grid()) and right.holds(ys) and left.columns() == ys.columns
  proved require holds_dots(accumulator, left.grid(), ys)
  proved require top + rows <= left.rows() and out.size == rows * right.columns
  claim are_dots(out, left.grid(), ys, top * right.columns)

  var xs = [[i32(0); panel_width]; tile_rows]
  for row in 0..rows by tile_rows {
    height = min(rows - row, tile_rows)
    load_rows(left, top + row, edit xs[..height])
    spec goal = Goal { xs: left.grid(), ys, top: top + row }
    multiply_tiles(
      xs,
      height,
      right,
      accumulator,
      edit out[row * right.columns..],
      proof_only(goal),
    )
  }
}

// Past the depth a row may hold anything, since the panels have zeros there.
simd fn load_rows<T: Entry>(left: View<T>, top: Size, edit xs: [Step]) {
  proved require has_words(left.grid()) and top + xs.size <= left.rows()
  claim every row, x in xs { is_row(x, left.grid(), top + row, max_side) }

  (depth, down) = (left.columns(), left.layout.row_stride)
  for half in 0..2 {
    if 16 * half < depth {
      first = left.layout.index(top, 16 * half)
      for row, edit x in xs {
        invariant every r in 0..xs.size {
          is_row(xs[r], left.grid(), top + r, 16 * half + if r < row { 16 } else { 0 })
        }

        words = load_words(left, first + row * down, proof_only(top + row), 16 * half)
        for k in 0..8 { x[8 * half + k] = pair(words[2 * k], words[2 * k + 1]) }
      }
    }
  }
}

// Computes `height` of the 8 rows. A ragged panel goes first, since it writes past its own columns.
simd fn multiply_tiles(
  xs: [Step; tile_rows],
  height: Size,
  right: Right,
  accumulator: Accumulator,
  edit out: [Int],
  goal: ProofOnly<Goal>,
) {
  proved require goal.can_multiply(xs, height, right) and holds_dots(accumulator, goal.xs, goal.ys)
  proved require height * right.columns <= out.size
  claim goal.is_done_from(0, height, out)

  for number in reverse 0..panel_count(right.columns) {
    match accumulator {
      :bits32 => multiply_tile(xs, height, right, number, false, edit out, goal)
      :bits64 => multiply_tile(xs, height, right, number, true, edit out, goal)
    }
  }
}

inline fn multiply_tile(
  xs: [Step; tile_rows],
  height: Size,
  right: Right,
  number: Size,
  is_split: Bool,
  edit out: [Int],
  goal: ProofOnly<Goal>,
) {
  proved require goal.can_multiply(xs, height, right) and number * panel_width < right.columns
  proved require is_split or holds_dots(:bits32, goal.xs, goal.ys)
  proved require goal.is_done_from((number + 1) * panel_width, height, out)
  claim goal.is_done_from(number * panel_width, height, out)

  (columns, first) = (right.columns, number * panel_width)
  spec panel = right.panels[number]
  var wholes = [[i32(0); panel_width]; tile_rows], highs = [[i32(0); panel_width]; tile_rows]
  for step in 0..right.length {
    y = right.panels[number][step]
    for row in 0..tile_rows {
      invariant every r in 0..tile_rows {
        are_sums(wholes[r], highs[r], is_split, xs[r], panel, if r < row { step + 1 } else { step })
      }

      spec was = (wholes[row], highs[row])
      x = xs[row][step]
      for k in 0..panel_width { wholes[row][k] = wholes[row][k] +% dot_words(x, y[k]) }
      if is_split {
        for k in 0..panel_width { highs[row][k] = highs[row][k] +% dot_high_bytes(x, y[k]) }
      }

      proof sums_grow(was, (wholes[row], highs[row]), is_split, xs[row], panel, step)
    }
  }

  for row in 0..tile_rows {
    if row < height {
      var totals = [0; panel_width]
      for k in 0..panel_width {
        totals[k] = if is_split {
          split_total(wholes[row][k], highs[row][k])
        } else {
          wholes[row][k]
        }
      }

      prove every k in 0..min(columns - first, panel_width) {
        totals[k] == dot(goal.xs, goal.ys, goal.top + row, first + k, goal.xs.columns)
      } by {
        lane_is_a_dot(xs[row], panel, goal.xs, goal.ys, goal.top + row, first, k, right.length)
        sums_are_exact(wholes[row], highs[row], is_split, xs[row], panel, right.length, k)
      }

      // The lanes past the row's end land in the rows that follow, which then overwrite them.
      spec before = out
      lanes.store_lanes(totals, edit out[row * columns + first..])
      proof row_is_stored(goal, before, out, totals, row, height, first)
    }
  }
}
