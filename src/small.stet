// The packed route for a right operand of up to 32 by 32, when both operands' entries are words.
// Its panels fit on the stack, and each tile is a single run, so there's nothing to plan. A row of
// the left operand is just one vector of pairs, and needn't be transposed.

import ./accumulator { Accumulator }
import ./block { Step, panel_count, panel_width }
import ./entry { Entry }
import ./format { fits }
import ./lanes { dot_high_bytes, dot_words, pair, split_total }
import ./matrix { Matrix }
import ./request { Summary }
import ./view { View }

const max_side = 32
const max_steps = max_side / 2
const tile_rows = 8

// A core takes this many rows at a time.
const band_rows = 1024

type Length = Int where 0 <= it <= max_steps
type Panel = [Step; max_steps]
type Right { columns: Int where 1 <= it <= max_side, length: Length, panels: [Panel; 2] }

pub fn suits(left: Summary, right: Summary) -> Bool {
  0 < right.rows <= max_side
    and 0 < right.columns <= max_side
    and fits<i16>(left.range)
    and fits<i16>(right.range)
}

pub fn multiply<A: Entry, B: Entry>(
  left: View<A>,
  right: View<B>,
  accumulator: Accumulator,
) -> Matrix {
  (rows, columns) = (left.rows(), right.columns())
  var packed = Right {
    columns,
    length: right.rows().ceil_div(2),
    panels: [[[0; panel_width]; max_steps]; 2],
  }

  pack_panels(right, edit packed.panels)

  var out = List.filled(rows * columns, 0)
  if rows <= band_rows {
    multiply_band(left, 0, rows, packed, accumulator, edit out)
  } else {
    out.parallel_chunks(band_rows * columns, (start, edit band) => {
      multiply_band(left, start / columns, band.size / columns, packed, accumulator, edit band)
    })
  }

  Matrix { rows, columns, entries: out }
}

// The lanes past the last column may hold anything, since their sums never stay in the product.
simd fn pack_panels<T: Entry>(right: View<T>, edit panels: [Panel; 2]) {
  (depth, down) = (right.rows(), right.layout.row_stride)
  for number in 0..panel_count(right.columns()) {
    first = right.layout.index(0, number * panel_width)
    width = right.columns() - number * panel_width
    edit panel = panels[number]
    for step in 0..depth / 2 {
      evens = load_words(right, first + 2 * step * down, width)
      odds = load_words(right, first + (2 * step + 1) * down, width)
      for k in 0..panel_width { panel[step][k] = pair(evens[k], odds[k]) }
    }

    if depth % 2 == 1 {
      last = load_words(right, first + (depth - 1) * down, width)
      for k in 0..panel_width { panel[depth / 2][k] = pair(last[k], 0) }
    }
  }
}

// Returns the 16 entries of a row from this position on. Those past `width` may hold anything.
inline fn load_words<T: Entry>(view: View<T>, start: Int, width: Int) -> [i16; 16] {
  var words = [i16(0); 16]
  if view.layout.column_stride == 1 and 0 <= start <= view.storage.size - 16 {
    for k in 0..16 { words[k] = i16.wrap(view.storage[start + k].int()) }
  } else {
    gathered = gather_words(view, start, width)
    for k in 0..16 { words[k] = gathered[k] }
  }

  words
}

fn gather_words<T: Entry>(view: View<T>, start: Int, width: Int) -> [i16; 16] {
  var words = [i16(0); 16]
  for k in 0..min(width, 16) {
    words[k] = i16.wrap(view.storage[start + k * view.layout.column_stride].int())
  }

  words
}

inline fn multiply_band<T: Entry>(
  left: View<T>,
  top: Size,
  rows: Size,
  right: Right,
  accumulator: Accumulator,
  edit out: [Int],
) {
  var xs = [[i32(0); panel_width]; tile_rows]
  for row in 0..rows by tile_rows {
    height = min(rows - row, tile_rows)
    load_rows(left, top + row, edit xs[..height])
    multiply_tiles(xs, height, right, accumulator, edit out[row * right.columns..])
  }
}

// Past the depth a row may hold anything, since the panels have zeros there.
simd fn load_rows<T: Entry>(left: View<T>, top: Size, edit xs: [Step]) {
  (depth, down) = (left.columns(), left.layout.row_stride)
  for half in 0..2 {
    if 16 * half < depth {
      first = left.layout.index(top, 16 * half)
      for row, edit x in xs {
        words = load_words(left, first + row * down, depth - 16 * half)
        for k in 0..8 { x[8 * half + k] = pair(words[2 * k], words[2 * k + 1]) }
      }
    }
  }
}

// Computes `height` of the 8 rows. A ragged panel goes first, since it writes past its own columns.
simd fn multiply_tiles(
  xs: [Step; tile_rows],
  height: Size,
  right: Right,
  accumulator: Accumulator,
  edit out: [Int],
) {
  for number in reverse 0..panel_count(right.columns) {
    match accumulator {
      :bits32 => multiply_tile(xs, height, right, number, false, edit out)
      :bits64 => multiply_tile(xs, height, right, number, true, edit out)
    }
  }
}

// Unless it's split, the sums fit in 32 bits, as `no_sum_overflows` shows.
inline fn multiply_tile(
  xs: [Step; tile_rows],
  height: Size,
  right: Right,
  number: Size,
  is_split: Bool,
  edit out: [Int],
) {
  var wholes = [[i32(0); panel_width]; tile_rows], highs = [[i32(0); panel_width]; tile_rows]
  for step in 0..right.length {
    y = right.panels[number][step]
    for row in 0..tile_rows {
      x = xs[row][step]
      for k in 0..panel_width { wholes[row][k] = wholes[row][k] +% dot_words(x, y[k]) }
      if is_split {
        for k in 0..panel_width { highs[row][k] = highs[row][k] +% dot_high_bytes(x, y[k]) }
      }
    }
  }

  (columns, first) = (right.columns, number * panel_width)
  for row in 0..tile_rows {
    if row < height {
      var totals = [0; panel_width]
      for k in 0..panel_width {
        totals[k] = if is_split {
          split_total(wholes[row][k], highs[row][k])
        } else {
          wholes[row][k]
        }
      }

      // The lanes past the row's end land in the rows that follow, which then overwrite them.
      edit entries = out[row * columns + first..]
      if entries.size >= panel_width {
        for k in 0..panel_width { entries[k] = totals[k] }
      } else {
        for k in 0..panel_width {
          if k < entries.size { entries[k] = totals[k] }
        }
      }
    }
  }
}
