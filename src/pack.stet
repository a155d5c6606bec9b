// Copies part of a view into the interleaved panels that the kernel reads.
//
// A panel is 16 rows of the matrix, stored as a run of steps. A step covers two columns, and has a
// 32-bit lane for each row, with the even column's digit in its low half:
//
//     step s = [ (m[0][2s], m[0][2s+1]), (m[1][2s], m[1][2s+1]), …, (m[15][2s], m[15][2s+1]) ]
//
// Rows and columns past the matrix's edges are zeros.

import ./block { Block, Step, panel_count, panel_width }
import ./digits { Place, digit }
import ./entry { Entry }
import ./view { View }

// A line is one vector of digits that are neighbors in the view. They're loaded 16 lines at a time.
const line_count = 16
type Words = [i16; 32]

// Packs the digits in the lowest `planes` places. The view has to fit in one block.
pub fn pack_words<T: Entry>(view: View<T>, planes: Size, edit block: Block) {
  block.reshape(view.rows(), view.columns().ceil_div(2), planes)
  length = block.length
  var lines = [[i16(0); 32]; line_count]

  for place in 0..planes {
    edit steps = block.plane(place)
    if view.layout.reads_best_by_rows() {
      for panel in 0..panel_count(view.rows()) {
        edit run = steps.chunk(panel, length)
        for step in 0..length by line_count {
          load_words(view, place, panel * panel_width, 2 * step, edit lines)
          transpose_words(lines, edit run[step..])
        }
      }
    } else {
      columns = view.transposed()
      for step in 0..length by line_count / 2 {
        count = min(line_count / 2, length - step)
        for top in 0..view.rows() by 32 {
          load_words(columns, place, 2 * step, top, edit lines)
          interleave_words(lines, count, edit steps[top / panel_width * length + step..], length)
        }
      }
    }
  }
}

// With the place a constant, a line takes a few instructions.
simd fn load_words<T: Entry>(
  view: View<T>,
  place: Place,
  top: Size,
  left: Size,
  edit lines: [Words],
) {
  match place {
    0 => load_lines(view, top, left, edit lines, i16(0), entry => digit(entry, 0))
    1 => load_lines(view, top, left, edit lines, i16(0), entry => digit(entry, 1))
    else => load_lines(view, top, left, edit lines, i16(0), entry => digit(entry, place))
  }
}

// Loads a line from each row that follows (top, left), with zeros past the view's edges. It takes a
// slice and not an array, or its loops would be unrolled, and be slow to compile.
inline fn load_lines<T: Entry, D: Plain, n>(
  view: View<T>,
  top: Size,
  left: Size,
  edit lines: [[D; n]],
  zero: D,
  digit_of: fn(Int) -> D,
) {
  height = min(view.rows() - top, lines.size)
  width = min(view.columns() - left, n)
  (storage, stride) = (view.storage, view.layout.column_stride)
  first = view.layout.index(top, left)

  for row in 0..height {
    start = first + row * view.layout.row_stride
    var line = [zero; n]
    if stride == 1 and start <= storage.size - n {
      entries = storage[start..][..n]
      for k in 0..n { line[k] = digit_of(entries[k].int()) }
    } else if stride == 2 and start <= storage.size - 2 * n {
      entries = storage[start..][..2 * n]
      for k in 0..n { line[k] = digit_of(entries[2 * k].int()) }
    } else {
      lines[row] = [zero; n]
      for k in 0..width { lines[row][k] = digit_of(storage[start + k * stride].int()) }
      continue
    }

    // A ragged line is still loaded whole, and what lies past its end is masked off.
    for k in 0..n {
      lines[row][k] = if u8(k) < u8(width) { line[k] } else { zero }
    }
  }

  for row in height..lines.size { lines[row] = [zero; n] }
}

// Writes the steps of lines that are a panel's rows, as far as `steps` goes.
simd fn transpose_words(lines: [Words; line_count], edit steps: [Step]) {
  var square = [[i32(0); 16]; 16]
  for row in 0..16 {
    for k in 0..16 {
      square[row][k] = pair(lines[row][2 * k], lines[row][2 * k + 1])
    }
  }

  store_transposed(square, edit steps)
}

inline fn store_transposed(square: [Step; 16], edit steps: [Step]) {
  turned = riffle(riffle(riffle(riffle(square))))
  for step in 0..16 {
    if step < steps.size {
      for k in 0..16 { steps[step][k] = turned[step][k] }
    }
  }
}

// A perfect shuffle of the 256 items. It rotates an item's 8-bit position by one, so four of them
// swap its row and its column.
inline fn riffle(square: [Step; 16]) -> [Step; 16] {
  var shuffled = [[i32(0); 16]; 16]
  for row in 0..16 {
    for k in 0..8 {
      shuffled[row][2 * k] = square[row / 2][row % 2 * 8 + k]
      shuffled[row][2 * k + 1] = square[row / 2 + 8][row % 2 * 8 + k]
    }
  }

  shuffled
}

// Writes `count` steps of each of two panels, `length` apart, from lines that are their columns.
simd fn interleave_words(lines: [Words], count: Size, edit steps: [Step], length: Size) {
  for step in 0..count {
    (even, odd) = (lines[2 * step], lines[2 * step + 1])
    for k in 0..16 { steps[step][k] = pair(even[k], odd[k]) }
    if length + step < steps.size {
      for k in 0..16 { steps[length + step][k] = pair(even[16 + k], odd[16 + k]) }
    }
  }
}

inline fn pair(even: i16, odd: i16) -> i32 { i32(u16.wrap(even)) | (i32(odd) <<% 16) }
