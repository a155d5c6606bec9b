// Copies a view into the interleaved panels that the kernel reads.
//
// A panel is 16 rows of the matrix, stored as a run of steps. A step covers two columns, and has a
// 32-bit lane for each row, with the even column's digit in its low half:
//
//     step s = [ (m[0][2s], m[0][2s+1]), (m[1][2s], m[1][2s+1]), …, (m[15][2s], m[15][2s+1]) ]
//
// Rows and columns past the matrix's edges are zeros.

import ./accumulator { Range }
import ./digits { Magnitude, digit }
import ./entry { Entry }
import ./view { View }

pub const panel_width = 16

// Vector code packs a block at a time, which is this many steps of one panel.
const block_steps = 8
const block_columns = 2 * block_steps

// This many panels are packed together, so that all of a cache line is used while it's loaded.
const band_panels = 8

pub type Step = [i32; panel_width]

// The panels of the digits in one place, one panel after another.
pub data Plane { magnitude: Magnitude, steps: List<Step> }

// `planes` starts at the lowest place, and has only as many as the range needs.
pub data Panels { rows: Size, depth: Size, range: Range, planes: List<Plane> }

pub fn Panels.magnitudes(self) -> List<Magnitude> { @planes.map(plane => plane.magnitude) }

pub fn panel_count(rows: Size) -> Size { rows.ceil_div(panel_width) }
pub fn step_count(depth: Size) -> Size { depth.ceil_div(2) }

// Returns the magnitude of each plane that the range needs.
pub fn magnitudes(range: Range) -> List<Magnitude> {
  var found = List<Magnitude>()
  for place in 0..4 {
    magnitude = digits.magnitude(range, place)
    if magnitude == 0 { break }
    found.push(magnitude)
  }

  found
}

// The range has to be the view's own, which callers have already scanned for.
pub fn pack_rows<T: Entry>(view: View<T>, range: Range) -> Panels {
  var planes = List<Plane>()
  for place, magnitude in magnitudes(range) {
    steps = match place {
      0 => pack_plane<T, 0>(view)
      1 => pack_plane<T, 1>(view)
      2 => pack_plane<T, 2>(view)
      else => pack_plane<T, 3>(view)
    }

    planes.push(Plane { magnitude, steps })
  }

  Panels { rows: view.rows(), depth: view.columns(), range, planes }
}

// The place is a constant, so that the lowest digit costs just a widening load.
fn pack_plane<T: Entry, place>(view: View<T>) -> List<Step> {
  length = step_count(view.columns())
  var steps = List.filled(panel_count(view.rows()) * length, [i32(0); panel_width])
  steps.parallel_chunks(band_panels * length, (start, edit band) => {
    pack_band<T, place>(view, start / length * panel_width, edit band)
  })

  steps
}

// Fills a band of zeroed panels, whose first row is `top`.
simd fn pack_band<T: Entry, place>(view: View<T>, top: Size, edit band: [Step]) {
  length = step_count(view.columns())
  rows = min(view.rows() - top, band_panels * panel_width)
  whole_panels = rows / panel_width
  has_unit_stride = view.layout.column_stride == 1 or view.layout.row_stride == 1
  blocks = if has_unit_stride { view.columns() / block_columns } else { 0 }

  if view.layout.column_stride == 1 {
    for panel in 0..whole_panels {
      for block in 0..blocks {
        edit to = band[panel * length + block * block_steps..][..block_steps]
        transpose_block<T, place>(view, top + panel * panel_width, block * block_columns, edit to)
      }
    }
  } else {
    for block in 0..blocks {
      for panel in 0..whole_panels {
        edit to = band[panel * length + block * block_steps..][..block_steps]
        interleave_block<T, place>(view, top + panel * panel_width, block * block_columns, edit to)
      }
    }
  }

  for row in 0..rows {
    done = if row < whole_panels * panel_width { blocks * block_steps } else { 0 }
    gather_lane<T, place>(view, top + row, done, edit band[row / panel_width * length..][..length])
  }
}

// Packs a block whose rows are contiguous. Eight rows of eight pairs are transposed at a time.
inline fn transpose_block<T: Entry, place>(view: View<T>, top: Int, left: Int, edit to: [Step]) {
  require to.size == block_steps

  for half in 0..2 {
    var square = [[i32(0); 8]; 8]
    for row in 0..8 {
      loaded = load_digits<T, place>(view, top + 8 * half + row, left)
      for k in 0..8 { square[row][k] = pair(loaded[2 * k], loaded[2 * k + 1]) }
    }

    turned = riffle(riffle(riffle(square)))
    for step in 0..8 {
      for k in 0..8 { to[step][8 * half + k] = turned[step][k] }
    }
  }
}

// A perfect shuffle of the 64 items. It rotates an item's 6-bit position by one, so three of them
// swap its row and its column.
inline fn riffle(square: [[i32; 8]; 8]) -> [[i32; 8]; 8] {
  var shuffled = [[i32(0); 8]; 8]
  for row in 0..8 {
    for k in 0..4 {
      shuffled[row][2 * k] = square[row / 2][row % 2 * 4 + k]
      shuffled[row][2 * k + 1] = square[row / 2 + 4][row % 2 * 4 + k]
    }
  }

  shuffled
}

// Packs a block whose columns are contiguous, by zipping each two of them together.
inline fn interleave_block<T: Entry, place>(view: View<T>, top: Int, left: Int, edit to: [Step]) {
  for step in 0..to.size {
    even = load_digits<T, place>(view, top, left + 2 * step)
    odd = load_digits<T, place>(view, top, left + 2 * step + 1)
    for k in 0..panel_width { to[step][k] = pair(even[k], odd[k]) }
  }
}

// Packs what the blocks left of one row: a ragged edge, or all of it if neither stride is 1.
inline fn gather_lane<T: Entry, place>(
  view: View<T>,
  row: Size,
  first_step: Size,
  edit panel: [Step],
) {
  for step in first_step..panel.size {
    even = digit(view.at(row, 2 * step).int(), place)
    odd = if 2 * step + 1 < view.columns() {
      digit(view.at(row, 2 * step + 1).int(), place)
    } else {
      0
    }

    panel[step][row % panel_width] = pair(even, odd)
  }
}

// Returns the digits of the 16 entries that are next to each other in storage, from this one on.
inline fn load_digits<T: Entry, place>(view: View<T>, row: Int, column: Int) -> [i16; 16] {
  entries = view.storage[view.layout.index(row, column)..][..16]
  var loaded = [i16(0); 16]
  for k in 0..16 { loaded[k] = digit(entries[k].int(), place) }
  loaded
}

pub inline fn pair(even: i16, odd: i16) -> i32 { i32(u16.wrap(even)) | (i32(odd) <<% 16) }
