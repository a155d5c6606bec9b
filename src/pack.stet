// Copies a view into the interleaved panels that the kernel reads.
//
// A panel is 16 rows of the matrix, stored as a run of steps. A step covers two columns, and has a
// 32-bit lane for each row, with the even column's digit in its low half:
//
//     step s = [ (m[0][2s], m[0][2s+1]), (m[1][2s], m[1][2s+1]), …, (m[15][2s], m[15][2s+1]) ]
//
// Rows and columns past the matrix's edges are zeros.

import ./accumulator { Range }
import ./digits { Magnitude, Place, digit }
import ./entry { Entry }
import ./view { View }

pub const panel_width = 16

// A matrix is packed a square block at a time.
const block_size = panel_width
const block_steps = block_size / 2

// This many panels are packed together, so that all of a cache line is used while it's loaded.
const band_panels = 8

pub type Step = [i32; panel_width]
type Digits = [i16; block_size]
type Block = [Digits; block_size]

// The panels of the digits in one place, one panel after another.
pub data Plane { magnitude: Magnitude, steps: List<Step> }

// `planes` starts at the lowest place, and has only as many as the range needs.
pub data Panels { rows: Size, depth: Size, range: Range, planes: List<Plane> }

pub fn Panels.magnitudes(self) -> List<Magnitude> { @planes.map(plane => plane.magnitude) }

pub fn panel_count(rows: Size) -> Size { rows.ceil_div(panel_width) }
pub fn step_count(depth: Size) -> Size { depth.ceil_div(2) }

// Returns the magnitude of each plane that the range needs.
pub fn magnitudes(range: Range) -> List<Magnitude> {
  var found = List<Magnitude>()
  for place in 0..4 {
    magnitude = digits.magnitude(range, place)
    if magnitude == 0 { break }
    found.push(magnitude)
  }

  found
}

// The range has to hold every entry of the view.
pub fn pack_rows<T: Entry>(view: View<T>, range: Range) -> Panels {
  var planes = List<Plane>()
  for place, magnitude in magnitudes(range) {
    planes.push(Plane { magnitude, steps: pack_plane(view, place) })
  }

  Panels { rows: view.rows(), depth: view.columns(), range, planes }
}

fn pack_plane<T: Entry>(view: View<T>, place: Place) -> List<Step> {
  length = step_count(view.columns())
  var steps = List.filled(panel_count(view.rows()) * length, [i32(0); panel_width])
  steps.parallel_chunks(band_panels * length, (start, edit band) => {
    pack_band(view, place, start / length * panel_width, edit band)
  })

  steps
}

// Fills a band of panels, whose first row is `top`. It follows the order of the view's storage.
simd fn pack_band<T: Entry>(view: View<T>, place: Place, top: Size, edit band: [Step]) {
  length = step_count(view.columns())
  panels = band.size / length
  var block: Block = [[0; block_size]; block_size]

  if view.layout.reads_best_by_rows() {
    for panel in 0..panels {
      for step in 0..length by block_steps {
        load_block(view, place, top + panel * panel_width, 2 * step, edit block)
        transpose(block, edit band[panel * length + step..][..min(block_steps, length - step)])
      }
    }
  } else {
    columns = view.transposed()
    for step in 0..length by block_steps {
      for panel in 0..panels {
        load_block(columns, place, 2 * step, top + panel * panel_width, edit block)
        interleave(block, edit band[panel * length + step..][..min(block_steps, length - step)])
      }
    }
  }
}

// Loads the digits of the block that starts at (top, left), with zeros past the view's edges.
// It takes a slice and not a Block, or its loops would be unrolled, and be slow to compile.
simd fn load_block<T: Entry>(
  view: View<T>,
  place: Place,
  top: Size,
  left: Size,
  edit block: [Digits],
) {
  height = min(view.rows() - top, block_size)
  width = min(view.columns() - left, block_size)
  stride = view.layout.column_stride
  var mask = [i16(0); block_size]
  for k in 0..block_size {
    mask[k] = if i16(k) < i16(width) { -1 } else { 0 }
  }

  for row in 0..height {
    start = view.layout.index(top + row, left)
    if stride == 1 and start + block_size <= view.storage.size {
      // A ragged row is still loaded as one vector, and what lies past its end is masked off.
      entries = view.storage[start..][..block_size]
      if place == 0 {
        // With the place a constant, this is just a widening load.
        for k in 0..block_size { block[row][k] = digit(entries[k].int(), 0) & mask[k] }
      } else {
        for k in 0..block_size { block[row][k] = digit(entries[k].int(), place) & mask[k] }
      }
    } else {
      block[row] = [0; block_size]
      for k in 0..width {
        block[row][k] = digit(view.storage[start + k * stride].int(), place)
      }
    }
  }

  for row in height..block_size { block[row] = [0; block_size] }
}

// Writes the steps of a block whose rows are a panel's rows, turning 8 by 8 pairs at a time.
simd fn transpose(block: Block, edit steps: [Step]) {
  for half in 0..2 {
    var square = [[i32(0); 8]; 8]
    for row in 0..8 {
      loaded = block[8 * half + row]
      for k in 0..8 { square[row][k] = pair(loaded[2 * k], loaded[2 * k + 1]) }
    }

    turned = riffle(riffle(riffle(square)))
    for step in 0..block_steps {
      if step < steps.size {
        for k in 0..8 { steps[step][8 * half + k] = turned[step][k] }
      }
    }
  }
}

// A perfect shuffle of the 64 items. It rotates an item's 6-bit position by one, so three of them
// swap its row and its column.
inline fn riffle(square: [[i32; 8]; 8]) -> [[i32; 8]; 8] {
  var shuffled = [[i32(0); 8]; 8]
  for row in 0..8 {
    for k in 0..4 {
      shuffled[row][2 * k] = square[row / 2][row % 2 * 4 + k]
      shuffled[row][2 * k + 1] = square[row / 2 + 4][row % 2 * 4 + k]
    }
  }

  shuffled
}

// Writes the steps of a block whose rows are a panel's columns, by zipping each two together.
simd fn interleave(block: Block, edit steps: [Step]) {
  require steps.size <= block_steps

  for step in 0..steps.size {
    for k in 0..panel_width {
      steps[step][k] = pair(block[2 * step][k], block[2 * step + 1][k])
    }
  }
}

inline fn pair(even: i16, odd: i16) -> i32 { i32(u16.wrap(even)) | (i32(odd) <<% 16) }
