// Copies part of a view into the interleaved panels that the kernel reads.
//
// A panel is 16 rows of the matrix, stored as a run of steps. A step has a 32-bit lane for each
// row, with that row's digits from four columns if they're bytes, or two if they're words:
//
//     step s = [ (m[0][2s], m[0][2s+1]), (m[1][2s], m[1][2s+1]), …, (m[15][2s], m[15][2s+1]) ]
//
// Entries past the matrix's edges are zeros.

import ./block { Block, Step, block_rows, block_panels, panel_count, panel_width }
import ./digits { Place, digit }
import ./entry { Entry }
import ./format { Bytes }
import ./lanes { dot_bytes, even, odd, pair, quad, riffle, unsigned_byte, word }
import ./view { View }

// A line is one vector of digits that are neighbors in the view. They're loaded 16 lines at a time.
const line_count = 16

// The block has to have the view's shape already.
pub fn pack_bytes<T: Entry>(view: View<T>, bytes: Bytes, edit block: Block) {
  pack_plane<T, 4>(view, block.length, edit block.steps, (source, top, left, edit lines) => {
    load_bytes(source, top, left, edit lines)
  })

  block.bias = bytes.bias
  if bytes.bias != 0 { shift(edit block.steps) }
  sum_rows(bytes, quad(1, 1, 1, 1), edit block)
}

// Packs a view of one row as consecutive lanes, and not as a panel.
pub fn pack_byte_lines<T: Entry>(row: View<T>, bytes: Bytes) -> List<Step> {
  var lines = List.filled(row.columns().ceil_div(4 * panel_width), [i32(0); panel_width])
  for i in 0..lines.size {
    load_bytes(row, 0, i * 4 * panel_width, edit lines[i..i + 1])
  }

  if bytes.bias != 0 { shift(edit lines) }
  lines
}

// Packs the digits in the lowest `planes` places.
pub fn pack_words<T: Entry>(view: View<T>, planes: Size, edit block: Block) {
  for place in 0..planes {
    pack_plane<T, 2>(
      view,
      block.length,
      edit block.plane(place),
      (source, top, left, edit lines) => { load_words(source, place, top, left, edit lines) },
    )
  }
}

// Follows the order of the view's storage. `depth` is the number of digits in a lane.
inline fn pack_plane<T: Entry, depth>(
  view: View<T>,
  length: Size,
  edit steps: [Step],
  load: fn(View<T>, Size, Size, edit [Step]),
) {
  var lines = [[i32(0); panel_width]; line_count]
  if view.layout.reads_best_by_rows() {
    for panel in 0..panel_count(view.rows()) {
      edit run = steps.chunk(panel, length)
      for step in 0..length by line_count {
        load(view, panel * panel_width, depth * step, edit lines)
        transpose(lines, edit run[step..])
      }
    }
  } else {
    columns = view.transposed()
    for step in 0..length by line_count / depth {
      count = min(line_count / depth, length - step)
      for panel in 0..panel_count(view.rows()) by depth {
        load(columns, depth * step, panel * panel_width, edit lines)
        interleave<depth>(lines, count, edit steps[panel * length + step..], length)
      }
    }
  }
}

simd fn load_bytes<T: Entry>(view: View<T>, top: Size, left: Size, edit lines: [Step]) {
  load_lines<T, 4>(view, top, left, edit lines, entry => u8.wrap(entry))
}

// With the place a constant, a line takes a few instructions.
simd fn load_words<T: Entry>(
  view: View<T>,
  place: Place,
  top: Size,
  left: Size,
  edit lines: [Step],
) {
  match place {
    0 => load_lines<T, 2>(view, top, left, edit lines, entry => u16.wrap(digit(entry, 0)))
    1 => load_lines<T, 2>(view, top, left, edit lines, entry => u16.wrap(digit(entry, 1)))
    else => load_lines<T, 2>(view, top, left, edit lines, entry => u16.wrap(digit(entry, place)))
  }
}

// Loads a line from each row that follows (top, left), with zeros past the view's edges. It takes a
// slice and not an array, or its loops would be unrolled, and be slow to compile.
inline fn load_lines<T: Entry, depth>(
  view: View<T>,
  top: Size,
  left: Size,
  edit lines: [Step],
  bits_of: fn(Int) -> u16,
) {
  n = depth * panel_width
  height = min(view.rows() - top, lines.size)
  width = min(view.columns() - left, n)
  (storage, down, across) = (view.storage, view.layout.row_stride, view.layout.column_stride)
  first = view.layout.index(top, left)

  // A ragged line is still loaded whole if the storage goes on, and the excess is masked off.
  mask = line_of<depth>(k => if u16(k) < u16(width) { 0xffff } else { 0 })
  var gathered = [u16(0); depth * panel_width]

  // This is where the lines that are loaded a few calls later will be.
  ahead = if view.columns() <= block_rows { down *% (3 * line_count) } else { across *% (3 * n) }

  for row in 0..height {
    start = first + row * down
    storage.prefetch(start +% ahead)
    if across == 1 and 0 <= start <= storage.size - n {
      entries = storage[start..][..n]
      line = line_of<depth>(k => bits_of(entries[k].int()))
      for k in 0..panel_width { lines[row][k] = line[k] & mask[k] }
    } else if across == 2 and 0 <= start <= storage.size - 2 * n {
      storage.prefetch(start +% ahead +% n)
      entries = storage[start..][..2 * n]
      line = line_of<depth>(k => bits_of(entries[2 * k].int()))
      for k in 0..panel_width { lines[row][k] = line[k] & mask[k] }
    } else {
      for k in 0..width { gathered[k] = bits_of(storage[start + k * across].int()) }
      lines[row] = line_of<depth>(k => gathered[k])
    }
  }

  for row in height..lines.size { lines[row] = [0; panel_width] }
}

inline fn line_of<depth>(bits_at: fn(Size) -> u16) -> Step {
  var line: Step = [0; panel_width]
  if depth == 4 {
    var bytes = [u8(0); 64]
    for k in 0..64 { bytes[k] = u8.wrap(bits_at(k)) }
    for k in 0..panel_width {
      line[k] = quad(bytes[4 * k], bytes[4 * k + 1], bytes[4 * k + 2], bytes[4 * k + 3])
    }
  } else {
    var words = [i16(0); 32]
    for k in 0..32 { words[k] = i16.wrap(bits_at(k)) }
    for k in 0..panel_width { line[k] = pair(words[2 * k], words[2 * k + 1]) }
  }

  line
}

// Writes the steps of lines that are a panel's rows, as far as `steps` goes.
simd fn transpose(lines: [Step; 16], edit steps: [Step]) {
  var square = [[i32(0); 16]; 16]
  for row in 0..16 {
    for k in 0..16 { square[row][k] = lines[row][k] }
  }

  turned = riffle(riffle(riffle(riffle(square))))
  for step in 0..16 {
    if step < steps.size {
      for k in 0..16 { steps[step][k] = turned[step][k] }
    }
  }
}

// Takes lines that are columns, each of which crosses `depth` panels. It writes `count` steps of
// those panels, which are `length` apart, as far as `steps` goes.
simd fn interleave<depth>(lines: [Step], count: Size, edit steps: [Step], length: Size) {
  for step in 0..count {
    group = lines[depth * step..][..depth]
    if depth == 4 {
      var bytes = [[u8(0); 64]; 4]
      for i in 0..4 {
        for k in 0..64 { bytes[i][k] = unsigned_byte(group[i][k / 4], k % 4) }
      }

      store_across<4>(
        edit steps[step..],
        length,
        k => quad(bytes[0][k], bytes[1][k], bytes[2][k], bytes[3][k]),
      )
    } else {
      var words = [[i16(0); 32]; 2]
      for i in 0..2 {
        for k in 0..32 { words[i][k] = word(group[i], k) }
      }

      store_across<2>(edit steps[step..], length, k => pair(words[0][k], words[1][k]))
    }
  }
}

inline fn store_across<panels>(edit steps: [Step], length: Size, lane_of: fn(Size) -> i32) {
  for panel in 0..panels {
    if panel * length < steps.size {
      for k in 0..panel_width { steps[panel * length][k] = lane_of(panel * panel_width + k) }
    }
  }
}

// Takes a bias of 128 or -128 off each byte, which just flips its top bit.
simd fn shift(edit steps: [Step]) {
  for edit step in steps {
    for k in 0..panel_width { step[k] ^= i32.wrap(0x8080_8080) }
  }
}

// If `ones` were a constant, the compiler would fold it and miss the multiply-add instruction.
simd fn sum_rows(bytes: Bytes, ones: i32, edit block: Block) {
  for panel in 0..panel_count(block.rows) {
    steps = block.steps.chunk(panel, block.length)
    block.row_sums[panel] = if bytes.is_signed {
      sum_lanes(steps, lane => dot_bytes(lane, ones))
    } else {
      sum_lanes(steps, lane => dot_bytes(ones, lane))
    }
  }
}

// A block's row is too short for its sum to wrap.
inline fn sum_lanes(steps: [Step], sum_of: fn(i32) -> i32) -> Step {
  var sums: Step = [0; panel_width]
  for step in steps {
    for k in 0..panel_width { sums[k] = sums[k] +% sum_of(step[k]) }
  }

  sums
}
