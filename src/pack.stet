// Copies part of a view into the interleaved panels that the kernel reads.
//
// A panel is 16 rows of the matrix, stored as a run of steps. A step has a 32-bit lane for each
// row, with that row's digits from four columns if they're bytes, or two if they're words:
//
//     step s = [ (m[0][2s], m[0][2s+1]), (m[1][2s], m[1][2s+1]), …, (m[15][2s], m[15][2s+1]) ]
//
// Entries past the matrix's edges are zeros.

part proofs/pack

import ./block { Block, Step, block_length, block_rows, block_panels, panel_count, panel_width }
import ./contents { byte_sum, cut_lane }
import ./digits { Place, digit }
import ./entry { Entry }
import ./flat { column_of, is_inside, position_is, positions_from, positions_of_row, row_of }
import ./format { Bytes, Format }
import ./grid { Grid }
import ./lanes { dot_bytes, even, odd, pair, quad, top_bits, transpose_16, unsigned_byte, word }
import ./view { View }

// A line is one vector of digits that are neighbors in the view. They're loaded 16 lines at a time.
const line_count = 16

// The block has to have the view's shape already.
pub fn pack_bytes<T: Entry>(view: View<T>, bytes: Bytes, edit block: Block) {
  spec format = Format.bytes(bytes)

  proved require view.rows() <= block_rows and block.has_shape(view.grid(), format, 0, 0)
  claim block.holds(view.grid(), format, 0, 0)

  pack_plane<T, 4>(view, 0, block.length, edit block.steps)
  block.bias = bytes.bias
  if bytes.bias != 0 { shift(edit block.steps) }

  sum_rows(bytes, quad(1, 1, 1, 1), edit block)
}

// Packs a view of one row as consecutive lanes, and not as a panel.
pub fn pack_byte_lines<T: Entry>(row: View<T>, bytes: Bytes) -> List<Step> {
  claim result.size == (row.columns() + 63) / 64
  claim every i, line in result {
    every k in 0..panel_width {
      line[k] == Format.bytes(bytes).lane(row.grid(), 0, 0, 64 * i + 4 * k)
    }
  }

  var lines = List.filled(row.columns().ceil_div(4 * panel_width), [i32(0); panel_width])
  for i in 0..lines.size {
    invariant every done in 0..i {
      Cut { grid: row.grid(), depth: 4, place: 0 }.has_line(lines[done], 0, 64 * done)
    }

    load_bytes(row, 0, i * 4 * panel_width, edit lines[i..i + 1])
  }

  if bytes.bias != 0 { shift(edit lines) }
  lines
}

// Packs the digits in the lowest `planes` places.
pub fn pack_words<T: Entry>(view: View<T>, planes: Size, edit block: Block) {
  spec format = Format.words(planes)

  proved require block.length > 0 and block.rows == view.rows() and planes <= 4
  claim identical(block, Block { ..old block, steps: block.steps })
    and block.steps.size == (old block).steps.size
  claim every place in 0..planes { block.has_plane(view.grid(), format, place, 0, 0) }

  for place in 0..planes {
    spec before = block
    pack_plane<T, 2>(view, place, block.length, edit block.plane(place))
    spec start = place * block.plane_size()
    prove every n in 0..block.plane_size() {
      format.has_step(block.steps[start + n], view.grid(), place, 0, 0, block.length, n)
    }
  }
}

// Follows the order of the view's storage. `depth` is the number of digits in a lane.
inline fn pack_plane<T: Entry, depth>(
  view: View<T>,
  place: Place,
  length: Size,
  edit steps: [Step],
) {
  spec cut = Cut { grid: view.grid(), depth, place }

  proved require length > 0 and steps.size == (view.rows() + 15) / 16 * length
  claim every n in 0..steps.size { cut.has_step(steps[n], length, n) }

  if view.layout.reads_best_by_rows() {
    pack_rows<T, depth>(view, place, length, edit steps)
  } else {
    pack_columns<T, depth>(view, place, length, edit steps)
  }
}

inline fn pack_rows<T: Entry, depth>(
  view: View<T>,
  place: Place,
  length: Size,
  edit steps: [Step],
) {
  spec cut = Cut { grid: view.grid(), depth, place }

  proved require length > 0 and steps.size == (view.rows() + 15) / 16 * length
  claim every n in 0..steps.size { cut.has_step(steps[n], length, n) }

  var lines = [[i32(0); panel_width]; line_count]
  for panel in 0..panel_count(view.rows()) {
    proof positions_of_row(panel, length, steps.size)
    edit run = steps.chunk(panel, length)
    for step in 0..length by line_count {
      invariant every n in 0..panel * length + step { cut.has_step(steps[n], length, n) }

      load<T, depth>(view, place, panel * panel_width, depth * step, edit lines)
      transpose(lines, edit run[step..])
    }
  }
}

inline fn pack_columns<T: Entry, depth>(
  view: View<T>,
  place: Place,
  length: Size,
  edit steps: [Step],
) {
  spec cut = Cut { grid: view.grid(), depth, place }

  proved require length > 0 and steps.size == (view.rows() + 15) / 16 * length
  claim every n in 0..steps.size { cut.has_step(steps[n], length, n) }

  var lines = [[i32(0); panel_width]; line_count]
  columns = view.transposed()
  proof positions_of_row((view.rows() + 15) / 16, length, steps.size)
  for step in 0..length by line_count / depth {
    count = min(line_count / depth, length - step)
    for panel in 0..panel_count(view.rows()) by depth {
      invariant cut.has_steps(steps, length, step, count, panel)

      load<T, depth>(columns, place, depth * step, panel * panel_width, edit lines)
      spec before = steps
      interleave<depth>(lines, count, edit steps[panel * length + step..], length)
      proof columns_become_steps(
        cut,
        columns.grid(),
        lines,
        before,
        steps,
        length,
        step,
        count,
        panel,
      )
    }
  }
}

inline fn load<T: Entry, depth>(
  view: View<T>,
  place: Place,
  top: Size,
  left: Size,
  edit lines: [Step],
) {
  claim Cut { grid: view.grid(), depth, place }.has_lines(lines, top, left)

  if depth == 4 {
    load_bytes(view, top, left, edit lines)
  } else {
    load_words(view, place, top, left, edit lines)
  }
}

simd fn load_bytes<T: Entry>(view: View<T>, top: Size, left: Size, edit lines: [Step]) {
  claim Cut { grid: view.grid(), depth: 4, place: 0 }.has_lines(lines, top, left)

  load_lines<T, 4>(view, 0, top, left, edit lines)
}

// With the place a constant, a line takes a few instructions.
simd fn load_words<T: Entry>(
  view: View<T>,
  place: Place,
  top: Size,
  left: Size,
  edit lines: [Step],
) {
  claim Cut { grid: view.grid(), depth: 2, place }.has_lines(lines, top, left)

  match place {
    0 => load_lines<T, 2>(view, 0, top, left, edit lines)
    1 => load_lines<T, 2>(view, 1, top, left, edit lines)
    else => load_lines<T, 2>(view, place, top, left, edit lines)
  }
}

// Loads a line from each row that follows (top, left), with zeros past the view's edges. It takes a
// slice and not an array, or its loops would be unrolled, and be slow to compile.
inline fn load_lines<T: Entry, depth>(
  view: View<T>,
  place: Place,
  top: Size,
  left: Size,
  edit lines: [Step],
) {
  spec cut = Cut { grid: view.grid(), depth, place }

  claim cut.has_lines(lines, top, left)

  n = depth * panel_width
  height = min(view.rows() - top, lines.size)
  width = min(view.columns() - left, n)
  (storage, down, across) = (view.storage, view.layout.row_stride, view.layout.column_stride)
  first = view.layout.index(top, left)

  // A ragged line is still loaded whole if the storage goes on, and the excess is masked off.
  mask = mask_for<depth>(width)
  var gathered = [u16(0); depth * panel_width]

  // This is where the lines that are loaded a few calls later will be.
  ahead = if view.columns() <= block_rows { down *% (3 * line_count) } else { across *% (3 * n) }

  for row in 0..height {
    invariant every r in 0..row { cut.has_line(lines[r], top + r, left) }
    invariant every k in width..n { gathered[k] == 0 }

    start = first + row * down

    storage.prefetch(start +% ahead)
    if across == 1 and 0 <= start <= storage.size - n {
      entries = storage[start..][..n]
      line = line_of<depth>(k => bits_of<depth>(entries[k].int(), place))
      for k in 0..panel_width { lines[row][k] = line[k] & mask[k] }
      proof masked_line(cut, line, mask, lines[row], top + row, left, width)
    } else if across == 2 and 0 <= start <= storage.size - 2 * n {
      storage.prefetch(start +% ahead +% n)
      entries = storage[start..][..2 * n]
      line = line_of<depth>(k => bits_of<depth>(entries[2 * k].int(), place))
      for k in 0..panel_width { lines[row][k] = line[k] & mask[k] }
      proof masked_line(cut, line, mask, lines[row], top + row, left, width)
    } else {
      for k in 0..width {
        gathered[k] = bits_of<depth>(storage[start + k * across].int(), place)
      }

      lines[row] = line_of<depth>(k => gathered[k])
      proof line_has_its_fields(cut, lines[row], top + row, left)
    }
  }

  for row in height..lines.size { lines[row] = [0; panel_width] }
}

inline fn bits_of<depth>(entry: Int, place: Place) -> u16 {
  claim result == entry_bits(entry, depth, place)

  if depth == 4 { u8.wrap(entry) } else { u16.wrap(digit(entry, place)) }
}

inline fn mask_for<depth>(width: Size) -> Step {
  claim is_mask(result, depth, width)

  line_of<depth>(k => if u16(k) < u16(width) { 0xffff } else { 0 })
}

inline fn line_of<depth>(bits_at: fn(Size) -> u16) -> Step {
  var line: Step = [0; panel_width]
  if depth == 4 {
    var bytes = [u8(0); 64]
    for k in 0..64 { bytes[k] = u8.wrap(bits_at(k)) }
    line = line_of_bytes(bytes)
  } else {
    var words = [i16(0); 32]
    for k in 0..32 { words[k] = i16.wrap(bits_at(k)) }
    line = line_of_words(words)
  }

  line
}

inline fn line_of_bytes(bytes: [u8; 64]) -> Step {
  claim every k in 0..64 { field(result, 4, k) == bytes[k] } by { cases k % 4 }

  var line: Step = [0; panel_width]
  for k in 0..panel_width {
    line[k] = quad(bytes[4 * k], bytes[4 * k + 1], bytes[4 * k + 2], bytes[4 * k + 3])
  }

  line
}

inline fn line_of_words(words: [i16; 32]) -> Step {
  claim every k in 0..32 { field(result, 2, k) == u16.wrap(words[k]) } by { cases k % 2 }

  var line: Step = [0; panel_width]
  for k in 0..panel_width { line[k] = pair(words[2 * k], words[2 * k + 1]) }
  line
}

// Writes the steps of lines that are a panel's rows, as far as `steps` goes.
simd fn transpose(lines: [Step; 16], edit steps: [Step]) {
  claim every step in 0..min(steps.size, 16) {
    every k in 0..16 { steps[step][k] == lines[k][step] }
  }

  claim every step in 16..steps.size { steps[step] == (old steps)[step] }

  var square = [[i32(0); 16]; 16]
  for row in 0..16 {
    for k in 0..16 { square[row][k] = lines[row][k] }
  }

  prove every row in 0..16 {
    every k in 0..16 { square[row][k] == lines[row][k] }
  }

  turned = transpose_16(square)
  for step in 0..16 {
    invariant every s in 0..min(steps.size, step) {
      every k in 0..16 { steps[s][k] == turned[s][k] }
    }

    if step < steps.size {
      for k in 0..16 { steps[step][k] = turned[step][k] }
    }
  }
}

// Takes lines that are columns, each of which crosses `depth` panels. It writes `count` steps of
// those panels, which are `length` apart, as far as `steps` goes.
simd fn interleave<depth>(lines: [Step], count: Size, edit steps: [Step], length: Size) {
  proved require count <= length and (depth == 2 or depth == 4)
  claim is_interleaved(lines, depth, count, old steps, steps, length)

  for step in 0..count {
    invariant is_interleaved(lines, depth, step, old steps, steps, length)

    spec before = steps
    group = lines[depth * step..][..depth]
    if depth == 4 {
      var bytes = [[u8(0); 64]; 4]
      for i in 0..4 {
        invariant every done in 0..i {
          every k in 0..64 { bytes[done][k] == field(group[done], 4, k) }
        }

        split_into_bytes(group[i], edit bytes[i])
      }

      store_across<4>(
        edit steps[step..],
        length,
        k => quad(bytes[0][k], bytes[1][k], bytes[2][k], bytes[3][k]),
      )
    } else {
      var words = [[i16(0); 32]; 2]
      for i in 0..2 {
        invariant every done in 0..i {
          every k in 0..32 { words[done][k] == i16.wrap(field(group[done], 2, k)) }
        }

        split_into_words(group[i], edit words[i])
      }

      store_across<2>(edit steps[step..], length, k => pair(words[0][k], words[1][k]))
    }

    proof positions_from(0, step, 1, length, steps.size)
  }
}

inline fn split_into_bytes(line: Step, edit bytes: [u8; 64]) {
  claim every k in 0..64 { bytes[k] == field(line, 4, k) }

  for k in 0..64 { bytes[k] = unsigned_byte(line[k / 4], k % 4) }
}

inline fn split_into_words(line: Step, edit words: [i16; 32]) {
  claim every k in 0..32 { words[k] == i16.wrap(field(line, 2, k)) }

  for k in 0..32 { words[k] = word(line, k) }
}

inline fn store_across<panels>(edit steps: [Step], length: Size, lane_of: fn(Size) -> i32) {
  proved require length > 0
  claim every n in 0..steps.size {
    if is_inside(n, length, panels, 1) {
      every k in 0..panel_width { steps[n][k] == lane_of(row_of(n, length) * panel_width + k) }
    } else {
      steps[n] == (old steps)[n]
    }
  }

  for panel in 0..panels {
    invariant every n in 0..steps.size {
      if is_inside(n, length, panel, 1) {
        every k in 0..panel_width { steps[n][k] == lane_of(row_of(n, length) * panel_width + k) }
      } else {
        steps[n] == (old steps)[n]
      }
    }

    proof positions_of_row(panel, length, steps.size)
    if panel * length < steps.size {
      for k in 0..panel_width { steps[panel * length][k] = lane_of(panel * panel_width + k) }
    }
  }
}

// Takes a bias of 128 or -128 off each byte, which just flips its top bit.
simd fn shift(edit steps: [Step]) {
  claim every n in 0..steps.size {
    every k in 0..panel_width { steps[n][k] == (old steps)[n][k] ^ top_bits }
  }

  for edit step in steps {
    for k in 0..panel_width { step[k] ^= top_bits }
  }
}

// If `ones` were a constant, the compiler would fold it and miss the multiply-add instruction.
simd fn sum_rows(bytes: Bytes, ones: i32, edit block: Block) {
  proved require ones == quad(1, 1, 1, 1)
  claim identical(block, Block { ..old block, row_sums: block.row_sums })
  claim block.has_row_sums(bytes.is_signed, block.panels())

  for panel in 0..panel_count(block.rows) {
    invariant block.has_row_sums(bytes.is_signed, panel)

    steps = block.steps.chunk(panel, block.length)
    block.row_sums[panel] = if bytes.is_signed {
      sum_lanes(steps, true, ones)
    } else {
      sum_lanes(steps, false, ones)
    }
  }
}

// A block's row is too short for its sum to wrap.
inline fn sum_lanes(steps: [Step], is_signed: Bool, ones: i32) -> Step {
  proved require ones == quad(1, 1, 1, 1) and steps.size <= block_length
  claim every k in 0..panel_width { result[k] == byte_sum(steps, is_signed, k, steps.size) }

  var sums: Step = [0; panel_width]
  for done, step in steps {
    invariant every k in 0..panel_width { sums[k] == byte_sum(steps, is_signed, k, done) }

    for k in 0..panel_width {
      sums[k] = sums[k]
        +% if is_signed { dot_bytes(step[k], ones) } else { dot_bytes(ones, step[k]) }
    }
  }

  sums
}
