// Why the packer's lines, squares and steps have the view's digits.

part of pack

// The digits that one plane takes from a matrix.
spec data Cut { grid: Grid, depth: Int, place: Place }

spec fn Cut.lane(self, row: Int, column: Int) -> i32 {
  cut_lane(@grid, @depth, @place, row, column)
}

spec fn entry_bits(entry: Int, depth: Int, place: Place) -> Int {
  opaque

  claim if entry == 0 { result == 0 }
  claim 0 <= result <= if depth == 4 { 0xff } else { 0xffff }

  if depth == 4 { u8.wrap(entry) } else { u16.wrap(digit(Int.wrap(entry), place)) }
}

spec fn Cut.bits(self, row: Int, column: Int) -> Int {
  entry_bits(@grid.at(row, column), @depth, @place)
}

// Reads a line as unsigned bytes or words.
spec fn field(line: Step, depth: Int, k: Int) -> Int {
  opaque

  if not (0 <= k < (if depth == 4 { 64 } else { 32 })) { return 0 }
  if depth == 4 { unsigned_byte(line[k / 4], k % 4) } else { u16.wrap(word(line, k)) }
}

spec fn is_mask(mask: Step, depth: Int, width: Int) -> Bool {
  every k in 0..depth * panel_width {
    field(mask, depth, k) == if k >= width { 0 } else if depth == 4 { 0xff } else { 0xffff }
  }
}

spec fn Cut.has_line(self, line: Step, row: Int, left: Int) -> Bool {
  every k in 0..panel_width { line[k] == @lane(row, left + @depth * k) }
}

spec fn Cut.has_lines(self, lines: [Step], top: Int, left: Int) -> Bool {
  every row, line in lines { @has_line(line, top + row, left) }
}

// It's step number n of a plane whose panels have this length.
spec fn Cut.has_step(self, step: Step, length: Int, n: Int) -> Bool {
  opaque

  every k in 0..panel_width {
    step[k] == @lane(row_of(n, length) * panel_width + k, @depth * column_of(n, length))
  }
}

// Every panel has its first `done` steps, and the first few have `count` more.
spec fn Cut.has_steps(
  self,
  steps: [Step],
  length: Int,
  done: Int,
  count: Int,
  panels: Int,
) -> Bool {
  every n in 0..steps.size {
    if column_of(n, length) < done or is_inside(n, length, panels, done + count) {
      @has_step(steps[n], length, n)
    }
  }
}

proof fn line_has_its_fields(cut: Cut, line: Step, row: Int, left: Int) {
  require cut.depth == 2 or cut.depth == 4
  require every k in 0..cut.depth * panel_width {
    field(line, cut.depth, k) == cut.bits(row, left + k)
  }

  claim cut.has_line(line, row, left)

  prove every k in 0..panel_width { line[k] == cut.lane(row, left + cut.depth * k) } by {
    unfold cut_lane(cut.grid, cut.depth, cut.place, row, left + cut.depth * k)
    lane_has_its_fields(line, cut.depth, k)
    if cut.depth == 4 {
      prove every i in 0..4 {
        field(line, 4, 4 * k + i) == u8.wrap(cut.grid.at(row, left + 4 * k + i))
      }
    } else {
      prove every i in 0..2 {
        i16.wrap(field(line, 2, 2 * k + i)) == digit(cut.grid.at(row, left + 2 * k + i), cut.place)
      }
    }
  }
}

proof fn lane_has_its_fields(line: Step, depth: Int, k: Int) {
  require 0 <= k < panel_width
  claim line[k] == quad(
    u8.wrap(field(line, 4, 4 * k)),
    u8.wrap(field(line, 4, 4 * k + 1)),
    u8.wrap(field(line, 4, 4 * k + 2)),
    u8.wrap(field(line, 4, 4 * k + 3)),
  )
  claim line[k] == pair(i16.wrap(field(line, 2, 2 * k)), i16.wrap(field(line, 2, 2 * k + 1)))

  lanes.lane_is_its_parts(line[k])
}

// The mask takes off whatever was loaded from beside the view.
proof fn masked_line(
  cut: Cut,
  line: Step,
  mask: Step,
  masked: Step,
  row: Int,
  left: Int,
  width: Int,
) {
  require cut.depth == 2 or cut.depth == 4,
    width == min(cut.grid.columns - left, cut.depth * panel_width)
  require is_mask(mask, cut.depth, width),
    every k in 0..panel_width { masked[k] == line[k] & mask[k] }
  require every k in 0..width { field(line, cut.depth, k) == cut.bits(row, left + k) }
  claim cut.has_line(masked, row, left)

  prove every k in 0..cut.depth * panel_width {
    field(masked, cut.depth, k) == cut.bits(row, left + k)
  } by {
    masked_field(line, mask, masked, cut.depth, k)
  }

  line_has_its_fields(cut, masked, row, left)
}

proof fn masked_field(line: Step, mask: Step, masked: Step, depth: Int, k: Int) {
  require depth == 2 or depth == 4, 0 <= k < depth * panel_width
  require every i in 0..panel_width { masked[i] == line[i] & mask[i] }
  claim if field(mask, depth, k) == 0 { field(masked, depth, k) == 0 }
  claim if field(mask, depth, k) == (if depth == 4 { 0xff } else { 0xffff }) {
    field(masked, depth, k) == field(line, depth, k)
  }

  if depth == 4 {
    masked_byte(line[k / 4], mask[k / 4], k % 4)
  } else {
    masked_word(line[k / 2], mask[k / 2], 16 * (k % 2))
  }
}

proof fn masked_byte(lane: i32, mask: i32, n: lanes.Quarter) {
  claim if unsigned_byte(mask, n) == 0 { unsigned_byte(lane & mask, n) == 0 }
  claim if unsigned_byte(mask, n) == 0xff {
    unsigned_byte(lane & mask, n) == unsigned_byte(lane, n)
  }
}

proof fn masked_word(lane: i32, mask: i32, shift: Int) {
  require shift == 0 or shift == 16
  claim if i16.wrap(mask >> shift) == 0 { i16.wrap((lane & mask) >> shift) == 0 }
  claim if i16.wrap(mask >> shift) == -1 {
    i16.wrap((lane & mask) >> shift) == i16.wrap(lane >> shift)
  }
}

// The lane that has digit k of each of this step's lines.
spec fn crossed(lines: [Step], depth: Int, step: Int, k: Int) -> i32 {
  opaque

  if step < 0 or depth * step + depth > lines.size { return 0 }
  if depth == 4 {
    group = lines[4 * step..]
    quad(
      u8.wrap(field(group[0], 4, k)),
      u8.wrap(field(group[1], 4, k)),
      u8.wrap(field(group[2], 4, k)),
      u8.wrap(field(group[3], 4, k)),
    )
  } else if depth == 2 {
    pair(i16.wrap(field(lines[2 * step], 2, k)), i16.wrap(field(lines[2 * step + 1], 2, k)))
  } else {
    0
  }
}

spec fn is_interleaved(
  lines: [Step],
  depth: Int,
  count: Int,
  before: [Step],
  steps: [Step],
  length: Int,
) -> Bool {
  steps.size == before.size and every n in 0..steps.size {
    if is_inside(n, length, depth, count) {
      every k in 0..panel_width {
        steps[n][k]
          == crossed(lines, depth, column_of(n, length), row_of(n, length) * panel_width + k)
      }
    } else {
      steps[n] == before[n]
    }
  }
}

proof fn crossed_columns(
  cut: Cut,
  turned: Grid,
  lines: [Step],
  top: Int,
  left: Int,
  step: Int,
  k: Int,
) {
  spec columns = Cut { ..cut, grid: turned }

  require cut.depth == 2 or cut.depth == 4,
    turned.is_transpose_of(cut.grid),
    columns.has_lines(lines, left, top)
  require step >= 0, cut.depth * step + cut.depth <= lines.size, 0 <= k < cut.depth * panel_width

  claim crossed(lines, cut.depth, step, k) == cut.lane(top + k, left + cut.depth * step)

  if cut.depth == 4 {
    prove every i in 4 * step..4 * step + 4 {
      field(lines[i], 4, k) == u8.wrap(cut.grid.at(top + k, left + i))
    }
  } else {
    prove every i in 2 * step..2 * step + 2 {
      i16.wrap(field(lines[i], 2, k)) == digit(cut.grid.at(top + k, left + i), cut.place)
    }
  }
}

proof fn columns_become_steps(
  cut: Cut,
  turned: Grid,
  lines: [Step],
  before: [Step],
  steps: [Step],
  length: Int,
  step: Int,
  count: Int,
  panel: Int,
) {
  spec corner = panel * length + step

  require cut.depth == 2 or cut.depth == 4, turned.is_transpose_of(cut.grid)
  require Cut { ..cut, grid: turned }.has_lines(lines, cut.depth * step, panel * panel_width)
  require panel >= 0, step >= 0, count > 0, step + count <= length, cut.depth * count <= lines.size
  require 0 <= corner <= steps.size, steps.size == before.size, steps[..corner] == before[..corner]
  require is_interleaved(lines, cut.depth, count, before[corner..], steps[corner..], length)
  require cut.has_steps(before, length, step, count, panel)

  claim cut.has_steps(steps, length, step, count, panel + cut.depth)

  positions_from(panel, step, count, length, steps.size)
  prove every n in 0..steps.size {
    if column_of(n, length) < step or is_inside(n, length, panel + cut.depth, step + count) {
      cut.has_step(steps[n], length, n)
    }
  } by {
    (row, column) = (row_of(n, length), column_of(n, length))
    if row >= panel and column >= step {
      prove every k in 0..panel_width {
        steps[n][k] == cut.lane(row * panel_width + k, cut.depth * column)
      } by {
        crossed_columns(
          cut,
          turned,
          lines,
          panel * panel_width,
          cut.depth * step,
          column - step,
          (row - panel) * panel_width + k,
        )
      }
    }
  }
}
