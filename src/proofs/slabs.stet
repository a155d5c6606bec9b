// Why the kernel's totals for two packed blocks are their matrices' dot products over that slab.
// None of this is compiled.

import ../accumulator { Range }
import ../block { Block, block_rows, panel_width }
import ../contents { byte_sum, byte_total, cut_lane, halved_lane }
import ../flat
import ../format { Bytes, Format, digit_keeps_to_its_limit }
import ../grid { Grid }
import ../lanes { dot_bytes, even, odd, quad, signed_byte, top_bits, unsigned_byte }
import ../passes { Pass, Scheme, byte_pass, terms }
import ../product { dot }
import ../totals {
  bias_terms, block_total, can_multiply, can_run, lane_at, pass_sum, passes_sum, row_sum,
  step_product,
}

// The operands of a product, with the right one transposed, and ranges that hold their entries.
pub spec data Operands { xs: Grid, ys: Grid, a: Range, b: Range }

pub spec fn Operands.suit(self, scheme: Scheme) -> Bool {
  @xs.columns == @ys.columns
    and @xs.is_within(@a)
    and @ys.is_within(@b)
    and scheme.multiplies(@a, @b)
    and scheme.passes.size > 0
    and scheme.left.lane_depth() == scheme.right.lane_depth()
}

// A block of each operand. They start at these rows, and at the same column.
pub spec data Meeting {
  operands: Operands,
  scheme: Scheme,
  left: Block,
  right: Block,
  x_top: Int,
  y_top: Int,
  start: Int,
}

pub spec fn Meeting.is_valid(self) -> Bool {
  @operands.suit(@scheme)
    and @start >= 0
    and @left.holds(@operands.xs, @scheme.left, @x_top, @start)
    and @right.holds(@operands.ys, @scheme.right, @y_top, @start)
}

spec fn Meeting.has_rows(self, i: Int, j: Int) -> Bool {
  0 <= i < @left.panels() * panel_width and 0 <= j < @right.panels() * panel_width
}

// The dot product of the blocks' rows i and j, as far as this many columns into them.
pub spec fn Meeting.dot(self, i: Int, j: Int, depth: Int) -> Int {
  (xs, ys) = (@operands.xs, @operands.ys)
  dot(xs, ys, @x_top + i, @y_top + j, @start + depth) - dot(xs, ys, @x_top + i, @y_top + j, @start)
}

pub proof fn blocks_can_multiply(meeting: Meeting) {
  require meeting.is_valid()
  claim can_multiply(meeting.left, meeting.right, meeting.scheme.passes)

  (left, right) = (meeting.left, meeting.right)
  prove every pass in meeting.scheme.passes { can_run(left, right, pass) } by {
    unfold meeting.scheme.multiplies(meeting.operands.a, meeting.operands.b)
    if pass.lanes is not :split_words {
      prove every i in 0..left.panels() * panel_width {
        every j in 0..right.panels() * panel_width {
          every step in 0..left.length {
            step_product(left, right, pass, i, j, step).abs() <= i32.max_value() / pass.run
          }
        }
      } by {
        if meeting.scheme.left is not :bytes(_) { words_have_a_limit(meeting, pass, i, j, step) }
      }
    }
  }
}

pub proof fn blocks_multiply(meeting: Meeting, i: Int, j: Int) {
  spec total = block_total(meeting.left, meeting.right, meeting.scheme.passes, i, j)

  require meeting.is_valid(), 0 <= i < meeting.left.rows, 0 <= j < meeting.right.rows

  claim Int.wrap(total) == Int.wrap(meeting.dot(i, j, meeting.scheme.left.slab_depth()))

  (left, right, format) = (meeting.left, meeting.right, meeting.scheme.left)
  (xs, ys, row, column) =
    (meeting.operands.xs, meeting.operands.ys, meeting.x_top + i, meeting.y_top + j)
  depth = format.lane_depth() * left.length
  if depth < format.slab_depth() {
    product.padding_adds_nothing(
      xs,
      ys,
      row,
      column,
      meeting.start + depth,
      meeting.start + format.slab_depth(),
    )
  }

  if format is :bytes(_) {
    bytes_multiply(meeting, i, j, left.length)
    row_sum_is_there(left, xs, format, meeting.x_top, meeting.start, i)
    row_sum_is_there(right, ys, meeting.scheme.right, meeting.y_top, meeting.start, j)
    unfold meeting.scheme.multiplies(meeting.operands.a, meeting.operands.b)
  } else {
    words_multiply(meeting, i, j, left.length)
  }
}

pub proof fn lane_is_there(
  block: Block,
  grid: Grid,
  format: Format,
  top: Int,
  left: Int,
  plane: Int,
  row: Int,
  step: Int,
) {
  spec n = row / panel_width * block.length + step

  require block.holds(grid, format, top, left), 0 <= plane < format.planes()
  require 0 <= row < block.panels() * panel_width, 0 <= step < block.length

  claim lane_at(block, plane, row, step)
    == format.lane(grid, plane, top + row, left + format.lane_depth() * step)
  claim 0 <= n < block.plane_size()

  flat.position_is(row / panel_width, step, block.length)
  prove block.has_plane(grid, format, plane, top, left)
}

// Words

proof fn lane_has_digits(format: Format, grid: Grid, plane: Int, row: Int, column: Int) {
  spec lane = format.lane(grid, plane, row, column)

  require format is not :bytes(_), 0 <= plane < min(format.planes(), 4)

  claim even(lane) == format.digit(grid.at(row, column), plane)
  claim odd(lane) == format.digit(grid.at(row, column + 1), plane)
}

spec fn Meeting.x(self, i: Int, column: Int) -> Int { @operands.xs.at(@x_top + i, @start + column) }
spec fn Meeting.y(self, j: Int, column: Int) -> Int { @operands.ys.at(@y_top + j, @start + column) }

spec fn Meeting.digit_product(self, pass: Pass, i: Int, j: Int, column: Int) -> Int {
  @scheme.left.digit(@x(i, column), pass.left_plane)
    * @scheme.right.digit(@y(j, column), pass.right_plane)
}

proof fn step_multiplies_digits(meeting: Meeting, pass: Pass, i: Int, j: Int, step: Int) {
  require meeting.is_valid(),
    meeting.scheme.left is not :bytes(_),
    meeting.has_rows(i, j),
    0 <= step < meeting.left.length
  require meeting.scheme.has_room_for(pass, meeting.operands.a, meeting.operands.b)
  claim step_product(meeting.left, meeting.right, pass, i, j, step)
    == meeting.digit_product(pass, i, j, 2 * step) + meeting.digit_product(pass, i, j, 2 * step + 1)

  (scheme, xs, ys, start) =
    (meeting.scheme, meeting.operands.xs, meeting.operands.ys, meeting.start)
  unfold scheme.multiplies(meeting.operands.a, meeting.operands.b)
  lane_is_there(meeting.left, xs, scheme.left, meeting.x_top, start, pass.left_plane, i, step)
  lane_is_there(meeting.right, ys, scheme.right, meeting.y_top, start, pass.right_plane, j, step)
  lane_has_digits(scheme.left, xs, pass.left_plane, meeting.x_top + i, start + 2 * step)
  lane_has_digits(scheme.right, ys, pass.right_plane, meeting.y_top + j, start + 2 * step)
}

proof fn words_have_a_limit(meeting: Meeting, pass: Pass, i: Int, j: Int, step: Int) {
  require meeting.is_valid(),
    meeting.scheme.left is not :bytes(_),
    meeting.has_rows(i, j),
    0 <= step < meeting.left.length
  require meeting.scheme.has_room_for(pass, meeting.operands.a, meeting.operands.b),
    pass.lanes is :words
  claim step_product(meeting.left, meeting.right, pass, i, j, step).abs()
    <= i32.max_value() / pass.run

  (scheme, a, b) = (meeting.scheme, meeting.operands.a, meeting.operands.b)
  (x_limit, y_limit) =
    (scheme.left.limit(a, pass.left_plane), scheme.right.limit(b, pass.right_plane))
  step_multiplies_digits(meeting, pass, i, j, step)
  prove every column in 2 * step..2 * step + 2 {
    meeting.digit_product(pass, i, j, column).abs() <= x_limit * y_limit
  } by {
    digit_keeps_to_its_limit(scheme.left, a, meeting.x(i, column), pass.left_plane)
    digit_keeps_to_its_limit(scheme.right, b, meeting.y(j, column), pass.right_plane)
  }
}

proof fn step_adds_terms(meeting: Meeting, count: Int, i: Int, j: Int, step: Int) {
  spec scheme = meeting.scheme

  require meeting.is_valid(),
    scheme.left is not :bytes(_),
    meeting.has_rows(i, j),
    0 <= step < meeting.left.length
  require 0 <= count <= scheme.passes.size
  decreases count

  claim passes_sum(meeting.left, meeting.right, scheme.passes, count, i, j, step + 1)
    == passes_sum(meeting.left, meeting.right, scheme.passes, count, i, j, step)
      + terms(
        scheme.passes[..count],
        scheme.left,
        scheme.right,
        meeting.x(i, 2 * step),
        meeting.y(j, 2 * step),
      )
      + terms(
        scheme.passes[..count],
        scheme.left,
        scheme.right,
        meeting.x(i, 2 * step + 1),
        meeting.y(j, 2 * step + 1),
      )

  if count > 0 {
    pass = scheme.passes[count - 1]
    step_adds_terms(meeting, count - 1, i, j, step)

    step_multiplies_digits(meeting, pass, i, j, step)
  }
}

proof fn no_steps_add_nothing(
  left: Block,
  right: Block,
  passes: [Pass],
  count: Int,
  i: Int,
  j: Int,
) {
  claim passes_sum(left, right, passes, count, i, j, 0) == 0
}

proof fn terms_multiply(operands: Operands, scheme: Scheme, i: Int, j: Int, column: Int) {
  spec x = operands.xs.at(i, column)
  spec y = operands.ys.at(j, column)

  require operands.suit(scheme), scheme.left is not :bytes(_)

  claim Int.wrap(terms(scheme.passes, scheme.left, scheme.right, x, y)) == Int.wrap(x * y)
}

proof fn words_multiply(meeting: Meeting, i: Int, j: Int, steps: Int) {
  spec passes = meeting.scheme.passes

  require meeting.is_valid(),
    meeting.scheme.left is not :bytes(_),
    meeting.has_rows(i, j),
    0 <= steps <= meeting.left.length
  decreases steps

  claim Int.wrap(passes_sum(meeting.left, meeting.right, passes, passes.size, i, j, steps))
    == Int.wrap(meeting.dot(i, j, 2 * steps))

  if steps == 0 {
    no_steps_add_nothing(meeting.left, meeting.right, passes, passes.size, i, j)
  } else {
    (scheme, column) = (meeting.scheme, 2 * (steps - 1))
    (x, y, next_x, next_y) = (
      meeting.x(i, column),
      meeting.y(j, column),
      meeting.x(i, column + 1),
      meeting.y(j, column + 1),
    )
    words_multiply(meeting, i, j, steps - 1)
    step_adds_terms(meeting, passes.size, i, j, steps - 1)
    terms_multiply(
      meeting.operands,
      scheme,
      meeting.x_top + i,
      meeting.y_top + j,
      meeting.start + column,
    )
    terms_multiply(
      meeting.operands,
      scheme,
      meeting.x_top + i,
      meeting.y_top + j,
      meeting.start + column + 1,
    )
    prove meeting.dot(i, j, column + 1) == meeting.dot(i, j, column) + x * y
    prove meeting.dot(i, j, column + 2) == meeting.dot(i, j, column + 1) + next_x * next_y
  }
}

// Bytes

pub spec fn read_byte(lane: i32, is_signed: Bool, n: lanes.Quarter) -> Int {
  if is_signed { signed_byte(lane, n) } else { unsigned_byte(lane, n) }
}

pub proof fn lane_has_bytes(bytes: Bytes, grid: Grid, range: Range, row: Int, column: Int) {
  spec lane = Format.bytes(bytes).lane(grid, 0, row, column)

  require grid.is_within(range), Format.bytes(bytes).holds(range)

  claim read_byte(lane, bytes.is_signed, 0) == grid.at(row, column) - bytes.bias
    and read_byte(lane, bytes.is_signed, 1) == grid.at(row, column + 1) - bytes.bias
    and read_byte(lane, bytes.is_signed, 2) == grid.at(row, column + 2) - bytes.bias
    and read_byte(lane, bytes.is_signed, 3) == grid.at(row, column + 3) - bytes.bias

  four_bytes_read_back(
    bytes,
    grid.at(row, column),
    grid.at(row, column + 1),
    grid.at(row, column + 2),
    grid.at(row, column + 3),
  )
}

proof fn four_bytes_read_back(bytes: Bytes, a: Int, b: Int, c: Int, d: Int) {
  spec least = bytes.bias + if bytes.is_signed { -128 } else { 0 }
  spec cut = quad(u8.wrap(a), u8.wrap(b), u8.wrap(c), u8.wrap(d))
  spec lane = if bytes.bias == 0 { cut } else { cut ^ top_bits }

  require least <= a <= least + 255,
    least <= b <= least + 255,
    least <= c <= least + 255,
    least <= d <= least + 255

  claim read_byte(lane, bytes.is_signed, 0) == a - bytes.bias
    and read_byte(lane, bytes.is_signed, 1) == b - bytes.bias
    and read_byte(lane, bytes.is_signed, 2) == c - bytes.bias
    and read_byte(lane, bytes.is_signed, 3) == d - bytes.bias
}

// The terms for the biases make up just what the bytes' products lack.
pub proof fn byte_lanes_multiply(
  operands: Operands,
  left: Bytes,
  right: Bytes,
  i: Int,
  j: Int,
  column: Int,
) {
  spec x = Format.bytes(left).lane(operands.xs, 0, i, column)
  spec y = Format.bytes(right).lane(operands.ys, 0, j, column)

  require left.is_signed != right.is_signed,
    column >= 0,
    operands.xs.is_within(operands.a),
    operands.ys.is_within(operands.b)
  require Format.bytes(left).holds(operands.a), Format.bytes(right).holds(operands.b)

  claim dot(operands.xs, operands.ys, i, j, column + 4)
      - dot(operands.xs, operands.ys, i, j, column)
    == (if left.is_signed { dot_bytes(x, y) } else { dot_bytes(y, x) })
      + right.bias * (byte_total(x, left.is_signed) + 4 * left.bias)
      + left.bias * byte_total(y, right.is_signed)
  claim byte_total(y, right.is_signed) + 4 * right.bias
    == operands.ys.at(j, column)
      + operands.ys.at(j, column + 1)
      + operands.ys.at(j, column + 2)
      + operands.ys.at(j, column + 3)

  lane_has_bytes(left, operands.xs, operands.a, i, column)
  lane_has_bytes(right, operands.ys, operands.b, j, column)
  unfold dot(operands.xs, operands.ys, i, j, column + 4) 4
}

pub spec fn panel_sum(block: Block, is_signed: Bool, row: Int, steps: Int) -> Int {
  if steps <= 0 {
    0
  } else {
    panel_sum(block, is_signed, row, steps - 1)
      + byte_total(lane_at(block, 0, row, steps - 1), is_signed)
  }
}

pub proof fn row_sum_is_there(
  block: Block,
  grid: Grid,
  format: Format,
  top: Int,
  left: Int,
  row: Int,
) {
  require block.holds(grid, format, top, left), 0 <= row < block.rows
  claim if format is :bytes(bytes) {
    row_sum(block, row) == panel_sum(block, bytes.is_signed, row, block.length)
  }
}

proof fn bytes_multiply(meeting: Meeting, i: Int, j: Int, steps: Int) {
  spec left = meeting.left
  spec right = meeting.right

  require meeting.is_valid(),
    meeting.scheme.left is :bytes(_),
    meeting.has_rows(i, j),
    0 <= steps <= left.length
  decreases steps

  claim meeting.dot(i, j, 4 * steps)
    == passes_sum(left, right, meeting.scheme.passes, 1, i, j, steps)
      + right.bias * (panel_sum(left, true, i, steps) + 4 * steps * left.bias)
      + left.bias * panel_sum(right, false, j, steps)

  (scheme, operands) = (meeting.scheme, meeting.operands)
  prove every n in 0..steps + 1 {
    passes_sum(left, right, scheme.passes, 1, i, j, n) == pass_sum(left, right, byte_pass, i, j, n)
  }

  if steps > 0 and scheme.left is :bytes(x_bytes) and scheme.right is :bytes(y_bytes) {
    bytes_multiply(meeting, i, j, steps - 1)
    lane_is_there(left, operands.xs, scheme.left, meeting.x_top, meeting.start, 0, i, steps - 1)
    lane_is_there(right, operands.ys, scheme.right, meeting.y_top, meeting.start, 0, j, steps - 1)
    byte_lanes_multiply(
      operands,
      x_bytes,
      y_bytes,
      meeting.x_top + i,
      meeting.y_top + j,
      meeting.start + 4 * (steps - 1),
    )
  }
}
