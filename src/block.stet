// An operand is packed and multiplied a block at a time, so that what's in use stays in the cache.
// A strip is the blocks that have the same rows, and a slab is those that have the same columns.

part proofs/block

import ./contents { byte_sum }
import ./flat
import ./format { Format }
import ./grid { Grid }

pub const panel_width = 16

// A block has up to four panels of up to 512 steps, which is 128 KB for each plane of digits.
pub const block_panels = 4
pub const block_rows = block_panels * panel_width
pub const block_length = 512

pub type Step = [i32; panel_width]
type Length = Int where 0 <= it <= block_length
type Bias = Int where -128 <= it <= 128

// `steps` has one plane after another, and in each, one panel of `length` steps after another.
// In a block of bytes, each entry is its byte plus `bias`, and `row_sums` adds up each row's bytes.
pub data Block {
  rows: Size = 0,
  length: Length = 0,
  steps: List<Step> = [],
  bias: Bias = 0,
  row_sums: [Step; block_panels] = [[0; panel_width]; block_panels],
}

pub fn panel_count(rows: Size) -> Size { rows.ceil_div(panel_width) }
pub fn strip_count(rows: Size) -> Size { rows.ceil_div(block_rows) }

pub fn Block.plane(self, number: Size) -> edit [Step] {
  @steps.chunk(number, panel_count(@rows) * @length)
}

// Makes room for a new block. It reuses the old one's steps, so the caller has to write them all.
pub fn Block.reshape(edit self, rows: Size, length: Length, planes: Size) {
  claim @rows == rows and @length == length and @bias == 0 and @steps.size == planes * @plane_size()

  (@rows, @length, @bias) = (rows, length, 0)
  size = planes * panel_count(rows) * length
  if size > @steps.size { @steps = List.filled(size, [i32(0); panel_width]) }
  @steps.truncate(size)
}

pub spec fn Block.panels(self) -> Int { (@rows + panel_width - 1) / panel_width }
pub spec fn Block.plane_size(self) -> Int { @panels() * @length }

// It's the grid's block that starts at (top, left), with zeros past the grid's edges.
pub spec fn Block.holds(self, grid: Grid, format: Format, top: Int, left: Int) -> Bool {
  @has_shape(grid, format, top, left)
    and @bias == format.bias()
    and (every plane in 0..format.planes() { @has_plane(grid, format, plane, top, left) })
    and (if format is :bytes(bytes) { @has_row_sums(bytes.is_signed, @panels()) })
}

pub spec fn Block.has_shape(self, grid: Grid, format: Format, top: Int, left: Int) -> Bool {
  depth = min(grid.columns - left, format.slab_depth())
  @rows == min(grid.rows - top, block_rows)
    and @rows > 0
    and depth > 0
    and @length == (if format is :bytes(_) { (depth + 3) / 4 } else { (depth + 1) / 2 })
    and @steps.size == format.planes() * @plane_size()
}

pub spec fn Block.has_plane(
  self,
  grid: Grid,
  format: Format,
  plane: Int,
  top: Int,
  left: Int,
) -> Bool {
  start = plane * @plane_size()
  0 <= start and start + @plane_size() <= @steps.size and every n in 0..@plane_size() {
    format.has_step(@steps[start + n], grid, plane, top, left, @length, n)
  }
}

pub spec fn Block.has_row_sums(self, is_signed: Bool, panels: Int) -> Bool {
  panels <= block_panels and every panel in 0..panels {
    panel * @length + @length <= @steps.size and every k in 0..panel_width {
      @row_sums[panel][k] == byte_sum(@steps[panel * @length..][..@length], is_signed, k, @length)
    }
  }
}
