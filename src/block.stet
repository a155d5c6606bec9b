// An operand is packed and multiplied a block at a time, so that what's in use stays in the cache.
// A strip is the blocks that have the same rows, and a slab is those that have the same columns.

pub const panel_width = 16

// A block has up to four panels of up to 512 steps, which is 128 KB for each plane of digits.
pub const block_panels = 4
pub const block_rows = block_panels * panel_width
pub const block_length = 512

pub type Step = [i32; panel_width]
type Length = Int where 0 <= it <= block_length
type Bias = Int where -128 <= it <= 128

// `steps` has one plane after another, and in each, one panel of `length` steps after another.
// In a block of bytes, each entry is its byte plus `bias`, and `row_sums` adds up each row's bytes.
pub data Block {
  rows: Size = 0,
  length: Length = 0,
  steps: List<Step> = [],
  bias: Bias = 0,
  row_sums: [Step; block_panels] = [[0; panel_width]; block_panels],
}

pub fn panel_count(rows: Size) -> Size { rows.ceil_div(panel_width) }
pub fn strip_count(rows: Size) -> Size { rows.ceil_div(block_rows) }

pub fn Block.plane(self, number: Size) -> edit [Step] {
  @steps.chunk(number, panel_count(@rows) * @length)
}

// Makes room for a new block. It reuses the old one's steps, so the caller has to write them all.
pub fn Block.reshape(edit self, rows: Size, length: Length, planes: Size) {
  (@rows, @length, @bias) = (rows, length, 0)
  size = planes * panel_count(rows) * length
  if size > @steps.size { @steps = List.filled(size, [i32(0); panel_width]) }
  @steps.truncate(size)
}
