// Replaces one row of a kept operand in place. A right operand's column is a row of its transpose.

part of operand

pub type BadReplacement = outside_operand | wrong_shape

BadReplacement is Shown {
  fn text(self) -> Text {
    match self {
      :outside_operand => "the kept operand has no such row or column"
      :wrong_shape => "the view doesn't have the shape of the row or column that it would replace"
    }
  }
}

// `format_for` is the one that it was kept with.
pub fn Kept.replace_row<T: Entry>(
  edit self,
  row: Int,
  entries: View<T>,
  format_for: fn(Range) -> Format,
) fails BadReplacement {
  if not (0 <= row < @rows) { fail :outside_operand }
  if entries.rows() != 1 or entries.columns() != @depth { fail :wrong_shape }

  // The bounds never shrink, or a row that came and went would have everything packed again each
  // time.
  bounds = @bounds.joined(entries.range())
  if bounds.is_zero() { return }

  format = format_for(bounds)
  if format != @format or @bounds.is_zero() { @blocks = @repacked(format) }
  write_row(edit @blocks, format, row, entries)
  (@bounds, @are_bounds_exact, @format) = (bounds, false, format)
}

// Packs the entries by themselves, and copies their lanes over the row's in each slab.
fn write_row<T: Entry>(edit blocks: [Block], format: Format, row: Size, entries: View<T>) {
  var packed = Block {}
  for slab, edit block in blocks.chunk(row / block_rows, format.slab_count(entries.columns())) {
    entries.fill(format, 0, slab, edit packed)
    copy_row(packed, format.planes(), row % block_rows, edit block)
  }
}

// Takes a block of one row.
fn copy_row(packed: Block, planes: Size, row: Size, edit block: Block) {
  (panel, k) = (row / panel_width, row % panel_width)
  for plane in 0..planes {
    edit steps = block.plane(plane).chunk(panel, packed.length)
    for n, step in packed.plane(plane) { steps[n][k] = step[0] }
  }

  block.row_sums[panel][k] = packed.row_sums[0][0]
}
