// Matrices that borrow their entries from the caller's storage.

import ./accumulator { Range }
import ./entry { Entry }
import ./layout { Layout }

pub type View<T: Entry> { pub readonly storage: [T], pub readonly layout: Layout }
  claim @layout.stays_within(@storage.size)

pub type BadView = wrong_size | outside_storage | outside_view

BadView is Shown {
  fn text(self) -> Text {
    match self {
      :wrong_size => "the storage doesn't hold exactly rows times columns entries"
      :outside_storage => "the view reaches outside its storage"
      :outside_view => "the block reaches outside the view"
    }
  }
}

pub fn View.strided(storage: [T], layout: Layout) -> View<T> fails BadView {
  claim succeeds == layout.stays_within(storage.size)
  claim if succeeds { result.layout == layout and result.storage == storage }

  if not layout.fits(storage.size) { fail :outside_storage }
  View { storage, layout }
}

pub fn View.row_major(storage: [T], rows: Size, columns: Size) -> View<T> fails BadView {
  if i128(rows) * columns != storage.size { fail :wrong_size }
  View.strided(storage, Layout { rows, columns, row_stride: columns, column_stride: 1 })
}

pub fn View.column_major(storage: [T], rows: Size, columns: Size) -> View<T> fails BadView {
  View.row_major(storage, columns, rows).transposed()
}

pub fn View.rows(self) -> Size { @layout.rows }
pub fn View.columns(self) -> Size { @layout.columns }

pub fn View.at(self, row: Int, column: Int) -> T {
  require 0 <= row < @rows(), 0 <= column < @columns()

  @storage[@layout.index(row, column)]
}

pub fn View.transposed(self) -> View<T> { View { storage: @storage, layout: @layout.transposed() } }

// Returns the part of the view that has this many rows and columns, and starts at (top, left).
pub fn View.block(self, top: Size, left: Size, rows: Size, columns: Size) -> View<T> fails BadView {
  if top + rows > @rows() or left + columns > @columns() { fail :outside_view }

  // An empty block has no first entry to start at.
  offset = if rows == 0 or columns == 0 { 0 } else { @layout.index(top, left) }
  View.strided(@storage, Layout { ..@layout, rows, columns, offset })
}

// Copies the entries out, in row-major order.
pub fn View.list(self) -> List<T> {
  var entries = List<T>()
  if @columns() == 0 { return entries }

  entries.reserve(@rows() * @columns())
  for row in 0..@rows() {
    for column in 0..@columns() { entries.push(@at(row, column)) }
  }

  entries
}

// Returns the least and greatest entries, or zero for both if there are none.
pub fn View.range(self) -> Range {
  if @rows() == 0 or @columns() == 0 { return Range { low: 0, high: 0 } }

  // A zero stride only repeats entries, and can make a view far larger than its storage.
  rows: Size = if @layout.row_stride == 0 { 1 } else { @rows() }
  columns: Size = if @layout.column_stride == 0 { 1 } else { @columns() }
  distinct = View { storage: @storage, layout: Layout { ..@layout, rows, columns } }
  range_by_rows(if distinct.layout.reads_best_by_rows() { distinct } else { distinct.transposed() })
}

simd fn range_by_rows<T: Entry>(view: View<T>) -> Range {
  layout = view.layout
  var low = view.at(0, 0), high = view.at(0, 0)

  // Rows with no gaps between them are scanned as one, so that short rows still fill a vector.
  is_dense = layout.column_stride == 1 and layout.row_stride == layout.columns
  (rows, columns) = if is_dense {
    (1, layout.rows * layout.columns)
  } else {
    (layout.rows, layout.columns)
  }

  for row in 0..rows {
    if layout.column_stride == 1 {
      for entry in view.storage[layout.index(row, 0)..][..columns] {
        low = min(low, entry)
        high = max(high, entry)
      }
    } else {
      for column in 0..columns {
        low = min(low, view.at(row, column))
        high = max(high, view.at(row, column))
      }
    }
  }

  Range { low: low.int(), high: high.int() }
}
