// Matrices that borrow their entries from the caller's storage.

import parallel
import ./accumulator { Range }
import ./entry { Entry }
import ./grid { Grid }
import ./layout { Layout }

// A view with more entries than this is scanned on every core, in up to `max_scan_chunks` chunks.
const scan_chunk = 1 << 16
const max_scan_chunks = 32

// This many entries are looked at before a scan is judged to be worthwhile.
const sample_size = 32

pub type View<T: Entry> { pub readonly storage: [T], pub readonly layout: Layout }
  claim @layout.stays_within(@storage.size)

pub type BadView = wrong_size | outside_storage | outside_view

BadView is Shown {
  fn text(self) -> Text {
    match self {
      :wrong_size => "the storage doesn't hold exactly rows times columns entries"
      :outside_storage => "the view reaches outside its storage"
      :outside_view => "the block reaches outside the view"
    }
  }
}

// The numbers that the view shows.
pub spec fn View.grid(self) -> Grid {
  opaque

  claim result.rows == @layout.rows and result.columns == @layout.columns
  claim every row in 0..@layout.rows {
    every column in 0..@layout.columns {
      result.at(row, column) == @storage[@layout.position(row, column)].value()
    }
  }

  cells = range_list(0, @layout.rows)
    .map(
      row => range_list(0, @layout.columns)
        .map(column => if @storage.get(@layout.position(row, column)) is some(entry) {
          entry.int()
        } else {
          0
        })
    )
  Grid { rows: @layout.rows, columns: @layout.columns, cells }
}

pub fn View.strided(storage: [T], layout: Layout) -> View<T> fails BadView {
  claim succeeds == layout.stays_within(storage.size)
  claim if succeeds { result.layout == layout and result.storage == storage }

  if not layout.fits(storage.size) { fail :outside_storage }
  View { storage, layout }
}

pub fn View.row_major(storage: [T], rows: Size, columns: Size) -> View<T> fails BadView {
  claim succeeds == (rows * columns == storage.size)
  claim if succeeds {
    result.rows() == rows and result.columns() == columns and every row in 0..rows {
      every column in 0..columns {
        result.grid().at(row, column) == storage[row * columns + column].value()
      }
    }
  }

  if i128(rows) * columns != storage.size { fail :wrong_size }
  View.strided(storage, Layout { rows, columns, row_stride: columns, column_stride: 1 })
}

pub fn View.column_major(storage: [T], rows: Size, columns: Size) -> View<T> fails BadView {
  claim succeeds == (rows * columns == storage.size)
  claim if succeeds {
    result.rows() == rows and result.columns() == columns and every row in 0..rows {
      every column in 0..columns {
        result.grid().at(row, column) == storage[column * rows + row].value()
      }
    }
  }

  View.row_major(storage, columns, rows).transposed()
}

pub fn View.rows(self) -> Size { @layout.rows }
pub fn View.columns(self) -> Size { @layout.columns }

pub fn View.at(self, row: Int, column: Int) -> T {
  require 0 <= row < @rows(), 0 <= column < @columns()
  claim result.value() == @grid().at(row, column)

  @storage[@layout.index(row, column)]
}

pub fn View.transposed(self) -> View<T> {
  claim result.grid().is_transpose_of(@grid())

  View { storage: @storage, layout: @layout.transposed() }
}

// Returns the part of the view that has this many rows and columns, and starts at (top, left).
pub fn View.block(self, top: Size, left: Size, rows: Size, columns: Size) -> View<T> fails BadView {
  claim succeeds == (top + rows <= @rows() and left + columns <= @columns())
  claim if succeeds {
    result.rows() == rows
      and result.columns() == columns
      and result.grid().is_part_of(@grid(), top, left)
  }

  if top + rows > @rows() or left + columns > @columns() { fail :outside_view }

  // An empty block has no first entry to start at.
  offset = if rows == 0 or columns == 0 { 0 } else { @layout.index(top, left) }
  View.strided(@storage, Layout { ..@layout, rows, columns, offset })
}

// Like `block`, for a part that's known to be inside the view.
internal fn View.part(self, top: Size, left: Size, rows: Size, columns: Size) -> View<T> {
  @block(top, left, rows, columns) catch _ { panic("the part is inside the view") }
}

// Copies the entries out, in row-major order.
pub fn View.list(self) -> List<T> {
  claim result.size == @rows() * @columns()
  claim every row in 0..@rows() {
    every column in 0..@columns() {
      result[row * @columns() + column].value() == @grid().at(row, column)
    }
  }

  var entries = List<T>()
  if @columns() == 0 { return entries }

  entries.reserve(@rows() * @columns())
  for row in 0..@rows() {
    for column in 0..@columns() { entries.push(@at(row, column)) }
  }

  entries
}

// Returns the least and greatest entries, or zero for both if there are none.
pub fn View.range(self) -> Range {
  claim @grid().spans(result)
  claim result == @grid().range()

  if @rows() == 0 or @columns() == 0 { return Range { low: 0, high: 0 } }

  lines = @distinct_lines()
  if lines.rows() * lines.columns() <= scan_chunk { return range_by_rows(lines) }
  range_in_chunks(lines)
}

// Returns a range that holds every entry. It's the type's own, unless a scan is worthwhile.
internal fn View.loose_range(self) -> Range {
  claim @grid().is_within(result)
  claim if @rows() == 0 or @columns() == 0 { result.is_zero() }

  if @is_worth_scanning() { @range() } else { Range { low: T.least, high: T.greatest } }
}

// The type's range will do for bytes, and for words that are few or whose first few show that it
// isn't much too wide.
internal inline fn View.is_worth_scanning(self) -> Bool {
  if @rows() == 0 or @columns() == 0 or @layout.repeats_entries() { return true }
  if T.greatest <= u8.max_value() { return false }
  if T.greatest <= i16.max_value() and max(@rows(), @columns()) <= sample_size { return false }
  if T.greatest > u16.max_value() { return true }

  lines = if @layout.reads_best_by_rows() { self } else { @transposed() }
  for column in 0..min(lines.columns(), sample_size) {
    if not (T.least / 2 <= lines.at(0, column).int() <= T.greatest / 2) { return false }
  }

  true
}

// Returns a view of the same entries whose rows follow the storage. A zero stride only repeats
// entries, and can make a view far larger than its storage, so the repeats are left out.
internal fn View.distinct_lines(self) -> View<T> {
  proved require @rows() > 0 and @columns() > 0
  claim result.rows() > 0 and result.columns() > 0
  claim every range: Range {
    if result.grid().spans(range) { @grid().spans(range) }
  }

  rows: Size = if @layout.row_stride == 0 { 1 } else { @rows() }
  columns: Size = if @layout.column_stride == 0 { 1 } else { @columns() }
  distinct = View { storage: @storage, layout: Layout { ..@layout, rows, columns } }
  if distinct.layout.reads_best_by_rows() { distinct } else { distinct.transposed() }
}

fn range_in_chunks<T: Entry>(view: View<T>) -> Range {
  proved require view.rows() > 0 and view.columns() > 0
  claim view.grid().spans(result)

  height = max(max(scan_chunk / view.columns(), view.rows().ceil_div(max_scan_chunks)), 1)
  ranges = parallel.filled_by(view.rows().ceil_div(height), chunk => {
    top = chunk * height
    range_of_rows(view, top, min(top + height, view.rows()))
  })

  var range = ranges[0]
  for chunk, other in ranges {
    invariant view.grid().are_rows_within(0, min(chunk * height, view.rows()), range)

    range = range.joined(other)
  }

  range
}

fn range_of_rows<T: Entry>(view: View<T>, top: Size, end: Size) -> Range {
  claim view.grid().has(result.low) and view.grid().has(result.high)
  claim view.grid().are_rows_within(top, end, result)

  range_by_rows(view.part(top, 0, end - top, view.columns()))
}

inline fn range_by_rows<T: Entry>(view: View<T>) -> Range {
  claim view.rows() > 0 and view.columns() > 0 and view.grid().spans(result)

  // Rows with no gaps between them are scanned as one, so that short rows still fill a vector.
  layout = view.layout
  if layout.column_stride != 1 or layout.row_stride != layout.columns { return scan(view) }

  size = layout.rows * layout.columns
  prove if size > 0 {
    0 <= layout.position(layout.rows - 1, layout.columns - 1) < view.storage.size
  }

  prove if size > 0 { 0 <= layout.position(0, 0) }
  line = View { storage: view.storage, layout: Layout { ..layout, rows: 1, columns: size } }
  prove every row in 0..layout.rows {
    every column in 0..layout.columns {
      view.grid().at(row, column) == line.grid().at(0, row * layout.columns + column)
    }
  }

  prove every k in 0..size {
    line.grid().at(0, k) == view.grid().at(k / layout.columns, k % layout.columns)
  }

  scan(line)
}

simd fn scan<T: Entry>(view: View<T>) -> Range {
  spec grid = view.grid()

  claim view.rows() > 0 and view.columns() > 0 and grid.spans(result)

  layout = view.layout
  var low = view.at(0, 0), high = view.at(0, 0)
  for row in 0..layout.rows {
    invariant grid.has(low.value()) and grid.has(high.value()) and low.value() <= high.value()

    if layout.column_stride == 1 {
      for column, entry in view.storage[layout.index(row, 0)..][..layout.columns] {
        invariant grid.are_rows_within(0, row, Range { low: low.value(), high: high.value() })
        invariant every k in 0..column { low.value() <= grid.at(row, k) <= high.value() }

        prove entry.value() == grid.at(row, column)
        low = min(low, entry)
        high = max(high, entry)
      }
    } else {
      for column in 0..layout.columns {
        invariant grid.are_rows_within(0, row, Range { low: low.value(), high: high.value() })
        invariant every k in 0..column { low.value() <= grid.at(row, k) <= high.value() }

        low = min(low, view.at(row, column))
        high = max(high, view.at(row, column))
      }
    }
  }

  Range { low: low.int(), high: high.int() }
}
