// Sliding windows, whose view is far larger than its storage.

import panels { Entry, Layout, View }

// Row i starts at the signal's entry i.
pub fn windows<T: Entry>(signal: [T], rows: Size, columns: Size) -> View<T> {
  View.strided(signal, Layout { rows, columns, row_stride: 1, column_stride: 1 })
}
