// Multiplies sliding windows of a signal, whose views are far larger than their storage, and checks
// the process's peak memory. The products are too large for an ordinary test.

import panels { Layout, View }
import unix

const depth = 1 << 20

// A packed copy of 512 windows would take 512 MB for each byte of an entry.
const max_bytes = 200 << 20

fn main() {
  signal = List.filled_by(depth + 512, i => i16(i % 1001))
  windows =
    View.strided(signal, Layout { rows: 512, columns: depth, row_stride: 1, column_stride: 1 })
  _ = panels.multiply(windows, windows.transposed())

  :ok(_, _, peak) = Process.resource_usage() else panic("the peak memory is known")
  if peak > max_bytes {
    Log.line("the product took {peak >> 20} MB")
    panic("too much memory")
  }
}
