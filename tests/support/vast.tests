// Operands of 2^40 entries, so that a call that read them would run out of time.

import panels { Entry, Layout }
import ./model { Stored }

pub const vast_side = 1 << 20

pub type Stride = Int where -2 <= it <= 2

// With the usual strides, it's sliding windows.
pub fn vast_square<T: Entry>(entry: T, strides: (Stride, Stride) = (1, 1)) -> Stored<T> {
  layout = Layout {
    rows: vast_side,
    columns: vast_side,
    row_stride: strides.0,
    column_stride: strides.1,
    offset: 4 * vast_side,
  }

  Stored { storage: List.filled(8 * vast_side, entry), layout }
}
