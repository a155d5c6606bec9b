// Multiplies sliding windows of a signal, whose views are far larger than their storage, and checks
// the process's peak memory. The products are too large for an ordinary test.

import panels { Entry, Scaling }
import random
import ./peak { check_peak }
import ../support/windows { windows }

const depth = 1 << 20

// A packed copy of 256 windows would take 256 MB for each byte of an entry.
const max_bytes = 200 << 20

// At a modest depth, these are shared among the cores by rows, by columns and by depth.
const shapes: List<(Size, Size)> = [(512, 512), (449, 256), (256, 449), (256, 256)]

fn main() {
  check_width(7, entry => i8(entry))
  check_width(12, entry => i16(entry))
  check_width(17, entry => i32(entry))
}

fn check_width<T: Entry>(bits: Int, convert: fn(Int) -> T) {
  var rng = random.new(1)
  signal = List.filled_by(depth + 512, _ => convert(rng.between(-(1 << bits), (1 << bits) - 1)))
  for (rows, columns) in shapes {
    product =
      panels.multiply(windows(signal, rows, depth), windows(signal, columns, depth).transposed())
    for (i, j) in [(0, 0), (rng.below(rows), rng.below(columns)), (rows - 1, columns - 1)] {
      if product.at(i, j) != correlation(signal, i, j) { panic("a wrong product") }
    }

    check_peak(max_bytes, "{rows} by {columns} windows of {bits + 1} bits")
  }

  // This one is large enough to be scaled a piece at a time.
  (left, right) = (windows(signal, 512, depth), windows(signal, 512, depth).transposed())
  scaled = panels.multiply_scaled<Int>(left, right, Scaling { bias: :all(1) })
  if scaled.at(511, 70) != correlation(signal, 511, 70) + 1 { panic("a wrong scaled product") }
  check_peak(max_bytes, "scaled windows of {bits + 1} bits")
}

fn correlation<T: Entry>(signal: [T], i: Int, j: Int) -> Int {
  var sum = 0
  for k in 0..depth { sum += signal[i + k].int() * signal[j + k].int() }
  sum
}
