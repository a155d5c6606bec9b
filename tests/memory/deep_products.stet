// A very deep product's memory stops growing with its depth, even for sliding windows, and
// whichever operands are kept.

import panels { Entry, Scale, Scaling, View }
import random
import ./peak { check_peak }
import ../support/windows { windows }

const depth = 1 << 20

// A packed copy of 256 windows would take 268 MB for each byte of an entry.
const max_megabytes = 190

// The signals take up to 6.5 MB and a product 2.1. Each kept operand takes 512 MB more.
const held_bytes = 8_600_000
const kept_bytes = 512_000_000

// At a modest depth, these are shared among the cores by rows, by columns and by depth.
const shapes: List<(Size, Size)> = [(512, 512), (449, 256), (256, 449), (256, 256)]

pub fn check_windows() {
  check_width(7, entry => i8(entry))
  check_width(12, entry => i16(entry))
  check_width(17, entry => i32(entry))
}

fn check_width<T: Entry>(bits: Int, convert: fn(Int) -> T) {
  var rng = random.new(1)
  signal = List.filled_by(depth + 512, _ => convert(rng.between(-(1 << bits), (1 << bits) - 1)))
  for (rows, columns) in shapes {
    product =
      panels.multiply(windows(signal, rows, depth), windows(signal, columns, depth).transposed())
    for (i, j) in [(0, 0), (rng.below(rows), rng.below(columns)), (rows - 1, columns - 1)] {
      if product.at(i, j) != correlation(signal, i, j) { panic("a wrong product") }
    }

    check_peak(held_bytes, max_megabytes, "{rows} by {columns} windows of {bits + 1} bits")
  }

  // This one is large enough to be scaled a piece at a time.
  (left, right) = (windows(signal, 512, depth), windows(signal, 512, depth).transposed())
  scaled = panels.multiply_scaled<Int>(left, right, Scaling { bias: :all(1) })
  if scaled.at(511, 70) != correlation(signal, 511, 70) + 1 { panic("a wrong scaled product") }
  check_peak(held_bytes, max_megabytes, "scaled windows of {bits + 1} bits")
}

fn correlation<T: Entry>(signal: [T], i: Int, j: Int) -> Int {
  var sum = 0
  for k in 0..depth { sum += signal[i + k].int() * signal[j + k].int() }
  sum
}

pub fn check_scaled() {
  check_unkept()
  check_sound()
  check_signal()
}

// At this depth, a copy of 64 of the left operand's rows for each core would just pass the limit.
fn check_unkept() {
  (xs, ys) = (List.filled(400_512, 3), List.filled(400_512, 1 << 34))
  product = panels.multiply_scaled<Int>(
    windows(xs, 512, 400_000),
    windows(ys, 512, 400_000).transposed(),
    Scaling {},
  )
  check_samples(product.view(), [1_200_000 << 34; 3], 0, "entries of three digits")
}

fn check_sound() {
  weights = List.filled_by(1_000_512, k => i8(k % 201 - 100))
  sound = List.filled_by(1_000_512, k => i32(7919 * k % 16_000_001 - 8_000_000))
  (xs, ys) = (windows(weights, 512, 1_000_000), windows(sound, 512, 1_000_000))
  expected = [-89_580_988_499, 122_206_275_224, -130_638_271_168]

  left = panels.multiply_scaled_packed_left<Int>(panels.pack_left(xs), ys.transposed(), Scaling {})
  check_samples(left.view(), expected, 1, "weights kept on the left")

  right =
    panels.multiply_scaled_packed_right<Int>(ys, panels.pack_right(xs.transposed()), Scaling {})
  check_samples(right.view().transposed(), expected, 1, "weights kept on the right")
}

fn check_signal() {
  signal = List.filled_by(250_512, k => i32(7919 * k % 2_097_151 - 1_048_575))
  (xs, ys) = (windows(signal, 512, 250_000), windows(signal, 512, 250_000).transposed())
  settings = Scaling { left_zero: 3, right_zero: -5, scale: :all(Scale { shift: 30 }) }
  expected = [85_336_501, 29_986_757, 85_335_451]

  left = panels.multiply_scaled_packed_left<i32>(panels.pack_left(xs), ys, settings)
  check_samples(left.view(), expected, 1, "a signal kept on the left")

  kept = panels.pack_right(ys)
  right = panels.multiply_scaled_packed_right<i32>(xs, kept, settings)
  check_samples(right.view(), expected, 1, "a signal kept on the right")

  both = panels.multiply_scaled_packed<i32>(panels.pack_left(xs), kept, settings)
  check_samples(both.view(), expected, 2, "a signal kept on both sides")
}

fn check_samples<T: Entry>(product: View<T>, expected: [Int], kept_operands: Int, request: Str) {
  if [product.at(0, 0).int(), product.at(3, 500).int(), product.at(511, 511).int()] != expected {
    panic("a wrong product")
  }

  check_peak(held_bytes + kept_operands * kept_bytes, max_megabytes, request)
}
