// Checks that a deep scaled product takes no memory by its depth, whichever operands are kept.

import panels { Entry, Matrix, Scale, Scaling, View }
import ./peak { check_peak }
import ../support/windows { windows }

// Each kept operand here takes 512 MB.
const kept_bytes = 512_000_000
const max_bytes = 200_000_000

fn main() {
  check_unkept()
  check_sound()
  check_signal()
}

// At this depth, a copy of 64 of the left operand's rows for each core would just pass the limit.
fn check_unkept() {
  (xs, ys) = (List.filled(400_512, 3), List.filled(400_512, 1 << 34))
  product = panels.multiply_scaled<Int>(
    windows(xs, 512, 400_000),
    windows(ys, 512, 400_000).transposed(),
    Scaling {},
  )
  check(product.view(), [1_200_000 << 34; 3], 0, "entries of three digits")
}

fn check_sound() {
  weights = List.filled_by(1_000_512, k => i8(k % 201 - 100))
  sound = List.filled_by(1_000_512, k => i32(7919 * k % 16_000_001 - 8_000_000))
  (xs, ys) = (windows(weights, 512, 1_000_000), windows(sound, 512, 1_000_000))
  expected = [-89_580_988_499, 122_206_275_224, -130_638_271_168]

  left = panels.multiply_scaled_packed_left<Int>(panels.pack_left(xs), ys.transposed(), Scaling {})
  check(left.view(), expected, 1, "weights kept on the left")

  right =
    panels.multiply_scaled_packed_right<Int>(ys, panels.pack_right(xs.transposed()), Scaling {})
  check(right.view().transposed(), expected, 1, "weights kept on the right")
}

fn check_signal() {
  signal = List.filled_by(250_512, k => i32(7919 * k % 2_097_151 - 1_048_575))
  (xs, ys) = (windows(signal, 512, 250_000), windows(signal, 512, 250_000).transposed())
  settings = Scaling { left_zero: 3, right_zero: -5, scale: :all(Scale { shift: 30 }) }
  expected = [85_336_501, 29_986_757, 85_335_451]

  left = panels.multiply_scaled_packed_left<i32>(panels.pack_left(xs), ys, settings)
  check(left.view(), expected, 1, "a signal kept on the left")

  kept = panels.pack_right(ys)
  right = panels.multiply_scaled_packed_right<i32>(xs, kept, settings)
  check(right.view(), expected, 1, "a signal kept on the right")

  both = panels.multiply_scaled_packed<i32>(panels.pack_left(xs), kept, settings)
  check(both.view(), expected, 2, "a signal kept on both sides")
}

fn check<T: Entry>(product: View<T>, expected: [Int], kept_operands: Int, request: Str) {
  if [product.at(0, 0).int(), product.at(3, 500).int(), product.at(511, 511).int()] != expected {
    panic("a wrong product")
  }

  check_peak(kept_operands * kept_bytes + max_bytes, request)
}
