// The operands here have about 10^12 entries, so a call that read them would run out of time.

import panels { Entry, Layout, Scale, Scaling, View }
import ./support/model { filled }
import ./support/vast { Stride, vast_side, vast_square }
import ./support/windows { windows }

const n = 1_000_000

test "a product with no rows or no columns doesn't read sliding windows" {
  signal = List.filled_by(2 * n, k => i32(k % 1000))
  (vast, tall, wide) = (windows(signal, n, n), filled(n, 0, 1), filled(0, n, 1))
  (kept_tall, kept_wide) = (panels.pack_right(tall.view()), panels.pack_left(wide.view()))
  settings = Scaling { right_zero: 3 }
  expect panels.multiply(vast, tall.view()) == tall
  expect panels.multiply_scaled<Int>(vast, tall.view(), settings) == tall
  expect panels.multiply_packed_right(vast, kept_tall) == tall
  expect panels.multiply_scaled_packed_right<Int>(vast, kept_tall, settings) == tall
  expect panels.multiply(wide.view(), vast) == wide
  expect panels.multiply_scaled<Int>(wide.view(), vast, settings) == wide
  expect panels.multiply_packed_left(kept_wide, vast) == wide
  expect panels.multiply_scaled_packed_left<Int>(kept_wide, vast, settings) == wide
}

test "an empty product is still refused for its shapes and settings" {
  signal = List.filled_by(2 * n, k => i32(k % 1000))
  (vast, tall, too_short) = (windows(signal, n, n), filled(n, 0, 1), filled(n - 1, 0, 1))
  bad = Scaling { scale: :all(Scale { shift: 63 }) }
  expect panels.multiply(vast, too_short.view()) fails :shapes_differ
  expect panels.multiply_scaled<Int>(vast, too_short.view(), bad) fails :shapes_differ
  expect panels.multiply_scaled<Int>(vast, tall.view(), bad) fails :bad_settings
}

fn expect_unread<T: Entry>(entry: T, strides: (Stride, Stride), settings: Scaling) {
  stored = vast_square(entry, strides)
  (vast, tall, wide) = (stored.view(), filled(vast_side, 0, 1), filled(0, vast_side, 1))
  for route in [none, panels.Route.direct, panels.Route.packed] {
    expect panels.multiply(vast, tall.view(), route) == tall
    expect panels.multiply(wide.view(), vast, route) == wide
  }

  expect panels.multiply_scaled<Int>(vast, tall.view(), settings) == tall
  expect panels.multiply_scaled<Int>(wide.view(), vast, settings) == wide

  (kept_tall, kept_wide) = (panels.pack_right(tall.view()), panels.pack_left(wide.view()))
  expect panels.multiply_packed_right(vast, kept_tall) == tall
  expect panels.multiply_packed_left(kept_wide, vast) == wide
  expect panels.multiply_scaled_packed_right<Int>(vast, kept_tall, settings) == tall
  expect panels.multiply_scaled_packed_left<Int>(kept_wide, vast, settings) == wide

  expect panels.plan(vast, tall.view()).accumulator == :bits32
  expect panels.plan(wide.view(), vast).accumulator == :bits32
}

test "no call reads an empty product's other operand, whatever its strides and zero points" (
  strides: (Stride, Stride),
  zeros: (Int, Int),
) {
  settings = Scaling { left_zero: zeros.0, right_zero: zeros.1 }
  expect_unread(u8(1), strides, settings)
  expect_unread(i16(1), strides, settings)
  expect_unread(i32(1), strides, settings)
}

test "an empty product's time doesn't go by its depth" {
  (depth, strides) = (1 << 56, each((0, 1), (1, 0), (1, 1)))
  nothing = filled(0, 0, 1)
  layout = Layout { rows: 0, columns: depth, row_stride: strides.0, column_stride: strides.1 }
  (left, right) = (View.strided(nothing.entries, layout), filled(0, depth, 1))
  for route in panels.Route.all {
    expect panels.multiply(left, right.view().transposed(), route) == nothing
  }
}
