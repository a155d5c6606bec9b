// The operands here have 10^12 entries or more, so a call that read them would run out of time.

import panels { Layout, Scale, Scaling, View }
import ./model { filled }

const n = 1_000_000

fn windows(signal: [i32]) -> View<i32> {
  View.strided(signal, Layout { rows: n, columns: n, row_stride: 1, column_stride: 1 })
}

test "a product with no rows or no columns doesn't read sliding windows" {
  signal = List.filled_by(2 * n, k => i32(k % 1000))
  (vast, tall, wide) = (windows(signal), filled(n, 0, 1), filled(0, n, 1))
  (kept_tall, kept_wide) = (panels.pack_right(tall.view()), panels.pack_left(wide.view()))
  settings = Scaling { right_zero: 3 }
  expect panels.multiply(vast, tall.view()) == tall
  expect panels.multiply_scaled<Int>(vast, tall.view(), settings) == tall
  expect panels.multiply_packed_right(vast, kept_tall) == tall
  expect panels.multiply_scaled_packed_right<Int>(vast, kept_tall, settings) == tall
  expect panels.multiply(wide.view(), vast) == wide
  expect panels.multiply_scaled<Int>(wide.view(), vast, settings) == wide
  expect panels.multiply_packed_left(kept_wide, vast) == wide
  expect panels.multiply_scaled_packed_left<Int>(kept_wide, vast, settings) == wide
}

test "an empty product is still refused for its shapes and settings" {
  signal = List.filled_by(2 * n, k => i32(k % 1000))
  (vast, tall, too_short) = (windows(signal), filled(n, 0, 1), filled(n - 1, 0, 1))
  bad = Scaling { scale: :all(Scale { shift: 63 }) }
  expect panels.multiply(vast, too_short.view()) fails :shapes_differ
  expect panels.multiply_scaled<Int>(vast, too_short.view(), bad) fails :shapes_differ
  expect panels.multiply_scaled<Int>(vast, tall.view(), bad) fails :bad_settings
}
