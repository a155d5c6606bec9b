test "a range has only the planes that it needs" {
  expect magnitudes(Range { low: 0, high: 0 }).is_empty()
  expect magnitudes(Range { low: -32_768, high: 32_767 }) == [32_768]
  expect magnitudes(Range { low: 0, high: 32_768 }) == [32_768, 1]
  expect magnitudes(Range { low: -32_769, high: 0 }) == [32_768, 1]
  expect magnitudes(Range { low: 0, high: Int.max_value() }).size == 4
}
