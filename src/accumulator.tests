fn only(n: Int) -> Range { Range { low: n, high: n } }

test "the accumulator widens at the first depth that could overflow" {
  bytes = Range { low: -128, high: 127 }
  expect choose(bytes, bytes, 131_071) == :bits32
  expect choose(bytes, bytes, 131_072) == :bits64
  expect choose(bytes, bytes, (1 << 49) - 1) == :bits64
  expect choose(bytes, bytes, 1 << 49) is none
}

test "a negative sum has room for one more" {
  expect choose(only(-(1 << 30)), only(1), 2) == :bits32
  expect choose(only(1 << 30), only(1), 2) == :bits64
  expect choose(only(Int.min_value()), only(1), 1) == :bits64
  expect choose(only(Int.min_value()), only(-1), 1) is none
}

test "zeros and empty sums fit anything, and the largest ranges fit nothing" {
  everything = Range { low: Int.min_value(), high: Int.max_value() }
  expect choose(everything, only(0), 1 << 56) == :bits32
  expect choose(everything, everything, 0) == :bits32
  expect choose(everything, everything, each(1, 1 << 56)) is none
}
