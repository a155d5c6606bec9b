fn bytes_in_a_batch<O: Entry>(cut: Cut, entry_bytes: Int) -> Int {
  cut.blank_batch<O>(0).size * cut.rows * cut.length * entry_bytes
}

test "a short, wide product's batch takes at most 8 MiB, whatever its output type" {
  cut = cut_of(each(1..=448), 1 << 30)
  expect bytes_in_a_batch<u8>(cut, 1) <= 8 << 20
  expect bytes_in_a_batch<i32>(cut, 4) <= 8 << 20
  expect bytes_in_a_batch<Int>(cut, 8) <= 8 << 20
}
