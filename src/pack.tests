import random
import ./operand { keep }
import /tests/model { Arrangement, sample, store, store_ints }

test "a step has a pair of digits for each row, and zeros past the edges" {
  entries: [i8; 6] = [1, 2, 3, -1, 5, -2]
  view = View.row_major(entries, 2, 3)
  var steps = List.filled(2, [i32(0); 16])
  (steps[0][0], steps[0][1]) = (0x0002_0001, 0x0005_ffff)
  (steps[1][0], steps[1][1]) = (0x0000_0003, 0x0000_fffe)
  expect keep(view).blocks == [Block { rows: 2, length: 2, steps }]
}

// The panels include their padding, so this also shows that no neighbor of a ragged row gets in.
test "every layout packs to the same panels" {
  var rng = random.new(1)
  (rows, depth) = each((1, 1), (15, 17), (16, 16), (17, 15), (33, 49), (150, 34))
  bytes = sample(edit rng, rows, depth, -128, 127)
  wide = sample(edit rng, rows, depth, -(1 << 61), 1 << 61)

  // A matrix's own storage ends with its last entry, so the last rows can't be loaded as vectors.
  expect keep(wide.view()) == keep(store_ints(wide, :scattered).view())

  for arrangement in Arrangement.all {
    narrow = store(bytes, arrangement, i8(99), entry => i8(entry))
    expect keep(narrow.view()) == keep(store_ints(bytes, :scattered).view())
    expect keep(store_ints(wide, arrangement).view()) == keep(store_ints(wide, :scattered).view())
  }
}
