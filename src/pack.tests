import random
import ./accumulator { Range }
import ./kept { keep }
import ./operand { fill_all }
import /tests/support/model { Arrangement, sample, store, store_ints }

test "a step has a pair of digits for each row, and zeros past the edges" {
  entries: [i8; 6] = [1, 2, 3, -1, 5, -2]
  view = View.row_major(entries, 2, 3)
  var steps = List.filled(2, [i32(0); 16])
  (steps[0][0], steps[0][1]) = (0x0002_0001, 0x0005_ffff)
  (steps[1][0], steps[1][1]) = (0x0000_0003, 0x0000_fffe)
  expect fill_all(view, :words(1)) == [Block { rows: 2, length: 2, steps }]
}

test "a step has four bytes for each row, and its padding stands for zeros" {
  entries: [u8; 5] = [129, 130, 131, 132, 255]
  [block] = packed(View.row_major(entries, 1, 5)).blocks else panic("it fits in a block")
  var steps = List.filled(2, [i32.wrap(0x8080_8080); 16])
  (steps[0][0], steps[1][0]) = (0x0403_0201, i32.wrap(0x8080_807f))
  expect block.steps == steps
  expect block.row_sums[0][0] + 8 * block.bias == 777
}

// The panels include their padding, so this also shows that no neighbor of a ragged row gets in.
test "every layout packs to the same panels" {
  var rng = random.new(1)
  (rows, depth) = each((1, 1), (15, 17), (16, 16), (17, 15), (33, 49), (150, 34))
  bytes = sample(edit rng, rows, depth, -128, 127)
  wide = sample(edit rng, rows, depth, -(1 << 61), 1 << 61)

  // A matrix's own storage ends with its last entry, so the last rows can't be loaded as vectors.
  expect packed(wide.view()) == packed(store_ints(wide, :scattered).view())

  for arrangement in Arrangement.all {
    narrow = store(bytes, arrangement, i8(99), entry => i8(entry))
    expect packed(narrow.view()) == packed(store_ints(bytes, :scattered).view())
    expect packed(store_ints(wide, arrangement).view())
      == packed(store_ints(wide, :scattered).view())
  }
}

data Packed { rows: Size, depth: Size, range: Range, format: Format, blocks: List<Block> }

// All of a kept operand but its proof-only field, which can't be compared.
fn packed<T: Entry>(view: View<T>) -> Packed {
  kept = keep(view, :left)
  Packed {
    rows: kept.rows,
    depth: kept.depth,
    range: kept.range(),
    format: kept.format,
    blocks: kept.blocks,
  }
}
