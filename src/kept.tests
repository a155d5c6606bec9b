import random
import /tests/support/model { filled, sample }

test "a kept operand is packed again just as its view would be" {
  var rng = random.new(1)
  (low, high) = each((0, 0), (0, 127), (-128, 127), (0, 255), (-1000, 1000), (0, 1 << 40))
  (rows, depth) = each((67, 5), (2, 1024), (2, 1025), (2, 2051), (2, 3100))
  original = sample(edit rng, rows, depth, low, high)
  kept = keep(original.view(), each(Side.all))
  for format in [Format.bytes(:shifted_to_signed), :words(1), :words(4)] {
    expect kept.repacked(format) == fill_all(original.view(), format)
  }
}

test "a scan finds a lone entry in any block, and doesn't count the padding" {
  (rows, depth) = (65, 2049)
  (usual, lone) = each((5, 9), (-5, -9), (200, 130), (1000, 1 << 40))
  var original = filled(rows, depth, usual)
  original.entries[each(0, depth - 1, 64 * depth, rows * depth - 1)] = lone
  expect keep(original.view(), :left).scan()
    == Range { low: min(usual, lone), high: max(usual, lone) }
}

test "a shrunk operand has just the panels and range that packing its entries gives" {
  var rng = random.new(1)
  (low, high) = each((0, 0), (0, 127), (-128, 127), (0, 255), (-1000, 1000), (0, 1 << 40))
  (rows, depth) = each((67, 5), (2, 3100))
  original = sample(edit rng, rows, depth, low, high)
  fresh = keep(original.view(), each(Side.all))
  var kept = copy fresh
  passing = filled(1, depth, each(-1, 200, 30_000, Int.max_value()))
  for entries in [passing.view(), original.view().block(1, 0, 1, depth)] {
    kept.replace_row(1, entries)
  }

  kept.shrink_to_fit()
  expect (kept.packed_range, kept.is_range_exact, kept.format)
    == (fresh.packed_range, true, fresh.format)
  expect kept.blocks == fresh.blocks
}
