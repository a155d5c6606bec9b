import random
import ./kept { keep }
import /tests/support/model { sample }

test "a block's entries are read back in every format, without its padding" {
  (low, high) = each(
    (-128, 127),
    (0, 255),
    (-32_768, 32_767),
    (0, 65_535),
    (-(1 << 40), 1 << 40),
    (Int.min_value(), -2),
    (1, Int.max_value()),
  )

  (rows, depth) = each((1, 1), (16, 4), (17, 7), (64, 33))
  var rng = random.new(1)
  original = sample(edit rng, rows, depth, low, high)
  for kept in [keep(original.view(), :left), keep(original.view(), :right)] {
    for first in [0, depth / 2] {
      wanted = original.view().block(0, first, rows, depth - first).transposed()
      expect unpack(kept.blocks[0], kept.format, first, depth - first).entries == wanted.list()
    }
  }
}
