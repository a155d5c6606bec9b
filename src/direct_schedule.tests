import random
import /tests/support/model { Arrangement, plain_product, sample, store_ints }

type Extent = Int where 0 <= it <= 40
type Length = Int where 1 <= it <= 40
type Bits = Int where 0 <= it <= 28

test "a direct product is the plain one, wherever its stretches and batches end" (
  shape: (Extent, Extent, Extent),
  width: Length,
  length: Length,
  layouts: (Arrangement, Arrangement),
  bits: Bits,
  seed: u32,
) {
  var rng = random.new(seed)
  xs = sample(edit rng, shape.0, shape.1, -(1 << bits), 1 << bits)
  ys = sample(edit rng, shape.1, shape.2, -(1 << bits), 1 << bits)
  (stored_xs, stored_ys) = (store_ints(xs, layouts.0), store_ints(ys, layouts.1))
  (left, right) = (stored_xs.view(), stored_ys.view())
  admission = request.admit(left, right, is_turned: false)
  expected = plain_product(xs, ys)
  expect by_stretches(left, right, admission, length) == expected
  expect by_batches(left, right, admission, width, length) == expected
}
