// Draws one product of a kind, and checks the memory that it takes beyond its operands and result.
// It's run as `drawn KIND NUMBER`, and any eight numbers in a row try each of the eight calls.

import panels { Layout, Matrix, Scaling, View }
import random { Rng }
import ./peak { check_peak, peak_bytes }

table Kind | max_megabytes: Int {
  deep     | 200
  thin     | 64
  wide     | 32
}

table Call     | keeps_left: Bool | keeps_right: Bool {
  plain        | false            | false
  plain_left   | true             | false
  plain_right  | false            | true
  plain_both   | true             | true
  scaled       | false            | false
  scaled_left  | true             | false
  scaled_right | false            | true
  scaled_both  | true             | true
}

// The bits in each operand's entries. Between them, these have panels of bytes, words and halves.
const widths: List<(Int, Int)> = [(8, 8), (8, 33), (33, 8), (20, 20)]

// Its rows run along the product's depth.
type Operand { storage: List<Int>, layout: Layout }

fn main() {
  [name, digits] = Env.args() else panic("it takes a kind and a number")
  kind = Kind.from_name(name.text()) else panic("there's no such kind")
  number = digits.to_int() else panic("that isn't a number")

  var rng = random.new(number)
  bits = widths[number / Call.all.size % widths.size]
  (left, right) = match kind {
    :deep => draw_deep(edit rng, bits)
    :thin => draw_thin(edit rng, bits)
    :wide => draw_wide(edit rng, bits)
  }

  check(
    left.view(),
    right.view().transposed(),
    Call.all[number % Call.all.size],
    kind.max_megabytes,
  )
}

fn draw_deep(edit rng: Rng, bits: (Int, Int)) -> (Operand, Operand) {
  depth = rng.between(250_000, 400_000)
  windows = Layout { rows: 512, columns: depth, row_stride: 1, column_stride: 1 }
  (draw_operand(edit rng, windows, bits.0), draw_operand(edit rng, windows, bits.1))
}

// The thinner operand is on either side. Its entries repeat, run backward or lie apart.
fn draw_thin(edit rng: Rng, bits: (Int, Int)) -> (Operand, Operand) {
  (rows, depth) = (rng.between(1, 2), rng.between(9_000_000, 10_000_000))
  column_stride = [0, -1, 2][rng.below(3)]
  thin = Layout { rows, columns: depth, row_stride: rng.between(0, 1), column_stride }
  wide = Layout { rows: rows + rng.below(3), columns: depth, row_stride: 1, column_stride: 1 }
  (left, right) = if rng.chance(0.5) { (thin, wide) } else { (wide, thin) }
  (draw_operand(edit rng, left, bits.0), draw_operand(edit rng, right, bits.1))
}

// It has up to seven strips of rows, and often very few. The product takes 128 MB.
fn draw_wide(edit rng: Rng, bits: (Int, Int)) -> (Operand, Operand) {
  rows = rng.between(1, [4, 8, 64, 448][rng.below(4)])
  depth = rng.between(1, max(5 * rows, 32))
  short = Layout { rows, columns: depth, row_stride: depth, column_stride: 1 }
  wide = Layout { rows: 16_000_000 / rows, columns: depth, row_stride: 1, column_stride: 1 }
  (draw_operand(edit rng, short, bits.0), draw_operand(edit rng, wide, bits.1))
}

fn draw_operand(edit rng: Rng, layout: Layout, bits: Int) -> Operand {
  (down, across) =
    ((layout.rows - 1) * layout.row_stride, (layout.columns - 1) * layout.column_stride)
  storage = List.filled_by(down + across.abs() + 1, _ => Int.wrap(rng.next()) >> (64 - bits))
  Operand { storage, layout: Layout { ..layout, offset: max(-across, 0) } }
}

fn Operand.view(self) -> View<Int> { View.strided(@storage, @layout) }

fn check(left: View<Int>, right: View<Int>, call: Call, max_megabytes: Int) {
  nothing = left.block(0, 0, 0, 0)
  kept_left = panels.pack_left(if call.keeps_left { left } else { nothing })
  kept_right = panels.pack_right(if call.keeps_right { right } else { nothing })

  before = peak_bytes()
  product = match call {
    :plain => panels.multiply(left, right)
    :plain_left => panels.multiply_packed_left(kept_left, right)
    :plain_right => panels.multiply_packed_right(left, kept_right)
    :plain_both => panels.multiply_packed(kept_left, kept_right)
    :scaled => panels.multiply_scaled<Int>(left, right, Scaling {})
    :scaled_left => panels.multiply_scaled_packed_left<Int>(kept_left, right, Scaling {})
    :scaled_right => panels.multiply_scaled_packed_right<Int>(left, kept_right, Scaling {})
    :scaled_both => panels.multiply_scaled_packed<Int>(kept_left, kept_right, Scaling {})
  }

  request = "{call.name} of {left.layout} by {right.layout}"
  check_peak(before + 8 * product.entries.size, max_megabytes, request)

  for (i, j) in [
    (0, 0),
    (product.rows / 3, product.columns / 2),
    (product.rows - 1, product.columns - 1),
  ] {
    var sum = 0
    for k in 0..left.columns() { sum += left.at(i, k) * right.at(k, j) }
    if product.at(i, j) != sum { panic("a wrong entry at ({i}, {j})") }
  }
}
