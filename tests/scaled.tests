import panels {
  Entry, Layout, Matrix, Scale, ScaledRefusal, Scaling, Setting, View, multiply_scaled,
  multiply_scaled_packed, multiply_scaled_packed_left, multiply_scaled_packed_right,
}
import random
import ./support/model { Arrangement, filled, sample, store_ints }
import ./support/refusal { refusal_of }
import ./support/scaled_model { any_scale, any_setting, number, scaled_product }
import ./support/vast { vast_side, vast_square }

type Extent = Int where 0 <= it <= 20
type Bits = Int where 1 <= it <= 64

// Computes the product with neither, either and both operands kept.
fn expect_scaled<O: Entry>(
  left: View<any Entry>,
  right: View<any Entry>,
  settings: Scaling,
  entries: [Int],
) {
  product = multiply_scaled<O>(left, right, settings)
  expect (product.rows, product.columns) == (left.rows(), right.columns())
  expect product.entries.map(entry => entry.int()) == entries

  (kept_left, kept_right) = (panels.pack_left(left), panels.pack_right(right))
  expect multiply_scaled_packed_left<O>(kept_left, right, settings) == product
  expect multiply_scaled_packed_right<O>(left, kept_right, settings) == product
  expect multiply_scaled_packed<O>(kept_left, kept_right, settings) == product
}

fn expect_refused<O: Entry>(
  left: View<any Entry>,
  right: View<any Entry>,
  settings: Scaling,
  reason: ScaledRefusal,
) {
  expect refusal_of(() => multiply_scaled<O>(left, right, settings)) == reason

  (kept_left, kept_right) = (panels.pack_left(left), panels.pack_right(right))
  expect refusal_of(() => multiply_scaled_packed_left<O>(kept_left, right, settings)) == reason
  expect refusal_of(() => multiply_scaled_packed_right<O>(left, kept_right, settings)) == reason
  expect refusal_of(() => multiply_scaled_packed<O>(kept_left, kept_right, settings)) == reason
}

const weights = Matrix<i8> { rows: 2, columns: 3, entries: [1, 2, 3, 4, 5, 6] }

const pixels = Matrix<u8> {
  rows: 3,
  columns: 3,
  entries: [128, 130, 255, 129, 126, 255, 138, 108, 128],
}

test "two layers worked by hand" {
  (left, right) = (weights.view(), pixels.view())
  expect_scaled<Int>(left, right, Scaling { right_zero: 128 }, [32, -62, 381, 65, -122, 1143])

  first = Scaling {
    right_zero: 128,
    bias: :per_row([10, -20]),
    scale: :per_row([Scale { multiplier: 1, shift: 1 }, Scale { multiplier: 3, shift: 2 }]),
    output_zero: 100,
  }

  expect_scaled<u8>(left, right, first, [121, 74, 255, 134, 0, 255])
  bounded = Scaling { ..first, least: 100, greatest: 200 }
  expect_scaled<u8>(left, right, bounded, [121, 100, 200, 134, 100, 200])

  hidden = multiply_scaled<u8>(left, right, first)
  difference = Matrix { rows: 1, columns: 2, entries: [1, -1] }
  expect_scaled<i8>(difference.view(), hidden.view(), Scaling { right_zero: 100 }, [-13, 74, 0])
}

test "zero points count for an operand of zeros, but not for padding" {
  (sevens, zeros) = (filled(17, 33, 7), filled(33, 19, 0))
  settings = Scaling { left_zero: 5, right_zero: 3, bias: :per_column(List.filled_by(19, j => j)) }
  expected = List.filled_by(17 * 19, n => n % 19 - 198)
  expect_scaled<i16>(sevens.view(), zeros.view(), settings, expected)
}

test "at depth zero the sums are zero, and the other steps still apply" {
  (left_zero, right_zero) = each((5, 3), (Int.min_value(), Int.min_value()))
  scale: Setting<Scale> = :per_column([Scale { shift: 0 }, Scale { shift: 1 }])
  settings = Scaling { left_zero, right_zero, bias: :per_row([9, -9]), scale }
  wild = Layout { rows: 2, columns: 0, row_stride: Int.max_value(), column_stride: 1, offset: -7 }
  nothing = List<i8>()
  left = View.strided(nothing, wild)
  expect_scaled<i16>(left, left.transposed(), settings, [9, 4, -9, -4])
}

test "a tie goes to the even integer, before the output zero point is added" {
  odds = Matrix { rows: 1, columns: 6, entries: [-5, -3, -1, 1, 3, 5] }
  settings = Scaling { scale: :all(Scale { shift: 1 }), output_zero: 1 }
  expect_scaled<i8>(filled(1, 1, 1).view(), odds.view(), settings, [-1, -1, 1, 1, 3, 3])
}

test "a multiplier of zero, or bounds that are equal, leave only one possible entry" {
  column = Matrix { rows: 3, columns: 1, entries: [1, 0, -1] }
  zeroed = Scaling { scale: :all(Scale { multiplier: 0 }), output_zero: 7 }
  expect_scaled<i16>(weights.view(), column.view(), zeroed, [7, 7])

  pinned = Scaling { output_zero: 1000, least: 5, greatest: 5 }
  expect_scaled<i16>(weights.view(), column.view(), pinned, [5, 5])
}

test "numbers along the way may have more than 64 bits" {
  x = filled(1, 1, 1 << 31)
  scale = Scale { multiplier: (1 << 31) - 1, shift: 62 }
  settings = Scaling { bias: :all(Int.max_value()), scale: :all(scale) }
  expect_scaled<Int>(x.view(), x.view(), settings, [6_442_450_941])

  unshifted = Scaling { ..settings, scale: :all(Scale { ..scale, shift: 0 }) }
  expect_scaled<Int>(x.view(), x.view(), unshifted, [Int.max_value()])
  expect_scaled<i8>(x.view(), x.view(), unshifted, [127])

  // The output zero point brings this one back inside the bounds.
  lowered = Scaling { bias: :all(Int.max_value()), output_zero: Int.min_value() }
  expect_scaled<i8>(filled(1, 1, 2).view(), filled(1, 1, 3).view(), lowered, [5])
}

// Each sum is scaled alone, so that it's tried on both sides of what 64 bits can hold on the way.
test "one sum of any size gives what the five steps do" (bits: (Bits, Bits, Bits), seed: u32) {
  var rng = random.new(seed)
  one = filled(1, 1, 1)
  for _ in 0..50 {
    sum = filled(1, 1, number(edit rng, bits.0))
    settings = Scaling {
      bias: :all(number(edit rng, bits.1)),
      scale: :all(any_scale(edit rng)),
      output_zero: number(edit rng, bits.2),
    }

    expect multiply_scaled<Int>(one.view(), sum.view(), settings)
      == scaled_product(one, sum, settings, Int.min_value(), Int.max_value())
  }
}

test "ties and their neighbors are rounded rightly at every shift, however large they are" {
  shift = each(1..=62)
  half = 1 << (shift - 1)
  near = Matrix {
    rows: 1,
    columns: 6,
    entries: [-half - 1, -half, 1 - half, half - 1, half, half + 1],
  }

  one = filled(1, 1, 1)
  for bias in [0, 2 * half, Int.min_value(), Int.max_value() - 2 * half + 1] {
    for multiplier in [1, (1 << 31) - 1] {
      settings = Scaling { bias: :all(bias), scale: :all(Scale { multiplier, shift }) }
      expect multiply_scaled<Int>(one.view(), near.view(), settings)
        == scaled_product(one, near, settings, Int.min_value(), Int.max_value())
    }
  }
}

test "each output type is its own bounds" {
  ends = Matrix { rows: 1, columns: 3, entries: [Int.min_value(), 1, Int.max_value()] }
  one = filled(1, 1, 1)
  (left, right, settings) = (one.view(), ends.view(), Scaling {})
  expect_scaled<i8>(left, right, settings, [-128, 1, 127])
  expect_scaled<u8>(left, right, settings, [0, 1, 255])
  expect_scaled<i16>(left, right, settings, [-32_768, 1, 32_767])
  expect_scaled<u16>(left, right, settings, [0, 1, 65_535])
  expect_scaled<i32>(left, right, settings, [-(1 << 31), 1, (1 << 31) - 1])
  expect_scaled<u32>(left, right, settings, [0, 1, (1 << 32) - 1])
  expect_scaled<Int>(left, right, settings, ends.entries)
  expect_scaled<i8>(left, right, Scaling { least: 0 }, [0, 1, 127])
  expect_scaled<i8>(left, right, Scaling { greatest: 0 }, [-128, 0, 0])
}

test "any shapes, layouts and settings give what the five steps do" (
  rows: Extent,
  depth: Extent,
  columns: Extent,
  layouts: (Arrangement, Arrangement),
  bias_bits: Bits,
  zero_bits: Bits,
  seed: u32,
) {
  var rng = random.new(seed)
  bits = rng.between(0, 55)
  other_bits = rng.between(0, 55 - bits)
  left = sample(edit rng, rows, depth, -(1 << bits), (1 << bits) - 1)
  right = sample(edit rng, depth, columns, -(1 << other_bits), 1 << other_bits)
  settings = Scaling {
    left_zero: if rng.chance(0.3) { 0 } else { number(edit rng, bits + 1) },
    right_zero: if rng.chance(0.3) { 0 } else { number(edit rng, other_bits + 1) },
    output_zero: number(edit rng, zero_bits),
    bias: any_setting(edit rng, rows, columns, (edit r) => number(edit r, bias_bits)),
    scale: any_setting(edit rng, rows, columns, any_scale),
  }

  (a, b) = (store_ints(left, layouts.0), store_ints(right, layouts.1))
  wide = scaled_product(left, right, settings, Int.min_value(), Int.max_value())
  expect_scaled<Int>(a.view(), b.view(), settings, wide.entries)

  bounded = Scaling { ..settings, least: rng.between(-128, 0), greatest: rng.between(0, 127) }
  narrow = scaled_product(left, right, bounded, -128, 127)
  expect_scaled<i8>(a.view(), b.view(), bounded, narrow.entries)
}

test "a kept operand's rows are added up in each of its formats, over several blocks" {
  (low, high) = each((-128, 127), (0, 255), (-32_768, -32_768), (0, 65_535), (-(1 << 48), 1 << 48))
  var rng = random.new(1)
  (tall, vector) = (sample(edit rng, 67, 2051, low, high), sample(edit rng, 2051, 1, 0, 1))
  settings = Scaling { left_zero: 3, right_zero: 1 }
  expected = scaled_product(tall, vector, settings, Int.min_value(), Int.max_value()).entries
  expect_scaled<Int>(tall.view(), vector.view(), settings, expected)

  turned = Scaling { left_zero: 1, right_zero: 3 }
  expect_scaled<Int>(vector.view().transposed(), tall.view().transposed(), turned, expected)
}

test "one kept operand serves plain products, and scaled ones with any settings" {
  (kept, right) = (panels.pack_left(weights.view()), pixels.view())
  for zero in [0, 128, -7] {
    settings = Scaling { left_zero: zero, right_zero: zero }
    expect multiply_scaled_packed_left<i16>(kept, right, settings)
      == multiply_scaled<i16>(weights.view(), right, settings)
    expect panels.multiply_packed_left(kept, right) == panels.multiply(weights.view(), right)
  }
}

test "a sum has to fit in 64 bits both with and without the zero points" {
  (zero, huge) = (filled(1, 1, 0), filled(1, 1, 1 << 40))
  settings = Scaling { left_zero: 1 << 32, right_zero: 1 << 31 }
  expect_refused<Int>(zero.view(), zero.view(), settings, :could_overflow)

  negated = Scaling { ..settings, right_zero: -(1 << 31) }
  expect_scaled<Int>(zero.view(), zero.view(), negated, [Int.min_value()])

  canceling = Scaling { left_zero: 1 << 40, right_zero: 1 << 40 }
  expect_refused<Int>(huge.view(), huge.view(), canceling, :could_overflow)
}

test "a row's sum, or an entry less its zero point, may overflow where the total doesn't" {
  (row, zeros) = (filled(1, 3, Int.max_value()), filled(3, 1, 0))
  near = Scaling { left_zero: Int.max_value() - 2, right_zero: 7 }
  expect_scaled<Int>(row.view(), zeros.view(), near, [-42])
  expect_scaled<Int>(row.view(), zeros.view(), Scaling { left_zero: Int.min_value() }, [0])

  far = Scaling { left_zero: Int.min_value(), right_zero: Int.min_value() }
  expect_refused<Int>(row.view(), zeros.view(), far, :could_overflow)
}

test "zero points that would overflow with a type's whole range are judged by the entries" {
  bytes = Matrix<u8> { rows: 1, columns: 2, entries: [0, 1] }
  (row, column) = (bytes.view(), bytes.view().transposed())
  expect_scaled<Int>(row, column, Scaling { left_zero: 1 << 60 }, [1 - (1 << 60)])
  expect_scaled<Int>(row, column, Scaling { right_zero: 1 << 60 }, [1 - (1 << 60)])
}

test "an empty product never overflows, and costs nothing however long it is" {
  settings = Scaling { left_zero: Int.max_value(), right_zero: Int.max_value() }
  (empty, full, long) = (filled(0, 2, 1), filled(2, 2, 1), filled(1 << 56, 0, 1))
  expect_scaled<u8>(empty.view(), full.view(), settings, [])
  expect_scaled<u8>(full.view(), empty.view().transposed(), settings, [])
  expect_scaled<u8>(long.view(), filled(0, 0, 1).view(), settings, [])
}

test "bad settings are refused" {
  settings = each(
    Scaling { bias: :per_row([1, 2, 3]) },
    Scaling { bias: :per_column([1, 2]) },
    Scaling { scale: :per_row([Scale {}]) },
    Scaling { scale: :per_column([]) },
    Scaling { scale: :all(Scale { multiplier: -1 }) },
    Scaling { scale: :all(Scale { multiplier: 1 << 31 }) },
    Scaling { scale: :per_row([Scale {}, Scale { shift: -1 }]) },
    Scaling { scale: :per_column([Scale {}, Scale {}, Scale { shift: 63 }]) },
    Scaling { least: 0, greatest: 256 },
    Scaling { least: -1 },
    Scaling { least: 256 },
    Scaling { least: 8, greatest: 7 },
  )

  expect_refused<u8>(weights.view(), pixels.view(), settings, :bad_settings)
}

test "an empty product still needs good settings" {
  (left, right) = (filled(0, 2, 1), filled(2, 3, 1))
  expect_refused<u8>(left.view(), right.view(), Scaling { bias: :per_column([]) }, :bad_settings)
  expect_refused<u8>(left.view(), right.view(), Scaling { least: -1 }, :bad_settings)
  expect_scaled<u8>(left.view(), right.view(), Scaling { bias: :per_row([]) }, [])
}

test "the first of several refusals is given" {
  bad = Scaling { scale: :all(Scale { shift: 63 }) }
  (huge, tall) = (filled(1, 1, 1 << 40), filled(1 << 40, 0, 1))
  expect_refused<u8>(weights.view(), weights.view(), bad, :shapes_differ)
  expect_refused<u8>(tall.view(), tall.view().transposed(), bad, :too_large)
  expect_refused<u8>(huge.view(), huge.view(), bad, :bad_settings)
  expect_refused<u8>(huge.view(), huge.view(), Scaling {}, :could_overflow)
}

test "bad settings are refused before an operand is read" {
  stored = vast_square(i32(1))
  vast = stored.view()
  bad = Scaling { least: -1 }
  expect multiply_scaled<u8>(vast, vast, bad) fails :bad_settings

  vector = vast.block(0, 0, vast_side, 1)
  (kept_left, kept_right) = (panels.pack_left(vector.transposed()), panels.pack_right(vector))
  expect multiply_scaled_packed_left<u8>(kept_left, vast, bad) fails :bad_settings
  expect multiply_scaled_packed_right<u8>(vast, kept_right, bad) fails :bad_settings
}
