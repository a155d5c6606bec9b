// Turns 64-bit sums into a scaled product's entries: adds the bias, scales, rounds and clamps.

part proofs/narrow

import cpu/simd512
import ./accumulator { Range }
import ./entry { Entry }
import ./flat { column_of, position_is, positions_of_row, row_of }
import ./grid { Grid }
import ./matrix { Matrix }
import ./passes { Shift }
import ./piece { Piece }
import ./scaling { Scale, Scaling, Setting }
import ./steps { are_good, is_good, rounded, scaled_entry, value_at }

const low_half = 0xffff_ffff

// The last step, which is the same for every entry.
type Output { zero: Int, least: Int, greatest: Int }

// Takes the sums for this piece of the product, with the zero points already taken off.
pub fn narrow<O: Entry>(sums: Matrix, piece: Piece, settings: Scaling) -> Matrix<O> {
  proved require sums.rows == piece.rows and sums.columns == piece.columns > 0
  proved require covers<O>(settings, piece)
  claim result.rows == piece.rows and result.columns == piece.columns
  claim every n in 0..sums.entries.size {
    is_narrowed(result.entries, sums.entries, piece, settings, n)
  }

  var out = List.filled(sums.entries.size, O.zero)
  narrow_rows(sums.entries, piece, settings, are_modest(sums, piece, settings), edit out)
  Matrix { rows: sums.rows, columns: sums.columns, entries: out }
}

// Says whether 64 bits are enough for every number along the way, as they usually are.
fn are_modest(sums: Matrix, piece: Piece, settings: Scaling) -> Bool {
  proved require sums.rows == piece.rows and sums.columns == piece.columns > 0
  claim if result { are_all_modest(sums.entries, piece, settings) }

  range = sums.view().range()
  sum = max(size_of(range.low), size_of(range.high))
  bias = most(settings.bias, piece, size_of)
  multiplier = max(most(settings.scale, piece, scale => scale.multiplier), 1)
  proof entries_are_within(sums, sums.view().grid(), range)
  proof limits_are_modest(sums.entries, piece, settings, sum, bias, multiplier)
  (i128(sum) + bias + 2) * multiplier + size_of(settings.output_zero) + 2 <= Int.max_value()
}

// It's one short of a negative number's absolute value, and so always fits.
inline fn size_of(n: Int) -> Int { max(n, ~n) }

// Returns the greatest key of the values that the piece uses.
inline fn most<T: Plain>(setting: Setting<T>, piece: Piece, key: pure fn(T) -> Int) -> Int {
  claim every row in piece.top..piece.top + piece.rows {
    every column in piece.left..piece.left + piece.columns {
      if value_at(setting, row, column) is some(value) { key(value) <= result }
    }
  }

  values = match setting {
    :all(value) => return key(value)
    :per_row(all) => all[piece.top..][..piece.rows]
    :per_column(all) => all[piece.left..][..piece.columns]
  }

  var found = 0
  for at, value in values {
    invariant every k in 0..at { key(values[k]) <= found }

    found = max(found, key(value))
  }

  found
}

simd fn narrow_rows<O: Entry>(
  sums: [Int],
  piece: Piece,
  settings: Scaling,
  is_modest: Bool,
  edit out: [O],
) {
  proved require sums.size == out.size == piece.rows * piece.columns and piece.columns > 0
  proved require covers<O>(settings, piece)
    and (if is_modest { are_all_modest(sums, piece, settings) })
  claim every n in 0..sums.size { is_narrowed(out, sums, piece, settings, n) }

  simd512.enable()
  for i in 0..piece.rows {
    invariant every n in 0..i * piece.columns { is_narrowed(out, sums, piece, settings, n) }

    proof positions_of_row(i, piece.columns, sums.size)
    from = sums.chunk(i, piece.columns)
    edit to = out.chunk(i, piece.columns)
    if is_modest {
      narrow_row(from, piece.top + i, piece.left, settings, true, edit to)
    } else {
      narrow_row(from, piece.top + i, piece.left, settings, false, edit to)
    }
  }
}

// Takes the row's sums from column `first` on. Each way that the settings can go has a vector loop
// of its own.
inline fn narrow_row<O: Entry>(
  sums: [Int],
  row: Size,
  first: Size,
  settings: Scaling,
  is_modest: Bool,
  edit out: [O],
) {
  proved require out.size == sums.size > 0
  proved require covers<O>(settings, Piece { top: row, left: first, rows: 1, columns: sums.size })
  proved require if is_modest {
    every j, sum in sums { is_modest_at(settings, sum, row, first + j) }
  }

  claim every j, sum in sums {
    out[j].value() == scaled_entry<O>(settings, sum, row, first + j)
  }

  (least, greatest) = settings.bounds<O>()
  output = Output { zero: settings.output_zero, least, greatest }
  match (settings.bias, settings.scale) {
    (:per_column(all_biases), :per_column(all_scales)) => {
      (biases, scales) = (all_biases[first..][..sums.size], all_scales[first..][..sums.size])
      for j in 0..sums.size {
        out[j] = entry<O>(sums[j], biases[j], scales[j], output, is_modest)
      }
    }
    (:per_column(all_biases), _) => {
      (biases, scale) = (all_biases[first..][..sums.size], settings.scale.at(row, first))
      for j in 0..sums.size {
        out[j] = entry<O>(sums[j], biases[j], scale, output, is_modest)
      }
    }
    (_, :per_column(all_scales)) => {
      (bias, scales) = (settings.bias.at(row, first), all_scales[first..][..sums.size])
      for j in 0..sums.size {
        out[j] = entry<O>(sums[j], bias, scales[j], output, is_modest)
      }
    }
    else => {
      (bias, scale) = (settings.bias.at(row, first), settings.scale.at(row, first))
      for j in 0..sums.size { out[j] = entry<O>(sums[j], bias, scale, output, is_modest) }
    }
  }
}

inline fn entry<O: Entry>(sum: Int, bias: Int, scale: Scale, output: Output, is_modest: Bool) -> O {
  spec exact = rounded((sum + bias) * scale.multiplier, scale.shift) + output.zero

  proved require is_good(scale) and O.least <= output.least <= output.greatest <= O.greatest
  proved require if is_modest { stays_modest(sum, bias, scale.multiplier, output.zero) }
  claim result.value() == min(max(exact, output.least), output.greatest)

  // The settings were checked, so the mask only keeps a guard out of the vector loops.
  shift = scale.shift & 63
  unclamped = if is_modest {
    modest_entry(sum, bias, scale.multiplier, shift, output.zero)
  } else {
    wide_entry(sum, bias, scale.multiplier, shift, output.zero)
  }

  O.wrapped(min(max(unclamped, output.least), output.greatest))
}

// Nothing here wraps. The operators only keep guards out of the vector loops.
inline fn modest_entry(sum: Int, bias: Int, multiplier: Int, shift: Shift, zero: Int) -> Int {
  proved require shift <= 62 and stays_modest(sum, bias, multiplier, zero)
  claim result == rounded((sum + bias) * multiplier, shift) + zero

  product = (sum +% bias) *% multiplier
  floor = product >> shift
  prove product == (sum + bias) * multiplier
  proof rounding_is_nearest(product, shift, product, floor)
  floor +% Int(rounds_up(product, floor, shift)) +% zero
}

// Returns the Int that's nearest to the unclamped entry. A sum and its bias take up to 65 bits, and
// their product up to 96. Vectors have no i128, so such a number is kept as high × 2^32 + low.
inline fn wide_entry(sum: Int, bias: Int, multiplier: Int, shift: Shift, zero: Int) -> Int {
  spec exact = rounded((sum + bias) * multiplier, shift) + zero

  proved require shift <= 62 and 0 <= multiplier < 1 << 31
  claim result == min(max(exact, Int.min_value()), Int.max_value())

  total = carried((sum >> 32) + (bias >> 32), (sum & low_half) + (bias & low_half))
  product = carried(total.high *% multiplier, total.low *% multiplier)
  prove total.value() == sum + bias and -(1 << 32) <= total.high < 1 << 32

  // Neither half has wrapped.
  prove product.value() == (sum + bias) * multiplier
  floor = product.over(shift)
  proof rounding_is_nearest(product.value(), shift, product.low_bits(), floor.low)
  tipped = floor.low +% Int(rounds_up(product.low_bits(), floor.low, shift))
  carried(floor.high +% (zero >> 32), tipped +% (zero & low_half)).nearest_int()
}

type Wide { high: Int, low: Int }

// Moves all but the lowest 32 bits of `low` into `high`.
inline fn carried(high: Int, low: Int) -> Wide {
  claim result.is_carried()
  claim if Int.min_value() <= high + (low >> 32) <= Int.max_value() {
    result.value() == high * (1 << 32) + low
  }

  Wide { high: high +% (low >> 32), low: low & low_half }
}

inline fn Wide.low_bits(self) -> Int { (@high <<% 32) +% @low }

// Divides by 2^shift, and rounds down.
inline fn Wide.over(self, shift: Shift) -> Wide {
  proved require @is_carried()
  claim result.is_carried() and result.value() == @value().floor_div(1 << shift) by { cases shift }

  low = if shift <= 32 { @low_bits() >> shift } else { @high >> ((shift - 32) & 63) }
  Wide { high: @high >> shift, low: low & low_half }
}

inline fn Wide.nearest_int(self) -> Int {
  proved require @is_carried()
  claim result == min(max(@value(), Int.min_value()), Int.max_value())

  if @high > i32.max_value() {
    Int.max_value()
  } else if @high < i32.min_value() {
    Int.min_value()
  } else {
    @low_bits()
  }
}

// Takes the low bits of a product, and of that product over 2^shift, rounded down. Adding the
// quotient's last bit tips a tie upward only if that's odd.
inline fn rounds_up(product: Int, floor: Int, shift: Shift) -> Bool {
  unit: Int = 1 <<% shift
  2 *% (product & (unit -% 1)) +% (floor & 1) > unit
}
