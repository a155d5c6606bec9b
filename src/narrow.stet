// Turns 64-bit sums into a scaled product's entries: adds the bias, scales, rounds and clamps.

import cpu/simd512
import ./entry { Entry }
import ./matrix { Matrix }
import ./passes { Shift }
import ./piece { Piece }
import ./scaling { Scale, Scaling, Setting }

const low_half = 0xffff_ffff

// The last step, which is the same for every entry.
type Output { zero: Int, least: Int, greatest: Int }

// Takes the sums for this piece of the product, with the zero points already taken off.
pub fn narrow<O: Entry>(sums: Matrix, piece: Piece, settings: Scaling) -> Matrix<O> {
  var out = List.filled(sums.entries.size, O.zero)
  narrow_rows(sums.entries, piece, settings, are_modest(sums, piece, settings), edit out)
  Matrix { rows: sums.rows, columns: sums.columns, entries: out }
}

// Says whether 64 bits are enough for every number along the way, as they usually are.
fn are_modest(sums: Matrix, piece: Piece, settings: Scaling) -> Bool {
  range = sums.view().range()
  sum = max(size_of(range.low), size_of(range.high))
  bias = most(settings.bias, piece, size_of)
  multiplier = max(most(settings.scale, piece, scale => scale.multiplier), 1)
  (i128(sum) + bias + 2) * multiplier + size_of(settings.output_zero) + 2 <= Int.max_value()
}

// It's one short of a negative number's absolute value, and so always fits.
inline fn size_of(n: Int) -> Int { max(n, ~n) }

// Returns the greatest key of the values that the piece uses.
inline fn most<T: Plain>(setting: Setting<T>, piece: Piece, key: fn(T) -> Int) -> Int {
  values = match setting {
    :all(value) => return key(value)
    :per_row(all) => all[piece.top..][..piece.rows]
    :per_column(all) => all[piece.left..][..piece.columns]
  }

  var found = 0
  for value in values { found = max(found, key(value)) }
  found
}

simd fn narrow_rows<O: Entry>(
  sums: [Int],
  piece: Piece,
  settings: Scaling,
  is_modest: Bool,
  edit out: [O],
) {
  simd512.enable()
  for i in 0..piece.rows {
    from = sums.chunk(i, piece.columns)
    edit to = out.chunk(i, piece.columns)
    if is_modest {
      narrow_row(from, piece.top + i, piece.left, settings, true, edit to)
    } else {
      narrow_row(from, piece.top + i, piece.left, settings, false, edit to)
    }
  }
}

// Takes the row's sums from column `first` on. Each way that the settings can go has a vector loop
// of its own.
inline fn narrow_row<O: Entry>(
  sums: [Int],
  row: Size,
  first: Size,
  settings: Scaling,
  is_modest: Bool,
  edit out: [O],
) {
  (least, greatest) = settings.bounds<O>()
  output = Output { zero: settings.output_zero, least, greatest }
  match (settings.bias, settings.scale) {
    (:per_column(all_biases), :per_column(all_scales)) => {
      (biases, scales) = (all_biases[first..][..sums.size], all_scales[first..][..sums.size])
      for j in 0..sums.size {
        out[j] = entry<O>(sums[j], biases[j], scales[j], output, is_modest)
      }
    }
    (:per_column(all_biases), _) => {
      (biases, scale) = (all_biases[first..][..sums.size], settings.scale.at(row, first))
      for j in 0..sums.size {
        out[j] = entry<O>(sums[j], biases[j], scale, output, is_modest)
      }
    }
    (_, :per_column(all_scales)) => {
      (bias, scales) = (settings.bias.at(row, first), all_scales[first..][..sums.size])
      for j in 0..sums.size {
        out[j] = entry<O>(sums[j], bias, scales[j], output, is_modest)
      }
    }
    else => {
      (bias, scale) = (settings.bias.at(row, first), settings.scale.at(row, first))
      for j in 0..sums.size { out[j] = entry<O>(sums[j], bias, scale, output, is_modest) }
    }
  }
}

inline fn entry<O: Entry>(sum: Int, bias: Int, scale: Scale, output: Output, is_modest: Bool) -> O {
  // The settings were checked, so the mask only keeps a guard out of the vector loops.
  shift = scale.shift & 63
  unclamped = if is_modest {
    modest_entry(sum, bias, scale.multiplier, shift, output.zero)
  } else {
    wide_entry(sum, bias, scale.multiplier, shift, output.zero)
  }

  O.wrapped(min(max(unclamped, output.least), output.greatest))
}

// Nothing here wraps. The operators only keep guards out of the vector loops.
inline fn modest_entry(sum: Int, bias: Int, multiplier: Int, shift: Shift, zero: Int) -> Int {
  product = (sum +% bias) *% multiplier
  floor = product >> shift
  floor +% Int(rounds_up(product, floor, shift)) +% zero
}

// Returns the Int that's nearest to the unclamped entry. A sum and its bias take up to 65 bits, and
// their product up to 96. Vectors have no i128, so such a number is kept as high × 2^32 + low.
inline fn wide_entry(sum: Int, bias: Int, multiplier: Int, shift: Shift, zero: Int) -> Int {
  total = carried((sum >> 32) + (bias >> 32), (sum & low_half) + (bias & low_half))
  product = carried(total.high *% multiplier, total.low *% multiplier)
  floor = product.over(shift)
  tipped = floor.low +% Int(rounds_up(product.low_bits(), floor.low, shift))
  carried(floor.high +% (zero >> 32), tipped +% (zero & low_half)).nearest_int()
}

type Wide { high: Int, low: Int }

// Moves all but the lowest 32 bits of `low` into `high`.
inline fn carried(high: Int, low: Int) -> Wide {
  Wide { high: high +% (low >> 32), low: low & low_half }
}

inline fn Wide.low_bits(self) -> Int { (@high <<% 32) +% @low }

// Divides by 2^shift, and rounds down.
inline fn Wide.over(self, shift: Shift) -> Wide {
  low = if shift <= 32 { @low_bits() >> shift } else { @high >> ((shift - 32) & 63) }
  Wide { high: @high >> shift, low: low & low_half }
}

inline fn Wide.nearest_int(self) -> Int {
  if @high > i32.max_value() {
    Int.max_value()
  } else if @high < i32.min_value() {
    Int.min_value()
  } else {
    @low_bits()
  }
}

// Takes the low bits of a product, and of that product over 2^shift, rounded down. Adding the
// quotient's last bit tips a tie upward only if that's odd.
inline fn rounds_up(product: Int, floor: Int, shift: Shift) -> Bool {
  unit: Int = 1 <<% shift
  2 *% (product & (unit -% 1)) +% (floor & 1) > unit
}
