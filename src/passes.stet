// Splits a product into passes of the kernel, none of which can overflow its 32-bit lanes.

import ./block { block_length }
import ./digits { HalfBits, Magnitude, digit_bits, half_bits }
import ./format { Format, left_format, magnitudes, right_format }
import ./lanes { are_split_sums_safe, dot_bytes, exact_dot_words, split_run }
import ./request { Summary }

// With runs shorter than this, emptying the lanes costs more than splitting the words would.
const min_run = 12

// Halving an operand's entries is only repaid if each is used at least this often.
const min_halving_rows = 16

// What a lane multiplies: bytes, or words. `split_words` does twice the work, to take one operand's
// words a byte at a time. The low byte is unsigned, and the high one signed.
pub type Lanes = signed_by_unsigned | unsigned_by_signed | words | split_words

// What one step adds to a lane.
pub spec fn Lanes.product(self, x: i32, y: i32) -> Int {
  opaque

  match self {
    :signed_by_unsigned => dot_bytes(x, y)
    :unsigned_by_signed => dot_bytes(y, x)
    :words | :split_words => exact_dot_words(x, y)
  }
}

// A pass multiplies one plane of each operand. After every `run` steps, it adds its lanes, times
// weight × 2^shift, to the product's 64-bit entries.
pub data Pass {
  left_plane: Size,
  right_plane: Size,
  lanes: Lanes,
  weight: i32 = 1,
  shift: Shift = 0,
  run: Size,
}

pub type Shift = Int where 0 <= it < 64

pub spec fn Pass.scale(self) -> Int {
  opaque

  @weight * (1 << @shift)
}

// Returns the same pass, with the operands' roles swapped.
pub fn Pass.turned(self) -> Pass {
  lanes: Lanes = match @lanes {
    :signed_by_unsigned => :unsigned_by_signed
    :unsigned_by_signed => :signed_by_unsigned
    :words | :split_words => @lanes
  }

  Pass { ..self, left_plane: @right_plane, right_plane: @left_plane, lanes }
}

// The formats that a product reads its operands in, and the passes that it makes over them.
pub data Scheme { left: Format, right: Format, passes: List<Pass> }

pub fn scheme_for(left: Summary, right: Summary) -> Scheme {
  formats = (left_format(left.range), right_format(right.range))
  if formats is (:bytes(_), :bytes(_)) {
    return Scheme { left: formats.0, right: formats.1, passes: [byte_pass] }
  }

  if formats is (:words(2), :words(2))
      and min(left.rows, right.columns) >= min_halving_rows
      and half_bits(left.range.joined(right.range)) is some(bits) {
    return Scheme { left: :halves(bits), right: :halves(bits), passes: passes_for_halves(bits) }
  }

  (xs, ys) = (magnitudes(left.range), magnitudes(right.range))
  passes = passes_for(xs, ys, left.columns.ceil_div(2))
  Scheme { left: :words(xs.size), right: :words(ys.size), passes }
}

// Karatsuba's method needs three products where words would need four or five. With B = 2^bits,
// (a + b B)(c + d B) = a c (1 - B) + b d (B^2 - B) + (a + b)(c + d) B.
fn passes_for_halves(bits: HalfBits) -> List<Pass> {
  spec limits = [1 << (bits - 1), 1 << (bits - 1), 1 << bits]

  claim every pass in result { pass.is_safe(limits, limits) }

  base = i32(1) << bits
  pass = Pass { left_plane: 0, right_plane: 0, lanes: :words, run: longest_run(base / 2, base / 2) }
  [
    Pass { ..pass, weight: 1 - base },
    Pass { ..pass, left_plane: 1, right_plane: 1, weight: base * base - base },
    Pass { ..pass, left_plane: 2, right_plane: 2, weight: base, run: longest_run(base, base) },
  ]
}

const byte_pass = Pass {
  left_plane: 0,
  right_plane: 0,
  lanes: :signed_by_unsigned,
  run: block_length,
}

claim byte_pass.is_safe([128], [255])

// Takes the magnitudes of each operand's planes, and the number of steps in a panel.
pub fn passes_for(left: [Magnitude], right: [Magnitude], steps: Size) -> List<Pass> {
  claim every pass in result { pass.is_safe(left, right) }

  var passes = List<Pass>()
  for left_plane, x in left {
    for right_plane, y in right {
      // A multiple of 2^64 can't change a sum that fits in 64 bits.
      if left_plane + right_plane >= 4 { continue }

      shift = digit_bits * (left_plane + right_plane)
      pass = Pass { left_plane, right_plane, lanes: :words, shift, run: longest_run(x, y) }
      if pass.run >= steps.clamp(1, min_run) {
        passes.push(pass)
      } else {
        passes.push(Pass { ..pass, lanes: :split_words, run: split_run })
      }
    }
  }

  passes
}

// Each step adds two products to a lane.
fn longest_run(x: Magnitude, y: Magnitude) -> Size {
  claim result * 2 * x * y <= i32.max_value()
  claim if y <= 255 { result >= 128 }

  if x == 0 or y == 0 { block_length } else { min(0x7fff_ffff / (2 * x * y), block_length) }
}

spec fn Pass.is_safe(self, left: [Magnitude], right: [Magnitude]) -> Bool {
  if @left_plane >= left.size or @right_plane >= right.size { return false }

  (x, y) = (left[@left_plane], right[@right_plane])
  @run >= 1 and match @lanes {
    :signed_by_unsigned | :unsigned_by_signed => @run * 4 * 128 * 255 <= i32.max_value()
    :words => @run * 2 * x * y <= i32.max_value()
    :split_words => are_split_sums_safe(@run * 2 * max(x, y) * 255, @run * 2 * max(x, y) * 128)
  }
}
