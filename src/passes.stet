// Splits a product into passes of the kernel, none of which can overflow its 32-bit lanes.

part proofs/passes

import ./accumulator { Range }
import ./block { block_length }
import ./digits { HalfBits, Magnitude, digit, digit_bits, half_bits }
import ./format { Format, left_format, magnitudes, right_format }
import ./lanes { are_split_sums_safe, dot_bytes, exact_dot_words, split_run }
import ./request { Summary }

// With runs shorter than this, emptying the lanes costs more than splitting the words would.
const min_run = 12

// Halving an operand's entries is only repaid if each is used at least this often.
const min_halving_rows = 16

// What a lane multiplies: bytes, or words. `split_words` does twice the work, to take one operand's
// words a byte at a time. The low byte is unsigned, and the high one signed.
pub type Lanes = signed_by_unsigned | unsigned_by_signed | words | split_words

// What one step adds to a lane.
pub spec fn Lanes.product(self, x: i32, y: i32) -> Int {
  opaque

  match self {
    :signed_by_unsigned => dot_bytes(x, y)
    :unsigned_by_signed => dot_bytes(y, x)
    :words | :split_words => exact_dot_words(x, y)
  }
}

// A pass multiplies one plane of each operand. After every `run` steps, it adds its lanes, times
// weight × 2^shift, to the product's 64-bit entries.
pub data Pass {
  left_plane: Size,
  right_plane: Size,
  lanes: Lanes,
  weight: i32 = 1,
  shift: Shift = 0,
  run: Size,
}

pub type Shift = Int where 0 <= it < 64

pub spec fn Pass.scale(self) -> Int {
  opaque

  @weight * (1 << @shift)
}

// Returns the same pass, with the operands' roles swapped.
pub fn Pass.turned(self) -> Pass {
  lanes: Lanes = match @lanes {
    :signed_by_unsigned => :unsigned_by_signed
    :unsigned_by_signed => :signed_by_unsigned
    :words | :split_words => @lanes
  }

  Pass { ..self, left_plane: @right_plane, right_plane: @left_plane, lanes }
}

// The formats that a product reads its operands in, and the passes that it makes over them.
pub data Scheme { left: Format, right: Format, passes: List<Pass> }

// What the passes add to a sum for entries x and y, before any terms for the bytes' biases.
pub spec fn terms(passes: [Pass], left: Format, right: Format, x: Int, y: Int) -> Int {
  passes.sum(
    pass => pass.scale() * (left.digit(x, pass.left_plane) * right.digit(y, pass.right_plane))
  )
}

// It multiplies planes of words that are there, in runs that are short enough for their limits.
pub spec fn Scheme.has_room_for(self, pass: Pass, a: Range, b: Range) -> Bool {
  pass.left_plane < @left.planes()
    and pass.right_plane < @right.planes()
    and pass.run > 0
    and match pass.lanes {
      :words => pass.run * 2 * @left.limit(a, pass.left_plane) * @right.limit(b, pass.right_plane)
        <= i32.max_value()
      :split_words => pass.weight == 1 and pass.run <= split_run
      :signed_by_unsigned | :unsigned_by_signed => false
    }
}

// Together its passes multiply any entries from these ranges, modulo 2^64, and none can overflow.
pub spec fn Scheme.multiplies(self, a: Range, b: Range) -> Bool {
  opaque

  @left.holds(a) and @right.holds(b) and match (@left, @right) {
    (:bytes(left), :bytes(right)) =>
      left.is_signed and not right.is_signed and @passes == [byte_pass]
    (:bytes(_), _) | (_, :bytes(_)) => false
    else => (every pass in @passes { @has_room_for(pass, a, b) }) and every x: Int {
      every y: Int {
        if a.has_or_pads(x) and b.has_or_pads(y) {
          Int.wrap(terms(@passes, @left, @right, x, y)) == Int.wrap(x * y)
        }
      }
    }
  }
}

pub fn scheme_for(left: Summary, right: Summary) -> Scheme {
  claim result.multiplies(left.range, right.range)
  claim result.left.lane_depth() == result.right.lane_depth()
  claim result.left.planes() <= 4 and result.right.planes() <= 4
  claim if not left.range.is_zero() and not right.range.is_zero() {
    not result.passes.is_empty()
      and left_format(left.range).can_become(result.left)
      and right_format(right.range).can_become(result.right)
  }

  formats = (left_format(left.range), right_format(right.range))
  if formats is (:bytes(_), :bytes(_)) {
    return Scheme { left: formats.0, right: formats.1, passes: [byte_pass] }
  }

  if formats is (:words(2), :words(2))
      and min(left.rows, right.columns) >= min_halving_rows
      and half_bits(left.range.joined(right.range)) is some(bits) {
    scheme = Scheme { left: :halves(bits), right: :halves(bits), passes: passes_for_halves(bits) }
    return scheme
  }

  (xs, ys) = (magnitudes(left.range), magnitudes(right.range))
  passes = passes_for(xs, ys, left.columns.ceil_div(2))
  scheme = Scheme { left: :words(xs.size), right: :words(ys.size), passes }
  prove every x: Int {
    every y: Int {
      if left.range.has_or_pads(x) and right.range.has_or_pads(y) {
        Int.wrap(terms(scheme.passes, scheme.left, scheme.right, x, y)) == Int.wrap(x * y)
      }
    }
  } by {
    digit_products_multiply(left.range, right.range, x, y, xs.size, ys.size)
  }

  scheme
}

// Karatsuba's method needs three products where words would need four or five. With B = 2^bits,
// (a + b B)(c + d B) = a c (1 - B) + b d (B^2 - B) + (a + b)(c + d) B.
fn passes_for_halves(bits: HalfBits) -> List<Pass> {
  spec limits = [1 << (bits - 1), 1 << (bits - 1), 1 << bits]

  claim every pass in result { pass.is_safe(limits, limits) and pass.lanes is :words }
  claim result.size == 3
  claim every x: Int {
    every y: Int {
      if digits.can_halve(x, bits) and digits.can_halve(y, bits) {
        terms(result, :halves(bits), :halves(bits), x, y) == x * y
      }
    }
  } by {
    karatsuba(result, bits, x, y)
  }

  base = i32(1) << bits
  pass = Pass { left_plane: 0, right_plane: 0, lanes: :words, run: longest_run(base / 2, base / 2) }
  [
    Pass { ..pass, weight: 1 - base },
    Pass { ..pass, left_plane: 1, right_plane: 1, weight: base * base - base },
    Pass { ..pass, left_plane: 2, right_plane: 2, weight: base, run: longest_run(base, base) },
  ]
}

pub const byte_pass = Pass {
  left_plane: 0,
  right_plane: 0,
  lanes: :signed_by_unsigned,
  run: block_length,
}

claim byte_pass.is_safe([128], [255])

// Takes the magnitudes of each operand's planes, and the number of steps in a panel.
pub fn passes_for(left: [Magnitude], right: [Magnitude], steps: Size) -> List<Pass> {
  claim every pass in result { pass.is_safe(left, right) and pass.is_for_words() }
  claim if left.size > 0 and right.size > 0 { result.size > 0 }
  claim are_digit_products(result, left.size, right.size, left.size, 0)

  var passes = List<Pass>()
  for left_plane, x in left {
    invariant if left_plane > 0 and right.size > 0 { passes.size > 0 }

    for right_plane, y in right {
      invariant every pass in passes { pass.is_safe(left, right) and pass.is_for_words() }
      invariant are_digit_products(passes, left.size, right.size, left_plane, right_plane)

      // A multiple of 2^64 can't change a sum that fits in 64 bits.
      if left_plane + right_plane >= 4 { continue }

      shift = digit_bits * (left_plane + right_plane)
      pass = Pass { left_plane, right_plane, lanes: :words, shift, run: longest_run(x, y) }
      is_long = pass.run >= steps.clamp(1, min_run)
      next = if is_long { pass } else { Pass { ..pass, lanes: :split_words, run: split_run } }
      proof one_more_pass(passes, next, left.size, right.size)
      passes.push(next)
    }
  }

  passes
}

// Each step adds two products to a lane.
fn longest_run(x: Magnitude, y: Magnitude) -> Size {
  claim result * 2 * x * y <= i32.max_value()
  claim if y <= 255 { result >= 128 }

  if x == 0 or y == 0 { block_length } else { min(0x7fff_ffff / (2 * x * y), block_length) }
}

spec fn Pass.is_safe(self, left: [Magnitude], right: [Magnitude]) -> Bool {
  if @left_plane >= left.size or @right_plane >= right.size { return false }

  (x, y) = (left[@left_plane], right[@right_plane])
  @run >= 1 and match @lanes {
    :signed_by_unsigned | :unsigned_by_signed => @run * 4 * 128 * 255 <= i32.max_value()
    :words => @run * 2 * x * y <= i32.max_value()
    :split_words => are_split_sums_safe(@run * 2 * max(x, y) * 255, @run * 2 * max(x, y) * 128)
  }
}
