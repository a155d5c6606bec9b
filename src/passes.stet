// Splits a product into passes of the kernel, none of which can overflow its 32-bit lanes.

import ./digits { Magnitude, digit_bits }

// A run of this many steps is 64 KB of one panel, so the runs in use stay in the cache.
const max_run = 1024

// With runs shorter than this, emptying the lanes costs more than a second pass would.
const min_run = 24

// How much of each right-hand digit a pass uses. The low byte is unsigned, and the high one signed.
pub type Part = whole | low_byte | high_byte

// A pass multiplies one plane of each operand. After every `run` steps, it adds its lanes, times
// 2^shift, to the product's 64-bit entries.
pub data Pass { left_place: Size, right_place: Size, part: Part, shift: Shift, run: Size }

pub type Shift = Int where 0 <= it < 64

// Takes the magnitudes of each operand's planes, and the number of steps in a panel.
pub fn passes_for(left: [Magnitude], right: [Magnitude], steps: Size) -> List<Pass> {
  claim every pass in result { pass.is_safe(left, right) }

  var passes = List<Pass>()
  for left_place, x in left {
    for right_place, y in right {
      // A multiple of 2^64 can't change a sum that fits in 64 bits.
      if left_place + right_place >= 4 { continue }

      shift = digit_bits * (left_place + right_place)
      pass = Pass { left_place, right_place, part: :whole, shift, run: longest_run(x, y) }
      if pass.run >= steps.clamp(1, min_run) {
        passes.push(pass)
      } else {
        passes.push(Pass { ..pass, part: :low_byte, run: longest_run(x, 255) })
        passes.push(Pass { ..pass, part: :high_byte, shift: shift + 8, run: longest_run(x, 128) })
      }
    }
  }

  passes
}

// Each step adds two products to a lane.
fn longest_run(x: Magnitude, y: Magnitude) -> Size {
  claim result * 2 * x * y <= i32.max_value()
  claim if y <= 255 { result >= 128 }

  if x == 0 or y == 0 { max_run } else { min(0x7fff_ffff / (2 * x * y), max_run) }
}

spec fn Pass.is_safe(self, left: [Magnitude], right: [Magnitude]) -> Bool {
  if @left_place >= left.size or @right_place >= right.size { return false }

  largest = match @part {
    :whole => Int(right[@right_place])
    :low_byte => Int(u8.max_value())
    :high_byte => -Int(i8.min_value())
  }

  @run >= 1 and @run * 2 * left[@left_place] * largest <= i32.max_value()
}
