// What the lanes of a packed block have to hold, which `Format.lane` and `Block.holds` build on. It
// depends on the matrix's numbers and on nothing else. None of this is compiled.

import ./block { Step, panel_width }
import ./digits { HalfBits, Place, digit, halves }
import ./lanes { even, odd, pair, quad, signed_byte, unsigned_byte }
import ./grid { Grid }

// The lane for the entries from (row, column) on: four low bytes, or two digits from this place.
pub spec fn cut_lane(grid: Grid, depth: Int, place: Place, row: Int, column: Int) -> i32 {
  opaque

  (a, b) = (grid.at(row, column), grid.at(row, column + 1))
  (c, d) = (grid.at(row, column + 2), grid.at(row, column + 3))
  if depth == 4 {
    quad(u8.wrap(a), u8.wrap(b), u8.wrap(c), u8.wrap(d))
  } else {
    pair(digit(a, place), digit(b, place))
  }
}

// Takes lanes with the first and second digits of two entries.
pub spec fn halved_lane(first: i32, second: i32, bits: HalfBits, plane: Int) -> i32 {
  opaque

  (a, b) = (halves(even(first), even(second), bits), halves(odd(first), odd(second), bits))
  match plane {
    0 => pair(a.0, b.0)
    1 => pair(a.1, b.1)
    else => pair(a.0 +% a.1, b.0 +% b.1)
  }
}

pub spec fn byte_total(lane: i32, is_signed: Bool) -> Int {
  claim -1024 <= result <= 1024

  if is_signed {
    Int(signed_byte(lane, 0)) + signed_byte(lane, 1) + signed_byte(lane, 2) + signed_byte(lane, 3)
  } else {
    Int(unsigned_byte(lane, 0))
      + unsigned_byte(lane, 1)
      + unsigned_byte(lane, 2)
      + unsigned_byte(lane, 3)
  }
}

// Adds up the bytes in lane k of a panel's first steps.
pub spec fn byte_sum(panel: [Step], is_signed: Bool, k: Int, steps: Int) -> Int {
  claim result.abs() <= 1024 * max(steps, 0)

  if not (0 < steps <= panel.size and 0 <= k < panel_width) { return 0 }
  byte_sum(panel, is_signed, k, steps - 1) + byte_total(panel[steps - 1][k], is_signed)
}
