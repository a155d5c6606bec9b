// Takes the zero points off a plain product's sums, since kept operands can't be packed again for
// each. With zero points p and q, the sum of (x - p)(y - q) is the sum of x y, less q times the sum
// of x, less p times the sum of y, plus p q for each step of the depth.
//
// Those terms may overflow. But the total is known to fit in 64 bits, so it's exact if they wrap.

import cpu/simd512
import ./accumulator { Range }
import ./block { block_rows }
import ./factor { Factor }
import ./scaling { Scaling }

// A core adds up about this many of an operand's entries at a time, in whole strips.
const share = 1 << 17

// Says whether no sum could overflow, once the zero points are taken from entries in these ranges.
pub fn sums_fit(left: Range, right: Range, depth: Size, settings: Scaling) -> Bool {
  (p, q) = (i128(settings.left_zero), i128(settings.right_zero))
  can_repeat(left.low - p, right.low - q, depth)
    and can_repeat(left.low - p, right.high - q, depth)
    and can_repeat(left.high - p, right.low - q, depth)
    and can_repeat(left.high - p, right.high - q, depth)
}

// The depth comes first, since x y alone can overflow an i128 even if the depth is zero.
fn can_repeat(x: i128, y: i128, depth: Size) -> Bool {
  (depth * x).checked_mul(y) is some(sum) and Int.min_value() <= sum <= Int.max_value()
}

// Returns the sum of each of these rows, times the other operand's zero point.
pub fn terms(operand: any Factor, top: Size, rows: Size, other_zero: Int) -> List<Int> {
  (_, depth) = operand.shape()
  var sums = List.filled(rows, 0)
  if other_zero == 0 or depth == 0 { return sums }

  sums.parallel_chunks((share / depth + 1).round_up(block_rows), (start, edit chunk) => {
    operand.sum_rows(top + start, edit chunk)
    for edit sum in chunk { sum = sum *% other_zero }
  })

  sums
}

// Takes the terms for the sums' rows, and those for their columns.
pub simd fn center(
  edit sums: [Int],
  row_terms: [Int],
  column_terms: [Int],
  depth: Size,
  settings: Scaling,
) {
  simd512.enable()
  if settings.left_zero == 0 and settings.right_zero == 0 { return }

  shared_term = settings.left_zero *% settings.right_zero *% depth
  for i, row_term in row_terms {
    edit row = sums.chunk(i, column_terms.size)
    for j in 0..column_terms.size {
      row[j] = row[j] +% (shared_term -% row_term) -% column_terms[j]
    }
  }
}
