// Takes the zero points off a plain product's sums, since kept operands can't be packed again for
// each. With zero points p and q, the sum of (x - p)(y - q) is the sum of x y, less q times the sum
// of x, less p times the sum of y, plus p q for each step of the depth.
//
// Those terms may overflow. But the total is known to fit in 64 bits, so it's exact if they wrap.

part proofs/center

import cpu/simd512
import ./accumulator { Accumulator, Range, holds_centered }
import ./block { block_rows }
import ./flat { column_of, positions_of_row, row_of }
import ./grid { Grid }
import ./operand { Operand }
import ./piece { Piece }
import ./product { dot }
import ./proofs/corners { centered_corners_fit, corners_of, product_is_between_corners }
import ./row_sums { are_row_sums, row_total }
import ./scaling { Scaling }
import ./steps { zero_points_of }

// A core adds up about this many of an operand's entries at a time, in whole strips.
const share = 1 << 17

// Returns the sum of each of these rows, times the other operand's zero point.
pub fn terms(operand: any Operand, top: Size, rows: Size, other_zero: Int) -> List<Int> {
  proved require top % block_rows == 0 and top + rows <= operand.entries().rows
  claim result.size == rows and are_terms(result, operand.entries(), top, other_zero)

  depth = operand.shape().columns
  var sums = List.filled(rows, 0)
  if other_zero == 0 or depth == 0 { return sums }

  height = (share / depth + 1).round_up(block_rows)
  sums.parallel_chunks(height, (start, edit chunk) => {
    invariant every i in 0..min(start, rows) {
      sums[i] == term(operand.entries(), top + i, other_zero)
    }

    proof chunks_start_strips(start, height)
    operand.sum_rows(top + start, edit chunk)
    spec totals = chunk
    multiply_all(other_zero, edit chunk)
    proof totals_make_terms(totals, chunk, operand.entries(), top + start, other_zero)
  })

  sums
}

fn multiply_all(factor: Int, edit sums: [Int]) {
  claim every i in 0..sums.size { sums[i] == Int.wrap((old sums)[i] * factor) }

  for edit sum in sums { sum = sum *% factor }
}

// Takes the terms for the sums' rows, and those for their columns.
pub simd fn center(
  edit sums: [Int],
  row_terms: [Int],
  column_terms: [Int],
  depth: Size,
  settings: Scaling,
) {
  proved require sums.size == row_terms.size * column_terms.size and column_terms.size > 0
  claim every n in 0..sums.size {
    sums[n] == with_terms(old sums, row_terms, column_terms, depth, settings, n)
  }

  simd512.enable()
  if settings.left_zero == 0 and settings.right_zero == 0 { return }

  shared_term = settings.left_zero *% settings.right_zero *% depth
  for i, row_term in row_terms {
    invariant every n in 0..sums.size {
      sums[n]
        == if n < i * column_terms.size {
          with_terms(old sums, row_terms, column_terms, depth, settings, n)
        } else {
          (old sums)[n]
        }
    }

    subtract_terms(shared_term -% row_term, column_terms, edit sums.chunk(i, column_terms.size))
  }
}

inline fn subtract_terms(added: Int, column_terms: [Int], edit row: [Int]) {
  proved require row.size == column_terms.size
  claim every j in 0..row.size { row[j] == Int.wrap((old row)[j] + added - column_terms[j]) }

  for j in 0..row.size { row[j] = row[j] +% added -% column_terms[j] }
}
