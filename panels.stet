// Exact products of integer matrices, which are repacked into narrow panels when that pays.

pub module

import ./src/accumulator
import ./src/direct
import ./src/entry
import ./src/layout
import ./src/matrix
import ./src/request { Summary, admit }
import ./src/view

// The types that a matrix can hold: i8, u8, i16, u16, i32, u32 and Int.
pub trait Entry = entry.Entry

pub type View<T: Entry> = view.View<T>
pub type Layout = layout.Layout
pub type Range = accumulator.Range
pub type Matrix = matrix.Matrix
pub type BadView = view.BadView
pub type Refusal = request.Refusal

// Returns the exact product, or refuses if the operands' ranges could overflow 64 bits.
pub fn multiply<A: Entry, B: Entry>(left: View<A>, right: View<B>) -> Matrix fails Refusal {
  chosen = admit(summary_of(left), summary_of(right))
  if left.rows() == 0 or left.columns() == 0 or right.columns() == 0 {
    return matrix.zeros(left.rows(), right.columns())
  }

  if left.rows() <= right.columns() {
    return direct.multiply_rows(left, right.transposed(), chosen)
  }

  matrix.transpose(direct.multiply_rows(right.transposed(), left, chosen))
}

fn summary_of<T: Entry>(operand: View<T>) -> Summary {
  Summary { rows: operand.rows(), columns: operand.columns(), range: operand.range() }
}
