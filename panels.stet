// Exact products of integer matrices, which are repacked into narrow panels when that pays.

pub module

import ./src/accumulator
import ./src/cost
import ./src/direct
import ./src/entry
import ./src/kernel
import ./src/layout
import ./src/matrix
import ./src/pack { Panels, pack_rows }
import ./src/request { admit, admit_view, admit_views, summary_of }
import ./src/view

// The types that a matrix can hold: i8, u8, i16, u16, i32, u32 and Int.
pub trait Entry = entry.Entry

pub type View<T: Entry> = view.View<T>
pub type Layout = layout.Layout
pub type Range = accumulator.Range
pub type Summary = request.Summary
pub type Matrix = matrix.Matrix
pub type Accumulator = accumulator.Accumulator
pub type Route = cost.Route
pub type Plan = cost.Plan
pub type BadView = view.BadView
pub type Refusal = request.Refusal

// Returns the exact product, or refuses if the operands' ranges could overflow 64 bits. A cost
// estimate picks the route unless you name one, which changes only how long the call takes.
pub fn multiply<A: Entry, B: Entry>(left: View<A>, right: View<B>, route: Route? = none) -> Matrix
    fails Refusal {
  (a, b, chosen) = admit_views(left, right)
  match route else cost.route(a, b, chosen, direct_method(left.layout, right.layout)) {
    :direct => direct.multiply_rows(left, right.transposed(), chosen)
    :packed =>
      kernel.multiply_rows(pack_rows(left, a.range), pack_rows(right.transposed(), b.range))
  }
}

// Says what `multiply` would do, and whether to keep an operand packed. It scans both operands.
pub fn plan<A: Entry, B: Entry>(left: View<A>, right: View<B>) -> Plan fails Refusal {
  narrowest = admit(summary_of(left, left.range()), summary_of(right, right.range()))
  (a, b, chosen) = admit_views(left, right)
  estimate = cost.plan(a, b, chosen, direct_method(left.layout, right.layout))
  Plan { ..estimate, accumulator: narrowest }
}

// A matrix that's ready to be the left operand of many products. It owns a copy of its entries.
pub type PackedLeft { panels: Panels }

// The same, for the right operand. Its panels are those of its transpose.
pub type PackedRight { panels: Panels }

pub fn pack_left<T: Entry>(left: View<T>) -> PackedLeft {
  PackedLeft { panels: pack_rows(left, left.range()) }
}

pub fn pack_right<T: Entry>(right: View<T>) -> PackedRight {
  PackedRight { panels: pack_rows(right.transposed(), right.range()) }
}

// This and the next two give the answer or the refusal that `multiply` would.
pub fn multiply_packed_left<T: Entry>(left: PackedLeft, right: View<T>) -> Matrix fails Refusal {
  other = admit_view(right, other => admit(left.summary(), other))
  kernel.multiply_rows(left.panels, pack_rows(right.transposed(), other.range))
}

pub fn multiply_packed_right<T: Entry>(left: View<T>, right: PackedRight) -> Matrix fails Refusal {
  other = admit_view(left, other => admit(other, right.summary()))
  kernel.multiply_rows(pack_rows(left, other.range), right.panels)
}

pub fn multiply_packed(left: PackedLeft, right: PackedRight) -> Matrix fails Refusal {
  _ = admit(left.summary(), right.summary())
  kernel.multiply_rows(left.panels, right.panels)
}

// Returns the shape and the range of the matrix that was packed.
pub fn PackedLeft.summary(self) -> Summary {
  Summary { rows: @panels.rows, columns: @panels.depth, range: @panels.range }
}

pub fn PackedRight.summary(self) -> Summary {
  Summary { rows: @panels.depth, columns: @panels.rows, range: @panels.range }
}

fn direct_method(left: Layout, right: Layout) -> direct.Method {
  direct.method_for(left, right.transposed())
}
