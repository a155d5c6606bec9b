// Decides whether a product can be computed. Every product passes through `admit`.

import ./accumulator { Accumulator, Range }
import ./entry { Entry }
import ./view { View }

// All that's needed of an operand to accept or refuse it.
pub data Summary { rows: Size, columns: Size, range: Range }

pub type Refusal = shapes_differ | too_large | could_overflow

Refusal is Shown {
  fn text(self) -> Text {
    match self {
      :shapes_differ => "the left matrix needs as many columns as the right one has rows"
      :too_large => "the product has more entries than a list can hold"
      :could_overflow => "entries in these ranges could overflow a 64-bit sum"
    }
  }
}

pub fn admit(left: Summary, right: Summary) -> Accumulator fails Refusal {
  spec chosen = accumulator.choose(left.range, right.range, right.rows)

  claim succeeds
    == (left.columns == right.rows and left.rows * right.columns <= 1 << 48 and chosen is not none)
  claim if succeeds { chosen == result }

  if left.columns != right.rows { fail :shapes_differ }
  if i128(left.rows) * right.columns > Size.max_items() { fail :too_large }
  accumulator.choose(left.range, right.range, left.columns) else fail :could_overflow
}

// Loose bounds on the entries are enough to accept a request, and often take no scan. Only the
// actual ranges can refuse one.
pub fn admit_views<A: Entry, B: Entry>(
  left: View<A>,
  right: View<B>,
) -> (Summary, Summary, Accumulator) fails Refusal {
  var a = summary_of(left, left.bounds()), b = summary_of(right, right.bounds())
  chosen = admit(a, b) catch :could_overflow {
    (a, b) = (summary_of(left, left.range()), summary_of(right, right.range()))
    admit(a, b)
  }

  (a, b, chosen)
}

// The same, for the partner of a kept operand.
pub fn admit_view<T: Entry>(
  operand: View<T>,
  admit_it: fn(Summary) -> Accumulator fails Refusal,
) -> Summary fails Refusal {
  var summary = summary_of(operand, operand.bounds())
  _ = admit_it(summary) catch :could_overflow {
    summary = summary_of(operand, operand.range())
    admit_it(summary)
  }

  summary
}

pub fn summary_of<T: Entry>(operand: View<T>, range: Range) -> Summary {
  Summary { rows: operand.rows(), columns: operand.columns(), range }
}
