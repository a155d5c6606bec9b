// Decides whether a product can be computed. Every product passes through `admit`.

import ./accumulator { Accumulator, Range }

// All that's needed of an operand to accept or refuse it.
pub data Summary { rows: Size, columns: Size, range: Range }

pub type Refusal = shapes_differ | too_large | could_overflow

Refusal is Shown {
  fn text(self) -> Text {
    match self {
      :shapes_differ => "the left matrix needs as many columns as the right one has rows"
      :too_large => "the product has more entries than a list can hold"
      :could_overflow => "entries in these ranges could overflow a 64-bit sum"
    }
  }
}

pub fn admit(left: Summary, right: Summary) -> Accumulator fails Refusal {
  spec chosen = accumulator.choose(left.range, right.range, right.rows)

  claim succeeds
    == (left.columns == right.rows and left.rows * right.columns <= 1 << 48 and chosen is not none)
  claim if succeeds { chosen == result }

  if left.columns != right.rows { fail :shapes_differ }
  if i128(left.rows) * right.columns > Size.max_items() { fail :too_large }
  accumulator.choose(left.range, right.range, left.columns) else fail :could_overflow
}
