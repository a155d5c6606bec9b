// Decides whether a scaled product can be computed. Every one passes through `admit`.

import ./accumulator { Accumulator }
import ./center { sums_fit }
import ./entry { Entry }
import ./factor { Factor }
import ./request { Refusal, Summary, check_shapes }
import ./scaling { Scaling }

// It's a type of its own so that callers of plain products needn't handle `:bad_settings`.
pub type ScaledRefusal = shapes_differ | too_large | bad_settings | could_overflow

ScaledRefusal is Shown {
  fn text(self) -> Text {
    match self {
      :shapes_differ => "{Refusal.shapes_differ}"
      :too_large => "{Refusal.too_large}"
      :bad_settings =>
        "a list of settings has the wrong length, or a scale or bound is out of range"
      :could_overflow => "{Refusal.could_overflow}"
    }
  }
}

table scaled_refusal(plain: Refusal) -> ScaledRefusal {
  :shapes_differ  => :shapes_differ
  :too_large      => :too_large
  :could_overflow => :could_overflow
}

// Takes the right operand transposed. The summaries are of the operands as the caller gave them,
// and the accumulator is for their plain product.
pub fn admit<O: Entry>(
  left: any Factor,
  right: any Factor,
  settings: Scaling,
) -> (Summary, Summary, Accumulator) fails ScaledRefusal {
  (rows, depth) = left.shape()
  (columns, right_depth) = right.shape()
  check_shapes((rows, depth), (right_depth, columns)) catch reason { fail scaled_refusal(reason) }
  if not settings.suits<O>(rows, columns) { fail :bad_settings }

  // Loose ranges are enough to accept a request, but only the actual ones can refuse it.
  var a = Summary { rows, columns: depth, range: left.loose_range() }
  var b = Summary { rows: depth, columns, range: right.loose_range() }
  if accumulator_for(a, b, settings) is some(chosen) { return (a, b, chosen) }

  (a.range, b.range) = (left.actual_range(), right.actual_range())
  (a, b, accumulator_for(a, b, settings) else fail :could_overflow)
}

// It's none if a sum could overflow, with or without the zero points.
fn accumulator_for(a: Summary, b: Summary, settings: Scaling) -> Accumulator? {
  is_empty = a.rows == 0 or b.columns == 0
  if not is_empty and not sums_fit(a.range, b.range, b.rows, settings) { return none }
  accumulator.choose(a.range, b.range, b.rows)
}
