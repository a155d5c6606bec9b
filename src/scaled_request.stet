// Decides whether a scaled product can be computed. Every one passes through `admit`.

import ./accumulator { Accumulator, narrower_ranges_fit }
import ./center { narrower_ranges_fit_centered, sums_fit }
import ./entry { Entry }
import ./factor { Factor }
import ./request { Refusal, Summary, admit_empty, check_shapes, refusal_for }
import ./scaling { Scaling }
import ./steps { are_good, holds_centered }

// It's a type of its own so that callers of plain products needn't handle `:bad_settings`.
pub type ScaledRefusal = shapes_differ | too_large | bad_settings | could_overflow

ScaledRefusal is Shown {
  fn text(self) -> Text {
    match self {
      :shapes_differ => "{Refusal.shapes_differ}"
      :too_large => "{Refusal.too_large}"
      :bad_settings =>
        "a list of settings has the wrong length, or a scale or bound is out of range"
      :could_overflow => "{Refusal.could_overflow}"
    }
  }
}

table scaled_refusal(plain: Refusal) -> ScaledRefusal {
  :shapes_differ  => :shapes_differ
  :too_large      => :too_large
  :could_overflow => :could_overflow
}

// Why a scaled product of such operands has to be refused, if it does.
pub spec fn scaled_refusal_for<O: Entry>(
  left: Summary,
  right: Summary,
  settings: Scaling,
) -> ScaledRefusal? {
  plain = refusal_for(left, right)
  if plain == :shapes_differ { return :shapes_differ }
  if plain == :too_large { return :too_large }
  if not are_good<O>(settings, left.rows, right.columns) { return :bad_settings }
  if left.rows == 0 or right.columns == 0 { return none }
  if plain is not none or not holds_centered(left.range, right.range, right.rows, settings) {
    return :could_overflow
  }

  none
}

// Takes the right operand transposed. The summaries are of the operands as the caller gave them,
// and the accumulator is for their plain product.
pub fn admit<O: Entry>(
  left: any Factor,
  right: any Factor,
  settings: Scaling,
) -> (Summary, Summary, Accumulator) fails ScaledRefusal {
  spec xs = left.entries()
  spec ys = right.entries()
  spec exact_left = Summary { rows: left.shape().0, columns: left.shape().1, range: xs.range() }
  spec exact_right = Summary { rows: right.shape().1, columns: right.shape().0, range: ys.range() }
  spec refusal = scaled_refusal_for<O>(exact_left, exact_right, settings)

  claim if fails reason { refusal == reason } else { refusal is none }
  claim if succeeds {
    (a, b, chosen) = result
    a.covers(xs)
      and b.rows == a.columns == ys.columns
      and b.columns == ys.rows
      and ys.is_within(b.range)
      and chosen.holds_extremes(a.range, b.range, b.rows)
  }

  (rows, depth) = left.shape()
  (columns, right_depth) = right.shape()
  check_shapes((rows, depth), (right_depth, columns)) catch reason { fail scaled_refusal(reason) }
  if not settings.suits<O>(rows, columns) { fail :bad_settings }
  if rows == 0 or columns == 0 { return admit_empty(rows, depth, columns) }

  // Loose ranges are enough to accept a request, but only the actual ones can refuse it.
  var a = Summary { rows, columns: depth, range: left.loose_range() }
  var b = Summary { rows: depth, columns, range: right.loose_range() }
  proof narrower_ranges_fit(:bits64, (a.range, b.range), (xs.range(), ys.range()), b.rows)
  proof narrower_ranges_fit_centered((a.range, b.range), (xs.range(), ys.range()), b.rows, settings)
  if accumulator_for(a, b, settings) is some(chosen) { return (a, b, chosen) }

  (a.range, b.range) = (left.actual_range(), right.actual_range())
  (a, b, accumulator_for(a, b, settings) else fail :could_overflow)
}

// It's none if a sum could overflow, with or without the zero points.
fn accumulator_for(a: Summary, b: Summary, settings: Scaling) -> Accumulator? {
  if not sums_fit(a.range, b.range, b.rows, settings) { return none }
  accumulator.choose(a.range, b.range, b.rows)
}
