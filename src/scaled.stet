// Accepts or refuses a scaled product, and makes its entries from a plain product's sums.

import ./accumulator { Accumulator }
import ./entry { Entry }
import ./matrix { Matrix }
import ./narrow { narrow }
import ./request { Refusal, Summary, admit_views, check_shapes }
import ./scaling { Scaling }
import ./view { View }

// It's a type of its own so that callers of plain products needn't handle `:bad_settings`.
pub type ScaledRefusal = shapes_differ | too_large | bad_settings | could_overflow

ScaledRefusal is Shown {
  fn text(self) -> Text {
    match self {
      :shapes_differ => "{Refusal.shapes_differ}"
      :too_large => "{Refusal.too_large}"
      :bad_settings =>
        "a list of settings has the wrong length, or a scale or bound is out of range"
      :could_overflow => "{Refusal.could_overflow}"
    }
  }
}

table scaled_refusal(plain: Refusal) -> ScaledRefusal {
  :shapes_differ  => :shapes_differ
  :too_large      => :too_large
  :could_overflow => :could_overflow
}

// Takes the right operand transposed. The summaries are of the operands as the caller gave them.
pub fn admit<O: Entry>(
  left: View<any Entry>,
  right: View<any Entry>,
  settings: Scaling,
) -> (Summary, Summary, Accumulator) fails ScaledRefusal {
  check_shapes((left.rows(), left.columns()), (right.columns(), right.rows())) catch reason {
    fail scaled_refusal(reason)
  }

  if not settings.suits<O>(left.rows(), right.rows()) { fail :bad_settings }
  admit_views(left, right.transposed()) catch reason { fail scaled_refusal(reason) }
}

pub fn whole<O: Entry>(sums: Matrix, settings: Scaling) -> Matrix<O> {
  Matrix { rows: sums.rows, columns: sums.columns, entries: narrow<O>(sums, settings) }
}
