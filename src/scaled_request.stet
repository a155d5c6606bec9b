// Decides whether a scaled product can be computed, by checking its settings on the way to `admit`.

import ./accumulator { ZeroPoints, holds_centered }
import ./entry { Entry }
import ./operand { Operand }
import ./request { Admission, Refusal, Summary, admit, check_shapes, refusal_for, summary_of }
import ./scaling { Scaling }
import ./steps { are_good, zero_points_of }

// It's a type of its own so that callers of plain products needn't handle `:bad_settings`.
pub type ScaledRefusal = shapes_differ | too_large | bad_settings | could_overflow

ScaledRefusal is Shown {
  fn text(self) -> Text {
    match self {
      :shapes_differ => "{Refusal.shapes_differ}"
      :too_large => "{Refusal.too_large}"
      :bad_settings =>
        "a list of settings has the wrong length, or a scale or bound is out of range"
      :could_overflow => "{Refusal.could_overflow}"
    }
  }
}

table scaled_refusal(plain: Refusal) -> ScaledRefusal {
  :shapes_differ  => :shapes_differ
  :too_large      => :too_large
  :could_overflow => :could_overflow
}

// Why a scaled product of such operands has to be refused, if it does.
pub spec fn scaled_refusal_for<O: Entry>(
  left: Summary,
  right: Summary,
  settings: Scaling,
) -> ScaledRefusal? {
  plain = refusal_for(left, right)
  if plain == :shapes_differ { return :shapes_differ }
  if plain == :too_large { return :too_large }
  if not are_good<O>(settings, left.rows, right.columns) { return :bad_settings }
  if left.rows == 0 or right.columns == 0 { return none }
  if plain is not none
      or not holds_centered(left.range, right.range, right.rows, zero_points_of(settings)) {
    return :could_overflow
  }

  none
}

// Takes the right operand transposed.
pub fn admit_scaled<O: Entry>(left: any Operand, right: any Operand, settings: Scaling) -> Admission
    fails ScaledRefusal {
  spec xs = left.entries()
  spec ys = right.entries()
  spec refusal = scaled_refusal_for<O>(
    summary_of(left.shape(), xs.range()),
    summary_of(right.shape().transposed(), ys.range()),
    settings,
  )

  claim if fails reason { refusal == reason } else { refusal is none }
  claim if succeeds {
    result.left.covers(xs) and result.right.covers_transpose_of(ys)
  }

  // Bad settings are reported after bad shapes, but before any entry is read.
  (a, b) = (left.shape(), right.shape().transposed())
  check_shapes(a, b) catch reason { fail scaled_refusal(reason) }
  if not settings.suits<O>(a.rows, b.columns) { fail :bad_settings }

  zeros = ZeroPoints { left: settings.left_zero, right: settings.right_zero }
  admit(left, right, is_turned: true, zeros: zeros) catch reason { fail scaled_refusal(reason) }
}
