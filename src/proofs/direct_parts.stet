// Why the products of a request's parts make up its own.

part of direct_parts

// The summaries describe the operands, and the accumulator is wide enough for them.
pub spec fn are_admitted(
  left: Grid,
  a: Summary,
  right: Grid,
  b: Summary,
  chosen: Accumulator,
) -> Bool {
  a.covers(left)
    and b.covers(right)
    and a.columns == b.rows
    and chosen.holds_extremes(a.range, b.range, b.rows)
}
