// Returns the time that the fastest of some calls took. Each has to give this number of rows, so
// that its work can't be left out.
pub fn best_seconds<E>(calls: Size, rows: Size, count_rows: fn() -> Size fails E) -> F64 fails E {
  var best = F64.infinity()
  for _ in 0..calls {
    start = Clock.monotonic()
    if count_rows() != rows { panic("a wrong shape") }
    best = min(best, (Clock.monotonic() - start).float_seconds())
  }

  best
}
