// Returns why the attempt was refused, or none if it wasn't.
pub fn refusal_of<T, E>(attempt: fn() -> T fails E) -> E? {
  _ = attempt() catch reason { return reason }
  none
}
