// The integer types that a matrix can hold.

// Callers can't name this trait, so they can't add a type whose `<` disagrees with its `int`. That
// would hide an entry from the scan that chooses the accumulator.
pub trait Integer: Plain + Ordered {
  const zero: Self
  const least: Int
  const greatest: Int

  // The entry as a number, for claims.
  spec value(self) -> Int
    claim if identical(self, Self.zero) { result == 0 }

  int(self) -> Int uses nothing
    claim result == @value()
    claim never panics
    claim terminates
    claim Self.least <= result <= Self.greatest
    claim every other: Self { (self < other) == (result < other.value()) }

  // Keeps the number's low bits.
  wrapped(n: Int) -> Self uses nothing
    claim if Self.least <= n <= Self.greatest { result.value() == n }
}

pub trait Entry: Integer {}

// Returns the memory that one entry takes.
pub fn bytes_of<T: Entry>() -> Int { u64(T.greatest).bit_width().ceil_div(8) }

i8 is Integer, Entry {
  zero = 0
  least = i8.min_value()
  greatest = i8.max_value()
  spec fn value(self) -> Int { self }
  fn int(self) -> Int { self }
  fn wrapped(n: Int) -> i8 { i8.wrap(n) }
}

u8 is Integer, Entry {
  zero = 0
  least = u8.min_value()
  greatest = u8.max_value()
  spec fn value(self) -> Int { self }
  fn int(self) -> Int { self }
  fn wrapped(n: Int) -> u8 { u8.wrap(n) }
}

i16 is Integer, Entry {
  zero = 0
  least = i16.min_value()
  greatest = i16.max_value()
  spec fn value(self) -> Int { self }
  fn int(self) -> Int { self }
  fn wrapped(n: Int) -> i16 { i16.wrap(n) }
}

u16 is Integer, Entry {
  zero = 0
  least = u16.min_value()
  greatest = u16.max_value()
  spec fn value(self) -> Int { self }
  fn int(self) -> Int { self }
  fn wrapped(n: Int) -> u16 { u16.wrap(n) }
}

i32 is Integer, Entry {
  zero = 0
  least = i32.min_value()
  greatest = i32.max_value()
  spec fn value(self) -> Int { self }
  fn int(self) -> Int { self }
  fn wrapped(n: Int) -> i32 { i32.wrap(n) }
}

u32 is Integer, Entry {
  zero = 0
  least = u32.min_value()
  greatest = u32.max_value()
  spec fn value(self) -> Int { self }
  fn int(self) -> Int { self }
  fn wrapped(n: Int) -> u32 { u32.wrap(n) }
}

Int is Integer, Entry {
  zero = 0
  least = Int.min_value()
  greatest = Int.max_value()
  spec fn value(self) -> Int { self }
  fn int(self) -> Int { self }
  fn wrapped(n: Int) -> Int { n }
}
