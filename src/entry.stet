// The integer types that a matrix can hold.

// Callers can't name this trait, so they can't add a type whose `<` disagrees with its `int`. That
// would hide an entry from the scan that chooses the accumulator.
pub trait Integer: Plain + Ordered { int(self) -> Int uses nothing }

pub trait Entry: Integer {}

i8 is Integer, Entry {
  fn int(self) -> Int { self }
}

u8 is Integer, Entry {
  fn int(self) -> Int { self }
}

i16 is Integer, Entry {
  fn int(self) -> Int { self }
}

u16 is Integer, Entry {
  fn int(self) -> Int { self }
}

i32 is Integer, Entry {
  fn int(self) -> Int { self }
}

u32 is Integer, Entry {
  fn int(self) -> Int { self }
}

Int is Integer, Entry {
  fn int(self) -> Int { self }
}
