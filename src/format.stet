// How the entries of a block are written as digits.

import ./accumulator { Range }
import ./block { block_length }
import ./digits { HalfBits, Magnitude }
import ./entry { Entry }

// The processor multiplies signed bytes by unsigned ones, so a left operand's have to be signed and
// a right one's unsigned. Entries of the other kind are shifted: each is its byte plus a bias.
pub table Bytes       | is_signed: Bool | bias: Int {
  signed              | true            | 0
  shifted_to_signed   | true            | 128
  unsigned            | false           | 0
  shifted_to_unsigned | false           | -128
}

// `words` has this many planes of 16-bit digits, starting at the lowest place. `halves` has three:
// each entry's low half, its high half, and their sum.
pub type Format = bytes(Bytes) | words(Size) | halves(HalfBits)

pub fn Format.planes(self) -> Size {
  match self {
    :bytes(_) => 1
    :words(planes) => planes
    :halves(_) => 3
  }
}

// Returns how many of a row's entries a lane holds.
pub fn Format.lane_depth(self) -> Size {
  if self is :bytes(_) { 4 } else { 2 }
}

pub fn Format.slab_depth(self) -> Size { block_length * @lane_depth() }
pub fn Format.slab_count(self, depth: Size) -> Size { depth.ceil_div(@slab_depth()) }

// Returns the smallest format for a left operand.
pub fn left_format(range: Range) -> Format {
  if fits<i8>(range) { return :bytes(:signed) }
  if fits<u8>(range) { :bytes(:shifted_to_signed) } else { words_for(range) }
}

pub fn right_format(range: Range) -> Format {
  if fits<u8>(range) { return :bytes(:unsigned) }
  if fits<i8>(range) { :bytes(:shifted_to_unsigned) } else { words_for(range) }
}

pub fn fits<T: Entry>(range: Range) -> Bool { T.least <= range.low and range.high <= T.greatest }

pub fn words_for(range: Range) -> Format { :words(magnitudes(range).size) }

// Returns the magnitude of each plane of words that the range needs.
pub fn magnitudes(range: Range) -> List<Magnitude> {
  var found = List<Magnitude>()
  for place in 0..4 {
    magnitude = digits.magnitude(range, place)
    if magnitude == 0 { break }
    found.push(magnitude)
  }

  found
}
