// How the entries of a block are written as digits.

import ./accumulator { Range }
import ./block { Step, block_length, panel_width }
import ./contents { cut_lane, halved_lane }
import ./flat { column_of, row_of }
import ./grid { Grid }
import ./lanes { top_bits }
import ./digits { HalfBits, Magnitude }
import ./entry { Entry }

// The processor multiplies signed bytes by unsigned ones, so a left operand's have to be signed and
// a right one's unsigned. Entries of the other kind are shifted: each is its byte plus a bias.
pub table Bytes       | is_signed: Bool | bias: Int {
  signed              | true            | 0
  shifted_to_signed   | true            | 128
  unsigned            | false           | 0
  shifted_to_unsigned | false           | -128
}

// `words` has this many planes of 16-bit digits, starting at the lowest place. `halves` has three:
// each entry's low half, its high half, and their sum.
pub type Format = bytes(Bytes) | words(Size) | halves(HalfBits)

pub fn Format.planes(self) -> Size {
  match self {
    :bytes(_) => 1
    :words(planes) => planes
    :halves(_) => 3
  }
}

// Returns how many of a row's entries a lane holds.
pub fn Format.lane_depth(self) -> Size {
  if self is :bytes(_) { 4 } else { 2 }
}

pub fn Format.slab_depth(self) -> Size { block_length * @lane_depth() }
pub fn Format.slab_count(self, depth: Size) -> Size { depth.ceil_div(@slab_depth()) }

pub spec fn Format.bias(self) -> Int {
  if self is :bytes(bytes) { bytes.bias } else { 0 }
}

// Its digits are enough for every entry in the range.
pub spec fn Format.holds(self, range: Range) -> Bool {
  match self {
    :bytes(bytes) => {
      least = bytes.bias + if bytes.is_signed { -128 } else { 0 }
      least <= range.low and range.high <= least + 255
    }
    :words(planes) => planes <= 4
      and every place in planes..4 { digits.magnitude(range, place) == 0 }
    :halves(bits) => -(1 << (2 * bits - 1)) <= range.low and range.high <= 1 << (2 * bits - 1)
  }
}

// A kept operand in this format can be read in the other.
pub spec fn Format.can_become(self, other: Format) -> Bool {
  self == other or (self, other) is (:bytes(_), :words(1)) | (:words(2), :halves(_))
}

// The number that stands for an entry in this plane.
pub spec fn Format.digit(self, entry: Int, plane: Int) -> Int {
  opaque

  if not (0 <= plane <= 3 and Int.min_value() <= entry <= Int.max_value()) { return 0 }
  match self {
    :bytes(bytes) => entry - bytes.bias
    :words(_) => digits.digit(entry, plane)
    :halves(bits) => {
      (low, high) = digits.halves(digits.digit(entry, 0), digits.digit(entry, 1), bits)
      if plane == 0 { low } else if plane == 1 { high } else { low +% high }
    }
  }
}

// A limit on the words in this plane.
pub spec fn Format.limit(self, range: Range, plane: Int) -> Int {
  if self is :halves(bits) {
    return if plane < 2 { 1 << (bits - 1) } else { 1 << bits }
  }

  if 0 <= plane <= 3 { digits.magnitude(range, plane) } else { 0 }
}

// The lane that this plane has for the entries from (row, column) on.
pub spec fn Format.lane(self, grid: Grid, plane: Int, row: Int, column: Int) -> i32 {
  match self {
    :bytes(bytes) => if bytes.bias == 0 {
      cut_lane(grid, 4, 0, row, column)
    } else {
      cut_lane(grid, 4, 0, row, column) ^ top_bits
    }
    :words(_) => if 0 <= plane <= 3 { cut_lane(grid, 2, plane, row, column) } else { 0 }
    :halves(bits) =>
      halved_lane(cut_lane(grid, 2, 0, row, column), cut_lane(grid, 2, 1, row, column), bits, plane)
  }
}

// It's step number n of a plane that starts at (top, left), and whose panels have this length.
pub spec fn Format.has_step(
  self,
  step: Step,
  grid: Grid,
  plane: Int,
  top: Int,
  left: Int,
  length: Int,
  n: Int,
) -> Bool {
  opaque

  every k in 0..panel_width {
    step[k] == @lane(
      grid,
      plane,
      top + row_of(n, length) * panel_width + k,
      left + @lane_depth() * column_of(n, length),
    )
  }
}

// The side of a product that an operand is on.
pub type Side = left | right

// Returns the smallest format for an operand on this side.
pub fn Side.format_for(self, range: Range) -> Format {
  claim result.holds(range) and result is not :halves(_)

  if self is :left { left_format(range) } else { right_format(range) }
}

// Returns the smallest format for a left operand.
pub fn left_format(range: Range) -> Format {
  claim result.holds(range)

  if fits<i8>(range) { return :bytes(:signed) }
  if fits<u8>(range) { :bytes(:shifted_to_signed) } else { words_for(range) }
}

pub fn right_format(range: Range) -> Format {
  claim result.holds(range)

  if fits<u8>(range) { return :bytes(:unsigned) }
  if fits<i8>(range) { :bytes(:shifted_to_unsigned) } else { words_for(range) }
}

pub fn fits<T: Entry>(range: Range) -> Bool { T.least <= range.low and range.high <= T.greatest }

pub fn words_for(range: Range) -> Format { :words(magnitudes(range).size) }

// Returns the magnitude of each plane of words that the range needs.
pub fn magnitudes(range: Range) -> List<Magnitude> {
  claim result.size <= 4 and (result.is_empty() == range.is_zero())
  claim every place in 0..4 {
    digits.magnitude(range, place) == if place < result.size { result[place] } else { 0 }
  }

  claim if fits<i16>(range) { result.size <= 1 }

  var found = List<Magnitude>()
  for place in 0..4 {
    magnitude = digits.magnitude(range, place)
    if magnitude == 0 { break }
    found.push(magnitude)
  }

  found
}

pub proof fn digit_keeps_to_its_limit(format: Format, range: Range, entry: Int, plane: Int) {
  require format is not :bytes(_),
    format.holds(range),
    range.has_or_pads(entry),
    0 <= plane < format.planes()
  claim format.digit(entry, plane).abs() <= format.limit(range, plane)

  if format is :halves(bits) { digits.halves_add_up(entry, bits) }
}
