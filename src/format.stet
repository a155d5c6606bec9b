// How the entries of a block are written as digits.

import ./accumulator { Range }
import ./block { block_length }
import ./digits { Magnitude }

// `words` has this many planes of 16-bit digits, starting at the lowest place.
pub type Format = words(Size)

// Returns how many of a row's entries a lane holds.
pub fn Format.lane_depth(self) -> Size { 2 }

pub fn Format.slab_depth(self) -> Size { block_length * @lane_depth() }
pub fn Format.slab_count(self, depth: Size) -> Size { depth.ceil_div(@slab_depth()) }

pub fn words_for(range: Range) -> Format { :words(magnitudes(range).size) }

// Returns the magnitude of each plane of words that the range needs.
pub fn magnitudes(range: Range) -> List<Magnitude> {
  var found = List<Magnitude>()
  for place in 0..4 {
    magnitude = digits.magnitude(range, place)
    if magnitude == 0 { break }
    found.push(magnitude)
  }

  found
}
