// The settings of a scaled product.

import ./entry { Entry }
import ./steps { are_good }

const max_multiplier = (1 << 31) - 1
const max_shift = 62

// One value for the whole product, one for each of its rows, or one for each of its columns.
pub type Setting<T: Plain> = all(T) | per_row(List<T>) | per_column(List<T>)

// Multiplies by `multiplier` / 2^`shift`.
pub data Scale { multiplier: Int = 1, shift: Int = 0 }

// Any numbers can be written here, since it's a product that refuses bad ones. A bound that's left
// out is the output type's own.
pub data Scaling {
  left_zero: Int = 0,
  right_zero: Int = 0,
  output_zero: Int = 0,
  bias: Setting<Int> = :all(0),
  scale: Setting<Scale> = :all(Scale {}),
  least: Int? = none,
  greatest: Int? = none,
}

internal inline fn Setting.at(self, row: Int, column: Int) -> T {
  match self {
    :all(value) => value
    :per_row(values) => values[row]
    :per_column(values) => values[column]
  }
}

fn Setting.fits(self, rows: Size, columns: Size) -> Bool {
  match self {
    :all(_) => true
    :per_row(values) => values.size == rows
    :per_column(values) => values.size == columns
  }
}

fn Scale.is_in_range(self) -> Bool {
  0 <= @multiplier <= max_multiplier and 0 <= @shift <= max_shift
}

// Returns the least and the greatest entry that's wanted.
internal fn Scaling.bounds<O: Entry>(self) -> (Int, Int) {
  (@least else O.least, @greatest else O.greatest)
}

// Says whether the settings are good for a product of this shape and output type.
internal fn Scaling.suits<O: Entry>(self, rows: Size, columns: Size) -> Bool {
  claim result == are_good<O>(self, rows, columns)

  (least, greatest) = @bounds<O>()
  O.least <= least <= greatest <= O.greatest
    and @bias.fits(rows, columns)
    and @scale.fits(rows, columns)
    and match @scale {
      :all(scale) => scale.is_in_range()
      :per_row(scales) | :per_column(scales) => scales.all(scale => scale.is_in_range())
    }
}
