// Reads the entries back out of a packed block.

import ./block { Block, panel_count, panel_width }
import ./digits { digit_bits }
import ./format { Bytes, Format }
import ./lanes { Quarter, even, odd, signed_byte, unsigned_byte }
import ./matrix { Matrix }

type Entries = [Int; panel_width]

// Returns the transpose of the block's columns from `first` on, since a step runs down a column.
pub simd fn unpack(block: Block, format: Format, first: Size, columns: Size) -> Matrix {
  var entries = List.filled(columns * block.rows, 0)
  for panel in 0..panel_count(block.rows) {
    for j in 0..columns {
      found = match format {
        :bytes(bytes) => read_bytes(block, bytes, panel, first + j)
        :words(planes) => read_words(block, planes, panel, first + j)
        :halves(_) => panic("no operand is kept in halves")
      }

      lanes.store_lanes(found, edit entries.chunk(j, block.rows)[panel * panel_width..])
    }
  }

  Matrix { rows: columns, columns: block.rows, entries }
}

inline fn read_bytes(block: Block, bytes: Bytes, panel: Size, column: Size) -> Entries {
  step = block.steps[panel * block.length + column / 4]
  var entries = [0; panel_width]
  for k in 0..panel_width { entries[k] = entry_of_byte(step[k], column % 4, bytes) }
  entries
}

inline fn entry_of_byte(lane: i32, n: Quarter, bytes: Bytes) -> Int {
  bytes.bias + if bytes.is_signed { Int(signed_byte(lane, n)) } else { Int(unsigned_byte(lane, n)) }
}

// The digits add up to the entry modulo 2^64.
inline fn read_words(block: Block, planes: Size, panel: Size, column: Size) -> Entries {
  var entries = [0; panel_width]
  for plane in 0..planes {
    step = block.plane(plane)[panel * block.length + column / 2]
    for k in 0..panel_width {
      digit = if column % 2 == 0 { even(step[k]) } else { odd(step[k]) }
      entries[k] = entries[k] +% (Int(digit) <<% (digit_bits * plane))
    }
  }

  entries
}
