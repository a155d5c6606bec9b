// Reads the entries back out of a packed block.

part proofs/unpack

import ./accumulator { Range }
import ./block { Block, panel_count, panel_width }
import ./digits { digit_bits }
import ./flat { column_of, row_of }
import ./format { Bytes, Format }
import ./grid { Grid }
import ./lanes { Quarter, even, odd, signed_byte, store_lanes, unsigned_byte }
import ./matrix { Matrix }
import ./row_sums { digits_sum, planes_are_enough }
import ./proofs/slabs
import ./totals { lane_at }

type Entries = [Int; panel_width]

// Returns the transpose of the block's columns from `first` on, since a step runs down a column.
pub simd fn unpack(block: Block, format: Format, first: Size, columns: Size) -> Matrix {
  proved require block.rows > 0 and format.planes() <= 4
  claim result.rows == columns and result.columns == block.rows
  claim are_unpacked(result.entries, block, format, first, result.entries.size)

  var entries = List.filled(columns * block.rows, 0)
  for j in 0..columns {
    // The earlier columns are finished.
    invariant are_unpacked(entries, block, format, first, j * block.rows)

    read_column(block, format, first + j, edit entries.chunk(j, block.rows))
  }

  Matrix { rows: columns, columns: block.rows, entries }
}

inline fn read_column(block: Block, format: Format, column: Size, edit entries: [Int]) {
  proved require entries.size == block.rows and format.planes() <= 4
  claim every i in 0..entries.size { entries[i] == entry_at(block, format, i, column) }

  for panel in 0..panel_count(block.rows) {
    found = match format {
      :bytes(bytes) => read_bytes(block, bytes, panel, column)
      :words(planes) => read_words(block, planes, panel, column)
      :halves(_) => panic("no operand is kept in halves")
    }

    store_lanes(found, edit entries[panel * panel_width..])
  }
}

inline fn read_bytes(block: Block, bytes: Bytes, panel: Size, column: Size) -> Entries {
  claim every k in 0..panel_width {
    result[k] == entry_at(block, :bytes(bytes), panel * panel_width + k, column)
  }

  step = block.steps[panel * block.length + column / 4]
  var entries = [0; panel_width]
  for k in 0..panel_width { entries[k] = entry_of_byte(step[k], column % 4, bytes) }
  entries
}

inline fn entry_of_byte(lane: i32, n: Quarter, bytes: Bytes) -> Int {
  bytes.bias + if bytes.is_signed { Int(signed_byte(lane, n)) } else { Int(unsigned_byte(lane, n)) }
}

// The digits add up to the entry modulo 2^64.
inline fn read_words(block: Block, planes: Size, panel: Size, column: Size) -> Entries {
  proved require planes <= 4
  claim every k in 0..panel_width {
    result[k] == entry_at(block, :words(planes), panel * panel_width + k, column)
  }

  var entries = [0; panel_width]
  for plane in 0..planes {
    invariant every k in 0..panel_width {
      entries[k]
        == Int.wrap(words_at(block, planes: plane, row: panel * panel_width + k, column: column))
    }

    step = block.plane(plane)[panel * block.length + column / 2]
    prove every k in 0..panel_width {
      step[k] == lane_at(block, plane, panel * panel_width + k, column / 2)
    }

    for k in 0..panel_width {
      digit = if column % 2 == 0 { even(step[k]) } else { odd(step[k]) }
      entries[k] = entries[k] +% (Int(digit) <<% (digit_bits * plane))
    }
  }

  entries
}
