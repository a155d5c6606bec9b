// Why an entry that's scaled in 64-bit lanes is the exact one.

part of narrow

// The settings are good for some product that has this piece.
pub spec fn covers<O: Entry>(settings: Scaling, piece: Piece) -> Bool {
  O.least <= (settings.least else O.least) <= (settings.greatest else O.greatest) <= O.greatest
    and every row in piece.top..piece.top + piece.rows {
      every column in piece.left..piece.left + piece.columns {
        value_at(settings.bias, row, column) is not none
          and value_at(settings.scale, row, column) is some(scale)
          and is_good(scale)
      }
    }
}

// The piece's entry n comes from its sum n.
pub spec fn is_narrowed<O: Entry>(
  out: [O],
  sums: [Int],
  piece: Piece,
  settings: Scaling,
  n: Int,
) -> Bool {
  (row, column) = (piece.top + row_of(n, piece.columns), piece.left + column_of(n, piece.columns))
  0 <= n < min(out.size, sums.size)
    and out[n].value() == scaled_entry<O>(settings, sums[n], row, column)
}

spec fn stays_modest(sum: Int, bias: Int, multiplier: Int, zero: Int) -> Bool {
  (sum + bias).abs() <= Int.max_value()
    and ((sum + bias) * multiplier).abs() + zero.abs() < Int.max_value()
}

spec fn is_modest_at(settings: Scaling, sum: Int, row: Int, column: Int) -> Bool {
  if value_at(settings.bias, row, column) is some(bias)
      and value_at(settings.scale, row, column) is some(scale)
      and scale.multiplier >= 0 {
    stays_modest(sum, bias, scale.multiplier, settings.output_zero)
  } else {
    true
  }
}

spec fn are_all_modest(sums: [Int], piece: Piece, settings: Scaling) -> Bool {
  every n, sum in sums {
    is_modest_at(
      settings,
      sum,
      piece.top + row_of(n, piece.columns),
      piece.left + column_of(n, piece.columns),
    )
  }
}

proof fn entries_are_within(matrix: Matrix, grid: Grid, range: Range) {
  require grid.rows == matrix.rows, grid.columns == matrix.columns > 0, grid.is_within(range)
  require every row in 0..grid.rows {
    every column in 0..grid.columns {
      grid.at(row, column) == matrix.entries[row * grid.columns + column]
    }
  }

  claim every n in 0..matrix.entries.size { range.has(matrix.entries[n]) } by {
    prove matrix.entries[n] == grid.at(row_of(n, grid.columns), column_of(n, grid.columns))
  }
}

proof fn limits_are_modest(
  sums: [Int],
  piece: Piece,
  settings: Scaling,
  sum: Int,
  bias: Int,
  multiplier: Int,
) {
  require piece.columns > 0, sums.size == piece.rows * piece.columns, multiplier >= 1
  require every entry in sums { -sum - 1 <= entry <= sum }
  require every row in piece.top..piece.top + piece.rows {
    every column in piece.left..piece.left + piece.columns {
      (if value_at(settings.bias, row, column) is some(value) { -bias - 1 <= value <= bias })
        and (if value_at(settings.scale, row, column) is some(scale) {
          scale.multiplier <= multiplier
        })
    }
  }

  claim if (sum + bias + 2) * multiplier + settings.output_zero.abs() < Int.max_value() {
    are_all_modest(sums, piece, settings)
  }
}

spec fn Wide.value(self) -> Int { @high * (1 << 32) + @low }
spec fn Wide.is_carried(self) -> Bool { 0 <= @low <= low_half }

// `product` has the low 64 bits of n, and `floor` the last bit of its quotient.
proof fn rounding_is_nearest(n: Int, shift: Shift, product: Int, floor: Int) {
  spec below = n.floor_div(1 << shift)

  require shift <= 62, product == Int.wrap(n)
  require Int.min_value() <= floor <= Int.max_value(), floor.floor_mod(2) == below.floor_mod(2)

  claim rounded(n, shift) == below + Int(rounds_up(product, floor, shift))
}
