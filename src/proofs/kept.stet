// Why the ranges of a kept operand's blocks make up its own.

part of kept

// The range holds the entries of block number n.
spec fn Kept.is_block_within(self, n: Int, range: Range) -> Bool {
  slabs = slabs_in(@grid, @format)
  (top, left) = (row_of(n, slabs) * block_rows, column_of(n, slabs) * @format.slab_depth())
  every i in top..min(top + block_rows, @rows) {
    every j in left..min(left + @format.slab_depth(), @depth) { range.has(@grid.at(i, j)) }
  }
}

proof fn blocks_cover_the_grid(kept: Kept, range: Range) {
  spec slabs = slabs_in(kept.grid, kept.format)

  require not kept.packed_range.is_zero()
  require every n in 0..kept.blocks.size { kept.is_block_within(n, range) }

  claim kept.grid.is_within(range)

  prove every i in 0..kept.rows {
    every j in 0..kept.depth { range.has(kept.grid.at(i, j)) }
  } by {
    (strip, slab) = (i / block_rows, j / kept.format.slab_depth())
    flat.position_is(strip, slab, slabs)
  }
}
