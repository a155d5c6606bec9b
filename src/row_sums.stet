// Adds up an operand's rows from `top` on, modulo 2^64, which a scaled product's zero points need.

part proofs/row_sums

import cpu/simd512
import ./accumulator { Range }
import ./block { Block, Step, block_rows, panel_count, panel_width }
import ./digits { Place, digit, digit_bits }
import ./entry { Entry }
import ./flat
import ./format { Bytes, Format }
import ./grid { Grid }
import ./kept { Kept }
import ./lanes { even, odd }
import ./operand { is_block }
import ./proofs/slabs
import ./totals as block_totals { lane_at, row_sum }
import ./view { View }

pub fn sum_view_rows<T: Entry>(view: View<T>, top: Size, edit sums: [Int]) {
  proved require top + sums.size <= view.rows() and view.columns() > 0
  claim are_row_sums(sums, view.grid(), top, view.columns())

  if view.layout.row_stride == 1 and not view.layout.reads_best_by_rows() {
    sum_by_columns(view, top, edit sums)
  } else {
    sum_by_rows(view, top, edit sums)
  }
}

simd fn sum_by_rows<T: Entry>(view: View<T>, top: Size, edit sums: [Int]) {
  proved require top + sums.size <= view.rows() and view.columns() > 0
  claim are_row_sums(sums, view.grid(), top, view.columns())

  simd512.enable()
  for i in 0..sums.size {
    var sum = 0
    if view.layout.column_stride == 1 {
      for k, entry in view.storage[view.layout.index(top + i, 0)..][..view.columns()] {
        invariant sum == Int.wrap(row_total(view.grid(), top + i, k))

        sum = sum +% entry.int()
      }
    } else {
      for k in 0..view.columns() {
        invariant sum == Int.wrap(row_total(view.grid(), top + i, k))

        sum = sum +% view.at(top + i, k).int()
      }
    }

    sums[i] = sum
  }
}

simd fn sum_by_columns<T: Entry>(view: View<T>, top: Size, edit sums: [Int]) {
  proved require top + sums.size <= view.rows() and view.layout.row_stride == 1
  claim are_row_sums(sums, view.grid(), top, view.columns())

  simd512.enable()
  sums.fill(0)
  for k in 0..view.columns() {
    // Each sum has its row's first k entries.
    invariant are_row_sums(sums, view.grid(), top, k)

    entries = view.storage[view.layout.index(top, k)..][..sums.size]
    for i in 0..sums.size { sums[i] = sums[i] +% entries[i].int() }
  }
}

pub fn sum_kept_rows(kept: Kept, top: Size, edit sums: [Int]) {
  proved require top % block_rows == 0 and top + sums.size <= kept.rows and kept.depth > 0
  claim are_row_sums(sums, kept.grid, top, kept.depth)

  if kept.packed_range.is_zero() { return sums.fill(0) }

  for first in 0..sums.size by block_rows {
    invariant first % block_rows == 0
      and are_row_sums(sums[..min(first, sums.size)], kept.grid, top, kept.depth)

    totals = sum_strip(kept, (top + first) / block_rows)
    height = min(sums.size - first, block_rows)
    sums[first..][..height].copy_from(totals[..height])
  }
}

fn sum_strip(kept: Kept, strip: Size) -> [Int; block_rows] {
  spec top = strip * block_rows
  spec height = min(kept.rows - top, block_rows)

  proved require top < kept.rows and not kept.packed_range.is_zero()
  claim are_row_sums(result[..height], kept.grid, top, kept.depth)

  slab_count = kept.format.slab_count(kept.depth)
  var totals = [0; block_rows]
  for slab in 0..slab_count {
    invariant are_row_sums(totals[..height], kept.grid, top, slab * kept.format.slab_depth())

    block = kept.blocks[strip * slab_count + slab]
    proof flat.position_is(strip, slab, slab_count)
    spec before = totals
    add_block(block, kept.format, edit totals)
    proof block_adds_its_slab(kept, block, strip, slab, before, totals)
  }

  totals
}

fn add_block(block: Block, format: Format, edit totals: [Int; block_rows]) {
  proved require block.rows <= block_rows and format.planes() <= 4
  claim every i in 0..block.rows {
    totals[i] == Int.wrap((old totals)[i] + block_sum(block, format, i))
  }

  for panel in 0..panel_count(block.rows) {
    invariant every i in 0..block_rows {
      totals[i]
        == if i < panel * panel_width {
          Int.wrap((old totals)[i] + block_sum(block, format, i))
        } else {
          (old totals)[i]
        }
    }

    sums = sum_panel(block, format, panel)
    edit panel_totals = totals[panel * panel_width..][..panel_width]
    for k in 0..panel_width { panel_totals[k] = panel_totals[k] +% sums[k] }
  }
}

fn sum_panel(block: Block, format: Format, panel: Size) -> [Int; panel_width] {
  proved require panel < block.panels() <= 4 and format.planes() <= 4
  claim every k in 0..panel_width {
    result[k] == Int.wrap(block_sum(block, format, panel * panel_width + k))
  }

  var sums = [0; panel_width]
  match format {
    // Bytes were added up as they were packed, but without their bias.
    :bytes(_) => {
      for k in 0..panel_width {
        sums[k] = block.row_sums[panel][k] + 4 * block.length * block.bias
      }
    }
    :words(planes) => {
      for plane in 0..planes {
        invariant every k in 0..panel_width {
          sums[k] == Int.wrap(
            planes_sum(block, planes: plane, row: panel * panel_width + k, steps: block.length)
          )
        }

        words = sum_words(block, plane, panel)
        for k in 0..panel_width {
          sums[k] = sums[k] +% (Int(words[k]) <<% (digit_bits * plane))
        }
      }
    }
    :halves(_) => panic("no operand is kept in halves")
  }

  sums
}

// A panel is too short for these sums to wrap.
simd fn sum_words(block: Block, plane: Size, panel: Size) -> Step {
  claim every k in 0..panel_width {
    result[k] == word_sum(block, plane, panel * panel_width + k, block.length)
  }

  var sums = [i32(0); panel_width]
  for at, step in block.plane(plane).chunk(panel, block.length) {
    prove every k in 0..panel_width {
      step[k] == lane_at(block, plane, panel * panel_width + k, at)
    }

    for k in 0..panel_width { sums[k] = sums[k] +% (i32(even(step[k])) + odd(step[k])) }
  }

  sums
}
