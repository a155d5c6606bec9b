// What a scaled product needs of an operand, beyond its blocks. As there, a right operand is
// transposed first.

import cpu/simd512
import ./accumulator { Range }
import ./block { Block, Step, block_rows, panel_count, panel_width }
import ./digits { digit_bits }
import ./entry { Entry }
import ./format { Format }
import ./lanes { even, odd }
import ./operand { Kept, Operand }
import ./request { Shape }
import ./view { View }

pub trait Factor: Operand {
  shape(self) -> Shape uses nothing

  // Returns a range that holds every entry, and that may take no scan.
  loose_range(self) -> Range uses nothing

  actual_range(self) -> Range uses nothing

  // Adds up each row from `top` on, modulo 2^64. That has to start a strip, and there has to be a
  // column.
  sum_rows(self, top: Size, edit sums: [Int]) uses nothing
}

View<T: Entry> is Factor {
  fn shape(self) -> Shape { (@rows(), @columns()) }
  fn loose_range(self) -> Range { @bounds() }
  fn actual_range(self) -> Range { @range() }

  fn sum_rows(self, top: Size, edit sums: [Int]) {
    if @layout.row_stride == 1 and not @layout.reads_best_by_rows() {
      sum_by_columns(self, top, edit sums)
    } else {
      sum_by_rows(self, top, edit sums)
    }
  }
}

simd fn sum_by_rows<T: Entry>(view: View<T>, top: Size, edit sums: [Int]) {
  simd512.enable()
  for i in 0..sums.size {
    var sum = 0
    if view.layout.column_stride == 1 {
      for entry in view.storage[view.layout.index(top + i, 0)..][..view.columns()] {
        sum = sum +% entry.int()
      }
    } else {
      for k in 0..view.columns() { sum = sum +% view.at(top + i, k).int() }
    }

    sums[i] = sum
  }
}

simd fn sum_by_columns<T: Entry>(view: View<T>, top: Size, edit sums: [Int]) {
  simd512.enable()
  sums.fill(0)
  for k in 0..view.columns() {
    entries = view.storage[view.layout.index(top, k)..][..sums.size]
    for i in 0..sums.size { sums[i] = sums[i] +% entries[i].int() }
  }
}

Kept is Factor {
  fn shape(self) -> Shape { (@rows, @depth) }
  fn loose_range(self) -> Range { @range }
  fn actual_range(self) -> Range { @range }

  fn sum_rows(self, top: Size, edit sums: [Int]) {
    if @range.is_zero() { return sums.fill(0) }

    for first in 0..sums.size by block_rows {
      totals = sum_strip(self, (top + first) / block_rows)
      height = min(sums.size - first, block_rows)
      sums[first..][..height].copy_from(totals[..height])
    }
  }
}

fn sum_strip(kept: Kept, strip: Size) -> [Int; block_rows] {
  var totals = [0; block_rows]
  for block in kept.blocks.chunk(strip, kept.format.slab_count(kept.depth)) {
    for panel in 0..panel_count(block.rows) {
      sums = sum_panel(block, kept.format, panel)
      for k in 0..panel_width {
        totals[panel * panel_width + k] = totals[panel * panel_width + k] +% sums[k]
      }
    }
  }

  totals
}

fn sum_panel(block: Block, format: Format, panel: Size) -> [Int; panel_width] {
  var sums = [0; panel_width]
  match format {
    // Bytes were added up as they were packed, but without their bias.
    :bytes(_) => {
      for k in 0..panel_width {
        sums[k] = block.row_sums[panel][k] + 4 * block.length * block.bias
      }
    }
    :words(planes) => {
      for plane in 0..planes {
        words = sum_words(block.plane(plane).chunk(panel, block.length))
        for k in 0..panel_width {
          sums[k] = sums[k] +% (Int(words[k]) <<% (digit_bits * plane))
        }
      }
    }
    :halves(_) => panic("no operand is kept in halves")
  }

  sums
}

// A panel is too short for these sums to wrap.
simd fn sum_words(steps: [Step]) -> Step {
  var sums = [i32(0); panel_width]
  for step in steps {
    for k in 0..panel_width { sums[k] = sums[k] +% (i32(even(step[k])) + odd(step[k])) }
  }

  sums
}
