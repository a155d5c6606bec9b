// What a scaled product needs of an operand, beyond its blocks. As there, a right operand is
// transposed first.

import cpu/simd512
import ./accumulator { Range }
import ./entry { Entry }
import ./operand { Operand }
import ./request { Shape }
import ./view { View }

pub trait Factor: Operand {
  shape(self) -> Shape uses nothing

  // Returns a range that holds every entry, and that may take no scan.
  loose_range(self) -> Range uses nothing

  actual_range(self) -> Range uses nothing

  // Adds up each row from `top` on, modulo 2^64. There has to be a column.
  sum_rows(self, top: Size, edit sums: [Int]) uses nothing
}

View<T: Entry> is Factor {
  fn shape(self) -> Shape { (@rows(), @columns()) }
  fn loose_range(self) -> Range { @bounds() }
  fn actual_range(self) -> Range { @range() }

  fn sum_rows(self, top: Size, edit sums: [Int]) {
    if @layout.row_stride == 1 and not @layout.reads_best_by_rows() {
      sum_by_columns(self, top, edit sums)
    } else {
      sum_by_rows(self, top, edit sums)
    }
  }
}

simd fn sum_by_rows<T: Entry>(view: View<T>, top: Size, edit sums: [Int]) {
  simd512.enable()
  for i in 0..sums.size {
    var sum = 0
    if view.layout.column_stride == 1 {
      for entry in view.storage[view.layout.index(top + i, 0)..][..view.columns()] {
        sum = sum +% entry.int()
      }
    } else {
      for k in 0..view.columns() { sum = sum +% view.at(top + i, k).int() }
    }

    sums[i] = sum
  }
}

simd fn sum_by_columns<T: Entry>(view: View<T>, top: Size, edit sums: [Int]) {
  simd512.enable()
  sums.fill(0)
  for k in 0..view.columns() {
    entries = view.storage[view.layout.index(top, k)..][..sums.size]
    for i in 0..sums.size { sums[i] = sums[i] +% entries[i].int() }
  }
}
