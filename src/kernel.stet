// Multiplies two blocks a tile at a time, and moves each tile's sums into the 64-bit product.

import ./block { Block, block_panels, block_rows, panel_count, panel_width }
import ./lanes { riffle, split_total }
import ./passes { Pass, Shift }
import ./tile { Run, Shape, Sums, sum_run }

// A right block with no more rows than this swaps roles with the left one, since a tile wastes less
// on padding in its rows than in its columns.
pub const thin_rows = 8

// How far apart the product's rows are, and whether their entries are yet to be written.
pub data Target { stride: Size, is_blank: Bool }

// Part of the product of two blocks. If it's turned, `xs` is the right one.
type Tile {
  xs: read Block,
  ys: read Block,
  is_turned: Bool,
  shape: Shape,
  top: Size,
  first_panel: Size,
}

type Scratch { sums: Sums, high: Sums }

// Adds the dot product of left's row i and right's row j to out's entry (i, j), modulo 2^64.
pub fn multiply_blocks(left: Block, right: Block, passes: [Pass], target: Target, edit out: [Int]) {
  is_turned = right.rows <= thin_rows and right.rows < left.rows
  xs = if is_turned { right } else { left }
  ys = if is_turned { left } else { right }
  var scratch = Scratch { sums: [[0; panel_width]; 16], high: [[0; panel_width]; 16] }
  var edge = [0; 16 * panel_width]
  var first_panel = 0

  while first_panel < panel_count(ys.rows) {
    shape = shape_for(xs.rows, panel_count(ys.rows) - first_panel)
    (first, full_width) = (first_panel * panel_width, shape.panels * panel_width)
    width = min(ys.rows - first, full_width)

    for top in 0..xs.rows by shape.rows {
      tile = Tile { xs, ys, is_turned, shape, top, first_panel }
      height = min(xs.rows - top, shape.rows)
      if height == shape.rows and width == full_width and not is_turned {
        edit corner = out[top * target.stride + first..]
        prefetch(corner, height, width, target.stride)
        tile.add_to(edit corner, target, passes, edit scratch)
      } else {
        // The sums of padding go no further than `edge`.
        tile.add_to(edit edge, Target { stride: full_width, is_blank: true }, passes, edit scratch)
        if is_turned {
          store_turned(
            edge,
            full_width,
            height,
            width,
            target,
            edit out[first * target.stride + top..],
          )
        } else {
          store(edge, full_width, height, width, target, edit out[top * target.stride + first..])
        }
      }
    }

    first_panel += shape.panels
  }

  if left.bias != 0 or right.bias != 0 { add_biases(left, right, target.stride, edit out) }
}

// The tiles multiplied bytes x and y that stand for x + a and y + b. Each product was short by
// b (x + a) + a y, and that adds up to a term for its row and one for its column.
simd fn add_biases(left: Block, right: Block, stride: Size, edit out: [Int]) {
  var row_terms = [0; block_rows], column_terms = [0; block_rows]
  for panel in 0..block_panels {
    for k in 0..panel_width {
      row_terms[panel * panel_width + k] =
        right.bias * (left.row_sums[panel][k] + 4 * left.length * left.bias)
      column_terms[panel * panel_width + k] = left.bias * right.row_sums[panel][k]
    }
  }

  if right.rows <= thin_rows {
    for j in 0..right.rows {
      for i in 0..left.rows {
        out[i * stride + j] = out[i * stride + j] +% row_terms[i] +% column_terms[j]
      }
    }
  } else {
    for i in 0..left.rows {
      edit totals = out[i * stride..][..right.rows]
      for j in 0..right.rows { totals[j] = totals[j] +% row_terms[i] +% column_terms[j] }
    }
  }
}

// Fetches a tile's entries while its sums are being added up. A cache line holds eight.
fn prefetch(entries: [Int], height: Size, width: Size, stride: Size) {
  for row in 0..height {
    for k in 0..width by 8 { entries.prefetch(row * stride + k) }
  }
}

fn shape_for(rows: Size, panels: Size) -> Shape {
  if rows == 1 { return :one_row }
  if panels == 1 { return :narrow }
  if rows <= Shape.short.rows { :short } else { :wide }
}

fn Tile.add_to(self, edit out: [Int], target: Target, passes: [Pass], edit scratch: Scratch) {
  length = @xs.length
  var is_blank = target.is_blank
  for planned in passes {
    pass = if @is_turned { planned.turned() } else { planned }
    xs = @xs.plane(pass.left_plane).chunk(@top / panel_width, length)
    ys = @ys.plane(pass.right_plane)[@first_panel * length..]

    for step in 0..length by pass.run {
      run = Run {
        xs: xs[step..min(step + pass.run, length)],
        top: @top % panel_width,
        ys: ys[step..],
        stride: length,
      }

      sum_run(run, @shape, pass.lanes, edit scratch.sums, edit scratch.high)
      empty_lanes(scratch, pass, @shape, Target { ..target, is_blank }, edit out)
      is_blank = false
    }
  }
}

simd fn empty_lanes(scratch: Scratch, pass: Pass, shape: Shape, target: Target, edit out: [Int]) {
  (sums, high, weight, shift) = (scratch.sums[..], scratch.high[..], pass.weight, pass.shift)
  if pass.lanes is :split_words {
    add_rows(shape, target, edit out, (i, k) => split_total(sums[i][k], high[i][k]) <<% shift)
  } else {
    add_rows(shape, target, edit out, (i, k) => (Int(sums[i][k]) * weight) <<% shift)
  }
}

inline fn add_rows(shape: Shape, target: Target, edit out: [Int], total: fn(Size, Size) -> Int) {
  for row in 0..shape.rows {
    for p in 0..shape.panels {
      i = row * shape.panels + p
      edit totals = out[row * target.stride + p * panel_width..][..panel_width]
      if target.is_blank {
        for k in 0..panel_width { totals[k] = total(i, k) }
      } else {
        for k in 0..panel_width { totals[k] = totals[k] +% total(i, k) }
      }
    }
  }
}

simd fn store(
  edge: [Int],
  stride: Size,
  height: Size,
  width: Size,
  target: Target,
  edit out: [Int],
) {
  for row in 0..height {
    totals = edge[row * stride..][..width]
    edit entries = out[row * target.stride..][..width]
    if target.is_blank {
      entries.copy_from(totals)
    } else {
      for k in 0..width { entries[k] = entries[k] +% totals[k] }
    }
  }
}

simd fn store_turned(
  edge: [Int],
  stride: Size,
  height: Size,
  width: Size,
  target: Target,
  edit out: [Int],
) {
  if height == 8 and width % 8 == 0 and target.is_blank {
    for first in 0..width by 8 {
      var square = [[0; 8]; 8]
      for row in 0..8 {
        totals = edge[row * stride + first..][..8]
        for k in 0..8 { square[row][k] = totals[k] }
      }

      turned = riffle(riffle(riffle(square)))
      for k in 0..8 {
        edit entries = out[(first + k) * target.stride..][..8]
        for row in 0..8 { entries[row] = turned[k][row] }
      }
    }

    return
  }

  for row in 0..height {
    var at = row
    for total in edge[row * stride..][..width] {
      out[at] = if target.is_blank { total } else { out[at] +% total }
      at += target.stride
    }
  }
}
