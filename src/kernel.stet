// Multiplies two blocks a tile at a time, and moves each tile's sums into the 64-bit product.

part proofs/kernel

import ./block { Block, Step, block_panels, block_rows, panel_count, panel_width }
import ./flat { column_of, is_inside, position_is, positions_from, positions_of_row, row_of }
import ./lanes { split_total, transpose_8 }
import ./passes { Pass, Shift }
import ./tile { Run, Shape, Sums, sum_run }
import ./totals { bias_terms, block_total, can_multiply, can_run, pass_sum, passes_sum, row_sum }

// A right block with no more rows than this swaps roles with the left one, since a tile wastes less
// on padding in its rows than in its columns.
pub const thin_rows = 8

// How far apart the product's rows are, and whether their entries are yet to be written.
pub data Target { stride: Size, is_blank: Bool }

// What an entry becomes when this amount is added to it.
pub spec fn Target.plus(self, entry: Int, amount: Int) -> Int {
  Int.wrap(if @is_blank { amount } else { entry + amount })
}

// Some of a block's rows, from `top` on.
pub data Band { top: Size, rows: Size }

// A band starts where a tile can, which is at the top of a panel or halfway down.
pub spec fn Band.is_in(self, block: Block) -> Bool {
  @top % 8 == 0 and @rows > 0 and @top + @rows <= block.rows
}

// Part of the product of two blocks. If it's turned, `xs` is the right one. `top` counts from the
// first row of the band, which is in `xs`.
type Tile {
  xs: read Block,
  ys: read Block,
  band: Band,
  is_turned: Bool,
  shape: Shape,
  top: Size,
  first_panel: Size,
}

type Scratch { sums: Sums, high: Sums }

// Each entry of the band's product has had its total added, and nothing else has changed.
pub spec fn has_block_totals(
  left: Block,
  band: Band,
  right: Block,
  passes: [Pass],
  target: Target,
  before: [Int],
  out: [Int],
) -> Bool {
  out.size == before.size and every n in 0..out.size {
    (i, j) = (row_of(n, target.stride), column_of(n, target.stride))
    out[n]
      == if i < band.rows and j < right.rows {
        target.plus(before[n], block_total(left, right, passes, band.top + i, j))
      } else {
        before[n]
      }
  }
}

// Adds the dot product of row i of left's band and right's row j to out's entry (i, j), modulo
// 2^64.
pub fn multiply_blocks(
  left: Block,
  band: Band,
  right: Block,
  passes: [Pass],
  target: Target,
  edit out: [Int],
) {
  proved require can_multiply(left, right, passes)
    and band.is_in(left)
    and right.rows <= target.stride
  claim has_block_totals(left, band, right, passes, target, old out, out)

  add_tiles(left, band, right, passes, target, edit out)
  if left.bias != 0 or right.bias != 0 { add_biases(left, band, right, target.stride, edit out) }
}

inline fn add_tiles(
  left: Block,
  band: Band,
  right: Block,
  passes: [Pass],
  target: Target,
  edit out: [Int],
) {
  proved require can_multiply(left, right, passes)
    and band.is_in(left)
    and right.rows <= target.stride
  claim every n in 0..out.size {
    out[n]
      == if is_inside(n, target.stride, band.rows, right.rows) {
        finished(left, band.top, right, passes, target, old out, n)
      } else {
        (old out)[n]
      }
  }

  is_turned = right.rows <= thin_rows and right.rows < left.rows and band.rows == left.rows
  xs = if is_turned { right } else { left }
  ys = if is_turned { left } else { right }
  x_band = if is_turned { Band { top: 0, rows: right.rows } } else { band }
  var scratch = Scratch { sums: [[0; panel_width]; 16], high: [[0; panel_width]; 16] }
  var edge = [0; 16 * panel_width]
  var first_panel = 0

  while first_panel < panel_count(ys.rows) {
    // The earlier panels' entries are finished, and the rest are untouched.
    invariant every n in 0..out.size {
      (x, y) = in_tile_order(n, target.stride, is_turned)
      is_done = x < x_band.rows and y < min(first_panel * panel_width, ys.rows)
      out[n]
        == if is_done {
          finished(left, band.top, right, passes, target, old out, n)
        } else {
          (old out)[n]
        }
    }

    shape = shape_for(x_band.rows, panel_count(ys.rows) - first_panel)
    for top in 0..x_band.rows by shape.rows {
      invariant every n in 0..out.size {
        (x, y) = in_tile_order(n, target.stride, is_turned)
        end = if x < top { first_panel + shape.panels } else { first_panel }
        out[n]
          == if x < x_band.rows and y < min(end * panel_width, ys.rows) {
            finished(left, band.top, right, passes, target, old out, n)
          } else {
            (old out)[n]
          }
      }

      tile = Tile { xs, ys, band: x_band, is_turned, shape, top, first_panel }
      tile.add_within_edges(edit out, target, passes, edit scratch, edit edge)
    }

    first_panel += shape.panels
  }
}

// Takes all of the band's product, and leaves alone whatever is beside the tile's part of it.
inline fn Tile.add_within_edges(
  self,
  edit out: [Int],
  target: Target,
  passes: [Pass],
  edit scratch: Scratch,
  edit edge: [Int; 16 * panel_width],
) {
  proved require @is_placed()
    and can_multiply(@left(), @right(), passes)
    and @right().rows <= target.stride
  claim every n in 0..out.size {
    (x, y) = in_tile_order(n, target.stride, @is_turned)
    out[n]
      == if @covers(x, y) {
        finished(@left(), @band.top, @right(), passes, target, old out, n)
      } else {
        (old out)[n]
      }
  }

  (first, full_width) = (@first_panel * panel_width, @shape.panels * panel_width)
  (height, width) = (min(@band.rows - @top, @shape.rows), min(@ys.rows - first, full_width))
  if height == @shape.rows and width == full_width and not @is_turned {
    proof positions_from(@top, first, width, target.stride, out.size)
    edit corner = out[@top * target.stride + first..]
    prefetch(corner, height, width, target.stride)
    @add_to(edit corner, target, passes, edit scratch)
    return
  }

  // The sums of padding go no further than `edge`.
  @add_to(edit edge, Target { stride: full_width, is_blank: true }, passes, edit scratch)
  prove every row in 0..height {
    every k in 0..width {
      entry_at(edge, full_width, row, k) == Int.wrap(@amount(passes, passes.size, row, k))
    }
  }

  if @is_turned {
    store_turned(edge, full_width, height, width, target, edit out[first * target.stride + @top..])
  } else {
    store(edge, full_width, height, width, target, edit out[@top * target.stride + first..])
  }
}

// The tiles multiplied bytes x and y that stand for x + a and y + b. Each product was short by
// b (x + a) + a y, and that adds up to a term for its row and one for its column.
simd fn add_biases(left: Block, band: Band, right: Block, stride: Size, edit out: [Int]) {
  proved require band.is_in(left)
    and left.rows <= block_rows
    and 0 < right.rows <= min(block_rows, stride)
  claim every n in 0..out.size {
    out[n]
      == if is_inside(n, stride, band.rows, right.rows) {
        biased(left, band.top, right, stride, old out, n)
      } else {
        (old out)[n]
      }
  }

  var row_terms = [0; block_rows], column_terms = [0; block_rows]
  for panel in 0..block_panels {
    invariant are_bias_terms(left, right, row_terms, column_terms, panel * panel_width)

    for k in 0..panel_width {
      row_terms[panel * panel_width + k] =
        right.bias * (left.row_sums[panel][k] + 4 * left.length * left.bias)
      column_terms[panel * panel_width + k] = left.bias * right.row_sums[panel][k]
    }
  }

  if right.rows <= thin_rows {
    for j in 0..right.rows {
      for i in 0..band.rows {
        invariant every n in 0..out.size {
          out[n]
            == if is_inside(n, stride, band.rows, j) or is_inside(n, stride, i, j + 1) {
              biased(left, band.top, right, stride, old out, n)
            } else {
              (old out)[n]
            }
        }

        proof positions_of_row(i, stride, out.size)
        out[i * stride + j] =
          plus_terms(out[i * stride + j], row_terms[band.top + i], column_terms[j])
      }
    }
  } else {
    for i in 0..band.rows {
      invariant every n in 0..out.size {
        out[n]
          == if is_inside(n, stride, i, right.rows) {
            biased(left, band.top, right, stride, old out, n)
          } else {
            (old out)[n]
          }
      }

      add_terms(
        row_terms[band.top + i],
        column_terms[..right.rows],
        edit out[i * stride..][..right.rows],
      )
    }
  }
}

inline fn add_terms(row_term: Int, column_terms: [Int], edit totals: [Int]) {
  proved require column_terms.size == totals.size
  claim every j in 0..totals.size {
    totals[j] == Int.wrap((old totals)[j] + (row_term + column_terms[j]))
  }

  for j in 0..totals.size { totals[j] = plus_terms(totals[j], row_term, column_terms[j]) }
}

inline fn plus_terms(total: Int, row_term: Int, column_term: Int) -> Int {
  claim result == Int.wrap(total + (row_term + column_term))

  total +% row_term +% column_term
}

// Fetches a tile's entries while its sums are being added up. A cache line holds eight.
fn prefetch(entries: [Int], height: Size, width: Size, stride: Size) {
  for row in 0..height {
    for k in 0..width by 8 { entries.prefetch(row * stride + k) }
  }
}

fn shape_for(rows: Size, panels: Size) -> Shape {
  if rows == 1 { return :one_row }
  if panels == 1 { return :narrow }
  if rows <= Shape.short.rows { :short } else { :wide }
}

// Writes the whole of the tile's shape, which `out` starts with.
fn Tile.add_to(self, edit out: [Int], target: Target, passes: [Pass], edit scratch: Scratch) {
  proved require @is_placed() and can_multiply(@left(), @right(), passes) and @fits(target)
  claim @has_added(old out, out, target, passes, passes.size)

  for done, planned in passes {
    pass = if @is_turned { planned.turned() } else { planned }
    proof totals.turned_pass_can_run(@left(), @right(), planned)
    spec before = out
    @add_pass(
      edit out,
      Target { ..target, is_blank: target.is_blank and done == 0 },
      pass,
      edit scratch,
    )
    proof pass_is_added(self, old out, before, out, target, passes, done)
  }
}

inline fn Tile.add_pass(self, edit out: [Int], target: Target, pass: Pass, edit scratch: Scratch) {
  proved require @is_placed() and can_run(@xs, @ys, pass) and @fits(target)
  claim @has_added_steps(old out, out, target, pass, @xs.length)

  (length, top) = (@xs.length, @band.top + @top)
  xs = @xs.plane(pass.left_plane).chunk(top / panel_width, length)
  ys = @ys.plane(pass.right_plane)[@first_panel * length..]

  for step in 0..length by pass.run {
    run = Run {
      xs: xs[step..min(step + pass.run, length)],
      top: top % panel_width,
      ys: ys[step..],
      stride: length,
    }

    sum_run(run, @shape, pass.lanes, edit scratch.sums, edit scratch.high)
    spec before = out
    empty_lanes(
      scratch,
      pass,
      @shape,
      Target { ..target, is_blank: target.is_blank and step == 0 },
      edit out,
    )
    proof run_is_added(self, xs, ys, run, scratch, old out, before, out, target, pass, step)
  }
}

simd fn empty_lanes(scratch: Scratch, pass: Pass, shape: Shape, target: Target, edit out: [Int]) {
  proved require shape.panels * panel_width <= target.stride
  claim is_emptied(scratch, pass, shape, target, old out, out, shape.rows, 0)

  if pass.lanes is :split_words {
    add_rows(scratch, pass, true, shape, target, edit out)
  } else {
    add_rows(scratch, pass, false, shape, target, edit out)
  }
}

inline fn add_rows(
  scratch: Scratch,
  pass: Pass,
  is_split: Bool,
  shape: Shape,
  target: Target,
  edit out: [Int],
) {
  proved require shape.panels * panel_width <= target.stride
    and is_split == (pass.lanes is :split_words)
  claim is_emptied(scratch, pass, shape, target, old out, out, shape.rows, 0)

  (sums, high, weight, shift) = (scratch.sums[..], scratch.high[..], pass.weight, pass.shift)
  for row in 0..shape.rows {
    invariant is_emptied(scratch, pass, shape, target, old out, out, row, 0)

    proof positions_of_row(row, target.stride, out.size)
    for p in 0..shape.panels {
      invariant is_emptied(scratch, pass, shape, target, old out, out, row, p)

      i = row * shape.panels + p
      edit totals = out[row * target.stride + p * panel_width..][..panel_width]
      add_lanes(
        target,
        edit totals,
        k => lane_total(sums[i][k], high[i][k], is_split, weight, shift),
      )
    }
  }
}

inline fn lane_total(sum: i32, high: i32, is_split: Bool, weight: i32, shift: Shift) -> Int {
  (if is_split { split_total(sum, high) } else { Int(sum) * weight }) <<% shift
}

inline fn add_lanes(target: Target, edit totals: [Int], amount: fn(Size) -> Int) {
  proved require totals.size == panel_width
  claim every k in 0..panel_width { totals[k] == target.plus((old totals)[k], amount(k)) }

  if target.is_blank {
    for k in 0..panel_width { totals[k] = amount(k) }
  } else {
    for k in 0..panel_width { totals[k] = totals[k] +% amount(k) }
  }
}

simd fn store(
  edge: [Int],
  stride: Size,
  height: Size,
  width: Size,
  target: Target,
  edit out: [Int],
) {
  proved require 0 < width <= target.stride
  claim is_stored(edge, stride, height, width, target, old out, out)

  for row in 0..height {
    add_entries(target, edge[row * stride..][..width], edit out[row * target.stride..][..width])
  }
}

inline fn add_entries(target: Target, totals: [Int], edit entries: [Int]) {
  proved require totals.size == entries.size
  claim every k in 0..entries.size { entries[k] == target.plus((old entries)[k], totals[k]) }

  if target.is_blank {
    entries.copy_from(totals)
  } else {
    for k in 0..entries.size { entries[k] = entries[k] +% totals[k] }
  }
}

simd fn store_turned(
  edge: [Int],
  stride: Size,
  height: Size,
  width: Size,
  target: Target,
  edit out: [Int],
) {
  proved require 0 < height <= target.stride
  claim is_stored_turned(edge, stride, height, width, 0, target, old out, out)

  if height == 8 and width % 8 == 0 and target.is_blank {
    for first in 0..width by 8 {
      invariant first % 8 == 0 and is_stored_turned(edge, stride, 8, first, 0, target, old out, out)

      turned = transpose_8(square_at(edge, stride, first))
      for k in 0..8 {
        invariant is_stored_turned(edge, stride, 8, first + k, 0, target, old out, out)

        proof positions_of_row(first + k, target.stride, out.size)
        copy_eight(turned[k], edit out[(first + k) * target.stride..][..8])
      }
    }

    return
  }

  for row in 0..height {
    var at = row
    for k, total in edge[row * stride..][..width] {
      invariant at == k * target.stride + row
      invariant is_stored_turned(edge, stride, row, width, k, target, old out, out)

      out[at] = if target.is_blank { total } else { out[at] +% total }
      at += target.stride
    }
  }
}

inline fn square_at(edge: [Int], stride: Size, first: Size) -> [[Int; 8]; 8] {
  claim every row in 0..8 {
    every k in 0..8 { result[row][k] == entry_at(edge, stride, row, first + k) }
  }

  var square = [[0; 8]; 8]
  for row in 0..8 {
    copy_eight(edge[row * stride + first..][..8], edit square[row])
  }

  square
}

inline fn copy_eight(from: [Int], edit to: [Int]) {
  proved require from.size == 8 and to.size == 8
  claim every k in 0..8 { to[k] == from[k] }

  for k in 0..8 { to[k] = from[k] }
}
