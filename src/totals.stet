// What the kernel computes from two blocks, whatever they hold. None of this is compiled, and its
// arithmetic is exact.

import ./block { Block, block_rows, panel_width }
import ./lanes { split_run }
import ./passes { Pass }

pub spec fn lane_at(block: Block, plane: Int, row: Int, step: Int) -> i32 {
  opaque

  at = plane * block.plane_size() + row / panel_width * block.length + step
  if row >= 0 and 0 <= at < block.steps.size { block.steps[at][row % panel_width] } else { 0 }
}

// What one step of a pass adds for left's row i and right's row j.
pub spec fn step_product(left: Block, right: Block, pass: Pass, i: Int, j: Int, step: Int) -> Int {
  pass.lanes.product(
    lane_at(left, pass.left_plane, i, step),
    lane_at(right, pass.right_plane, j, step),
  )
}

pub spec fn pass_sum(left: Block, right: Block, pass: Pass, i: Int, j: Int, steps: Int) -> Int {
  if steps <= 0 { return 0 }
  pass_sum(left, right, pass, i, j, steps - 1) + step_product(left, right, pass, i, j, steps - 1)
}

// What the first `count` passes add up to in their first few steps.
pub spec fn passes_sum(
  left: Block,
  right: Block,
  passes: [Pass],
  count: Int,
  i: Int,
  j: Int,
  steps: Int,
) -> Int {
  if not (0 < count <= passes.size) { return 0 }

  pass = passes[count - 1]
  passes_sum(left, right, passes, count - 1, i, j, steps)
    + pass.scale() * pass_sum(left, right, pass, i, j, steps)
}

pub spec fn row_sum(block: Block, row: Int) -> Int {
  if 0 <= row < block_rows { block.row_sums[row / panel_width][row % panel_width] } else { 0 }
}

pub spec fn bias_terms(left: Block, right: Block, i: Int, j: Int) -> Int {
  right.bias * (row_sum(left, i) + 4 * left.length * left.bias) + left.bias * row_sum(right, j)
}

pub spec fn block_total(left: Block, right: Block, passes: [Pass], i: Int, j: Int) -> Int {
  opaque

  passes_sum(left, right, passes, passes.size, i, j, left.length) + bias_terms(left, right, i, j)
}

// No run of the pass can overflow a lane, even one that's only padding.
pub spec fn can_run(left: Block, right: Block, pass: Pass) -> Bool {
  opaque

  pass.run > 0
    and if pass.lanes is :split_words {
      pass.weight == 1 and pass.run <= split_run
    } else {
      every i in 0..left.panels() * panel_width {
        every j in 0..right.panels() * panel_width {
          every step in 0..left.length {
            step_product(left, right, pass, i, j, step).abs() <= i32.max_value() / pass.run
          }
        }
      }
    }
}

pub spec fn can_multiply(left: Block, right: Block, passes: [Pass]) -> Bool {
  0 < left.rows <= block_rows
    and 0 < right.rows <= block_rows
    and right.length == left.length > 0
    and passes.size > 0
    and every pass in passes { can_run(left, right, pass) }
}

pub proof fn turned_pass_can_run(left: Block, right: Block, pass: Pass) {
  require can_run(left, right, pass), left.length == right.length
  claim can_run(right, left, pass.turned())

  prove every j in 0..right.panels() * panel_width {
    every i in 0..left.panels() * panel_width {
      every step in 0..left.length {
        step_product(right, left, pass.turned(), j, i, step)
          == step_product(left, right, pass, i, j, step)
      }
    }
  }
}

pub proof fn turned_sum_is_the_same(
  left: Block,
  right: Block,
  pass: Pass,
  i: Int,
  j: Int,
  steps: Int,
) {
  decreases steps
  claim pass_sum(right, left, pass.turned(), j, i, steps)
    == pass_sum(left, right, pass, i, j, steps)

  if steps > 0 { turned_sum_is_the_same(left, right, pass, i, j, steps - 1) }
}

pub proof fn run_fits_its_lane(
  left: Block,
  right: Block,
  pass: Pass,
  i: Int,
  j: Int,
  from: Int,
  steps: Int,
) {
  require can_run(left, right, pass), pass.lanes is not :split_words
  require 0 <= i < left.panels() * panel_width, 0 <= j < right.panels() * panel_width
  require from >= 0, 0 <= steps <= pass.run, from + steps <= left.length
  decreases steps
  claim pass.run > 0
    and (
      pass_sum(left, right, pass, i, j, from + steps) - pass_sum(left, right, pass, i, j, from)
    ).abs()
      <= steps * (i32.max_value() / pass.run)
      <= i32.max_value()

  if steps > 0 {
    run_fits_its_lane(left, right, pass, i, j, from, steps - 1)
    prove step_product(left, right, pass, i, j, from + steps - 1).abs()
      <= i32.max_value() / pass.run
  }
}
