// Estimates how long each route would take, to decide whether packing pays.
//
// The constants are nanoseconds on one core, fitted to what bench/ measured on a Xeon with AVX-512.
// Work that both routes share, such as scanning the ranges, is left to keeping.stet.

import ./accumulator { Accumulator }
import ./block { panel_count }
import ./direct { Method }
import ./format { Format }
import ./kernel { thin_rows }
import ./passes { Scheme, scheme_for }
import ./request { Summary }
import ./small

const loop_start_ns = 4.0
const scalar_product_ns = 0.8
const transform_term_ns = 1.0
const small_setup_ns = 80.0
const packed_setup_ns = 500.0
const pack_square_ns = 35.0

// These are for one row of a tile, which is 16 entries wide.
const row_step_ns = 0.28
const row_store_ns = 4.0

// Transposing a product costs little until it has more entries than the cache holds.
const cached_entries = 1_000_000.0
const transpose_entry_ns = 4.0

table vector_product_ns(accumulator: Accumulator) -> F64 {
  :bits32 => 0.055
  :bits64 => 0.2
}

pub type Route = direct | packed

// The fewest products that repay keeping an operand.
pub type BreakEven = Int where it >= 2

// The accumulator that a product needs, and rough times for its parts, which only serve to compare
// the routes. An operand has no break-even point if keeping it never pays.
pub data Plan {
  accumulator: Accumulator,
  direct_ns: F64,
  pack_left_ns: F64,
  pack_right_ns: F64,
  kernel_ns: F64,
  left_break_even: BreakEven? = none,
  right_break_even: BreakEven? = none,
}

// Returns the cheaper route for a single product.
pub fn Plan.route(self) -> Route {
  if @direct_ns <= @packed_ns() { :direct } else { :packed }
}

// Says whether this many such products would be faster with the left operand packed once and kept.
pub fn Plan.pays_to_keep_left(self, products: Size) -> Bool {
  @left_break_even is some(fewest) and products >= fewest
}

pub fn Plan.pays_to_keep_right(self, products: Size) -> Bool {
  @right_break_even is some(fewest) and products >= fewest
}

fn Plan.packed_ns(self) -> F64 { @pack_left_ns + @pack_right_ns + @kernel_ns }

// Plans the route alone. `method` is how the direct path would read these operands.
pub fn plan(left: Summary, right: Summary, accumulator: Accumulator, method: Method) -> Plan {
  claim result.direct_ns == direct_ns(left, right, accumulator, method)
  claim result.packed_ns() >= small_setup_ns

  direct = direct_ns(left, right, accumulator, method)
  if small.suits(left, right) {
    // This kernel packs as it goes.
    return Plan {
      accumulator,
      direct_ns: direct,
      pack_left_ns: 0.0,
      pack_right_ns: 0.0,
      kernel_ns: small_ns(left, right),
    }
  }

  scheme = scheme_for(left, right)
  Plan {
    accumulator,
    direct_ns: direct,
    pack_left_ns: pack_ns(left, scheme.left),
    pack_right_ns: pack_ns(right, scheme.right),
    kernel_ns: kernel_ns(left, right, scheme),
  }
}

// Returns the plan's route. A tiny product skips the plan, which would take as long as it does.
pub fn route(left: Summary, right: Summary, accumulator: Accumulator, method: Method) -> Route {
  claim result == plan(left, right, accumulator, method).route()

  if direct_ns(left, right, accumulator, method) <= small_setup_ns { return :direct }
  plan(left, right, accumulator, method).route()
}

fn direct_ns(left: Summary, right: Summary, accumulator: Accumulator, method: Method) -> F64 {
  thin = F64(min(left.rows, right.columns))
  wide = F64(max(left.rows, right.columns))
  depth = F64(left.columns)
  sums_ns = match method {
    :transform => F64(left.rows) * F64(max(right.rows, right.columns)) * transform_term_ns
    :dots => thin * wide * (loop_start_ns + depth * vector_product_ns(accumulator))
    :sweeps => thin * depth * (loop_start_ns + wide * vector_product_ns(accumulator))
    :scalar => thin * wide * (loop_start_ns + depth * scalar_product_ns)
  }

  if thin * wide > cached_entries and method.transposes(left.rows, right.columns) {
    return sums_ns + thin * wide * transpose_entry_ns
  }

  sums_ns
}

fn small_ns(left: Summary, right: Summary) -> F64 {
  claim small_setup_ns <= result <= 1e55

  row_ns = row_store_ns + F64(left.columns) * row_step_ns
  small_setup_ns + F64(left.rows.round_up(8)) * F64(panel_count(right.columns)) * row_ns
}

// Padding counts here, which is what makes a thin operand costly to pack.
fn pack_ns(operand: Summary, format: Format) -> F64 {
  claim 0.0 <= result <= 1e55

  squares = F64(panel_count(operand.rows)) * F64(panel_count(operand.columns))
  F64(format.planes()) * squares * pack_square_ns
}

pub fn kernel_ns(left: Summary, right: Summary, scheme: Scheme) -> F64 {
  claim result >= packed_setup_ns

  steps = left.columns.ceil_div(scheme.left.lane_depth())
  var row_ns = 0.0
  for done, pass in scheme.passes {
    invariant 0.0 <= row_ns <= F64(done) * 1e20

    step_ns = if pass.lanes is :split_words { 2.0 * row_step_ns } else { row_step_ns }
    row_ns += F64(steps) * step_ns + F64(steps.ceil_div(pass.run)) * row_store_ns
  }

  (rows, columns) = if right.columns <= min(thin_rows, left.rows) {
    (right.columns, left.rows)
  } else {
    (left.rows, right.columns)
  }

  packed_setup_ns + F64(rows.round_up(4)) * F64(panel_count(columns)) * row_ns
}
