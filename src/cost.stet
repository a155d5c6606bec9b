// Estimates how long each route would take, to decide whether packing pays.
//
// The constants are nanoseconds on one core, fitted to what bench/ measured on a Xeon with AVX-512.
// Work that both routes share, such as scanning the ranges, is left out.

import ./accumulator { Accumulator }
import ./direct { Method }
import ./kernel { thin_rows }
import ./block { panel_count }
import ./format { magnitudes }
import ./passes { passes_for }
import ./request { Summary }
import ./small

const loop_start_ns = 4.0
const scalar_product_ns = 0.8
const packed_setup_ns = 350.0
const pack_block_ns = 60.0
const tile_step_ns = 4.5
const short_tile_step_ns = 3.0
const tile_store_ns = 80.0

table vector_product_ns(accumulator: Accumulator) -> F64 {
  :bits32 => 0.08
  :bits64 => 0.2
}

pub type Route = direct | packed

// The accumulator that a product needs, and rough times for its parts, which only serve to compare.
pub data Plan {
  accumulator: Accumulator,
  direct_ns: F64,
  pack_left_ns: F64,
  pack_right_ns: F64,
  kernel_ns: F64,
}

// Returns the cheaper route for a single product.
pub fn Plan.route(self) -> Route {
  if @direct_ns <= @packed_ns() { :direct } else { :packed }
}

// Says whether this many such products would be faster with the left operand packed once and kept.
pub fn Plan.pays_to_keep_left(self, products: Size) -> Bool {
  @pays_to_keep(@pack_left_ns, products)
}

pub fn Plan.pays_to_keep_right(self, products: Size) -> Bool {
  @pays_to_keep(@pack_right_ns, products)
}

fn Plan.pays_to_keep(self, pack_ns: F64, products: Size) -> Bool {
  kept = F64(products) * @packed_ns() - F64(products - 1) * pack_ns
  kept < F64(products) * min(@direct_ns, @packed_ns())
}

fn Plan.packed_ns(self) -> F64 { @pack_left_ns + @pack_right_ns + @kernel_ns }

// `method` is how the direct path would read these operands.
pub fn plan(left: Summary, right: Summary, accumulator: Accumulator, method: Method) -> Plan {
  if small.suits(left, right) {
    return Plan {
      accumulator,
      direct_ns: direct_ns(left, right, accumulator, method),
      pack_left_ns: 0.0,
      pack_right_ns: 0.0,
      kernel_ns: 100.0,
    }
  }

  Plan {
    accumulator,
    direct_ns: direct_ns(left, right, accumulator, method),
    pack_left_ns: pack_ns(left),
    pack_right_ns: pack_ns(right),
    kernel_ns: kernel_ns(left, right),
  }
}

// Returns the plan's route. A tiny product skips the plan, which would take as long as it does.
pub fn route(left: Summary, right: Summary, accumulator: Accumulator, method: Method) -> Route {
  tested claim result == plan(left, right, accumulator, method).route()

  if direct_ns(left, right, accumulator, method) <= 100.0 { return :direct }
  plan(left, right, accumulator, method).route()
}

fn direct_ns(left: Summary, right: Summary, accumulator: Accumulator, method: Method) -> F64 {
  thin = F64(min(left.rows, right.columns))
  wide = F64(max(left.rows, right.columns))
  depth = F64(left.columns)
  match method {
    :transform => F64(left.rows) * 2.0
    :dots => thin * wide * (loop_start_ns + depth * vector_product_ns(accumulator))
    :sweeps => thin * depth * (loop_start_ns + wide * vector_product_ns(accumulator))
    :scalar => thin * wide * (loop_start_ns + depth * scalar_product_ns)
  }
}

// Padding counts here, which is what makes a thin operand costly to pack.
fn pack_ns(operand: Summary) -> F64 {
  blocks = F64(panel_count(operand.rows)) * F64(panel_count(operand.columns))
  F64(magnitudes(operand.range).size) * blocks * pack_block_ns
}

fn kernel_ns(left: Summary, right: Summary) -> F64 {
  steps = left.columns.ceil_div(2)
  step_ns = if min(left.rows, right.columns) <= thin_rows {
    short_tile_step_ns
  } else {
    tile_step_ns
  }

  var tile_ns = 0.0
  for pass in passes_for(magnitudes(left.range), magnitudes(right.range), steps) {
    tile_ns += F64(steps) * step_ns + F64(steps.ceil_div(pass.run)) * tile_store_ns
  }

  packed_setup_ns + F64(panel_count(left.rows)) * F64(panel_count(right.columns)) * tile_ns
}
