// Estimates when keeping an operand pays. It compares all that `multiply` does on each call with
// all that a kept product does, so it follows the steps of those calls in panels.stet.
//
// It adds the cost of reading the operands to the times in cost.stet. The constants are nanoseconds
// on one core, fitted so that the totals compare as the calls' times do on an EPYC with AVX-512.

import ./accumulator { Range }
import ./block { block_rows, panel_count, panel_width }
import ./cost { BreakEven, Plan }
import ./direct { Method }
import ./entry { Entry }
import ./format { Format, Side }
import ./layout { Layout }
import ./passes { scheme_for }
import ./request { Summary }
import ./small
import ./transform
import ./view { View }

// A product that takes no longer than this is too tiny to keep an operand for.
const tiny_ns = 500.0

// Bringing a byte from the storage, which comes a cache line at a time.
const fetch_byte_ns = 0.01
const cache_line_bytes = 64.0

// Starting on a run of entries, and loading one entry of a run that can't be loaded as a vector.
const run_ns = 1.5
const gather_ns = 0.6

// Turning one vector of digits into a step of a panel.
const pack_step_ns = 3.0

// Writing an entry of a direct product, or of one that's then transposed.
const store_ns = 0.3
const turned_store_ns = 0.9

// How much of a transform's time is left if it groups its rows.
const grouped_share = 0.2

// The kernel for a single vector. A step is one multiply-add, or one row's store.
const vector_setup_ns = 100.0
const vector_step_ns = 0.5

// An operand, as far as the time to read it goes. Its rows run along the product's depth.
type Reading {
  side: Side,
  layout: Layout,
  entry_bytes: F64,
  range: Range,

  // The range that a product goes by, how many scans it takes to find, and the time for each.
  loose_range: Range,
  scans: Size,
  scan_ns: F64,
}

// Returns the left operand's break-even point, and the right one's. It takes their actual ranges,
// and the plan that `multiply` follows.
pub fn break_evens<A: Entry, B: Entry>(
  left: View<A>,
  left_range: Range,
  right: View<B>,
  right_range: Range,
  plan: Plan,
) -> (BreakEven?, BreakEven?) {
  proved require left.rows() > 0 and left.columns() == right.rows() > 0 and right.columns() > 0

  (xs, ys) = (reading_of(left, left_range, :left), reading_of(right, right_range, :right))
  each_ns = multiply_ns(xs, ys, plan, transform.groups_rows(left, plan.accumulator))
  if each_ns <= tiny_ns { return (none, none) }
  (break_even(xs, ys, each_ns), break_even(ys, xs, each_ns))
}

fn break_even(operand: Reading, partner: Reading, each_ns: F64) -> BreakEven? {
  saved_ns = each_ns - kept_product_ns(operand, partner)
  if saved_ns <= 0.0 { return none }

  once_ns = operand.scan_ns + operand.pack_ns(operand.side.format_for(operand.range))
  too_few = try (once_ns / saved_ns).to_int(0, 1 << 56)
  max(too_few + 1, 2)
}

fn multiply_ns(left: Reading, right: Reading, plan: Plan, groups_rows: Bool) -> F64 {
  (xs, ys) = admitted(left, right)
  (a, b) = (xs.summary(), ys.summary())
  scans_ns = xs.scans_ns() + ys.scans_ns()
  if plan.route() is :direct {
    return scans_ns + direct_ns(xs, ys, plan.direct_ns, groups_rows)
  }

  // The small kernel reads both operands by their own rows, whatever order they're stored in.
  if small.suits(a, b) {
    loads_ns = load_ns(xs.layout, panel_width) + load_ns(ys.layout.transposed(), panel_width)
    return scans_ns + xs.fetch_ns() + ys.fetch_ns() + loads_ns + plan.kernel_ns
  }

  scheme = scheme_for(a, b)
  scans_ns + xs.pack_ns(scheme.left) + ys.pack_ns(scheme.right) + plan.kernel_ns
}

// The sums go on while the entries are being fetched.
fn direct_ns(left: Reading, right: Reading, sums_ns: F64, groups_rows: Bool) -> F64 {
  (rows, columns) = (left.layout.rows, right.layout.rows)
  fetch_ns = left.fetch_ns() + right.fetch_ns()
  method = direct.method_for(left.layout, right.layout.transposed())
  if method is :transform {
    return max(fetch_ns, if groups_rows { grouped_share * sums_ns } else { sums_ns })
  }

  thin = if rows <= columns { left.layout } else { right.layout }
  copy_ns = if method is :dots { load_ns(thin, thin.columns) } else { 0.0 }
  entry_ns = if method.transposes(rows, columns) { turned_store_ns } else { store_ns }
  max(fetch_ns, copy_ns + sums_ns + F64(rows) * F64(columns) * entry_ns)
}

// A kept operand is never scanned or read where it lay. Its partner still is.
fn kept_product_ns(operand: Reading, partner: Reading) -> F64 {
  (kept, other) = admitted(Reading { ..operand, loose_range: operand.range }, partner)
  (left, right) = if kept.side is :left { (kept, other) } else { (other, kept) }
  (a, b) = (left.summary(), right.summary())
  scheme = scheme_for(a, b)
  format = if other.side is :left { scheme.left } else { scheme.right }
  if other.layout.rows > 1 or format is not :bytes(_) {
    return other.scans_ns() + other.pack_ns(format) + cost.kernel_ns(a, b, scheme)
  }

  // Bytes by a single vector of bytes have a kernel of their own.
  (rows, steps) = (kept.layout.rows, kept.layout.columns.ceil_div(format.lane_depth()))
  work = F64(panel_count(rows.round_up(block_rows))) * F64(steps) + F64(rows)
  other.scans_ns() + other.digits_ns(format) + vector_setup_ns + work * vector_step_ns
}

// If their loose ranges could overflow, a product scans for the actual ranges.
fn admitted(one: Reading, other: Reading) -> (Reading, Reading) {
  if accumulator.choose(one.loose_range, other.loose_range, one.layout.columns) is not none {
    return (one, other)
  }

  (one.scanned(), other.scanned())
}

fn reading_of<T: Entry>(view: View<T>, range: Range, side: Side) -> Reading {
  proved require view.rows() > 0 and view.columns() > 0

  // Rows with no gaps between them are scanned as one.
  lines = view.distinct_lines().layout
  is_one_run = lines.column_stride == 1 and lines.row_stride == lines.columns
  loads_ns = if is_one_run { run_ns } else { load_ns(lines, lines.columns) }

  entry_bytes = F64(entry.bytes_of<T>())
  reading = Reading {
    side,
    layout: if side is :left { view.layout } else { view.layout.transposed() },
    entry_bytes,
    range,
    loose_range: Range { low: T.least, high: T.greatest },
    scans: 0,
    scan_ns: fetch_lines_ns(lines, entry_bytes) + loads_ns,
  }

  if view.is_worth_scanning() { reading.scanned() } else { reading }
}

fn Reading.scanned(self) -> Reading { Reading { ..self, loose_range: @range, scans: @scans + 1 } }
fn Reading.scans_ns(self) -> F64 { F64(@scans) * @scan_ns }

fn Reading.summary(self) -> Summary {
  layout = if @side is :left { @layout } else { @layout.transposed() }
  Summary { rows: layout.rows, columns: layout.columns, range: @loose_range }
}

// Returns the layout whose rows follow the storage.
fn Reading.lines(self) -> Layout {
  if @layout.reads_best_by_rows() { @layout } else { @layout.transposed() }
}

fn Reading.fetch_ns(self) -> F64 { fetch_lines_ns(@lines(), @entry_bytes) }

// Each plane of digits reads the operand again, and is padded to whole panels.
fn Reading.pack_ns(self, format: Format) -> F64 {
  steps = @layout.columns.ceil_div(format.lane_depth()).round_up(panel_width)
  steps_ns = F64(panel_count(@layout.rows)) * F64(steps) * pack_step_ns
  F64(format.planes()) * (@digits_ns(format) + steps_ns)
}

// Packing can load every second entry as a vector too.
fn Reading.digits_ns(self, format: Format) -> F64 {
  @fetch_ns() + load_ns(@lines(), panel_width * format.lane_depth(), max_stride: 2)
}

// The gaps between the entries are fetched with them.
fn fetch_lines_ns(lines: Layout, entry_bytes: F64) -> F64 {
  spacing = min(F64(lines.column_stride).abs() * entry_bytes, cache_line_bytes)
  F64(lines.rows) * F64(lines.columns) * spacing * fetch_byte_ns
}

// The time to load each row in runs of this length, as vectors if its stride allows.
fn load_ns(lines: Layout, run: Size, max_stride: Int = 1) -> F64 {
  gathered = if 1 <= lines.column_stride <= max_stride { 0 } else { lines.columns }
  F64(lines.rows) * (F64(lines.columns.ceil_div(run)) * run_ns + F64(gathered) * gather_ns)
}
