// Laws that compare calls, and laws about the harm that must never happen. They're stated from a
// caller's side, and without the rules that the code follows.

import ./panels { Entry, Grid, Matrix, Plan, Scaling, View }
import ./src/accumulator
import ./src/flat { position_adds_up, positions_of_row, row_of, column_of }
import ./src/product
import ./src/request { actual }
import ./src/steps { rounded, scaled_entry }

pub spec fn are_alike(a: Grid, b: Grid) -> Bool {
  a.rows == b.rows and a.columns == b.columns and every row in 0..a.rows {
    every column in 0..a.columns { a.at(row, column) == b.at(row, column) }
  }
}

// Two views show one matrix, in any layouts and entry types. Packing the first gives the product
// that multiplying the second does. It has the same shape and range too, which are all that a
// refusal depends on.
pub proof fn left_layout_is_ignored<A: Entry, B: Entry, C: Entry>(
  one: View<A>,
  other: View<B>,
  partner: View<C>,
) {
  require are_alike(one.grid(), other.grid())
  claim if panels.pack_left(one) returns kept
      and panels.multiply_packed_left(kept, partner) returns packed
      and panels.multiply(other, partner) returns plain {
    packed == plain
  }

  claim if panels.pack_left(one) returns kept { kept.summary() == actual(other) }

  ranges_are_alike(one.grid(), other.grid())
  if panels.pack_left(one) returns kept
      and panels.multiply_packed_left(kept, partner) returns packed
      and panels.multiply(other, partner) returns plain {
    products_are_alike(packed, plain, one.grid(), other.grid(), partner.grid(), partner.grid())
  }
}

pub proof fn right_layout_is_ignored<A: Entry, B: Entry, C: Entry>(
  partner: View<C>,
  one: View<A>,
  other: View<B>,
) {
  require are_alike(one.grid(), other.grid())
  claim if panels.pack_right(one) returns kept
      and panels.multiply_packed_right(partner, kept) returns packed
      and panels.multiply(partner, other) returns plain {
    packed == plain
  }

  claim if panels.pack_right(one) returns kept { kept.summary() == actual(other) }

  ranges_are_alike(one.grid(), other.grid())
  if panels.pack_right(one) returns kept
      and panels.multiply_packed_right(partner, kept) returns packed
      and panels.multiply(partner, other) returns plain {
    products_are_alike(packed, plain, partner.grid(), partner.grid(), one.grid(), other.grid())
  }
}

// No request is accepted if three plain loops would overflow 64 bits on it, even partway.
pub proof fn accepted_sums_fit<A: Entry, B: Entry>(
  left: View<A>,
  right: View<B>,
  row: Size,
  column: Size,
  depth: Size,
) {
  spec sum = range_list(0, depth).sum(k => left.grid().at(row, k) * right.grid().at(k, column))

  require row < left.rows(), column < right.columns(), depth <= left.columns()

  claim if panels.multiply(left, right) returns _ { Int.min_value() <= sum <= Int.max_value() } by {
    product.sums_fit(:bits64, left.grid(), right.grid(), left.grid().range(), right.grid().range())
    prove sum == product.partial_sum(left.grid(), right.grid(), row, column, depth)
  }
}

// A request isn't refused for overflow if its depth times its largest entries fits in 64 bits.
pub proof fn modest_entries_are_accepted<A: Entry, B: Entry>(
  left: View<A>,
  right: View<B>,
  x: Limit,
  y: Limit,
) {
  require is_at_most(left.grid(), x),
    is_at_most(right.grid(), y),
    right.rows() * (x * y) <= Int.max_value()
  claim if panels.multiply(left, right) fails reason { reason != :could_overflow }

  modest_ranges_fit(left.grid().range(), right.grid().range(), right.rows(), x, y)
}

// Keeping an operand never pays for fewer than two products.
pub proof fn one_product_never_pays(plan: Plan, products: Size) {
  require products < 2
  claim not plan.pays_to_keep_left(products) and not plan.pays_to_keep_right(products)
}

// If it pays for some number of them, it pays for any more.
pub proof fn more_products_still_pay(plan: Plan, products: Size, more: Size) {
  require products <= more
  claim if plan.pays_to_keep_left(products) { plan.pays_to_keep_left(more) }
  claim if plan.pays_to_keep_right(products) { plan.pays_to_keep_right(more) }
}

// No scaled entry lies outside the bounds that were asked for.
pub proof fn scaled_entries_keep_to_their_bounds<O: Entry>(
  product: Matrix<O>,
  left: Grid,
  right: Grid,
  settings: Scaling,
) {
  spec least = settings.least else O.least
  spec greatest = settings.greatest else O.greatest

  require product.is_scaled_product(left, right, settings), least <= greatest

  claim every n in 0..product.entries.size { least <= product.entries[n].value() <= greatest } by {
    position_adds_up(n, product.columns)
    positions_of_row(product.rows, product.columns, product.entries.size)
    (row, column) = (row_of(n, product.columns), column_of(n, product.columns))
    (p, q) = (settings.left_zero, settings.right_zero)
    sum = range_list(0, left.columns).sum(k => (left.at(row, k) - p) * (right.at(k, column) - q))
    prove product.entries[row * product.columns + column].value()
      == scaled_entry<O>(settings, sum, row, column)
    unfold scaled_entry<O>(settings, sum, row, column)
  }
}

// Rounding moves a number by at most a half, and by a whole half only to an even integer.
pub proof fn rounding_is_to_the_nearest(n: Int, shift: Int) {
  require 0 <= shift <= 62
  claim {
    twice_the_error = 2 * (rounded(n, shift) * (1 << shift) - n).abs()
    twice_the_error < 1 << shift or (twice_the_error == 1 << shift and rounded(n, shift) % 2 == 0)
  }
}

// With every setting left out, a scaled product of Ints is the plain one.
pub proof fn no_settings_change_nothing(scaled: Matrix, plain: Matrix, left: Grid, right: Grid) {
  require scaled.is_scaled_product(left, right, Scaling {}), plain.is_product(left, right)
  claim scaled == plain

  prove every row in 0..plain.rows {
    every column in 0..plain.columns {
      scaled.entries[row * plain.columns + column] == plain.entries[row * plain.columns + column]
    }
  } by {
    sum = plain.entries[row * plain.columns + column]
    prove rounded(sum, 0) == sum
  }

  products_are_alike(scaled, plain, left, left, right, right)
}

// Scaled products and their refusals go by the operands' numbers alone. So they can't depend on
// layout, entry type or what was kept.
pub proof fn scaling_goes_by_the_numbers<O: Entry>(
  product: Matrix<O>,
  left: Grid,
  same_left: Grid,
  right: Grid,
  same_right: Grid,
  settings: Scaling,
) {
  require are_alike(left, same_left), are_alike(right, same_right)
  claim left.range() == same_left.range() and right.range() == same_right.range()
  claim if product.is_scaled_product(left, right, settings) {
    product.is_scaled_product(same_left, same_right, settings)
  }

  (p, q) = (settings.left_zero, settings.right_zero)
  prove every row in 0..left.rows {
    every column in 0..right.columns {
      range_list(0, left.columns).sum(k => (left.at(row, k) - p) * (right.at(k, column) - q))
        == range_list(0, same_left.columns)
          .sum(k => (same_left.at(row, k) - p) * (same_right.at(k, column) - q))
    }
  }
}

// Replacing one vector of a table never changes what another one scores, on either side.
pub proof fn other_rows_score_the_same(
  table: Grid,
  changed: Grid,
  row: Int,
  line: Grid,
  queries: Grid,
  before: Matrix,
  after: Matrix,
) {
  require changed.replaces_row(table, row, line)
  require before.is_product(table, queries), after.is_product(changed, queries)
  claim every i in 0..before.rows {
    every j in 0..before.columns {
      i == row or after.entries[i * after.columns + j] == before.entries[i * before.columns + j]
    }
  }
}

pub proof fn other_columns_score_the_same(
  table: Grid,
  changed: Grid,
  column: Int,
  line: Grid,
  queries: Grid,
  before: Matrix,
  after: Matrix,
) {
  require changed.replaces_column(table, column, line)
  require before.is_product(queries, table), after.is_product(queries, changed)
  claim every i in 0..before.rows {
    every j in 0..before.columns {
      j == column or after.entries[i * after.columns + j] == before.entries[i * before.columns + j]
    }
  }
}

pub type Limit = Int where 0 <= it <= Int.max_value()

pub spec fn is_at_most(grid: Grid, limit: Int) -> Bool {
  every row in 0..grid.rows {
    every column in 0..grid.columns { grid.at(row, column).abs() <= limit }
  }
}

proof fn modest_ranges_fit(a: panels.Range, b: panels.Range, depth: Size, x: Limit, y: Limit) {
  require -x <= a.low, a.high <= x, -y <= b.low, b.high <= y, depth * (x * y) <= Int.max_value()
  claim panels.Accumulator.bits64.holds_extremes(a, b, depth)
}

proof fn ranges_are_alike(a: Grid, b: Grid) {
  require are_alike(a, b)
  claim a.range() == b.range()
}

proof fn products_are_alike(
  one: Matrix,
  other: Matrix,
  left: Grid,
  same_left: Grid,
  right: Grid,
  same_right: Grid,
) {
  require are_alike(left, same_left), are_alike(right, same_right)
  require one.is_product(left, right), other.is_product(same_left, same_right)
  claim one == other

  prove every n in 0..one.entries.size { one.entries[n] == other.entries[n] } by {
    (row, column) = (row_of(n, one.columns), column_of(n, one.columns))
    sum_same(
      range_list(0, left.columns),
      k => left.at(row, k) * right.at(k, column),
      k => same_left.at(row, k) * same_right.at(k, column),
    )
  }
}
