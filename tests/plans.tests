import panels { Entry, Layout, Plan, View }
import ./support/model { Arrangement, filled, store }

fn plan_for(rows: Size, depth: Size, columns: Size, entry: Int = 100) -> Plan {
  panels.plan(filled(rows, depth, entry).view(), filled(depth, columns, entry).view())
}

test "tiny and thin products go down the direct path" {
  (rows, depth, columns) =
    each((0, 0, 0), (1, 1, 1), (4, 4, 4), (1, 200, 200), (200, 200, 1), (1, 5000, 1), (200, 1, 200))
  expect plan_for(rows, depth, columns).route() == :direct
}

test "a tall outer product is packed, since the direct path would have to transpose it" {
  expect plan_for(4097, 1, 4096).route() == :packed
}

test "products that use each entry many times are packed" {
  (rows, depth, columns) = each((48, 48, 48), (200, 200, 200), (16, 200, 200), (200, 200, 16))
  expect plan_for(rows, depth, columns, each(100, 30_000, 1 << 22)).route() == :packed
}

test "keeping a matrix for products with vectors pays only if there are several" {
  (on_left, on_right) = (plan_for(200, 200, 2), plan_for(2, 200, 200))
  expect not on_left.pays_to_keep_left(each(0, 1)) and not on_right.pays_to_keep_right(1)
  expect on_left.pays_to_keep_left(100) and on_right.pays_to_keep_right(100)

  // Keeping the vectors would leave the matrix to be packed each time.
  expect not on_left.pays_to_keep_right(100) and not on_right.pays_to_keep_left(100)
}

test "keeping a tall matrix pays even if its rows are short" {
  expect plan_for(2000, 9, 1).pays_to_keep_left(100)
}

type Height = Int where 500 <= it <= 2000
type Depth = Int where 9 <= it <= 70

test "keeping a large matrix of bytes or words for many vectors pays, with short rows or long" (
  height: Height,
  depth: Depth,
) {
  entry = each(100, 200, 30_000)
  expect plan_for(height, depth, 1, entry).pays_to_keep_left(1000)

  // The same product, transposed.
  (matrix, vector) = (filled(height, depth, entry), filled(1, depth, entry))
  expect panels.plan(vector.view(), matrix.view().transposed()).pays_to_keep_right(1000)
}

test "keeping pays from the second large product on, and never for tiny ones" {
  expect not plan_for(64, 64, 64).pays_to_keep_left(1)
  expect plan_for(64, 64, 64).pays_to_keep_left(2)
  expect not plan_for(2, 2, 2).pays_to_keep_left(1 << 56)
}

// The same product, transposed, has the matrix on the right.
fn expect_keeping_pays<A: Entry, B: Entry>(matrix: View<A>, partner: View<B>) {
  on_left = panels.plan(matrix, partner)
  on_right = panels.plan(partner.transposed(), matrix.transposed())
  for products in [Size(0), 1, 1000] {
    expect on_left.pays_to_keep_left(products) == (products == 1000)
    expect on_right.pays_to_keep_right(products) == (products == 1000)
  }
}

fn small_entries(count: Size) -> List<Int> { List.filled_by(count, i => i % 201 - 100) }

test "keeping pays for short rows of bytes, which multiply would transform" {
  (xs, ys) = (small_entries(5000 * 8).map(x => i8(x)), small_entries(8).map(y => i8(y)))
  expect_keeping_pays(View.row_major(xs, 5000, 8), View.column_major(ys, 8, 1))
}

test "keeping pays for every third entry of a buffer of Ints" {
  (depth, columns): (Size, Size) = each((8, 1), (32, 8))
  (xs, ys) = (small_entries(3 * 5000 * depth), small_entries(depth * columns))
  layout = Layout { rows: 5000, columns: depth, row_stride: 3 * depth, column_stride: 3 }
  expect_keeping_pays(View.strided(xs, layout), View.column_major(ys, depth, columns))
}

test "keeping pays for a few long rows of Ints that are stored by columns" {
  xs = small_entries(400_000)
  expect_keeping_pays(View.column_major(xs, 4, 100_000), View.column_major(xs, 100_000, 4))
}

type Length = Int where 8 <= it <= 40
type Gap = Int where 3 <= it <= 9
type Few = Int where 1 <= it <= 4

// A kept operand is read as dense bytes or words, however it was stored.
fn expect_gaps_count<T: Entry>(entry: T, layout: Layout, columns: Size) {
  storage = List.filled(9 * layout.rows * layout.columns, entry)
  partner = View.column_major(storage[..layout.columns * columns], layout.columns, columns)
  expect_keeping_pays(View.strided(storage, layout), partner)
}

test "keeping a large matrix with gaps between its entries pays, whatever its type and order" (
  depth: Length,
  gap: Gap,
  columns: Few,
) {
  by_rows = Layout { rows: 300, columns: depth, row_stride: gap * depth, column_stride: gap }
  layout = each(
    by_rows,
    Layout { ..by_rows, row_stride: gap, column_stride: gap * 300 },
    Layout { ..by_rows, column_stride: -gap, offset: gap * (depth - 1) },
  )
  expect_gaps_count(i8(100), layout, columns)
  expect_gaps_count(u16(100), layout, columns)
  expect_gaps_count(100, layout, columns)
}

test "keeping a large matrix of small numbers in a wide type pays, in any layout" (
  length: Length,
  arrangement: Arrangement,
) {
  (rows, depth): (Size, Size) = each((600, length), (length, 600))
  (matrix, vector) = (filled(rows, depth, 100), filled(depth, 1, 100))
  expect_keeping_pays(store(matrix, arrangement, 0, x => x).view(), vector.view())
  expect_keeping_pays(store(matrix, arrangement, i32(0), x => i32(x)).view(), vector.view())
}

test "keeping pays on neither side of a tiny product" {
  n: Size = each(2, 4)
  plan = plan_for(n, n, n)
  expect not plan.pays_to_keep_left(1_000_000) and not plan.pays_to_keep_right(1_000_000)
}

test "the advice takes any strides, and entries that are only accepted after a second scan" {
  wild = each(Int.min_value(), Int.max_value(), 0)
  (xs, ys) = (List.filled(2000, 1 << 50), List.filled(2000, i8(1)))
  row = View.strided(xs, Layout { rows: 1, columns: 2000, row_stride: wild, column_stride: 1 })
  repeated = Layout { rows: 2000, columns: 1 << 30, row_stride: 1, column_stride: 0 }
  expect not panels.plan(row, View.strided(ys, repeated)).pays_to_keep_left(1)
  expect not panels.plan(row, View.row_major(ys, 2000, 1)).pays_to_keep_right(1)
  expect not panels.plan(row.block(0, 0, 0, 2000), row.transposed()).pays_to_keep_right(1000)
}

test "the accumulator follows the entries, and not their type" {
  expect plan_for(2, 2, 2, 32_767).accumulator == :bits32

  lowest = [i16.min_value(); 4]
  view = View.row_major(lowest, 2, 2)
  expect panels.plan(view, view).accumulator == :bits64
}
