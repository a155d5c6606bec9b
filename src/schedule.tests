import random { Rng }
import ./format { Side }
import ./kept { keep }
import ./layout { Layout }
import ./view { View }
import /tests/support/model { ModestWidth, Width }

type Height = Int where 1 <= it <= 140
type Breadth = Int where 449 <= it <= 1100

// An operand of zeros never gets as far as a job.
type NonzeroWidth = ModestWidth where it != :zeros

fn draw(edit rng: Rng, rows: Size, columns: Size, width: Width) -> Matrix {
  var drawn = width.sample(edit rng, rows, columns)
  drawn.entries[0] = width.high
  drawn
}

// Takes the right operand transposed. With no memory to spare, a batch has only eight strips, so a
// small product has several.
fn expect_batches(xs: Matrix, ys: Matrix) {
  (left, right) = (xs.view(), ys.view())
  a = Summary { rows: xs.rows, columns: xs.columns, range: left.range() }
  b = Summary { rows: ys.columns, columns: ys.rows, range: right.range() }
  job = job_for(a, b, proof_only(left.grid()), proof_only(right.grid()))
  lefts = fill_all(left, job.left.format)
  expected = List.filled_by(xs.rows * ys.rows, n => {
    var sum = 0
    for k in 0..xs.columns { sum += xs.at(n / ys.rows, k) * ys.at(n % ys.rows, k) }
    sum
  })

  expect by_bands(job, lefts, right, 0) == expected
  expect by_columns(job, lefts, right, 0) == expected

  kept = keep(right, :right)
  expect by_bands(job, lefts, kept, 0) == expected
  expect by_columns(job, lefts, kept, 0) == expected
}

test "a wide product is the plain one, wherever its bands and batches end" (
  rows: Height,
  columns: Breadth,
  widths: (NonzeroWidth, NonzeroWidth),
  seed: u32,
) {
  var rng = random.new(seed)
  depth = Size(rng.between(1, 5))
  expect_batches(draw(edit rng, rows, depth, widths.0), draw(edit rng, columns, depth, widths.1))
}

test "a wide product's batches may span several slabs" {
  var rng = random.new(1)
  expect_batches(draw(edit rng, 9, 1030, :signed_words), draw(edit rng, 515, 1030, :signed_words))
}

test "from 32 rows on, a short product has a band for each of four cores" {
  rows: Size = each(32..=448)
  expect rows.ceil_div(band_rows(rows)) >= 4
}

// Says how a product of bytes would be shared, if these operands were ready.
fn sharing_of(rows: Size, depth: Size, columns: Size, ready: [Side] = []) -> Sharing {
  (one, range) = ([1], Range { low: 1, high: 1 })
  ones = Layout { rows, columns: depth, row_stride: 0, column_stride: 0 }
  (left, right) = (View.strided(one, ones), View.strided(one, Layout { ..ones, rows: columns }))
  (a, b) = (Summary { rows, columns: depth, range }, Summary { rows: depth, columns, range })
  job_for(a, b, proof_only(left.grid()), proof_only(right.grid()))
    .sharing(is_left_ready: ready.has(:left), is_right_ready: ready.has(:right))
}

test "a product is shared along whichever side has enough work" {
  expect sharing_of(1024, 1024, 1024) == :by_rows
  expect sharing_of(8, 1024, 1024) == :by_columns
  expect sharing_of(64, 200, 500_000) == :by_bands
  expect sharing_of(64, 200_000, 64) == :by_depth
}

test "a product is shared another way to avoid a large copy, unless that operand is ready" {
  expect sharing_of(512, 1 << 20, 512, [:left]) == :by_depth
  expect sharing_of(512, 1 << 20, 512, [:right]) == :by_rows
  expect sharing_of(256, 1 << 20, 512, [:right]) == :by_depth
  expect sharing_of(256, 1 << 20, 512, [:left]) == :by_columns
  expect sharing_of(8, 27, 16_000_000, [:left]) == :by_bands
  expect sharing_of(8, 27, 16_000_000, [:right]) == :by_rows
}
