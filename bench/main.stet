// Times each way to multiply, on square, tiny and thin shapes.

import panels { Entry, View }
import random

const shapes: List<(Size, Size, Size)> = [
  (2, 2, 2),
  (4, 4, 4),
  (6, 6, 6),
  (8, 8, 8),
  (12, 12, 12),
  (16, 16, 16),
  (24, 24, 24),
  (64, 64, 64),
  (256, 256, 256),
  (1024, 1024, 1024),
  (2048, 2048, 2048),
  (1, 1024, 1024),
  (2, 1024, 1024),
  (4, 1024, 1024),
  (8, 1024, 1024),
  (15, 1024, 1024),
  (1024, 1024, 1),
  (1024, 1024, 2),
  (1024, 1024, 4),
  (1024, 1024, 8),
  (1024, 1024, 15),
  (1, 100_000, 1),
  (8, 100_000, 8),
  (100_000, 3, 3),
  (512, 1, 512),
  (512, 4, 512),
  (64, 147, 50_176),
]

// The plain loops would take minutes on more multiply-adds than this.
const max_plain_work = 1 << 30

fn main() {
  time_shapes("i8", 7, entry => i8(entry))
  time_shapes("i16", 15, entry => i16(entry))
  time_shapes("i32, 24 bits", 23, entry => i32(entry))
  time_shapes("Int, 8 bits", 7, entry => entry)
}

fn time_shapes<T: Entry>(title: Str, bits: Int, convert: fn(Int) -> T) {
  print_row(title, ["plain us", "direct us", "packed us", "chosen us", "kept us", "route"])
  var rng = random.new(1)
  for (rows, depth, columns) in shapes {
    xs = List.filled_by(rows * depth, _ => convert(rng.between(-(1 << bits), (1 << bits) - 1)))
    ys = List.filled_by(depth * columns, _ => convert(rng.between(-(1 << bits), (1 << bits) - 1)))
    time_product(View.row_major(xs, rows, depth), View.row_major(ys, depth, columns))
  }

  Console.print("")
}

fn time_product<T: Entry>(left: View<T>, right: View<T>) {
  (rows, depth, columns) = (left.rows(), left.columns(), right.columns())
  expected = panels.multiply(left, right, :direct).entries
  plain = if rows * depth * columns > max_plain_work {
    "-"
  } else {
    best_time(expected, () => plain_product(left, right))
  }

  direct = best_time(expected, () => panels.multiply(left, right, :direct).entries)
  packed = best_time(expected, () => panels.multiply(left, right, :packed).entries)
  chosen = best_time(expected, () => panels.multiply(left, right).entries)

  // The larger operand is the one that's kept.
  kept = if rows >= columns {
    operand = panels.pack_left(left)
    best_time(expected, () => panels.multiply_packed_left(operand, right).entries)
  } else {
    operand = panels.pack_right(right)
    best_time(expected, () => panels.multiply_packed_right(left, operand).entries)
  }

  route = "{panels.plan(left, right).route().name}"
  print_row("{rows} x {depth} x {columns}", [plain, direct, packed, chosen, kept, route])
}

fn plain_product<T: Entry>(left: View<T>, right: View<T>) -> List<Int> {
  (depth, columns) = (left.columns(), right.columns())
  var entries = List<Int>()
  for i in 0..left.rows() {
    for j in 0..columns {
      var sum = 0
      for k in 0..depth {
        sum += left.storage[i * depth + k].int() * right.storage[k * columns + j].int()
      }

      entries.push(sum)
    }
  }

  entries
}

// Checks the answer, and returns the microseconds that a call took in the fastest of some batches.
fn best_time<E>(expected: [Int], product: fn() -> List<Int> fails E) -> Text fails E {
  began = Clock.monotonic()
  var best = F64.infinity(), calls = 1
  while not best.is_finite() or Clock.monotonic() - began < 100ms {
    start = Clock.monotonic()
    var entries = List<Int>()
    for _ in 0..calls { entries = product() }
    elapsed = Clock.monotonic() - start
    if entries != expected { panic("two ways to multiply disagree") }
    if elapsed < 2ms { calls *= 2 } else { best = min(best, F64(elapsed.micros()) / F64(calls)) }
  }

  best.to_fixed(2)
}

fn print_row(title: Str, cells: [Text]) {
  Console.print(title.pad_end(20) + cells.map(cell => cell.pad_start(12)).join(""))
}
