// Times a mixed load: a kept matrix of bytes, large products of each width, images and tiny pairs.
// Name some loads to run only those. Each load prints a checksum, so that builds can be compared.

import panels { Layout, Matrix, View }
import random { Rng }

const side = 2048

fn main() {
  wanted = Env.args().map(arg => "{arg}")
  var total = 0s
  for load in Load.all {
    if not wanted.is_empty() and not wanted.has(load.name) { continue }

    var timer = Timer {}, rng = random.new(1)
    run(load, edit rng, edit timer)
    report(load.name, timer.elapsed, timer.checksum.hex(16))
    total += timer.elapsed
  }

  report("total", total, "")
}

type Load =
  | kept_1
  | kept_8
  | kept_64
  | kept_512
  | vectors
  | squares
  | gram
  | strided
  | bits_24
  | images
  | tiny_4
  | tiny_8
  | tiny_16
  | tiny_32

fn run(load: Load, edit rng: Rng, edit timer: Timer) {
  match load {
    :kept_1 => kept(edit rng, edit timer, 2000, 1)
    :kept_8 => kept(edit rng, edit timer, 2000, 8)
    :kept_64 => kept(edit rng, edit timer, 1000, 64)
    :kept_512 => kept(edit rng, edit timer, 100, 512)
    :vectors => not_kept(edit rng, edit timer, 1000, 1)
    :squares => not_kept(edit rng, edit timer, 10, side)
    :gram => gram(edit rng, edit timer)
    :strided => strided(edit rng, edit timer)
    :bits_24 => bits_24(edit rng, edit timer)
    :images => images(edit rng, edit timer)
    :tiny_4 => tiny(edit rng, edit timer, 4)
    :tiny_8 => tiny(edit rng, edit timer, 8)
    :tiny_16 => tiny(edit rng, edit timer, 16)
    :tiny_32 => tiny(edit rng, edit timer, 32)
  }
}

fn kept(edit rng: Rng, edit timer: Timer, batches: Size, vectors: Size) {
  weights = List.filled_by(side * side, _ => i8.wrap(rng.next()))
  start = Clock.monotonic()
  packed = panels.pack_left(View.row_major(weights, side, side))
  timer.elapsed += Clock.monotonic() - start

  for _ in 0..batches {
    input = rng.bytes(vectors * side)
    batch = View.row_major(input, vectors, side).transposed()
    timer.time(1, _ => panels.multiply_packed_left(packed, batch))
  }
}

fn not_kept(edit rng: Rng, edit timer: Timer, products: Size, columns: Size) {
  weights = List.filled_by(side * side, _ => i8.wrap(rng.next()))
  left = View.row_major(weights, side, side)
  for _ in 0..products {
    input = rng.bytes(side * columns)
    timer.time(1, _ => panels.multiply(left, View.row_major(input, side, columns)))
  }
}

fn gram(edit rng: Rng, edit timer: Timer) {
  entries = shorts(edit rng, 200_000 * 64)
  view = View.row_major(entries, 200_000, 64)
  timer.time(10, _ => panels.multiply(view.transposed(), view))
}

fn strided(edit rng: Rng, edit timer: Timer) {
  layout = Layout { rows: 1000, columns: 1000, row_stride: 2000, column_stride: 2 }
  for _ in 0..20 {
    (xs, ys) = (shorts(edit rng, 2_000_000), shorts(edit rng, 2_000_000))
    timer.time(1, _ => panels.multiply(View.strided(xs, layout), View.strided(ys, layout)))
  }
}

fn bits_24(edit rng: Rng, edit timer: Timer) {
  for _ in 0..20 {
    xs = List.filled_by(1_000_000, _ => i32.wrap(rng.next()) >> 8)
    ys = List.filled_by(1_000_000, _ => i32.wrap(rng.next()) >> 8)
    (left, right) = (View.row_major(xs, 1000, 1000), View.row_major(ys, 1000, 1000))
    timer.time(1, _ => panels.multiply(left, right))
  }
}

fn images(edit rng: Rng, edit timer: Timer) {
  colors = List.filled_by(9, _ => i16(rng.between(-128, 255)))
  for _ in 0..10 {
    pixels = rng.bytes(2_073_600 * 3)
    image = View.row_major(pixels, 2_073_600, 3)
    timer.time(1, _ => panels.multiply(image, View.row_major(colors, 3, 3)))
  }
}

// These are too quick to time singly, so they're drawn and timed a hundred at a time.
fn tiny(edit rng: Rng, edit timer: Timer, n: Size) {
  for _ in 0..1000 {
    (xs, ys) = (shorts(edit rng, 100 * n * n), shorts(edit rng, 100 * n * n))
    timer.time(100, i => {
      (left, right) = (xs.chunk(i, n * n), ys.chunk(i, n * n))
      panels.multiply(View.row_major(left, n, n), View.row_major(right, n, n))
    })
  }
}

fn shorts(edit rng: Rng, count: Size) -> List<i16> {
  List.filled_by(count, _ => i16.wrap(rng.next()))
}

// Counts the time in the package's calls, and not in drawing their inputs.
type Timer { elapsed: Duration = 0s, checksum: u64 = 0 }

// The checksum samples each product, so that reading it costs little beside computing it.
fn Timer.time<E>(edit self, calls: Size, product: fn(Int) -> Matrix fails E) fails E {
  start = Clock.monotonic()
  for i in 0..calls {
    entries = product(i).entries
    var at = 0
    while at < entries.size {
      @checksum = @checksum *% 31 +% u64.wrap(entries[at])
      at += 7 + at
    }
  }

  @elapsed += Clock.monotonic() - start
}

fn report(name: Str, elapsed: Duration, checksum: Str) {
  ms = (F64(elapsed.micros()) / 1000.0).to_fixed(1)
  Console.print("{name.pad_end(10)}{ms.pad_start(10)} ms  {checksum}")
}
