// Packs one matrix, and multiplies it by several others. The matrix is a Hadamard transform, which
// finds the square wave that's hidden in each noisy signal.

import panels { View }
import random { Rng }

const length = 256
const batch_size = 8

// The waves are +1 or -1 at each moment, and no two of them are alike.
fn wave(number: Int, moment: Int) -> Int {
  if u32(number & moment).count_ones() % 2 == 0 { 1 } else { -1 }
}

// Returns the signals one after another. The noise is up to five times as strong as the wave.
fn noisy_signals(edit rng: Rng, hidden: [Int]) -> List<i8> {
  List.filled_by(hidden.size * length, i => {
    i8(20 * wave(hidden[i / length], i % length) + rng.between(-100, 100))
  })
}

fn main() {
  entries = List.filled_by(length * length, i => i8(wave(i / length, i % length)))
  waves = View.row_major(entries, length, length)

  // The plan depends on the operands' shapes, layouts and ranges.
  for columns in [1, 64] {
    plan = panels.plan(waves, waves.block(0, 0, length, columns))
    Console.print("{length} x {length} by {length} x {columns}: {plan.route().name}")
  }

  // Pack once, and multiply many times.
  packed = panels.pack_left(waves)
  var rng = random.new(1)
  for _ in 0..3 {
    hidden = List.filled_by(batch_size, _ => rng.below(length))
    samples = noisy_signals(edit rng, hidden)

    // Transposing the view makes each signal a column, and copies nothing.
    signals = View.row_major(samples, batch_size, length).transposed()
    scores = panels.multiply_packed_left(packed, signals)

    found = List.filled_by(batch_size, signal => {
      column = scores.view().block(0, signal, length, 1).list()
      column.find_max_by(score => score) else panic("there's a score for each wave")
    })

    Console.print("hidden {hidden}\nfound  {found}")
  }

  // A product that could overflow is refused.
  huge = View.row_major([1 << 40], 1, 1)
  _ = panels.multiply(huge, huge) catch refusal { Console.print("2^40 squared: {refusal}") }
}
