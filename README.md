# panels

Exact, fast products of integer matrices, as a Stet package. It repacks operands into the narrow
panels that its vector kernel wants, skips that for thin or tiny products, and lets you keep a packed
operand for later calls, and replace its vectors one at a time. A product that could overflow is
refused. A scaled product gives narrow entries back, ready for a quantized network's next layer.

Add it to your project with `stet add PATH/TO/THIS/FOLDER local/panels`.

```stet
import local/panels { View }

fn main() {
  weights: List<i8> = [1, 2, 3, 4, 5, 6]
  a = View.row_major(weights, 2, 3)

  // A view borrows its entries, so transposing it copies nothing.
  product = panels.multiply(a, a.transposed())
  Console.print("{product.entries}")  // [14, 32, 32, 77]

  // Pack once, and multiply many times. The other operand may have another type.
  packed = panels.pack_left(a)
  for input in [[1, 0, 0], [100_000, 1, -1]] {
    output = panels.multiply_packed_left(packed, View.column_major(input, 3, 1))
    Console.print("{output.entries}")  // [1, 4], and then [99999, 399999]
  }
}
```

demo/main.stet is a longer example: `stet build demo/main.stet -o tmp/demo && tmp/demo`.

## Calls

Entries may be i8, u8, i16, u16, i32, u32 or Int. A plain product is a `Matrix` of Ints, with
`rows`, `columns`, row-major `entries`, `at(row, column)`, and `view()` to use it as an operand.

| Call | What it does |
|-|-|
| `View.row_major(entries, rows, columns)`, `View.column_major(…)` | Borrows a dense matrix |
| `View.strided(entries, Layout { rows, columns, row_stride, column_stride, offset })` | Borrows any layout. A stride may be negative or zero |
| `view.transposed()`, `view.block(top, left, rows, columns)` | Makes another view of the same entries |
| `multiply(left, right)` | Multiplies by the route that looks cheaper. To choose, add `:direct` or `:packed` |
| `pack_left(view)`, `pack_right(view)` | Packs an operand to keep. It's a copy, which threads can share |
| `multiply_packed_left(packed, view)`, `multiply_packed_right(view, packed)`, `multiply_packed(left, right)` | Multiplies kept operands, always by the kernel |
| `packed.replace_row(i, view)`, `packed.replace_column(j, view)` | Replaces a row of a kept left operand, or a column of a kept right one |
| `packed.shrink_to_fit()` | Makes a kept operand as small and fast as if its entries had just been packed |
| `packed.rows()`, `packed.columns()`, `packed.summary()` | Gives a kept operand's shape, or its shape and range |
| `multiply_scaled<T>(left, right, settings)` | Makes a scaled product, which is a `Matrix<T>` |
| `multiply_scaled_packed_left<T>(…)`, `multiply_scaled_packed_right<T>(…)`, `multiply_scaled_packed<T>(…)` | The same, with kept operands. One kept operand serves plain products and any settings |
| `plan(left, right)` | Gives the `accumulator`, the `route()`, and `pays_to_keep_left(n)` and `pays_to_keep_right(n)` for n such products |

Making a view fails with a `BadView` if it doesn't fit its storage. A plain product fails with a
`Refusal`:
- `:shapes_differ`: the left operand's columns don't match the right one's rows.
- `:could_overflow`: judging by each operand's least and greatest entry, a sum could exceed 64 bits.
- `:too_large`: the product has over 2^48 entries, which no list can hold. Running out of memory
  below that isn't a refusal, and ends the program as it would anywhere.

A product with no rows or no columns reads neither operand, so it answers at once.

## Replacing a row or a column

```stet
import local/panels { View }

fn main() {
  vectors: List<i8> = [1, 2, 3, 4, 5, 6, -9, 0, 9]
  var table = panels.pack_left(View.row_major(vectors, 3, 3))
  query = View.column_major([1, 0, 1], 3, 1)
  Console.print("{panels.multiply_packed_left(table, query).entries}")  // [4, 10, 0]

  // The new entries are copied, and may have any layout and entry type.
  table.replace_row(1, View.row_major([7, -8, 2], 1, 3))
  Console.print("{panels.multiply_packed_left(table, query).entries}")  // [4, 9, 0]
}
```

The view is 1 × depth for a row, and depth × 1 for a column. Later products and their refusals go by
the new entries alone. A replacement that's refused changes nothing, and fails with a `BadReplacement`:
- `:outside_operand`: the operand has no such row or column. They're counted from 0.
- `:wrong_shape`: it has, but the view has the wrong shape.

The change is made in place. In a table of 100,000 × 256 bytes, on either side, it takes about 0.25 µs,
where packing the table takes 1 ms. These things cost more:
- **Entries that outgrow the panels have the whole operand packed again,** as the first 1,000 in a table
  of bytes does, or the first entry that isn't zero in a table of zeros. That takes about 7 ms in that
  table, and holds the old panels and the new ones at once. It happens at most six times unless
  you shrink the operand, since panels never get narrower by themselves.
- So products keep the speed and memory of the widest entries that the operand has held. In that
  table a query takes about three times as long after a 1,000, even once it's gone. After Int's greatest
  value it takes 70 times as long or more, and the table takes eight times the memory.
- After a replacement, `summary()` reads the whole operand to find its range, in 2 ms there. So does a
  product that might overflow, judging by all that the operand has held. `rows()` and `columns()` don't.

**Call `shrink_to_fit()` once the wide entries are gone,** if they aren't about to come back. It leaves a
kept operand, on either side, just as if its entries had been packed afresh, which ends those last two
costs. It's never refused, and changes no entry, shape, product or refusal. You can go on replacing.

Don't call it after every replacement. It reads the whole operand, and if narrower panels will do, it
packs them while it still holds the old ones. In that table it takes about 70 ms after Int's greatest
value. The old panels' memory is then free for the program to reuse, though the system may still count it.

## Scaled products

Here are two layers in a row. The first one's bytes are the second one's operand, with no copy.

```stet
import local/panels { Scale, Scaling, View }

fn main() {
  weights: List<i8> = [1, 2, 3, 4, 5, 6]
  pixels: List<u8> = [128, 130, 255, 129, 126, 255, 138, 108, 128]
  kept = panels.pack_left(View.row_major(weights, 2, 3))
  first = Scaling {
    right_zero: 128,
    bias: :per_row([10, -20]),
    scale: :per_row([Scale { multiplier: 1, shift: 1 }, Scale { multiplier: 3, shift: 2 }]),
    output_zero: 100,
  }

  hidden = panels.multiply_scaled_packed_left<u8>(kept, View.row_major(pixels, 3, 3), first)
  Console.print("{hidden.entries.map(byte => Int(byte))}")  // [121, 74, 255, 134, 0, 255]

  // The first layer's output zero point is the second one's right zero point.
  difference: List<i8> = [1, -1]
  second = Scaling { right_zero: 100 }
  output = panels.multiply_scaled<i8>(View.row_major(difference, 1, 2), hidden.view(), second)
  Console.print("{output.entries}")  // [-13, 74, 0]
}
```

| Field of `Scaling` | Values | If left out |
|-|-|-|
| `left_zero`, `right_zero`, `output_zero` | Any Int | 0 |
| `bias` | Ints, as `:all(n)`, `:per_row(list)` or `:per_column(list)` | 0 |
| `scale` | `Scale { multiplier, shift }`, in the same three ways. A multiplier is from 0 to 2^31 − 1, and a shift from 0 to 62 | 1, with shift 0 |
| `least`, `greatest` | The bounds, which have to be inside the output type | The output type's own |

Rows and columns are the product's. Each entry is found by five steps, with no limit on any number:
1. Add up (left entry − `left_zero`) × (right entry − `right_zero`) over the depth.
2. Add the bias.
3. Multiply by the multiplier, and divide by 2^shift.
4. Round to the nearest integer. A tie goes to the even one.
5. Add `output_zero`, and clamp to the bounds.

A scaled product fails with a `ScaledRefusal`, which is the first of these that applies:
- `:shapes_differ` or `:too_large`, as for a plain product.
- `:bad_settings`: a list has the wrong length, a multiplier or shift is out of range, or the bounds
  are reversed or outside the output type. That holds even for an empty product.
- `:could_overflow`: the plain product would be refused for that, or would be if the zero points were
  taken from the operands' entries. An empty product never is, and bias and scale never count.

## How it works

1. The operands' ranges decide whether sums need 32 or 64 bits (src/accumulator.stet). A narrow
   type's own range often settles that, and otherwise a scan finds the actual one. Only the actual
   ranges can refuse a request (src/request.stet).
2. A cost estimate picks the route (src/cost.stet). The direct one reads the views where they lie
   (src/direct.stet), and keeps a right operand of up to 8 × 8 in registers (src/transform.stet). It
   takes a very deep or wide product a part at a time (src/direct_parts.stet).
3. Packing transposes or interleaves an operand into panels of 16 rows, a cache-sized block at a time,
   and pads the edges with zeros (src/pack.stet). If both operands' ranges fit in a byte, a 32-bit lane
   holds four entries. Otherwise it holds two 16-bit digits: bytes are widened, and larger entries
   are split into as many digits as their range needs. Entries of 17 to 26 bits are cut in halves
   for Karatsuba's method (src/passes.stet).
4. The kernel adds up tiles of 8 × 32 in 32-bit lanes (src/tile.stet), and empties them into the
   64-bit product before they could overflow (src/kernel.stet). A right operand of up to 32 × 32
   (src/small.stet), and a single vector of bytes by kept bytes (src/vector.stet), have leaner ones.
5. Large products are shared among the cores, on either route. Packed ones are shared by rows, by
   columns or by depth (src/schedule.stet). A short, wide one such as 64 × 200 × 500,000 is cut into
   bands of as few as 8 rows.
6. A scaled product starts from the plain sums. It takes the zero points off by the operands' row and
   column sums (src/center.stet), and scales in vector lanes (src/narrow.stet). From 262,144 entries
   on, it's cut along its longer side, and each core holds the sums for just one piece at a time
   (src/scaled_schedule.stet). A piece has about 32,768 entries, or 64 rows or columns if that's more.
   A very deep one with a kept operand holds all of its sums instead, where that takes less memory.
7. A replacement packs the new row by itself, and copies its lanes over the old row's (src/replace.stet).
   A kept operand has bounds on its entries, which only grow until it's shrunk. Its entries are read back
   from the panels (src/unpack.stet) only to widen or narrow those, or to find its actual range.

These shapes still leave cores idle:
- A packed product whose depth is under four times its rows is shared by rows alone. With under 32
  rows it gets one core for each 8. With under 262,144 entries it gets one for each 64, or for each
  1,024 if its right operand is at most 32 × 32.
- Rows that don't divide evenly leave some cores idle at the end. The worst case from 32 rows on is
  40, whose five bands take as long as eight would.
- Bands are sized for four cores, so a wide product of under 512 rows may leave any others idle.
- A product that has at most 192 rows and 192 columns may get fewer than four cores, unless it's over
  6,144 deep. A single dot product gets one, and so does the direct path's transposed copy.

A kept operand suits any partner. It takes 1 byte an entry if its range fits in an i8 or a u8, and
otherwise 2 bytes for each digit. Entries that were replaced count toward that, until it's shrunk. Its
rows (on the right, its columns) are rounded up to 16, so a lone vector is a poor thing to pack. Very
short ones take up to about 8 bytes more each.

A view whose rows overlap can be far larger than its storage. Packing one may copy every entry that
it shows, and `range()` may read every one. `range()` can't take 2^63 entries or more, and panics.

## Working memory

This is what any call holds beyond its operands and result, plain or scaled, kept or not, on four cores.
The cores' scratch and the allocator's slack add up to about 15 MB.
- **The packed route may hold a packed copy of one operand.** That can be a kept one, if its partner
  needs it in another format.
- **A short, wide product goes through its columns in batches,** and holds about 4 or 8 MB for one batch.
  Any larger copy is of the short operand. Short means up to 448 rows.
- **A very deep product's memory stops growing with its depth,** even for sliding windows, whose rows
  overlap in the storage. Once the copy would be over 32 MB, it holds 16 partial products and 8 to
  32 KB for each column instead, if that's less. At 512 × 512, any call takes under 200 MB at any depth.
- A large scaled product lets its copy grow by up to 96 KB a column more first. After that, one with a kept
  operand is made whole, as the plain one is. Otherwise each core makes its piece as a product of its own.
- **The direct route may copy its thinner operand, but only 4 MB at a time.** It may hold a product twice,
  unless it's a wide one of over 8 MB. If you name that route for over 1,024 rows and columns, its copies
  and batches may be larger, at up to 8 KB for each row or column of the thinner operand.

## Speed

`stet build bench/main.stet -o tmp/bench && tmp/bench` times every route, and bench/load.stet times
a mixed load. These are rough times in milliseconds, from a shared Xeon with AVX-512, on one core
unless it says otherwise. Built without AVX-512, large products take about twice as long there.

| Rows × depth × columns | Entries | Three loops | `multiply` | Left kept | `multiply`, 4 cores |
|-|-|-:|-:|-:|-:|
| 1024 × 1024 × 1024 | i8 | 520 | 6.0 | 5.8 | 2.4 |
| 1024 × 1024 × 1024 | i16 | 810 | 19 | 19 | 6.5 |
| 1024 × 1024 × 1024 | 24 bits, in i32 | 1200 | 34 | 33 | 13 |
| 1024 × 1024 × 8 | i8 | 3.6 | 0.17 | 0.046 | 0.065 |
| 1024 × 1024 × 1 | i8 | 0.67 | 0.059 | 0.012 | 0.020 |
| 1024 × 1024 × 1 | 8 bits, in Int | 0.91 | 0.78 | 0.012 | 0.20 |

A 4 × 4 product of i16 takes about 0.07 µs, and a 32 × 32 one about 1 µs. A product with a kept
operand takes at least 0.4 µs, so don't keep tiny ones. Two i8 matrices of 16,384 × 16,384 take
8 s on four cores, and 2.9 GB in all.

A short, wide product still takes longer than its transpose. Cores can only share it by rows, so they
pass the packed right operand or pieces of the product between them. These are milliseconds on four
cores of a shared EPYC, for i8 by rows times u8 by columns:

| Rows × depth × columns | `multiply`, or left kept | Right kept | The transposed product |
|-|-:|-:|-:|
| 64 × 200 × 500,000 | 23 | 17 | 12 |
| 64 × 147 × 50,176 | 2.0 | 1.2 | 0.9 |
| 32 × 27 × 1,000,000 | 13 | 10 | 10 |

bench/scaled.stet times scaled products beside plain ones. These are for the same entries and cores,
with u8 out, both operands' zero points, and a bias and a scale for each column:

| Rows × depth × columns | Plain | Scaled | Plain, both kept | Scaled, both kept |
|-|-:|-:|-:|-:|
| 64 × 200 × 500,000 | 23 | 15 | 17 | 14 |
| 32 × 27 × 1,000,000 | 13 | 10 | 10 | 10 |
| 2048 × 2048 × 512 | 1.3 | 1.5 | 1.2 | 1.3 |

Each takes about 5 MB beyond its operands and result. Scaling costs more beside a product that's small
or has very few columns: 256 × 256 × 256 takes about twice as long as the plain one, and
4,000,000 × 3 × 3 or 1024 × 1024 × 1 three or four times. Sums or biases of over 32 bits may add a
quarter. Built without AVX-512, those can bring 32 × 27 × 1,000,000 to 1.7 times the plain product.

The choice of route was fitted to one core of that machine. For thin or strided operands it may pick
a route that's several times slower than the other.

The advice on keeping (src/keeping.stet) counts all that `multiply` does to an operand on each call
and a kept product doesn't: scanning its range, and reading it at its own entry width and strides, by
whichever route and kernel `multiply` would take. It has these limits, so if it matters, time both ways:
- It's an estimate for one core, and for operands that fit in the cache. Where one way is under about
  three times as fast as the other, it may name the slower.
- It's always no for fewer than two products, for empty ones, and for tiny ones, which `multiply` does
  in about 0.5 µs or less. Kept bytes by a single vector can be five times as fast even then.
- It's about keeping one operand, and not both. It's for partners like the one that you planned with.

## What's proved, and what's tested

These are proved for every entry type, shape, layout and route. They're about calls that return or are
refused. That a call never panics or hangs is only tested.
- **Every plain product equals the three-loop result,** worked out with no limit on its sums. So no padding
  or neighboring storage gets into it. That holds for `multiply` and the three calls on kept operands.
- **A plain product is refused exactly when the shapes differ, it's too large, or it could overflow.**
  Overflow is judged by the operands' least and greatest entries, so a product whose own sums would fit
  can still be refused. `plan` refuses the same requests, and names the narrowest accumulator for those
  entries.
- **A plain product is always refused if three loops would overflow 64 bits on it,** even partway. It's
  never refused for overflow if its depth times each operand's largest magnitude fits in 64 bits. A
  scaled product still can be, because of its zero points.
- **A kept operand gives the same products and refusals as `multiply`,** whatever layout or entry type
  it came from, and `summary()` gives its shape and range. After any number of replacements, all of
  those go by the entries that it has then.
- **A replacement puts the view's entries in that row or column, and changes no other entry,** nor the
  shape. So the other rows or columns of a plain product stay the same, unless the new entries are so
  large that the whole product is refused.
- **A replacement is refused exactly when there's no such row or column, or else the view's shape is
  wrong.** It says which, and changes nothing.
- **Shrinking changes no entry, nor the shape,** and so no product or refusal. It leaves the operand
  with the kind of panels, and the bounds, that packing its entries would give.
- **Every scaled entry is exactly what the five steps give,** for each output type and all four calls.
  So it's rounded once, to the nearest integer or on a tie the even one, never wraps, and lies within
  the bounds. With no settings and Ints out, it's the plain product's entry.
- **A scaled product is refused exactly when one of the four reasons under "Scaled products" applies,**
  and it gives the first of them.
- **Scaled answers and refusals go by the operands' numbers alone,** and so not by their layout, their
  entry type or what was kept.
- **A view shows the entries that you asked for,** and is refused exactly when it doesn't fit. That
  covers `strided`, `row_major`, `column_major`, `transposed` and `block`, and what `at`, `list` and
  `range` return. No view's entries lie outside its storage.
- **`plan` never says that keeping an operand pays for fewer than two products.** If it says so for some
  number of them, it does for any more. Whether it really pays is only tested.
- **Tiny products skip most of the cost estimate,** and still take the route that it would pick.

The main claims are in panels.stet, proved.stet and src/view.stet.
To check what they say, read `Matrix.is_product` (src/matrix.stet), `refusal_for`
(src/request.stet), `holds_extremes` (src/accumulator.stet), `View.grid` (src/view.stet),
`Layout.position` (src/layout.stet), `actual` (panels.stet) and src/grid.stet. For scaled products, add
`Matrix.is_scaled_product`, src/steps.stet and `scaled_refusal_for` (src/scaled_request.stet). The other
claims, the lemmas in src/proofs/ and the modules that say that they aren't compiled are steps toward
these. Your own claims can use `is_product`, `is_scaled_product`, and the `grid()` of a view or a kept
operand, which is its matrix of numbers.

Only tested:
- **That a call returns.** The proofs don't rule out a panic or an endless loop. Indexes and sums that
  aren't proved are checked at run time, so a slip there would panic, and not give a wrong answer. The
  tests try every route and entry type, generated shapes and strides with no storage to spare, and sums
  on both sides of the 32-bit and 64-bit limits.
- **The machine code.** The proofs are about the source, and take it that a parallel loop gives a plain
  loop's result. test/optimized.sh compares large products with three loops on the real vector
  instructions, with several threads sharing a kept operand. test/scaled.sh does so for scaled ones,
  and test/replaced.sh checks products after replacements.
- That a refused replacement doesn't panic or read the view's entries, and that replacing a row or a
  column of the table above averages under a hundredth of the time to pack it (test/replaced.sh).
- That thin and tiny products go down the direct path, and when keeping an operand pays. Speed itself
  is only measured, by bench/.
- That a request whose shapes are wrong or too large, or whose settings are bad, is refused before any
  entry is read, and that an empty product reads none.
- That a shrunk operand is as small as a fresh one, and that a query of the table above then takes at most
  twice as long (test/replaced.sh).
- How much memory deep, thin, shallow, wide and scaled products take (test/memory.sh, and test/drawn.sh
  for drawn ones by every call), that wide ones keep the cores busy, and that the three scaled ones above
  take at most 1.5 times as long as plain ones (test/cores.sh).
- Which `BadView` a refused view gives, and what a kept operand's `rows()` and `columns()` return.
