# panels

This Stet package multiplies integer matrices exactly and quickly. It's for programs that multiply one
matrix by many others, such as a quantized network's weights or a table of vectors to search. It packs
the operands into the narrow panels that its vector kernel wants, and lets you keep a packed operand for
later calls. A product that could overflow is refused.

Add it to your project with `stet add PATH/TO/THIS/FOLDER local/panels`. To work on the package itself,
read [DESIGN.md](DESIGN.md).

## Multiplying, and keeping an operand

```stet
import local/panels { View }

fn main() {
  weights: List<i8> = [1, 2, 3, 4, 5, 6]
  a = View.row_major(weights, 2, 3)

  // A view borrows its entries, so transposing it copies nothing.
  product = panels.multiply(a, a.transposed())
  Console.print("{product.entries}")  // [14, 32, 32, 77]

  // Pack once, and multiply many times. The other operand may have another type.
  packed = panels.pack_left(a)
  for input in [[1, 0, 0], [100_000, 1, -1]] {
    output = panels.multiply_packed_left(packed, View.column_major(input, 3, 1))
    Console.print("{output.entries}")  // [1, 4], and then [99999, 399999]
  }
}
```

An operand is a `View`, which borrows entries of type i8, u8, i16, u16, i32, u32 or Int. You can't add
other types. The product is a `Matrix` of Ints, which has `rows`, `columns`, row-major `entries`,
`at(row, column)`, and `view()` to use it as an operand.

| Call | What it does |
|-|-|
| `View.row_major(entries, rows, columns)`, `View.column_major(…)` | Borrows exactly rows × columns entries |
| `View.strided(entries, Layout { rows, columns, row_stride, column_stride, offset })` | Borrows any layout. A stride may be negative or zero |
| `view.transposed()`, `view.block(top, left, rows, columns)` | Makes another view of the same entries |
| `multiply(left, right)` | Multiplies by the route that looks cheaper. To choose, add `:direct` or `:packed` |
| `pack_left(view)`, `pack_right(view)` | Packs a copy to keep, which suits any partner and which threads can share. It's never refused |
| `multiply_packed_left(packed, view)`, `multiply_packed_right(view, packed)`, `multiply_packed(left, right)` | Multiplies kept operands |
| `packed.rows()`, `packed.columns()`, `packed.summary()` | Gives a kept operand's shape, or its shape and range |
| `plan(left, right)` | Gives the `accumulator`, the `route()`, and `pays_to_keep_left(n)` and `pays_to_keep_right(n)` for n such products |

A product's *depth* is the number of the left operand's columns, and an operand's *range* runs from its
least entry to its greatest. Any dimension may be zero. A product of depth zero is all zeros, and one
with no rows or no columns reads neither operand.

Making a view fails with a `BadView` if it doesn't fit its storage. A product fails with a `Refusal`,
which is the first of these that applies:
- `:shapes_differ` means that the left operand's columns don't match the right one's rows.
- `:too_large` means that the product has over 2^48 entries, which no list can hold.
- `:could_overflow` means that some matrices with the operands' ranges would overflow a 64-bit sum, even
  if these two happen not to.

demo/main.stet is a longer example, which `stet build demo/main.stet -o tmp/demo && tmp/demo` runs.

## What's proved, and what's only tested

The compiler proves these for every entry type, shape, layout and route, of any call that returns or is
refused.
- **Every plain product equals the three-loop result,** worked out with no limit on its sums. So no
  padding or neighboring storage gets into it, whether or not the operands are kept.
- **Every scaled entry is exactly what the five steps below give.** So it's rounded once, never wraps,
  and lies within the bounds. With no settings and Ints out, it's the plain product's entry.
- **A product, plain or scaled, is refused exactly when this page says,** and for the first reason that
  applies. `plan` refuses what `multiply` does, and names the narrowest accumulator for the ranges.
- **A plain product is always refused if three loops would overflow on it,** even partway. It's never
  refused for overflow if its depth times each operand's largest magnitude fits in 64 bits.
- **Answers, refusals and `summary()` go by the numbers that the operands hold now,** and not by their
  layout, their entry type or what was kept.
- **A replacement changes just its row or column,** to the view's entries. It's refused exactly when this
  page says, and then changes nothing.
- **Shrinking changes no entry, nor the shape.** It leaves the kind of panels that packing the entries
  afresh would give.
- **A view shows the entries that you asked for,** and is refused exactly when it doesn't fit. None of its
  entries lies outside its storage.
- **`plan` never says that keeping pays for fewer than two products.** If it says so for some number of
  them, it does for any more.

The main claims are in panels.stet, proved.stet and src/view.stet. Your own claims can use
`is_product`, `is_scaled_product`, and the `grid()` of a view or a kept operand, which is its matrix of
numbers.

These are only tested:
- **Calls return, with no panic or endless loop.** An index or a sum that isn't proved is checked at run
  time, so a slip there would panic, and not give a wrong answer.
- **The machine code does what the source says.** The proofs take it that a parallel loop gives a plain
  loop's result. Scripts check large products on the real vector instructions and threads.
- **Memory and time are as this page says.** Tests check the working memory, the use of the cores, and
  the cost of scaling, replacing and querying a shrunk operand. They also check the choice of route, the
  advice on keeping, and that empty products and misshapen requests read no entries. The times
  themselves are only measured.
- A refused view gives the right `BadView`, refusals are shown in the right words, and a kept operand's
  `rows()` and `columns()` give its shape.

## Scaling a product

A scaled product gives narrow entries back, ready for a quantized network's next layer. Here are two
layers in a row, where the first one's bytes are the second one's operand.

```stet
import local/panels { Scale, Scaling, View }

fn main() {
  weights: List<i8> = [1, 2, 3, 4, 5, 6]
  pixels: List<u8> = [128, 130, 255, 129, 126, 255, 138, 108, 128]
  kept = panels.pack_left(View.row_major(weights, 2, 3))
  first = Scaling {
    right_zero: 128,
    bias: :per_row([10, -20]),
    scale: :per_row([Scale { multiplier: 1, shift: 1 }, Scale { multiplier: 3, shift: 2 }]),
    output_zero: 100,
  }

  hidden = panels.multiply_scaled_packed_left<u8>(kept, View.row_major(pixels, 3, 3), first)
  Console.print("{hidden.entries.map(byte => Int(byte))}")  // [121, 74, 255, 134, 0, 255]

  // The first layer's output zero point is the second one's right zero point.
  difference: List<i8> = [1, -1]
  second = Scaling { right_zero: 100 }
  output = panels.multiply_scaled<i8>(View.row_major(difference, 1, 2), hidden.view(), second)
  Console.print("{output.entries}")  // [-13, 74, 0]
}
```

Each of the four calls that multiply has a scaled form, which returns a `Matrix<T>`: `multiply_scaled<T>`,
`multiply_scaled_packed_left<T>`, `multiply_scaled_packed_right<T>` and `multiply_scaled_packed<T>`. One
kept operand serves plain products and any settings.

| Field of `Scaling` | Values | If left out |
|-|-|-|
| `left_zero`, `right_zero`, `output_zero` | Any Int | 0 |
| `bias` | Ints, as `:all(n)`, `:per_row(list)` or `:per_column(list)` | 0 |
| `scale` | `Scale { multiplier, shift }`, in the same three ways. A multiplier is from 0 to 2^31 − 1, and a shift from 0 to 62 | 1, with shift 0 |
| `least`, `greatest` | The bounds, which have to be inside the output type | That end of the output type |

Rows and columns are the product's. Each entry is found by five steps, with no limit on any number:
1. Add up (left entry − `left_zero`) × (right entry − `right_zero`) over the depth.
2. Add the bias.
3. Multiply by the multiplier, and divide by 2^shift.
4. Round to the nearest integer. A tie goes to the even one.
5. Add `output_zero`, and clamp to the bounds.

A scaled product fails with a `ScaledRefusal`, which is the first of these that applies:
- `:shapes_differ` and `:too_large` are as for a plain product.
- `:bad_settings` means that a list has the wrong length, a multiplier or shift is out of range, or the
  bounds are reversed or outside the output type. Even an empty product is refused for that.
- `:could_overflow` means that the plain product would be refused for that, or would be if the zero points
  were taken from the operands' entries. An empty product never is, and bias and scale never count.

## Replacing a row or a column

`replace_row` changes a row of a kept left operand in place, and `replace_column` does the same for a
column of a kept right one.

```stet
import local/panels { View }

fn main() {
  vectors: List<i8> = [1, 2, 3, 4, 5, 6, -9, 0, 9]
  var table = panels.pack_left(View.row_major(vectors, 3, 3))
  query = View.column_major([1, 0, 1], 3, 1)
  Console.print("{panels.multiply_packed_left(table, query).entries}")  // [4, 10, 0]

  // The new entries are copied, and may have any layout and entry type.
  table.replace_row(1, View.row_major([7, -8, 2], 1, 3))
  Console.print("{panels.multiply_packed_left(table, query).entries}")  // [4, 9, 0]
}
```

A replacement fails with a `BadReplacement`, which is the first of these that applies:
- `:outside_operand` means that there's no such row or column. They're counted from 0.
- `:wrong_shape` means that the view isn't 1 × depth for a row, or depth × 1 for a column.

It's never refused for its entries, though huge ones may get later products refused.

In a table of 100,000 × 256 bytes, a replacement takes about 0.25 µs, where packing the table takes 1 ms.
Two things cost more:
- **Entries that outgrow the panels have the whole operand packed again,** as the first 1,000 in a table
  of bytes does. That takes 7 ms there, and happens at most six times between shrinkings. The panels then
  stay wide, even once those entries are gone. A query takes about three times as long after a 1,000,
  and 70 times as long after Int's greatest value.
- **After a replacement, `summary()` reads the whole operand,** which takes 2 ms there. So does a product
  that might overflow, judging by all that the operand has held.

## Shrinking

`packed.shrink_to_fit()` makes a kept operand as small and fast as if its entries had just been packed.
It's never refused, and you can go on replacing afterward.

Call it once wide entries are gone for good, and not after every replacement. It reads the whole operand,
and may pack it again, which takes about 70 ms in that table after Int's greatest value. The old panels'
memory is then free for the program to reuse, though the system may still count it.

## Limits and costs

### Speed

These are rough times in milliseconds on a Xeon with AVX-512, on one core unless the column says
otherwise. Without AVX-512, large products take about twice as long.

| Rows × depth × columns | Entries | Three loops | `multiply` | Left kept | `multiply`, 4 cores |
|-|-|-:|-:|-:|-:|
| 1024 × 1024 × 1024 | i8 | 520 | 6.0 | 5.8 | 2.4 |
| 1024 × 1024 × 1024 | i16 | 810 | 19 | 19 | 6.5 |
| 1024 × 1024 × 1024 | 24 bits, in i32 | 1200 | 34 | 33 | 13 |
| 1024 × 1024 × 8 | i8 | 3.6 | 0.17 | 0.046 | 0.065 |
| 1024 × 1024 × 1 | i8 | 0.67 | 0.059 | 0.012 | 0.020 |
| 1024 × 1024 × 1 | 8 bits, in Int | 0.91 | 0.78 | 0.012 | 0.20 |

- A product with a kept operand takes at least 0.4 µs, and `multiply` does a 4 × 4 one in 0.07 µs. So
  don't keep tiny operands.
- Large products are shared among the cores. A short, wide one may take twice as long as its transpose,
  and one of under 32 rows may leave cores idle.
- Scaling adds little to a large product, but a small or narrow one may take up to four times as long.
- The choice of route is a rough estimate for one core. For thin or strided operands, it may pick one
  that's several times slower than the other.
- `plan`'s advice is an estimate for keeping one operand that fits in the cache, for partners like the one
  that you planned with. It may be wrong unless one way is about three times as fast, and it's always no
  for empty products and those of about 0.5 µs or less. If it matters, time both ways.

### Kept operands

A kept operand takes 1 byte an entry if its range fits in an i8 or a u8, and otherwise 2 bytes for each
signed 16-bit digit that it needs. Its rows (on the right, its columns) are rounded up to 16, so a lone vector
is a poor thing to pack, and very short ones take up to about 8 bytes more each. While it's being packed
again, it holds both its old panels and its new ones.

A view whose entries overlap or repeat can be far larger than its storage. Packing it may copy every entry
that it shows, and `range()` may read every one, and panics if there are 2^63 or more.

### Working memory

This is what any call holds on four cores, beyond its operands and result. Running out of memory isn't a
refusal, and ends the program as it would anywhere.
- **Every call** may take about 15 MB of scratch.
- **The packed route may hold a packed copy of one operand,** even a kept one if its partner needs it in
  another format. It holds a large, wide product only once.
- **A wide product of up to 448 rows goes through its columns in batches** of about 4 or 8 MiB, so any
  larger copy is of the short operand.
- **A very deep product's memory stops growing with its depth.** Once the copy would be over 32 MiB, it
  holds 16 partial products and 8 to 32 KiB for each column instead, if that's less. A large scaled one
  first lets the copy grow by up to 96 KiB a column more. At 512 × 512, any call takes under 200 MB at any
  depth.
- **A scaled product of 262,144 entries or more holds only a piece of its 64-bit sums on each core.** A
  very deep one with a kept operand holds them all instead, where that takes less memory.
- **The direct route may copy its thinner operand, but only 4 MiB at a time.** If you name that route for
  over 1,024 rows and columns, it may take up to 8 KiB for each of that operand's rows or columns. It may
  hold a product twice, unless it's a wide one of over 8 MiB.
