# Reviews

## 2027-01-09, of f9b524f

**No bug was found.**

### What was tried
- About 78,000 random requests, against three loops and a model of the five steps, in optimized builds
  with and without AVX-512, on 1, 4 and 7 threads. Each went through the plain, kept and scaled calls,
  and through the kept ones again after replacements that widened, narrowed or zeroed a row or column.
  They covered all seven entry types, sides from 0 to 300,001 around each block's edge, negative, zero,
  overlapping and extreme strides, storage with none to spare, and entries, zero points and biases at the
  digit and 64-bit limits. Every answer, range and decision to refuse agreed, and nothing panicked.
- Times for about 1,700 shapes, layouts and types, by each route, kept and scaled. `multiply` was at
  worst about five times slower than the other route, as README.md allows.
- Row numbers at both ends of Int, threads sharing an operand and its copy from before a replacement,
  and README.md's three examples from a project that added the package.
- Slips put into a scratch copy: a wrong product for just one pair of entry types, a replacement that
  skips a slab, and a scaled product that skips a strip. Each broke a proof. The last two are in the loops
  that `stet prove` lists as "Not proved, since this program doesn't build their code".

### Known gaps, for the owner to decide
README.md or NOTES.md names each of these. Times are for four cores, and the table is 100,000 × 256 i8,
which takes 1.9 ms to pack and 0.15 ms to query.
1. **One huge row slows a table for good, even once it's replaced.** Put in a row of Int's greatest
   value, as a caller might to mark a deleted vector, and then put bytes back. Every query then takes
   11 ms, which is about 70 times as long, and six times as long as packing afresh. After a row of 1,000s
   it's three times as long. The only way back is to pack the unpacked table again, which the ticket
   wanted callers not to have to hold.
2. **A replacement that outgrows the panels takes time by the number of rows,** though the ticket says
   that it shouldn't (NOTES.md's open question). The first 1,000 takes 6 ms, and 90 ms with 1,000,000
   rows. Int's greatest value takes 30 ms and 700 ms. It needs no change of type: an i8 table of 0 to 99,
   kept on the right, takes 3 to 5 ms for its first negative entry.
3. **One accepted replacement can get a whole query refused.** Keep [1, 2], [3, 4], and replace row 1 with
   [2^63 − 1, 0]. By the column [0], [1] it's refused as `:could_overflow`, though the product is [2], [0].
4. **A product that's too large for memory ends the caller's program.** 2^20 × 1 by 1 × 2^20 stops with
   "The program ran out of memory", and isn't refused. That matters if shapes come from outside.
5. **An empty product may still read all of its other operand.** 1,000,000 × 1,000,000 sliding windows
   over 2,000,000 i32s, by a 1,000,000 × 0 matrix, take 15 s to give no entries.

## 2027-01-09, of 2814ac0

**One bug was found, in memory use.** No answer was wrong. This review looked where the last one didn't.

### Bug: a deep scaled product with a kept operand takes memory by its depth
- **Input.** For a depth d, make two lists of d + 512 entries. Entry k of the i8 weights is
  k mod 201 − 100, and of the i32 sound is 7919 k mod 16,000,001 − 8,000,000. View them as sliding windows,
  with both strides 1: the weights as 512 × d, and the sound as d × 512. Keep the weights by `pack_left`,
  and call `multiply_scaled_packed_left<Int>(kept, sound, Scaling {})`. The product takes 2 MB.
- **Right answer.** Some tens of MB more, at any depth. README.md says of a very deep product that "its
  memory stops growing with its depth, even for sliding windows". The plain call and the unkept scaled
  one, which give the same entries here, both keep to that.
- **What it did.** The entries are right, but it took 2 KB for each sample of sound. This is the peak
  memory in MB, on four cores, beyond the lists and the kept operand:

  | d | `multiply_scaled_packed_left` | The same, with 511 columns | `multiply_packed_left` | `multiply_scaled` |
  |-|-:|-:|-:|-:|
  | 250,000 | 527 | 43 | 43 | 146 |
  | 1,000,000 | 2,093 | 43 | 43 | 27 |
  | 4,000,000 | **8,356** | 42 | 42 | 28 |

  So 16 MB of sound costs 8 GB, which is four times the kept operand, and the call takes nearly twice as
  long as the plain one. A caller who runs out of memory isn't refused, but has their program ended.
- **The other two kept calls do it too.** With random 21-bit entries on both sides, 512 × 2^20 × 512 took
  3 GB more by each of the three scaled calls on kept operands, and under 50 MB by each of the three plain
  ones. With bytes on both sides, `multiply_scaled_packed_left` took over 500 MB, against under 40.

### What else was tried, and held
- Sizes past 2^32: a dot product of that depth, a 17,000,001 × 256 table by both routes, scaled, kept and
  with its last row replaced, and scaled products of 66,000 × 66,001 and 66,001 × 66,000.
- About 10,000 empty, oversized or planned requests and replacements, with sides up to 2^56. None panicked
  or took a second.
- "No slower than before": 288 timings of products and packing, on one core, against 416d86e from before
  the ticket. The median ratio was 1.00, and the worst 1.22.
- `plan`'s advice on keeping, against the clock, for about 18,000 products on one core. It cost over three
  times in 74 of 35,660 answers. In all but 12 of those, `multiply` takes 1.5 µs or less.
- Products and replacements from inside a caller's parallel loop, on 1, 2, 3, 4 and 64 threads.
- From an importing project: forging or editing a view, reaching into a kept operand, adding an entry
  type and clearing borrowed storage don't compile. A caller's claim with `is_product` and `grid()` proves.

### More gaps, for the owner to decide
The five above still stand, since the code hasn't changed.

6. **The direct route's copy can be large even if you don't name the route.** NOTES.md warns only those
   who do. Add up 500,000,000 u8s by `multiply(ones, column)`, where `ones` is a row that repeats one Int
   with strides of 0. That takes 4 GB more, where `:packed` or the transposed product takes under 1 MB.
7. **A kept operand with short rows takes more than README.md's "1 byte an entry".** 10,000,000 rows of
   1, 3 or 4 bytes all take 92 MB, which is 9, 3 and 2.3 bytes an entry. Rows of 16 take 1.3, and of 256, 1.02.
8. **Some short, wide products hold far more than README.md's "about 4 or 8 MB more".** With entries that
   fit in bytes, 8 × 27 × 16,000,000 holds over 500 MB beside its 1 GB product, where 6 or 9 rows hold about
   10 MB. README.md does also say that a packed copy of one operand may be held.
