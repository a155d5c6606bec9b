# Reviews

## 2027-01-09, of f9b524f

**No bug was found.**

### What was tried
- About 78,000 random requests, against three loops and a model of the five steps, in optimized builds
  with and without AVX-512, on 1, 4 and 7 threads. Each went through the plain, kept and scaled calls,
  and through the kept ones again after replacements that widened, narrowed or zeroed a row or column.
  They covered all seven entry types, sides from 0 to 300,001 around each block's edge, negative, zero,
  overlapping and extreme strides, storage with none to spare, and entries, zero points and biases at the
  digit and 64-bit limits. Every answer, range and decision to refuse agreed, and nothing panicked.
- Times for about 1,700 shapes, layouts and types, by each route, kept and scaled. `multiply` was at
  worst about five times slower than the other route, as README.md allows.
- Row numbers at both ends of Int, threads sharing an operand and its copy from before a replacement,
  and README.md's three examples from a project that added the package.
- Slips put into a scratch copy: a wrong product for just one pair of entry types, a replacement that
  skips a slab, and a scaled product that skips a strip. Each broke a proof. The last two are in the loops
  that `stet prove` lists as "Not proved, since this program doesn't build their code".

### Known gaps, for the owner to decide
README.md or NOTES.md names each of these. Times are for four cores, and the table is 100,000 × 256 i8,
which takes 1.9 ms to pack and 0.15 ms to query.
1. **One huge row slows a table for good, even once it's replaced.** Put in a row of Int's greatest
   value, as a caller might to mark a deleted vector, and then put bytes back. Every query then takes
   11 ms, which is about 70 times as long, and six times as long as packing afresh. After a row of 1,000s
   it's three times as long. The only way back is to pack the unpacked table again, which the ticket
   wanted callers not to have to hold.
2. **A replacement that outgrows the panels takes time by the number of rows,** though the ticket says
   that it shouldn't (NOTES.md's open question). The first 1,000 takes 6 ms, and 90 ms with 1,000,000
   rows. Int's greatest value takes 30 ms and 700 ms. It needs no change of type: an i8 table of 0 to 99,
   kept on the right, takes 3 to 5 ms for its first negative entry.
3. **One accepted replacement can get a whole query refused.** Keep [1, 2], [3, 4], and replace row 1 with
   [2^63 − 1, 0]. By the column [0], [1] it's refused as `:could_overflow`, though the product is [2], [0].
4. **A product that's too large for memory ends the caller's program.** 2^20 × 1 by 1 × 2^20 stops with
   "The program ran out of memory", and isn't refused. That matters if shapes come from outside.
5. **An empty product may still read all of its other operand.** 1,000,000 × 1,000,000 sliding windows
   over 2,000,000 i32s, by a 1,000,000 × 0 matrix, take 15 s to give no entries.
