# How the package works

This page is for whoever changes the package. README.md says what callers get, and NOTES.md has the
rules to keep.

## Words

The kernel multiplies rows by rows, so a right operand is transposed first. A packed operand's rows
therefore run along the product's depth, whichever side it's on.

| Word | What it is |
|-|-|
| Lane | 32 bits, which hold four bytes or two 16-bit digits from one row |
| Step | One lane from each of 16 rows, which fills a vector |
| Panel | 16 rows of a packed operand, stored as a run of up to 512 steps |
| Plane | A block's panels for one of its entries' digits |
| Block | Up to four panels in each plane, so 64 rows by 2,048 bytes or 1,024 wider entries. It's what is packed and multiplied at a time. The public `view.block` is unrelated, and returns a part |
| Strip | The blocks that have the same 64 rows, across the whole depth |
| Slab | The blocks that cover the same share of the depth, down all of the rows |
| Tile | The sums that the kernel holds in registers |
| Band | Some whole rows of a product, which one core writes. On the packed route it's a strip's rows, or as few as 8 of them |
| Piece | Some whole rows or whole columns of a product, which one core makes in a list of their own, to be copied into place |
| Batch | The columns of a wide product that are worked on together, so that memory doesn't grow with its width |
| Stretch | The share of the depth that the direct route takes at a time, so that memory doesn't grow with the depth |
| Partial sum | A whole product's sums over some of the slabs |
| Part | A view of a rectangle inside another view |
| Actual range | An operand's least and greatest entries |
| Loose range | A range that holds every entry and is cheap to find, such as a narrow type's own |
| Packed range | The range that a kept operand's panels are for, which is its loose range. It only grows, until the operand is shrunk |
| Bounds | The least and greatest entry that a scaled product is clamped to |

## The way of a product

1. **Admission.** Every product passes through `admit` (src/request.stet), and a scaled one has its settings
   checked on the way (src/scaled_request.stet). Loose ranges can accept a request, but only the actual ones
   can refuse it. The ranges also decide whether sums need 32 or 64 bits (src/accumulator.stet).
2. **The route.** A cost estimate picks it (src/cost.stet, src/routes.stet), unless an operand is kept. Tiny
   products skip most of the estimate.
3. **The direct route** reads the views where they lie (src/direct.stet), and keeps a right operand of up to
   8 × 8 in registers (src/transform.stet). It takes a very deep or wide product in stretches and batches
   (src/direct_schedule.stet).
4. **Packing** transposes or interleaves an operand into blocks, and pads the edges with zeros
   (src/pack.stet). Bytes stay bytes unless their partner is wider. Other entries are split into as many
   16-bit digits as their range needs, and those of 17 to 26 bits are cut in halves for Karatsuba's method
   (src/format.stet, src/passes.stet).
5. **The kernel** adds up tiles of 8 × 32 in 32-bit lanes (src/tile.stet), and empties them into the 64-bit
   product before they could overflow (src/kernel.stet). A right operand of up to 32 × 32 (src/small.stet),
   and a single vector of bytes by kept bytes (src/vector.stet), have leaner ones.
6. **Sharing.** src/schedule.stet chooses whether the cores share a packed product by rows, by columns, by
   bands or by depth. Each way has a file in src/schedule/.
7. **Scaling** starts from the plain sums. It takes the zero points off by the operands' row sums
   (src/center.stet, src/row_sums.stet), and scales in vector lanes (src/narrow.stet). A large product is cut
   into pieces along its longer side (src/scaled_schedule.stet). A piece's sums come from the kernel
   (src/schedule/strips.stet), or are a product of parts of the two views (src/piece.stet).

Views and kept operands share the trait `Operand` (src/operand.stet). src/kept.stet packs, replaces and
shrinks a kept one. A replacement packs the new row by itself, and copies its lanes over the old row's
(src/write_row.stet). Entries are read back from the panels (src/unpack.stet) only to widen or narrow
those, or to find the actual range.

Every limit on working memory is in src/memory.stet. The advice on keeping is in src/keeping.stet, which
follows the steps of the calls, and so has to change when they do.

## Proofs

To check what the main claims say, read `Matrix.is_product` (src/matrix.stet), `refusal_for`
(src/request.stet), `holds_extremes` (src/accumulator.stet), `View.grid` (src/view.stet), `Layout.position`
(src/layout.stet), `actual` (src/request.stet and panels.stet) and src/grid.stet. For scaled products, add
`Matrix.is_scaled_product`, src/steps.stet, `scaled_refusal_for` (src/scaled_request.stet) and
`holds_centered` (src/accumulator.stet). Keep these apart from the code that they check.

The other claims, the lemmas in src/proofs/ and the modules that say that they aren't compiled are steps
toward those. proofs/found/ is where `stet prove` saves the proofs that took a long search.

## Tests

`stet test` runs the .tests files, which do vector code a lane at a time and parallel loops in order.
`stet test --scripts` also runs the scripts in test/, a name that Stet fixes. Those only build and run the
programs in tests/, to see what takes an optimized build.

| Where | What's there |
|-|-|
| src/*.tests | Tests of one private module each |
| tests/*.tests | Tests of the package, as a caller sees it |
| tests/support/ | The slow models, and the helpers that tests and programs share |
| tests/optimized/ | Answers on the real instructions and threads (test/optimized.sh, test/scaled.sh, test/replaced.sh) |
| tests/memory/ | A module for each rule of working memory (test/memory.sh), and drawn products for every call (test/drawn.sh) |
| tests/cores/ | The use of the cores, and the time that scaling adds (test/cores.sh) |

## Speed

`stet build bench/main.stet -o tmp/bench && tmp/bench` times every route, and gave README.md's table.
bench/load.stet times a mixed load. The route's estimate was fitted to one core of that Xeon, where two i8
matrices of 16,384 × 16,384 take 8 s on four cores, and 2.9 GB in all.

A short, wide product takes longer than its transpose. Cores can only share it by rows, so they
pass the packed right operand or pieces of the product between them. These are milliseconds on four
cores of a shared EPYC, for i8 by rows times u8 by columns:

| Rows × depth × columns | `multiply`, or left kept | Right kept | The transposed product |
|-|-:|-:|-:|
| 64 × 200 × 500,000 | 23 | 17 | 12 |
| 64 × 147 × 50,176 | 2.0 | 1.2 | 0.9 |
| 32 × 27 × 1,000,000 | 13 | 10 | 10 |

bench/scaled.stet times scaled products beside plain ones. These are for the same entries and cores,
with u8 out, both operands' zero points, and a bias and a scale for each column:

| Rows × depth × columns | Plain | Scaled | Plain, both kept | Scaled, both kept |
|-|-:|-:|-:|-:|
| 64 × 200 × 500,000 | 23 | 15 | 17 | 14 |
| 32 × 27 × 1,000,000 | 13 | 10 | 10 | 10 |
| 2048 × 2048 × 512 | 1.3 | 1.5 | 1.2 | 1.3 |

Each takes about 5 MB beyond its operands and result. Scaling costs more beside a product that's small
or has very few columns: 256 × 256 × 256 takes about twice as long as the plain one, and
4,000,000 × 3 × 3 or 1024 × 1024 × 1 three or four times. Sums or biases of over 32 bits may add a
quarter. Built without AVX-512, those can bring 32 × 27 × 1,000,000 to 1.7 times the plain product.

These shapes still leave cores idle:
- A packed product whose depth is under four times its rows is shared by rows alone. With under 32
  rows it gets one core for each 8. With under 262,144 entries it gets one for each 64, or for each
  1,024 if its right operand is at most 32 × 32.
- Rows that don't divide evenly leave some cores idle at the end. The worst case from 32 rows on is
  40, whose five bands take as long as eight would.
- Bands are sized for four cores, so a wide product of under 512 rows may leave any others idle.
- A product that has at most 192 rows and 192 columns may get fewer than four cores, unless it's over
  6,144 deep. A single dot product gets one, and so does the direct path's transposed copy.
