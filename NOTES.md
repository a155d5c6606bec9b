# Notes

## Open questions
None.

## What must always hold
1. Every plain product equals the three-loop result, whichever route computes it. So padding never
   leaks into it, and nor does storage that lies between a view's entries.
2. Every scaled entry is exactly what README.md's five steps give, with no limit on any number along
   the way. So it's rounded once, never wraps, and lies within the bounds.
3. No sum ever overflows, and a request is refused for overflow only if 64 bits aren't enough for its
   operands' actual ranges. For a scaled product, they have to be enough both with and without the zero
   points taken off. Bias and scale never count.
4. Answers, refusals and `summary()` go by the numbers that the operands hold now, and by nothing else:
   not by their layout or entry type, nor by whether they were kept, used, replaced or shrunk before.
5. A replacement changes no entry outside its row or column, and a refused one changes nothing.
   Shrinking changes no entry, nor the shape.
6. A view never reaches outside the storage that it was given.
7. Keeping never pays for fewer than two products, and if it pays for some number of them, it pays
   for any more.
8. Every call, plain or scaled, kept or not, keeps to README.md's account of working memory. So each of
   these takes under 64 MB beyond its operands and result:
   - 1 to 64 rows of 27 bytes by any number of columns, with the left operand kept or not.
   - 64 × 200 × 500,000, scaled, with bytes in and out.
   - The sum of 500,000,000 bytes by a repeated 1, plain or scaled.

## Other rules
- An empty view may have any strides and offset.
- A request that's refused for its shapes, its size or its settings reads no operand first.
- `plan` reads neither operand of an empty product. It reports the narrowest accumulator for the actual
  ranges, but a product may use a wider one if that saves scanning its operands.
- A scaled product's output zero point may lie outside its bounds, and an operand's zero point outside
  its entry type.
- A scaled product may read every entry that a view shows if the other operand has a zero point, even
  those that overlap or repeat in its storage.
- On four cores, scaled products of bytes of 64 × 200 × 500,000, 32 × 27 × 1,000,000 and
  2048 × 2048 × 512 take at most half as long again as the plain ones.
- A large, wide packed product of 32 rows or more uses four cores, kept or not. It may take twice its
  transpose's time, and be a little slower on one core.
- A replacement that doesn't outgrow the panels takes time by the row's length. For 100,000 × 256
  random bytes, on either side, it averages under a hundredth of the time of packing them again.
- The advice on keeping counts all that `multiply` does to that operand on each call and a kept product
  doesn't, on either side.
