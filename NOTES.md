# Notes

## Open questions
None.

## What must always hold
1. Every plain product equals the three-loop result, whichever path computes it.
2. Padding never leaks into a product, and nor does storage that lies between a view's entries.
3. No sum ever overflows: the accumulator is wide enough for the operands' actual ranges, or the
   request is refused.
4. A request isn't refused for its ranges if 64 bits are enough for them. For a scaled product, that's
   both with and without the zero points taken off. Bias and scale never count.
5. A packed operand gives the same answers whatever layout it came from, however often it's used.
6. A view never reaches outside the storage that it was given.
7. Keeping never pays for fewer than two products, and if it pays for some number of them, it pays
   for any more.
8. Every scaled entry is exactly what these steps give, with no limit on any number along the way: add
   up the products of the entries less their zero points, add the bias, multiply by the multiplier
   over 2^shift, round to the nearest integer (a tie to the even one), add the output zero point, and
   clamp. So it's rounded once, never wraps, and lies within the bounds.
9. Scaled answers and refusals don't depend on layout, operand type or what was kept.
10. Scaled products cost plain ones nothing: those answer and refuse as before, and are no slower.
11. A replacement changes no entry outside its row or column, and a refused one changes nothing.
12. After any replacements, a kept operand's products, refusals and `summary()` go by the entries that
    it has now, as if they had just been packed.
13. Callers who never replace anything get the same answers as before, and their products are no slower.
14. Shrinking changes no entry, shape, product or refusal.
15. What README.md says of a product's working memory is true of every call, plain or scaled, kept or not.

## Other rules
- The widest accumulator has 64 bits. There's no 128-bit one.
- An operand's "actual range" is its least and greatest entry. So a request is refused if some
  matrices with those ranges would overflow, even if these two happen not to.
- Bytes may stay bytes in the panels, unless their partner is wider.
- The choice of route is a rough estimate. It needn't be refitted, or count the cores.
- Any dimension may be zero. A product of depth zero is all zeros, and an empty view may have any
  strides and offset.
- A product with no rows or no columns reads neither operand, and nor does `plan` for one. Its shapes
  and settings are still checked.
- `row_major` and `column_major` need exactly rows × columns entries. For part of a larger buffer,
  slice it or use `strided`.
- If several refusals apply, the first of `:shapes_differ`, `:too_large` and `:could_overflow` is given.
  A scaled product's `:bad_settings` comes just before `:could_overflow`, and no operand is read first.
- Settings are bad even for an empty product, which is never refused for overflow.
- Either bound of a scaled product may be left out by itself. The output zero point may lie outside
  the bounds, and an operand's zero point outside its entry type.
- A scaled product of 262,144 entries or more never holds all of its 64-bit sums at once, though each
  core holds a piece of them. Only a very deep one may, where that takes less memory. With bytes in and
  out, 64 × 200 × 500,000 takes under 64 MB beyond its operands and result. On four cores, it,
  32 × 27 × 1,000,000 and 2048 × 2048 × 512 take at most half as long again as the plain product.
- A scaled product of 512 × 512 entries takes under 200 MB on four cores at any depth from 250,000 on,
  whatever its entries and whichever operands are kept.
- The advice on keeping counts all that `multiply` does to that operand on each call and a kept product
  doesn't, on either side. It needn't be right near the break-even point, and is no for tiny products.
- A large, wide packed product of 32 rows or more uses four cores, kept or not, and is held only once.
  It may take twice its transpose's time, and be a little slower on one core. Products stay row-major.
- A short, wide product's memory doesn't keep growing with its columns. With 1 to 64 rows of 27 bytes, it
  takes under 64 MB however many columns it has, with the left operand kept or not.
- `plan` reports the narrowest accumulator for the actual ranges. A product may use a wider one, if
  that saves scanning its operands.
- Packing never refuses. Whether a sum could overflow depends on the partner, so each product decides.
- A replacement is never refused for its entries either, even if they get later products refused. It's
  refused if there's no such row or column, as for a negative number, or else if the view isn't
  1 × depth for a row or depth × 1 for a column.
- A replacement's time goes by the row's length, unless it outgrows the panels, when it may pack the
  whole operand again. For 100,000 × 256 random bytes, on either side, it averages under a hundredth of
  the time of packing them again.
- Panels only get narrower when the caller asks to shrink them. That's never refused, and its time may go
  by the whole operand. The operand is then as small and as fast as if its entries had just been packed.
- After a replacement, `summary()` may read the whole operand, and so may a product that's near overflow.
- Packing may copy every entry that a view shows, even those that overlap or repeat in its storage,
  and `range()` may read every one. So may a scaled product, if the other operand has a zero point.
- A thin operand whose entries repeat, overlap or lie apart never makes memory keep growing with the
  depth, by any call. Adding up 500,000,000 bytes by a repeated 1 takes under 64 MB, plain or scaled.
- Callers can't add entry types of their own.
