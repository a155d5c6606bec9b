# Notes

## Open questions
- SPEC.md doesn't say how wide the widest accumulator is. Here it's 64 bits, and a product's entries
  are Ints. Should there be a 128-bit one, for requests that are refused today?
- "The operands' actual ranges" is read as each operand's least and greatest entry. So a request is
  refused if some matrices with those ranges would overflow, even if these two happen not to.
- SPEC.md has packing widen narrow entries. Bytes are widened to 16 bits only for a partner that's
  wider than a byte. Between two operands of bytes the kernel's multiply widens them, which is twice
  as fast in half the memory. Is that within the spec's meaning?
- SPEC.md doesn't say how good the cost estimate has to be. It leaves out the range scan, the cost of
  packing strided entries and the number of cores, and README.md says what that can cost. Should it
  be refitted to count them?

## What must always hold
1. Every product equals the plain three-loop result, whichever path computes it.
2. Padding never leaks into a product, and nor does storage that lies between a view's entries.
3. No sum ever overflows: the accumulator is wide enough for the operands' actual ranges, or the
   request is refused.
4. A request isn't refused for its ranges if 64 bits are enough for them.
5. A packed operand gives the same answers whatever layout it came from, however often it's used.
6. A view never reaches outside the storage that it was given.

## Other rules
- Any dimension may be zero. A product of depth zero is all zeros, and an empty view may have any
  strides and offset.
- `row_major` and `column_major` need exactly rows × columns entries. For part of a larger buffer,
  slice it or use `strided`.
- If several refusals apply, the first of `:shapes_differ`, `:too_large` and `:could_overflow` is given.
- `plan` reports the narrowest accumulator for the actual ranges. A product may use a wider one, if
  that saves scanning its operands.
- Packing never refuses. Whether a sum could overflow depends on the partner, so each product decides.
- Packing copies every entry that a view shows, even those that overlap or repeat in its storage. A
  direct product may copy its thinner operand, which can be large if you name that route yourself.
- Callers can't add entry types of their own.
