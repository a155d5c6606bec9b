// Why a scheme's passes add up to the product of two entries.

part of passes

spec fn Pass.is_for_words(self) -> Bool {
  @weight == 1 and (@lanes is :words or (@lanes is :split_words and @run <= split_run))
}

// The product of two digits, with their place values. From 2^64 on, it's left out.
spec fn digit_product(x: Int, y: Int, p: Int, q: Int) -> Int {
  if p < 0 or q < 0 or p + q >= 4 { return 0 }
  (1 << (digit_bits * (p + q))) * (Int(digit(Int.wrap(x), p)) * digit(Int.wrap(y), q))
}

// Multiplies x's digit p by y's first few.
spec fn digit_row(x: Int, y: Int, p: Int, count: Int) -> Int {
  if count <= 0 {
    0
  } else {
    digit_row(x, y, p, count - 1) + digit_product(x, y, p, count - 1)
  }
}

spec fn digit_rows(x: Int, y: Int, rows: Int, count: Int) -> Int {
  if rows <= 0 {
    0
  } else {
    digit_rows(x, y, rows - 1, count) + digit_row(x, y, rows - 1, count)
  }
}

// The passes are those of the left operand's first p planes, and the first q of the next.
spec fn are_digit_products(passes: [Pass], left: Size, right: Size, p: Int, q: Int) -> Bool {
  every x: Int {
    every y: Int {
      terms(passes, :words(left), :words(right), x, y)
        == digit_rows(x, y, p, right) + digit_row(x, y, p, q)
    }
  }
}

proof fn one_more_pass(passes: [Pass], next: Pass, left: Size, right: Size) {
  spec p = next.left_plane
  spec q = next.right_plane

  require are_digit_products(passes, left, right, p, q),
    p + q < 4,
    next.weight == 1,
    next.shift == digit_bits * (p + q)

  claim are_digit_products(passes + [next], left, right, p, q + 1)

  prove every x: Int {
    every y: Int {
      terms(passes + [next], :words(left), :words(right), x, y)
        == digit_rows(x, y, p, right) + digit_row(x, y, p, q + 1)
    }
  } by {
    unfold Format.words(left).digit(x, p)
    unfold Format.words(right).digit(y, q)
    prove terms(passes + [next], :words(left), :words(right), x, y)
      == terms(passes, :words(left), :words(right), x, y) + digit_product(x, y, p, q)
  }
}

proof fn digit_products_multiply(a: Range, b: Range, x: Int, y: Int, left: Size, right: Size) {
  require Format.words(left).holds(a),
    Format.words(right).holds(b),
    a.has_or_pads(x),
    b.has_or_pads(y)
  claim Int.wrap(digit_rows(x, y, left, right)) == Int.wrap(x * y)

  // The planes that are left out have only zeros.
  prove every p in left..4 { digit(x, p) == 0 }

  prove every q in right..4 { digit(y, q) == 0 }

  prove every p in 0..4 { digit_row(x, y, p, right) == digit_row(x, y, p, 4) }

  prove every n in left..5 { digit_rows(x, y, n, 4) == digit_rows(x, y, left, 4) }

  all_digits_multiply(x, y)
}

proof fn all_digits_multiply(x: Int, y: Int) {
  require Int.min_value() <= x <= Int.max_value(), Int.min_value() <= y <= Int.max_value()
  claim Int.wrap(digit_rows(x, y, 4, 4)) == Int.wrap(x * y)

  // Each entry is the sum of its digits, modulo 2^64.
  digits.digits_add_up(x)
  digits.digits_add_up(y)
  unfold digit_rows(x, y, 4, 4) 5
  unfold digit_row(x, y, 0, 4) 5
  unfold digit_row(x, y, 1, 4) 5
  unfold digit_row(x, y, 2, 4) 5
  unfold digit_row(x, y, 3, 4) 5
  long_multiplication(
    x,
    y,
    (digit(x, 0), digit(x, 1), digit(x, 2), digit(x, 3)),
    (digit(y, 0), digit(y, 1), digit(y, 2), digit(y, 3)),
  )
}

proof fn long_multiplication(x: Int, y: Int, a: (Int, Int, Int, Int), b: (Int, Int, Int, Int)) {
  spec whole_x = a.0 + a.1 * (1 << 16) + a.2 * (1 << 32) + a.3 * (1 << 48)
  spec whole_y = b.0 + b.1 * (1 << 16) + b.2 * (1 << 32) + b.3 * (1 << 48)
  spec low = a.0 * b.0
    + (1 << 16) * (a.0 * b.1 + a.1 * b.0)
    + (1 << 32) * (a.0 * b.2 + a.1 * b.1 + a.2 * b.0)
    + (1 << 48) * (a.0 * b.3 + a.1 * b.2 + a.2 * b.1 + a.3 * b.0)

  require whole_x == x or whole_x == x - (1 << 64), whole_y == y or whole_y == y - (1 << 64)

  claim Int.wrap(low) == Int.wrap(x * y)

  high = a.1 * b.3
    + a.2 * b.2
    + a.3 * b.1
    + (1 << 16) * (a.2 * b.3 + a.3 * b.2)
    + (1 << 32) * (a.3 * b.3)

  // The pairs of digits that are left out come to a multiple of 2^64.
  prove whole_x * whole_y == low + (1 << 64) * high
  lost = (if whole_x == x { 0 } else { y }) + (if whole_y == y { 0 } else { whole_x })

  // So does what's lost if an entry's digits fall short of it by 2^64.
  prove x * y == whole_x * whole_y + (1 << 64) * lost
}

proof fn karatsuba(passes: [Pass], bits: HalfBits, x: Int, y: Int) {
  spec base = 1 << bits

  require digits.can_halve(x, bits), digits.can_halve(y, bits), passes.size == 3
  require every plane, pass in passes {
    pass.left_plane == plane and pass.right_plane == plane and pass.shift == 0
  }

  require passes[0].weight == 1 - base,
    passes[1].weight == base * base - base,
    passes[2].weight == base

  claim terms(passes, :halves(bits), :halves(bits), x, y) == x * y

  format = Format.halves(bits)
  halved_entry(x, bits)
  halved_entry(y, bits)
  (a, b, c, d) = (format.digit(x, 0), format.digit(x, 1), format.digit(y, 0), format.digit(y, 1))

  prove every pass in passes { pass.scale() == pass.weight }

  // This is Karatsuba's identity.
  prove (1 - base) * (a * c) + (base * base - base) * (b * d) + base * ((a + b) * (c + d))
    == (a + b * base) * (c + d * base)
}

proof fn halved_entry(entry: Int, bits: HalfBits) {
  spec format = Format.halves(bits)

  require digits.can_halve(entry, bits)

  claim format.digit(entry, 0) + format.digit(entry, 1) * (1 << bits) == entry
  claim format.digit(entry, 2) == format.digit(entry, 0) + format.digit(entry, 1)

  digits.halves_add_up(entry, bits)
}
