part of rational

proof fn sizes_bound_a_quotient(x: Fraction, above_bits: Int, below_bits: Int) {
  spec guess = above_bits - below_bits

  require above_bits >= 1, two_to(above_bits - 1) <= x.above < two_to(above_bits)
  require below_bits >= 1, two_to(below_bits - 1) <= x.below < two_to(below_bits)

  claim x.excess(1, guess - 1) >= 0 and x.excess(1, guess + 1) < 0

  shorter_is_less(x.above, above_bits, max(-guess - 1, 0), x.below, below_bits, max(guess + 1, 0))
  shorter_is_less(x.below, below_bits, max(guess - 1, 0), x.above, above_bits, max(1 - guess, 0))
}

proof fn shorter_is_less(a: Int, a_bits: Int, a_shift: Int, b: Int, b_bits: Int, b_shift: Int) {
  require a_bits >= 0, b_bits >= 1, a_shift >= 0, b_shift >= 0
  require a < two_to(a_bits), two_to(b_bits - 1) <= b, a_bits + a_shift == b_bits - 1 + b_shift
  claim a * two_to(a_shift) < b * two_to(b_shift)

  big.exponents_add(2, a_bits, a_shift)
  big.exponents_add(2, b_bits - 1, b_shift)
}

proof fn equals_have_the_same_terms(x: Fraction, y: Fraction) {
  require x.gap(y) == 0
  claim lowest_terms(x) == lowest_terms(y)
  decreases x.below

  (x_left, y_left) = (x.above.floor_mod(x.below), y.above.floor_mod(y.below))
  floors_keep_order(x, y)
  floors_keep_order(y, x)
  prove x_left * y.below == y_left * x.below
  if x_left != 0 {
    equals_have_the_same_terms(
      Fraction { above: x.below, below: x_left },
      Fraction { above: y.below, below: y_left },
    )
  }
}

proof fn floors_keep_order(x: Fraction, y: Fraction) {
  require x.is_at_most(y)

  claim x.above.floor_div(x.below) <= y.above.floor_div(y.below)

  mul_monotonic(x.above.floor_div(x.below) * x.below, x.above, y.below)
}
