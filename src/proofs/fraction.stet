part of fraction

pub proof fn over_keeps_gaps(a: Int, b: Int, c: Int, d: Int) {
  require b != 0, d != 0
  claim over(a, b).gap(over(c, d)) == magnitude(a * d - c * b)
}

pub proof fn errors_add_up(x: Fraction, y: Fraction, z: Fraction, m: Int, n: Int, places: Int) {
  require x.is_within(y, m, places), y.is_within(z, n, places)
  claim x.is_within(z, m + n, places)

  (first, second) = (x.above * y.below - y.above * x.below, y.above * z.below - z.above * y.below)
  prove (x.above * z.below - z.above * x.below) * y.below == first * z.below + second * x.below
  prove x.gap(z) * y.below <= x.gap(y) * z.below + y.gap(z) * x.below
  mul_monotonic(x.gap(z) * y.below, x.gap(y) * z.below + y.gap(z) * x.below, ten_to(places))
  mul_monotonic(x.gap(y) * ten_to(places), m * x.below * y.below, z.below)
  mul_monotonic(y.gap(z) * ten_to(places), n * y.below * z.below, x.below)
}

pub proof fn holds_for_fewer_places(x: Fraction, y: Fraction, places: Int, fewer: Int) {
  require x.is_within(y, 1, places), 0 <= fewer <= places
  claim x.is_within(y, 1, fewer)

  power_grows_with_exponent(10, fewer, places)
}

pub proof fn equals_are_as_near(x: Fraction, y: Fraction, z: Fraction, places: Int) {
  require x.gap(y) == 0
  claim if y.is_within(z, 1, places) { x.is_within(z, 1, places) }
  claim if y.gap(z) == 0 { x.gap(z) == 0 }

  if y.is_within(z, 1, places) { errors_add_up(x, y, z, 0, 1, places) }
  if y.gap(z) == 0 { errors_add_up(x, y, z, 0, 0, 0) }
}

// x + z is as far from y + z as x is from y.
pub proof fn adding_keeps_distance(x: Fraction, y: Fraction, z: Fraction, places: Int) {
  claim if x.is_within(y, 1, places) { x.plus(z).is_within(y.plus(z), 1, places) }
  claim if x.gap(y) == 0 { x.plus(z).gap(y.plus(z)) == 0 }

  prove x.plus(z).gap(y.plus(z)) == x.gap(y) * (z.below * z.below)
}

// A power of two may move between a count and its exponent.
pub proof fn excess_shifts(x: Fraction, count: Int, exponent: Int, shift: Int) {
  require shift >= 0
  claim sign_of(x.excess(count * two_to(shift), exponent))
    == sign_of(x.excess(count, exponent + shift))
  decreases shift

  if shift > 0 {
    excess_shifts(x, 2 * count, exponent, shift - 1)
    excess_doubles(x, count, exponent + shift - 1)
  }
}

pub proof fn excess_doubles(x: Fraction, count: Int, exponent: Int) {
  claim sign_of(x.excess(2 * count, exponent)) == sign_of(x.excess(count, exponent + 1))
}

pub proof fn excess_keeps_order(x: Fraction, y: Fraction, count: Int, exponent: Int) {
  require x.is_at_most(y)
  claim sign_of(x.excess(count, exponent)) <= sign_of(y.excess(count, exponent))
}
