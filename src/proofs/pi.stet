part of pi

spec fn solves_pell(x: Int, y: Int) -> Bool {
  opaque
  x > 0 and y >= 0 and x * x - radicand * y * y == 4
}

proof fn solutions_square(x: Int, y: Int) {
  require solves_pell(x, y)
  claim solves_pell(x * x - 2, x * y)
}

proof fn solutions_step(x: Int, y: Int) {
  require solves_pell(x, y)
  claim solves_pell(first_x * x + first_y * radicand * y, first_x * y + first_y * x)
}

// The root lies between 10005y/x and x/y, which differ by 4/xy.
proof fn solution_is_near(x: Int, y: Int, x_digits: Int, y_digits: Int) {
  spec places = x_digits + y_digits - 3

  require solves_pell(x, y), y != 0, has_digits(x, x_digits), has_digits(y, y_digits), places >= 0

  claim is_near_root(over(x, y), places)

  power_of_sum(10, x_digits - 1, y_digits - 1)
  products_are_ordered(ten_to(x_digits - 1), x, ten_to(y_digits - 1), y)
  below = over(radicand * y, x)
  prove below.gap(over(x, y)) == 4
  prove is_below_root(below) and below.is_within(over(x, y), 1, places)
}

// The root is near 100 and the sum near 1.4 * 10^7, so pi gets under a tenth of their errors.
proof fn errors_shrink(root: Fraction, sum: Fraction, r: Fraction, s: Fraction, places: Int) {
  require root.is_within(r, 1, places), sum.is_within(s, 1, places), are_roughly_right(r, s)
  claim sum.above > 0 and formula(root, sum).is_within(formula(r, s), 1, places)

  gap_has_two_parts(root, sum, r, s)
  parts_are_small(root, sum, r, s, ten_to(places))
  prove formula(r, s).below == r.below * s.above
}

spec fn weighted_gaps(root: Fraction, sum: Fraction, r: Fraction, s: Fraction) -> Int {
  opaque
  root.gap(r) * (s.above * sum.below) + sum.gap(s) * (r.above * root.below)
}

proof fn gap_has_two_parts(root: Fraction, sum: Fraction, r: Fraction, s: Fraction) {
  require sum.above > 0, s.above > 0, r.above >= 0
  claim formula(root, sum).gap(formula(r, s)) <= multiplier * weighted_gaps(root, sum, r, s)

  root_error = root.above * r.below - r.above * root.below
  sum_error = sum.above * s.below - s.above * sum.below
  (a, b) = (multiplier * root.above * sum.below, root.below * sum.above)
  (c, d) = (multiplier * r.above * s.below, r.below * s.above)
  fraction.over_keeps_gaps(a, b, c, d)

  // One part comes from the root's error, and the other from the sum's.
  prove a * d - c * b
    == multiplier * (root_error * (s.above * sum.below) - sum_error * (r.above * root.below))
  products_are_ordered(root_error, root.gap(r), s.above * sum.below, s.above * sum.below)
  products_are_ordered(sum_error, sum.gap(s), r.above * root.below, r.above * root.below)
}

proof fn parts_are_small(root: Fraction, sum: Fraction, r: Fraction, s: Fraction, scale: Int) {
  require scale >= 1, are_roughly_right(r, s), sum.above >= 9_999_999 * sum.below
  require root.gap(r) * scale <= root.below * r.below, sum.gap(s) * scale <= sum.below * s.below
  claim multiplier * weighted_gaps(root, sum, r, s) * scale
    <= root.below * sum.above * (r.below * s.above)

  mul_monotonic(r.above, 101 * r.below, sum.below * s.below * root.below)
  mul_monotonic(101 * s.below, s.above, sum.below * r.below * root.below)
}

spec fn is_formula(near_pi: Approximation, root: Approximation, sum: Approximation) -> Bool {
  near_pi.numerator.value() == multiplier * root.numerator.value() * sum.denominator.value()
    and near_pi.denominator.value() == root.denominator.value() * sum.numerator.value()
    and near_pi.accuracy is some(places)
    and places <= (root.accuracy else places)
    and places <= (sum.accuracy else places)
}

proof fn formula_is_near(
  near_pi: Approximation,
  root: Approximation,
  sum: Approximation,
  r: Fraction,
  s: Fraction,
) {
  require is_formula(near_pi, root, sum), root.is_near(r), sum.is_near(s), are_roughly_right(r, s)
  claim near_pi.is_near(formula(r, s))

  places = near_pi.accuracy else 0
  approximation.is_near_to_fewer_places(root, r, places)
  errors_shrink(root.fraction(), sum.fraction(), r, s, places)
  prove near_pi.fraction() == formula(root.fraction(), sum.fraction()) by {
    cases root.denominator.value() < 0, sum.denominator.value() < 0
  }
}
