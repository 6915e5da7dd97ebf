part of check

spec fn is_nearest(whole: Int, x: Fraction) -> Bool {
  big.is_rounded_quotient(whole, x.above, x.below, :half_even)
}

spec fn Scale.exact_reading(self, x: Fraction) -> Fraction {
  origin = @origin.value()
  above = x.above * origin.below - origin.above * x.below
  ulps = Fraction { above, below: x.below * origin.below }.times_two_to(-@exponent)
  Fraction { above: 1_000 * ulps.above, below: ulps.below }
}

proof fn readings_rise(scale: Scale, x: Fraction, y: Fraction) {
  require x.is_at_most(y)
  claim scale.exact_reading(x).is_at_most(scale.exact_reading(y))
}

proof fn is_nearest_between(whole: Int, low: Fraction, x: Fraction, high: Fraction) {
  require low.is_at_most(x), x.is_at_most(high), is_nearest(whole, low), is_nearest(whole, high)
  claim is_nearest(whole, x)

  fraction.excess_keeps_order(low, x, 2 * whole - 1, -1)
  fraction.excess_keeps_order(x, high, 2 * whole + 1, -1)
}

proof fn reads_like_both_ends(
  reading: Int,
  scale: Scale,
  low: Fraction,
  x: Fraction,
  high: Fraction,
) {
  spec origin = scale.origin.value()
  spec ulps =
    Fraction { above: x.gap(origin), below: x.below * origin.below }.times_two_to(-scale.exponent)

  require low.is_at_most(x), x.is_at_most(high)
  require is_nearest(reading, scale.exact_reading(low)),
    is_nearest(reading, scale.exact_reading(high))

  claim big.is_rounded_quotient(magnitude(reading), 1_000 * ulps.above, ulps.below, :half_even)

  // The exact reading at x is between those at the ends.
  readings_rise(scale, low, x)
  readings_rise(scale, x, high)

  is_nearest_between(
    reading,
    scale.exact_reading(low),
    scale.exact_reading(x),
    scale.exact_reading(high),
  )
}
