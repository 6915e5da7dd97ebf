part of rounding

spec fn is_last_bit(exponent: Int, x: Fraction, format: Format) -> Bool {
  least = format.exponents?.least
  exponent >= (least else exponent)
    and x.excess(two_to(format.bits), exponent) < 0
    and ((least is some(lowest) and exponent == lowest)
      or x.excess(two_to(format.bits - 1), exponent) >= 0)
}

proof fn bits_fit(x: Fraction, bits: Int, normal: Int, exponent: Int) {
  require bits >= 1, exponent >= normal
  require x.excess(1, normal + bits - 1) >= 0, x.excess(1, normal + bits) < 0
  claim x.excess(two_to(bits - 1), normal) >= 0 and x.excess(two_to(bits), exponent) < 0

  fraction.excess_shifts(x, 1, normal, bits - 1)
  fraction.excess_shifts(x, 1, normal, bits)
  fraction.excess_shifts(x, two_to(bits), normal, exponent - normal)
  excess_falls(x, two_to(bits), two_to(bits) * two_to(exponent - normal), normal)
}

proof fn excess_falls(x: Fraction, count: Int, more: Int, exponent: Int) {
  require count <= more
  claim x.excess(more, exponent) + (more - count) <= x.excess(count, exponent)
}

proof fn quotient_is_between(x: Fraction, ulps: Int, exponent: Int, direction: Direction) {
  spec scaled = x.times_two_to(-exponent)

  require x.above > 0, big.is_rounded_quotient(ulps, scaled.above, scaled.below, direction.rounding)

  claim is_past(x, ulps - 1, exponent, direction) and not is_past(x, ulps, exponent, direction)
  claim ulps >= 0 and x.excess(ulps - 1, exponent) > 0 and x.excess(ulps + 1, exponent) < 0
}

// In any direction, a number rounds to one of the two floats beside it.
proof fn stays_beside(x: Fraction, ulps: Int, exponent: Int, direction: Direction) {
  claim if x.excess(ulps + 1, exponent) >= 0 { is_past(x, ulps, exponent, direction) }
  claim if is_past(x, ulps, exponent, direction) { x.excess(ulps, exponent) > 0 }
}

proof fn quotient_is_around(
  x: Fraction,
  ulps: Int,
  exponent: Int,
  format: Format,
  direction: Direction,
) {
  spec (scaled, leading_bit) = (x.times_two_to(-exponent), two_to(format.bits - 1))

  require x.above > 0, is_last_bit(exponent, x, format)
  require big.is_rounded_quotient(ulps, scaled.above, scaled.below, direction.rounding)

  claim if ulps < two_to(format.bits) {
    is_around(x, ulps, exponent, format, direction)
  } else {
    is_around(x, leading_bit, exponent + 1, format, direction)
  }

  quotient_is_between(x, ulps, exponent, direction)
  prove two_to(format.bits) == 2 * leading_bit
  if ulps > 2 * leading_bit { excess_falls(x, 2 * leading_bit, ulps - 1, exponent) }
  if ulps == leading_bit {
    stays_beside(x, 2 * leading_bit - 1, exponent - 1, direction)
  }

  if ulps == 2 * leading_bit { fraction.excess_doubles(x, leading_bit, exponent) }
}

// A number that rounds to a higher exponent than `most` is past the largest float.
proof fn overflows(
  x: Fraction,
  ulps: Int,
  exponent: Int,
  format: Format,
  direction: Direction,
  most: Int,
) {
  spec (leading_bit, all_ones) = (two_to(format.bits - 1), two_to(format.bits) - 1)

  require is_around(x, ulps, exponent, format, direction), exponent > most
  require format.exponents is some(limits) and limits.least < most

  claim is_past(x, all_ones, most, direction) and x.excess(all_ones, most) >= 0

  // It's past the float before its own, which is the largest or is beyond it.
  (before, at) = if ulps == leading_bit { (all_ones, exponent - 1) } else { (ulps - 1, exponent) }
  prove is_past(x, before, at, direction)
  stays_beside(x, all_ones, most, direction)
  if at > most {
    stays_beside(x, before, at, direction)
    fraction.excess_shifts(x, before, most, at - most)
    excess_falls(x, 2 * leading_bit, before * two_to(at - most), most)
  }
}

proof fn excess_rises(x: Fraction, y: Fraction) {
  require x.is_at_most(y)
  claim every count: Int, exponent: Int {
    sign_of(x.excess(count, exponent)) <= sign_of(y.excess(count, exponent))
  } by {
    fraction.excess_keeps_order(x, y, count, exponent)
  }
}

proof fn stands_for_between(
  size: Magnitude,
  inner: Fraction,
  x: Fraction,
  outer: Fraction,
  format: Format,
  direction: Direction,
) {
  require inner.is_at_most(x), x.is_at_most(outer)
  require stands_for(size, inner, format, direction), stands_for(size, outer, format, direction)
  claim stands_for(size, x, format, direction)

  // x is past whatever `inner` is past, and short of whatever `outer` is short of.
  excess_rises(inner, x)
  excess_rises(x, outer)
}

proof fn rounds_like_both_ends(
  found: Float,
  low: Fraction,
  x: Fraction,
  high: Fraction,
  format: Format,
  mode: Mode,
) {
  require low.is_at_most(x), x.is_at_most(high)
  require is_rounding(found, low, format, mode), is_rounding(found, high, format, mode)
  claim is_rounding(found, x, format, mode)

  (inner, outer) = if found.is_negative { (high, low) } else { (low, high) }
  stands_for_between(
    found.magnitude,
    inner.abs(),
    x.abs(),
    outer.abs(),
    format,
    direction_of(mode, found.is_negative),
  )
}

proof fn size_never_strays(
  x: Fraction,
  significand: Integer,
  exponent: Int,
  format: Format,
  direction: Direction,
) {
  spec ulps = significand.value()

  require stands_for(:finite(significand, exponent), x, format, direction)

  claim match direction {
    :outward => x.excess(ulps, exponent) <= 0
    :inward => x.excess(ulps, exponent) >= 0
    :nearest => x.excess(2 * ulps - 1, exponent - 1) >= 0 >= x.excess(2 * ulps + 1, exponent - 1)
  }

  fraction.excess_doubles(x, 2 * ulps - 1, exponent - 2)
}
